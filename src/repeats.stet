// Finds the words that would give an answer away without being an exact copy of it.
import ./copies
import ./words { Word }

// The bytes in `from..to`.
pub data Extent { from: Size, to: Size }

// A text's words. `joined` has them folded and with nothing between, and `starts` says where each
// begins in it, with one more entry for the end.
pub type Index { words: List<Word>, joined: Text, starts: List<Size> }

// How many words on each side of a blank are near it.
const nearby_words = 25

// Words that say nothing about an answer. Those of one or two letters are left out anyway.
const common_words = Set.of(
  words.split("""
    all and any are but can for from had has have her his into its may must not off one only our out
    per shall should than that the their them then there they this was were what when which who will
    with you your
    """)
    .map(word => word.folded)
)

// A blank may be part of a word, whose other parts are then words of their own.
pub fn Index.new(text: Str, blanks: [Extent]) -> Index {
  edges: List<Size> = blanks.flat_map(blank => [blank.from, blank.to])
  var index = Index { words: words.split(text, Set.of(edges)), joined: "", starts: [0] }
  for word in index.words {
    index.joined.add(word.folded)
    index.starts.push(index.joined.size)
  }

  index
}

// Returns the positions of the first word that overlaps the extent, and of the one after the last.
fn Index.overlapping(self, extent: Extent) -> (Size, Size) {
  first = @words.partition_point(word => word.to <= extent.from)
  (first, @words.partition_point(word => word.from < extent.to))
}

// Widens an extent to whole words, since "st" before a gap is a hint at "art".
pub fn Index.whole_words(self, extent: Extent) -> Extent {
  claim result.from <= extent.from and extent.to <= result.to

  (first, end) = @overlapping(extent)
  if first >= end { return extent }
  Extent { from: min(extent.from, @words[first].from), to: max(extent.to, @words[end - 1].to) }
}

// Finds the answer's words anywhere in the text, whatever their capitals and accents, and whatever
// spaces, punctuation or line breaks are between them.
pub fn Index.loose_copies(self, answer: Str) -> List<Extent> {
  wanted = words.split(answer).map(word => word.folded).join("")
  if wanted.is_empty() { return [] }
  copies.find_all(@joined, wanted).filter_map(at => {
    first = try @word_starting_at(at)
    end = try @word_starting_at(at + wanted.size)
    some(Extent { from: @words[first].from, to: @words[end - 1].to })
  })
}

fn Index.word_starting_at(self, at: Int) -> Size? {
  position = @starts.partition_point(start => start < at)
  if @starts.get(position) == some(at) { position } else { none }
}

// Finds the words near a blank that repeat one of its own.
pub fn Index.echoes(self, blank: Extent) -> List<Extent> {
  (first, end) = @overlapping(blank)
  telling = @words[first..end].filter(word => is_telling(word.folded))
  near = @words[..first].last_items(nearby_words) + @words[end..].first_items(nearby_words)
  near
    .filter(word => telling.any(own => are_related(word.folded, own.folded)))
    .map(word => Extent { from: word.from, to: word.to })
}

fn is_telling(word: Str) -> Bool {
  word.bytes.any(byte => byte.is_digit()) or (word.size >= 3 and not common_words.has(word))
}

// Whether two words differ at most in a short ending, as "evacuate" and "evacuation" do.
fn are_related(a: Str, b: Str) -> Bool {
  (shorter, longer) = if a.size <= b.size { (a, b) } else { (b, a) }
  if shorter == longer or longer.strip_suffix("s") == some(shorter) { return true }
  stem = shorter.bytes.common_prefix(longer.bytes).size
  stem >= 4 and shorter.size - stem <= 1 and longer.size - stem <= 4 and not shorter[0].is_digit()
}
