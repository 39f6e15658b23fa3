// Finds the words that would give an answer away without being an exact copy of it.
import unicode
import ./words { Word }

// The bytes in `from..to`.
pub data Extent { from: Size, to: Size }

// A text's words. `joined` has them folded and with nothing between, and `starts` says where each
// begins in it, with one more entry for the end. `sorted` has those starts in the order of the text
// after them, so that a search needn't read it all.
pub type Index { words: List<Word>, joined: Text, starts: List<Size>, sorted: List<Size> }

// Sorting compares no more than this many bytes, or notes that repeat themselves would be slow.
const sorted_bytes = 256

// How many words on each side of a blank are near it.
const nearby_words = 25

// Words that begin with this many of the same letters are taken for forms of one word.
const stem_letters = 6

// Words that say nothing about an answer. Those of one or two letters are left out anyway.
const common_words = Set.of(
  words.split("""
    all and any are but can for from had has have her his into its may must not off one only our out
    per shall should than that the their them then there they this was were what when which who will
    with you your
    """)
    .map(word => word.folded)
)

// A blank may be part of a word, whose other parts are then words of their own.
pub fn Index.new(text: Str, blanks: [Extent]) -> Index {
  edges: List<Size> = blanks.flat_map(blank => [blank.from, blank.to])
  Index.of(words.split(text, Set.of(edges)))
}

fn Index.of(take found: List<Word>) -> Index {
  var joined = "", starts: List<Size> = [0]
  for word in found {
    joined.add(word.folded)
    starts.push(joined.size)
  }

  sorted = starts.sorted_by(at => joined.bytes[at..].first_items(sorted_bytes))
  Index { words: found, joined, starts, sorted }
}

// Returns the positions of the first word that overlaps the extent, and of the one after the last.
fn Index.overlapping(self, extent: Extent) -> (Size, Size) {
  first = @words.partition_point(word => word.to <= extent.from)
  (first, @words.partition_point(word => word.from < extent.to))
}

// Widens an extent to whole words, since "st" before a gap is a hint at "art".
pub fn Index.whole_words(self, extent: Extent) -> Extent {
  claim result.from <= extent.from and extent.to <= result.to

  (first, end) = @overlapping(extent)
  if first >= end { return extent }
  Extent { from: min(extent.from, @words[first].from), to: max(extent.to, @words[end - 1].to) }
}

// Finds the answer's words anywhere in the text, whatever their capitals and accents, and whatever
// spaces, punctuation or line breaks are between them.
pub fn Index.loose_copies(self, answer: Str) -> List<Extent> { @runs_of(words.split(answer)) }

// A text's words and signs, as they'd be typed.
pub type TypedIndex { index: Index }

pub fn TypedIndex.new(text: Str, index: Index) -> TypedIndex {
  TypedIndex { index: Index.of(words.with_signs(text, index.words)) }
}

// Finds every run of whole words and signs that a review would accept, and those that are only
// wrong by a gap or a unit's M.
pub fn TypedIndex.copies_of(self, answer: Str) -> List<Extent> {
  @index.runs_of(words.with_signs(answer, words.split(answer)))
}

// Finds the runs of words that join up into the same text as these do.
fn Index.runs_of(self, run: [Word]) -> List<Extent> {
  wanted = run.map(word => word.folded).join("")
  if wanted.is_empty() { return [] }
  @starts_of(wanted).filter_map(at => {
    first = try @word_starting_at(at)
    end = try @word_starting_at(at + wanted.size)
    some(Extent { from: @words[first].from, to: @words[end - 1].to })
  })
}

// Returns the starts that `wanted` follows, in order.
fn Index.starts_of(self, wanted: [u8]) -> List<Size> {
  (text, head) = (@joined.bytes, wanted.first_items(sorted_bytes))
  first = @sorted.partition_point(at => text[at..].first_items(head.size) < head)
  end = @sorted.partition_point(at => text[at..].first_items(head.size) <= head)
  @sorted[first..end].filter(at => text[at..].starts_with(wanted)).sorted()
}

fn Index.word_starting_at(self, at: Int) -> Size? {
  position = @starts.partition_point(start => start < at)
  if @starts.get(position) == some(at) { position } else { none }
}

// Finds the words near a blank that repeat one of an answer's.
pub fn Index.echoes(self, blank: Extent, answer: Str) -> List<Extent> {
  (first, end) = @overlapping(blank)
  telling = words.split(answer).filter(word => is_telling(word.folded))
  stems = Set.of(telling.filter_map(own => stem_of(own.folded)))
  near = @words[..first].last_items(nearby_words) + @words[end..].first_items(nearby_words)
  near
    .filter(
      word => telling.any(own => is_echo(word.folded, own.folded))
        or (stem_of(word.folded) is some(stem) and stems.has(stem))
    )
    .map(word => Extent { from: word.from, to: word.to })
}

fn is_telling(word: Str) -> Bool {
  word.bytes.any(byte => byte.is_digit()) or (word.size >= 3 and not common_words.has(word))
}

// Returns a word's first letters, or none if it has too few.
fn stem_of(word: Str) -> List<Char>? {
  letters = word.chars.filter(char => unicode.is_letter(char))
  if letters.size < stem_letters { none } else { copy letters[..stem_letters] }
}

fn is_echo(word: Str, own: Str) -> Bool {
  begins_with(word, own) or are_related(word, own) or (is_telling(word) and share_a_root(word, own))
}

// "Firefighter" begins with "fire", and "5kg" with "5", but "50" doesn't.
fn begins_with(word: Str, own: Str) -> Bool {
  rest = word.strip_prefix(own) else return false
  rest.is_empty() or not (own[own.size - 1].is_digit() and rest[0].is_digit())
}

// Whether two words differ at most in a short ending, as "evacuate" and "evacuation" do.
fn are_related(a: Str, b: Str) -> Bool {
  (shorter, longer) = if a.size <= b.size { (a, b) } else { (b, a) }
  if longer.strip_suffix("s") == some(shorter) { return true }
  stem = shorter.bytes.common_prefix(longer.bytes).size
  stem >= 4 and shorter.size - stem <= 1 and longer.size - stem <= 4 and not shorter[0].is_digit()
}

// Whether they're forms of one word, as "duty" and "duties" are. A stem that short only counts with
// the commonest endings, or "exist" would be taken for a form of "exit".
fn share_a_root(a: Str, b: Str) -> Bool {
  roots(a).any(root => root.size >= 2 and roots(b).has(root))
}

// What looks like an ending may not be one, as in "gas", so there's a root with it and one without.
fn roots(word: Str) -> [Str; 2] {
  for ending in ["ing", "ion", "ed", "es", "s"] {
    if word.strip_suffix(ending) is some(stem) { return [root_of(word), root_of(stem)] }
  }

  [root_of(word); 2]
}

// Leaves out a last letter that an ending may drop, change or double.
fn root_of(stem: Str) -> Str {
  [.., before, last] = stem.bytes else return stem
  is_loose = last is 'e' | 'i' | 'y' or (last == before and last.is_letter())
  if is_loose { stem[..stem.size - 1] } else { stem }
}
