// Finds the words that would give an answer away without being an exact copy of it.
import ./word_forms { TellingWords }
import ./words { Word }

// The bytes in `from..to`.
pub data Extent { from: Size, to: Size }

// A text's words. `joined` has them folded and with nothing between, and `starts` says where each
// begins in it, with one more entry for the end. `sorted` has those starts in the order of the text
// after them, so that a search needn't read it all.
pub type Index { words: List<Word>, joined: Text, starts: List<Size>, sorted: List<Size> }

// Sorting compares no more than this many bytes, or notes that repeat themselves would be slow.
const sorted_bytes = 256

// How many words on each side of a blank are near it.
const nearby_words = 25

// A blank may be part of a word, whose other parts are then words of their own.
pub fn Index.new(text: Str, blanks: [Extent]) -> Index {
  edges: List<Size> = blanks.flat_map(blank => [blank.from, blank.to])
  Index.of(words.split(text, Set.of(edges)))
}

fn Index.of(take found: List<Word>) -> Index {
  var joined = "", starts: List<Size> = [0]
  for word in found {
    joined.add(word.folded)
    starts.push(joined.size)
  }

  sorted = starts.sorted_by(at => joined.bytes[at..].first_items(sorted_bytes))
  Index { words: found, joined, starts, sorted }
}

// Returns the positions of the first word that overlaps the extent, and of the one after the last.
fn Index.overlapping(self, extent: Extent) -> (Size, Size) {
  first = @words.partition_point(word => word.to <= extent.from)
  (first, @words.partition_point(word => word.from < extent.to))
}

// Widens an extent to whole words, since "st" before a gap is a hint at "art".
pub fn Index.whole_words(self, extent: Extent) -> Extent {
  claim result.from <= extent.from and extent.to <= result.to

  (first, end) = @overlapping(extent)
  if first >= end { return extent }
  Extent { from: min(extent.from, @words[first].from), to: max(extent.to, @words[end - 1].to) }
}

// Finds the answer's words anywhere in the text, whatever their capitals and accents, and whatever
// spaces, punctuation or line breaks are between them.
pub fn Index.loose_copies(self, answer: Str) -> List<Extent> { @runs_of(words.split(answer)) }

// A text's words and signs, as they'd be typed.
pub type TypedIndex { index: Index }

pub fn TypedIndex.new(text: Str, index: Index) -> TypedIndex {
  TypedIndex { index: Index.of(words.with_signs(text, index.words)) }
}

// Finds every run of whole words and signs that a review would accept, and those that are only
// wrong by a gap or a unit's M.
pub fn TypedIndex.copies_of(self, answer: Str) -> List<Extent> {
  @index.runs_of(words.with_signs(answer, words.split(answer)))
}

// Finds the runs of words that join up into the same text as these do.
fn Index.runs_of(self, run: [Word]) -> List<Extent> {
  wanted = run.map(word => word.folded).join("")
  if wanted.is_empty() { return [] }
  @starts_of(wanted).filter_map(at => {
    first = try @word_starting_at(at)
    end = try @word_starting_at(at + wanted.size)
    some(Extent { from: @words[first].from, to: @words[end - 1].to })
  })
}

// Returns the starts that `wanted` follows, in order.
fn Index.starts_of(self, wanted: [u8]) -> List<Size> {
  (text, head) = (@joined.bytes, wanted.first_items(sorted_bytes))
  first = @sorted.partition_point(at => text[at..].first_items(head.size) < head)
  end = @sorted.partition_point(at => text[at..].first_items(head.size) <= head)
  @sorted[first..end].filter(at => text[at..].starts_with(wanted)).sorted()
}

fn Index.word_starting_at(self, at: Int) -> Size? {
  position = @starts.partition_point(start => start < at)
  if @starts.get(position) == some(at) { position } else { none }
}

// Finds the words near a blank that are forms of an answer's telling ones.
pub fn Index.echoes(self, blank: Extent, answer: Str) -> List<Extent> {
  (first, end) = @overlapping(blank)
  telling = TellingWords.of(answer)
  near = @words[..first].last_items(nearby_words) + @words[end..].first_items(nearby_words)
  near
    .filter(word => telling.has_form(word.folded))
    .map(word => Extent { from: word.from, to: word.to })
}
