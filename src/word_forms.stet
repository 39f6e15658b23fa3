// Which words of an answer are telling, and which other words are taken for forms of them. Every
// word here is folded, so it has no capitals or accents.
//
// Only `opening_of` counts letters. The other lengths are in bytes, which is the same for a to z.
// But a Russian or a Greek letter has two bytes, so there fewer letters reach each limit.
import unicode
import ./words

// A shorter word is only telling if it has a digit.
const min_telling_bytes = 3

// Words that say nothing about an answer, though they're long enough to.
const common_words = Set.of(
  words.split("""
    all and any are but can for from had has have her his into its may must not off one only our out
    per shall should than that the their them then there they this was were what when which who will
    with you your
    """)
    .map(word => word.folded)
)

const opening_letters = 6

// An answer's telling words, and the opening of each that has one.
pub type TellingWords { words: List<Text>, openings: Set<List<Char>> }

pub fn TellingWords.of(answer: Str) -> TellingWords {
  telling = words.split(answer).map(word => word.folded).filter(word => is_telling(word))
  openings = Set.of(telling.filter_map(own => opening_of(own)))
  TellingWords { words: telling, openings }
}

// Whether the word is a form of one of these, by any of the four rules.
pub fn TellingWords.has_form(self, word: Str) -> Bool {
  @words.any(own => begins_with(word, own) or differ_in_ending(word, own) or share_root(word, own))
    or @shares_opening(word)
}

fn is_telling(word: Str) -> Bool {
  word.bytes.any(byte => byte.is_digit())
    or (word.size >= min_telling_bytes and not common_words.has(word))
}

// Rule 1: the word begins with the answer's, and doesn't make a number longer. "Firefighter" begins
// with "fire", and "5kg" with "5", but "50" doesn't.
fn begins_with(word: Str, own: Str) -> Bool {
  rest = word.strip_prefix(own) else return false
  rest.is_empty() or not (own[own.size - 1].is_digit() and rest[0].is_digit())
}

// Rule 2: they differ only in a short ending, as "burnt" and "burning" do. Either one is the other
// with an s, or they begin with the same four bytes or more, after which the shorter has one at
// most and the longer four. The second way isn't for words that begin with a digit.
fn differ_in_ending(a: Str, b: Str) -> Bool {
  (shorter, longer) = if a.size <= b.size { (a, b) } else { (b, a) }
  if longer.strip_suffix("s") == some(shorter) { return true }
  shared_bytes = shorter.bytes.common_prefix(longer.bytes).size
  shared_bytes >= 4
    and shorter.size - shared_bytes <= 1
    and longer.size - shared_bytes <= 4
    and not shorter[0].is_digit()
}

// Rule 3: the word is telling too, and they have the same root of two bytes or more, as "duty" and
// "duties" do. So little in common only counts with the commonest endings, or "exist" would be
// taken for a form of "exit".
fn share_root(word: Str, own: Str) -> Bool {
  is_telling(word) and roots(word).any(root => root.size >= 2 and roots(own).has(root))
}

// What looks like an ending may not be one, as in "gas", so there's a root with it and one without.
fn roots(word: Str) -> [Str; 2] {
  for ending in ["ing", "ion", "ed", "es", "s"] {
    if word.strip_suffix(ending) is some(rest) { return [root_of(word), root_of(rest)] }
  }

  [root_of(word); 2]
}

// Leaves out a last letter that an ending may drop, change or double. That's an e, an i or a y, or
// the second of a pair from a to z.
fn root_of(word: Str) -> Str {
  [.., before, last] = word.bytes else return word
  is_loose = last is 'e' | 'i' | 'y' or (last == before and last.is_letter())
  if is_loose { word[..word.size - 1] } else { word }
}

// Rule 4: they have the same opening, as "pasteurised" and "pasteurisation" do.
fn TellingWords.shares_opening(self, word: Str) -> Bool {
  opening_of(word) is some(opening) and @openings.has(opening)
}

// Returns a word's first six letters, passing over any digits, or none if it has too few.
fn opening_of(word: Str) -> List<Char>? {
  letters = word.chars.filter(char => unicode.is_letter(char))
  if letters.size < opening_letters { none } else { copy letters[..opening_letters] }
}
