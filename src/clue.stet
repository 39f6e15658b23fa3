// The first letters of a phrase, for a reader who is stuck.
import unicode
import ./phrase

const max_letters = 3

pub type LetterCount = Int where 0 <= it <= max_letters

// A digit or a sign is a letter too, and an accent is part of its letter.
fn is_letter(grapheme: Str) -> Bool { not grapheme.chars.all(char => phrase.is_unseen(char)) }

// Returns the text up to the end of its first `count` letters, or of all that it has.
pub fn start_of(text: Str, count: LetterCount) -> Str {
  var letters = 0, at = 0, end = 0
  for grapheme in unicode.graphemes(text) {
    if letters == count { break }
    at += grapheme.size
    if is_letter(grapheme) { (letters, end) = (letters + 1, at) }
  }

  text[..end]
}

// Returns how many letters the next clue has.
pub fn next(count: LetterCount) -> LetterCount { min(count + 1, max_letters) }
