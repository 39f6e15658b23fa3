// The first letters of a phrase, for a reader who is stuck.
import unicode
import ./lookalikes { Reading }
import ./phrase
import ./words

const max_letters = 3

const label = "clue: "

pub type LetterCount = Int where 0 <= it <= max_letters

// A digit or a sign is a letter too, and an accent is part of its letter.
fn is_letter(grapheme: Str) -> Bool { not grapheme.chars.all(char => phrase.is_unseen(char)) }

// Returns the text up to the end of its first `count` letters, or of all that it has.
pub fn start_of(text: Str, count: LetterCount) -> Str {
  var letters = 0, at = 0, end = 0
  for grapheme in unicode.graphemes(text) {
    if letters == count { break }
    at += grapheme.size
    if is_letter(grapheme) { (letters, end) = (letters + 1, at) }
  }

  text[..end]
}

// Returns how many letters the next clue has. That's one more, unless it would complete a copy of
// one of the answers.
pub fn next(text: Str, count: LetterCount, answers: [Text]) -> LetterCount {
  more = min(count + 1, max_letters)
  start = start_of(text, more)
  reading = Reading.of(start)
  reads_as_one = answers.any(answer => not reading.copies_of(answer).is_empty())
  if has_copy(start, answers) or reads_as_one { count } else { more }
}

fn has_copy(text: Str, answers: [Text]) -> Bool { answers.any(answer => text.contains(answer)) }

// Puts the label and an ellipsis around a clue's letters. One that would give away an answer is
// left out whole, since erasing would leave a telling gap, and might take the letters with it.
pub fn framed(start: Str, answers: [Text]) -> Text {
  ended = if has_copy("{start}…", answers) { "{start}" } else { "{start}…" }
  clashes = has_copy(label + ended, answers) or not words.giveaways([label], answers).is_empty()
  if clashes { ended } else { label + ended }
}
