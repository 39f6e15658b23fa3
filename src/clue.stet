// The first letters of a phrase, for a reader who is stuck.
import unicode
import ./lookalikes { Reading }
import ./phrase
import ./words

const max_letters = 3

const label = "clue: "

pub type LetterCount = Int where 0 <= it <= max_letters

// A digit or a sign is a letter too, and an accent is part of its letter.
fn counts_as_letter(grapheme: Str) -> Bool {
  claim result == any char in grapheme.char_list() {
    not char.is_space() and not unicode.is_default_ignorable(char)
  }

  not grapheme.chars.all(char => phrase.is_unseen(char))
}

// How many letters of the text begin in the bytes `from..to`.
pub spec fn letters_in(text: Str, from: Int, to: Int) -> Int {
  claim result >= 0

  if not (0 <= from < min(to, text.size) and text.is_boundary(from)) { return 0 }
  first = unicode.first_graphemes(text[from..], 1)
  is_seen = any char in first.char_list() {
    not char.is_space() and not unicode.is_default_ignorable(char)
  }

  Int(is_seen) + letters_in(text, from + first.size, to)
}

// Returns the text up to the end of its first `count` letters, or of all that it has.
pub fn start_of(text: Str, count: LetterCount) -> Str {
  claim text.starts_with(result)
  claim letters_in(text, 0, result.size) == min(count, letters_in(text, 0, text.size))

  var letters = 0, at = 0, end = 0
  while letters < count and at < text.size {
    invariant letters <= count and letters == letters_in(text, 0, end)
    invariant every to in at..=text.size {
      letters_in(text, 0, to) == letters + letters_in(text, at, to)
    }

    grapheme = unicode.first_graphemes(text[at..], 1)
    at += grapheme.size
    if counts_as_letter(grapheme) { (letters, end) = (letters + 1, at) }
  }

  text[..end]
}

// Returns how many letters the next clue has. That's one more, unless it would complete a copy of
// one of the answers.
pub fn next(text: Str, count: LetterCount, answers: [Text]) -> LetterCount {
  claim result == count
    or (result == count + 1
      and every answer in answers { not start_of(text, result).contains(answer) })

  more = min(count + 1, max_letters)
  start = start_of(text, more)
  reading = Reading.of(start)
  reads_as_one = answers.any(answer => not reading.copies_of(answer).is_empty())
  if has_copy(start, answers) or reads_as_one { count } else { more }
}

fn has_copy(text: Str, answers: [Text]) -> Bool { answers.any(answer => text.contains(answer)) }

// Puts the label and an ellipsis around a clue's letters. One that would give away an answer is
// left out whole, since erasing would leave a telling gap, and might take the letters with it.
pub fn framed(start: Str, answers: [Text]) -> Text {
  claim any before in ["", "clue: "] {
    any after in ["", "…"] { result.bytes == before.bytes + start.bytes + after.bytes }
  }

  ended = if has_copy("{start}…", answers) { "{start}" } else { "{start}…" }
  clashes = has_copy(label + ended, answers) or not words.giveaways([label], answers).is_empty()
  if clashes { ended } else { label + ended }
}
