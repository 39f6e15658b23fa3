// How wide a review's blanks are, and which sign they're drawn with.
import unicode
import ./answer

// Every blank looks the same, so its length is no hint.
pub const width = 8

// Returns what every blank is drawn with, while these are the current answers.
pub fn sign_for(answers: [Text]) -> Char {
  if not answers.any(each => reads_as_blank(each)) { return '_' }

  // A list may have any signs for its answers, so a few spare ones wouldn't do.
  used = Set.of(answers.flat_map(each => (each + answer.key(each)).char_list()))
  for code in Int('▪')..0x2_0000 {
    char = Char.of(u32(code)) else continue
    is_sign = unicode.category(char) is :other_symbol and unicode.char_width(char) == 1
    if is_sign and not used.has(char) { return char }
  }

  // The answers have every sign there is, so the blanks are left to be erased.
  '_'
}

// Whether it's nothing but underscores, or has a whole blank of them.
fn reads_as_blank(text: Str) -> Bool {
  // This runs for each of a list's answers at every key, and making a key is slow.
  if text.is_ascii() and not text.has('_') { return false }

  key = answer.key(text)
  key.has('_') and (key.chars.all(char => char is '_' | ' ') or key.contains("_".repeat(width)))
}
