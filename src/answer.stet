// What counts as the same answer.
import unicode

// Pasted notes are full of punctuation that a keyboard doesn't have.
table as_typed(char: Char) -> Char {
  '‘' or '’'               => '\''
  '“' or '”'               => '"'
  '‐' or '–' or '—' or '−' => '-'
  '\u{2044}'               => '/'
  else                     => char
}

// Returns the text without its typography.
pub fn plain(text: Str) -> Text {
  var typed = ""
  for char in unicode.nfkc(text).chars {
    if not unicode.is_default_ignorable(char) { typed.push_char(as_typed(char)) }
  }

  typed
}

// Without its typography 10⁵ would be 105, and 1½ would be 11/2. This adds what a person would type
// between a number's parts, as in 10^5 and 1 1/2.
fn with_numbers_apart(text: Str) -> Text {
  var apart = "", follows_digit = false
  for char in text.chars {
    if follows_digit { apart.add(after_digit(char)) }
    apart.push_char(char)
    follows_digit = unicode.is_digit(char)
  }

  apart
}

fn after_digit(char: Char) -> Str {
  match char {
    '⁰' | '¹' | '²' | '³' | '⁴'..='⁻' => "^"
    '₀'..='₉' => "_"
    _ if unicode.is_digit(char) => ""
    else => if plain("{char}").get(0) is some('0'..='9') { " " } else { "" }
  }
}

// The units whose m (milli) and M (mega) are told apart, without that letter or any capitals.
const base_units: [Str; 7] = ["a", "v", "w", "wh", "j", "ω", "ohm"]

// An accent is part of its letter.
fn is_letter(char: Char) -> Bool {
  unicode.is_letter(char) or unicode.category(char) is :nonspacing_mark | :spacing_mark
}

// Whether an M between these two texts begins a unit, which is a whole run of letters.
fn begins_unit(before: Str, after: Str) -> Bool {
  if before.chars.next_back() is some(char) and is_letter(char) { return false }
  (letters, _) = unicode.split_prefix_where(after, char => is_letter(char))
  base_units.has(unicode.fold_full(letters))
}

// Only the M that begins a unit stays a capital.
fn without_capitals(text: Str) -> Text {
  var folded = "", from = 0
  for at, byte in text.bytes {
    if byte == 'M' and begins_unit(text[..at], text[at + 1..]) {
      folded.add(unicode.fold_full(text[from..at]) + "M")
      from = at + 1
    }
  }

  folded + unicode.fold_full(text[from..])
}

// Two answers are the same if their keys are. A key ignores extra spaces, typography and all
// capitals but a unit's M. It doesn't ignore accents or punctuation.
pub fn key(text: Str) -> Text {
  unicode.words(without_capitals(plain(with_numbers_apart(text)))).list().join(" ")
}

pub fn is_same(a: Str, b: Str) -> Bool {
  claim result == (key(a) == key(b))

  a == b or key(a) == key(b)
}

test "capitals, spacing and typography don't matter" {
  expect is_same("  Duty of\u{a0} CARE ", "duty of care")
  expect is_same("workers’ 5–10 m²", "workers' 5-10 m2")
  expect is_same("extin\u{ad}guisher", "extinguisher")
  expect is_same("café", "cafe\u{301}")
}

test "letters, accents, digits and punctuation do" {
  expect not is_same("résumé", "resume")
  expect not is_same("1.5 m", "15 m")
  expect not is_same("-18", "18")
  expect not is_same("fire exit", "fire exits")
}
