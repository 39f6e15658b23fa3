// What counts as the same answer.
import unicode

// Pasted notes are full of punctuation that a keyboard doesn't have.
table as_typed(char: Char) -> Char {
  '‘' or '’'               => '\''
  '“' or '”'               => '"'
  '‐' or '–' or '—' or '−' => '-'
  '\u{2044}'               => '/'
  else                     => char
}

// Returns the text without its typography.
pub fn plain(text: Str) -> Text {
  var typed = ""
  for char in unicode.nfkc(text).chars {
    if not unicode.is_default_ignorable(char) { typed.push_char(as_typed(char)) }
  }

  typed
}

// Without its typography 10⁵ would be 105, 2ⁿ would be 2n and 1½ would be 11/2. This adds what a
// person would type between a number's parts, as in 10^5, 2^n and 1 1/2.
fn with_numbers_apart(text: Str) -> Text {
  var apart = "", follows_digit = false
  for (at, char) in unicode.char_indices(text) {
    if follows_digit { apart.add(after_digit(char, text[at..])) }
    apart.push_char(char)
    follows_digit = unicode.is_digit(char)
  }

  apart
}

// `rest` is the text from `char` on.
fn after_digit(char: Char, rest: Str) -> Str {
  match char {
    '⁰' | '¹' | '²' | '³' | '⁴'..='⁻' | '⁽' => "^"
    '₀'..='₉' => "_"
    _ if unicode.is_digit(char) => ""
    _ if is_raised_letter(char) => if starts_with_ordinal_ending(rest) { "" } else { "^" }
    else => if plain("{char}").get(0) is some('0'..='9') { " " } else { "" }
  }
}

// A modifier letter that stands for another is raised, unless it's lowered, or is a Greek or a
// Japanese sign. º and ª aren't modifier letters.
fn is_raised_letter(char: Char) -> Bool {
  is_lowered = char is 'ᵢ'..='ᵪ' | 'ₐ'..='ₜ' | 'ⱼ' | '\u{1e051}'..='\u{1e06a}'
  is_sign = char is '\u{374}' | '\u{37a}' | '\u{ff70}'..='\u{ff9f}'
  unicode.category(char) is :modifier_letter
    and plain("{char}") != "{char}"
    and not (is_lowered or is_sign)
}

const ordinal_endings: [Str; 4] = ["st", "nd", "rd", "th"]

fn starts_with_ordinal_ending(text: Str) -> Bool {
  (raised, _) = unicode.split_prefix_where(text, char => is_raised_letter(char))
  ordinal_endings.has(plain(raised).lower_ascii())
}

// The units whose m (milli) and M (mega) are told apart, without that letter or any capitals.
const base_units: [Str; 7] = ["a", "v", "w", "wh", "j", "ω", "ohm"]

// An accent is part of its letter, and × is the same as x.
fn joins_run_of_letters(char: Char) -> Bool {
  unicode.is_letter(char)
    or char == '×'
    or unicode.category(char) is :nonspacing_mark | :spacing_mark
}

// Whether an M between these two texts begins a unit, which is a whole run of letters.
fn begins_unit(before: Str, after: Str) -> Bool {
  if before.chars.next_back() is some(char) and joins_run_of_letters(char) { return false }
  (letters, _) = unicode.split_prefix_where(after, char => joins_run_of_letters(char))
  base_units.has(unicode.fold_full(letters))
}

// Only the M that begins a unit stays a capital.
fn without_capitals(text: Str) -> Text {
  var folded = "", from = 0
  for at, byte in text.bytes {
    if byte == 'M' and begins_unit(text[..at], text[at + 1..]) {
      folded.add(unicode.fold_full(text[from..at]) + "M")
      from = at + 1
    }
  }

  folded + unicode.fold_full(text[from..])
}

// Spells out the signs that a keyboard lacks, in a text with no typography or capitals. There a
// double prime is already two single ones, so the quote that's typed for it has to be two as well.
fn with_signs_typed(text: Str) -> Text {
  var typed = ""
  for char in text.chars {
    match char {
      '×' => typed.add("x")
      'μ' => typed.add("u")
      'ω' => typed.add("ohm")
      '\u{2032}' => typed.add("'")
      '"' => typed.add("''")
      '≤' => typed.add("<=")
      '≥' => typed.add(">=")
      '±' => typed.add("+/-")
      else => typed.push_char(char)
    }
  }

  typed
}

// Leaves one space for each gap, but none for a gap that has a digit on just one side.
fn without_spare_spaces(text: Str) -> Text {
  var spaced = ""
  for word in unicode.words(text) {
    if spaced.chars.next_back() is some(before)
        and word.chars.next() is some(after)
        and unicode.is_digit(before) == unicode.is_digit(after) {
      spaced.push(' ')
    }

    spaced.add(word)
  }

  spaced
}

// Two answers are the same if their keys are. A key ignores spare spaces, typography, whether a
// sign is printed or typed, and all capitals but a unit's M. It doesn't ignore accents or
// punctuation.
pub fn key(text: Str) -> Text {
  typed = with_signs_typed(without_capitals(plain(with_numbers_apart(text))))

  // A degree sign is a space, unless the answer has nothing else.
  spaced = without_spare_spaces(typed.replace("°", " "))
  if spaced.is_empty() { without_spare_spaces(typed) } else { spaced }
}

pub fn is_same(a: Str, b: Str) -> Bool {
  claim result == (key(a) == key(b))

  a == b or key(a) == key(b)
}

// Returns an answer as it's shown and searched for. One that was pasted may have line breaks.
pub fn on_one_line(text: Str) -> Text { unicode.trim(text.replace("\n", " ")) }

// Whether it's what the reader types for an answer that she doesn't know.
pub fn is_dont_know(typed: Str) -> Bool { is_same(typed, "?") }

test "capitals, spacing and typography don't change an answer" {
  expect is_same("  Duty of\u{a0} CARE ", "duty of care")
  expect is_same("workers’ 5–10 m²", "workers' 5-10 m2")
  expect is_same("extin\u{ad}guisher", "extinguisher")
  expect is_same("café", "cafe\u{301}")
}

test "letters, accents, digits and punctuation change an answer" {
  expect not is_same("résumé", "resume")
  expect not is_same("1.5 m", "15 m")
  expect not is_same("-18", "18")
  expect not is_same("fire exit", "fire exits")
}
