// What may follow a whole number, as it's printed and as it's typed. No two mean the same.
table Tail       | printed: Str | typed: Str {
  nothing        | ""           | ""
  digit          | "2"          | "2"
  power          | "²"          | "^2"
  long_power     | "¹²"         | "^12"
  negative_power | "⁻²"         | "^-2"
  letter         | "n"          | "n"
  letter_power   | "ⁿ"          | "^n"
  sum_power      | "ⁿ⁺¹"        | "^n+1"
  longer_power   | "ⁿᵈˣ"        | "^ndx"
  product        | "(n)"        | "(n)"
  bracket_power  | "⁽ⁿ⁾"        | "^(n)"
  first          | "ˢᵗ"         | "st"
  second         | "ⁿᵈ"         | "nd"
  third          | "ʳᵈ"         | "rd"
  fourth         | "ᵗʰ"         | "th"
  capital_fourth | "ᵀᴴ floor"   | "TH floor"
  masculine      | "º"          | "o"
  feminine       | "ª"          | "a"
  range          | "–2"         | "-2"
  base           | "₂"          | "_2"
  half           | "½"          | " 1/2"
  quotient       | "1\u{2044}2" | "1/2"
}

test "two numbers are the same answer exactly when they mean the same" {
  (whole, tail) = (each("1", "10", "0.5"), each(Tail.all))
  for other in Tail.all {
    for spelling in [other.printed, other.typed] {
      expect (spelling, is_same(whole + tail.printed, whole + spelling))
        == (spelling, tail == other)
    }
  }
}

test "only a digit makes a number longer" {
  for code in 0..0x11_0000 {
    char = Char.of(u32(code)) else continue
    is_longer = key("1{char}").get(1) is some(next) and next.is_digit()
    expect (code, is_longer and not unicode.is_digit(char)) == (code, false)
  }
}

// The letters that Unicode 17 lists as superscripts, but for º and ª. Then the digits and signs
// that can begin a power.
const raised: [(Int, Int); 29] = [
  (0x2b0, 0x2b8),
  (0x2e0, 0x2e4),
  (0x10fc, 0x10fc),
  (0x1d2c, 0x1d2e),
  (0x1d30, 0x1d3a),
  (0x1d3c, 0x1d4d),
  (0x1d4f, 0x1d61),
  (0x1d78, 0x1d78),
  (0x1d9b, 0x1dbf),
  (0x2071, 0x2071),
  (0x207f, 0x207f),
  (0x2c7d, 0x2c7d),
  (0x2d6f, 0x2d6f),
  (0xa69c, 0xa69d),
  (0xa770, 0xa770),
  (0xa7f1, 0xa7f4),
  (0xa7f8, 0xa7f9),
  (0xab5c, 0xab5f),
  (0xab69, 0xab69),
  (0x10781, 0x10785),
  (0x10787, 0x107b0),
  (0x107b2, 0x107ba),
  (0x1e030, 0x1e050),
  (0x1e06b, 0x1e06d),
  (0xb2, 0xb3),
  (0xb9, 0xb9),
  (0x2070, 0x2070),
  (0x2074, 0x207b),
  (0x207d, 0x207d),
]

test "a character after a digit is a power exactly when it's raised" {
  for code in 0x80..0x2_0000 {
    char = Char.of(u32(code)) else continue
    is_raised = raised.any(((first, last)) => first <= code <= last)
    expect (code, is_same("2{char}", "2^{plain("{char}")}")) == (code, is_raised)
  }
}

// Returns every way to write the letters in small letters and capitals.
fn capitalized(letters: Str) -> List<Text> {
  var ways: List<Text> = [""]
  for char in letters.chars {
    ways = ways.flat_map(way => ["{way}{char}", "{way}{unicode.upper_char(char)}"])
  }

  ways
}

const units: [Str; 7] = ["ma", "mv", "mw", "mwh", "mj", "mω", "mohm"]

const not_units: [Str; 11] = [
  "m",
  "mm",
  "mg",
  "mah",
  "max",
  "mwhh",
  "mohms",
  "ama",
  "éma",
  "ma\u{331}",
  "kwh",
]

test "a capital counts exactly when it's the M that begins a unit" {
  letters = each(units[..] + not_units[..])
  (before, after) = each(("", ""), ("5", "2"), ("5 ", " peak"), ("(V/", ")"), ("mA or ", "."))
  for one in capitalized(letters) {
    for other in capitalized(letters) {
      expect (one, other, is_same(before + one + after, before + other + after))
        == (one, other, not units.has(letters) or one[0] == other[0])
    }
  }
}

test "a unit's M counts whatever its typography" {
  (mega, milli) = each(("㎿", "㎽"), ("Ｍ\u{2126}", "ｍ\u{2126}"), ("M\u{ad}V", "m\u{ad}V"))
  expect not is_same(mega, milli) and is_same(mega, plain(mega)) and is_same(milli, plain(milli))
}

// What an answer may be made of, as it's printed and as it's typed.
table Part     | printed: Str | typed: Str {
  times        | "×"          | "x"
  micro        | "\u{b5}"     | "u"
  mu           | "\u{3bc}"    | "u"
  ohm          | "\u{2126}"   | "ohm"
  omega        | "\u{3a9}"    | "OHM"
  prime        | "\u{2032}"   | "'"
  double_prime | "\u{2033}"   | "\""
  at_most      | "≤"          | "<="
  at_least     | "≥"          | ">="
  tolerance    | "±"          | "+/-"
  degree       | "°"          | " "
  celsius      | "℃"          | " C"
  space        | "\u{a0}"     | "  "
  digit        | "1"          | "1"
  milli        | "m"          | "m"
  mega         | "M"          | "M"
  watt         | "W"          | "w"
  less         | "<"          | "<"
}

fn printed(parts: [Part]) -> Text { parts.map(part => part.printed).join("") }

fn typed(parts: [Part]) -> Text { parts.map(part => part.typed).join("") }

test "any answer is right with some or all of its signs typed" (parts: List<(Part, Bool)>) {
  mixed = parts.map(((part, is_typed)) => if is_typed { part.typed } else { part.printed }).join("")
  original = printed(parts.map(((part, _)) => part))
  if original.chars.all(char => char == '°' or char.is_space()) { return }
  expect is_same(mixed, original)
}

// A slow model of what matters in an answer that's all ASCII. A double prime is two single ones.
fn gist(text: Str) -> Text {
  chars = text.replace("\"", "''").words().list().join(" ").into_bytes()
  var kept = ""
  for at, char in chars {
    if char == ' ' and chars[at - 1].is_digit() != chars[at + 1].is_digit() { continue }
    run = text_of_letters(chars[at..]).lower_ascii()
    starts_unit = units.has(run) and (at == 0 or not chars[at - 1].is_letter())
    kept.push_char(Char(if starts_unit { char } else { char.lower_ascii() }))
  }

  kept
}

fn text_of_letters(chars: [u8]) -> Text {
  chars[..chars.find_where(char => not char.is_letter()) else chars.size].utf8_lossy()
}

test "two short answers are the same exactly when the model says so" {
  var gists = Map<Text, Text>(), keys = Map<Text, Text>()
  for first in Part.all {
    for second in Part.all {
      for third in Part.all {
        parts = [first, second, third]
        wanted = gist(typed(parts))
        if wanted.is_empty() { continue }
        for text in [printed(parts), typed(parts)] {
          expect (text, gists.get_or_insert(key(text), wanted)) == (text, wanted)
          expect (text, keys.get_or_insert(wanted, key(text))) == (text, key(text))
        }
      }
    }
  }
}

test "a degree sign counts if there's nothing else" {
  expect is_same("°", " ° ") and not is_same("°", " ") and not is_same("°", "°°")
}

// A sign's typed form mustn't part it from its own other spellings, as Ω from ω.
test "every character is the same answer without its capitals or its typography" {
  for code in 0..0x2_0000 {
    char = Char.of(u32(code)) else continue
    simple = unicode.fold_full(plain("{char}"))

    // Folding may leave an accent apart from its letter, and a sign such as ㎿ may be a unit.
    if simple == "{char}" or simple != plain(simple) or units.has(simple) { continue }
    expect (code, is_same("{char}", simple)) == (code, true)
  }
}

test "× is a letter as x is, so a unit has to be apart from it" {
  expect is_same("5 MW×2", "5 MWx2") and not is_same("5 MW × 2", "5 mW × 2")
}
