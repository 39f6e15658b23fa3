// What may follow a whole number, as it's printed and as it's typed. No two mean the same.
table Tail       | printed: Str | typed: Str {
  nothing        | ""           | ""
  digit          | "2"          | "2"
  power          | "²"          | "^2"
  long_power     | "¹²"         | "^12"
  negative_power | "⁻²"         | "^-2"
  range          | "–2"         | "-2"
  base           | "₂"          | "_2"
  half           | "½"          | " 1/2"
  quotient       | "1\u{2044}2" | "1/2"
}

test "two numbers are the same answer exactly when they mean the same" {
  (whole, tail) = (each("1", "10", "0.5"), each(Tail.all))
  for other in Tail.all {
    for spelling in [other.printed, other.typed] {
      expect (spelling, is_same(whole + tail.printed, whole + spelling))
        == (spelling, tail == other)
    }
  }
}

test "only a digit makes a number longer" {
  for code in 0..0x11_0000 {
    char = Char.of(u32(code)) else continue
    is_longer = key("1{char}").get(1) is some(next) and next.is_digit()
    expect (code, is_longer and not unicode.is_digit(char)) == (code, false)
  }
}

// Returns every way to write the letters in small letters and capitals.
fn capitalized(letters: Str) -> List<Text> {
  var ways: List<Text> = [""]
  for char in letters.chars {
    ways = ways.flat_map(way => ["{way}{char}", "{way}{unicode.upper_char(char)}"])
  }

  ways
}

const units: [Str; 7] = ["ma", "mv", "mw", "mwh", "mj", "mω", "mohm"]

const not_units: [Str; 11] = [
  "m",
  "mm",
  "mg",
  "mah",
  "max",
  "mwhh",
  "mohms",
  "ama",
  "éma",
  "ma\u{331}",
  "kwh",
]

test "a capital counts exactly when it's the M that begins a unit" {
  letters = each(units[..] + not_units[..])
  (before, after) = each(("", ""), ("5", "2"), ("5 ", " peak"), ("(V/", ")"), ("mA or ", "."))
  for one in capitalized(letters) {
    for other in capitalized(letters) {
      expect (one, other, is_same(before + one + after, before + other + after))
        == (one, other, not units.has(letters) or one[0] == other[0])
    }
  }
}

test "a unit's M counts whatever its typography" {
  (mega, milli) = each(("㎿", "㎽"), ("Ｍ\u{2126}", "ｍ\u{2126}"), ("M\u{ad}V", "m\u{ad}V"))
  expect not is_same(mega, milli) and is_same(mega, plain(mega)) and is_same(milli, plain(milli))
}
