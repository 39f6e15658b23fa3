// What may follow a whole number, as it's printed and as it's typed. No two mean the same.
table Tail       | printed: Str | typed: Str {
  nothing        | ""           | ""
  digit          | "2"          | "2"
  power          | "²"          | "^2"
  long_power     | "¹²"         | "^12"
  negative_power | "⁻²"         | "^-2"
  range          | "–2"         | "-2"
  base           | "₂"          | "_2"
  half           | "½"          | " 1/2"
  quotient       | "1\u{2044}2" | "1/2"
}

test "two numbers are the same answer exactly when they mean the same" {
  (whole, tail) = (each("1", "10", "0.5"), each(Tail.all))
  for other in Tail.all {
    for spelling in [other.printed, other.typed] {
      expect (spelling, is_same(whole + tail.printed, whole + spelling))
        == (spelling, tail == other)
    }
  }
}

test "only a digit makes a number longer" {
  for code in 0..0x11_0000 {
    char = Char.of(u32(code)) else continue
    is_longer = key("1{char}").get(1) is some(next) and next.is_digit()
    expect (code, is_longer and not unicode.is_digit(char)) == (code, false)
  }
}
