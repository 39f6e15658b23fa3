// What a word is made of.
import unicode

pub fn is_letter_or_digit(char: Char) -> Bool {
  unicode.is_letter(char)
    or unicode.is_digit(char)
    or unicode.category(char) is :nonspacing_mark | :spacing_mark
}

pub fn is_in_word(symbol: Str) -> Bool {
  symbol.chars.first() is some(char) and is_letter_or_digit(char)
}
