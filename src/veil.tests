import unicode
import ./answer

// Each answer's first place in the text is a blank. The first `open` of them are still hidden.
fn veiled(text: Str, answers: [Text], open: Size) -> Text {
  blanks = answers.map(answer => {
    from = text.find_bytes(answer) else panic("it isn't in the text")
    Blank { answer, extent: Extent { from, to: from + answer.size } }
  })

  is_hidden = Veil.new(text, blanks).hidden(Set.of(answers[..open]))
  unicode.char_indices(text)
    .map(((at, char)) => if is_hidden[at] { "#" } else { "{char}" })
    .join("")
}

test "an answer's copies, loose copies and echoes are hidden, and nothing else" {
  expect veiled("An art class. Start ART CLASS in classes of smart classics.", ["art class"], 1)
    == "An #########. Start ######### in ####### of ##############."
}

test "an answer that has been given is shown, unless it gives another away" {
  expect veiled("foam, fire exit, exit", ["exit", "foam", "fire exit"], 1)
    == "foam, fire ####, ####"
}

// Pairs of spellings that a reader takes for the same.
table Spelling | usual: Str | other: Str {
  letter       | "a"        | "a"
  accent       | "é"        | "e\u{301}"
  ligature     | "fi"       | "ﬁ"
  no_break     | "o o"      | "o\u{a0}o"
  line_break   | "o o"      | "o\n  o"
  joiner       | "n"        | "n\u{200d}"
  soft_hyphen  | "st"       | "s\u{ad}t"
  apostrophe   | "'"        | "’"
  dash         | "-"        | "–"
  sign         | "≠"        | "=\u{338}"
}

fn Spelling.text(self, is_usual: Bool) -> Str {
  if is_usual { @usual } else { @other }
}

test "whatever reads as the answer is hidden, however far away, and even inside a word" (
  parts: List<(Spelling, Bool, Bool)>,
) {
  if parts.is_empty() { return }
  answer = parts.map(((part, is_usual, _)) => part.text(is_usual)).join("")
  lookalike = parts.map(((part, _, is_usual)) => part.text(is_usual)).join("")
  (before, after) = each(("", ""), ("un", ""), ("", "ly"))
  shown = veiled(answer + " x".repeat(30) + " {before}{lookalike}{after}", [answer], 1)
  expect shown.cut_last('x').1 is some(rest) and rest.contains("#".repeat(lookalike.char_count()))
}

// Pairs of spellings that a review takes for the same, at least beside a digit.
table Form     | printed: Str | typed: Str {
  times        | "×"          | "X"
  micro        | "µ"          | "u"
  ohm          | "\u{2126}"   | "ohm"
  prime        | "\u{2032}"   | "'"
  double_prime | "\u{2033}"   | "\""
  at_most      | "≤"          | "<="
  at_least     | "≥"          | ">="
  tolerance    | "±"          | "+/-"
  degree       | "°"          | " "
  celsius      | "℃"          | " c"
  square_unit  | "㎛"         | "um"
  gap          | " "          | ""
  digit        | "1"          | "1"
  power        | "1⁻²"        | "1^-2"
  letter_power | "1ⁿ"         | "1^n"
  base         | "1₂"         | "1_2"
  half         | "1½"         | "1 1/2"
  accent       | "É"          | "e\u{301}"
  unequal      | "≠"          | "=\u{338}"
  percent      | "%"          | "％"
}

fn Form.text(self, is_typed: Bool) -> Str {
  if is_typed { @typed } else { @printed }
}

// If a review would accept `other`, expects just that to be hidden, far from the blank.
fn expect_hidden_if_right(asked: Str, other: Str) {
  if answer.key(asked).is_empty() or not answer.is_same(other, asked) { return }
  shown = veiled(asked + "; z".repeat(30) + ";get;{other};too", [unicode.trim(asked)], 1)
  left = shown.cut_last('z').1 else panic("the filler shows")
  expect (asked, other, left.chars.filter(char => char is not '#' | ' ' | '°'))
    == (asked, other, ";get;;too".char_list())
}

test "whole words that would be a right answer are hidden, however far away" (
  parts: List<(Form, Bool, Bool)>,
) {
  expect_hidden_if_right(
    parts.map(((part, is_typed, _)) => part.text(is_typed)).join(""),
    parts.map(((part, _, is_typed)) => part.text(is_typed)).join(""),
  )
}

test "each pair of signs is hidden far away, however it's written, if it would be right" {
  (first, second) = (each(Form.all), each(Form.all))
  ways = [false, true].flat_map(a => [false, true].map(b => first.text(a) + second.text(b)))
  for asked in ways {
    for other in ways { expect_hidden_if_right(asked, other) }
  }
}

test "a sign's typed form isn't hidden inside a word" {
  expect veiled("× µ, x u, six cups", ["×", "µ"], 2) == "# #, # #, six cups"
}
