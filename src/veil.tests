import unicode

// Each answer's first place in the text is a blank. The first `open` of them are still hidden.
fn veiled(text: Str, answers: [Text], open: Size) -> Text {
  blanks = answers.map(answer => {
    from = text.find_bytes(answer) else panic("it isn't in the text")
    Blank { answer, extent: Extent { from, to: from + answer.size } }
  })

  is_hidden = Veil.new(text, blanks).hidden(Set.of(answers[..open]))
  unicode.char_indices(text)
    .map(((at, char)) => if is_hidden[at] { "#" } else { "{char}" })
    .join("")
}

test "an answer's copies, loose copies and echoes are hidden, and nothing else" {
  expect veiled("An art class. Start ART CLASS in classes of smart classics.", ["art class"], 1)
    == "An #########. Start ######### in ####### of ##############."
}

test "an answer that has been given is shown, unless it gives another away" {
  expect veiled("foam, fire exit, exit", ["exit", "foam", "fire exit"], 1)
    == "foam, fire ####, ####"
}

// Pairs of spellings that a reader takes for the same.
table Spelling | usual: Str | other: Str {
  letter       | "a"        | "a"
  accent       | "é"        | "e\u{301}"
  ligature     | "fi"       | "ﬁ"
  no_break     | "o o"      | "o\u{a0}o"
  line_break   | "o o"      | "o\n  o"
  joiner       | "n"        | "n\u{200d}"
  soft_hyphen  | "st"       | "s\u{ad}t"
  apostrophe   | "'"        | "’"
  dash         | "-"        | "–"
  sign         | "≠"        | "=\u{338}"
}

fn Spelling.text(self, is_usual: Bool) -> Str {
  if is_usual { @usual } else { @other }
}

test "whatever reads as the answer is hidden, however far away, and even inside a word" (
  parts: List<(Spelling, Bool, Bool)>,
) {
  if parts.is_empty() { return }
  answer = parts.map(((part, is_usual, _)) => part.text(is_usual)).join("")
  lookalike = parts.map(((part, _, is_usual)) => part.text(is_usual)).join("")
  (before, after) = each(("", ""), ("un", ""), ("", "ly"))
  shown = veiled(answer + " x".repeat(30) + " {before}{lookalike}{after}", [answer], 1)
  expect shown.cut_last('x').1 is some(rest) and rest.contains("#".repeat(lookalike.char_count()))
}
