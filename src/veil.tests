import unicode

// Each answer's first place in the text is a blank. The first `open` of them are still hidden.
fn veiled(text: Str, answers: [Text], open: Size) -> Text {
  blanks = answers.map(answer => {
    from = text.find_bytes(answer) else panic("it isn't in the text")
    Blank { answer, extent: Extent { from, to: from + answer.size } }
  })

  is_hidden = Veil.new(text, blanks).hidden(Set.of(answers[..open]))
  unicode.char_indices(text)
    .map(((at, char)) => if is_hidden[at] { "#" } else { "{char}" })
    .join("")
}

test "an answer's copies, loose copies and echoes are hidden, and nothing else" {
  expect veiled("An art class. Start ART CLASS in classes of smart classics.", ["art class"], 1)
    == "An #########. Start ######### in ####### of ##############."
}

test "an answer that has been given is shown, unless it gives another away" {
  expect veiled("foam, fire exit, exit", ["exit", "foam", "fire exit"], 1)
    == "foam, fire ####, ####"
}
