fn erased_from(text: Str, answer: Str) -> Text { text_of(without_copies(label(text), [answer])) }

test "erasing keeps the other letters in their columns" {
  expect erased_from("use 火é here", "火é") == "use     here"
  expect erased_from("cafe\u{301} or tea", "fe") == "ca   or tea"
}
