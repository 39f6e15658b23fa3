test "a space shows between a clue's letters, and doesn't count" {
  expect start_of("a  b\u{a0}c d", 3) == "a  b\u{a0}c" and start_of("a b", 1) == "a"
}

test "an invisible character doesn't count as one of a clue's letters" {
  expect start_of("\u{200b}ex\u{ad}it", 1) == "\u{200b}e"
  expect start_of("ex\u{ad}it", 2) == "ex" and start_of("ex\u{ad}it", 3) == "ex\u{ad}i"
}

test "a letter is never cut in two" {
  expect start_of("e\u{301}\u{323}a", 1) == "e\u{301}\u{323}"
  expect start_of("🇬🇧火👩\u{200d}🚒!", 3) == "🇬🇧火👩\u{200d}🚒"
}
