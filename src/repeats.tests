import ./copies

fn texts(text: Str, extents: [Extent]) -> List<Text> {
  extents.map(extent => "{text[extent.from..extent.to]}")
}

fn loose(text: Str, answer: Str) -> List<Text> {
  texts(text, Index.new(text, []).loose_copies(answer))
}

// Returns the words of `rest` that echo the answer, whose blank is just before it.
pub fn echoes_of(answer: Str, rest: Str) -> List<Text> {
  (text, blank) = (answer + rest, Extent { from: 0, to: answer.size })
  texts(text, Index.new(text, [blank]).echoes(blank, answer))
}

test "a loose copy is whole words, however they're written" {
  expect loose("Fire-fighter, FIRE\nFIGHTER, firefighter", "fire fighter")
    == ["Fire-fighter", "FIRE\nFIGHTER", "firefighter"]
  expect loose("1,000 or 10000", "1000") == ["1,000"]
  expect loose("10^5 or 1 1/2", each("10⁵", "1½")).size == 1
  expect loose("A fire has a cause", "A") == ["A", "a"]
  expect loose("50% more", "%").is_empty()
}

test "the sorted search finds what reading all the text does" (choices: List<u8>, taken: u8) {
  parts: List<Text> = ["a", "b", "ab", "火", "a".repeat(sorted_bytes - 1)]
  picked = choices.map(choice => parts[Int(choice) % parts.size])
  index = Index.new(picked.join(" "), [])
  wanted = picked.first_items(Int(taken % 4)).join("") + each("a", "b")
  expect index.starts_of(wanted)
    == copies.find_all(index.joined, wanted).filter(at => index.starts.has(at))
}

test "an echo has to be near" {
  expect echoes_of("fire exit", " x".repeat(24) + " fire fire") == ["fire"]
}

test "a copy inside a word widens to the word, but a blank doesn't" {
  text = "start inflame"
  (copy_of_art, blank) = (Extent { from: 2, to: 5 }, Extent { from: 8, to: 13 })
  index = Index.new(text, [blank])
  expect texts(text, [index.whole_words(copy_of_art), index.whole_words(blank)])
    == ["start", "flame"]
}
