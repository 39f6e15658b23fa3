import unicode
import ./repeats { echoes_of }

test "an echo is a telling word of the answer, with any short ending" {
  expect echoes_of("evacuate the exits", ". The evacuation uses an exit to exist.")
    == ["evacuation", "exit"]
  expect echoes_of("5 oils", " of oil, 5 or 50") == ["oil", "5"]
  expect echoes_of("contact", " can contain it").is_empty()
}

test "a word of three letters can be an echo, and four shared letters can have an ending of four" {
  expect echoes_of("the gas", " is the gas") == ["gas"]
  expect echoes_of("burnt", " burning burnable burnisher") == ["burning", "burnable"]
}

test "another number isn't an echo, and nor is a common word that looks like a form" {
  expect echoes_of("100 things", " the 10 1000 100kg") == ["100kg"]
}

// Each has the forms of one word, as a dictionary lists them.
const families: [Str; 9] = [
  "gas gases gassed gassing",
  "fix fixes fixed fixing",
  "use uses used using",
  "dry dries dried drying",
  "cut cuts cutting",
  "duty duties",
  "fire fires fired firing",
  "injury injuries injured",
  "evacuate evacuated evacuating evacuation",
]

test "every form of a word is an echo of every other, and of no other word" {
  (family, other) = (each(families), each(families))
  near = each(other, unicode.upper(other))
  for form in family.split(' ') {
    expected = if family == other { near } else { "" }
    expect (form, echoes_of("the {form} kit", " {near}").join(" ")) == (form, expected)
  }
}

test "a longer word that begins with one of the answer's is an echo" {
  (word, rest) = (each("gas", "fire", "safety"), each("", "ly", "fighters"))
  near = unicode.upper(word + rest)
  expect echoes_of("the {word} kit", " {near}") == [near]
}

// The letters of these take one, two and three bytes.
const alphabets: [Str; 3] = ["bcfklmnp", "бвгджклм", "აბგდევზთ"]

// The endings are too long and too unlike for any other rule to relate the words.
test "a word is an echo exactly when it shares six letters, whatever follows" (
  start: List<u8>,
  ending: List<u8>,
  other_ending: List<u8>,
) {
  (letters, shared) = (each(alphabets).char_list(), each(0..9))
  shared_start = spelled(letters, (start + [0; 8]).first_items(shared))
  own = shared_start + spelled(letters, [0, 1, 2, 3, 4] + ending)
  near = shared_start + spelled(letters, [5, 4, 3, 2, 1] + other_ending)
  for written in [near, unicode.upper(near)] {
    expect (own, written, echoes_of("the {own} kit", " {written}").size)
      == (own, written, Int(shared >= 6))
  }
}

fn spelled(letters: [Char], choices: [u8]) -> Text {
  choices.map(choice => "{letters[Int(choice) % letters.size]}").join("")
}

test "a digit isn't one of the six letters, and a common word isn't telling" {
  expect echoes_of("1000000", " 1000005 100000").is_empty()
  expect echoes_of("should", " shoulder").is_empty()
}

test "a unit with a sign is an echo, though its typed form is too short to be" {
  expect echoes_of("10 µm", " is in µm") == ["µm"]
}

test "lengths are in bytes, so two Russian or Greek letters are a telling word" {
  expect echoes_of("to", " today").is_empty()
  expect echoes_of("по", " потом") == ["потом"] and echoes_of("το", " τοπίο") == ["τοπίο"]
  expect echoes_of("дом", " дон").size == 1 and echoes_of("dom", " don").is_empty()
}
