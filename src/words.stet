// What a word is made of, and the words of a text.
import text_search
import unicode
import ./answer

pub fn is_letter_or_digit(char: Char) -> Bool {
  unicode.is_letter(char)
    or unicode.is_digit(char)
    or unicode.category(char) is :nonspacing_mark | :spacing_mark | :letter_number | :other_number
}

pub fn starts_with_letter_or_digit(symbol: Str) -> Bool {
  symbol.chars.first() is some(char) and is_letter_or_digit(char)
}

// The word in the bytes `from..to`. `folded` is the form that it's searched in.
pub data Word { from: Size, to: Size, folded: Text }

// These scripts put no spaces between words, so each letter is taken as one.
fn stands_alone(char: Char) -> Bool {
  char > '\x7f'
    and unicode.script(char) is :han | :hiragana | :katakana | :thai | :lao | :khmer | :myanmar
}

// Each word is folded to have no capitals or accents. A word also ends at each of the offsets in
// `breaks`.
pub fn split(text: Str, breaks: Set<Size> = Set()) -> List<Word> {
  var found = List<Word>(), can_grow = false
  for (at, char) in unicode.char_indices(text) {
    if unicode.is_default_ignorable(char) { continue }
    if not is_letter_or_digit(char) {
      can_grow = false
      continue
    }

    to = at + char.utf8_size()
    if can_grow
        and not stands_alone(char)
        and not breaks.has(at)
        and edit found.last() is some(word) {
      word.to = to
    } else {
      found.push(Word { from: at, to, folded: "" })
    }

    can_grow = not stands_alone(char)
  }

  for edit word in found {
    for char in text_search.fold(unicode.fold_full(answer.plain(text[word.from..word.to]))).chars {
      // Plain text may have punctuation that the word doesn't, as ½ has in 1/2.
      if is_letter_or_digit(char) { word.folded.push_char(char) }
    }
  }

  found
}

// Returns the text's words, and each sign between them as a word of its own. They're folded so that
// two runs of them that are the same answer join up into the same text.
pub fn with_signs(text: Str, words: [Word]) -> List<Word> {
  var found = List<Word>(), from = 0, next = 0
  while text[from..].chars.next() is some(char) {
    var to = from + char.utf8_size()
    if words.get(next) is some(word) and word.from == from { (to, next) = (word.to, next + 1) }
    folded = typed_form(text[from..to])
    if not folded.is_empty() { found.push(Word { from, to, folded }) }
    from = to
  }

  found
}

// A key without what depends on the neighbors: gaps, a unit's M, the ^ or _ after a digit, and
// whether an accent is joined to its letter.
fn typed_form(piece: Str) -> Text {
  var typed = ""
  for char in unicode.nfd(answer.key(piece)).chars {
    if char is not ' ' | '°' | '^' | '_' { typed.push_char(char.lower_ascii()) }
  }

  typed
}

// Returns the parts of some short texts that give away one of the answers. Those are its exact
// copies, and the runs of whole words that would be a right answer.
pub fn giveaways(texts: [Text], answers: [Text]) -> List<Text> {
  keys = Set.of(answers.map(each => answer.key(each)))
  var found = List<Text>()
  for text in texts {
    found.append(answers.filter(each => text.contains(each)))
    all = split(text)
    for at, first in all {
      runs = all[at..].map(last => "{text[first.from..last.to]}")
      found.append(runs.filter(run => keys.has(answer.key(run))))
    }
  }

  found
}

test "words are split at punctuation and at breaks, and folded" {
  found = split("Café-CO₂ ex\u{ad}it 火災 inflame", Set.of([28]))
  expect found.map(word => word.folded) == ["cafe", "co2", "exit", "火", "災", "in", "flame"]
}
