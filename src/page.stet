// A page of notes is a list of items. A marked phrase is a single item, so an edit to its
// surroundings can't split it or part it from its history.
part proofs/page

import unicode
import ./phrase { Phrase }
import ./schedule { Strength }
import ./words

pub type Item = char(Char) | phrase(Frozen<Phrase>)

// A place before the item at `at`. If `inside` is set, it's that many bytes into that phrase.
pub data Cursor { at: Size, inside: Size? = none }

// What the cursor passes in one step: a character as a person sees it, a phrase's bracket or the
// end of a line. `cursor` is the place just before it, and `strength` is its phrase's.
pub data Symbol { text: Text, kind: SymbolKind, cursor: Cursor, strength: Strength? = none }
pub type SymbolKind = plain | bracket | marked | line_end

// A grouped phrase has these for its brackets.
pub const braces = ("\{", "}")

pub fn Cursor.is_before(self, other: Cursor) -> Bool {
  (@at, @inside else -1) < (other.at, other.inside else -1)
}

pub fn items_of(text: Str) -> List<Item> {
  claim every item in result { item is :char(char) and (char != '\n' or text.has('\n')) }
  claim bytes_of(result) == text.bytes

  items = text.char_list().map(char => Item.char(char))
  proof unicode.utf8_round_trips_text(text)
  proof plain_items_are_utf8(items, utf8_chars(text))
  items
}

pub fn item_of(take phrase: Phrase) -> Item { :phrase(Frozen.of(phrase)) }

pub fn phrase_at(items: [Item], at: Size) -> Frozen<Phrase>? {
  if at < items.size and items[at] is :phrase(phrase) { phrase } else { none }
}

pub spec fn bytes_of(items: [Item]) -> [u8] {
  items.flat_map(item => match item {
    :char(char) => utf8_of(Int(char))
    :phrase(phrase) => phrase.text.bytes
  })
}

// How many bytes of the page's text come before a place.
pub spec fn offset_of(items: [Item], place: Cursor) -> Int {
  bytes_of(items[..min(place.at, items.size)]).size + (place.inside else 0)
}

// Returns the text without its marks.
pub fn text_of(items: [Item]) -> Text {
  claim result.bytes == bytes_of(items)

  var text = ""
  for item in items {
    match item {
      :char(char) => text.push_char(char)
      :phrase(phrase) => text.add(phrase.text)
    }
  }

  text
}

pub fn line_start(items: [Item], at: Size) -> Size {
  previous_break = items[..at].find_last_where(item => item is :char('\n')) else return 0
  previous_break + 1
}

pub fn line_end(items: [Item], at: Size) -> Size {
  length = items[at..].find_where(item => item is :char('\n')) else return items.size
  at + length
}

spec fn are_in_order(found: [Symbol]) -> Bool {
  every later in 0..found.size {
    every earlier in 0..later { not found[later].cursor.is_before(found[earlier].cursor) }
  }
}

// Whether the cursor has a place to stop inside each phrase in `from..to`.
spec fn enter_each_phrase(found: [Symbol], items: [Item], from: Size, to: Size) -> Bool {
  to <= items.size and every at in from..to {
    if items[at] is :phrase(_) {
      any symbol in found { symbol.cursor.at == at and symbol.cursor.inside is not none }
    }
  }
}

// Whether a letter is the page's own text at its place, and a line's end has no text of the page.
pub spec fn Symbol.is_in(self, items: [Item]) -> Bool {
  match @kind {
    :plain | :marked =>
      @cursor.at < items.size and appears_at(bytes_of(items), @text, offset_of(items, @cursor))
    :line_end => @text == " "
    :bracket => true
  }
}

// Returns the symbols of the line that `within` is on. The last one is the line's end.
pub fn symbols(items: [Item], within: Size) -> List<Symbol> {
  spec from = line_start(items, within)
  spec to = line_end(items, within)
  claim are_in_order(result) and enter_each_phrase(result, items, from, to)
  claim every symbol in result { from <= symbol.cursor.at <= to and symbol.is_in(items) }

  end = line_end(items, within)
  var found = List<Symbol>(), at = line_start(items, within)
  while at < end {
    invariant from <= at <= end
      and are_in_order(found)
      and enter_each_phrase(found, items, from, at)
    invariant every symbol in found { from <= symbol.cursor.at < at and symbol.is_in(items) }

    if items[at] is :phrase(phrase) {
      proof a_part_appears(items, at, at + 1)
      found.append(phrase_symbols(phrase, at))
      at += 1
      continue
    }

    run_size = items[at..end].find_where(item => item is :phrase(_)) else (end - at)
    found.append(plain_symbols(items, at, at + run_size))
    at += run_size
  }

  found.push(Symbol { text: " ", kind: :line_end, cursor: Cursor { at: end } })
  found
}

// The items in `from..to` are all plain text.
fn plain_symbols(items: [Item], from: Size, to: Size) -> List<Symbol> {
  proved require from <= to <= items.size and every item in items[from..to] { item is :char(_) }
  claim are_in_order(result)
  claim every symbol in result { from <= symbol.cursor.at < to and symbol.is_in(items) }

  run = text_of(items[from..to])
  var found = List<Symbol>(), at = from
  for grapheme in unicode.graphemes(run) {
    invariant from <= at <= to and _rest.rest.bytes == bytes_of(items[at..to])
    invariant every symbol in found { from <= symbol.cursor.at < at and symbol.is_in(items) }

    proof a_prefix_is_whole_items(items[at..to], grapheme)
    proof a_part_appears(items, at, to)
    found.push(Symbol { text: grapheme, kind: :plain, cursor: Cursor { at } })
    at += grapheme.char_count()
  }

  found
}

fn phrase_symbols(phrase: Phrase, at: Size) -> List<Symbol> {
  claim are_in_order(result) and every symbol in result { symbol.cursor.at == at }
  claim result.last() is some(closing) and closing.cursor.inside is not none
  claim every symbol in result {
    symbol.kind is :bracket
      or (symbol.kind is :marked
        and appears_at(phrase.text, symbol.text, symbol.cursor.inside else 0))
  }

  (left, right) = if phrase.is_grouped { braces } else { ("[", "]") }
  opening = Symbol {
    text: left,
    kind: :bracket,
    cursor: Cursor { at },
    strength: phrase.strength(),
  }

  var found: List<Symbol> = [opening], offset = 0
  for grapheme in unicode.graphemes(phrase.text) {
    invariant 0 <= offset <= phrase.text.size and _rest.rest.bytes == phrase.text.bytes[offset..]

    cursor = Cursor { at, inside: offset }
    found.push(Symbol { ..opening, text: grapheme, kind: :marked, cursor })
    offset += grapheme.size
  }

  found.push(Symbol { ..opening, text: right, cursor: Cursor { at, inside: offset } })
  found
}

// Whether there's no whole phrase between two places that are both outside phrases.
pub spec fn skips_no_phrase(items: [Item], a: Cursor, b: Cursor) -> Bool {
  if a.inside is none and b.inside is none {
    every at in min(a.at, b.at)..max(a.at, b.at) { items.get(at) is not some(:phrase(_)) }
  }
}

// Returns the place one symbol back, or the same place at the start of the page.
pub fn step_back(items: [Item], from: Cursor) -> Cursor {
  claim skips_no_phrase(items, from, result)

  line = symbols(items, from.at)
  if line.last_where(symbol => symbol.cursor.is_before(from)) is some(found) { return found.cursor }
  if from.at == 0 { from } else { Cursor { at: from.at - 1 } }
}

// Returns the place one symbol on, or the same place at the end of the page.
pub fn step_on(items: [Item], from: Cursor) -> Cursor {
  claim skips_no_phrase(items, from, result)

  line = symbols(items, from.at)
  if line.first_where(symbol => from.is_before(symbol.cursor)) is some(found) {
    return found.cursor
  }

  if from.at == items.size { from } else { Cursor { at: from.at + 1 } }
}

// Returns the start of the word before this place. At the start of a line it's one step back.
pub fn word_back(items: [Item], from: Cursor) -> Cursor {
  before = symbols(items, from.at).filter(symbol => symbol.cursor.is_before(from))
  if before.is_empty() { return step_back(items, from) }

  var at = before.size
  while at > 0 and not words.starts_with_letter_or_digit(before[at - 1].text) { at -= 1 }
  while at > 0 and words.starts_with_letter_or_digit(before[at - 1].text) { at -= 1 }
  before[at].cursor
}

// Returns the end of the word after this place. At the end of a line it's one step on.
pub fn word_on(items: [Item], from: Cursor) -> Cursor {
  after = symbols(items, from.at).filter(symbol => not symbol.cursor.is_before(from))
  if after.size <= 1 { return step_on(items, from) }

  var at = 0
  while at < after.size - 1 and not words.starts_with_letter_or_digit(after[at].text) { at += 1 }
  while words.starts_with_letter_or_digit(after[at].text) { at += 1 }
  after[at].cursor
}
