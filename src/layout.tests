fn glyphs_of(text: Str) -> List<Glyph> { text.char_list().map(char => Glyph { text: "{char}" }) }

fn texts(rows: [Row]) -> List<Text> { rows.map(row => row.map(glyph => glyph.text).join("")) }

test "a line breaks after a space, or inside a word that's too long" {
  expect texts(wrap(glyphs_of("one two three"), 7)) == ["one two ", "three"]
  expect texts(wrap(glyphs_of("a extinguisher"), 5)) == ["a ", "extin", "guish", "er"]
  expect texts(wrap(glyphs_of("消火器です"), 5)) == ["消火", "器で", "す"]
  expect texts(wrap([], 5)) == [""]
}

test "wrapping loses nothing, and no row is too wide" (text: Text, width: u8) {
  rows = wrap(glyphs_of(text), Int(width))
  expect texts(rows).join("") == text
  expect rows.all(row => row.size == 1 or width_of(row) <= Int(width) + 1)
}

// Lays out a line with one letter on each row.
fn letter_rows(items: [Item], line: Size) -> List<Row> {
  wrap(glyphs_of(page.text_of(items[line..page.line_end(items, line)])), 1)
}

fn view_of(top: Place, focus: Place) -> Text {
  items = page.items_of("abcd\nef\nghijklmn")
  new_top = scrolled(items, top, focus, 8, line => letter_rows(items, line))
  texts(rows_from(items, new_top, 8, line => letter_rows(items, line))).join("")
}

test "the view scrolls only to keep three rows around the focus" {
  expect view_of(Place {}, Place { line: 5, row: 0 }) == "abcdefgh"
  expect view_of(Place {}, Place { line: 5, row: 1 }) == "bcdefghi"
  expect view_of(Place { row: 2 }, Place { line: 5, row: 1 }) == "cdefghij"
  expect view_of(Place { line: 99 }, Place { line: 8, row: 7 }) == "klmn"
}

test "steps stop at the ends of the page" {
  items = page.items_of("ab\ncd")
  expect step(items, Place {}, 9, line => letter_rows(items, line)) == Place { line: 3, row: 1 }
  expect step(items, Place { line: 3 }, -9, line => letter_rows(items, line)) == Place {}
}
