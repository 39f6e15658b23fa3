// Wraps the page's lines into rows, and chooses which rows are in view. Only the lines near the
// view are laid out, so a long page costs no more than a short one.
import extra/tui { Style }
import ./page { Cursor, Item }
import ./schedule { Strength }

// Something that's drawn in one piece.
pub data Glyph {
  text: Text,
  style: Style = Style {},
  // Where it is in the page.
  cursor: Cursor = Cursor { at: 0 },
  // How well its phrase is known, if it's part of one.
  strength: Strength? = none,
  // Whether the terminal's cursor is on it.
  has_caret: Bool = false,
  // Whether it's part of the answer that's being typed.
  is_typed: Bool = false,
}

pub type Row = List<Glyph>

// A row of the line that starts at the item `line`.
pub data Place { line: Size = 0, row: Size = 0 }
Place is Ordered

// How many rows are kept in view on each side of the cursor.
const context_rows = 3

// Returns what to draw for one character of the notes. Everything takes some room, so that the
// cursor can be seen to pass it, and so that its neighbors can't join up into a hidden answer.
pub fn printable(text: Str) -> Text {
  if text == "\t" { return "    " }
  if text.chars.any(char => char.is_unsafe_to_print()) { return "?" }
  if tui.display_width(text) == 0 { "◌" } else { text }
}

pub fn Glyph.width(self) -> Size { tui.display_width(@text) }

pub fn width_of(glyphs: [Glyph]) -> Int { glyphs.sum(glyph => glyph.width()) }

// Breaks a line after its spaces, or anywhere in a word that's too long. A space may hang one
// column past `width`. There's always at least one row.
pub fn wrap(glyphs: [Glyph], width: Int) -> List<Row> {
  var rows = List<Row>(), row_start = 0, word_start = 0, used = 0
  for index, glyph in glyphs {
    room = if glyph.text == " " { width + 1 } else { width }
    while used + glyph.width() > room and row_start < index {
      row_end = if word_start > row_start { word_start } else { index }
      rows.push(copy glyphs[row_start..row_end])
      row_start = row_end
      used = width_of(glyphs[row_start..index])
    }

    used += glyph.width()
    if glyph.text.is_blank() { word_start = index + 1 }
  }

  rows.push(copy glyphs[row_start..])
  rows
}

// In the functions below, `rows_of` lays out the line that starts at an item.

// Finds the row that has the caret, in the line that the item `at` is on.
pub fn caret_place(items: [Item], at: Size, rows_of: fn(Size) -> List<Row>) -> Place {
  line = page.line_start(items, at)
  row = rows_of(line).find_where(glyphs => glyphs.any(glyph => glyph.has_caret))
  Place { line, row: row else panic("the caret is on this line") }
}

// Goes down by `count` rows, or up if that's negative, and stops at either end of the page.
pub fn step(items: [Item], from: Place, count: Int, rows_of: fn(Size) -> List<Row>) -> Place {
  var line = from.line, row: Int = from.row + count
  while row < 0 {
    if line == 0 { return Place {} }
    line = page.line_start(items, line - 1)
    row += rows_of(line).size
  }

  loop {
    size = rows_of(line).size
    if row < size { return Place { line, row } }
    end = page.line_end(items, line)
    if end == items.size { return Place { line, row: size - 1 } }
    (line, row) = (end + 1, row - size)
  }
}

// Returns the top row of a view that has `focus` in it, and has moved as little as it can.
pub fn scrolled(
  items: [Item],
  top: Place,
  focus: Place,
  height: Size,
  rows_of: fn(Size) -> List<Row>,
) -> Place {
  if height == 0 { return focus }
  context = min(context_rows, (height - 1) / 2)
  lowest = step(items, focus, -context, rows_of)
  highest = step(items, focus, context + 1 - height, rows_of)
  if top >= lowest { return lowest }
  if top <= highest { return highest }

  max(highest, refitted(items, top, rows_of))
}

// An edit or a new width may have moved the start of a place's line, or left it with fewer rows.
pub fn refitted(items: [Item], place: Place, rows_of: fn(Size) -> List<Row>) -> Place {
  line = page.line_start(items, place.line)
  Place { line, row: min(place.row, rows_of(line).size - 1) }
}

// Returns at most `height` rows, from `top` down.
pub fn rows_from(
  items: [Item],
  top: Place,
  height: Size,
  rows_of: fn(Size) -> List<Row>,
) -> List<Row> {
  var rows = rows_of(top.line), end = page.line_end(items, top.line)
  rows.remove_range(0, top.row)
  while rows.size < height and end < items.size {
    rows.append(rows_of(end + 1))
    end = page.line_end(items, end + 1)
  }

  rows.truncate(height)
  rows
}
