// The parts of the screen: a title bar, the page with its margin, a status line and a line of keys.
import unicode
import extra/tui { Frame, Style }
import ./copies
import ./layout { Glyph, Row }
import ./schedule { Strength }

pub data Screen {
  title: Row,
  page: List<Row>,
  status: Row,
  keys: Row,
  has_margin_words: Bool = true,
}

// The size of the terminal.
pub data Area { columns: Size, rows: Size }

const margin_width = 8
const rows_around_page = 3

// Longer rows than this are hard to read.
const max_text_width = 100

pub const muted = Style { dim: true }

// The last column is kept for a cursor at the end of a row.
pub fn Area.text_width(self) -> Int { (@columns - margin_width - 1).clamp(1, max_text_width) }

pub fn Area.page_height(self) -> Size { max(@rows - rows_around_page, 0) }

pub table color_of(strength: Strength) -> tui.Color {
  :weak  => :red
  :new   => :cyan
  :shaky => :yellow
  :solid => :green
}

pub fn label(text: Str, style: Style = Style {}) -> Row {
  unicode.graphemes(text).map(grapheme => Glyph { text: layout.printable(grapheme), style })
}

// Lists keys, each with what it does.
pub fn key_help(keys: [(Str, Str)]) -> Row {
  keys.flat_map(
    ((key, action)) => label(" {key}", Style { bold: true }) + label(" {action} ", muted)
  )
}

// A bar across the screen. If both texts don't fit, the left one is shortened.
pub fn title_bar(left: Str, right: Str, area: Area) -> Row {
  room = max(area.columns - unicode.display_width(right) - 3, 0)
  label(" {unicode.fit(left, room)} {right} ", Style { reverse: true })
}

// Has a bar in the color of the row's weakest phrase, and may name its strength.
fn margin(row: Row, has_word: Bool) -> Row {
  weakest = schedule.weakest(row.map(glyph => glyph.strength)) else return label("      │ ", muted)
  word = if has_word { weakest.name } else { "" }
  label("{word.pad_start(5)} ┃ ", Style { color: color_of(weakest), bold: weakest is :weak })
}

// Returns every row of the terminal, from the top.
pub fn Screen.rows(self, area: Area) -> List<Row> {
  var rows: List<Row> = [@title]
  for row in @page { rows.push(margin(row, @has_margin_words) + row) }
  rows.grow_to(1 + area.page_height(), [])
  rows + [@status, @keys]
}

// How a row reads. No answer has a line break, so one can stand for what the reader has typed.
pub spec fn reading(row: [Glyph]) -> [u8] {
  row.flat_map(glyph => if glyph.is_typed { "\n".bytes } else { glyph.text.bytes })
}

// Erases every copy of the answers from a row, apart from what the reader has typed.
pub fn without_copies(take row: Row, answers: [Text]) -> Row {
  require answers.all(answer => not answer.has('\n'))

  // **No copy is left,** not even one that the erasing has helped to make.
  claim every answer in answers { not reading(result).contains(answer) }
  claim result == old row or any answer in answers { reading(old row).contains(answer) }
  claim result.size == old row.size and every i, was in old row {
    result[i] == Glyph { ..was, text: if was.is_typed { was.text } else { result[i].text } }
  }

  claim terminates

  var cleared = row
  while first_in(text_of(cleared), answers) is some(answer) {
    decreases cleared.count(glyph => has_ink(glyph))

    erase(edit cleared, answer)
  }

  cleared
}

// Returns the first of the answers that the text has an exact copy of.
fn first_in(text: Str, answers: [Text]) -> Text? {
  answers.first_where(answer => text.contains(answer))
}

spec fn has_ink(glyph: Glyph) -> Bool {
  any byte in glyph.text.bytes { byte != ' ' }
}

fn searched_text(glyph: Glyph) -> Str {
  if glyph.is_typed { "\n" } else { glyph.text }
}

pub fn text_of(row: Row) -> Text {
  claim result.bytes == reading(row)

  var text = ""
  for glyph in row { text.add(searched_text(glyph)) }
  text
}

// Turns each glyph of a copy into spaces. They have its width and not its size in bytes, so what
// `copies.erased` promises doesn't carry over, and the caller has to look again.
fn erase(edit row: Row, answer: Str) {
  proved require reading(row).contains(answer) and not answer.has('\n')
  claim row.count(glyph => has_ink(glyph)) < (old row).count(glyph => has_ink(glyph))
  claim row.size == old row.size and every i, was in old row {
    row[i] == Glyph { ..was, text: if was.is_typed { was.text } else { row[i].text } }
  }

  text = text_of(row)
  left = copies.erased(text, answer)
  var at = 0
  for index, edit glyph in row {
    invariant row.size == old row.size and row[index..] == (old row)[index..]
    invariant at == reading((old row)[..index]).size
    invariant row.count(each => has_ink(each)) + Int(left[..at] != text.bytes[..at])
      <= (old row).count(each => has_ink(each))

    prove old row == (old row)[..index] + [glyph] + (old row)[index + 1..]
    prove text.bytes
      == reading((old row)[..index]) + searched_text(glyph).bytes + reading((old row)[index + 1..])
    size = searched_text(glyph).size
    if left[at..at + size] != searched_text(glyph).bytes {
      glyph.text = " ".repeat(max(glyph.width(), 1))
    }

    at += size
  }
}

pub fn paint(edit frame: Frame, rows: [Row]) {
  for number, row in rows {
    var column = 0
    for glyph in row {
      frame.put(column, number, glyph.text, glyph.style)
      if glyph.has_caret { frame.cursor = (column, number) }
      column += glyph.width()
    }
  }
}

// Returns how many rows down a key goes, or none if it's not that kind of key.
pub fn rows_moved(key: tui.Key, area: Area) -> Int? {
  screenful = max(area.page_height() - 1, 1)
  match key {
    :up => -1
    :down => 1
    :page_up => -screenful
    :page_down => screenful
    else => none
  }
}

pub fn in_days(days: Size) -> Text {
  match days {
    0 => "today"
    1 => "tomorrow"
    else => "in {days} days"
  }
}
