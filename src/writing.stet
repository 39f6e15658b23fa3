// What the screen shows while the notes are being written, and what each key does there.
import time { Date }
import unicode
import extra/tui { Event, Key, Mods, Style }
import ./app { App }
import ./editor { Editor }
import ./layout { Glyph, Row }
import ./other_answers
import ./page { Cursor, Item, Symbol }
import ./screen { Area, Screen }

// These fit in 80 columns.
const keys: [(Str, Str); 8] = [
  ("^K", "mark"),
  ("^U", "unmark"),
  ("^E", "answers"),
  ("^G", "group"),
  ("^R", "review"),
  ("^W", "weak"),
  ("^Z", "undo"),
  ("^Q", "quit"),
]

// The status line has these while it has nothing else to say.
const more_keys: [(Str, Str); 2] = [("^X", "cut"), ("^V", "paste")]

// Scrolls to the cursor, and returns what to draw.
pub fn show(edit state: App, area: Area, today: Date) -> Screen {
  editor = state.editor
  focus = layout.caret_place(editor.items, editor.cursor.at, line => rows_of(editor, line, area))
  top = layout.scrolled(
    editor.items,
    state.top,
    focus,
    area.page_height(),
    line => rows_of(editor, line, area),
  )
  state.top = top

  Screen {
    title: screen.title_bar(state.name, totals(editor.items, today), area),
    page: layout.rows_from(
      editor.items,
      top,
      area.page_height(),
      line => rows_of(editor, line, area),
    ),
    status: status(editor, area, today),
    keys: screen.key_help(keys),
  }
}

fn rows_of(editor: Editor, line: Size, area: Area) -> List<Row> {
  selection = editor.selection()
  var glyphs = page.symbols(editor.items, line).map(symbol => {
    (at, strength) = (symbol.cursor.at, symbol.strength)
    style = Style {
      color: if strength is some(known) { screen.color_of(known) } else { :usual },
      underline: symbol.kind is :marked,
      dim: symbol.kind is :bracket,
      reverse: selection is some(span) and span.from <= at < span.to,
    }

    Glyph { text: layout.printable(symbol.text), style, cursor: symbol.cursor, strength }
  })

  if editor.cursor.at <= page.line_end(editor.items, line)
      and edit glyphs.last_where(glyph => not editor.cursor.is_before(glyph.cursor))
        is some(glyph) {
    glyph.has_caret = true
  }

  layout.wrap(glyphs, area.text_width())
}

fn totals(items: [Item], today: Date) -> Text {
  var count = 0, due = 0, weak = 0
  for item in items {
    :phrase(phrase) = item else continue
    if not phrase.has_nothing_to_ask() { count += 1 }
    if phrase.is_due(today) { due += 1 }
    if phrase.strength() == :weak { weak += 1 }
  }

  "{count.with_noun("phrase", "phrases")} · {due} due · {weak} weak"
}

fn status(editor: Editor, area: Area, today: Date) -> Row {
  if editor.items.is_empty() {
    return screen.label(
      " Type your notes. Shift and the arrows select a phrase, and Ctrl-K marks it."
    )
  }

  span = editor.phrase_at_cursor() else return screen.key_help(more_keys)
  phrase = page.phrase_at(editor.items, span.from) else panic("there's a phrase at the cursor")
  if phrase.has_nothing_to_ask() {
    return screen.label(" Type the phrase, and then Ctrl-K to close it.")
  }

  latest = phrase.results().last_items(12).map(result => if result.is_correct { "✓" } else { "✗" })
  history = if latest.is_empty() { "Not asked yet" } else { "History {latest.join("")}" }
  text = " {history} · due {screen.in_days(phrase.days_until_due(today))}"
  others = phrase.answers()[1..].join(" | ")
  screen.label(
    if others.is_empty() { text } else { unicode.fit("{text} · also {others}", area.columns) }
  )
}

// Returns false if the event means nothing here.
pub fn handle(edit state: App, event: Event, area: Area) -> Bool {
  if event is :key(key, mods) and destination(edit state, key, mods, area) is some(place) {
    if mods.has_shift { state.editor.select_to(place) } else { state.editor.move_to(place) }
    return true
  }

  edit editor = state.editor
  match event {
    :paste(text) => editor.type_text(text, is_pasted: true)
    :key(:char(char), :plain) => editor.type_text("{char}")
    :key(:enter, _) => editor.type_text("\n")
    :key(:tab, :plain) => editor.type_text("\t")
    :key(:backspace, _) | :key(:char('h'), :ctrl) => editor.delete_back()
    :key(:delete, _) => editor.delete_on()
    :key(:escape, _) => editor.move_to(editor.cursor)
    :key(:char('a'), :ctrl) => {
      editor.move_to(Cursor { at: 0 })
      editor.select_to(Cursor { at: editor.items.size })
    }
    :key(:char('c'), :ctrl) if editor.selection() is not none => editor.copy_selection()
    :key(:char('x'), :ctrl) => editor.cut()
    :key(:char('v'), :ctrl) => editor.paste()
    :key(:char('z'), :ctrl) => editor.undo()
    :key(:char('y'), :ctrl) => editor.redo()
    :key(:char('k'), :ctrl) => editor.mark() catch reason { state.notice = reason.message }
    :key(:char('u'), :ctrl) => state.notice = if editor.unmark() {
      "Unmarked. Ctrl-Z brings it back with its history."
    } else {
      "There's no phrase here."
    }
    :key(:char('e'), :ctrl) => other_answers.open(edit state)
    :key(:char('g'), :ctrl) => if not editor.group() {
      state.notice = "There's no phrase here to group."
    }
    :key(:char('w'), :ctrl) => match next_weak(editor.items, editor.cursor.at) {
      some(at) => editor.move_to(Cursor { at })
      none => state.notice = "No phrase is weak."
    }
    else => return false
  }

  true
}

// Finds the first weak phrase after `from`, going round to the start of the page.
fn next_weak(items: [Item], from: Size) -> Size? {
  for distance in 1..=items.size {
    at = (from + distance) % items.size
    if items[at] is :phrase(phrase) and phrase.strength() == :weak { return at }
  }

  none
}

// Returns where a key moves the cursor to, or none if it's not that kind of key.
fn destination(edit state: App, key: Key, mods: Mods, area: Area) -> Cursor? {
  if screen.rows_moved(key, area) is some(count) { return rows_away(edit state, count, area) }

  (items, cursor) = (state.editor.items[..], state.editor.cursor)
  is_far = mods.has_ctrl or mods.has_alt
  match key {
    :left => if is_far { page.word_back(items, cursor) } else { page.step_back(items, cursor) }
    :right => if is_far { page.word_on(items, cursor) } else { page.step_on(items, cursor) }
    :home => Cursor { at: if is_far { 0 } else { page.line_start(items, cursor.at) } }
    :end => Cursor { at: if is_far { items.size } else { page.line_end(items, cursor.at) } }
    else => none
  }
}

fn rows_away(edit state: App, count: Int, area: Area) -> Cursor {
  editor = state.editor
  here = layout.caret_place(editor.items, editor.cursor.at, line => rows_of(editor, line, area))
  there = layout.step(editor.items, here, count, line => rows_of(editor, line, area))
  if there == here {
    return Cursor { at: if count < 0 { 0 } else { editor.items.size } }
  }

  this_row = rows_of(editor, here.line, area)[here.row]
  caret = this_row.find_where(glyph => glyph.has_caret) else panic("the caret is on this row")
  column = state.wanted_column else layout.width_of(this_row[..caret])
  state.wanted_column = column

  row = rows_of(editor, there.line, area)[there.row]
  var index = 0
  while index < row.size - 1 and layout.width_of(row[..index + 1]) <= column { index += 1 }
  row[index].cursor
}
