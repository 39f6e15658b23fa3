// What the screen shows while a phrase's other answers are open, and what each key does there.
import extra/tui { Event, Style }
import ./answer
import ./app { App, AnswerPanel }
import ./editor { Editor }
import ./layout { Row }
import ./page
import ./phrase { Phrase }
import ./screen { Area, Screen }

const keys: [(Str, Str); 5] = [
  ("enter", "add"),
  ("↑↓", "choose"),
  ("del", "remove"),
  ("^Z", "undo"),
  ("esc", "done"),
]

// Opens the other answers of the phrase at the cursor.
pub fn open(edit state: App) {
  if state.editor.phrase_at_cursor() is none {
    state.notice = "There's no phrase here."
  } else if phrase_of(state.editor).has_nothing_to_ask() {
    state.notice = "Type the phrase before its other answers."
  } else {
    state.editor.move_to(state.editor.cursor)
    state.panel = AnswerPanel {}
  }
}

// The cursor stays at the phrase for as long as its answers are open.
fn place_of(editor: Editor) -> Size {
  (editor.phrase_at_cursor() else panic("there's a phrase at the cursor")).from
}

fn phrase_of(editor: Editor) -> Frozen<Phrase> {
  page.phrase_at(editor.items, place_of(editor)) else panic("there's a phrase at the cursor")
}

// Lists the answers, and below them the one that's being typed.
pub fn show(editor: Editor, panel: AnswerPanel, area: Area) -> Screen {
  phrase = phrase_of(editor)
  var entries = phrase.other_answers().map(other => screen.label("• {answer.on_one_line(other)}"))
  before_caret = screen.label("+ ", screen.muted) + screen.label(panel.typed.before_cursor)
  entries.push(before_caret + screen.label("{panel.typed.after_cursor} "))
  match panel.chosen {
    none => entries[entries.size - 1][before_caret.size].has_caret = true
    some(chosen) => {
      for edit glyph in entries[chosen] { glyph.style = Style { reverse: true } }
      entries[chosen][0].has_caret = true
    }
  }

  Screen {
    title: screen.title_bar("other answers for {phrase.answer()}", "", area),
    page: around_caret(entries.flat_map(entry => layout.wrap(entry, area.text_width())), area),
    status: [],
    keys: screen.key_help(keys),
  }
}

// Returns the rows that fit, with the caret's as near the middle as it can be.
fn around_caret(rows: [Row], area: Area) -> List<Row> {
  height = area.page_height()
  caret = rows.find_where(row => row.any(glyph => glyph.has_caret)) else panic("there's a caret")
  top = (caret - height / 2).clamp(0, max(rows.size - height, 0))
  copy rows[top..].first_items(height)
}

// Returns false if the event means nothing here.
pub fn handle(edit state: App, event: Event, area: Area) -> Bool {
  edit panel = state.panel else return false
  (at, phrase) = (place_of(state.editor), phrase_of(state.editor))
  var others = phrase.other_answers()
  chosen = panel.chosen.take()
  if event is :key(key, _) and screen.rows_moved(key, area) is some(count) {
    next = max((chosen else others.size) + count, 0)
    if next < others.size { panel.chosen = next }
    return true
  }

  match event {
    :key(:escape, _) | :key(:char('e'), :ctrl) => state.panel = none
    :key(:delete | :backspace, _) | :key(:char('h'), :ctrl) if chosen is some(index) => {
      _ = others.remove(index)
      state.editor.set_other_answers(at, others)
      panel.changes += 1
    }
    :key(:enter, _) => {
      typed = replace(edit panel.typed, tui.Editor.new([])).text()
      if phrase.refusal(typed) is some(reason) {
        state.notice = reason.message
      } else {
        state.editor.set_other_answers(at, others + [typed])
        panel.changes += 1
      }
    }
    // An earlier step could take the phrase away.
    :key(:char('z'), :ctrl) => if panel.changes > 0 {
      state.editor.undo()
      panel.changes -= 1
    }
    else => return panel.typed.handle_event(event)
  }

  true
}
