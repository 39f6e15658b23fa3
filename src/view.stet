// Connects the interface to the terminal's events and its frame.
import time { Date }
import extra/term_ui as ui
import extra/tui { Event, Style }
import ./app { App }
import ./layout { Row }
import ./quiz
import ./screen { Area }
import ./writing

// This runs several times for each key, and only the handler changes the notes.
pub fn show(edit state: App, today: Date) {
  ui.with_size((columns, rows) => {
    area = Area { columns, rows }
    ui.intercept_keys(event => handle(edit state, event, area, today))
    shown = screen_rows(edit state, area, today)
    ui.canvas((edit frame) => screen.paint(edit frame, shown))
  })
}

fn screen_rows(edit state: App, area: Area, today: Date) -> List<Row> {
  var shown = match state.quiz {
    some(current) => quiz.show(state.editor.items, current, edit state.top, area, today)
    none => writing.show(edit state, area, today)
  }

  if not state.notice.is_empty() {
    shown.status = screen.label(" {state.notice}", Style { bold: true })
  }

  if not state.warning.is_empty() {
    shown.keys = screen.label(" {state.warning}", Style { color: :red, bold: true })
  }

  // The page's copies are already covered. But the answer may also be a word of the margin, the
  // keys or a message, so this comes last, and looks at everything.
  rows = shown.rows(area)
  question = (state.quiz else return rows).review.question()
  if question.state is not :open { return rows }
  rows.map(row => screen.without_copies(row, question.answer))
}

fn handle(edit state: App, event: Event, area: Area, today: Date) -> Bool {
  state.notice.clear()
  if state.quiz is not none { return quiz.handle(edit state, event, area, today) }
  if event is not :key(:char('r'), :ctrl) { return writing.handle(edit state, event, area) }
  quiz.start(edit state, today)
  true
}
