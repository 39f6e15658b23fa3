// Connects the interface to the terminal's events and its frame.
import time { Date }
import extra/term_ui as ui
import extra/tui { Event, Style }
import ./app { App }
import ./screen { Area }
import ./writing

// This runs several times for each key, and only the handler changes the notes.
pub fn show(edit state: App, today: Date) {
  ui.with_size((columns, rows) => {
    area = Area { columns, rows }
    ui.intercept_keys(event => handle(edit state, event, area))
    var shown = writing.show(edit state, area, today)
    if not state.warning.is_empty() {
      shown.keys = screen.label(" {state.warning}", Style { color: :red, bold: true })
    }

    ui.canvas((edit frame) => screen.paint(edit frame, shown.rows(area)))
  })
}

fn handle(edit state: App, event: Event, area: Area) -> Bool {
  state.notice.clear()
  writing.handle(edit state, event, area)
}
