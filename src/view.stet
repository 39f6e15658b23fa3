// Connects the interface to the terminal's events and its frame.
import time { Date }
import extra/term_ui as ui
import extra/tui { Event, Style }
import ./app { App, Quiz }
import ./layout { Row }
import ./other_answers
import ./page
import ./quiz
import ./quiz_rules { Press }
import ./review { asks_what_is_due }
import ./screen { Area }
import ./words
import ./writing

// This runs several times for each key, and only the handler changes the notes.
pub fn show(edit state: App, today: Date) {
  ui.with_size((columns, rows) => {
    area = Area { columns, rows }
    ui.intercept_keys(event => handle(edit state, event, area, today))
    shown = screen_rows(edit state, area, today)
    ui.canvas((edit frame) => screen.paint(edit frame, shown))
  })
}

fn screen_rows(edit state: App, area: Area, today: Date) -> List<Row> {
  // **While a question is open, no row has an answer that its blank accepts,** whether that's its
  // own, another or its list's, apart from what the reader has typed.
  claim if state.quiz is some(current) and current.review.stage is :asking {
    asked = current.review.question()
    every question in current.review.questions {
      if question == asked
          or (question.state is :open
            and question.list is not none
            and question.list == asked.list) {
        every row in result {
          every text in question.answers { not screen.reading(row).contains(text) }
        }
      }
    }
  }

  claim identical(state, App { ..old state, top: state.top })

  var shown = match state.quiz {
    some(current) => quiz.show(state.editor.items, current, edit state.top, area, today)
    none if state.panel is some(panel) => other_answers.show(state.editor, panel, area)
    none => writing.show(edit state, area, today)
  }

  answers = if state.quiz is some(current) { current.review.current_answers() } else { [] }
  if not state.notice.is_empty() {
    shown.status = message(state.notice, Style { bold: true }, answers)
  }

  if not state.warning.is_empty() {
    shown.keys = message(state.warning, Style { color: :red, bold: true }, answers)
  }

  // The page's copies are already covered, and the review's own words left out if they clash. But
  // an answer may also be in a bar, so this comes last, and looks at everything.
  shown.rows(area).map(row => screen.without_copies(row, answers))
}

// Leaves out whatever gives away one of the answers.
fn message(text: Str, style: Style, answers: [Text]) -> Row {
  row = screen.label(" {text}", style)
  screen.without_copies(row, words.giveaways([screen.text_of(row)], answers))
}

fn handle(edit state: App, event: Event, area: Area, today: Date) -> Bool {
  claim if (old state).is_in_step() { state.is_in_step() }

  // **Ctrl-R asks what's due.**
  claim if old state.quiz is none and event is :key(:char('r'), :ctrl) {
    state.editor.items == old state.editor.items and match state.quiz {
      some(started) => asks_what_is_due(started.review.questions, state.editor.items, today)
      none => asks_what_is_due([], state.editor.items, today)
    }
  }

  // A review begins with no clue, and no first press of Ctrl-T or Ctrl-A.
  claim if old state.quiz is none and state.quiz is some(started) {
    started.clue_letters is none and started.unconfirmed is none
  }

  // **Only Esc or Ctrl-R leaves a review, and until then no key changes the text of the notes.**
  // Leaving changes no result either.
  claim if old state.quiz is not none {
    (state.quiz is none) == (event is :key(:escape, _) | :key(:char('r'), :ctrl))
      and page.bytes_of(state.editor.items) == page.bytes_of(old state.editor.items)
      and (state.quiz is not none or state.editor.items == old state.editor.items)
  }

  // **Any other key follows its stage's rules,** which are in quiz_rules.stet.
  claim if old state.quiz is some(was) and state.quiz is some(now) {
    press = Press { event, was, now, before: old state.editor.items, after: state.editor.items }
    match was.review.stage {
      :asking => press.suits_a_question(was.typed.text(), today)
      :showing(verdict) => press.suits_a_result(was.typed.text(), verdict)
      :finished => press.suits_the_totals()
    }
  }

  // It also follows the rules there that hold at every stage.
  claim if old state.quiz is some(was) and state.quiz is some(now) {
    press = Press { event, was, now, before: old state.editor.items, after: state.editor.items }
    press.keeps_earlier_results() and press.keeps_no_stale_press() and press.keeps_no_stale_clue()
  }

  // **Ctrl-N changes nothing of the notes or the review but the clue,** and that only while a
  // question is being asked. Like any key, it drops a first press of Ctrl-T or Ctrl-A.
  claim if old state.quiz is some(was) and event is :key(:char('n'), :ctrl) {
    identical(state.editor, old state.editor)
      and state.quiz is some(now)
      and identical(now, Quiz { ..was, clue_letters: now.clue_letters, unconfirmed: none })
      and (was.review.stage is :asking or now.clue_letters == was.clue_letters)
  }

  state.notice.clear()
  is_up_or_down = event is :key(key, _) and screen.rows_moved(key, area) is not none
  if not is_up_or_down { state.wanted_column = none }

  if state.quiz is not none { return quiz.handle(edit state, event, area, today) }
  if event is :key(:char('r'), :ctrl) {
    state.panel = none
    quiz.start(edit state, today)
    return true
  }

  if state.panel is not none { return other_answers.handle(edit state, event, area) }
  writing.handle(edit state, event, area)
}
