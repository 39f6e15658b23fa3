// Connects the interface to the terminal's events and its frame.
import time { Date }
import extra/term_ui as ui
import extra/tui { Event, Style }
import ./answer
import ./app { App, Overruling, Quiz }
import ./layout { Row }
import ./other_answers
import ./page
import ./quiz
import ./review { asks_what_is_due, has_new_result, has_changed_result }
import ./screen { Area }
import ./words
import ./writing

// This runs several times for each key, and only the handler changes the notes.
pub fn show(edit state: App, today: Date) {
  ui.with_size((columns, rows) => {
    area = Area { columns, rows }
    ui.intercept_keys(event => handle(edit state, event, area, today))
    shown = screen_rows(edit state, area, today)
    ui.canvas((edit frame) => screen.paint(edit frame, shown))
  })
}

fn screen_rows(edit state: App, area: Area, today: Date) -> List<Row> {
  // **While a question is open, no row has an answer that its blank accepts,** whether that's its
  // own, another or its list's, apart from what the reader has typed.
  claim if state.quiz is some(current) and current.review.stage is :asking {
    asked = current.review.question()
    every question in current.review.questions {
      if question == asked
          or (question.state is :open
            and question.list is not none
            and question.list == asked.list) {
        every row in result {
          every text in question.answers { not screen.reading(row).contains(text) }
        }
      }
    }
  }

  claim identical(state, App { ..old state, top: state.top })

  var shown = match state.quiz {
    some(current) => quiz.show(state.editor.items, current, edit state.top, area, today)
    none if state.panel is some(panel) => other_answers.show(state.editor, panel, area)
    none => writing.show(edit state, area, today)
  }

  answers = if state.quiz is some(current) { current.review.current_answers() } else { [] }
  if not state.notice.is_empty() {
    shown.status = message(state.notice, Style { bold: true }, answers)
  }

  if not state.warning.is_empty() {
    shown.keys = message(state.warning, Style { color: :red, bold: true }, answers)
  }

  // The page's copies are already covered, and the review's own words left out if they clash. But
  // an answer may also be in a bar, so this comes last, and looks at everything.
  shown.rows(area).map(row => screen.without_copies(row, answers))
}

// Leaves out whatever gives away one of the answers.
fn message(text: Str, style: Style, answers: [Text]) -> Row {
  row = screen.label(" {text}", style)
  screen.without_copies(row, words.giveaways([screen.text_of(row)], answers))
}

fn handle(edit state: App, event: Event, area: Area, today: Date) -> Bool {
  claim if (old state).is_in_step() { state.is_in_step() }

  // **Ctrl-R asks what's due.**
  claim if old state.quiz is none and event is :key(:char('r'), :ctrl) {
    state.editor.items == old state.editor.items and match state.quiz {
      some(started) => asks_what_is_due(started.review.questions, state.editor.items, today)
      none => asks_what_is_due([], state.editor.items, today)
    }
  }

  // **Enter checks all that's been typed in an open blank,** and gives one phrase one result.
  claim if old state.quiz is some(was) and (old state).is_in_step() {
    (typed, before) = (was.typed.text(), old state.editor.items)
    if event is :key(:enter, _)
        and was.review.stage is :asking
        and not answer.key(typed).is_empty() {
      state.quiz is some(now)
        and was.review.gives_result_to(now.review.current, typed, before)
        and page.phrase_at(before, now.review.question().at) is some(phrase)
        and has_new_result(
          before,
          state.editor.items,
          now.review.question().at,
          phrase.accepts(typed),
          today,
        )
    }
  }

  // **Ctrl-T and Ctrl-A overrule a miss,** unless it was for a question mark. While its list has
  // another open blank, they change nothing until they're pressed again.
  claim if old state.quiz is some(was)
      and was.can_overrule()
      and event is :key(:char(letter), :ctrl)
      and letter is 't' | 'a' {
    (missed, before) = (was.review.question(), old state.editor.items)
    is_in_doubt = any other in was.review.questions {
      other.state is :open and other.list is not none and other.list == missed.list
    }

    way = if letter == 't' { Overruling.typo } else { :accept }
    if is_in_doubt and was.unconfirmed != way {
      state.editor.items == before and state.quiz is some(now) and now.unconfirmed == way
    } else {
      page.phrase_at(before, missed.at) is some(phrase)
        and if letter == 't' {
          has_changed_result(before, state.editor.items, missed.at, true, phrase.others())
        } else {
          has_changed_result(
            before,
            state.editor.items,
            missed.at,
            true,
            phrase.others() + [was.typed.text()],
          )
        }
    }
  }

  // **A first press only counts for the very next key,** and for the same miss.
  claim if state.quiz is some(now) and now.unconfirmed is some(way) {
    event == :key(:char(if way is :typo { 't' } else { 'a' }), :ctrl)
      and old state.quiz is some(was)
      and was.can_overrule()
      and identical(now.review, was.review)
  }

  // **Ctrl-Z takes that back.** No other key of a review changes the page.
  claim if old state.quiz is some(was) {
    (question, before, after) = (was.review.question(), old state.editor.items, state.editor.items)
    match event {
      :key(:char('z'), :ctrl) if was.review.stage is :showing(:overruled(others)) =>
        has_changed_result(before, after, question.at, false, others)
      :key(:char('t' | 'a'), :ctrl) => after == before or was.can_overrule()
      :key(:enter, _) if question.state is :open =>
        after == before or not answer.key(was.typed.text()).is_empty()
      else => after == before
    }
  }

  // **Ctrl-N changes nothing of the notes or the review but the clue,** and not even that while a
  // result is being shown. Like any key, it drops a first press of Ctrl-T or Ctrl-A.
  claim if old state.quiz is some(was) and event is :key(:char('n'), :ctrl) {
    identical(state.editor, old state.editor)
      and state.quiz is some(now)
      and identical(now, Quiz { ..was, clue_letters: now.clue_letters, unconfirmed: none })
      and (was.review.stage is :asking or now.clue_letters == was.clue_letters)
  }

  // **Only Ctrl-N gives a clue, and it's never carried over** to another blank, or to a result.
  claim if state.quiz is some(now) and now.clue_letters is not none {
    old state.quiz is some(was)
      and (now.clue_letters == was.clue_letters or event is :key(:char('n'), :ctrl))
      and now.review.current == was.review.current
      and (now.review.stage is :asking) == (was.review.stage is :asking)
  }

  // **No key opens a question again,** and a question whose result is recorded is closed. Only the
  // result that's being shown can change.
  claim if old state.quiz is some(was) and state.quiz is some(now) {
    (before, after) = (was.review.questions, now.review.questions)
    after.size == before.size
      and every i, question in before {
        after[i].at == question.at
          and (question.state is :open
            or after[i] == question
            or (i == was.review.current and after[i].state is not :open))
      }
      and (state.editor.items == old state.editor.items
        or after[now.review.current].state is not :open)
  }

  // **Going on makes a result final,** since it goes to an open question or finishes the review.
  claim if old state.quiz is some(was) and state.quiz is some(now) {
    if was.review.stage is not :asking and event is :key(:enter | :tab, _) {
      now.review.stage is :asking | :finished
    }
  }

  // **Once a review is finished, no key changes the notes or a result.**
  claim if old state.quiz is some(was) and was.review.stage is :finished {
    state.editor.items == old state.editor.items
      and if state.quiz is some(now) { now.review.stage is :finished }
  }

  // **Only Esc or Ctrl-R leaves a review, and until then no key changes the text of the notes.**
  claim if old state.quiz is not none {
    (state.quiz is none) == (event is :key(:escape, _) | :key(:char('r'), :ctrl))
      and page.bytes_of(state.editor.items) == page.bytes_of(old state.editor.items)
  }

  state.notice.clear()
  is_up_or_down = event is :key(key, _) and screen.rows_moved(key, area) is not none
  if not is_up_or_down { state.wanted_column = none }

  if state.quiz is not none { return quiz.handle(edit state, event, area, today) }
  if event is :key(:char('r'), :ctrl) {
    state.panel = none
    quiz.start(edit state, today)
    return true
  }

  if state.panel is not none { return other_answers.handle(edit state, event, area) }
  writing.handle(edit state, event, area)
}
