// Starts a review and shows it, and says what each key does there.
import time { Date }
import extra/tui { Event }
import ./answer
import ./app { App, Quiz }
import ./clue
import ./layout
import ./page { Cursor, Item }
import ./quiz_bars
import ./quiz_page { QuizPage }
import ./review { Review, asks_what_is_due }
import ./screen { Area, Screen }
import ./words

const empty_blank_hint = "type the answer, or ? if you don't know it"

pub fn start(edit state: App, today: Date) {
  claim identical(state.editor, old state.editor)
  claim if old state.quiz is none {
    state.is_in_step() and match state.quiz {
      some(started) => asks_what_is_due(started.review.questions, state.editor.items, today)
      none => asks_what_is_due([], state.editor.items, today)
    }
  }

  if Review.start(state.editor.items, today) is some(review) {
    state.quiz = Quiz { review }
    return
  }

  waits = state.editor.items.filter_map(item => match item {
    :phrase(phrase) if not phrase.has_nothing_to_ask() => some(phrase.days_until_due(today))
    else => none
  })

  state.notice = match waits.min() {
    some(days) => "Nothing is due. The next review is {screen.in_days(days)}."
    none => "There's nothing to ask yet. Ctrl-K marks a phrase."
  }
}

// Scrolls to the current blank, and returns what to draw.
pub fn show(items: [Item], quiz: Quiz, edit top: layout.Place, area: Area, today: Date) -> Screen {
  drawn = QuizPage.new(items, quiz, area)
  top = drawn.next_top(top)
  quiz_bars.around(drawn.rows_from(top), items, quiz, drawn.answers, area, today)
}

// Returns false if the event means nothing here. It's inline so that the claims on `view.handle`
// can see into it.
pub inline fn handle(edit state: App, event: Event, area: Area, today: Date) -> Bool {
  edit quiz = state.quiz else return false
  unconfirmed = quiz.unconfirmed.take()
  if event is :key(key, _) and screen.rows_moved(key, area) is some(count) {
    quiz.scrolled_to = QuizPage.new(state.editor.items, quiz, area).step(state.top, count)
    return true
  }

  is_open = quiz.review.stage is :asking
  if event is :key(:char('n'), :ctrl) {
    if is_open { add_to_clue(edit quiz) }
    return true
  }

  if quiz.review.stage is not :finished { quiz.scrolled_to = none }
  match event {
    :key(:escape, _) | :key(:char('r'), :ctrl) => stop(edit state)
    :key(:enter, _) if is_open => if answer.key(quiz.typed.text()).is_empty() {
      // One Enter too many mustn't count as a miss. A hint with a gap would give the answer away.
      if words.giveaways([empty_blank_hint], quiz.review.current_answers()).is_empty() {
        state.notice = empty_blank_hint
      }
    } else {
      quiz.clue_letters = none
      quiz.review.submit(quiz.typed.text(), edit state.editor, today)
    }
    :key(:enter | :tab, mods) => {
      quiz.typed = tui.Editor.new([])
      quiz.clue_letters = none
      quiz.review.go_on(is_backward: mods.has_shift)
    }
    :key(:char(letter), :ctrl)
      if letter is 't' | 'a' and quiz.can_overrule() => if quiz.review.has_open_list()
          and unconfirmed != letter {
            quiz.unconfirmed = letter
          } else {
            quiz.review.overrule(
              if letter == 'a' { [quiz.typed.text()] } else { [] },
              edit state.editor,
            )
          }
    // This is never passed on, since it would suspend the program.
    :key(:char('z'), :ctrl) => quiz.review.take_back(edit state.editor)
    else => return is_open and quiz.typed.handle_event(event)
  }

  true
}

fn add_to_clue(edit quiz: Quiz) {
  (asked, answers) = (quiz.review.question(), quiz.review.current_answers())
  quiz.clue_letters = clue.next(asked.answer, quiz.clue_letters else 0, answers)
}

// Goes back to writing, at the last blank.
fn stop(edit state: App) {
  review = (state.quiz.take() else return).review
  state.editor.move_to(Cursor { at: review.question().at })
  state.notice = quiz_bars.totals(review)
}
