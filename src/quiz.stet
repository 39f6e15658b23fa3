// Starts a review and shows it, and says what each key does there.
import time { Date }
import extra/tui { Event }
import ./answer
import ./app { App, Overruling, Quiz }
import ./clue
import ./editor { Editor }
import ./layout
import ./page { Cursor, Item }
import ./quiz_bars
import ./quiz_page { QuizPage }
import ./review { Review, Stage, asks_what_is_due }
import ./screen { Area, Screen }
import ./words

const empty_blank_hint = "type the answer, or ? if you don't know it"

pub fn start(edit state: App, today: Date) {
  claim identical(state.editor, old state.editor)
  claim if old state.quiz is none {
    state.is_in_step() and match state.quiz {
      some(started) => asks_what_is_due(started.review.questions, state.editor.items, today)
      none => asks_what_is_due([], state.editor.items, today)
    }
  }

  if Review.start(state.editor.items, today) is some(review) {
    state.quiz = Quiz { review }
    return
  }

  waits = state.editor.items.filter_map(item => match item {
    :phrase(phrase) if not phrase.has_nothing_to_ask() => some(phrase.days_until_due(today))
    else => none
  })

  state.notice = match waits.min() {
    some(days) => "Nothing is due. The next review is {screen.in_days(days)}."
    none => "There's nothing to ask yet. Ctrl-K marks a phrase."
  }
}

// Scrolls to the current blank, and returns what to draw.
pub fn show(items: [Item], quiz: Quiz, edit top: layout.Place, area: Area, today: Date) -> Screen {
  drawn = QuizPage.new(items, quiz, area)
  top = drawn.next_top(top)
  quiz_bars.around(drawn.rows_from(top), items, quiz, drawn.answers, area, today)
}

// Returns false if the event means nothing here. It's inline so that the claims on `view.handle`
// can see into it.
pub inline fn handle(edit state: App, event: Event, area: Area, today: Date) -> Bool {
  edit quiz = state.quiz else return false
  unconfirmed = quiz.unconfirmed.take()

  // Scrolling and leaving work at every stage.
  if event is :key(key, _) and screen.rows_moved(key, area) is some(count) {
    quiz.scrolled_to = QuizPage.new(state.editor.items, quiz, area).step(state.top, count)
    return true
  }

  if event is :key(:escape, _) | :key(:char('r'), :ctrl) {
    stop(edit state)
    return true
  }

  if returns_to_blank(quiz.review.stage, event) { quiz.scrolled_to = none }
  match quiz.review.stage {
    :asking => match event {
      :key(:enter, _) => check_answer(edit quiz, edit state.editor, edit state.notice, today)
      :key(:tab, mods) => go_on(edit quiz, is_backward: mods.has_shift)
      :key(:char('n'), :ctrl) => add_to_clue(edit quiz)
      else => return is_reserved(event) or quiz.typed.handle_event(event)
    }
    :showing(_) => match event {
      :key(:enter | :tab, mods) => go_on(edit quiz, is_backward: mods.has_shift)
      :key(:char('t'), :ctrl) if quiz.can_overrule() =>
        overrule(edit quiz, edit state.editor, :typo, unconfirmed)
      :key(:char('a'), :ctrl) if quiz.can_overrule() =>
        overrule(edit quiz, edit state.editor, :accept, unconfirmed)
      :key(:char('z'), :ctrl) => quiz.review.take_back(edit state.editor)
      else => return is_reserved(event)
    }
    :finished => return is_reserved(event)
  }

  true
}

// Whether the event brings the current blank back into view, if the reader has scrolled away.
fn returns_to_blank(stage: Stage, event: Event) -> Bool {
  stage is not :finished and event is not :key(:char('n'), :ctrl)
}

// A review keeps these keys even at a stage that has no use for them. If Ctrl-Z were passed on, it
// would suspend the program.
fn is_reserved(event: Event) -> Bool {
  event is :key(:enter | :tab, _) | :key(:char('n' | 'z'), :ctrl)
}

fn check_answer(edit quiz: Quiz, edit editor: Editor, edit notice: Text, today: Date) {
  proved require quiz.review.stage is :asking

  // One Enter too many mustn't count as a miss. A hint with a gap would give the answer away.
  if answer.key(quiz.typed.text()).is_empty() {
    if words.giveaways([empty_blank_hint], quiz.review.current_answers()).is_empty() {
      notice = empty_blank_hint
    }

    return
  }

  quiz.clue_letters = none
  quiz.review.submit(quiz.typed.text(), edit editor, today)
}

fn go_on(edit quiz: Quiz, is_backward: Bool) {
  quiz.typed = tui.Editor.new([])
  quiz.clue_letters = none
  quiz.review.go_on(is_backward)
}

// If the miss could have been meant for another blank, this waits for the same key again.
// `unconfirmed` is what the key before asked for.
fn overrule(edit quiz: Quiz, edit editor: Editor, way: Overruling, unconfirmed: Overruling?) {
  proved require quiz.review.stage is :showing(:missed)

  if quiz.review.has_open_list() and unconfirmed != way {
    quiz.unconfirmed = way
  } else {
    quiz.review.overrule(if way is :accept { [quiz.typed.text()] } else { [] }, edit editor)
  }
}

fn add_to_clue(edit quiz: Quiz) {
  (asked, answers) = (quiz.review.question(), quiz.review.current_answers())
  quiz.clue_letters = clue.next(asked.answer, quiz.clue_letters else 0, answers)
}

// Goes back to writing, at the last blank.
fn stop(edit state: App) {
  review = (state.quiz.take() else return).review
  state.editor.move_to(Cursor { at: review.question().at })
  state.notice = quiz_bars.totals(review)
}
