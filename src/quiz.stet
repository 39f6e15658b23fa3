// What the screen shows during a review, and what each key does there. While a question is open,
// the bars have no digits, which could be its answer.
import time { Date }
import extra/tui { Event, Style }
import ./answer
import ./app { App, Quiz }
import ./clue
import ./layout { Row }
import ./page { Cursor, Item }
import ./quiz_page { QuizPage }
import ./review { Review, asks_what_is_due }
import ./schedule { Strength }
import ./screen { Area, Screen }
import ./words

const progress_width = 20

const title_word = "review"

const empty_blank_hint = "type the answer, or ? if you don't know it"

const question_keys: [(Str, Str); 5] = [
  ("enter", "check"),
  ("tab", "skip"),
  ("^N", "clue"),
  ("↑↓", "scroll"),
  ("esc", "stop"),
]

const finished_keys: [(Str, Str); 2] = [("↑↓", "scroll"), ("esc", "write")]

pub fn start(edit state: App, today: Date) {
  claim identical(state.editor, old state.editor)
  claim if old state.quiz is none {
    state.is_in_step() and match state.quiz {
      some(started) => asks_what_is_due(started.review.questions, state.editor.items, today)
      none => asks_what_is_due([], state.editor.items, today)
    }
  }

  if Review.start(state.editor.items, today) is some(review) {
    state.quiz = Quiz { review }
    return
  }

  waits = state.editor.items.filter_map(item => match item {
    :phrase(phrase) if not phrase.has_nothing_to_ask() => some(phrase.days_until_due(today))
    else => none
  })

  state.notice = match waits.min() {
    some(days) => "Nothing is due. The next review is {screen.in_days(days)}."
    none => "There's nothing to ask yet. Ctrl-K marks a phrase."
  }
}

// Scrolls to the current blank, and returns what to draw.
pub fn show(items: [Item], quiz: Quiz, edit top: layout.Place, area: Area, today: Date) -> Screen {
  drawn = QuizPage.new(items, quiz, area)
  review = quiz.review
  answers = drawn.answers
  top = drawn.next_top(top)

  (status, keys) = if review.question().state is :open {
    (clue_row(quiz, answers), screen.key_help(question_keys))
  } else if review.is_finished() {
    (screen.label(" {totals(review)}", Style { bold: true }), screen.key_help(finished_keys))
  } else {
    (verdict(items, quiz, today), result_keys(quiz))
  }

  has_words = not are_in_own_words(answers)
  Screen {
    title: screen.title_bar(if has_words { title_word } else { "" }, progress(review), area),
    page: drawn.rows_from(top),
    status,
    keys: if has_words { keys } else { [] },
    has_margin_words: has_words,
  }
}

fn result_keys(quiz: Quiz) -> Row {
  var keys: List<(Str, Str)> = [("enter", "go on")]
  if quiz.can_overrule() { keys.extend([("^T", "typo"), ("^A", "accept")]) }
  if quiz.review.overruled is not none { keys.push(("^Z", "undo")) }
  keys.extend([("↑↓", "scroll"), ("esc", "stop")])
  screen.key_help(keys)
}

// Erasing an answer from one of these would leave a gap that gives it away, and so would leaving
// out just the one that has it.
fn are_in_own_words(answers: [Text]) -> Bool {
  var own: List<Text> = [title_word, screen.text_of(screen.key_help(question_keys))]
  for strength in Strength.all { own.push(strength.name) }
  not words.giveaways(own, answers).is_empty()
}

fn progress(review: Review) -> Text {
  total = review.questions.size
  width = min(total, progress_width)
  filled = (total - review.count(:open)) * width / total
  "●".repeat(filled) + "○".repeat(width - filled)
}

fn clue_row(quiz: Quiz, answers: [Text]) -> Row {
  // **A clue is the start of its blank's own phrase,** and has three letters at most.
  spec own = quiz.review.question().answer
  claim match quiz.clue_letters {
    some(count) => {
      start = clue.start_of(own, count)
      own.starts_with(start)
        and clue.letters_in(own, 0, start.size) <= 3
        and result == screen.label(" " + clue.framed(start, answers))
    }
    none => result.is_empty()
  }

  count = quiz.clue_letters else return []
  start = clue.start_of(quiz.review.question().answer, count)
  screen.label(" " + clue.framed(start, answers))
}

fn verdict(items: [Item], quiz: Quiz, today: Date) -> Row {
  question = quiz.review.question()
  if quiz.unconfirmed is not none {
    return screen.label(" Press again if you meant: {question.answer}", Style { bold: true })
  }

  phrase = page.phrase_at(items, question.at) else panic("only a phrase is asked")
  back = "Back {screen.in_days(phrase.days_until_due(today))}."
  text = if question.state is :correct {
    " ✓ Right. {back}"
  } else {
    " ✗ Missed. {back} You typed: {quiz.typed.text()}"
  }

  screen.label(text, quiz_page.style_of(question))
}

fn totals(review: Review) -> Text {
  answered = "{review.count(:correct)} right, {review.count(:missed)} missed"
  if review.count(:open) == 0 { answered } else { "{answered}, {review.count(:open)} still due" }
}

// Returns false if the event means nothing here. It's inline so that the claims on `view.handle`
// can see into it.
pub inline fn handle(edit state: App, event: Event, area: Area, today: Date) -> Bool {
  edit quiz = state.quiz else return false
  unconfirmed = quiz.unconfirmed.take()
  if event is :key(key, _) and screen.rows_moved(key, area) is some(count) {
    quiz.scrolled_to = QuizPage.new(state.editor.items, quiz, area).step(state.top, count)
    return true
  }

  is_open = quiz.review.question().state is :open
  if event is :key(:char('n'), :ctrl) {
    if is_open { add_to_clue(edit quiz) }
    return true
  }

  if not quiz.review.is_finished() { quiz.scrolled_to = none }
  match event {
    :key(:escape, _) | :key(:char('r'), :ctrl) => stop(edit state)
    :key(:enter, _) if is_open => if answer.key(quiz.typed.text()).is_empty() {
      // One Enter too many mustn't count as a miss. A hint with a gap would give the answer away.
      if words.giveaways([empty_blank_hint], quiz.review.current_answers()).is_empty() {
        state.notice = empty_blank_hint
      }
    } else {
      quiz.clue_letters = none
      quiz.review.submit(quiz.typed.text(), edit state.editor, today)
    }
    :key(:enter | :tab, mods) => {
      quiz.typed = tui.Editor.new([])
      quiz.clue_letters = none
      quiz.review.go_on(is_backward: mods.has_shift)
    }
    :key(:char(letter), :ctrl)
      if letter is 't' | 'a' and quiz.can_overrule() => if quiz.review.has_open_list()
          and unconfirmed != letter {
            quiz.unconfirmed = letter
          } else {
            quiz.review.overrule(
              if letter == 'a' { [quiz.typed.text()] } else { [] },
              edit state.editor,
            )
          }
    // This is never passed on, since it would suspend the program.
    :key(:char('z'), :ctrl) => quiz.review.take_back(edit state.editor)
    else => return is_open and quiz.typed.handle_event(event)
  }

  true
}

fn add_to_clue(edit quiz: Quiz) {
  (asked, answers) = (quiz.review.question(), quiz.review.current_answers())
  quiz.clue_letters = clue.next(asked.answer, quiz.clue_letters else 0, answers)
}

// Goes back to writing, at the last blank.
fn stop(edit state: App) {
  review = (state.quiz.take() else return).review
  state.editor.move_to(Cursor { at: review.question().at })
  state.notice = totals(review)
}
