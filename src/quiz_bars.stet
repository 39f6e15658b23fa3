// A review's title, status row and row of keys. While a question is open they have no digits,
// which could be its answer.
import time { Date }
import extra/tui { Style }
import ./app { Quiz }
import ./clue
import ./layout { Row }
import ./page { Item }
import ./quiz_page
import ./review { Review }
import ./schedule { Strength }
import ./screen { Area, Screen }
import ./words

const progress_width = 20

const title_word = "review"

const question_keys: [(Str, Str); 5] = [
  ("enter", "check"),
  ("tab", "skip"),
  ("^N", "clue"),
  ("↑↓", "scroll"),
  ("esc", "stop"),
]

const finished_keys: [(Str, Str); 2] = [("↑↓", "scroll"), ("esc", "write")]

// Puts the bars around the page's rows. `answers` are those that the current blank accepts.
pub fn around(
  take rows: List<Row>,
  items: [Item],
  quiz: Quiz,
  answers: [Text],
  area: Area,
  today: Date,
) -> Screen {
  review = quiz.review
  (status, keys) = match review.stage {
    :asking => (clue_row(quiz, answers), screen.key_help(question_keys))
    :showing(_) => (result_row(items, quiz, today), result_keys(quiz))
    :finished => (totals_row(review), screen.key_help(finished_keys))
  }

  has_words = not are_in_own_words(answers)
  Screen {
    title: screen.title_bar(if has_words { title_word } else { "" }, progress(review), area),
    page: rows,
    status,
    keys: if has_words { keys } else { [] },
    has_margin_words: has_words,
  }
}

fn result_keys(quiz: Quiz) -> Row {
  var keys: List<(Str, Str)> = [("enter", "go on")]
  if quiz.can_overrule() { keys.extend([("^T", "typo"), ("^A", "accept")]) }
  if quiz.review.stage is :showing(:overruled(_)) { keys.push(("^Z", "undo")) }
  keys.extend([("↑↓", "scroll"), ("esc", "stop")])
  screen.key_help(keys)
}

// Erasing an answer from one of these would leave a gap that gives it away, and so would leaving
// out just the one that has it.
fn are_in_own_words(answers: [Text]) -> Bool {
  var own: List<Text> = [title_word, screen.text_of(screen.key_help(question_keys))]
  for strength in Strength.all { own.push(strength.name) }
  not words.giveaways(own, answers).is_empty()
}

fn progress(review: Review) -> Text {
  total = review.questions.size
  width = min(total, progress_width)
  filled = (total - review.count(:open)) * width / total
  "●".repeat(filled) + "○".repeat(width - filled)
}

fn clue_row(quiz: Quiz, answers: [Text]) -> Row {
  // **A clue is the start of its blank's own phrase,** and has three letters at most.
  spec own = quiz.review.question().answer
  claim match quiz.clue_letters {
    some(count) => {
      start = clue.start_of(own, count)
      own.starts_with(start)
        and clue.letters_in(own, 0, start.size) <= 3
        and result == screen.label(" " + clue.framed(start, answers))
    }
    none => result.is_empty()
  }

  count = quiz.clue_letters else return []
  start = clue.start_of(quiz.review.question().answer, count)
  screen.label(" " + clue.framed(start, answers))
}

fn result_row(items: [Item], quiz: Quiz, today: Date) -> Row {
  question = quiz.review.question()
  if quiz.unconfirmed is not none {
    return screen.label(" Press again if you meant: {question.answer}", Style { bold: true })
  }

  phrase = page.phrase_at(items, question.at) else panic("only a phrase is asked")
  back = "Back {screen.in_days(phrase.days_until_due(today))}."
  text = if question.state is :correct {
    " ✓ Right. {back}"
  } else {
    " ✗ Missed. {back} You typed: {quiz.typed.text()}"
  }

  screen.label(text, quiz_page.style_of(question))
}

fn totals_row(review: Review) -> Row { screen.label(" {totals(review)}", Style { bold: true }) }

pub fn totals(review: Review) -> Text {
  answered = "{review.count(:correct)} right, {review.count(:missed)} missed"
  if review.count(:open) == 0 { answered } else { "{answered}, {review.count(:open)} still due" }
}
