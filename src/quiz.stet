// What the screen shows during a review, and what each key does there. While a question is open,
// the bars have no digits, which could be its answer.
import time { Date }
import extra/tui { Event, Style }
import ./answer
import ./app { App, Quiz }
import ./blanks
import ./clue
import ./layout { Glyph, Row }
import ./page { Cursor, Item, Symbol }
import ./review { Question, Review, asks_what_is_due }
import ./schedule { Strength }
import ./screen { Area, Screen }
import ./words

// Every hidden stretch looks the same, so its length is no hint.
const cover = "░░░"

const progress_width = 20

const title_word = "review"

const empty_blank_hint = "type the answer, or ? if you don't know it"

const question_keys: [(Str, Str); 5] = [
  ("enter", "check"),
  ("tab", "skip"),
  ("^N", "clue"),
  ("↑↓", "scroll"),
  ("esc", "stop"),
]

const finished_keys: [(Str, Str); 2] = [("↑↓", "scroll"), ("esc", "write")]

pub fn start(edit state: App, today: Date) {
  claim identical(state.editor, old state.editor)
  claim if old state.quiz is none {
    state.is_in_step() and match state.quiz {
      some(started) => asks_what_is_due(started.review.questions, state.editor.items, today)
      none => asks_what_is_due([], state.editor.items, today)
    }
  }

  if Review.start(state.editor.items, today) is some(review) {
    state.quiz = Quiz { review }
    return
  }

  waits = state.editor.items.filter_map(item => match item {
    :phrase(phrase) if not phrase.has_nothing_to_ask() => some(phrase.days_until_due(today))
    else => none
  })

  state.notice = match waits.min() {
    some(days) => "Nothing is due. The next review is {screen.in_days(days)}."
    none => "There's nothing to ask yet. Ctrl-K marks a phrase."
  }
}

// Scrolls to the current blank, and returns what to draw.
pub fn show(items: [Item], quiz: Quiz, edit top: layout.Place, area: Area, today: Date) -> Screen {
  (review, answers) = (quiz.review, quiz.review.current_answers())
  fill = blanks.sign_for(answers)
  top = if quiz.scrolled_to is some(place) {
    layout.refitted(items, place, line => rows_of(items, quiz, answers, fill, line, area))
  } else {
    focus = layout.caret_place(
      items,
      review.question().at,
      line => rows_of(items, quiz, answers, fill, line, area),
    )
    layout.scrolled(
      items,
      top,
      focus,
      area.page_height(),
      line => rows_of(items, quiz, answers, fill, line, area),
    )
  }

  (status, keys) = if review.question().state is :open {
    (clue_row(quiz, answers), screen.key_help(question_keys))
  } else if review.is_finished() {
    (screen.label(" {totals(review)}", Style { bold: true }), screen.key_help(finished_keys))
  } else {
    (verdict(items, quiz, today), result_keys(quiz))
  }

  has_words = not are_in_own_words(answers)
  Screen {
    title: screen.title_bar(if has_words { title_word } else { "" }, progress(review), area),
    page: layout.rows_from(
      items,
      top,
      area.page_height(),
      line => rows_of(items, quiz, answers, fill, line, area),
    ),
    status,
    keys: if has_words { keys } else { [] },
    has_margin_words: has_words,
  }
}

fn result_keys(quiz: Quiz) -> Row {
  var keys: List<(Str, Str)> = [("enter", "go on")]
  if quiz.can_overrule() { keys.extend([("^T", "typo"), ("^A", "accept")]) }
  if quiz.review.overruled is not none { keys.push(("^Z", "undo")) }
  keys.extend([("↑↓", "scroll"), ("esc", "stop")])
  screen.key_help(keys)
}

// Erasing an answer from one of these would leave a gap that gives it away, and so would leaving
// out just the one that has it.
fn are_in_own_words(answers: [Text]) -> Bool {
  var own: List<Text> = [title_word, screen.text_of(screen.key_help(question_keys))]
  for strength in Strength.all { own.push(strength.name) }
  not words.giveaways(own, answers).is_empty()
}

fn progress(review: Review) -> Text {
  total = review.questions.size
  width = min(total, progress_width)
  filled = (total - review.count(:open)) * width / total
  "●".repeat(filled) + "○".repeat(width - filled)
}

fn clue_row(quiz: Quiz, answers: [Text]) -> Row {
  // **A clue is the start of its blank's own phrase,** and has three letters at most.
  spec own = quiz.review.question().answer
  claim match quiz.clue_letters {
    some(count) => {
      start = clue.start_of(own, count)
      own.starts_with(start)
        and clue.letters_in(own, 0, start.size) <= 3
        and result == screen.label(" " + clue.framed(start, answers))
    }
    none => result.is_empty()
  }

  count = quiz.clue_letters else return []
  start = clue.start_of(quiz.review.question().answer, count)
  screen.label(" " + clue.framed(start, answers))
}

fn verdict(items: [Item], quiz: Quiz, today: Date) -> Row {
  question = quiz.review.question()
  if quiz.unconfirmed is not none {
    return screen.label(" Press again if you meant: {question.answer}", Style { bold: true })
  }

  phrase = page.phrase_at(items, question.at) else panic("only a phrase is asked")
  back = "Back {screen.in_days(phrase.days_until_due(today))}."
  text = if question.state is :correct {
    " ✓ Right. {back}"
  } else {
    " ✗ Missed. {back} You typed: {quiz.typed.text()}"
  }

  screen.label(text, style_of(question))
}

fn totals(review: Review) -> Text {
  answered = "{review.count(:correct)} right, {review.count(:missed)} missed"
  if review.count(:open) == 0 { answered } else { "{answered}, {review.count(:open)} still due" }
}

fn style_of(question: Question) -> Style {
  match question.state {
    :open => Style { color: :cyan, bold: true }
    :correct => Style { color: :green, bold: true }
    :missed => Style { color: :red, bold: true }
  }
}

// What's drawn in a symbol's place.
type Look = blank(Question) | nothing | cover | itself(Style)

fn look_of(symbol: Symbol, review: Review) -> Look {
  // An open question's phrase is a blank. No other is, while a question is being asked.
  claim every open in review.questions {
    if open.state is :open and open.at == symbol.cursor.at {
      result == if symbol.cursor.inside is none { Look.blank(open) } else { :nothing }
    }
  }

  claim if review.question().state is :open and result is :blank(asked) { asked.state is :open }

  at = symbol.cursor.at
  question = review.question_at(at)
  if question is some(asked) and (asked.state is :open or at == review.question().at) {
    // The whole of it is drawn for its opening bracket.
    return if symbol.cursor.inside is none { :blank(asked) } else { :nothing }
  }

  if symbol.kind is :bracket { return :nothing }
  if symbol.kind is not :line_end and review.hides(symbol.cursor, symbol.text.size) {
    return :cover
  }

  style = if question is some(asked) { style_of(asked) } else { Style {} }
  :itself(Style { ..style, underline: symbol.kind is :marked })
}

// **No letter of a copy of an open answer is drawn as itself,** whichever row it falls on.
pub proof fn copies_are_covered(items: [Item], review: Review, line: Size) {
  require review.is_of(items), line <= items.size

  claim every symbol in page.symbols(items, line) {
    offset = page.offset_of(items, symbol.cursor)
    if look_of(symbol, review) is :itself(_)
        and (symbol.kind is not :line_end or symbol.text != " ") {
      appears_at(page.bytes_of(items), symbol.text, offset)
        and not review.is_in_copy(page.bytes_of(items), offset, offset + symbol.text.size)
    }
  }
}

// `answers` are those that the current blank accepts.
fn rows_of(
  items: [Item],
  quiz: Quiz,
  answers: [Text],
  fill: Char,
  line: Size,
  area: Area,
) -> List<Row> {
  var glyphs = Row(), is_covering = false
  for symbol in page.symbols(items, line) {
    look = look_of(symbol, quiz.review)
    added = match look {
      :blank(question) => blank_glyphs(question, quiz, fill)
      :nothing => []
      :cover => if is_covering { [] } else { screen.label(cover, screen.muted) }
      :itself(style) => screen.label(symbol.text, style)
    }

    // One cover stands for a whole stretch, which may have several phrases in it.
    if look is :cover and is_covering and edit glyphs.last() is some(last) {
      last.strength = schedule.weakest([last.strength, symbol.strength])
    }

    if look is not :nothing { is_covering = look is :cover }
    for glyph in added { glyphs.push(Glyph { ..glyph, strength: symbol.strength }) }
  }

  // Drawing can make a copy that the notes don't have, as when a tab becomes spaces. It's erased
  // before wrapping, since a search of each row would miss it if it ran on into the next.
  layout.wrap(screen.without_copies(glyphs, answers), area.text_width())
}

// Draws an open blank, or the answer whose result is being shown.
fn blank_glyphs(question: Question, quiz: Quiz, fill: Char) -> Row {
  inside = blank_contents(question, quiz, fill)
  if question.list is none or question.state is not :open { return inside }
  style = style_of(question)
  screen.label(page.braces.0, style) + inside + screen.label(page.braces.1, style)
}

fn blank_contents(question: Question, quiz: Quiz, fill: Char) -> Row {
  if question.at != quiz.review.question().at {
    return screen.label("{fill}".repeat(blanks.width), style_of(question))
  }

  style = Style { ..style_of(question), reverse: true }
  if question.state is not :open {
    var shown = screen.label(question.answer, style)
    shown[0].has_caret = true
    return shown
  }

  before = screen.label(quiz.typed.before_cursor, style)
  var glyphs = before + screen.label(quiz.typed.after_cursor, style)
  for edit glyph in glyphs { glyph.is_typed = true }
  glyphs.append(
    screen.label("{fill}".repeat(max(blanks.width - layout.width_of(glyphs), 1)), style)
  )
  glyphs[before.size].has_caret = true
  glyphs
}

// **An open blank says nothing about its answers,** not even their length, beyond the `fill`
// that all the blanks share.
pub proof fn a_blank_is_no_hint(
  question: Question,
  other: Text,
  others: List<Text>,
  quiz: Quiz,
  fill: Char,
) {
  require question.state is :open

  claim blank_glyphs(question, quiz, fill)
    == blank_glyphs(Question { ..question, answer: other, answers: others }, quiz, fill)
}

// Returns false if the event means nothing here. It's inline so that the claims on `view.handle`
// can see into it.
pub inline fn handle(edit state: App, event: Event, area: Area, today: Date) -> Bool {
  edit quiz = state.quiz else return false
  unconfirmed = quiz.unconfirmed.take()
  if event is :key(key, _) and screen.rows_moved(key, area) is some(count) {
    (items, answers) = (state.editor.items[..], quiz.review.current_answers())
    fill = blanks.sign_for(answers)
    quiz.scrolled_to =
      layout.step(items, state.top, count, line => rows_of(items, quiz, answers, fill, line, area))
    return true
  }

  is_open = quiz.review.question().state is :open
  if event is :key(:char('n'), :ctrl) {
    if is_open { add_to_clue(edit quiz) }
    return true
  }

  if not quiz.review.is_finished() { quiz.scrolled_to = none }
  match event {
    :key(:escape, _) | :key(:char('r'), :ctrl) => stop(edit state)
    :key(:enter, _) if is_open => if answer.key(quiz.typed.text()).is_empty() {
      // One Enter too many mustn't count as a miss. A hint with a gap would give the answer away.
      if words.giveaways([empty_blank_hint], quiz.review.current_answers()).is_empty() {
        state.notice = empty_blank_hint
      }
    } else {
      quiz.clue_letters = none
      quiz.review.submit(quiz.typed.text(), edit state.editor, today)
    }
    :key(:enter | :tab, mods) => {
      quiz.typed = tui.Editor.new([])
      quiz.clue_letters = none
      quiz.review.go_on(is_backward: mods.has_shift)
    }
    :key(:char(letter), :ctrl)
      if letter is 't' | 'a' and quiz.can_overrule() => if quiz.review.has_open_list()
          and unconfirmed != letter {
            quiz.unconfirmed = letter
          } else {
            quiz.review.overrule(
              if letter == 'a' { [quiz.typed.text()] } else { [] },
              edit state.editor,
            )
          }
    // This is never passed on, since it would suspend the program.
    :key(:char('z'), :ctrl) => quiz.review.take_back(edit state.editor)
    else => return is_open and quiz.typed.handle_event(event)
  }

  true
}

fn add_to_clue(edit quiz: Quiz) {
  (asked, answers) = (quiz.review.question(), quiz.review.current_answers())
  quiz.clue_letters = clue.next(asked.answer, quiz.clue_letters else 0, answers)
}

// Goes back to writing, at the last blank.
fn stop(edit state: App) {
  review = (state.quiz.take() else return).review
  state.editor.move_to(Cursor { at: review.question().at })
  state.notice = totals(review)
}
