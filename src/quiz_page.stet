// Draws the notes during a review, with their blanks and covers.
import extra/tui { Style }
import ./app { Quiz }
import ./blanks
import ./layout { Glyph, Place, Row }
import ./page { Item, Symbol }
import ./review { Question, Review }
import ./schedule
import ./screen { Area }

// Every hidden stretch looks the same, so its length is no hint.
const cover = "░░░"

// All that's needed to lay out a line.
pub type QuizPage {
  items: [Item],
  quiz: read Quiz,
  area: Area,
  // The answers that the current blank accepts.
  pub readonly answers: List<Text>,
  // What the blanks are drawn with.
  sign: Char,
}

pub fn QuizPage.new(items: [Item], quiz: Quiz, area: Area) -> QuizPage {
  answers = quiz.review.current_answers()
  sign = blanks.sign_for(answers)
  QuizPage { items, quiz, area, answers, sign }
}

// Returns the first row to show, if `top` has been until now. The current blank is kept in view,
// unless the reader has scrolled away from it.
pub fn QuizPage.next_top(self, top: Place) -> Place {
  if @quiz.scrolled_to is some(place) {
    return layout.refitted(@items, place, line => @rows_of(line))
  }

  focus = layout.caret_place(@items, @quiz.review.question().at, line => @rows_of(line))
  layout.scrolled(@items, top, focus, @area.page_height(), line => @rows_of(line))
}

// Goes down by `count` rows, or up if that's negative.
pub fn QuizPage.step(self, from: Place, count: Int) -> Place {
  layout.step(@items, from, count, line => @rows_of(line))
}

// Returns the rows that fit, from `top` down.
pub fn QuizPage.rows_from(self, top: Place) -> List<Row> {
  layout.rows_from(@items, top, @area.page_height(), line => @rows_of(line))
}

fn QuizPage.rows_of(self, line: Size) -> List<Row> {
  var glyphs = Row(), is_covering = false
  for symbol in page.symbols(@items, line) {
    look = look_of(symbol, @quiz.review)
    added = match look {
      :blank(question) => blank_glyphs(question, @quiz, @sign)
      :nothing => []
      :cover => if is_covering { [] } else { screen.label(cover, screen.muted) }
      :itself(style) => screen.label(symbol.text, style)
    }

    // One cover stands for a whole stretch, which may have several phrases in it.
    if look is :cover and is_covering and edit glyphs.last() is some(last) {
      last.strength = schedule.weakest([last.strength, symbol.strength])
    }

    if look is not :nothing { is_covering = look is :cover }
    for glyph in added { glyphs.push(Glyph { ..glyph, strength: symbol.strength }) }
  }

  // Drawing can make a copy that the notes don't have, as when a tab becomes spaces. It's erased
  // before wrapping, since a search of each row would miss it if it ran on into the next.
  layout.wrap(screen.without_copies(glyphs, @answers), @area.text_width())
}

pub fn style_of(question: Question) -> Style {
  match question.state {
    :open => Style { color: :cyan, bold: true }
    :correct => Style { color: :green, bold: true }
    :missed => Style { color: :red, bold: true }
  }
}

// What's drawn in a symbol's place.
type Look = blank(Question) | nothing | cover | itself(Style)

fn look_of(symbol: Symbol, review: Review) -> Look {
  // An open question's phrase is a blank. No other is, while a question is being asked.
  claim every open in review.questions {
    if open.state is :open and open.at == symbol.cursor.at {
      result == if symbol.cursor.inside is none { Look.blank(open) } else { :nothing }
    }
  }

  claim if review.stage is :asking and result is :blank(asked) { asked.state is :open }

  at = symbol.cursor.at
  question = review.question_at(at)
  if question is some(asked) and (asked.state is :open or at == review.question().at) {
    // The whole of it is drawn for its opening bracket.
    return if symbol.cursor.inside is none { :blank(asked) } else { :nothing }
  }

  if symbol.kind is :bracket { return :nothing }
  if symbol.kind is not :line_end and review.hides(symbol.cursor, symbol.text.size) {
    return :cover
  }

  style = if question is some(asked) { style_of(asked) } else { Style {} }
  :itself(Style { ..style, underline: symbol.kind is :marked })
}

// **No letter of a copy of an open answer is drawn as itself,** whichever row it falls on.
pub proof fn copies_are_covered(items: [Item], review: Review, line: Size) {
  require review.is_of(items), line <= items.size

  claim every symbol in page.symbols(items, line) {
    offset = page.offset_of(items, symbol.cursor)
    if look_of(symbol, review) is :itself(_)
        and (symbol.kind is not :line_end or symbol.text != " ") {
      appears_at(page.bytes_of(items), symbol.text, offset)
        and not review.is_in_copy(page.bytes_of(items), offset, offset + symbol.text.size)
    }
  }
}

// Draws an open blank, or the answer whose result is being shown.
fn blank_glyphs(question: Question, quiz: Quiz, sign: Char) -> Row {
  inside = blank_contents(question, quiz, sign)
  if question.list is none or question.state is not :open { return inside }
  style = style_of(question)
  screen.label(page.braces.0, style) + inside + screen.label(page.braces.1, style)
}

fn blank_contents(question: Question, quiz: Quiz, sign: Char) -> Row {
  if question.at != quiz.review.question().at {
    return screen.label("{sign}".repeat(blanks.width), style_of(question))
  }

  style = Style { ..style_of(question), reverse: true }
  if question.state is not :open {
    var shown = screen.label(question.answer, style)
    shown[0].has_caret = true
    return shown
  }

  before = screen.label(quiz.typed.before_cursor, style)
  var glyphs = before + screen.label(quiz.typed.after_cursor, style)
  for edit glyph in glyphs { glyph.is_typed = true }
  glyphs.append(
    screen.label("{sign}".repeat(max(blanks.width - layout.width_of(glyphs), 1)), style)
  )
  glyphs[before.size].has_caret = true
  glyphs
}

// **An open blank says nothing about its answers,** not even their length, beyond the `sign`
// that all the blanks share.
pub proof fn a_blank_is_no_hint(
  question: Question,
  other: Text,
  others: List<Text>,
  quiz: Quiz,
  sign: Char,
) {
  require question.state is :open

  claim blank_glyphs(question, quiz, sign)
    == blank_glyphs(Question { ..question, answer: other, answers: others }, quiz, sign)
}
