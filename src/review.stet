// One sitting of review: the phrases that are due, and how each has gone. It knows nothing about
// the screen. The page mustn't be edited meanwhile, except by its own methods.
import time { Date }
import ./editor { Editor }
import ./lists
import ./page { Cursor, Item }
import ./repeats { Extent }
import ./schedule { Result }
import ./veil { Blank, Veil, hides_copies }

// A blank for the phrase that's the item at `at`. `answers` has its `answer` and its other answers.
pub data Question {
  at: Size,
  answer: Text,
  answers: List<Text>,
  // If the phrase is grouped, the place of the first one in its list.
  list: Size? = none,
  state: State = :open,
}

pub type State = open | correct | missed

fn Question.accepts(self, typed: Str, items: [Item]) -> Bool {
  page.phrase_at(items, @at) is some(phrase) and phrase.accepts(typed)
}

// Whether what's typed in the blank of `asked` may fill this one.
pub fn Question.is_open_to(self, asked: Question) -> Bool {
  @state is :open and (@at == asked.at or (@list is not none and @list == asked.list))
}

// A review goes from asking to showing a result, and on to the next question, until it's finished.
pub type Stage =
  | asking            // the current question is open
  | showing(Verdict)  // it has just been answered, and its result may still change
  | finished          // the reader has gone on from the last result, so they're all final

pub type Verdict =
  | right(typed_in: Size)  // typed in that question's blank, which may be another
  | missed
  | overruled(earlier_others: List<Text>)  // with the other answers that its phrase had before

pub type Review {
  // In the order of the page.
  pub readonly questions: List<Question>,
  // The question that's being asked, or else the one that was answered last.
  pub readonly current: Size = 0,
  pub readonly stage: Stage = :asking,
  veil: Frozen<Veil>,
  // Where each item starts in the veil's text, and whether each byte of that is hidden.
  offsets: Frozen<List<Size>>,
  hidden: Frozen<List<Bool>>,
}
  claim every question in @questions {
    question.answers.has(question.answer) and every text in question.answers { @veil.knows(text) }
  }

  claim @current < @questions.size

  // **It isn't finished until every question is answered.** Until then, the stage agrees with the
  // current question.
  claim match @stage {
    :asking => @questions[@current].state is :open
    :showing(:right(typed_in)) =>
      @questions[@current].state is :correct and typed_in < @questions.size
    :showing(:missed) => @questions[@current].state is :missed
    :showing(:overruled(_)) => @questions[@current].state is :correct
    :finished => every question in @questions { question.state is not :open }
  }

  // **Each phrase is asked once.** No two questions share one, and none is opened again.
  claim every i in 1..@questions.size { @questions[i - 1].at < @questions[i].at }
  claim every method {
    @questions.size == old @questions.size and every i, was in old @questions {
      @questions[i].at == was.at and (was.state is :open or @questions[i].state is not :open)
    }
  }

  claim every method except [overrule, take_back] {
    every i, was in old @questions { was.state is :open or @questions[i] == was }
  }

  // **No exact copy of an open answer is left uncovered,** anywhere in the notes.
  claim every question in @questions {
    if question.state is :open {
      every text in question.answers { hides_copies(@hidden.value, @veil.text, text) }
    }
  }

// Whether it has this page's text, and each question asks for the answers of its phrase there.
pub spec fn Review.is_of(self, items: [Item]) -> Bool {
  @veil.text.bytes == page.bytes_of(items)
    and are_offsets(@offsets.value, items)
    and every question in @questions {
      question.at < items.size
        and items[question.at] is :phrase(phrase)
        and question.answer == phrase.answer()
        and (question.state is not :open or question.answers == phrase.answers())
    }
}

proof fn a_result_changes_no_text(before: [Item], after: [Item], at: Size) {
  require at < before.size == after.size and after == before.with_item_at(at, after[at])
  require before[at] is :phrase(was) and after[at] is :phrase(now) and now.text == was.text

  claim page.bytes_of(after) == page.bytes_of(before)
  claim every offsets: List<Size> { are_offsets(offsets, after) == are_offsets(offsets, before) }
}

// Whether the one change to the page is a result for the phrase at `at`, which is dated today.
pub spec fn has_new_result(
  before: [Item],
  after: [Item],
  at: Size,
  is_correct: Bool,
  today: Date,
) -> Bool {
  opaque

  at < before.size == after.size
    and after == before.with_item_at(at, after[at])
    and before[at] is :phrase(was)
    and after[at] is :phrase(now)
    and now.is_review_of(was, Result { date: today, is_correct })
}

// Whether the one change to the page is to the phrase at `at`, which now has this last result and
// these other answers.
pub spec fn has_changed_result(
  before: [Item],
  after: [Item],
  at: Size,
  is_correct: Bool,
  others: [Text],
) -> Bool {
  opaque

  at < before.size == after.size
    and after == before.with_item_at(at, after[at])
    and before[at] is :phrase(was)
    and after[at] is :phrase(now)
    and now.is_result_change_of(was, is_correct, others)
}

// There's one open question for each phrase that's due, in order, and no other.
pub spec fn asks_what_is_due(questions: [Question], items: [Item], today: Date) -> Bool {
  every at in 0..items.size {
    if items[at] is :phrase(phrase) and phrase.is_due(today) {
      any question in questions { question.at == at }
    }
  }
    and every question in questions {
      question.at < items.size
        and items[question.at] is :phrase(phrase)
        and phrase.is_due(today)
        and question.answer == phrase.answer()
        and question.answers == phrase.answers()
        and question.state is :open
    }
    and every i in 1..questions.size { questions[i - 1].at < questions[i].at }
}

fn due_questions(items: [Item], today: Date) -> List<Question> {
  claim asks_what_is_due(result, items, today)
  claim every question in result { question.answers.has(question.answer) }

  firsts = lists.find(items)
  var questions = List<Question>()
  for at, item in items {
    if item is :phrase(phrase) and phrase.is_due(today) {
      questions.push(Question {
        at,
        answer: phrase.answer(),
        answers: phrase.answers(),
        list: firsts.get(at),
      })
    }
  }

  questions
}

// Returns none if nothing is due.
pub fn Review.start(items: [Item], today: Date) -> Review? {
  claim match result {
    some(started) =>
      asks_what_is_due(started.questions, items, today) and started.veil.text == page.text_of(items)
    none => asks_what_is_due([], items, today)
  }

  claim if result is some(started) { started.is_of(items) }

  questions = due_questions(items, today)
  if questions.is_empty() { return none }

  (text, offsets) = (page.text_of(items), offsets_of(items))
  veil = Veil.new(text, blanks_of(questions, text, offsets))
  hidden = veil.hidden(open_answers(questions))
  Review {
    questions,
    veil: Frozen.of(veil),
    offsets: Frozen.of(offsets),
    hidden: Frozen.of(hidden),
  }
}

// Returns a blank for each answer of each question.
fn blanks_of(questions: [Question], text: Str, offsets: [Size]) -> List<Blank> {
  claim every question in questions {
    every each in question.answers {
      any blank in result { blank.answer == each }
    }
  }

  var blanks = List<Blank>()
  for question in questions {
    start = offsets[question.at]
    spaces = text[start..].find_bytes(question.answer) else panic("a phrase holds its answer")
    extent = Extent { from: start + spaces, to: start + spaces + question.answer.size }
    for each in question.answers { blanks.push(Blank { answer: each, extent }) }
  }

  blanks
}

spec fn are_offsets(offsets: [Size], items: [Item]) -> Bool {
  offsets.size == items.size
    and every at, offset in offsets { offset == page.bytes_of(items[..at]).size }
}

fn offsets_of(items: [Item]) -> List<Size> {
  claim are_offsets(result, items)

  var offsets = List<Size>(), offset = 0
  for item in items {
    offsets.push(offset)
    offset += match item {
      :char(char) => char.utf8_size()
      :phrase(phrase) => phrase.text.size
    }
  }

  offsets
}

fn open_answers(questions: [Question]) -> Set<Text> {
  claim every question in questions {
    if question.state is :open {
      every text in question.answers { result.has(text) }
    }
  }

  Set.of(
    questions.filter(question => question.state is :open).flat_map(question => question.answers)
  )
}

pub fn Review.question(self) -> read Question { @questions[@current] }

// All that would be right in the current blank, or nothing unless it's being asked.
pub fn Review.current_answers(self) -> List<Text> {
  claim every question in @questions {
    if @stage is :asking and question.is_open_to(@question()) {
      every text in question.answers { result.has(text) }
    }
  }

  if @stage is not :asking { return [] }
  asked = @question()
  var answers = List<Text>()
  for question in @questions {
    if question.is_open_to(asked) { answers.extend(question.answers) }
  }

  answers
}

// Whether a miss could have been meant for another blank, since its list has one that's open.
pub fn Review.has_open_list(self) -> Bool { @questions.any(other => other.is_open_to(@question())) }

// Returns the question for an item, if it has one.
pub fn Review.question_at(self, at: Size) -> read Question? {
  claim if result is some(found) { found.at == at and @questions.has(found) }
  claim every question in @questions {
    if question.at == at { result is some(found) and found == question }
  }

  found = try @questions.get(@questions.partition_point(question => question.at < at))
  if found.at == at { found } else { none }
}

pub fn Review.count(self, state: State) -> Size {
  @questions.count(question => question.state == state)
}

// Whether any of the bytes in `from..to` is part of an exact copy of an answer that's still open.
pub spec fn Review.is_in_copy(self, text: [u8], from: Int, to: Int) -> Bool {
  any question in @questions {
    question.state is :open and any hidden in question.answers {
      any at in 0..text.size {
        appears_at(text, hidden, at) and max(from, at) < min(to, at + hidden.size)
      }
    }
  }
}

// Whether any of the `size` bytes after a place would give away an answer that's still open.
pub fn Review.hides(self, place: Cursor, size: Size) -> Bool {
  claim every items: List<Item> {
    offset = page.offset_of(items, place)
    if @is_of(items) and @is_in_copy(page.bytes_of(items), offset, offset + size) { result }
  }

  from = @offsets.value[place.at] + (place.inside else 0)
  @hidden.value[from..from + size].has(true)
}

// Whether the question at `index` is one that the current blank's answer may fill, and accepts it.
spec fn Review.would_take(self, index: Int, typed: Str, items: [Item]) -> Bool {
  0 <= index < @questions.size
    and @questions[index].is_open_to(@question())
    and page.phrase_at(items, @questions[index].at) is some(phrase)
    and phrase.accepts(typed)
}

// **An answer is tried against its own blank, and then its list's other open ones in page order.**
// The first that accepts it gets the result. If none does, its own blank gets it.
pub spec fn Review.gives_result_to(self, index: Int, typed: Str, items: [Item]) -> Bool {
  opaque

  if index == @current {
    @would_take(index, typed, items)
      or every other in 0..@questions.size { not @would_take(other, typed, items) }
  } else {
    @would_take(index, typed, items)
      and not @would_take(@current, typed, items)
      and every earlier in 0..index { not @would_take(earlier, typed, items) }
  }
}

fn Review.taker_of(self, typed: Str, items: [Item]) -> Size {
  proved require @stage is :asking
  claim result < @questions.size and @questions[result].state is :open
  claim @gives_result_to(result, typed, items)

  asked = @question()
  if asked.accepts(typed, items) { return @current }
  @questions.find_where(question => question.is_open_to(asked) and question.accepts(typed, items))
    else @current
}

// Checks what's typed in the current blank, and adds the result to one phrase's history. That
// phrase's question becomes the current one.
pub fn Review.submit(edit self, typed: Str, edit editor: Editor, today: Date) {
  require @stage is :asking
  proved require @stage is :asking

  // **A wrong answer is a miss for that very phrase,** and a right one is correct.
  claim (old self).gives_result_to(@current, typed, old editor.items)
  claim page.phrase_at(old editor.items, @question().at) is some(phrase)
    and has_new_result(old editor.items, editor.items, @question().at, phrase.accepts(typed), today)
  claim if (old self).is_of(old editor.items) { @is_of(editor.items) }
  claim page.bytes_of(editor.items) == page.bytes_of(old editor.items)

  claim @current < old @questions.size
  claim @stage is :showing(:missed)
    or (@stage is :showing(:right(typed_in)) and typed_in == old @current)
  spec before = old @questions
  claim before[@current].state is :open
    and @questions == before.with_item_at(@current, Question {
      ..before[@current],
      state: if before[@current].accepts(typed, old editor.items) { :correct } else { :missed },
    })

  typed_in = @current
  @current = @taker_of(typed, editor.items)
  prove every i, other in @questions { i == @current or other.at != @questions[@current].at }
  edit question = @questions[@current]
  is_correct = question.accepts(typed, editor.items)
  question.state = if is_correct { :correct } else { :missed }
  @stage = :showing(if is_correct { :right(typed_in) } else { :missed })
  spec items = editor.items
  editor.record(question.at, Result { date: today, is_correct })
  prove has_new_result(items, editor.items, question.at, is_correct, today)
  proof a_result_changes_no_text(items, editor.items, question.at)
  @hidden = Frozen.of(@veil.hidden(open_answers(@questions)))
}

// Makes the miss that's being shown correct, and adds these to its phrase's other answers.
pub fn Review.overrule(edit self, added: [Text], edit editor: Editor) {
  require @stage is :showing(:missed)
  proved require @stage is :showing(:missed)

  spec asked = (old self).question()
  spec before = old editor.items
  claim page.phrase_at(before, asked.at) is some(was)
    and has_changed_result(before, editor.items, asked.at, true, was.others() + added)
    and @stage is :showing(:overruled(kept))
    and kept == was.others()
  claim @current == old @current
    and @questions == (old @questions).with_item_at(@current, Question { ..asked, state: :correct })
  claim if (old self).is_of(before) { @is_of(editor.items) }
  claim page.bytes_of(editor.items) == page.bytes_of(before)

  at = @question().at
  others = (page.phrase_at(editor.items, at) else panic("only a phrase is asked")).other_answers()
  editor.change_result(at, true, others + added)
  proof a_result_changes_no_text(before, editor.items, at)
  @questions[@current].state = :correct
  @stage = :showing(:overruled(others))
}

// Makes an overruled result a miss again, without any answer that was added.
pub fn Review.take_back(edit self, edit editor: Editor) {
  spec asked = (old self).question()
  spec before = old editor.items
  claim match old @stage {
    :showing(:overruled(kept)) => has_changed_result(before, editor.items, asked.at, false, kept)
      and @stage is :showing(:missed)
      and @questions
        == (old @questions).with_item_at(@current, Question { ..asked, state: :missed })
    else => editor.items == before and @questions == old @questions and @stage == old @stage
  }

  claim @current == old @current
  claim if (old self).is_of(before) { @is_of(editor.items) }
  claim page.bytes_of(editor.items) == page.bytes_of(before)

  :showing(:overruled(others)) = @stage else return
  editor.change_result(@question().at, false, others)
  proof a_result_changes_no_text(before, editor.items, asked.at)
  @questions[@current].state = :missed
  @stage = :showing(:missed)
}

// Goes to the next open question, or to the previous one, round the ends of the page. But if the
// last answer filled another blank, it goes back to the one that it was typed in. If none is open,
// it finishes the review.
pub fn Review.go_on(edit self, is_backward: Bool = false) {
  // **No question is passed over for good.** It only finishes once they're all answered.
  claim if any question in @questions { question.state is :open } {
    @stage is :asking
  } else {
    @stage is :finished
  }

  claim identical(self, Review { ..old self, current: @current, stage: @stage })
  claim if old @stage is :showing(:right(typed_in)) and @questions[typed_in].state is :open {
    @current == typed_in
  }

  if @stage is :showing(:right(typed_in)) and @questions[typed_in].state is :open {
    (@current, @stage) = (typed_in, :asking)
    return
  }

  size = @questions.size
  for distance in 1..=size {
    invariant every i, question in @questions {
      ahead = if is_backward { @current - i } else { i - @current }
      question.state is not :open or distance <= if ahead > 0 { ahead } else { ahead + size }
    }

    next = (@current + if is_backward { size - distance } else { distance }) % size
    if @questions[next].state is :open {
      (@current, @stage) = (next, :asking)
      return
    }
  }

  @stage = :finished
}
