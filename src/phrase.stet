// A marked phrase. It holds its own history, so the history goes wherever the phrase does.
import json { Json }
import time { Date }
import unicode
import ./answer
import ./schedule { Result, Strength }

pub type OneLine = Text where not it.has('\n'), "a phrase has to be on one line"

// The results of asking for `answer`, and the `others` that are right for it too.
data History { answer: Text, results: List<Result>, others: List<Text> = [] }
History is Json { omits_defaults = true }

fn History.is_for(self, text: Str) -> Bool {
  claim result
    == (answer.key(@answer) == answer.key(text)
      or any other in @others { answer.key(other) == answer.key(text) })

  answer.is_same(@answer, text) or @others.any(other => answer.is_same(other, text))
}

// `history` only counts while `text` is one of its answers. It's kept until a new answer is
// reviewed or given another answer, so that a slip of the finger can be taken back.
pub type Phrase {
  pub readonly text: OneLine,
  history: History? = none,
  // Whether it's part of a list, which can be answered in any order.
  pub readonly is_grouped: Bool = false,
}

pub Phrase is Json { omits_defaults = true }
pub Phrase is Equal

pub fn Phrase.new(text: OneLine) -> Phrase {
  claim result.text == text and result.results().is_empty() and result.other_answers().is_empty()

  Phrase { text }
}

// What has to be typed in the phrase's blank.
pub fn Phrase.answer(self) -> Str { unicode.trim(@text) }

// A phrase whose text has been deleted has nothing to ask. Nor has one that's left with only
// invisible characters, such as a soft hyphen, since an answer's key leaves those out.
pub fn Phrase.has_nothing_to_ask(self) -> Bool {
  claim result == every char in @answer().char_list() { is_unseen(char) }

  @answer().chars.all(char => is_unseen(char))
}

pub fn is_unseen(char: Char) -> Bool { char.is_space() or unicode.is_default_ignorable(char) }

// The results for the answer as it's now written, oldest first.
pub fn Phrase.results(self) -> [Result] {
  if @history is some(past) and past.is_for(@text) { past.results } else { [] }
}

// These are the history's answers but for the one that's written. So a rewrite as another answer
// trades places with it, however many keys that takes.
pub fn Phrase.other_answers(self) -> List<Text> {
  claim result == @others()

  past = @history else return []
  if not past.is_for(@text) { return [] }
  ([past.answer] + past.others).filter(other => not answer.is_same(other, @text))
}

// The other answers, for claims.
pub spec fn Phrase.others(self) -> [Text] {
  if @history is some(past) and past.is_for(@text) {
    unlike([past.answer] + past.others, @text)
  } else {
    []
  }
}

// The answers that aren't the same as this text.
pub spec fn unlike(answers: [Text], text: Str) -> [Text] {
  claim every other in result { answer.key(other) != answer.key(text) }
  claim if every other in answers { answer.key(other) != answer.key(text) } { result == answers }

  answers.filter(other => answer.key(other) != answer.key(text))
}

proof fn unlike_what_follows(text: Text, others: [Text]) {
  claim unlike([text] + others, text) == unlike(others, text)
}

// All that's right in the phrase's blank, as it would be shown. Its own answer is first.
pub fn Phrase.answers(self) -> List<Text> {
  claim result.has(@answer())
  claim every other in @other_answers() {
    answer.on_one_line(other).is_empty() or result.has(answer.on_one_line(other))
  }

  // Only a file that was edited by hand can have an empty one.
  others = @other_answers().map(other => answer.on_one_line(other))
  ["{@answer()}"] + others.filter(other => not other.is_empty())
}

// Whether the text is the phrase's answer or one of its other answers.
pub fn Phrase.accepts(self, text: Str) -> Bool {
  claim result
    == (answer.key(text) == answer.key(@text)
      or any other in @other_answers() { answer.key(text) == answer.key(other) })

  if @history is some(past) and past.is_for(@text) {
    past.is_for(text)
  } else {
    answer.is_same(text, @text)
  }
}

pub table Refusal | message: Str {
  empty           | "An answer can't be empty."
  dont_know       | "? can't be an answer. It's what you type when you don't know."
  accepted        | "The phrase already accepts that."
}

// Returns why the text can't be added as another answer, or none if it can.
pub fn Phrase.refusal(self, text: Str) -> Refusal? {
  if answer.key(text).is_empty() { return :empty }
  if answer.is_dont_know(text) { return :dont_know }
  if @accepts(text) { :accepted } else { none }
}

pub fn Phrase.with_other_answers(self, others: [Text]) -> Phrase {
  claim result.text == @text and result.is_grouped == @is_grouped and result.results() == @results()
  claim result.other_answers() == unlike(others, @text)

  Phrase { ..self, history: History { answer: @text, results: @results(), others } }
}

pub fn Phrase.days_until_due(self, today: Date) -> Size {
  schedule.days_until_due(@results(), today)
}

pub fn Phrase.is_due(self, today: Date) -> Bool {
  claim result == (not @has_nothing_to_ask() and schedule.days_until_due(@results(), today) == 0)

  not @has_nothing_to_ask() and @days_until_due(today) == 0
}

pub fn Phrase.strength(self) -> Strength? {
  if @has_nothing_to_ask() { none } else { schedule.strength(@results()) }
}

// Whether only the text has been changed since `earlier`, in any number of edits.
pub spec fn Phrase.is_rewrite_of(self, earlier: Phrase) -> Bool {
  @history == earlier.history and @is_grouped == earlier.is_grouped
}

pub fn Phrase.grouped(self, is_grouped: Bool) -> Phrase {
  claim result.text == @text and result.is_grouped == is_grouped
  claim result.results() == @results() and result.other_answers() == @other_answers()

  Phrase { ..self, is_grouped }
}

pub fn Phrase.rewritten(self, text: OneLine) -> Phrase {
  claim result.text == text and result.is_rewrite_of(self)

  // **A new answer starts afresh.** The old answer's results and other answers never count for it.
  claim if not @accepts(text) and not (@results().is_empty() and @other_answers().is_empty()) {
    result.results().is_empty() and result.other_answers().is_empty()
  }

  claim if @accepts(text) { result.results() == @results() }

  Phrase { ..self, text }
}

// Whether the only change since `earlier` is one more result.
pub spec fn Phrase.is_review_of(self, earlier: Phrase, outcome: Result) -> Bool {
  @text == earlier.text
    and @is_grouped == earlier.is_grouped
    and @history is some(past)
    and past.answer == @text
    and past.results == earlier.results() + [outcome]
    and past.others == earlier.others()
}

pub fn Phrase.reviewed(self, outcome: Result) -> Phrase {
  claim result.is_review_of(self, outcome)
  claim result.text == @text and result.results() == @results() + [outcome]
  claim result.others() == @others()

  var results = copy @results()
  results.push(outcome)
  proof unlike_what_follows(@text, @other_answers())
  Phrase { ..self, history: History { answer: @text, results, others: @other_answers() } }
}

// Whether the only changes since `earlier` are that its last result is as given, with the same
// date, and that it has these other answers.
pub spec fn Phrase.is_result_change_of(
  self,
  earlier: Phrase,
  is_correct: Bool,
  others: [Text],
) -> Bool {
  results = earlier.results()
  @text == earlier.text
    and @is_grouped == earlier.is_grouped
    and results.last() is some(last)
    and @history is some(past)
    and past.answer == @text
    and past.results == results[..results.size - 1] + [Result { date: last.date, is_correct }]
    and past.others == others
}

// Changes whether the last result is correct, and gives the phrase these other answers.
pub fn Phrase.with_result_changed(self, is_correct: Bool, others: [Text]) -> Phrase {
  claim result.is_result_change_of(self, is_correct, others)

  var results = copy @results()
  edit last = results.last() else panic("only a phrase that has been asked has a result")
  last.is_correct = is_correct
  Phrase { ..self, history: History { answer: @text, results, others } }
}

// **An overruled miss is a right answer,** with nothing left of the miss.
pub proof fn overruling_is_answering_right(phrase: Phrase, date: Date) {
  spec missed = phrase.reviewed(Result { date, is_correct: false })
  spec right = phrase.reviewed(Result { date, is_correct: true })
  claim if missed.with_result_changed(true, missed.other_answers()) returns overruled {
    overruled == right
  }
}

// **Taking an overruling back leaves the miss as it was,** whatever answers were added.
pub proof fn taking_back_restores_the_miss(phrase: Phrase, date: Date, others: [Text]) {
  spec missed = phrase.reviewed(Result { date, is_correct: false })
  claim if missed.with_result_changed(true, others) returns overruled
      and overruled.with_result_changed(false, missed.other_answers()) returns back {
    back == missed
  }
}

// **Changing an answer starts it afresh,** however many edits that takes. A phrase has its results
// exactly when it has one of the answers that it accepted when it was last asked.
pub proof fn results_belong_to_one_answer(asked: Phrase, outcome: Result, now: Phrase) {
  require now.is_rewrite_of(asked.reviewed(outcome))

  claim if asked.accepts(now.text) {
    now.results() == asked.results() + [outcome]
  } else {
    now.results().is_empty() and now.other_answers().is_empty()
  }
}

// **Rewriting a phrase as one of its answers loses none of them,** and gains none.
pub proof fn a_rewrite_accepts_the_same(was: Phrase, now: Phrase, typed: Str) {
  require now.is_rewrite_of(was), was.accepts(now.text)

  claim now.accepts(typed) == was.accepts(typed) and now.results() == was.results()
}

pub proof fn rewriting_earns_no_results(text: OneLine, now: Phrase) {
  require now.is_rewrite_of(Phrase.new(text))

  claim now.results().is_empty()
}

// **A missed phrase returns sooner** than it would have if it had been answered correctly.
pub proof fn a_miss_returns_sooner(phrase: Phrase, date: Date) {
  claim phrase.reviewed(Result { date, is_correct: false }).days_until_due(date)
    < phrase.reviewed(Result { date, is_correct: true }).days_until_due(date)
}

// The same in days of the calendar: a miss is due from the next day on, and a correct answer isn't
// until the third.
pub proof fn a_miss_is_due_first(phrase: Phrase, date: Date, later: Date) {
  require not phrase.has_nothing_to_ask(), date.day_number() <= later.day_number()

  spec passed = later.day_number() - date.day_number()
  claim phrase.reviewed(Result { date, is_correct: false }).is_due(later) == (passed >= 1)
  claim if passed < 3 {
    not phrase.reviewed(Result { date, is_correct: true }).is_due(later)
  }

  claim if passed >= 240 {
    phrase.reviewed(Result { date, is_correct: true }).is_due(later)
  }
}
