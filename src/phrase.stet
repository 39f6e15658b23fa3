// A marked phrase. It holds its own history, so the history goes wherever the phrase does.
import json { Json }
import time { Date }
import unicode
import ./answer
import ./schedule { Result, Strength }

pub type OneLine = Text where not it.has('\n'), "a phrase has to be on one line"

// The results of asking for `answer`.
data History is Json { answer: Text, results: List<Result> }

// `history` only counts while `text` is still its answer. It's kept until the new answer's first
// review, so that a slip of the finger can be taken back.
pub type Phrase { pub readonly text: OneLine, history: History? = none }
pub Phrase is Json
pub Phrase is Equal

pub fn Phrase.new(text: OneLine) -> Phrase {
  claim result.text == text and result.results().is_empty()

  Phrase { text }
}

// What has to be typed in the phrase's blank.
pub fn Phrase.answer(self) -> Str { unicode.trim(@text) }

// A phrase whose text has been deleted has nothing to ask. Nor has one that's left with only
// invisible characters, such as a soft hyphen, since an answer's key leaves those out.
pub fn Phrase.is_blank(self) -> Bool {
  claim result == every char in @answer().char_list() { is_unseen(char) }

  @answer().chars.all(char => is_unseen(char))
}

fn is_unseen(char: Char) -> Bool { char.is_space() or unicode.is_default_ignorable(char) }

// The results for the answer as it's now written, oldest first.
pub fn Phrase.results(self) -> [Result] {
  if @history is some(past) and answer.is_same(past.answer, @text) { past.results } else { [] }
}

pub fn Phrase.days_until_due(self, today: Date) -> Size {
  schedule.days_until_due(@results(), today)
}

pub fn Phrase.is_due(self, today: Date) -> Bool {
  claim result == (not @is_blank() and schedule.days_until_due(@results(), today) == 0)

  not @is_blank() and @days_until_due(today) == 0
}

pub fn Phrase.strength(self) -> Strength? {
  if @is_blank() { none } else { schedule.strength(@results()) }
}

// Whether only the text has been changed since `earlier`, in any number of edits.
pub spec fn Phrase.is_rewrite_of(self, earlier: Phrase) -> Bool { @history == earlier.history }

pub fn Phrase.rewritten(self, text: OneLine) -> Phrase {
  claim result.text == text and result.is_rewrite_of(self)

  // **A new answer starts afresh.** The old answer's results never count for it.
  claim if not answer.is_same(text, @text) and not @results().is_empty() {
    result.results().is_empty()
  }

  claim if answer.is_same(text, @text) { result.results() == @results() }

  Phrase { ..self, text }
}

pub fn Phrase.reviewed(self, outcome: Result) -> Phrase {
  claim result.text == @text and result.results() == @results() + [outcome]

  var results = copy @results()
  results.push(outcome)
  Phrase { text: @text, history: History { answer: @text, results } }
}

// **Changing an answer starts it afresh,** however many edits that takes. A phrase has its results
// exactly when it has the answer that it was last asked for.
pub proof fn results_belong_to_one_answer(asked: Phrase, outcome: Result, now: Phrase) {
  require now.is_rewrite_of(asked.reviewed(outcome))

  claim if answer.key(now.text) == answer.key(asked.text) {
    now.results() == asked.results() + [outcome]
  } else {
    now.results().is_empty()
  }
}

pub proof fn rewriting_earns_no_results(text: OneLine, now: Phrase) {
  require now.is_rewrite_of(Phrase.new(text))

  claim now.results().is_empty()
}

// **A missed phrase returns sooner** than it would have if it had been answered correctly.
pub proof fn a_miss_returns_sooner(phrase: Phrase, date: Date) {
  claim phrase.reviewed(Result { date, is_correct: false }).days_until_due(date)
    < phrase.reviewed(Result { date, is_correct: true }).days_until_due(date)
}

// The same in days of the calendar: a miss is due from the next day on, and a correct answer isn't
// until the third.
pub proof fn a_miss_is_due_first(phrase: Phrase, date: Date, later: Date) {
  require not phrase.is_blank(), date.day_number() <= later.day_number()

  spec passed = later.day_number() - date.day_number()
  claim phrase.reviewed(Result { date, is_correct: false }).is_due(later) == (passed >= 1)
  claim if passed < 3 {
    not phrase.reviewed(Result { date, is_correct: true }).is_due(later)
  }

  claim if passed >= 240 {
    phrase.reviewed(Result { date, is_correct: true }).is_due(later)
  }
}
