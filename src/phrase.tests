const today = Date { year: 2027, month: 1, day: 9 }
const correct = Result { date: today, is_correct: true }
const missed = Result { date: today, is_correct: false }

test "a new phrase is due at once, unless it has no text" {
  expect Phrase.new("30 days").is_due(today) and Phrase.new("30 days").strength() == :new
  expect not Phrase.new(" ").is_due(today) and Phrase.new(" ").strength() is none
}

test "changing the answer starts afresh" {
  changed = Phrase.new("30 days").reviewed(correct).rewritten("31 days")
  expect changed.results().is_empty() and changed.is_due(today)
  expect changed.reviewed(missed).results() == [missed]
}

test "changing an answer back restores its history, until the new one has been reviewed" {
  changed = Phrase.new("30 days").reviewed(correct).rewritten("31 days")
  expect changed.rewritten("30 days").results() == [correct]
  expect changed.reviewed(missed).rewritten("30 days").results().is_empty()
}

test "a capital letter doesn't change the answer" {
  expect Phrase.new("foam").reviewed(correct).rewritten("Foam").results() == [correct]
}

fn officer() -> Phrase {
  Phrase.new("Officer").reviewed(correct).with_other_answers(["EHO"])
}

test "a rewrite as another answer keeps the history, and the old wording becomes another answer" {
  short = officer().rewritten("").rewritten("e").rewritten("eho")
  expect short.results() == [correct] and short.other_answers() == ["Officer"]
  expect short.reviewed(missed).rewritten("Officer").other_answers() == ["eho"]
}

test "a rewrite as a new answer has no other answers, until it's changed back" {
  changed = officer().rewritten("Inspector")
  expect changed.results().is_empty() and changed.other_answers().is_empty()
  expect not changed.accepts("EHO") and changed.rewritten("Officer") == officer()
}

test "reviewing a rewritten phrase, or giving it another answer, ends its old history" {
  changed = officer().rewritten("Inspector")
  back = each(changed.reviewed(missed), changed.with_other_answers(["HSE"])).rewritten("Officer")
  expect back.results().is_empty() and back.other_answers().is_empty()
}

test "an answer is refused if it's empty, a question mark or already accepted" {
  expect officer().refusal(each("", " ", "\u{ad}")) == :empty
  expect officer().refusal(each("?", " ？ ")) == :dont_know
  expect officer().refusal(each("OFFICER", " eho")) == :accepted
  expect officer().refusal("EHO?") is none
}

type Wording = a | b | c | d
type Change = rewrite(Wording) | add(Wording) | remove(Wording) | review(Bool)

// The rules for other answers, with the old wording moved by hand.
type Model { text: Text, others: Set<Text> = Set(), results: List<Result> = [] }

test "other answers follow a slow model" (changes: List<Change>) {
  var phrase = Phrase.new("a"), model = Model { text: "a" }, left: Model? = none
  for change in changes {
    match change {
      :rewrite(wording) => {
        phrase = phrase.rewritten(wording.name)
        known = left.take() else model
        all = known.others.union(Set.of([known.text]))
        model = Model { text: wording.name }
        if all.has(wording.name) {
          model = Model {
            ..model,
            others: all.difference(Set.of([model.text])),
            results: known.results,
          }
        } else {
          left = known
        }
      }
      :add(wording) => if phrase.refusal(wording.name) is none {
        phrase = phrase.with_other_answers(phrase.other_answers() + ["{wording.name}"])
        model.others.add(wording.name)
        left = none
      }
      :remove(wording) => if model.others.has(wording.name) {
        phrase = phrase.with_other_answers(phrase.other_answers().filter(it => it != wording.name))
        model.others.retain(other => other != wording.name)
      }
      :review(is_correct) => {
        phrase = phrase.reviewed(Result { date: today, is_correct })
        model.results.push(Result { date: today, is_correct })
        left = none
      }
    }

    expect phrase.results() == model.results
    expect phrase.other_answers().sorted() == model.others.keys().sorted()
  }
}

test "from day to day, a miss is due whenever a correct answer would be" (
  past: List<Result>,
  days_later: u8,
) {
  var phrase = Phrase.new("foam")
  for result in past { phrase = phrase.reviewed(result) }
  later = Date.from_day_number(today.day_number() + Int(days_later))
  expect phrase.reviewed(missed).is_due(later) == (days_later >= 1)
  expect days_later >= 3 or not phrase.reviewed(correct).is_due(later)
}

// A review refuses an answer whose key is empty, and takes any other that has the phrase's key.
test "a phrase has nothing to ask exactly when it couldn't be answered" (text: OneLine) {
  phrase = Phrase.new(text)
  expect phrase.has_nothing_to_ask() == answer.key(phrase.answer()).is_empty()
}

test "a character is unseen exactly when a key leaves it out" {
  for code in 0..0x11_0000 {
    char = Char.of(u32(code)) else continue
    expect (code, is_unseen(char)) == (code, answer.key("{char}").is_empty())
  }
}
