const today = Date { year: 2027, month: 1, day: 9 }
const correct = Result { date: today, is_correct: true }
const missed = Result { date: today, is_correct: false }

test "a new phrase is due at once, unless it has no text" {
  expect Phrase.new("30 days").is_due(today) and Phrase.new("30 days").strength() == :new
  expect not Phrase.new(" ").is_due(today) and Phrase.new(" ").strength() is none
}

test "changing the answer starts afresh" {
  changed = Phrase.new("30 days").reviewed(correct).rewritten("31 days")
  expect changed.results().is_empty() and changed.is_due(today)
  expect changed.reviewed(missed).results() == [missed]
}

test "changing it back restores the history, until the new answer has been reviewed" {
  changed = Phrase.new("30 days").reviewed(correct).rewritten("31 days")
  expect changed.rewritten("30 days").results() == [correct]
  expect changed.reviewed(missed).rewritten("30 days").results().is_empty()
}

test "a capital letter doesn't change the answer" {
  expect Phrase.new("foam").reviewed(correct).rewritten("Foam").results() == [correct]
}

test "from day to day, a miss is due whenever a correct answer would be" (
  past: List<Result>,
  days_later: u8,
) {
  var phrase = Phrase.new("foam")
  for result in past { phrase = phrase.reviewed(result) }
  later = Date.from_day_number(today.day_number() + Int(days_later))
  expect phrase.reviewed(missed).is_due(later) == (days_later >= 1)
  expect days_later >= 3 or not phrase.reviewed(correct).is_due(later)
}

// A review refuses an answer whose key is empty, and takes any other that has the phrase's key.
test "a phrase is blank exactly when it couldn't be answered" (text: OneLine) {
  phrase = Phrase.new(text)
  expect phrase.is_blank() == answer.key(phrase.answer()).is_empty()
}

test "a character is unseen exactly when a key leaves it out" {
  for code in 0..0x11_0000 {
    char = Char.of(u32(code)) else continue
    expect (code, is_unseen(char)) == (code, answer.key("{char}").is_empty())
  }
}
