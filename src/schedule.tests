fn day(number: Int) -> Date { Date.from_day_number(20_000 + number) }

// Returns a result on day 0 for each y (correct) or n (missed).
fn results_of(letters: Str) -> List<Result> {
  letters.char_list().map(letter => Result { date: day(0), is_correct: letter == 'y' })
}

test "the wait grows with each correct answer in a row, up to 240 days" {
  days = List.filled_by(10, count => days_until_due(results_of("y".repeat(count)), day(0)))
  expect days == [0, 3, 7, 14, 30, 60, 120, 240, 240, 240]
}

test "a miss starts the waits again" {
  expect days_until_due(results_of("yyyyyyyyn"), day(0)) == 1
  expect days_until_due(results_of("yyyyyyyyny"), day(0)) == 3
}

test "a phrase falls due on its day, and stays due" {
  expect [2, 3, 900].map(number => days_until_due(results_of("y"), day(number))) == [1, 0, 0]
}

test "a result from the future is asked again, unless a time zone explains it" {
  expect days_until_due(results_of("y"), day(-1)) == 4
  expect days_until_due(results_of("y"), day(-2)) == 0
}

test "a miss is still sooner on the calendar's last day" {
  date = Date { year: 9999, month: 12, day: 31 }
  expect days_until_due([Result { date, is_correct: false }], date) == 1
  expect days_until_due([Result { date, is_correct: true }], date) == 3
}

test "a phrase is weak after a miss, and solid after three correct answers in a row" {
  strengths = ["", "yyyn", "ny", "yy", "nyyy"].map(letters => strength(results_of(letters)))
  expect strengths == [:new, :weak, :shaky, :shaky, :solid]
}
