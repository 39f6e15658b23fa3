// What a review covers in the page, so that it doesn't give an answer away.
import /src/answer
import /src/view { Desk, desk_with, officer }
import /test/keys { ctrl_n, ctrl_r, down, enter, page_up, shift_tab, tab }

test "a copy whose signs are typed is covered, however far away" {
  notes = "Studs are [2×4]. Dust is under [10 µm].\n{"so ".repeat(40)}\n"
  var desk = desk_with(notes + "Order 2x4 timber and a 10um filter.")
  expect desk.press(ctrl_r).text().contains("Order ░░░ timber and a ░░░ filter.")
}

test "a copy of another answer is covered, however far away, until its question is checked" {
  far = each("EHO", "eho", "E.H.O", "BEHOLD")
  notes = "The [{officer}|EHO] inspects.\n{"so ".repeat(40)}\nCall the {far} first."
  var desk = desk_with(notes, (80, 24))
  expect desk.press(ctrl_r).text().contains("Call the ░░░ first.")
  expect desk.press("?" + enter).text().contains("Call the {far} first.")
}

test "the other answers of a phrase that isn't due aren't covered" {
  expect desk_with("[foam] [halt|stop:y] stop").press(ctrl_r).text().contains("________ halt stop")
}

test "a weak phrase shows in the margin while it's covered" {
  expect desk_with("fire [exit:n]\n[fire exit]").press(ctrl_r).text().contains(" weak ┃ ░░░\n")
}

test "an accent with no letter doesn't vanish, and so join two halves of an answer" {
  expect desk_with("[ab:y]\u{301}aa" + " x".repeat(25) + " [aba]")
    .press(ctrl_r)
    .text()
    .contains("ab◌aa")
}

// Returns the page as it reads from row to row, without its margin.
fn Desk.read_through(edit self, columns: Size) -> Text {
  rows = @rows(columns, 200)
  rows[1..rows.size - 2]
    .flat_map(row => row.last_items(max(row.size - 8, 0)).map(glyph => glyph.text))
    .join("")
}

test "a copy that wraps onto the next row is covered" {
  var desk = desk_with("[fire exit] is the fire exit, not a misfire exit")
  desk.press(ctrl_r)
  expect desk.read_through(each(10..60)) == "________ is the ░░░, not a ░░░ "
}

test "a copy that only the drawing makes, from a tab, a blank or a control character, is erased" {
  (notes, answer) = each(("[a    b] xa\tbx", "a    b"), ("[a_] xa[b]", "a_"), ("[<?] <\x07", "<?"))
  var desk = desk_with(notes)
  desk.press(ctrl_r)
  expect not desk.read_through(each(10..30)).contains(answer)
}

test "a copy in a longer word is covered if it reads the same, but has other bytes" {
  (answer, lookalike) =
    each(("fire exit", "fire\u{a0}exits"), ("café", "cafe\u{301}s"), ("fire", "ﬁrefighter"))
  var desk = desk_with("[{answer}]" + " x".repeat(30) + " {lookalike}.")
  desk.press(ctrl_r)
  expect desk.read_through(100).ends_with("x ░░░. ")
}

test "a nearby word doesn't give the answer away by a capital or a plural" {
  (notes, shown) = each(
    ("Gases sink, like this [gas].", "░░░ sink, like this ________."),
    ("Firefighters put out a [fire].", "░░░ put out a ________."),
    ("Of her duties, this [duty] is first.", "Of her ░░░, this ________ is first."),
  )
  expect desk_with(notes).press(ctrl_r).text().contains(shown)
}

test "another answer's words are covered near its blank, and only there" {
  var desk = desk_with("Duties: [task|legal duty] by law" + " x".repeat(25) + " legal", (100, 9))
  shown = desk.press(ctrl_r).text()
  expect shown.contains("░░░: ________ by law") and shown.contains("x legal")
}

test "a nearby word that begins with the same six letters as one of the answer's is covered" {
  (notes, shown) = each(
    ("Milk is pasteurised by [pasteurisation].", "Milk is ░░░ by ________."),
    ("[sterilisation] is sterilised", "________ is ░░░"),
    ("A [sanitiser] is for sanitising.", "A ________ is for ░░░."),
    ("The Inspector makes an [inspection] for insects.", "The ░░░ makes an ________ for insects."),
    ("Keep the container shut against [contamination].", "the container shut against ________."),
    ("Milk is pasteurised by [heat|flash pasteurisation].", "Milk is ░░░ by ________."),
    ("A knife is one of the [knives].", "A knife is one of the ________."),
  )
  expect desk_with(notes, (80, 9)).press(ctrl_r).text().contains(shown)
}

test "a word with the answer's first six letters shows if it's further away than 25 words" {
  between = each(24, 25, 30)
  shown = desk_with("pasteurised{" x".repeat(between)} [pasteurisation]").press(ctrl_r).text()
  expect shown.contains("pasteurised") == (between >= 25)
}

test "a blank's underscores don't spell another answer, or one of its list's" {
  notes = each("[x|_a]a", `{x} [y]a {z|_a}`)
  expect not desk_with(notes).press(ctrl_r).text().contains("_a")
}

test "while the answer is an underscore, every blank is drawn with something else" {
  var desk = desk_with("In a pattern, [_] matches one letter and [%] any number.", (90, 9))
  asked = desk.press(ctrl_r).text()
  expect asked.contains("In a pattern, ▪▪▪▪▪▪▪▪ matches one letter and ▪▪▪▪▪▪▪▪ any number.")
  expect not asked.contains("_") and desk.press("_").text().contains("pattern, _▪▪▪▪▪▪▪ matches")
  expect desk.status_after(enter) == "✓ Right. Back in 3 days."
  expect desk.press(enter).text().contains("In a pattern, _ matches one letter and ________ any")
}

test "blanks are drawn with underscores if those don't give the current answer away" {
  notes = each("[snake_case] is [x]", "[__init__] is [x]", "[x] is [_]", `{x} {_:y} [y] is [z]`)
  expect desk_with(notes).press(ctrl_r).text().contains("________ is ________")
}

// A blank might be drawn with any of these, or with what looks like them.
const blank_like: [Str; 12] = [
  "_", "__", "＿", "_ _", "_________", "a ________ b", "▪", "▫▫", "▬ a", "·", "░", "a",
]

test "every open blank can be seen, and isn't drawn with a current answer" (
  choices: List<(u8, u8, Bool)>,
  skips: u8,
) {
  phrases = choices.first_items(4).map(((own, other, is_grouped)) => {
    answers = [own, other].map(choice => blank_like[Int(choice) % blank_like.size]).join("|")
    if is_grouped { "\{{answers}}" } else { "[{answers}]" }
  })

  var desk = desk_with(phrases.map(phrase => "a {phrase} b").join("\n"))
  rows = desk.press(ctrl_r + tab.repeat(Int(skips % 4))).text().lines().map(row => "{row}")
  answers = (desk.state.quiz else return).review.current_answers()
  for row in rows[1..1 + phrases.size] {
    drawn = row.char_list()[8..].filter(char => char is not ' ' | 'a' | 'b' | '░' | '{' | '}')
    expect (row, drawn.size) == (row, 8)
    expect not answers.any(text => answer.is_same(text, "{drawn[0]}"))
  }
}

// Few and overlapping, so that answers often hold each other, and run on into the text.
table Scrap         | text: Str {
  a                 | "a"
  ab                | "ab"
  capital           | "A"
  space             | " "
  line_break        | "\n"
  accent            | "\u{301}"
  wide              | "火"
  underscore        | "_"
  keys_word         | "stop"
  marked_a          | "[a]"
  marked_aba        | "[aba]"
  marked_pair       | "[ a b]"
  marked_wide       | "[火a]"
  marked_underscore | "[a_]"
  marked_keys_word  | "[stop]"
  not_due           | "[ab:y]"
  grouped           | `{aa}`
  grouped_others    | `{Aa|weak}`
  other_underscore  | `{b_|_a}`
  with_others       | "[b a|ba|a火|skip]"
}

table Move    | keys: Str {
  skip        | tab
  skip_back   | shift_tab
  miss        | "?" + enter + enter
  answer      | "aa" + enter + enter
  scroll_down | down
  scroll_up   | page_up
  clue        | ctrl_n
}

test "no question ever has its answer on the screen" (
  scraps: List<Scrap>,
  moves: List<Move>,
  columns: u8,
) {
  var desk = desk_with(scraps.map(scrap => scrap.text).join(""), (Int(columns % 60), 12))
  for keys in [ctrl_r] + moves.map(move => move.keys) {
    frame = desk.press(keys)
    if desk.is_finished() { return }
    question = (desk.state.quiz else return).review.question()
    expect question.state is :open and not frame.text().contains(question.answer)
    for other in (desk.state.quiz else return).review.questions {
      is_in_list = other.state is :open and other.list is not none and other.list == question.list
      if other == question or is_in_list {
        expect not other.answers.any(text => frame.text().contains(text))
      }
    }
  }
}

// A blank is drawn with underscores, so answers that have one are left to the test above.
test "the page itself covers every open answer, not just the current one" (scraps: List<Scrap>) {
  notes =
    scraps.filter(scrap => scrap is not :marked_underscore | :other_underscore).first_items(12)
  var desk = desk_with("[first]\n" + notes.map(scrap => scrap.text).join(""), (120, 20))
  shown = desk.press(ctrl_r).text().replace("┃", "│")
  page_rows = shown.lines().filter_map(row => row.cut_text("│ ").1)
  for question in (desk.state.quiz else panic("one is due")).review.questions {
    expect not page_rows.any(row => row.contains(question.answer))
    expect not page_rows.any(row => question.answers.any(text => row.contains(text)))
  }
}

test "no question's answer can be read across the rows of a line" (
  scraps: List<Scrap>,
  misses: List<Bool>,
  width: u8,
) {
  line = scraps.filter(scrap => scrap is not :line_break).first_items(20)
  var desk = desk_with(line.map(scrap => scrap.text).join(""))
  moves = misses.map(is_miss => if is_miss { Move.miss.keys } else { Move.skip.keys })
  for keys in [ctrl_r] + moves {
    desk.press(keys)
    if desk.is_finished() { return }
    answer = (desk.state.quiz else return).review.question().answer
    expect not desk.read_through(10 + Int(width % 12)).contains(answer)
  }
}
