// The title, keys, margin and messages of a review, when an answer is among their words.
import unicode
import /src/view { desk_with, hint_text }
import /test/keys { ctrl_r, enter, escape }

test "the program's own words don't show an answer, but what's typed does" {
  answer = each("review", "new", "skip", "type", "Not saved", "┃", "_", "░", "e")
  var desk = desk_with("[{answer}] {answer} [other]")
  desk.state.warning = "Not saved"
  expect not desk.press(ctrl_r + enter).text().contains(answer)
  expect desk.press(answer).text().count(answer) == 1
}

test "an answer that's one of the program's own words leaves no gap among them" {
  var desk = desk_with("First [check] the guard.\nClass A fires burn [solid] fuel.\nUse [foam].")
  for (typed, dots) in [("check", "○○○"), ("solid", "●○○")] {
    asked = desk.press(if typed == "check" { ctrl_r } else { enter }).text()
    expect asked.lines()[0].trim() == dots and asked.count("\n      ┃ ") == 3
    expect asked.trim_end().ends_with("Use ________.")
    result = desk.press(typed + enter).text()
    expect result.contains("review") and result.contains("shaky ┃") and result.contains("go on")
  }

  foam = desk.press(enter).text()
  expect foam.contains("review") and foam.contains("new ┃") and foam.contains("enter check")
}

test "an answer that's one letter of the program's own words leaves no gap, and the keys still work" {
  var desk = desk_with("Vitamin [e] is fat soluble.")
  expect desk.press(ctrl_r).text().words().list().join(" ") == "○ ┃ Vitamin ________ is fat ░░░."
  expect desk.press(escape).text().contains("1 still due")
}

test "an answer that's a margin word clashes even if no row has it, and the bars keep their colors" {
  var desk = desk_with("[solid]\n[1:n]\n[2:y]")
  expect not desk.press(ctrl_r).text().contains("review")
  rows = desk.rows(50, 9)
  expect rows[1..4].map(row => (row[6].text, row[6].style.color))
    == [("┃", :cyan), ("┃", :red), ("┃", :yellow)]
}

test "a warning about saving still shows when the keys don't, without the answer" {
  var desk = desk_with("[e]")
  desk.state.warning = "Not saved"
  expect desk.press(ctrl_r).text().trim_end().ends_with("\n Not sav d")
}

test "another answer clashes with the program's own words, and is left out of its messages" {
  expect desk_with("[halt|stop]").press(ctrl_r).text().words().list().join(" ") == "○ ┃ ________"
  expect not desk_with("[kind|type]").press(ctrl_r + enter).text().contains("the answer")
  var desk = desk_with("[kept|saved]")
  desk.state.warning = "Not saved: full"
  expect desk.press(ctrl_r).text().contains("Not      : full")
}

test "a list's open answers clash with the program's own words, and are left out of its messages" {
  var desk = desk_with(`{gas}, {liquid} and {solid}`)
  expect desk.press(ctrl_r).text().words().list().join(" ")
    == `○○○ ┃ {________}, {________} and {________}`
  filled = desk.press("solid" + enter + enter).text()
  expect filled.contains("review") and filled.contains("enter check")

  desk = desk_with(`{kept} {kind|type} {saved}`)
  desk.state.warning = "Not saved: full"
  shown = desk.press(ctrl_r + enter).text()
  expect shown.contains("Not      : full") and not shown.contains("the answer")
}

test "whole words of the program's own clash whenever they'd be a right answer" {
  notes = each("[Solid]", "[halt|STOP]", `{Gas} {Solid}`, "[Tab skip]")
  expect desk_with(notes).press(ctrl_r).text().chars.all(char => not unicode.is_letter(char))
  expect desk_with("Vitamin [E]").press(ctrl_r).text().contains("enter check  tab skip")
  expect not desk_with("[Type]").press(ctrl_r + enter).text().contains("the answer")

  var desk = desk_with("[kept|SAVED]")
  desk.state.warning = "Not saved: full"
  expect desk.press(ctrl_r).text().contains("Not      : full")
}

test "the key for a clue is one of the program's own words" {
  shown = desk_with(each("[clue]", "[Clue]", "[N]")).press(ctrl_r).text()
  expect shown.words().list().join(" ") == "○ ┃ ________"
}

// A row of each strength, with no letter that the program's own words have.
const other_rows = "\n[1:n]\n[2]\n[3:y]\n[4:yyy]"

const title_text = "review"
const keys_text = "enter check  tab skip  ^N clue  ↑↓ scroll  esc stop"
const margin_texts: [Str; 4] = ["weak", "new", "shaky", "solid"]

// Returns each stretch of the text that could be an answer, up to this many characters.
fn stretches(text: Str, longest: Size) -> List<Text> {
  chars = text.char_list().map(char => "{char}")
  var found = Set<Text>()
  for from in 0..chars.size {
    for size in 1..=longest { found.add(chars[from..].first_items(size).join("").trim()) }
  }

  found.keys().filter(stretch => not stretch.is_empty())
}

test "the program's own words are shown whole or not at all, whatever the answer" {
  own = [title_text, keys_text] + margin_texts[..]
  for asked in stretches(each(own + [hint_text, "Check foam"]), 7) {
    var desk = desk_with("[{asked}]" + other_rows, (60, 9))
    rows = desk.press(ctrl_r + enter).text().split('\n').map(row => "{row.trim()}")
    margins = rows[1..6].map(row => "{row.cut_text("┃").0.trim()}")
    shown = [rows[0].replace("○", "").trim_end(), margins.join(" ").trim(), rows[8]].join("|")
    clashes = own.any(text => text.contains(asked)) or asked == "Check"
    expect (asked, shown)
      == (asked, if clashes { "||" } else { "review|new weak new shaky solid|{keys_text}" })
    expect (asked, rows[7]) == (asked, if hint_text.contains(asked) { "" } else { hint_text })
  }
}
