// A review from its first question to its totals.
import extra/tui { Frame }
import /src/view { desk_with }
import /test/keys {
  backspace, ctrl_a, ctrl_k, ctrl_n, ctrl_r, ctrl_t, ctrl_z, enter, escape, left, pasted, tab, up,
}

test "the example in README.md gives the screens that it shows" {
  var desk = desk_with("", (80, 5))
  expect desk.press("Foam smothers oil fires, so use foam" + ctrl_k).text().lines() == [
    " fire.json                                            1 phrase · 1 due · 0 weak",
    "  new ┃ Foam smothers oil fires, so use [foam]",
    "",
    " Not asked yet · due today",
    " ^K mark  ^U unmark  ^E answers  ^G group  ^R review  ^W weak  ^Z undo  ^Q quit",
  ]
  expect desk.press(ctrl_r).text().lines() == [
    " review                                                                       ○",
    "  new ┃ ░░░ smothers oil fires, so use ________",
    "",
    "",
    " enter check  tab skip  ^N clue  ↑↓ scroll  esc stop",
  ]
  expect desk.press("foam" + enter).text().lines() == [
    " review                                                                       ●",
    "shaky ┃ Foam smothers oil fires, so use foam",
    "",
    " ✓ Right. Back in 3 days.",
    " enter go on  ↑↓ scroll  esc stop",
  ]
}

test "a review asks in place, shows each result and then updates the margin" {
  var desk = desk_with("Use [foam] on [oil fires].\nFoam smothers a fire: no [air:y].", (50, 6))
  expect desk.press(ctrl_r + "fo").text().trim_end() == """
     review                                        ○○
      new ┃ Use fo______ on ________.
    shaky ┃ ░░░ smothers a ░░░: no air.

    
     enter check  tab skip  ^N clue  ↑↓ scroll  esc st
    """
  expect desk.press("am" + enter).text().contains("✓ Right. Back in 3 days.")
  expect desk.press(enter + "wood" + enter).text().trim_end() == """
     review                                        ●●
     weak ┃ Use foam on oil fires.
    shaky ┃ Foam smothers a fire: no air.

     ✗ Missed. Back tomorrow. You typed: wood
     enter go on  ^T typo  ^A accept  ↑↓ scroll  esc s
    """
  expect desk.press(enter).text().contains("1 right, 1 missed")
  expect desk.notes() == "Use [foam:y] on [oil fires:n].\nFoam smothers a fire: no [air:y]."
  desk.press(escape)
  expect desk.press(ctrl_r).text().contains("The next review is tomorrow.")
}

test "only the next day's review has the phrase that was missed" {
  var desk = desk_with("[foam:y] [sand:n]")
  desk.wait(1)
  expect desk.press(ctrl_r).text().contains("foam ________")
}

test "a phrase with nothing to see in it isn't asked, since no answer could be right" {
  expect desk_with("a[\u{ad}]b [\u{200b} \u{200b}]")
    .press(ctrl_r)
    .text()
    .contains("nothing to ask yet")
}

test "all of an answer is checked, wherever the cursor is in it" {
  var desk = desk_with("[foam] [sand]")
  desk.press(ctrl_r + "fam" + left + left + "o" + enter + enter + "sands" + left + enter)
  expect desk.notes() == "[foam:y] [sand:n]"
}

test "an empty answer, a skip and a stop record nothing" {
  var desk = desk_with("[foam] [sand]")
  expect desk.press(ctrl_r + enter).text().contains("or ? if you don't know")
  expect not desk.press("foam" + tab).text().contains("foam")
  expect desk.press(escape).text().contains("2 still due") and desk.notes() == "[foam] [sand]"
}

test "the page scrolls during a question, and typing comes back to the blank" {
  var desk = desk_with("Heading" + "\n".repeat(8) + "Use [foam]")
  expect not desk.press(ctrl_r).text().contains("Heading")
  expect desk.press(up.repeat(9)).text().contains("Heading")
  expect desk.press("f").text().contains("Use f___")
}

fn margins(frame: Frame) -> List<Text> {
  frame.text()
    .lines()
    .filter(row => row.contains("┃") or row.contains("│"))
    .map(row => "{row.first_bytes(6)}")
}

// No line is long enough to wrap, and no answer is part of a margin's word.
test "a review has the same margin as the page that it's of" (choices: List<u8>) {
  parts: [Str; 7] = ["x", " ", "\n", "[xx]", "[x:n]", "[x:y]", "[x:yyy]"]
  notes = choices.first_items(10).map(choice => parts[Int(choice) % parts.size]).join("")
  var desk = desk_with(notes, (120, 30))
  expect margins(desk.press("")) == margins(desk.press(ctrl_r))
}

test "a long review has 20 dots in its title, and fills one only when its share is answered" {
  var desk = desk_with(List.filled_by(40, number => "[x{number}]").join("\n"), (80, 9))
  desk.press(ctrl_r)
  for filled in [0, 1, 1] {
    shown = desk.press("?" + enter).text()
    expect shown.lines()[0].ends_with(" " + "●".repeat(filled) + "○".repeat(20 - filled))
    desk.press(enter)
  }
}

test "stopping a review goes back to writing at once" {
  var desk = desk_with("Use [foam] or [powder].")
  desk.press(ctrl_r + "foam" + enter + enter)
  expect desk.status_after(escape) == "1 right, 0 missed, 1 still due"
  desk.press("x")
  expect desk.notes() == "Use [foam:y] or x[powder]."
}

test "after a review, writing goes on at the last blank" {
  var desk = desk_with("[foam] or [sand]")
  expect desk.press(ctrl_r + "foam" + enter + enter + "sand" + enter + enter)
    .text()
    .contains("2 right, 0 missed\n")
  desk.press(escape)
  desk.press("dry ")
  expect desk.notes() == "[foam:y] or dry [sand:y]"
}

test "going on from the last result stays in the review, where no key changes anything" {
  var desk = desk_with("Fire needs [heat].")
  finished = desk.press(ctrl_r + "warmth" + enter + enter).text()
  for keys in [ctrl_a, enter, ctrl_t, ctrl_z, backspace, "x", pasted("more"), tab, ctrl_n] {
    shown = desk.press(keys).text()
    expect desk.notes() == "Fire needs [heat:n]." and shown == finished
  }

  expect finished.contains("weak ┃ Fire needs heat.\n")
  expect finished.trim_end().ends_with(" 0 right, 1 missed\n ↑↓ scroll  esc write")
  expect desk.status_after(each(escape, ctrl_r)) == "0 right, 1 missed"
  desk.press("x")
  expect desk.notes() == "Fire needs x[heat:n]."
}

test "a finished review scrolls, and keeps its totals" {
  var desk = desk_with("Heading" + "\n".repeat(8) + "Use [foam]")
  expect not desk.press(ctrl_r + "foam" + enter + enter).text().contains("Heading")
  shown = desk.press(up.repeat(9) + "x").text()
  expect shown.contains("Heading") and shown.contains("1 right, 0 missed\n")
}
