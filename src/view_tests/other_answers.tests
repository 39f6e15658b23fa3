// A phrase's other answers, and the list of them that Ctrl-E opens.
import /src/view { desk_with, is_right, officer }
import /test/keys {
  backspace, ctrl_a, ctrl_e, ctrl_r, ctrl_u, ctrl_v, ctrl_x, ctrl_z, delete, end, enter, escape, up,
}

test "another answer is right by the same rules, and the phrase is then shown as written" {
  var desk = desk_with("[{officer}|EHO]")
  shown = desk.press(ctrl_r + "eho" + enter).text()
  expect shown.contains("✓ Right. Back in 3 days.") and shown.contains("shaky ┃ {officer}\n")
  expect desk.notes() == "[{officer}|EHO:y]"
  expect is_right("[90 minutes|1½ hours]", "1 1/2 hours")
  expect not is_right("[90 minutes|1½ hours]", "90") and not is_right("[tiny|1 mA]", "1 MA")
}

test "other answers that were put in the file by hand can be empty, or have line breaks" {
  var desk = desk_with("[foam|| |a\nb ] a b")
  expect desk.press(ctrl_r).text().contains("________ ░░░")
  expect desk.press("a b" + enter).text().contains("✓ Right.")
}

test "other answers go wherever the history goes" {
  var desk = desk_with("[{officer}|EHO:yyyy]", (80, 9))
  desk.press(ctrl_a + ctrl_x + ctrl_v + ctrl_u + ctrl_z)
  shown = desk.rewrite(officer, "EHO").text()
  expect shown.contains("solid ┃ [EHO]") and shown.contains("due in 30 days · also {officer}\n")
  expect desk.rewrite("EHO", "Trading Standards").text().contains("Not asked yet · due today\n")
  desk.rewrite("Trading Standards", officer)
  desk.press(end + ctrl_v)
  expect desk.notes() == "[{officer}|EHO:yyyy][{officer}|EHO:yyyy]"
  desk.press(ctrl_e + up + delete)
  expect desk.notes() == "[{officer}|EHO:yyyy][{officer}:yyyy]"
}

test "Ctrl-E adds and removes other answers, even if the phrase was never asked" {
  var desk = desk_with("[90 minutes]", (80, 7))
  expect desk.press(ctrl_e + "90 mins" + enter + "1½ hours" + enter + "lon").text().trim_end()
    == """
       other answers for 90 minutes
            │ • 90 mins
            │ • 1½ hours
            │ + lon

      
       enter add  ↑↓ choose  del remove  ^Z undo  esc done
      """
  desk.press(up + up + each(delete, backspace))
  expect desk.press(escape).text().contains("Not asked yet · due today · also 1½ hours\n")
  expect desk.press(ctrl_z).text().contains("Not asked yet · due today · also 90 mins | 1½ hours\n")
  expect desk.press(ctrl_r + "1 1/2 hours" + enter).text().contains("✓ Right.")
}

test "Ctrl-E refuses an answer that's empty, a question mark or already accepted, and says why" {
  (typed, message) = each(
    ("90MINS", "already accepts"),
    ("90 Minutes", "already accepts"),
    ("?", "? can't be an answer"),
    ("", "can't be empty"),
  )
  var desk = desk_with("[90 minutes|90 mins]")
  expect desk.press(ctrl_e + typed + enter).text().contains(message)
  expect desk.state.editor.revision == 0
  desk.press("1½ hours" + enter)
  expect desk.notes() == "[90 minutes|90 mins|1½ hours]"
}

test "away from any phrase, or in one that's empty, Ctrl-E says why it opens nothing" {
  expect desk_with("a [b]").press(ctrl_e).text().contains("There's no phrase here.")
  expect desk_with("[ ]").press(ctrl_e).text().contains("Type the phrase before")
}

test "every other answer can be reached, however many there are" {
  others = List.filled_by(30, number => "|answer {number}.").join("")
  var desk = desk_with("[a{others}]")
  expect desk.press("").text().contains("also answer 0. | ans…\n")
  desk.press(ctrl_e)
  for number in reverse 0..30 { expect desk.press(up).text().contains("answer {number}.") }
  desk.press(up + delete)
  expect desk.notes().starts_with("[a|answer 1.|")
}

test "Ctrl-R goes from the other answers to a review, and then back to the page" {
  var desk = desk_with("[a]")
  expect desk.press(ctrl_e + "b" + enter + ctrl_r + "b" + enter + enter + escape)
    .text()
    .contains("[a]")
  expect desk.notes() == "[a|b:y]"
}
