// Making a miss right with Ctrl-T or Ctrl-A, and taking that back.
import /src/helpers { page_of }
import /src/view { desk_with, fire, officer }
import /test/keys {
  ctrl_a, ctrl_l, ctrl_n, ctrl_r, ctrl_s, ctrl_t, ctrl_y, ctrl_z, down, enter, escape, pasted,
  shift_tab, tab, up,
}

test "Ctrl-A makes a miss right, and keeps what was typed as another answer" {
  var desk = desk_with("[{officer}:yyy]", (80, 9))
  desk.wait(14)
  missed = desk.press(ctrl_r + "EHO" + enter).text()
  expect missed.contains("Missed. Back tomorrow.") and missed.contains("^T typo  ^A accept")
  overruled = desk.press(ctrl_a).text()
  expect overruled.contains("✓ Right. Back in 30 days.") and overruled.contains("solid ┃")
  expect overruled.contains("enter go on  ^Z undo  ↑↓ scroll")
  expect desk.press(escape).text().contains("1 right, 0 missed\n")
  expect desk.press(escape).text().contains("History ✓✓✓✓ · due in 30 days · also EHO\n")

  desk.wait(30)
  shown = desk.press(ctrl_r + "eho" + enter).text()
  expect shown.contains("✓ Right. Back in 60 days.") and shown.contains(officer)
}

test "Ctrl-T makes a miss right and adds no answer, and Ctrl-Z takes back either overruling" {
  var desk = desk_with("[diarrhoea:yyyyy]")
  desk.wait(60)
  desk.press(ctrl_r + "diarhoea" + enter)
  missed = desk.state.editor.items
  expect desk.press(ctrl_t + ctrl_a).text().contains("✓ Right. Back in 120 days.")
  expect desk.notes() == "[diarrhoea:yyyyyy]"
  expect desk.press(ctrl_z).text().contains("✗ Missed. Back tomorrow. You typed: diarhoea")
  expect desk.notes() == "[diarrhoea:yyyyyn]"
  desk.press(ctrl_a + ctrl_t)
  expect desk.notes() == "[diarrhoea|diarhoea:yyyyyy]"
  desk.press(ctrl_z + ctrl_z)
  expect desk.state.editor.items == missed
}

test "a result is final once the review has gone on or stopped" {
  var desk = desk_with(each("[foam]", "[foam] [sand]"))
  desk.press(ctrl_r + "fom" + enter + each("", ctrl_t, ctrl_a))
  notes = desk.notes()
  desk.press(each(enter, tab, shift_tab, escape))
  desk.press(ctrl_z + ctrl_t + ctrl_a + ctrl_z + ctrl_y)
  expect desk.notes() == notes
}

test "Ctrl-T and Ctrl-A aren't offered and don't work on a correct result, or after a question mark" {
  var desk = desk_with("[foam]")
  shown = desk.press(ctrl_r + each("foam", "?", " ？") + enter).text()
  notes = desk.notes()
  expect shown.contains(" enter go on  ↑↓ scroll  esc stop")
  expect desk.press(each(ctrl_t, ctrl_a, ctrl_z)).text() == shown and desk.notes() == notes
}

test "a miss that's overruled after midnight keeps its date, and scrolling doesn't make it final" {
  var desk = desk_with("[foam]")
  desk.press(ctrl_r + "fom" + enter + up)
  desk.wait(1)
  expect desk.press(ctrl_t + down).text().contains("Back in 2 days.")
  expect desk.state.editor.items == page_of("[foam:y]")
  expect desk.press(ctrl_z).text().contains("Back today.")
}

test "an accepted answer that was pasted with a line break is right and covered next time" {
  var desk = desk_with("[exit] way out")
  desk.press(ctrl_r + pasted(" way\nout\n") + enter + ctrl_a + enter + escape)
  expect desk.press(escape).text().contains("also way out\n")
  desk.wait(3)
  expect desk.press(ctrl_r).text().contains("________ ░░░")
  expect desk.press("way out" + enter).text().contains("✓ Right.")
}

test "a miss in a list is overruled for the blank that it was typed in" {
  var desk = desk_with(fire)
  desk.press(ctrl_r + "fuel" + enter + ctrl_a + ctrl_z + enter + "warmth" + enter + ctrl_a + ctrl_a)
  expect desk.notes() == `Fire needs {heat|warmth:y}, {fuel:y} and {oxygen}.`
}

test "while its list has another open blank, overruling first asks which phrase was meant" {
  var desk = desk_with(fire, (80, 9))
  desk.press(ctrl_r + "O2" + enter)
  expect desk.status_after(ctrl_a) == "Press again if you meant: heat"
  desk.press(enter)
  expect desk.notes() == `Fire needs {heat:n}, {fuel} and {oxygen}.`

  desk.press("feul" + enter)
  for keys in [ctrl_a, ctrl_t] {
    expect desk.status_after(keys) == "Press again if you meant: fuel"
  }

  expect desk.notes() == `Fire needs {heat:n}, {fuel:n} and {oxygen}.`
  expect desk.status_after(ctrl_t) == "✓ Right. Back in 3 days."

  desk.press(enter + "O2" + enter)
  expect desk.status_after(ctrl_a) == "✓ Right. Back in 3 days."
  expect desk.notes() == `Fire needs {heat:n}, {fuel:y} and {oxygen|O2:y}.`
}

test "any other key drops the first press of Ctrl-T or Ctrl-A, so the phrase is named again" {
  (key, other) =
    (each(ctrl_t, ctrl_a), each(up, down, ctrl_n, ctrl_z, "x", ctrl_s, ctrl_l, pasted("x")))
  var desk = desk_with(fire, (80, 9))
  desk.press(ctrl_r + "O2" + enter + key)
  expect desk.status_after(other) == "✗ Missed. Back tomorrow. You typed: O2"
  expect desk.status_after(key) == "Press again if you meant: heat"
  expect desk.status_after(key) == "✓ Right. Back in 3 days."
  expect desk.status_after(ctrl_z + key) == "Press again if you meant: heat"
}

test "one press overrules a miss if the only open blanks are outside its list" {
  var desk = desk_with(
    each(`[heat] {fuel} {air}`, `{heat} [fuel]`, `{heat} {fuel:y}`, `{heat}` + "\n\n" + `{fuel}`)
  )
  desk.press(ctrl_r + "haet" + enter)
  expect desk.status_after(each(ctrl_t, ctrl_a)) == "✓ Right. Back in 3 days."
}

test "while a list has an open blank, a miss only turns right once its phrase has been named" (
  choices: List<u8>,
) {
  ways = [
    "x" + enter,
    "fuel" + enter,
    ctrl_t,
    ctrl_t,
    ctrl_a,
    ctrl_a,
    ctrl_z,
    enter,
    tab,
    up,
    ctrl_n,
    ctrl_s,
  ]
  var desk = desk_with(fire, (80, 9))
  var status = desk.status_after(ctrl_r + "x" + enter)
  for choice in choices {
    (before, shown) = (desk.state.editor.items, status)
    status = desk.status_after(ways[Int(choice) % ways.size])
    if not before.any(item => item is :phrase(phrase) and phrase.strength() == :new) { return }
    for at, item in desk.state.editor.items {
      if before[at] is :phrase(was) and was.strength() == :weak and item != before[at] {
        expect shown == "Press again if you meant: {was.answer()}"
      }
    }
  }
}
