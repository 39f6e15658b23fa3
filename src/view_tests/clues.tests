// The first letters of a phrase, which Ctrl-N shows.
import /src/view { Desk, desk_with, fire, hint_text, officer }
import /test/keys {
  ctrl_e, ctrl_n, ctrl_r, ctrl_shift_right, ctrl_t, down, enter, escape, left, right, shift_tab,
  tab, up,
}

// Returns the status row after each of this many presses of Ctrl-N.
fn Desk.clues(edit self, presses: Size) -> List<Text> {
  List.filled_by(presses, _ => @status_after(ctrl_n))
}

test "Ctrl-N gives up to three letters, and neither types nor records them" {
  var desk = desk_with("Raw eggs can carry [salmonella].")
  expect desk.status_after(ctrl_r) == "" and desk.press("").text().contains("^N clue")
  expect desk.clues(4) == ["clue: s…", "clue: sa…", "clue: sal…", "clue: sal…"]
  expect desk.press("").text().contains("carry ________.")
  expect desk.status_after(escape) == "0 right, 0 missed, 1 still due"
  expect desk.notes() == "Raw eggs can carry [salmonella]." and desk.state.editor.revision == 0
  expect desk.status_after(ctrl_r) == "" and desk.clues(1) == ["clue: s…"]
}

test "a clue has the phrase's own digits, signs, capitals and accents" {
  (notes, starts) = each(
    ("[90 minutes]", ["9", "90", "90 m"]),
    ("[-18°C or colder]", ["-", "-1", "-18"]),
    ("[Crème fraîche]", ["C", "Cr", "Crè"]),
    ("[Cre\u{300}me fraîche]", ["C", "Cr", "Cre\u{300}"]),
    ("[  foam ]", ["f", "fo", "foa"]),
  )
  var desk = desk_with(notes)
  desk.press(ctrl_r)
  expect desk.clues(3) == starts.map(start => "clue: {start}…")
}

test "an answer after a clue earns its usual wait, and its result has no clue" {
  var desk = desk_with("[{officer}|EHO:yyy]")
  desk.wait(14)
  expect desk.status_after(ctrl_r + ctrl_n + ctrl_n) == "clue: En…"
  shown = desk.press("EHO" + enter).text()
  expect shown.contains("✓ Right. Back in 30 days.") and not shown.contains("clue")
  expect desk.press(ctrl_n).text() == shown and desk.notes() == "[{officer}|EHO:yyyy]"
}

test "a clue stays through typing and scrolling, and leaves the cursor where it is" {
  var desk = desk_with("[listeria]")
  desk.press(ctrl_r + "lria" + left.repeat(3))
  for keys in [ctrl_n, down, up, "i", "ste"] { expect desk.status_after(keys) == "clue: l…" }
  expect desk.press("").text().contains("┃ listeria_\n")
  expect desk.status_after(enter) == "✓ Right. Back in 3 days."
}

test "a message takes a clue's place until the next key, and a miss after one can be overruled" {
  var desk = desk_with("[listeria]")
  expect desk.status_after(ctrl_r + ctrl_n + ctrl_n) == "clue: li…"
  expect desk.status_after(enter) == hint_text and desk.notes() == "[listeria]"
  expect desk.status_after("s") == "clue: li…"
  expect desk.status_after("teria" + enter) == "✗ Missed. Back tomorrow. You typed: steria"
  expect desk.status_after(ctrl_t) == "✓ Right. Back in 3 days." and desk.notes() == "[listeria:y]"
}

test "skipping a blank drops its clue, even if it's the only one left" {
  var desk = desk_with("Use [foam] or [powder].")
  expect desk.status_after(ctrl_r + ctrl_n + ctrl_n) == "clue: fo…"
  expect desk.status_after(tab) == "" and desk.clues(1) == ["clue: p…"]
  expect desk.status_after(shift_tab) == "" and desk.clues(1) == ["clue: f…"]
  expect desk.status_after("foam" + enter + ctrl_n + enter) == "" and desk.clues(1) == ["clue: p…"]
  expect desk.status_after(tab) == "" and desk.clues(1) == ["clue: p…"]
}

test "in a list the clue is for the blank that's asked, and goes when another is filled" {
  var desk = desk_with(fire, (80, 9))
  expect desk.status_after(ctrl_r + ctrl_n + ctrl_n) == "clue: he…"
  expect desk.status_after("oxygen" + enter) == "✓ Right. Back in 3 days."
  expect desk.notes() == `Fire needs {heat}, {fuel} and {oxygen:y}.`
  expect desk.status_after(enter) == "" and desk.clues(1) == ["clue: h…"]
  expect desk.status_after(tab + ctrl_n) == "clue: f…"
}

test "Ctrl-N does nothing while writing, or among the other answers" {
  var desk = desk_with("[foam] or [sand]")
  before = desk.press(each(right, ctrl_shift_right, ctrl_e + "AF"))
  after = desk.press(ctrl_n)
  expect after.text() == before.text() and after.cursor == before.cursor
  expect desk.state.editor.revision == 0 and desk.status_after(ctrl_r) == ""
}

test "Ctrl-N leaves the page where it's scrolled to" {
  var desk = desk_with("Heading" + "\n".repeat(8) + "Use [foam]")
  desk.press(ctrl_r + each("", "fom" + enter) + up.repeat(9))
  expect desk.press(ctrl_n).text().contains("Heading")
}

test "a clue stops before it would spell an answer that its blank accepts" {
  (notes, starts) = each(
    ("[CO2]", ["C", "CO", "CO", "CO"]),
    ("[8 C]", ["8", "8", "8", "8"]),
    ("[8]", ["", "", "", ""]),
    ("[Monday|Mon]", ["M", "Mo", "Mo", "Mo"]),
    ("[starboard|ta]", ["s", "st", "st", "st"]),
    ("[Kelvin|K]", ["", "", "", ""]),
    (`{foam} {fo}`, ["f", "f", "f", "f"]),
    (`{foam} {sand|foa}`, ["f", "fo", "fo", "fo"]),
  )
  var desk = desk_with(notes)
  desk.press(ctrl_r)
  expect desk.clues(4) == starts.map(start => "clue: {start}…")
}

test "a clue stops before a copy of an answer that reads the same, but has other bytes" {
  (notes, start) = each(("[CO\u{200b}]", "C"), ("[Cre\u{300}che|Crè]", "Cr"), ("[ﬁre|fir]", "ﬁ"))
  expect desk_with(notes).status_after(ctrl_r + ctrl_n.repeat(3)) == "clue: {start}…"
}

test "a clue doesn't stop for other capitals, or for an answer that its blank doesn't accept" {
  (notes, keys) = each(
    ("[Tuesday|tue]", ""),
    ("[Tuesday] [Tue]", ""),
    (`{Tuesday} {Tue:y}`, ""),
    (`{Tuesday} {Tue}`, "Tue" + enter + enter),
  )
  expect desk_with(notes).status_after(ctrl_r + keys + ctrl_n.repeat(3)) == "clue: Tue…"
}

test "a clue keeps its letters, and leaves out a label or an ellipsis that would be an answer" {
  (notes, shown) = each(
    ("[clue]", "clu…"),
    ("[Clue]", "Clu…"),
    ("[e]", "…"),
    ("[ellipsis|…]", "clue: ell"),
    ("[so…]", "clue: so"),
    ("[solid]", "clue: sol…"),
  )
  expect desk_with(notes).status_after(ctrl_r + ctrl_n.repeat(3)) == shown
}

test "a clue leaves out its label if an answer is the label's colon, or runs on from the label" {
  var desk = desk_with("[salt]")
  desk.press(ctrl_e + each(":", "e: s") + enter)
  expect desk.status_after(ctrl_r + ctrl_n.repeat(3)) == "sal…"
}

// Each is one letter, or a space, however they're joined.
const clue_parts: [Str; 7] = ["x", "z", "X", " ", "9", "火", "o\u{308}"]

fn parts_of(choices: [u8]) -> List<Text> {
  choices.first_items(6).map(choice => "{clue_parts[Int(choice) % clue_parts.size]}")
}

test "a clue follows a slow model" (own: List<u8>, other: List<u8>, presses: u8) {
  parts = parts_of(own)
  answers = [parts.join(""), parts_of(other).join("")].map(text => "{text.trim()}")
  if answers[0].is_empty() { return }

  count = 1 + Int(presses % 4)
  var longest = ""
  for size in 1..=parts.size {
    start = "{parts[..size].join("").trim()}"
    is_short = parts[..size].count(part => part != " ") <= min(count, 3)
    if is_short and not answers.any(text => text != "" and start.contains(text)) { longest = start }
  }

  var desk = desk_with("[{parts.join("")}|{answers[1]}]")
  expect desk.status_after(ctrl_r + ctrl_n.repeat(count)) == "clue: {longest}…"
}
