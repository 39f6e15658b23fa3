// What one Ctrl-Z takes back while writing.
import unicode
import /src/view { Desk, desk_with }
import /test/keys {
  backspace, ctrl_a, ctrl_e, ctrl_end, ctrl_g, ctrl_k, ctrl_r, ctrl_t, ctrl_u, ctrl_v, ctrl_x,
  ctrl_y, ctrl_z, delete, end, enter, escape, left, pasted, right, shift_left, up,
}

test "Ctrl-Z brings back what was deleted after a paste, and only then takes back the paste" {
  var desk = desk_with("")
  both = "Wash your hands.\nCover any cuts."
  desk.press(pasted(both) + backspace.repeat(6))
  expect desk.notes_after([ctrl_z, ctrl_z, ctrl_y, ctrl_y])
    == [both, "", both, "Wash your hands.\nCover any"]
}

test "a paste, a typed word and a run of Backspaces are a step of undo each" {
  var desk = desk_with("")
  desk.press(pasted("Eggs carry ") + "salmonella" + backspace.repeat(10))
  expect desk.notes_after([ctrl_z, ctrl_z, ctrl_z]) == ["Eggs carry salmonella", "Eggs carry ", ""]
}

test "a paste of one letter is a step of undo of its own" {
  var desk = desk_with("")
  desk.press("a" + pasted("b") + pasted("c") + "d")
  expect desk.notes_after([ctrl_z, ctrl_z, ctrl_z, ctrl_z]) == ["abc", "ab", "a", ""]
}

test "a run of Backspaces is one step of undo through phrases, and so is a word over a selection" {
  (keys, left_over) = each((backspace.repeat(8), "a"), (ctrl_a + "word", "word"))
  var desk = desk_with("ab\n[cd:y] e")
  expect desk.notes_after([ctrl_end + keys, ctrl_z, ctrl_y])
    == [left_over, "ab\n[cd:y] e", left_over]
}

test "a word that's typed straight after Ctrl-K is undone with the mark" {
  expect desk_with("", (80, 9)).notes_after(["Use " + ctrl_k + "foam", ctrl_z])
    == ["Use [foam]", "Use "]
}

test "a word that's typed straight after Ctrl-U is undone with the unmarking" {
  expect desk_with("Use [foam:y]", (80, 9)).notes_after([end + ctrl_u + "ing", ctrl_z])
    == ["Use foaming", "Use [foam:y]"]
}

test "undo goes back past a review in which no answer was checked" {
  var desk = desk_with("Use [foam].", (80, 9))
  desk.press(end + " Now" + ctrl_r + "fo" + escape)
  expect desk.notes_after(["", ctrl_z]) == ["Use [foam]. Now", "Use [foam]."]
}

test "undo doesn't go back past an overruled answer, in the finished review or after it" {
  var desk = desk_with("Use [foam].", (80, 9))
  desk.press(end + " Now" + ctrl_r + "fom" + enter + ctrl_t + enter)
  expect desk.status_after(ctrl_z) == "1 right, 0 missed"
  desk.press(escape)
  expect desk.notes_after([ctrl_z]) == ["Use [foam:y]. Now"]
}

test "each change of other answers is one step of undo, apart from the typing around it" {
  var desk = desk_with("[a:yn]")
  desk.press(
    right + "x" + backspace + ctrl_e + "b" + enter + "c" + enter + up + up + delete + ctrl_e + "y"
  )
  expect desk.notes_after([ctrl_z, ctrl_z, ctrl_z, ctrl_z, ctrl_y])
    == ["[a|c:yn]", "[a|b|c:yn]", "[a|b:yn]", "[a:yn]", "[a|b:yn]"]
}

test "while the other answers are open, Ctrl-Z only takes back what was changed there" {
  var desk = desk_with("")
  desk.press("a" + ctrl_k + ctrl_e + "b" + enter + "c" + enter + ctrl_z)
  expect desk.notes() == "[a|b]"
  expect desk.press(ctrl_z.repeat(3)).text().contains("other answers for a")
    and desk.notes() == "[a]"
}

test "grouping is a step of undo apart from the typing around it, and leaves the cursor" {
  var desk = desk_with("[a]")
  expect desk.notes_after([right + "x" + ctrl_g + "y", ctrl_z, ctrl_z]) == [`{xya}`, `{xa}`, "[xa]"]
}

// The keys of something that's done while writing. Each # stands for a letter that's new.
table Stroke     | keys: Str {
  letter         | "#"
  space          | " "
  line_break     | enter
  short_paste    | pasted("#")
  long_paste     | pasted("#\n#")
  backspace      | backspace
  left           | left
  select_left    | shift_left
  cut            | shift_left + ctrl_x
  paste          | ctrl_v
  delete         | delete
  select_all     | ctrl_a
  mark           | ctrl_k
  unmark         | ctrl_u
  group          | ctrl_g
  look_at_review | ctrl_r + ctrl_r
  undo           | ctrl_z
  redo           | ctrl_y
}

fn Desk.letters(self) -> Set<Char> {
  Set.of(@notes().chars.filter(char => unicode.is_letter(char)))
}

test "undo can bring back whatever has been deleted" (strokes: List<Stroke>) {
  var desk = desk_with("[z] a[bc|d:y]e"), deleted = Set<Char>()
  desk.press(end)
  for number, stroke in strokes {
    before = desk.letters()
    letter = Char.of(u32(0x4e00 + number)) else panic("it's a letter")
    desk.press(stroke.keys.replace("#", "{letter}"))
    deleted = if stroke is :undo {
      deleted.difference(desk.letters())
    } else {
      deleted.union(before.difference(desk.letters()))
    }
  }

  for _ in strokes {
    desk.press(ctrl_z)
    deleted = deleted.difference(desk.letters())
  }

  expect deleted.is_empty()
}

// The model has the first ten strokes, which type, paste, move, cut and press Backspace.
test "the steps of undo follow a slow model" (choices: List<u8>) {
  // A generated list may have thousands of strokes, and the screen is drawn after each.
  set_time_limit(5m)

  var desk = desk_with("a[bc:y]\n[]d[e]"), pages = List<Text>(), last = Stroke.left
  desk.press(ctrl_end)
  for choice in choices {
    stroke = Stroke.all[Int(choice) % 10]
    (before, revision) = (desk.notes(), desk.state.editor.revision)
    desk.press(stroke.keys.replace("#", "x"))
    is_in_run = (stroke is :letter and last is :letter | :space | :line_break)
      or (stroke is :backspace and last is :backspace)
    is_edit = desk.state.editor.revision != revision
    if is_edit and not is_in_run { pages.push(before) }

    // A Backspace that only steps over a bracket neither begins a run nor ends one.
    last = if is_edit or is_in_run { stroke } else { :left }
  }

  for earlier in reverse pages { expect desk.notes_after([ctrl_z]) == [earlier] }
}
