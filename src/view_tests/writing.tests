// Typing, moving the cursor and marking phrases, and what the screen shows meanwhile.
import /src/view { desk_with }
import /test/keys {
  alt_left, ctrl_a, ctrl_h, ctrl_home, ctrl_k, ctrl_r, ctrl_shift_left, ctrl_shift_right, ctrl_u,
  ctrl_v, ctrl_w, ctrl_x, ctrl_z, down, end, escape, home, page_down, page_up, pasted, right,
  shift_right, tab, up,
}

test "the margin names the weakest phrase on each row" {
  var desk =
    desk_with("Fire\nUse [foam:yyy] on [oil:yn], and never use water on it.\n[CO2]\n[a:y]\n[b:yyy]")
  expect desk.press(down + ctrl_shift_right + right).text().trim_end() == """
     fire.json             5 phrases · 1 due · 1 weak
          │ Fire
     weak ┃ Use [foam] on [oil], and never use water
          │ on it.
      new ┃ [CO2]
    shaky ┃ [a]
    solid ┃ [b]
     History ✓✓✓ · due in 14 days
     ^K mark  ^U unmark  ^E answers  ^G group  ^R revi
    """
}

test "the status row has a phrase's last twelve results" {
  var desk = desk_with("[foam:nn{"y".repeat(11)}]", (80, 9))
  expect desk.status_after("") == "History ✗✓✓✓✓✓✓✓✓✓✓✓ · due in 240 days"
}

test "the status row says how to begin new notes, and how to close a phrase that's open" {
  var desk = desk_with("", (80, 9))
  expect desk.status_after("")
    == "Type your notes. Shift and the arrows select a phrase, and Ctrl-K marks it."
  expect desk.status_after("Use " + ctrl_k) == "Type the phrase, and then Ctrl-K to close it."
}

test "the status row says why Ctrl-W, Ctrl-U or Ctrl-K did nothing, and how to undo an unmarking" {
  var desk = desk_with("Use [foam:y] here", (80, 9))
  expect desk.status_after(ctrl_w) == "No phrase is weak."
  expect desk.status_after(ctrl_u) == "There's no phrase here."
  expect desk.status_after(ctrl_a + ctrl_k) == "That already holds a phrase. Ctrl-U unmarks it."
  expect desk.status_after(ctrl_u) == "Unmarked. Ctrl-Z brings it back with its history."
  expect desk.notes_after(["", ctrl_z]) == ["Use foam here", "Use [foam:y] here"]
}

test "a row has 100 columns of text at most, however wide the window is" {
  rows =
    desk_with("word ".repeat(30), (160, 9)).press("").text().lines().map(row => row.count("word"))
  expect rows[1..4] == [20, 10, 0]
}

test "every key that's offered while writing fits in 80 columns" {
  expect desk_with("a", (80, 5)).press("").text().trim_end().lines()[3..] == [
    " ^X cut  ^V paste",
    " ^K mark  ^U unmark  ^E answers  ^G group  ^R review  ^W weak  ^Z undo  ^Q quit",
  ]
}

test "a phrase is typed, selected and marked" {
  var desk = desk_with("")
  frame = desk.press("Report it in 10 days" + ctrl_shift_left.repeat(2) + ctrl_k + ".")
  expect desk.notes() == "Report it in [10 days]." and frame.cursor == (31, 1)
}

test "moving a phrase and rewording its sentence keeps its history" {
  var desk = desk_with("[foam:ny] is best\n")
  desk.press(ctrl_shift_right + ctrl_x)
  desk.press(ctrl_shift_right.repeat(2) + "For oil," + down + "use " + ctrl_v)
  expect desk.notes() == "For oil,\nuse [foam:ny]"
}

test "changing an answer starts it afresh, and Ctrl-Z takes that back" {
  var desk = desk_with("[10:yyy] days")
  expect desk.press(right + "2").text().contains("Not asked yet · due today")
  expect desk.press(ctrl_z).text().contains("History ✓✓✓")
}

test "Esc drops a selection, Ctrl-H deletes, Alt-Left goes back a word and Tab types a tab" {
  var desk = desk_with("Use [foam:y] here", (80, 9))
  desk.press(ctrl_a + escape)
  expect desk.notes_after(["!", ctrl_h]) == ["Use [foam:y] here!", "Use [foam:y] here"]
  expect desk.press(alt_left + tab).text().contains("Use [foam]     here\n")
  expect desk.notes() == "Use [foam:y] \there"
}

test "pasted text can't send codes to the terminal" {
  var desk = desk_with("")
  expect desk.press(pasted("a\x07\tb\r\nc")).text().contains("│ a?    b\n      │ c\n")
}

test "Up and Down keep their column across a short row" {
  var desk = desk_with("abcdef\nab\nabcdef")
  desk.press(end + down + down + "1" + up + up + up + "2")
  expect desk.notes() == "2abcdef\nab\nabcdef1"
}

test "after a move along the row, Up and Down aim for the new column" {
  var desk = desk_with("abcd\nefgh\nijkl")
  desk.press(right + down + right + down + "1" + home + "2" + ctrl_home + "3")
  expect desk.notes() == "3abcd\nefgh\n2ij1kl"
}

test "after a paste, Down aims for the cursor's new column" {
  var desk = desk_with("a\nb\ncdefgh")
  desk.press(down + pasted("123") + down + "|")
  expect desk.notes() == "a\n123b\ncde|fgh"
}

test "however the cursor came to a column, Down goes straight down from it" {
  var desk = desk_with("a\nbc de [f]" + ("\n" + "g".repeat(30)).repeat(2))
  ways = [
    "x",
    pasted("xy"),
    right,
    end,
    ctrl_shift_right + ctrl_x + ctrl_v,
    ctrl_k,
    ctrl_r + ctrl_r,
  ]
  (column, row) = desk.press(down + each(ways) + each(ways)).cursor else panic("there's a cursor")
  expect desk.press(down).cursor == (column, row + 1)
}

test "Page Down and Page Up move by one row less than the page has" {
  var desk = desk_with(List.filled_by(40, number => "row {number + 1}").join("\n"), (80, 12))
  expect desk.press(page_down + "x").text().contains("│ xrow 9\n")
  expect desk.press(page_down + page_up + "y").text().contains("│ xyrow 9\n")
}

test "the view stays where it is while the cursor moves within it" {
  var desk = desk_with(List.filled_by(40, number => "row {number}").join("\n"), (50, 15))
  before = desk.press(down.repeat(20)).text()
  expect desk.press(up).text() == before
}

test "Ctrl-A selects everything, wherever the cursor is" {
  var desk = desk_with("a [b:y]\nc")
  desk.press(down + ctrl_a + ctrl_x + "1" + ctrl_v)
  expect desk.notes() == "1a [b:y]\nc"
}

test "what's highlighted is what would be cut" {
  var desk = desk_with("a [b:y] c")
  desk.press(right + shift_right.repeat(2))
  row = desk.rows(50, 9)[1]
  expect row.filter(glyph => glyph.style.reverse).map(glyph => glyph.text).join("") == " [b]"
}

test "Ctrl-W goes round the weak phrases, however far away" {
  var desk = desk_with("a [one:n]" + "\n".repeat(50) + "[ok:y] [two:n]")
  expect desk.press(ctrl_w + ctrl_w).text().contains("[two]")
  expect desk.press(ctrl_w).text().contains("[one]")
}
