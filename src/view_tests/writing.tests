// Typing, moving the cursor and marking phrases, and what the screen shows meanwhile.
import /src/view { desk_with }
import /test/keys {
  ctrl_a, ctrl_home, ctrl_k, ctrl_r, ctrl_shift_left, ctrl_shift_right, ctrl_v, ctrl_w, ctrl_x,
  ctrl_z, down, end, home, pasted, right, shift_right, up,
}

test "the margin names the weakest phrase on each row" {
  var desk =
    desk_with("Fire\nUse [foam:yyy] on [oil:yn], and never use water on it.\n[CO2]\n[a:y]\n[b:yyy]")
  expect desk.press(down + ctrl_shift_right + right).text().trim_end() == """
     fire.json             5 phrases · 1 due · 1 weak
          │ Fire
     weak ┃ Use [foam] on [oil], and never use water
          │ on it.
      new ┃ [CO2]
    shaky ┃ [a]
    solid ┃ [b]
     History ✓✓✓ · due in 14 days
     ^K mark  ^U unmark  ^E answers  ^G group  ^R revi
    """
}

test "every key that's offered while writing fits in 80 columns" {
  expect desk_with("a", (80, 5)).press("").text().trim_end().lines()[3..] == [
    " ^X cut  ^V paste",
    " ^K mark  ^U unmark  ^E answers  ^G group  ^R review  ^W weak  ^Z undo  ^Q quit",
  ]
}

test "a phrase is typed, selected and marked" {
  var desk = desk_with("")
  frame = desk.press("Report it in 10 days" + ctrl_shift_left.repeat(2) + ctrl_k + ".")
  expect desk.notes() == "Report it in [10 days]." and frame.cursor == (31, 1)
}

test "moving a phrase and rewording its sentence keeps its history" {
  var desk = desk_with("[foam:ny] is best\n")
  desk.press(ctrl_shift_right + ctrl_x)
  desk.press(ctrl_shift_right.repeat(2) + "For oil," + down + "use " + ctrl_v)
  expect desk.notes() == "For oil,\nuse [foam:ny]"
}

test "changing an answer starts it afresh, and Ctrl-Z takes that back" {
  var desk = desk_with("[10:yyy] days")
  expect desk.press(right + "2").text().contains("Not asked yet · due today")
  expect desk.press(ctrl_z).text().contains("History ✓✓✓")
}

test "pasted text can't send codes to the terminal" {
  var desk = desk_with("")
  expect desk.press(pasted("a\x07\tb\r\nc")).text().contains("│ a?    b\n      │ c\n")
}

test "Up and Down keep their column across a short row" {
  var desk = desk_with("abcdef\nab\nabcdef")
  desk.press(end + down + down + "1" + up + up + up + "2")
  expect desk.notes() == "2abcdef\nab\nabcdef1"
}

test "after a move along the row, Up and Down aim for the new column" {
  var desk = desk_with("abcd\nefgh\nijkl")
  desk.press(right + down + right + down + "1" + home + "2" + ctrl_home + "3")
  expect desk.notes() == "3abcd\nefgh\n2ij1kl"
}

test "after a paste, Down aims for the cursor's new column" {
  var desk = desk_with("a\nb\ncdefgh")
  desk.press(down + pasted("123") + down + "|")
  expect desk.notes() == "a\n123b\ncde|fgh"
}

test "however the cursor came to a column, Down goes straight down from it" {
  var desk = desk_with("a\nbc de [f]" + ("\n" + "g".repeat(30)).repeat(2))
  ways = [
    "x",
    pasted("xy"),
    right,
    end,
    ctrl_shift_right + ctrl_x + ctrl_v,
    ctrl_k,
    ctrl_r + ctrl_r,
  ]
  (column, row) = desk.press(down + each(ways) + each(ways)).cursor else panic("there's a cursor")
  expect desk.press(down).cursor == (column, row + 1)
}

test "the view stays where it is while the cursor moves within it" {
  var desk = desk_with(List.filled_by(40, number => "row {number}").join("\n"), (50, 15))
  before = desk.press(down.repeat(20)).text()
  expect desk.press(up).text() == before
}

test "Ctrl-A selects everything, wherever the cursor is" {
  var desk = desk_with("a [b:y]\nc")
  desk.press(down + ctrl_a + ctrl_x + "1" + ctrl_v)
  expect desk.notes() == "1a [b:y]\nc"
}

test "what's highlighted is what would be cut" {
  var desk = desk_with("a [b:y] c")
  desk.press(right + shift_right.repeat(2))
  row = desk.rows(50, 9)[1]
  expect row.filter(glyph => glyph.style.reverse).map(glyph => glyph.text).join("") == " [b]"
}

test "Ctrl-W goes round the weak phrases, however far away" {
  var desk = desk_with("a [one:n]" + "\n".repeat(50) + "[ok:y] [two:n]")
  expect desk.press(ctrl_w + ctrl_w).text().contains("[two]")
  expect desk.press(ctrl_w).text().contains("[one]")
}
