// What a review takes for the same answer, and so which rewrites keep a history.
import /src/view { desk_with, is_right }
import /test/keys { backspace, ctrl_r, end, enter, left }

test "a review tells a unit's m from its M, and minds no other capital" {
  expect is_right("[30 mA]", "30 ma") and not is_right("[30 mA]", "30 MA")
  expect not is_right("5 [MW]", "mW")
  expect is_right("[5 minutes]", "5 MINUTES")
  expect is_right("[230 V]", "230 v") and is_right("[CO]", "co")
}

test "correcting a unit's m or M starts it afresh, and changing it back restores its history" {
  var desk = desk_with("[1 mΩ:yyyy]")
  desk.wait(1)
  corrected = desk.rewrite("1 mΩ", "1 MΩ").text()
  expect corrected.contains("new ┃ [1 MΩ]") and corrected.contains("Not asked yet · due today")
  restored = desk.rewrite("1 MΩ", "1 mΩ").text()
  expect restored.contains("solid ┃ [1 mΩ]") and restored.contains("due in 29 days")
  expect desk.rewrite("1 mΩ", "1mohm").text().contains("solid ┃ [1mohm]")
}

test "a sign is right as it's typed, with or without a space beside a digit" {
  (notes, typed) = each(
    ("[30 mA]", "30mA"),
    ("[1 MΩ]", "1 Mohm"),
    ("[1 MΩ]", "1MOHM"),
    ("[≤ 8°C]", "<=8C"),
    ("[≤ 8°C]", "<= 8 c"),
    ("[≤ 8°C]", "≤ 8 °C"),
    ("[2×4]", "2 x 4"),
    ("[10 µm]", "10 um"),
    ("[±5%]", "+/-5 %"),
    ("[5′ 6\u{2033}]", "5'6\""),
    ("[12°30′]", "12 30'"),
    ("[°]", "°"),
  )
  expect is_right(notes, typed)
}

test "another sign is a miss, and so is leaving out a space between digits or between words" {
  (notes, typed) = each(
    ("[1 MΩ]", "1 mohm"),
    ("[≤ 8°C]", "8C"),
    ("[≤ 8°C]", "<8C"),
    ("[≤ 8°C]", "<=8F"),
    ("[12°30′]", "1230'"),
    ("[1½]", "11/2"),
    ("[10⁵]", "105"),
    ("[fire exit]", "fireexit"),
    ("[foam]", "°"),
  )
  expect not is_right(notes, typed)
}

test "a power or a fraction is right as it's typed, and not as other digits" {
  var desk = desk_with("[10⁵] [10⁵] [1½ hours] [1½ hours]")
  typed = ["105", "10^5", "11/2 hours", "1 1/2 hours"]
  desk.press(ctrl_r + typed.join(enter + enter) + enter)
  expect desk.notes() == "[10⁵:n] [10⁵:y] [1½ hours:n] [1½ hours:y]"
}

test "changing a power or a fraction to plain digits changes the answer" {
  (notes, digits) = each(("[10⁵:yyy]", "5"), ("[1½:yyy]", "1/2"))
  expect desk_with(notes).press(end + left + backspace + digits).text().contains("Not asked yet")
}

test "after a digit, a raised letter is a power, unless it ends an ordinal" {
  expect is_right("[2ⁿ]", "2^n") and not is_right("[2ⁿ]", "2n")
  expect is_right("[2ˣ]", "2^x") and is_right("[10⁻ⁿ]", "10^-n")
  expect is_right("[1ˢᵗ]", "1st") and is_right("[2ⁿᵈ]", "2nd")
}

test "rewriting a power that's a raised letter keeps its history only if it's still a power" {
  (now, shown) = each(("2n", "  new ┃ [2n]"), ("2^n", "solid ┃ [2^n]"))
  expect desk_with("[2ⁿ:yyy]").rewrite("2ⁿ", now).text().contains(shown)
}

// Some of these are the same answer, and others nearly so.
const near_answers: [Str; 12] = [
  "1 mΩ", "1 MΩ", " 1 mω ", "1mohm", "MW", "mW", "Mw", "max", "MAX", "°", " ° ", "°max",
]

test "a rewrite keeps the history exactly when a review would accept the new text" {
  (was, now) = (each(near_answers), each(near_answers))
  var desk = desk_with("[{was}:yyy]")
  desk.rewrite(was, now)
  expect desk.notes() == if is_right("[{was}]", now) { "[{now}:yyy]" } else { "[{now}]" }
}

test "a rewrite keeps the history exactly when a review would accept it as another answer" {
  (other, now) = (each(near_answers), each(near_answers))
  var desk = desk_with("[a|{other}:yyy]")
  desk.rewrite("a", now)
  expect desk.notes() == if is_right("[a|{other}]", now) { "[{now}|a:yyy]" } else { "[{now}]" }
}
