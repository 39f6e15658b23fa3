// Grouping phrases into a list, and answering one in any order.
import /src/helpers { written }
import /src/view { desk_with, fire }
import /test/keys {
  ctrl_a, ctrl_e, ctrl_g, ctrl_r, ctrl_shift_right, ctrl_t, ctrl_v, ctrl_x, ctrl_z, down, end,
  enter, escape, left, shift_right, shift_tab, tab,
}

test "Ctrl-G groups the phrases on the cursor's line, or ungroups them if they all are" {
  var desk = desk_with("[a]\nUse [foam|AFFF:yyy] or \{powder:yn}.\n[b]")
  expect desk.press(down + ctrl_g).text().contains(`Use {foam} or {powder}.`)
  expect desk.notes().lines() == ["[a]", `Use {foam|AFFF:yyy} or {powder:yn}.`, "[b]"]
  desk.press(ctrl_g)
  expect desk.notes().lines() == ["[a]", "Use [foam|AFFF:yyy] or [powder:yn].", "[b]"]
  expect desk.press(ctrl_z).text().contains(`Use {foam} or {powder}.`)
  expect desk.press(ctrl_z).text().contains(`Use [foam] or {powder}.`)
}

test "with a selection, Ctrl-G groups the phrases in it, and the selection stays" {
  var desk = desk_with("[a] [b]\n[c] [d]")
  desk.press(end + left + shift_right.repeat(3) + ctrl_g)
  expect desk.notes().lines() == [`[a] {b}`, `{c} [d]`]
  desk.press(ctrl_g)
  expect desk.notes() == "[a] [b]\n[c] [d]"
}

test "with no phrase to group, Ctrl-G says so and changes nothing" {
  (notes, keys) = each(("a\n[b]", ""), ("a [b]", ctrl_shift_right), ("", ""))
  var desk = desk_with(notes)
  expect desk.press(keys + ctrl_g).text().contains("There's no phrase here to group.")
  expect desk.notes() == notes and desk.state.editor.revision == 0
}

test "a phrase stays grouped when it's moved, copied, rewritten, given an answer or reviewed" {
  var desk = desk_with(`{a:y}`)
  desk.press(ctrl_a + ctrl_x + ctrl_v + ctrl_v)
  desk.rewrite("a", "b")
  desk.press(ctrl_e + "c" + enter + ctrl_r + "d" + enter + ctrl_t + escape)
  expect desk.notes() == `{a:y}{b|c:y}`
}

test "a list is answered in any order, and the blank that's typed in is asked until it's filled" {
  var desk = desk_with(fire, (80, 9))
  expect desk.press(ctrl_r + "ox").text().contains(`needs {ox______}, {________} and {________}.`)
  third = desk.press("ygen" + enter)
  expect third.text().contains(`needs {________}, {________} and oxygen.`)
  expect third.text().contains("✓ Right.") and third.cursor == (46, 1)
  expect desk.press(each(enter, tab, shift_tab)).cursor == (20, 1)
  expect desk.press("fuel" + enter).text().contains(`needs {________}, fuel and oxygen.`)
  expect desk.press(enter).cursor == (20, 1)
  expect desk.press("oxygen" + enter).text().contains("✗ Missed.")
  expect desk.press(enter).text().contains("2 right, 1 missed\n")
  expect desk.notes() == `Fire needs {heat:n}, {fuel:y} and {oxygen:y}.`
}

test "once a list is ungrouped, each blank takes only its own answers" {
  var desk = desk_with(fire)
  desk.press(ctrl_g + ctrl_r + "oxygen" + enter)
  expect desk.notes() == "Fire needs [heat:n], [fuel] and [oxygen]."
}

// Returns the phrases that have a result after this is typed in the first blank.
fn results_after(lines: [Str], typed: Str) -> Text {
  var desk = desk_with(lines.join("\n"))
  before = desk.state.editor.items
  desk.press(ctrl_r + typed + enter)
  written(desk.state.editor.items.filter(item => not before.has(item)))
}

test "lines with one grouped phrase each are a list, of those that are due" {
  lines = [`- {cleaning}`, `- {cooking:y}`, `- {chilling|cooling}`, `Wear {gloves} and {boots}.`]
  expect desk_with(lines.join("\n")).press(ctrl_r).text().contains("- cooking\n")
  expect results_after(lines, each("chilling", "cooling")) == `{chilling|cooling:y}`
  expect results_after(lines, each("cooking", "gloves")) == `{cleaning:n}`
  expect results_after(lines[..2] + [""] + lines[2..], "chilling") == `{cleaning:n}`
}

test "an answer goes to its own blank first, and then to the first in the page that accepts it" {
  var desk = desk_with(`{a|x} {b|x} {c} {d|x} [x]`)
  desk.press(ctrl_r + tab + "x" + enter)
  expect desk.notes() == `{a|x} {b|x:y} {c} {d|x} [x]`
  desk.press(enter + "x" + enter)
  expect desk.notes() == `{a|x:y} {b|x:y} {c} {d|x} [x]`
  desk.press(enter + "x" + enter + enter + "x" + enter)
  expect desk.notes() == `{a|x:y} {b|x:y} {c:n} {d|x:y} [x]`
}

// A blank of the slow model, with a letter for each answer.
type Slot { answers: List<Text>, list: Int, result: Bool? = none }

table Turn | keys: Str {
  a        | "a" + enter
  b        | "b" + enter
  c        | "c" + enter
  unknown  | "?" + enter
  typo     | ctrl_t
  accept   | ctrl_a
  undo     | ctrl_z
  go_on    | tab
}

test "a review of lists follows a slow model" (turns: List<Turn>) {
  var desk = desk_with([`{a} {b|c} {c}`, "[a]", `{b}`, `{c|a}`].join("\n"))
  var slots = [("a", 0), ("bc", 0), ("c", 0), ("a", 1), ("b", 2), ("ca", 2)].map(
    ((letters, list)) => Slot { answers: letters.char_list().map(char => "{char}"), list }
  )
  var mine = 0, shown: Size? = none, typed = "", missed: Slot? = none, pressed: Turn? = none
  desk.press(ctrl_r)
  for turn in turns {
    is_again = pressed == turn
    match turn {
      :a | :b | :c | :unknown => {
        if shown is not none { continue }
        typed = turn.keys[..1]
        tried = [mine, 0, 1, 2, 3, 4, 5].filter(
          at => slots[at].list == slots[mine].list and slots[at].result is none
        )
        taker = tried.first_where(at => slots[at].answers.has(typed))
        slots[taker else mine].result = taker is not none
        shown = taker else mine
      }
      :typo | :accept => if shown is some(at) and slots[at].result == false and typed != "?" {
        if is_again or not slots.any(slot => slot.list == slots[at].list and slot.result is none) {
          missed = slots[at]
          slots[at].result = true
          if turn is :accept { slots[at].answers.push(typed) }
        }
      }
      :undo => if missed.take() is some(slot) { slots[mine] = slot }
      :go_on => {
        first = if shown is none { mine + 1 } else { mine }
        order = List.filled_by(6, step => (first + step) % 6)
        mine = order.first_where(at => slots[at].result is none) else return
        (shown, missed) = (none, none)
      }
    }

    desk.press(turn.keys)
    pressed = turn
    phrases = desk.state.editor.items.filter(item => item is :phrase(_))
    for at, item in phrases {
      :phrase(phrase) = item else continue
      expect phrase.answers() == slots[at].answers
      expect phrase.results().map(result => result.is_correct)
        == [slots[at].result].filter_map(it => it)
    }
  }
}
