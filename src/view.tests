// A Desk runs the view with no terminal. The tests in view_tests/ use it, a subject to a file.
import unicode
import extra/tui { Frame }
import ./editor { Editor }
import ./helpers { page_of, today, written }
import /test/keys {
  backspace, ctrl_a, ctrl_e, ctrl_g, ctrl_k, ctrl_n, ctrl_r, ctrl_shift_right, ctrl_t, ctrl_u,
  ctrl_v, ctrl_w, ctrl_x, ctrl_y, ctrl_z, delete, down, end, enter, escape, left, page_down, right,
  shift_up, tab, up,
}

pub const officer = "Environmental Health Officer"
pub const fire = `Fire needs {heat}, {fuel} and {oxygen}.`
pub const hint_text = "type the answer, or ? if you don't know it"

pub type Desk { pub state: App, session: ui.Session, date: Date = today }

pub fn desk_with(notes: Str, size: (Int, Int) = (50, 9)) -> Desk {
  Desk {
    state: App { name: "fire.json", editor: Editor.new(page_of(notes)) },
    session: ui.Session.new(size),
  }
}

pub fn Desk.press(edit self, keys: Str) -> ignorable Frame {
  @session.send_keys(keys)
  @session.render((edit provider) => with ui.View = edit provider { show(edit @state, @date) })
}

// Presses the keys, and returns the status row.
pub fn Desk.status_after(edit self, keys: Str) -> Text {
  frame = @press(keys)
  "{frame.text().split('\n').list()[frame.rows - 2].trim()}"
}

pub fn Desk.notes(self) -> Text { written(@state.editor.items) }

// Returns the notes after each of these keys.
pub fn Desk.notes_after(edit self, keys: [Str]) -> List<Text> {
  keys.map(key => {
    @press(key)
    @notes()
  })
}

pub fn Desk.wait(edit self, days: Int) { @date = @date.plus_days(days) else panic("it's a date") }

// Replaces the text of the phrase that ends the notes, a key at a time.
pub fn Desk.rewrite(edit self, was: Str, now: Str) -> ignorable Frame {
  @press(end + left + backspace.repeat(unicode.grapheme_count(was)) + now)
}

// Returns the rows that a window of this size would show, with their styles.
pub fn Desk.rows(edit self, columns: Size, rows: Size) -> List<Row> {
  screen_rows(edit @state, Area { columns, rows }, @date)
}

pub fn Desk.is_finished(self) -> Bool {
  @state.quiz is some(current) and current.review.stage is :finished
}

// Reviews notes that have one phrase, and returns whether what's typed is right.
pub fn is_right(notes: Str, typed: Str) -> Bool {
  var desk = desk_with(notes)
  desk.press(ctrl_r + typed + enter)
  expect desk.notes().contains(":y]") != desk.notes().contains(":n]")
  desk.notes().contains(":y]")
}

const any_keys: [Str; 29] = [
  ctrl_n,
  ctrl_g,
  ctrl_t,
  ctrl_e,
  delete,
  up,
  down,
  right,
  left,
  end,
  page_down,
  ctrl_shift_right,
  shift_up,
  ctrl_k,
  ctrl_w,
  ctrl_x,
  ctrl_v,
  ctrl_z,
  ctrl_y,
  ctrl_u,
  ctrl_a,
  ctrl_r,
  escape,
  enter,
  tab,
  backspace,
  "a",
  "火",
  "\u{301}",
]

test "no keys or changes of size make it panic" (steps: List<(u8, u8?)>) {
  var desk = desk_with("Use [foam:n] on [oil fires] at\nonce. [é] \{火|b} \{a}")
  for (choice, resize) in steps {
    if resize is some(size) { desk.session.resize((Int(size % 32), Int(size / 32))) }
    desk.press(any_keys[Int(choice) % any_keys.size])
  }
}
