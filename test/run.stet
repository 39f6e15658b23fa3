// Types into the built program, PROGRAM, on a terminal of its own, and checks what it draws.
import exec
import io
import net
import settings
import tasks
import extra/tui
import ./keys {
  backspace, ctrl_a, ctrl_e, ctrl_end, ctrl_g, ctrl_home, ctrl_k, ctrl_n, ctrl_q, ctrl_r, ctrl_w,
  ctrl_z, down, end, enter, pasted, shift_tab,
}

// Plays the program's output on `screen`, which is a terminal emulator, until that shows `text`.
fn wait_for(terminal: net.Conn, edit screen: tui.Pane, text: Str) {
  while not screen.frame(0).text().contains(text) {
    output = tasks.limit_waits(30s, () => terminal.next()) catch _ { none }
    _ = screen.push(output else panic("it didn't show {text}, but {screen.frame(0).text()}"))
  }
}

// Opens notes.json, and for each step types its keys and waits for its text. Then it quits.
fn play(steps: [(Str, Str)]) {
  program = settings.program("PROGRAM") else panic("PROGRAM isn't set")
  options = exec.Start {
    input: :terminal,
    output: :terminal,
    rows: 24,
    columns: 80,
    input_permit: exec.any_input(),
  }

  :started(child) = exec.start("{program} notes.json", options) else panic("it didn't start")
  terminal = Exec.stream(child, :input) else panic("it has no terminal")
  var screen = tui.Pane.new(80, 24, 0)
  wait_for(terminal, edit screen, "notes.json")
  for (keys, text) in steps {
    terminal.add(keys.bytes)
    wait_for(terminal, edit screen, text)
  }

  terminal.add(ctrl_q.bytes)

  // Read to the end, since it can't end while the terminal's buffer is full.
  while tasks.limit_waits(30s, () => terminal.next()) is not none {}
  if not exec.wait_for_end(child) is :exited(0) { panic("it didn't end cleanly") }
}

// A megabyte of notes with 10,000 phrases, all of them due.
fn large_notes() -> Text {
  pieces = List.filled_by(10_000, number => {
    before = "\\nSection {number} of the handbook goes on at some length about the equipment in "
    `{"text":"` + before + `"},{"phrase":{"text":"` + "storeroom R{number}." + `"}}`
  })

  `{"notes":[` + pieces.join(",") + "]}"
}

fn main() {
  play([
    ("Foam smothers oil fires, so use foam" + ctrl_k, "use [foam]"),
    (ctrl_r, "░░░ smothers oil fires, so use ________"),
    (ctrl_n + ctrl_n, "clue: fo…"),
    ("foam" + enter, "Right. Back in 3 days."),
    (enter, "esc write"),
    (ctrl_a + enter + "x" + ctrl_z + ctrl_r, "so use [foam]"),
  ])
  play([("", "shaky ┃ Foam smothers"), (ctrl_r, "Nothing is due")])

  io.save("notes.json", large_notes())
  play([
    (ctrl_end + " The end", "[storeroom R9999.] The end"),
    (ctrl_r, "Section 0 of"),
    (shift_tab + "?" + enter, "weak ┃ in storeroom R9999."),
  ])
  play([
    (ctrl_w, "History ✗"),
    (ctrl_end + backspace.repeat(28), "9,999 phrases"),
    (ctrl_z, "[storeroom R9999.] The end"),
  ])

  // Grouped, they're all one list, so the first blank accepts 9,999 phrases' answers.
  play([
    (ctrl_a + ctrl_g, `{storeroom R9999.}`),
    (ctrl_home + down + end + ctrl_e + "the first room" + enter, "• the first room"),
    (ctrl_r, `{________}`),
    (ctrl_n + ctrl_n + ctrl_n, "clue: sto…"),
    (pasted("storeroom R5000.") + enter, "Section 5000 of"),
    (enter, "Section 0 of"),
    ("R0" + enter, "^T typo  ^A accept"),
    (ctrl_a, "Press again if you meant: storeroom R0."),
    (ctrl_a, "Right. Back in 3 days."),
  ])
  play([(down + end, "History ✓ · due in 3 days · also the first room | R0")])
}
