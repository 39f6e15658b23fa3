// Types into the built program, PROGRAM, on a terminal of its own, and checks what it draws.
import exec
import io
import net
import settings
import tasks
import extra/tui

// Plays the program's output on `screen`, which is a terminal emulator, until that shows `text`.
fn wait_for(terminal: net.Conn, edit screen: tui.Pane, text: Str) {
  while not screen.frame(0).text().contains(text) {
    output = tasks.limit_waits(30s, () => terminal.next()) catch _ { none }
    _ = screen.push(output else panic("it didn't show {text}, but {screen.frame(0).text()}"))
  }
}

// Opens notes.json, and for each step types its keys and waits for its text. Then it quits.
fn play(steps: [(Str, Str)]) {
  program = settings.program("PROGRAM") else panic("PROGRAM isn't set")
  options = exec.Start {
    input: :terminal,
    output: :terminal,
    rows: 24,
    columns: 80,
    input_permit: exec.any_input(),
  }

  :started(child) = exec.start("{program} notes.json", options) else panic("it didn't start")
  terminal = Exec.stream(child, :input) else panic("it has no terminal")
  var screen = tui.Pane.new(80, 24, 0)
  wait_for(terminal, edit screen, "notes.json")
  for (keys, text) in steps {
    terminal.add(keys.bytes)
    wait_for(terminal, edit screen, text)
  }

  terminal.add("\x11".bytes)

  // Read to the end, since it can't end while the terminal's buffer is full.
  while tasks.limit_waits(30s, () => terminal.next()) is not none {}
  if not exec.wait_for_end(child) is :exited(0) { panic("it didn't end cleanly") }
}

// A megabyte of notes with 10,000 phrases, all of them due.
fn large_notes() -> Text {
  pieces = List.filled_by(10_000, number => {
    before = "\\nSection {number} of the handbook goes on at some length about the equipment in "
    `{"text":"` + before + `"},{"phrase":{"text":"` + "storeroom R{number}." + `"}}`
  })

  `{"notes":[` + pieces.join(",") + "]}"
}

fn main() {
  play([
    ("Foam smothers oil fires, so use foam\x0b", "use [foam]"),
    ("\x12", "░░░ smothers oil fires, so use ________"),
    ("\x0e\x0e", "clue: fo…"),
    ("foam\r", "Right. Back in 3 days."),
    ("\r", "esc write"),
    ("\x01\rx\x1a\x12", "so use [foam]"),
  ])
  play([("", "shaky ┃ Foam smothers"), ("\x12", "Nothing is due")])

  io.save("notes.json", large_notes())
  play([
    ("\x1b[1;5F The end", "[storeroom R9999.] The end"),
    ("\x12", "Section 0 of"),
    ("\x1b[Z?\r", "weak ┃ in storeroom R9999."),
  ])
  play([
    ("\x17", "History ✗"),
    ("\x1b[1;5F" + "\x7f".repeat(28), "9,999 phrases"),
    ("\x1a", "[storeroom R9999.] The end"),
  ])

  // Grouped, they're all one list, so the first blank accepts 9,999 phrases' answers.
  play([
    ("\x01\x07", `{storeroom R9999.}`),
    ("\x1b[1;5H\x1b[B\x1b[F\x05the first room\r", "• the first room"),
    ("\x12", `{________}`),
    ("\x0e\x0e\x0e", "clue: sto…"),
    ("\x1b[200~storeroom R5000.\x1b[201~\r", "Section 5000 of"),
    ("\r", "Section 0 of"),
    ("R0\r", "^T typo  ^A accept"),
    ("\x01", "Press again if you meant: storeroom R0."),
    ("\x01", "Right. Back in 3 days."),
  ])
  play([("\x1b[B\x1b[F", "History ✓ · due in 3 days · also the first room | R0")])
}
