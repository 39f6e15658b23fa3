// These tests run the real main on a simulated machine, where waiting takes no time.
import tasks
import time
import extra/tui
import server/scenarios {
  CommandResult, HostProcess, becomes_true, main_host, read_file, remove_file, run_command,
  start_command, write_file,
}
import ./helpers { page_of, written }
import /test/keys {
  backspace, ctrl_a, ctrl_c, ctrl_e, ctrl_g, ctrl_k, ctrl_o, ctrl_q, ctrl_r, ctrl_s, ctrl_t, ctrl_u,
  ctrl_v, ctrl_x, ctrl_y, ctrl_z, delete, end, enter, pasted, tab, up,
}

const leave_full_screen = "\x1b[?1049l"

fn with_program(time_zone: Str = "UTC", scene: fn()) {
  settings = ["TZ={time_zone}"]
  scenarios.run(main, autostart: false, settings, files: [("list.txt", "shopping list")], scene)
}

fn screen(program: HostProcess) -> Text {
  var pane = tui.Pane.new(80, 24, 0)
  _ = pane.push(program.terminal_output().bytes)
  pane.frame(0).text()
}

// Types the keys, and waits for the screen to show the text.
fn press(program: HostProcess, keys: Str, expected: Str) {
  program.type_text(keys)
  expect becomes_true(2s, () => screen(program).contains(expected))
}

fn open_notes() -> HostProcess {
  program = start_command("notes.json", has_terminal: true)
  press(program, "", "notes.json")
  program
}

fn put_on_disk(notes: Str) { write_file("notes.json", saved.encode(page_of(notes), [])) }

fn notes_on_disk() -> Notes { saved.decode(read_file("notes.json") else "") }

fn on_disk() -> Text { written(notes_on_disk().items) }

// Every way to end the program that lets it save.
table Exit  | code: Int {
  ctrl_q    | 0
  ctrl_c    | 130
  terminate | 143
  hang_up   | 129
}

fn Exit.use_on(self, program: HostProcess) {
  match self {
    :ctrl_q => program.type_text(ctrl_q)
    :ctrl_c => program.type_text(ctrl_c)
    :terminate => program.signal(:term)
    :hang_up => program.signal(:hup)
  }
}

test "notes are saved at Ctrl-Q, and can be printed" with scenarios {
  with_program(() => {
    program = open_notes()
    program.type_text("Use foam" + ctrl_k + "." + ctrl_q)
    expect program.wait_for_exit(1s) == 0 and on_disk() == "Use [foam]."
    expect program.terminal_output().contains(leave_full_screen)
    expect run_command("notes.json --print") == CommandResult { stdout: "Use foam.\n" }
  })
}

test "notes are saved after Ctrl-C or a signal" with scenarios {
  with_program(() => {
    first = open_notes()
    first.type_text("one" + ctrl_c)
    expect first.wait_for_exit(1s) == 130 and on_disk() == "one"

    second = open_notes()
    press(second, "two ", "two one")
    exit = each(Exit.terminate, :hang_up)
    exit.use_on(second)
    expect second.wait_for_exit(1s) == exit.code
    expect on_disk() == "two one" and second.terminal_output().contains(leave_full_screen)
  })
}

// The keys of each kind of change to "a [b]", and the notes and the clipboard that they leave.
// Those `before` are saved first, so that the change is the only thing left to save.
table Change  | before: Str                   | keys: Str      | notes: Str  | clipboard: Str {
  typing      | ""                            | "x"            | "xa [b]"    | ""
  deleting    | ""                            | delete         | " [b]"      | ""
  rewriting   | end + backspace               | "x"            | "a [bx]"    | ""
  marking     | ""                            | ctrl_k         | "[a] [b]"   | ""
  unmarking   | end                           | ctrl_u         | "a b"       | ""
  copying     | ctrl_a                        | ctrl_c         | "a [b]"     | "a [b]"
  cutting     | ctrl_a                        | ctrl_x         | ""          | "a [b]"
  pasting     | ctrl_a + ctrl_x               | ctrl_v         | "a [b]"     | "a [b]"
  undoing     | "x"                           | ctrl_z         | "a [b]"     | ""
  redoing     | "x" + ctrl_z                  | ctrl_y         | "xa [b]"    | ""
  adding      | end + ctrl_e                  | "c" + enter    | "a [b|c]"   | ""
  removing    | end + ctrl_e + "c" + enter    | up + backspace | "a [b]"     | ""
  grouping    | ""                            | ctrl_g         | `a {b}`     | ""
  overruling  | ctrl_r + "c" + enter          | ctrl_t         | "a [b:y]"   | ""
  accepting   | ctrl_r + "c" + enter          | ctrl_a         | "a [b|c:y]" | ""
  taking_back | ctrl_r + "c" + enter + ctrl_a | ctrl_z         | "a [b:n]"   | ""
  answering   | ctrl_r                        | "b" + enter    | "a [b:y]"   | ""
  missing     | ctrl_r                        | "?" + enter    | "a [b:n]"   | ""
}

test "each kind of change is saved at Ctrl-Q, at Ctrl-S, or within a second" with scenarios {
  (change, last_key) = (each(Change.all), each(ctrl_q, ctrl_s, ""))
  with_program(() => {
    put_on_disk("a [b]")
    program = open_notes()
    program.type_text(change.before)
    _ = tasks.sleep(1s)
    program.type_text(change.keys + last_key)
    _ = tasks.sleep(if last_key.is_empty() { 1s } else { 100ms })
    scenarios.power_loss()
    expect on_disk() == change.notes and written(notes_on_disk().clipboard) == change.clipboard
  })
}

test "the file keeps more results than the status row shows, and a tab as a tab" with scenarios {
  with_program(() => {
    foam = "[foam:nn{"y".repeat(11)}]"
    put_on_disk(foam)
    program = open_notes()
    program.type_text(tab + ctrl_q)
    expect program.wait_for_exit(1s) == 0 and on_disk() == "\t{foam}"
  })
}

test "typing without a pause doesn't put saving off" with scenarios {
  with_program(() => {
    program = open_notes()
    for _ in 0..30 {
      program.type_text("a")
      _ = tasks.sleep(100ms)
    }

    expect on_disk().size >= 20
  })
}

test "quitting while a blank is open keeps the results so far" with scenarios {
  exit = each(Exit.ctrl_q, :ctrl_c)
  with_program(() => {
    put_on_disk("[foam] [sand]")
    program = open_notes()
    program.type_text(ctrl_r + "foam" + enter + enter + "sa")
    exit.use_on(program)
    expect program.wait_for_exit(1s) == exit.code and on_disk() == "[foam:y] [sand]"
  })
}

test "keys that come too late for a review change nothing, and it can be saved and quit"
    with scenarios {
  exit = each(Exit.ctrl_q, :ctrl_c)
  with_program(() => {
    put_on_disk("Fire needs [heat].")
    program = open_notes()
    late_keys = ctrl_a + enter + ctrl_t + ctrl_z + backspace + "x" + pasted("more")
    program.type_text(ctrl_r + "warmth" + enter + enter + late_keys + ctrl_s)
    _ = tasks.sleep(100ms)
    expect on_disk() == "Fire needs [heat:n]."
    expect screen(program).contains("0 right, 1 missed") and screen(program).contains("esc write")
    exit.use_on(program)
    expect program.wait_for_exit(1s) == exit.code and on_disk() == "Fire needs [heat:n]."
  })
}

test "Ctrl-Z after an answer doesn't stop the program before it has saved" with scenarios {
  with_program(() => {
    put_on_disk("[foam] [sand]")
    program = open_notes()
    program.type_text(ctrl_r + "wood" + enter + ctrl_z)
    _ = tasks.sleep(1s)
    expect not program.terminal_output().contains(leave_full_screen)
    expect on_disk() == "[foam:n] [sand]"
  })
}

test "no key but those that quit leaves the screen, or holds up a save" with scenarios {
  // These stay at the result, go on to the next blank, finish the review, go back to writing, and
  // open other answers.
  before = each("", enter, enter + "?" + enter + enter, enter + ctrl_r, enter + ctrl_r + ctrl_e)
  key = "{Char(u8(each(0..32)))}"
  if key == ctrl_q or key == ctrl_c { return }
  with_program(() => {
    put_on_disk("[foam] [sand]")
    program = open_notes()
    program.type_text(ctrl_r + "wood" + enter + before + key)
    _ = tasks.sleep(1s)
    expect not program.terminal_output().contains(leave_full_screen)
    expect on_disk().starts_with(match key[..] {
      keys.ctrl_t if before == "" => "[foam:y]"
      keys.ctrl_a if before == "" => "[foam|wood:y]"
      keys.ctrl_g if before == enter + ctrl_r => `{foam:n}`
      else => "[foam:n]"
    })
  })
}

test "a sitting that changes nothing doesn't write the file" with scenarios {
  with_program(() => {
    write_file("notes.json", `{ "notes": [] }`)
    program = open_notes()
    program.type_text(backspace + ctrl_z + ctrl_s + ctrl_q)
    expect program.wait_for_exit(1s) == 0 and read_file("notes.json") == `{ "notes": [] }`
  })
}

test "a phrase that was cut before a crash can still be pasted" with scenarios {
  with_program(() => {
    first = open_notes()
    press(first, "foam" + ctrl_k + ctrl_a + ctrl_x + "gone", "gone")
    _ = tasks.sleep(1s)
    first.signal(:kill)
    press(open_notes(), ctrl_v, "[foam]gone")
  })
}

test "two copies at once don't overwrite each other unless they're told to" with scenarios {
  with_program(() => {
    (first, second) = (open_notes(), open_notes())
    first.type_text("one")
    second.type_text("two")
    _ = tasks.sleep(2s)
    (loser, lost) = if on_disk() == "one" { (second, "two") } else { (first, "one") }
    expect screen(loser).contains("another program changed the file")

    loser.type_text(ctrl_o + ctrl_q)
    expect loser.wait_for_exit(1s) == 0 and on_disk() == lost
  })
}

test "on a full disk, Ctrl-Q warns first and then prints the notes" with scenarios {
  with_program(() => {
    program = open_notes()
    main_host().edit_disk(disk => disk.free_bytes = 0)
    press(program, "foam", "Not saved")
    press(program, ctrl_q, "Ctrl-Q again")
    press(program, ctrl_q, `{"text":"foam"}`)
    expect program.wait_for_exit(1s) == 1
  })
}

test "a save that failed is tried again, and the next failure is warned of too" with scenarios {
  with_program(() => {
    program = open_notes()
    for word in ["foam", "sand"] {
      main_host().edit_disk(disk => disk.free_bytes = 0)
      press(program, word, "Not saved")
      press(program, ctrl_q, "Ctrl-Q again")
      main_host().edit_disk(disk => disk.free_bytes = 1_000_000)
      press(program, "", "^K mark")
      expect on_disk().ends_with(word) and program.exit_code() is none
    }
  })
}

test "only Ctrl-O overwrites what another program has written" with scenarios {
  with_program(() => {
    program = open_notes()
    write_file("notes.json", "shopping list")
    program.type_text(ctrl_o + "foam" + ctrl_o)
    press(program, ctrl_s, "another program changed the file")
    press(program, each(ctrl_q + ctrl_q, ctrl_c), `{"text":"foam"}`)
    expect program.wait_for_exit(1s) == 1 and read_file("notes.json") == "shopping list"
  })
}

test "Ctrl-O overwrites nothing while the warning is about something else" with scenarios {
  with_program(() => {
    program = open_notes()
    main_host().edit_disk(disk => disk.free_bytes = 0)
    press(program, "foam", "Not saved")
    main_host().edit_disk(disk => disk.free_bytes = 1_000_000)
    write_file("notes.json", "shopping list")
    program.type_text(ctrl_o)
    _ = tasks.sleep(1s)
    expect read_file("notes.json") == "shopping list"
    expect screen(program).contains("^O overwrites it")
  })
}

test "Ctrl-S writes the notes again if their file has gone" with scenarios {
  with_program(() => {
    program = open_notes()
    program.type_text("foam")
    _ = tasks.sleep(1s)
    remove_file("notes.json")
    program.type_text(ctrl_s + ctrl_q)
    expect program.wait_for_exit(1s) == 0 and on_disk() == "foam"
  })
}

// What another program may leave in the file's place.
const replacements: [Str?; 4] = [none, "", "shopping list", `{"notes":[{"text":"older"}]}`]

test "after Ctrl-S the file has the notes, or it's left alone and there's a warning"
    with scenarios {
  (keys, notes) = each(("", "[a]"), ("x", "x[a]"), (ctrl_r + "a" + enter, "[a:y]"))
  (pause, replacement) = (each(100ms, 1s), each(replacements))
  with_program(() => {
    put_on_disk("[a]")
    program = open_notes()
    program.type_text(keys)
    _ = tasks.sleep(pause)
    if replacement is some(other) {
      write_file("notes.json", other)
    } else {
      remove_file("notes.json")
    }

    program.type_text(ctrl_s)
    _ = tasks.sleep(100ms)
    expect screen(program).contains("another program changed") == (replacement is not none)
    expect if replacement is none {
      on_disk() == notes
    } else {
      read_file("notes.json") == replacement
    }
  })
}

test "a file that can't be read isn't taken for a new one" with scenarios {
  with_program(() => {
    put_on_disk("foam")
    main_host().edit_disk(disk => disk.denied.push("notes.json"))
    result = run_command("notes.json --print")
    expect result.exit_code == 1 and result.stderr.contains("can't read the notes")
  })
}

test "a file that's missing isn't printed as if it had no notes" with scenarios {
  with_program(() => {
    result = run_command("typo.json --print")
    expect result.exit_code == 1
      and result.stdout.is_empty()
      and result.stderr.contains("typo.json")
  })
}

test "printing succeeds exactly when the file holds notes" with scenarios {
  (name, printed) = each(
    ("notes.json", some("foam\n")),
    ("empty.json", some("\n")),
    ("list.txt", none),
    ("folder", none),
    ("folder/missing.json", none),
    ("missing/notes.json", none),
    ("notes.json/notes.json", none),
  )
  with_program(() => {
    put_on_disk("[foam]")
    for empty in ["empty.json", "folder/empty.json"] { write_file(empty, "") }
    result = run_command("{name} --print")
    expect (result.exit_code, result.stdout) == (Int(printed is none), "{printed else ""}")
  })
}

test "printed notes can't send codes to the terminal" with scenarios {
  with_program(() => {
    write_file("notes.json", `{"notes":[{"text":"a\u001b[2Jb"}]}`)
    expect run_command("notes.json --print", has_terminal: true).stdout.trim_end() == "a?[2Jb"
  })
}

test "a terminal is only sent what's safe to print, and a pipe gets the exact text" with scenarios {
  var text = ""
  for code in 0..0x2100 {
    text.push_char(Char.of(u32(code)) else panic("it's a character"))
  }

  with_program(() => {
    write_file("notes.json", saved.encode(page.items_of(text), []))
    shown = run_command("notes.json --print", has_terminal: true).stdout
    expect shown.lines().size == 2 and shown.contains("0123456789")
    expect shown.lines().all(line => not line.chars.any(char => char.is_unsafe_to_print()))
    expect run_command("notes.json --print").stdout == text + "\n"
  })
}

test "a file that isn't notes is left alone" with scenarios {
  with_program(() => {
    result = run_command("list.txt")
    expect result.exit_code == 1 and result.stderr.contains("isn't a file of quizback notes")
    expect read_file("list.txt") == "shopping list"
  })
}

test "with no terminal, the program says so and exits with 1" with scenarios {
  with_program(() => {
    result = run_command("notes.json")
    expect result.exit_code == 1 and result.stderr.contains("can't use the terminal")
  })
}

test "results outlast the program, and a miss comes back first" with scenarios {
  with_program(() => {
    first = open_notes()
    press(first, "foam" + ctrl_k + " sand" + ctrl_k + ctrl_r, "________ ________")
    press(first, "foam" + enter + enter + "water" + enter, "Back tomorrow")
    first.type_text(ctrl_q)
    expect first.wait_for_exit(1s) == 0 and on_disk() == "[foam:y] [sand:n]"

    second = open_notes()
    press(second, ctrl_r, "Nothing is due")
    _ = tasks.sleep(24h)
    press(second, "", "1 due")
    press(second, ctrl_r, "foam ________")
  })
}

test "an accepted answer goes with a phrase that's pasted in the next sitting" with scenarios {
  with_program(() => {
    put_on_disk("[Environmental Health Officer]")
    first = open_notes()
    press(first, ctrl_r + "EHO" + enter + ctrl_a + enter, "1 right, 0 missed")
    first.type_text(ctrl_r + ctrl_a + ctrl_x + ctrl_q)
    expect first.wait_for_exit(1s) == 0 and on_disk() == ""

    second = open_notes()
    press(second, ctrl_v, "History ✓ · due in 3 days · also EHO")
  })
}

test "a file from before there were lists opens with its histories, and can be grouped"
    with scenarios {
  results = List.filled(3, `{"date":"2027-01-09","is_correct":true}`).join(",")
  [foam, powder] = ["foam", "powder"].map(
    text => `{"phrase":{"text":"`
      + text
      + `","history":{"answer":"`
      + text
      + `","results":[`
      + results
      + "]}}}"
  ) else panic("there are two")
  with_program(() => {
    write_file(
      "notes.json",
      `{"notes":[{"text":"Use "},`
        + foam
        + `,{"text":" or "},`
        + powder
        + `,{"text":"."}],"clipboard":[]}`,
    )
    first = open_notes()
    press(first, "", "solid ┃ Use [foam] or [powder].")
    first.type_text(ctrl_g + ctrl_q)
    expect first.wait_for_exit(1s) == 0
    expect notes_on_disk().items == page_of(`Use {foam:yyy} or {powder:yyy}.`)

    second = open_notes()
    press(second, "", `solid ┃ Use {foam} or {powder}.`)
    press(second, ctrl_g, "solid ┃ Use [foam] or [powder].")
    press(second, ctrl_z, `solid ┃ Use {foam} or {powder}.`)
  })
}

// Each zone's setting, and the moment at which 3 March begins there.
table Midnight | time_zone: Str | at: Str {
  london       | "UTC"          | "2027-03-03T00:00:00Z"
  tokyo        | "JST-9"        | "2027-03-02T15:00:00Z"
  honolulu     | "HST10"        | "2027-03-03T10:00:00Z"
}

fn dates_on_disk() -> List<Text> {
  marked = page.phrase_at(notes_on_disk().items, 0) else panic("the notes start with a phrase")
  marked.results().map(result => "{result.date}")
}

test "the day changes at local midnight, even in the middle of a review" with scenarios {
  midnight = each(Midnight.all)
  with_program(midnight.time_zone, () => {
    scenarios.move_clock((time.parse(midnight.at) else panic("it's a time")) - Clock.now() - 30s)
    put_on_disk("[foam] [sand]")
    program = open_notes()
    press(program, ctrl_r + "?" + enter + enter, "foam ________")
    _ = tasks.sleep(1m)
    press(program, "?" + enter + enter + ctrl_r, "2 phrases · 1 due")
    press(program, ctrl_r + "foam" + enter + ctrl_s, "Right")
    expect dates_on_disk() == ["2027-03-02", "2027-03-03"]
  })
}

test "the program doesn't guess the date in a time zone that it doesn't know" with scenarios {
  with_program("Nowhere/Land", () => {
    result = run_command("notes.json", has_terminal: true)
    expect result.exit_code == 1 and (result.stdout + result.stderr).contains("Nowhere/Land")
  })
}

test "quitting writes the notes again if their file has gone" with scenarios {
  exit = each(Exit.ctrl_q, :ctrl_c)
  with_program(() => {
    put_on_disk("[foam:ny]")
    program = open_notes()
    program.type_text("x")
    _ = tasks.sleep(1s)
    before = read_file("notes.json")
    remove_file("notes.json")
    exit.use_on(program)
    expect program.wait_for_exit(1s) == exit.code
    expect on_disk() == "x[foam:ny]" and read_file("notes.json") == before
  })
}

test "if the notes' folder has gone, Ctrl-Q warns first and then prints them" with scenarios {
  with_program(() => {
    write_file("study/notes.json", "")
    program = start_command("study/notes.json", has_terminal: true)
    press(program, "", "notes.json")
    program.type_text("x")
    _ = tasks.sleep(1s)
    remove_file("study/notes.json")
    main_host().edit_disk(disk => disk.folders.retain((name, _) => not name.ends_with("study")))
    press(program, ctrl_q, "Ctrl-Q again")
    expect screen(program).contains("Not saved")
    press(program, ctrl_q, `{"text":"x"}`)
    expect program.wait_for_exit(1s) == 1
  })
}

test "after any exit, a removed file has the notes again, and a replaced one is left alone"
    with scenarios {
  (keys, notes) = each(("", "[a]"), ("x", "x[a]"), (ctrl_r + "a" + enter, "[a:y]"))
  (exit, replacement) = (each(Exit.all), each(replacements))
  with_program(() => {
    put_on_disk("[a]")
    program = open_notes()
    program.type_text(keys)
    _ = tasks.sleep(1s)
    if replacement is some(other) {
      write_file("notes.json", other)
    } else {
      remove_file("notes.json")
    }

    exit.use_on(program)
    expect program.wait_for_exit(1s) == exit.code
    expect not program.terminal_output().contains("Not saved")
    expect if replacement is none {
      on_disk() == notes
    } else {
      read_file("notes.json") == replacement
    }
  })
}

test "at any exit, notes that can't be written again are printed" with scenarios {
  exit = each(Exit.all)
  with_program(() => {
    put_on_disk("foam")
    program = open_notes()
    remove_file("notes.json")
    main_host().edit_disk(disk => disk.free_bytes = 0)
    if exit is :ctrl_q { press(program, ctrl_q, "Ctrl-Q again") }
    exit.use_on(program)
    expect program.wait_for_exit(1s) == if exit is :ctrl_q | :ctrl_c { 1 } else { exit.code }
    expect program.terminal_output().contains(`{"text":"foam"}`)
  })
}

test "at any exit, new notes that weren't changed make no file" with scenarios {
  exit = each(Exit.all)
  with_program(() => {
    program = open_notes()
    exit.use_on(program)
    expect program.wait_for_exit(1s) == exit.code and read_file("notes.json") is none
  })
}
