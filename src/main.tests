// These tests run the real main on a simulated machine, where waiting takes no time.
import tasks
import extra/tui
import server/scenarios {
  CommandResult, HostProcess, becomes_true, main_host, read_file, run_command, start_command,
}
import ./helpers { written }

const quit = "\x11"
const leave_full_screen = "\x1b[?1049l"

fn with_program(scene: fn()) {
  scenarios.run(main, autostart: false, files: [("list.txt", "shopping list")], scene)
}

fn screen(program: HostProcess) -> Text {
  var pane = tui.Pane.new(80, 24, 0)
  _ = pane.push(program.terminal_output().bytes)
  pane.frame(0).text()
}

// Types the keys, and waits for the screen to show the text.
fn press(program: HostProcess, keys: Str, expected: Str) {
  program.type_text(keys)
  expect becomes_true(2s, () => screen(program).contains(expected))
}

fn open_notes() -> HostProcess {
  program = start_command("notes.json", has_terminal: true)
  press(program, "", "notes.json")
  program
}

fn on_disk() -> Text { written(saved.decode(read_file("notes.json") else "").items) }

test "notes are saved at Ctrl-Q, and can be printed" with scenarios {
  with_program(() => {
    program = open_notes()
    program.type_text("Use foam\x0b." + quit)
    expect program.wait_for_exit(1s) == 0 and on_disk() == "Use [foam]."
    expect program.terminal_output().contains(leave_full_screen)
    expect run_command("notes.json --print") == CommandResult { stdout: "Use foam.\n" }
  })
}

test "they're saved after Ctrl-C or a signal too" with scenarios {
  with_program(() => {
    first = open_notes()
    first.type_text("one\x03")
    expect first.wait_for_exit(1s) == 130 and on_disk() == "one"

    second = open_notes()
    press(second, "two ", "two one")
    second.signal(each(:term, :hup))
    _ = second.wait_for_exit(1s)
    expect on_disk() == "two one" and second.terminal_output().contains(leave_full_screen)
  })
}

test "a phrase that was cut before a crash can still be pasted" with scenarios {
  with_program(() => {
    first = open_notes()
    press(first, "foam\x0b\x01\x18gone", "gone")
    _ = tasks.sleep(1s)
    first.signal(:kill)
    press(open_notes(), "\x16", "[foam]gone")
  })
}

test "two copies at once don't overwrite each other unless they're told to" with scenarios {
  with_program(() => {
    (first, second) = (open_notes(), open_notes())
    first.type_text("one")
    second.type_text("two")
    _ = tasks.sleep(2s)
    (loser, lost) = if on_disk() == "one" { (second, "two") } else { (first, "one") }
    expect screen(loser).contains("another program changed the file")

    loser.type_text("\x0f" + quit)
    expect loser.wait_for_exit(1s) == 0 and on_disk() == lost
  })
}

test "on a full disk, Ctrl-Q warns first and then prints the notes" with scenarios {
  with_program(() => {
    program = open_notes()
    main_host().edit_disk(disk => disk.free_bytes = 0)
    press(program, "foam", "Not saved")
    press(program, quit, "Ctrl-Q again")
    press(program, quit, `{"text":"foam"}`)
    expect program.wait_for_exit(1s) == 1
  })
}

test "a file that isn't notes is left alone" with scenarios {
  with_program(() => {
    result = run_command("list.txt")
    expect result.exit_code == 1 and result.stderr.contains("isn't a file of quizback notes")
    expect read_file("list.txt") == "shopping list"
  })
}

test "it says so if there's no terminal" with scenarios {
  with_program(() => {
    result = run_command("notes.json")
    expect result.exit_code == 1 and result.stderr.contains("can't use the terminal")
  })
}

test "results outlast the program, and a miss comes back first" with scenarios {
  with_program(() => {
    first = open_notes()
    press(first, "foam\x0b sand\x0b\x12", "________ ________")
    press(first, "foam\r\rwater\r", "Back tomorrow")
    first.type_text(quit)
    expect first.wait_for_exit(1s) == 0 and on_disk() == "[foam:y] [sand:n]"

    second = open_notes()
    press(second, "\x12", "Nothing is due")
    _ = tasks.sleep(24h)
    press(second, "", "1 due")
    press(second, "\x12", "foam ________")
  })
}
