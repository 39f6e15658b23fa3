// quizback FILE
//
// Edits study notes, and asks for the phrases that are marked in them.
import cli
import io
import json
import screen_io { ScreenIo }
import system
import terminal
import unicode
import zone
import extra/term_ui as ui
import ./app { App }
import ./editor { Editor }
import ./layout
import ./notes_file { ChangedElsewhere, Known }
import ./page
import ./phrase
import ./review
import ./saved { Notes }
import ./view

// Edits the study notes in FILE, which is created if it's missing, and quizzes you on them.
data Options {
  file: cli.File,
  print: Bool,  // print the notes as plain text, and stop
}

Options is cli.Cli { file as "FILE" }

// **A file that can't be read as notes is never written.**
claim before notes_file.save(_, _, _, _) { notes_file.load returned _ }
claim never uses files except [files.read, notes_file.save]
claim never uses notes_file.save except [State.save_changes]

// **A history only grows when an answer is checked.**
claim never uses phrase.Phrase.reviewed except [review.Review.submit]

// **A result only changes when a miss is overruled, or that's taken back.**
claim never uses phrase.Phrase.with_result_changed except [
  review.Review.overrule,
  review.Review.take_back,
]

const save_interval = 500ms

const offer_to_overwrite = "Not saved: another program changed the file. ^O overwrites it."

// How long the program has to finish after a signal such as SIGTERM.
const time_to_stop = 5s

type Failure { message: LogLine }

type State {
  app: App,
  known: Known,
  // The editor's revision when it was last saved, or none if the file has lost that since.
  saved_revision: Int? = 0,
  // Whether Ctrl-Q has been refused since the last save.
  has_tried_to_quit: Bool = false,
}

fn State.is_saved(self) -> Bool { @saved_revision == @app.editor.revision }

fn State.contents(self) -> Text { saved.encode(@app.editor.items, @app.editor.clipboard) }

// A failure is left in the app's warning, so that work can go on while the save is tried again.
fn State.save_changes(edit self, path: Path, overwrites: Bool = false) {
  // **Another program's change is only overwritten while the warning offers that.**
  proved require not overwrites or @app.warning == offer_to_overwrite
  claim before notes_file.save(_, _, _, is_forced) { is_forced == overwrites }

  // **The notes only count as saved once they've been written,** and otherwise there's a warning.
  claim before notes_file.save(_, _, text, _) {
    text == saved.encode(old @app.editor.items, old @app.editor.clipboard)
  }

  claim if @is_saved() { (old self).is_saved() or notes_file.save returned _ }
  claim @is_saved() or not @app.warning.is_empty()
  claim identical(@app.editor, old @app.editor)

  if @is_saved() { return }
  notes_file.save(path, edit @known, @contents(), overwrites) catch e {
    @app.warning = match e {
      ChangedElsewhere(_) => offer_to_overwrite
      io.Error(problem) => "Not saved: {problem.unquoted()}"
    }

    return
  }

  @saved_revision = @app.editor.revision
  @app.warning.clear()
  @has_tried_to_quit = false
}

// A file that has been replaced may hold newer work, so only one that has gone counts as unsaved.
fn State.save_before_quitting(edit self, path: Path) {
  if notes_file.is_removed(path, @known) { @saved_revision = none }
  @save_changes(path)
}

fn save_and_quit_keys(edit state: State, path: Path) {
  if not state.is_saved() and ui.every("save", save_interval) { state.save_changes(path) }
  if ui.is_pressed(:char('s'), mods: :ctrl) {
    if not notes_file.is_unchanged(path, state.known) { state.saved_revision = none }
    state.save_changes(path)
  }

  if state.app.warning == offer_to_overwrite and ui.is_pressed(:char('o'), mods: :ctrl) {
    state.save_changes(path, overwrites: true)
  }

  if ui.is_pressed(:char('q'), mods: :ctrl) {
    state.save_before_quitting(path)
    if state.is_saved() or state.has_tried_to_quit { return ui.quit() }
    state.has_tried_to_quit = true
    state.app.notice = "Ctrl-Q again quits, and prints what couldn't be saved."
  }
}

// Takes over the terminal, runs the view until it ends, and then puts the terminal back.
fn run_on_screen(edit state: State, path: Path) -> ui.Ending {
  local = zone.local(system.time_zone()) catch e { fail Failure { message: "{e}" } }
  (ending, received) = terminal.full_screen(time_to_stop, screen => with ScreenIo = screen.io() {
    // The mouse is left to the terminal, for copying text to other programs.
    options = ui.Options { uses_mouse: false }
    ui.run(edit state, options, (edit draft, edit provider) => with ui.View = edit provider {
      view.show(edit draft.app, local.to_local(Clock.now()).date)
      save_and_quit_keys(edit draft, path)

      // This redraws what's due when the date changes.
      _ = ui.every("clock", 1m)
    })
  }) catch e {
    fail Failure { message: "can't use the terminal: {e}" }
  }

  // If a signal stopped the program, it exits by that signal once main has returned.
  if received is some(signal) { Signals.exit_with_signal(signal) }
  ending
}

// A terminal would obey a control character, so it gets what the screen would show.
fn print_notes(text: Str) {
  if not Terminal.is_terminal(:output) { return Console.print(text) }
  for line in text.split('\n') {
    Console.print(unicode.graphemes(line).map(grapheme => layout.printable(grapheme)).join(""))
  }
}

fn run(options: Options) -> u8 {
  path = options.file.path()
  (notes, known) = notes_file.load(path, must_exist: options.print) catch e {
    fail Failure {
      message: match e {
        io.Error(problem) => "can't read the notes: {problem}"
        json.Error(problem) => "that isn't a file of quizback notes: {problem}"
      },
    }
  }

  if options.print {
    print_notes(page.text_of(notes.items))
    return 0
  }

  editor = Editor.new(notes.items, notes.clipboard)
  var state = State { app: App { name: "{path.display()}", editor }, known }
  ending = run_on_screen(edit state, path)
  state.save_before_quitting(path)
  if not state.is_saved() {
    Console.print(state.contents().trim_end())
    fail Failure { message: "can't save the notes, so the file's contents are printed above" }
  }

  match ending {
    :quit => 0
    :interrupted => 130  // as a shell reports Ctrl-C
  }
}

fn main() -> u8 {
  options = cli.read<Options>("quizback") catch e { return cli.report(e) }
  run(options) catch failure { io.report(1, "quizback: {failure.message}") }
}
