// quizback
//
// Edits study notes, and asks for the phrases that are marked in them.
import cli
import io
import screen_io { ScreenIo }
import system
import terminal
import zone { Zone }
import extra/term_ui as ui
import ./app { App }
import ./editor { Editor }
import ./view

// Edits study notes that quiz you back.
data Options is cli.Cli {}

// How long the program has to finish after a signal such as SIGTERM.
const time_to_stop = 5s

// Takes over the terminal, runs the view until it ends, and then puts the terminal back.
fn run_on_screen(edit state: App, local: Zone) -> ui.Ending {
  (ending, received) = terminal.full_screen(time_to_stop, screen => with ScreenIo = screen.io() {
    // The mouse is left to the terminal, for copying text to other programs.
    options = ui.Options { uses_mouse: false }
    ui.run(edit state, options, (edit draft, edit provider) => with ui.View = edit provider {
      view.show(edit draft, local.to_local(Clock.now()).date)

      // This redraws what's due when the date changes.
      _ = ui.every("clock", 1m)
    })
  })

  // If a signal stopped the program, it exits by that signal once main has returned.
  if received is some(signal) { Signals.exit_with_signal(signal) }
  ending
}

fn main() -> u8 {
  _ = cli.read<Options>("quizback") catch e { return cli.report(e) }
  local = zone.local(system.time_zone()) catch e { return io.report(1, "quizback: {e}") }
  var state = App { name: "Notes", editor: Editor.new([]) }
  ending = run_on_screen(edit state, local) catch e {
    return io.report(1, "quizback: can't use the terminal: {e}")
  }

  match ending {
    :quit => 0
    :interrupted => 130  // as a shell reports Ctrl-C
  }
}
