// needles_eye
//
// Runs the game on the terminal until the player quits.
import cli
import io
import screen_io { ScreenIo }
import terminal
import extra/term_ui as ui
import ./app { App }
import ./backlog { Backlog, Pending, WatchedScreen }
import ./view

// Through the Needle's Eye: guide a trembling thread through a week of needles.
data Options is cli.Cli {}

// How long the program has to finish after a signal such as SIGTERM.
const time_to_stop = 5s

// Takes over the terminal, runs the view until it ends, and then puts the terminal back.
pub fn run_on_screen(edit app: App) -> ui.Ending {
  // With Alt in use, an Esc would swallow a key that's pressed just after it.
  options = ui.Options { uses_mouse: false, uses_alt: false }
  (ending, received) = terminal.full_screen(time_to_stop, screen => with ScreenIo = screen.io() {
    with Backlog = Pending.new(), ScreenIo = WatchedScreen {} {
      ui.run(edit app, options, (edit draft, edit provider) => with ui.View = edit provider {
        view.show(edit draft, Backlog.sight_at_keys(), Backlog.is_behind())
      })
    }
  })

  // If a signal stopped the program, it exits by that signal once main has returned.
  if received is some(signal) { Signals.exit_with_signal(signal) }
  ending
}

pub fn main() -> u8 {
  _ = cli.read<Options>("needles_eye") catch e { return cli.report(e) }
  var app = App.new()
  ending = run_on_screen(edit app) catch e {
    return io.report(1, "needles_eye: can't use the terminal: {e}")
  }

  match ending {
    :quit => 0
    :interrupted => 130  // as a shell reports Ctrl-C
  }
}
