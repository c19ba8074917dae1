// watch-the-dummy
//
// Takes over the terminal and runs the game.
import cli
import io
import screen_io { ScreenIo }
import terminal
import extra/term_ui as ui
import ./act { Pace }
import ./app { App }
import ./menu { Menu }
import ./repertoire

// A ventriloquist's game. Draw every eye to the dummy just before you say B, M or P.
data Options {
  pace: Pace = :steady,  // how fast the script scrolls
}

Options is cli.Cli { pace as "--pace" }

// How long the program has to finish after a signal such as SIGTERM.
const time_to_stop = 5s

fn run_on_screen(edit app: App) -> ui.Ending {
  options = ui.Options { uses_mouse: false, uses_alt: false }
  (ending, received) = terminal.full_screen(time_to_stop, screen => with ScreenIo = screen.io() {
    ui.run(edit app, options, (edit draft, edit provider) => with ui.View = edit provider {
      draft.show()
    })
  })

  // If a signal stopped the program, it exits by that signal once main has returned.
  if received is some(signal) { Signals.exit_with_signal(signal) }
  ending
}

fn main() -> u8 {
  options = cli.read<Options>("watch-the-dummy") catch e { return cli.report(e) }
  var app = App(Menu(repertoire.scripts(), options.pace))
  ending = run_on_screen(edit app) catch e {
    return io.report(1, "watch-the-dummy: can't use the terminal: {e}")
  }

  match ending {
    :quit => 0
    :interrupted => 130  // as a shell reports Ctrl-C
  }
}
