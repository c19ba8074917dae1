// watch-the-dummy [--pace PACE] [FILE...]
//
// Loads the player's own scripts, and then takes over the terminal and runs the game.
import cli
import io
import screen_io { ScreenIo }
import terminal
import unicode
import extra/term_ui as ui
import ./act { Pace }
import ./alt
import ./app { App }
import ./menu { Menu }
import ./repertoire
import ./script { Script }
import ./stall
import ./titles

// A ventriloquist's game. Draw every eye to the dummy just before you say B, M or P.
data Options {
  files: List<cli.File> = [],  // your own scripts, as UTF-8 text
  pace: Pace = :steady,        // how fast the script scrolls
}

Options is cli.Cli { files as "FILE", pace as "--pace" }

// How long the program has to finish after a signal such as SIGTERM.
const time_to_stop = 5s

// The limit for each file, with its byte-order mark.
const max_megabytes = 25

type LoadFailure { message: LogLine }

fn load_all(files: [cli.File]) -> List<Script> {
  names = titles.for_paths(files.map(file => copy file.text()))
  List.filled_by(files.size, at => load(files[at], names[at]))
}

fn load(file: cli.File, title: Str) -> Script {
  contents = io.read_text(file.path(), max_bytes: max_megabytes * 1_000_000) catch e {
    if e.reason is :too_large {
      fail LoadFailure { message: "{file}: a script can't be more than {max_megabytes} MB" }
    }

    fail LoadFailure { message: "{e}" }
  }

  // A byte-order mark belongs to the encoding, and not to the script.
  text = contents.trim_prefix("\u{feff}")
  if unicode.trim(text).is_empty() {
    fail LoadFailure { message: "{file}: there's nothing to say" }
  }

  Script(title, text)
}

fn run_on_screen(edit app: App) -> ui.Ending {
  options = ui.Options { uses_mouse: false, uses_alt: false }
  (ending, received) = terminal.full_screen(time_to_stop, screen => {
    with ScreenIo = screen.io(), ScreenIo = stall.Detector {}, ScreenIo = alt.Detector {} {
      ui.run(edit app, options, (edit draft, edit provider) => with ui.View = edit provider {
        draft.show()
      })
    }
  })

  // If a signal stopped the program, it exits by that signal once main has returned.
  if received is some(signal) { Signals.exit_with_signal(signal) }
  ending
}

fn main() -> u8 {
  options = cli.read<Options>("watch-the-dummy") catch e { return cli.report(e) }
  var scripts = load_all(options.files) catch e {
    return io.report(1, "watch-the-dummy: {e.message}")
  }

  // If there's no terminal to draw on either, `run_on_screen` says that instead.
  if Terminal.is_terminal(:output) and not Terminal.is_terminal(:input) {
    reason: LogLine = "the game reads its keys from standard input, so that has to be the terminal"
    return io.report(1, "watch-the-dummy: {reason}, and the script has to come from a file")
  }

  scripts.append(repertoire.scripts())
  var app = App(Menu(scripts, options.pace))
  ending = run_on_screen(edit app) catch e {
    return io.report(1, "watch-the-dummy: can't use the terminal: {e}")
  }

  match ending {
    :quit => 0
    :interrupted => 130  // as a shell reports Ctrl-C
  }
}
