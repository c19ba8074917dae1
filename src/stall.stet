// Notices when the terminal has stopped taking output. term_ui waits half a second for it, and then
// runs the view's timers again, though nobody can see what they do.
import screen_io { ScreenIo }

shared port Output = Frames { begin, end, is_waiting }
default Output = Frames {}

type Frames { unfinished: Int = 0 }

fn Frames.begin(edit self) { @unfinished += 1 }
fn Frames.end(edit self) { @unfinished -= 1 }
fn Frames.is_waiting(self) -> Bool { @unfinished > 0 }

// Wraps the real ScreenIo. Only what's drawn through this is noticed.
pub data Detector {}

pub Detector is ScreenIo {
  forward size, palette, is_full_screen, hold, release, write, read, wait_for_resize, suspend

  fn draw(self, text: Str) -> ScreenIo.draw {
    Output.begin()
    outcome = ScreenIo.draw(text)
    Output.end()
    outcome
  }
}

// Whether the terminal has yet to take the last frame.
pub fn is_stalled() -> Bool { Output.is_waiting() }
