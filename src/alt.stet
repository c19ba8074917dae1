// Tells Esc alone from Alt and a key, which a terminal sends as Esc and that key.
//
// term_ui's `uses_alt` won't do. It would hold on stage too, where they have to be two keys, and it
// takes Alt-Esc for two presses of Esc. So term_ui gives us two keys, and this watches it read
// them. It hands over all the keys from one read before it reads again, except that it keeps back
// an Esc at the end until a read has waited 50 ms in vain.
import screen_io { ScreenIo }
import extra/term_ui as ui

shared port Input = Reads { note_bytes, note_silence, is_part_of_pair }
default Input = Reads {}

type Reads {
  last_byte: u8? = none,
  last_time: MonotonicTime? = none,
  // Whether the last read came back empty.
  is_silent: Bool = false,
  // Whether the last key was an Esc with another close behind it.
  is_held: Bool = false,
}

fn Reads.note_bytes(edit self, bytes: [u8], now: MonotonicTime) {
  // A key that term_ui has no name for never reaches the view, so it can't be waited for.
  if @last_time is some(time) and now - time >= 50ms { @is_held = false }
  (@last_byte, @last_time, @is_silent) = (bytes.last(), now, false)
}

fn Reads.note_silence(edit self) { @is_silent = true }

// Call this once for each key, in order.
fn Reads.is_part_of_pair(edit self, is_escape: Bool) -> Bool {
  was_held = @is_held
  is_followed = @last_byte is some(byte) and (byte != '\x1b' or not @is_silent)
  @is_held = is_escape and is_followed
  was_held or @is_held
}

// Wraps the real ScreenIo. Without it, every Esc is taken to be alone.
pub data Detector {}

pub Detector is ScreenIo {
  forward size, palette, is_full_screen, hold, release, draw, write, wait_for_resize, suspend

  fn read(self, max_bytes: Size) -> ScreenIo.read {
    outcome = ScreenIo.read(max_bytes)
    if outcome is :bytes(bytes) {
      Input.note_bytes(bytes, Clock.monotonic())
    } else {
      Input.note_silence()
    }

    outcome
  }
}

// Keeps an Esc that's followed within 50 ms by another key, and that key, from the rest of the
// view.
pub fn ignore_pairs() {
  ui.intercept_keys(event => Input.is_part_of_pair(event is :key(:escape, :plain)))
}
