// Tells Esc alone from Alt and a key, which a terminal sends as Esc and that key.
//
// term_ui's `uses_alt` won't do. It would hold on stage too, where they have to be two keys, and it
// takes Alt-Esc for two presses of Esc. So term_ui gives us two keys, and this watches it read
// them. It hands over all the keys from one read before it reads again, except that it keeps back
// an Esc at the end until a read has waited `pair_time` in vain.
import screen_io { ScreenIo }
import extra/term_ui as ui

// An Esc and a key that comes less than this after it are a pair. It has to match term_ui's own
// wait after an Esc.
const pair_time = 50ms

shared port Input = Reads { note_bytes, note_silence, is_part_of_pair }
default Input = Reads {}

type Reads {
  last_byte: u8? = none,
  last_time: MonotonicTime? = none,
  // Whether the last read came back empty.
  is_silent: Bool = false,
  // Whether the last key was an Esc that began a pair, so that the next key ends it.
  is_pair_open: Bool = false,
}

fn Reads.note_bytes(edit self, bytes: [u8], now: MonotonicTime) {
  // A key that term_ui has no name for never reaches the view, so it can't be waited for.
  if @last_time is some(time) and now - time >= pair_time { @is_pair_open = false }
  (@last_byte, @last_time, @is_silent) = (bytes.last(), now, false)
}

fn Reads.note_silence(edit self) { @is_silent = true }

// Call this once for each key, in order.
fn Reads.is_part_of_pair(edit self, is_escape: Bool) -> Bool {
  ends_pair = @is_pair_open
  is_followed = @last_byte is some(byte) and (byte != '\x1b' or not @is_silent)
  @is_pair_open = is_escape and is_followed
  ends_pair or @is_pair_open
}

// Wraps the real ScreenIo. Without it, every Esc is taken to be alone.
pub data Detector {}

pub Detector is ScreenIo {
  forward size, palette, is_full_screen, hold, release, draw, write, wait_for_resize, suspend

  fn read(self, max_bytes: Size) -> ScreenIo.read {
    outcome = ScreenIo.read(max_bytes)
    if outcome is :bytes(bytes) {
      Input.note_bytes(bytes, Clock.monotonic())
    } else {
      Input.note_silence()
    }

    outcome
  }
}

// Off stage: keeps both keys of a pair from the rest of the view.
pub fn ignore_pairs() {
  ui.intercept_keys(event => Input.is_part_of_pair(event is :key(:escape, :plain)))
}

// On stage: whether Esc was pressed, alone or in a pair. Even without `uses_alt`, term_ui reads Esc
// with [ or O close behind it as one key.
pub fn is_escape_pressed() -> Bool {
  ui.is_pressed(:escape)
    or ui.is_pressed(:char('['), mods: :alt)
    or ui.is_pressed(:char('O'), mods: :alt)
}
