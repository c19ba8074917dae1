// What a terminal sends for the keys that take several bytes. Tests spell out the keys of one byte:
// Enter is "\r", Esc is "\x1b", Ctrl-C is "\x03" and Ctrl-Z is "\x1a".

pub const up_arrow = "\x1b[A"
pub const down_arrow = "\x1b[B"
pub const right_arrow = "\x1b[C"
pub const left_arrow = "\x1b[D"
pub const home_key = "\x1b[H"
pub const end_key = "\x1b[F"

const long_keys: List<Text> = [
  up_arrow,
  down_arrow,
  right_arrow,
  left_arrow,
  "\x1bOC",  // the right arrow, as some terminals send it
  home_key,
  end_key,
  "\x1b[6~",  // Page Down
  "\x1b[Z",   // Shift-Tab
  "\x1bOP",   // F1
  "\x1b[E",   // the keypad's 5, which the parser has no name for
  "é",
  "人",
]

pub const all_keys: List<Text> = List.filled_by(128, code => "{Char(u8(code))}") + long_keys

// The keys that mean something to the game or to the parser are drawn more often.
const telling_keys: List<Text> = ["\x1b", "\r", " ", "q", "r", "P", "[", "O", "\x03"] + long_keys

pub fn key_from(choice: u8, is_telling: Bool) -> Text {
  keys = if is_telling { telling_keys } else { all_keys }
  keys[choice % keys.size]
}
