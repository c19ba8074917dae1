// The styles and symbols that the screens share.
import unicode
import extra/tui { Frame, Style }

pub const plain = Style {}
pub const faint = Style { dim: true }
pub const strong = Style { bold: true }
pub const safe = Style { color: :green, bold: true }
pub const exposed = Style { color: :yellow, bold: true }
pub const caught = Style { color: :red, bold: true }
pub const key = Style { color: :cyan, bold: true }
pub const chosen = Style { color: :cyan, bold: true, underline: true, reverse: true }

pub fn lit(style: Style) -> Style { Style { ..style, reverse: true } }

// What to draw for a glyph. A · stands in for any part that can't be drawn, which may be all of it.
pub fn visible(glyph: Str) -> Text {
  if is_line_break(glyph) { return "↵" }
  if glyph == "\t" { return "→" }
  part = drawable_part(glyph, max_code_points)
  if part.size == glyph.size { return glyph }

  // A few letters, such as U+0D4E, join whatever follows them. The · then counts toward the limit.
  is_joined = unicode.grapheme_count("{part}·") == 1
  "{if is_joined { drawable_part(glyph, max_code_points - 1) } else { part }}·"
}

// tui draws this many of a glyph's code points, from the first that has any width.
const max_code_points = 16

fn drawable_part(glyph: Str, limit: Size) -> Str {
  (_, rest) = unicode.split_prefix_where(glyph, char => unicode.char_width(char) == 0)
  var count = 0
  for (at, char) in unicode.char_indices(rest) {
    if count == limit or not is_drawable(char) { return rest[..at] }
    count += 1
  }

  rest
}

// tui draws a whole glyph as ? if it has a control, or one of these private-use code points.
fn is_drawable(char: Char) -> Bool {
  unicode.category(char) is not :control and char is not '\u{10fe80}'..='\u{10feff}'
}

pub fn is_line_break(glyph: Str) -> Bool { glyph is "\n" | "\r\n" | "\r" | "\u{2028}" | "\u{2029}" }

// Wrapping measures all of a script, so ASCII takes a shortcut.
pub fn width(glyph: Str) -> Size {
  if glyph.size == 1 { 1 } else { tui.display_width(visible(glyph)) }
}

pub fn put_centered(edit frame: Frame, middle: Int, row: Int, text: Str, style: Style) {
  frame.put(middle - tui.display_width(text) / 2, row, text, style)
}
