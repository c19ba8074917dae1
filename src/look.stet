// The styles and symbols that the screens share.
import unicode
import extra/tui { Frame, Style }

pub const plain = Style {}
pub const faint = Style { dim: true }
pub const strong = Style { bold: true }
pub const safe = Style { color: :green, bold: true }
pub const exposed = Style { color: :yellow, bold: true }
pub const caught = Style { color: :red, bold: true }
pub const key = Style { color: :cyan, bold: true }

pub fn lit(style: Style) -> Style { Style { ..style, reverse: true } }

// What to draw for a glyph. One that has no shape gets a stand-in, since it still takes a beat.
pub fn visible(glyph: Str) -> Str {
  if is_line_break(glyph) { return "↵" }
  if glyph == "\t" { return "→" }
  if glyph.chars.any(char => unicode.category(char) is :control) { return "·" }
  if tui.display_width(glyph) == 0 { "·" } else { glyph }
}

pub fn is_line_break(glyph: Str) -> Bool { glyph is "\n" | "\r\n" | "\r" | "\u{2028}" | "\u{2029}" }

pub fn width(glyph: Str) -> Size { tui.display_width(visible(glyph)) }

pub fn put_centered(edit frame: Frame, middle: Int, row: Int, text: Str, style: Style) {
  frame.put(middle - tui.display_width(text) / 2, row, text, style)
}
