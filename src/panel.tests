// Reads a review's panel off the screen.
import extra/tui { Frame, Style }
import ./cells { Cell }

// What's inside the panel, without its padding and its scrollbar.
pub fn page(frame: Frame) -> List<List<Cell>> {
  rows = cells.of(frame)
  top = rows.find_where(row => row.any(cell => cell.text == "╭")) else return []
  bottom = rows.find_where(row => is_bottom_border(row)) else return []
  left = rows[top].find_where(cell => cell.text == "╭") else return []
  right = rows[top].find_where(cell => cell.text == "╮") else return []
  rows[top + 1..bottom].map(row => copy row[left + 2..right - 2])
}

// On a narrow screen, the reason covers its corners.
fn is_bottom_border(row: [Cell]) -> Bool {
  cells.text(row).contains("╰") or cells.text(row).contains("Slip ")
}

pub type Shade = plain | hidden | slipped | chosen | unsaid | other

pub fn shade(style: Style) -> Shade {
  if style == Style {} { return :plain }
  if style == Style { color: :green, bold: true } { return :hidden }
  if style == Style { color: :red, bold: true, reverse: true } { return :slipped }
  if style == Style { color: :cyan, bold: true, underline: true, reverse: true } { return :chosen }
  if style == Style { dim: true } { :unsaid } else { :other }
}

// The narrowest has room for the panel, one wide glyph and everyone's initials.
pub type Columns = Size where 22 <= it <= 160
pub type Rows = Size where 8 <= it <= 40
