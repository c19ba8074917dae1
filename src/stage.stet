// The picture of the performer and the dummy, with each spectator's name beside the one of them
// that they're watching.
import extra/tui { Frame, Style }
import ./look
import ./performance { Performance }
import ./spectator { Spectator }

const figure_rows = 9
const curtain = Style { color: :red }
const suit = Style { color: :numbered(110) }
const wood = Style { color: :numbered(173) }
const moving = Style { color: :green, bold: true }

// How many beats the performer's wince lasts after a slip.
const wince_beats = 6

pub fn draw(edit frame: Frame, performance: Performance) {
  middle = frame.columns / 2

  // On a short screen the feet are cut off, and not the faces.
  top = max(frame.rows - figure_rows, 0)
  draw_curtains(edit frame)
  draw_performer(edit frame, middle - 14, top, performance)
  draw_dummy(edit frame, middle + 1, top, performance)
  for who in Spectator.all {
    row = top + 2 + Int(who)
    if performance.audience.hold_left(who) == 0 {
      frame.put(middle - 27, row, "{who.title.pad_start(4)} ┄┄┄┄┄►", look.exposed)
    } else {
      frame.put(middle + 18, row, "◄┄┄┄┄┄ {who.title}", look.safe)
    }
  }
}

// The curtains take whatever room the figures and the names don't need.
fn draw_curtains(edit frame: Frame) {
  for row in 0..frame.rows {
    height = frame.rows - row
    folds = (frame.columns / 2 - 35 + height * 2 / 3) / 2
    if folds <= 0 { continue }
    frame.put(0, row, "█▓".repeat(folds), curtain)
    frame.put(frame.columns - 2 * folds, row, "▓█".repeat(folds), curtain)
  }
}

const performer = [
  "   █████",
  " ▄▄█████▄▄",
  "  │ • • │",
  "  │ ╰═╯ │",
  "  ╰─┬─┬─╯",
  "╭───►●◄───────────",
  "│ │  :  ╭─────────",
  "╰─┤  ╷  │",
  " ▄█▄▄█▄▄█▄",
]

fn draw_performer(edit frame: Frame, left: Int, top: Int, performance: Performance) {
  put_lines(edit frame, left, top, performer, suit)
  beat = performance.beat()
  if performance.slips.last() is some(slip) and beat <= slip.at + wince_beats {
    put_lines(edit frame, left + 4, top + 2, ["> <", "━━━"], look.caught)
  } else if performance.is_marked(beat - 1) {
    frame.put(left + 4, top + 3, "━━━", look.exposed)
  }
}

const head = [
  " ▟███████▙",
  " │ ▁   ▁ │",
  "(│ ◉   ◉ │)",
  " │   ▾   │",
  " ╰─┤   ├─╯",
]

const turned_head = [
  " ▟███████▙",
  " │▁  ▁  ██ )",
  " │◉  ◉ )██ ))",
  "◄        │ )",
  " ┤   ├───╯",
]

const body = [
  "──┬─►●◄─╮",
  "──┤  :  ├╮",
  "  ╰┬───┬╯",
  "  ▄█   █▄",
]

fn draw_dummy(edit frame: Frame, left: Int, top: Int, performance: Performance) {
  is_turned = performance.is_making(:head_turn)
  if is_turned {
    put_lines(edit frame, left, top, turned_head, moving)
  } else {
    put_lines(edit frame, left, top, head, wood)
  }

  jaw = if is_jaw_open(performance) { "▄▄▄" } else { "═══" }
  frame.put(left + if is_turned { 2 } else { 4 }, top + 4, jaw, wood)
  if performance.is_making(:eyebrow_lift) {
    frame.put(left + 2, top + 1, if is_turned { "/\\ /\\" } else { "/\\   /\\" }, moving)
    frame.put(left - 1, top, "\\", moving)
    frame.put(left + 11, top, "/", moving)
  }

  put_lines(edit frame, left, top + head.size, body, wood)
  if performance.is_making(:kick) {
    put_lines(edit frame, left + 7, top + 7, ["━━━━━━█ ≡", "  "], moving)
  }
}

// The jaw flaps during words, and shuts between them.
fn is_jaw_open(performance: Performance) -> Bool {
  at = performance.beat() - 1
  at % 4 < 2 and not performance.glyph(at).is_blank()
}

fn put_lines(edit frame: Frame, left: Int, top: Int, lines: [Str], style: Style) {
  for row, line in lines { frame.put(left, top + row, line, style) }
}
