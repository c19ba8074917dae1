// The script as it scrolls past the performer's mouth, over a rail that shows how far ahead the
// audience's eyes are held.
import extra/tui { Frame, Style }
import ./audience { is_drawn }
import ./look
import ./performance { Performance }
import ./spectator { Spectator }

pub const rows = 3

pub fn draw(edit frame: Frame, performance: Performance) {
  rail = "─".repeat(frame.columns)
  frame.put(0, 0, rail, look.faint)
  frame.put(0, 2, rail, look.faint)

  // The glyph under the pointer is the one that was spoken last.
  mouth = frame.columns / 3
  frame.put(mouth, 0, "▼", look.strong)

  var at = performance.beat() - 1, column: Int = mouth
  while column > 0 {
    at -= 1
    column -= look.width(performance.glyph(at))
  }

  while column < frame.columns {
    glyph = performance.glyph(at)
    status = status_at(performance, at)
    frame.put(column, 1, look.visible(glyph), glyph_style(performance, at, status))
    frame.put(column, 2, status.rail.repeat(look.width(glyph)), status.style)
    column += look.width(glyph)
    at += 1
  }
}

// The first three are for glyphs that have been spoken, and the rest for those still to come.
table Status     | rail: Str | style: Style | letter: Style {
  spoken         | "─"       | look.faint   | look.faint
  hidden         | "✓"       | look.safe    | look.safe
  slipped        | "✗"       | look.caught  | look.caught
  covered        | "━"       | look.safe    | look.safe
  partly_covered | "╍"       | look.exposed | look.exposed
  uncovered      | "─"       | look.faint   | look.exposed
}

fn status_at(performance: Performance, at: Int) -> Status {
  // The rail says just what the audience will do, if no other gesture is made.
  spec cues = performance.audience.cues
  spec is_ahead = at >= performance.beat()
  spec is_unseen = every who: Spectator { is_drawn(who, cues, at) }
  spec is_seen_by_all = every who: Spectator { not is_drawn(who, cues, at) }
  spec is_marked = performance.passage.has(at) and performance.script.is_marked(at)
  claim match result {
    :covered => is_ahead and is_unseen
    :partly_covered => is_ahead and not is_unseen and not is_seen_by_all
    :uncovered => is_ahead and is_seen_by_all
    :spoken => not is_ahead and not is_marked
    :hidden => not is_ahead and is_marked and is_unseen
    :slipped => any slip in performance.slips { slip.at == at }
  }

  ahead = at - performance.beat()
  if ahead >= performance.audience.longest_hold() { return :uncovered }
  if ahead >= performance.audience.shortest_hold() { return :partly_covered }
  if ahead >= 0 { return :covered }
  if not performance.is_marked(at) { return :spoken }
  if performance.is_slip(at) { :slipped } else { :hidden }
}

fn glyph_style(performance: Performance, at: Int, status: Status) -> Style {
  if performance.is_marked(at) { return look.lit(status.letter) }
  if status is :spoken { look.faint } else { look.plain }
}
