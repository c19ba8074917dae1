// The script as it's shown afterward: wrapped into lines, with the player's gestures above each
// and a pointer from each slip to its witnesses.
//
//      K
//     Bad lamp
//     │     │└─── Ada           Dot
//     │     └──── Ada
//     └────────── Ada Bert Cleo Dot Enzo Finn
import unicode
import extra/tui { Run, Style }
import ./audience { is_drawn }
import ./controls
import ./look
import ./passage { Passage }
import ./performance { Performance, Slip }
import ./script { Script, covers }
import ./spectator { Spectator }

// How a screen's width is shared between the script and the names of the witnesses.
pub data Layout { text_columns: Size, uses_initials: Bool }

const min_columns_for_names = 56

// The stretch of a pointer that lies between the script and the names.
const gutter = 2

pub fn Layout.new(columns: Size) -> Layout {
  uses_initials = columns < min_columns_for_names
  names = Layout { text_columns: 0, uses_initials }.names(Spectator.all)
  Layout { text_columns: max(columns - gutter - names.size, 1), uses_initials }
}

// Each name has a column of its own, so that one spectator can be followed down the page.
fn Layout.names(self, witnesses: [Spectator]) -> Text {
  var names = ""
  for who in Spectator.all {
    name = if @uses_initials { who.title[..1] } else { who.title }
    names.add(if witnesses.has(who) { " {name}" } else { " ".repeat(name.size + 1) })
  }

  names
}

// Returns the glyph at which each line ends, and the next one starts.
pub fn line_ends(script: Script, passage: Passage, layout: Layout) -> List<Size> {
  require passage.end <= script.length()

  // **A full account.** Every glyph of the passage is on exactly one line.
  claim covers(result, passage.start(), passage.end)

  // A line break isn't drawn, so it would be lost anywhere but at the end of a line.
  claim every at in passage.start()..passage.end {
    if look.is_line_break(script.glyph(at)) { result.has(at + 1) }
  }

  var ends = List<Size>(), end = passage.start()
  while end < passage.end {
    end = line_end(script, end, passage.end, layout.text_columns)
    ends.push(end)
  }

  ends
}

// A line ends after a line break, or else after the last space that fits, or else where it's full.
fn line_end(script: Script, start: Size, limit: Size, columns: Size) -> Size {
  require start < limit <= script.length()

  claim start < result <= limit
  claim every at in start..result - 1 { not look.is_line_break(script.glyph(at)) }

  var used = 0, word_start = start
  for at in start..limit {
    glyph = script.glyph(at)
    if look.is_line_break(glyph) { return at + 1 }
    used += look.width(glyph)
    if used > columns and at > start {
      return if word_start > start { word_start } else { at }
    }

    if glyph is " " | "\t" { word_start = at + 1 }
  }

  limit
}

// Returns the row of the page at which each line ends, and the next one starts.
pub fn row_ends(performance: Performance, line_ends: [Size]) -> List<Size> {
  var ends = List<Size>(), start = performance.passage.start(), row: Size = 0
  ends.reserve(line_ends.size)
  for end in line_ends {
    // Most of a long script may be unsaid, and has neither gestures nor slips.
    if start <= performance.beat() {
      row += rows_above(performance, start, end) + performance.slips_in(start, end).size
    }

    row += 1
    ends.push(row)
    start = end
  }

  ends
}

// The first row of a slip's line, the row with its letter, and the row with its witnesses.
pub data SlipRows { first: Size, letter: Size, witnesses: Size }

// The slip is on the glyph `at`, in the line start..end, whose rows begin at `first`.
pub fn slip_rows(
  performance: Performance,
  start: Size,
  end: Size,
  first: Size,
  at: Size,
) -> SlipRows {
  letter = first + rows_above(performance, start, end)

  // Below the letter are the witnesses of the line's later slips, and then its own.
  SlipRows { first, letter, witnesses: letter + performance.slips_in(at, end).size }
}

// A line has a row above its text if it has any gestures.
fn rows_above(performance: Performance, start: Size, end: Size) -> Size {
  if performance.audience.cues_in(start, end).is_empty() { 0 } else { 1 }
}

// The rows for the line start..end: its gestures if it has any, its text, and then one for each of
// its slips. The last slip comes first, so that no pointers cross. The slip on the glyph `chosen`
// stands out.
pub fn rows(
  performance: Performance,
  start: Size,
  end: Size,
  layout: Layout,
  chosen: Size? = none,
) -> List<List<Run>> {
  var text = List<Run>(), notes = List<List<Run>>()

  // The pointers of earlier slips, on their way down to their own rows.
  var passing = ""
  for at in start..end {
    glyph = performance.script.glyph(at)
    if look.is_line_break(glyph) { continue }
    text.push(Run { text: look.visible(glyph), style: glyph_style(performance, at, chosen == at) })
    if performance.slips_in(at, at + 1) is [slip] {
      notes.push(note(passing, slip, layout, chosen == at))
      passing.add("│" + " ".repeat(look.width(glyph) - 1))
    } else {
      passing.add(" ".repeat(look.width(glyph)))
    }
  }

  notes.push(text)
  if gesture_row(performance, start, end) is some(row) { notes.push(row) }
  notes.reversed()
}

// Each gesture's key stands over the glyph that was next to be spoken.
fn gesture_row(performance: Performance, start: Size, end: Size) -> List<Run>? {
  last = try performance.audience.cues_in(start, end).last()
  var keys = ""
  for at in start..=last.beat {
    key = match performance.audience.cues_in(at, at + 1) {
      [] => ' '
      [cue] => controls.key_for(cue.gesture)
      else => '+'
    }

    keys.add("{key}".pad_end(look.width(performance.script.glyph(at))))
  }

  [Run { text: keys, style: look.key }]
}

fn note(passing: Str, slip: Slip, layout: Layout, is_chosen: Bool) -> List<Run> {
  names = layout.names(slip.witnesses)

  // The pointer runs on through the empty columns before the first name.
  blank = names.size - names.trim_start().size - 1
  pointer = unicode.pad_end("{passing}└", layout.text_columns + gutter + blank, '─')
  red = Style { color: :red }
  (own_style, names_style) = if is_chosen { (look.key, look.key) } else { (red, look.plain) }
  [
    Run { text: passing, style: red },
    Run { text: pointer[passing.size..], style: own_style },
    Run { text: names[blank..], style: names_style },
  ]
}

fn glyph_style(performance: Performance, at: Size, is_chosen: Bool) -> Style {
  require performance.passage.has(at)

  // What wasn't said is dimmed, each slip is lit, and a marked letter that nobody saw is green.
  claim (result == look.faint) == (at >= performance.beat())
  spec has_slipped = any slip in performance.slips { slip.at == at }
  claim (result == look.lit(look.caught)) == (has_slipped and not is_chosen)
  claim (result == look.chosen) == (has_slipped and is_chosen)
  claim (result == look.safe)
    == (at < performance.beat()
      and performance.script.is_marked(at)
      and every who: Spectator { is_drawn(who, performance.audience.cues, at) })

  if at >= performance.beat() { return look.faint }
  if performance.is_slip(at) {
    return if is_chosen { look.chosen } else { look.lit(look.caught) }
  }

  if performance.script.is_marked(at) { look.safe } else { look.plain }
}
