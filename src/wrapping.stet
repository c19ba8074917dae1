// A transcript that's wrapped for one layout, with its rows numbered from the top. Each line of the
// script has one row or several. A row is only drawn when it's asked for.
import extra/tui { Run }
import ./performance { Performance }
import ./script { covers }
import ./transcript { Layout, SlipRows }

pub type Wrapping {
  performance: Frozen<Performance>,
  pub readonly layout: Layout,
  // The glyph and the row at which each line ends, and the next one starts.
  pub readonly line_ends: Frozen<List<Size>>,
  row_ends: Frozen<List<Size>>,
}

pub fn Wrapping.new(performance: Frozen<Performance>, layout: Layout) -> Wrapping {
  claim covers(result.line_ends.value, performance.passage.start(), performance.passage.end)

  line_ends = transcript.line_ends(performance.script.value, performance.passage, layout)
  row_ends = transcript.row_ends(performance.value, line_ends)
  Wrapping { performance, layout, line_ends: Frozen.of(line_ends), row_ends: Frozen.of(row_ends) }
}

pub fn Wrapping.row_count(self) -> Size { @row_ends.value.last() else 0 }

// The slip on the glyph `chosen` stands out.
pub fn Wrapping.row(self, row: Size, chosen: Size?) -> List<Run> {
  line = @line_of_row(row)
  (start, end) = @glyphs(line)
  transcript.rows(@performance.value, start, end, @layout, chosen)[row - @first_row(line)]
}

// The first row of the line that holds this glyph.
pub fn Wrapping.row_for_glyph(self, at: Size) -> Size { @first_row(@line_of_glyph(at)) }

// The first glyph of the line that this row belongs to.
pub fn Wrapping.glyph_for_row(self, row: Size) -> Size { @glyphs(@line_of_row(row)).0 }

// Where the slip on this glyph is drawn.
pub fn Wrapping.slip_rows(self, at: Size) -> SlipRows {
  line = @line_of_glyph(at)
  (start, end) = @glyphs(line)
  transcript.slip_rows(@performance.value, start, end, @first_row(line), at)
}

fn Wrapping.line_of_row(self, row: Size) -> Size {
  @row_ends.value.partition_point(end => end <= row)
}

fn Wrapping.line_of_glyph(self, at: Size) -> Size {
  @line_ends.value.partition_point(end => end <= at)
}

fn Wrapping.first_row(self, line: Size) -> Size {
  if line == 0 { 0 } else { @row_ends.value[line - 1] }
}

// The glyph at which the line starts, and the one at which it ends.
fn Wrapping.glyphs(self, line: Size) -> (Size, Size) {
  ends = @line_ends.value
  (if line == 0 { @performance.passage.start() } else { ends[line - 1] }, ends[line])
}
