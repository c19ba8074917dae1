// The screen after a performance or a practice: a summary, the transcript, and the reason for one
// chosen slip.
import extra/term_ui as ui
import ./look
import ./performance { Performance }
import ./reason { Reason }
import ./script { covers }
import ./stall
import ./summary
import ./transcript { Layout }
import ./wrapping { Wrapping }

// Where the player is in the script. The list only knows a row, and wrapping renumbers those.
type Place {
  // The first glyph of the line that was scrolled to the top. Resizing doesn't change it.
  glyph: Size,
  // The row of that glyph's line that belongs at the top, or as near as the end allows.
  row: Size = 0,
  // The layout that `row` is counted in.
  layout: Layout? = none,
  // The panel's height when the list was scrolled there, or none if that has to be done again.
  height: Size? = none,
  // Whether a key has been pressed since then. If so, the place is wherever the list now is.
  follows_list: Bool = false,
}

// One of the performance's slips. Its reason is kept, since finding that replays every gesture.
type Choice { index: Size, at: Size, reason: Reason }

fn Choice.new(performance: Performance, index: Size) -> Choice {
  at = performance.slips[index].at
  Choice { index, at, reason: reason.for_slip(performance, at) }
}

pub type Review {
  pub readonly performance: Frozen<Performance>,
  // There's none if there are no slips.
  choice: Choice?,
  place: Place,
  // Whether the chosen slip has yet to be brought into view.
  seeks_choice: Bool = true,
  // As it was last wrapped. A long script takes too long to wrap again for each frame.
  wrapping: Wrapping? = none,
  // When it reached the screen, by `ui.elapsed`.
  shown_at: Duration? = none,
  // Whether it has made way for a practice.
  pub readonly was_set_aside: Bool = false,
}
  // The wrapping that's kept has all of this passage.
  claim if @wrapping is some(wrapping) {
    covers(wrapping.line_ends.value, @performance.passage.start(), @performance.passage.end)
  }

pub fn Review.new(take performance: Performance) -> Review {
  choice: Choice? = if performance.slips.is_empty() { none } else { Choice(performance, 0) }
  place = Place { glyph: performance.passage.start() }
  Review { performance: Frozen.of(performance), choice, place }
}

// The glyph of the chosen slip.
pub fn Review.chosen_letter(self) -> Size? { @choice?.at }

// The panel's borders, and room in it for a line of the script with two of its slips.
const min_panel_rows = 5

// If this is a practice's review, `original` is the review of the performance.
pub fn Review.show(edit self, original: Review?) {
  // The first frame may be slow to wrap, or wait for the terminal, so the time is taken after it.
  if @shown_at is none and ui.every("shown", 10ms) and not stall.is_stalled() {
    @shown_at = ui.elapsed()
  }

  ui.intercept_keys(_ => {
    @place.follows_list = true
    false
  })

  if ui.is_pressed(:left) { @move_choice(-1) }
  if ui.is_pressed(:right) { @move_choice(1) }

  ui.with_size((columns, rows) => {
    // On a short screen the summary is cut, so that it can't crowd out the script.
    summary.show(@performance.value, original?.performance, columns, max(rows - min_panel_rows, 0))
    @show_transcript()
  })
}

fn Review.move_choice(edit self, step: Int) {
  from = @choice?.index else return
  @choice = Choice(@performance.value, (from + step).clamp(0, @performance.slips.size - 1))
  @seeks_choice = true
}

// When it's next shown, it has a new first second, and scrolls back to where it was.
pub fn Review.set_aside(edit self) {
  @shown_at = none
  @was_set_aside = true
  @place.height = none
  @seeks_choice = true
}

// Space, Q and Esc also pause, so in a review's first second they're taken to be meant for that.
pub fn Review.is_in_first_second(self) -> Bool {
  shown_at = @shown_at else return true
  ui.elapsed() - shown_at < 1s
}

fn Review.show_transcript(edit self) {
  title = copy @performance.script.title
  ui.panel(title, padding: (1, 0), () => ui.with_size((columns, height) => {
    // The scrollbar takes a column, and has a blank one before it.
    wrapping = @wrap(Layout(max(columns - 2, 0)))

    // The items are rows and not lines, since the list only says which item is at its top.
    ui.scroll_list("transcript", wrapping.row_count(), row => {
      ui.styled_text(wrapping.row(row, @chosen_letter()), wraps: false)
    })

    if @choice is some(choice) { show_reason(choice, @performance.slips.size, columns) }
    @keep_place(wrapping, height)
  }))
}

// After a key, the place follows the list. After a resize, the list is put back at the place.
fn Review.keep_place(edit self, wrapping: Wrapping, height: Size) {
  (top, bottom) = ui.visible_items("transcript")
  if bottom == 0 {
    // The list has no room, or is new and its size is only a guess.
    @place.height = none
    return
  }

  if @place.layout != wrapping.layout {
    row = wrapping.row_for_glyph(@place.glyph)
    @place = Place { glyph: @place.glyph, row, layout: wrapping.layout }
  }

  if @place.height == height {
    // A list that's squeezed to no height still reports the rows that it showed last.
    if @place.follows_list and height > 0 { @move_place(wrapping, top) }
    if not @seeks_choice { return }
  }

  if replace(edit @seeks_choice, false) {
    last_top = max(wrapping.row_count() - height, 0)
    from = min(@place.row, last_top)
    to = min(@top_row(wrapping, from, height), last_top)
    if to != from { @move_place(wrapping, to) }
  }

  ui.scroll_to("transcript", @place.row)
  @place = Place { ..@place, height, follows_list: false }
}

fn Review.move_place(edit self, wrapping: Wrapping, row: Size) {
  @place = Place { ..@place, glyph: wrapping.glyph_for_row(row), row }
}

// This lies over the panel's bottom border, since the smallest screen has no row to spare. If it's
// wider than the panel's contents, it covers the corners too.
fn show_reason(choice: Choice, slip_count: Size, columns: Size) {
  line = "Slip {choice.index + 1} of {slip_count}: {choice.reason.sentence()}"
  margin = if line.size + 2 <= columns { " " } else { "" }
  ui.overlay(:below, () => ui.label("{margin}{line}{margin}", style: look.key))
}

// This is `top` if the chosen slip is in view from there, and otherwise the top of the slip's line.
fn Review.top_row(self, wrapping: Wrapping, top: Size, height: Size) -> Size {
  at = @chosen_letter() else return top
  slip = wrapping.slip_rows(at)

  // Its witnesses matter more than the row of gestures, if only one of them fits.
  first = if slip.witnesses + 1 - slip.letter == height { slip.letter } else { slip.first }
  if top <= first and slip.witnesses < top + height { top } else { first }
}

fn Review.wrap(edit self, layout: Layout) -> Wrapping {
  claim covers(result.line_ends.value, @performance.passage.start(), @performance.passage.end)

  if @wrapping is some(wrapping) and wrapping.layout == layout { return wrapping }
  wrapping = Wrapping(@performance, layout)
  @wrapping = wrapping
  wrapping
}
