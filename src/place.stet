// Where a review is scrolled to. term_ui's list only knows a row, and wrapping renumbers those, so
// the player's place is kept here as a glyph of the script.
import extra/term_ui as ui
import ./transcript { Layout, SlipRows }
import ./wrapping { Wrapping }

// What has to be done to keep the place and the list together.
type Task =
  // The list was scrolled to the place, and no key has been pressed since.
  | rest
  // A key has been pressed, so the place is wherever the list now is.
  | follow_list
  // The panel has changed its size, so the list goes back to the place.
  | restore
  // The list goes back to the place, or to the chosen slip if that's out of view from there.
  | seek_choice

pub type Place {
  // The first glyph of the line that was scrolled to the top. Resizing doesn't change it.
  glyph: Size,
  // The row of that glyph's line that belongs at the top, or as near as the end allows.
  row: Size = 0,
  // The panel as it was last drawn. `row` is counted in this layout.
  layout: Layout? = none,
  height: Size = 0,
  task: Task = :seek_choice,
}

pub fn Place.new(first_glyph: Size) -> Place { Place { glyph: first_glyph } }

// Brings the chosen slip into view, when the list is next drawn.
pub fn Place.seek_choice(edit self) { @task = :seek_choice }

const list_name = "transcript"

// Draws the rows as a list that's scrolled to the place. `chosen` is the chosen slip's glyph.
pub fn Place.show_list(edit self, wrapping: Wrapping, height: Size, chosen: Size?) {
  // The items are rows and not lines, since the list only says which item is at its top.
  ui.scroll_list(list_name, wrapping.row_count(), row => {
    ui.styled_text(wrapping.row(row, chosen), wraps: false)
  })

  ui.intercept_keys(_ => {
    if @task is :rest { @task = :follow_list }
    false
  })

  // If the list has no rows yet, the size is only a guess, and mustn't be taken for a resize.
  (top, bottom) = ui.visible_items(list_name)
  if bottom == 0 { return @restore() }

  @fit_to(wrapping, height)
  match @task {
    :rest => {}
    // A list that's squeezed to no height still reports the rows that it showed last.
    :follow_list => if height > 0 { @move_to(wrapping, top) }
    :restore => @scroll_list()
    :seek_choice => {
      if chosen is some(at) { @move_to_slip(wrapping, at) }
      @scroll_list()
    }
  }
}

// A change of width puts the first row of the glyph's line at the top. A change of height alone
// keeps the very row.
fn Place.fit_to(edit self, wrapping: Wrapping, height: Size) {
  if @layout != wrapping.layout {
    (@layout, @row) = (wrapping.layout, wrapping.row_for_glyph(@glyph))
    @restore()
  }

  if @height != height {
    @height = height
    @restore()
  }
}

// Seeking the choice restores the place too, so it's left to do that.
fn Place.restore(edit self) {
  if @task is not :seek_choice { @task = :restore }
}

fn Place.scroll_list(edit self) {
  ui.scroll_to(list_name, @row)
  @task = :rest
}

fn Place.move_to(edit self, wrapping: Wrapping, row: Size) {
  (@glyph, @row) = (wrapping.glyph_for_row(row), row)
}

// If that wouldn't scroll the list, the place is kept.
fn Place.move_to_slip(edit self, wrapping: Wrapping, at: Size) {
  last_top = max(wrapping.row_count() - @height, 0)
  from = min(@row, last_top)
  to = min(top_for(wrapping.slip_rows(at), from, @height), last_top)
  if to != from { @move_to(wrapping, to) }
}

// This is `top` if the slip is in view from there, and otherwise the top of the slip's line.
fn top_for(slip: SlipRows, top: Size, height: Size) -> Size {
  // Its witnesses matter more than the row of gestures, if only one of them fits.
  first = if slip.witnesses + 1 - slip.letter == height { slip.letter } else { slip.first }
  if top <= first and slip.witnesses < top + height { top } else { first }
}
