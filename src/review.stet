// The screen after a performance or a practice: a summary, the transcript, and the reason for one
// chosen slip.
import extra/term_ui as ui
import ./choice { Choice }
import ./performance { Performance }
import ./place { Place }
import ./script { covers }
import ./stall
import ./summary
import ./transcript { Layout }
import ./wrapping { Wrapping }

pub type Review {
  pub readonly performance: Frozen<Performance>,
  // There's none if there are no slips.
  choice: Choice?,
  place: Place,
  // As it was last wrapped. A long script takes too long to wrap again for each frame.
  wrapping: Wrapping? = none,
  // When it reached the screen, by `ui.elapsed`.
  shown_at: Duration? = none,
  // Whether it has made way for a practice.
  pub readonly was_set_aside: Bool = false,
}
  // The wrapping that's kept has all of this passage.
  claim if @wrapping is some(wrapping) {
    covers(wrapping.line_ends.value, @performance.passage.start(), @performance.passage.end)
  }

pub fn Review.new(take performance: Performance) -> Review {
  choice: Choice? = if performance.slips.is_empty() { none } else { Choice(performance, 0) }
  place = Place(performance.passage.start())
  Review { performance: Frozen.of(performance), choice, place }
}

// The glyph of the chosen slip.
pub fn Review.chosen_letter(self) -> Size? { @choice?.at }

// The panel's borders, and room in it for a line of the script with two of its slips.
const min_panel_rows = 5

// If this is a practice's review, `original` is the review of the performance.
pub fn Review.show(edit self, original: Review?) {
  // The first frame may be slow to wrap, or wait for the terminal, so the time is taken after it.
  if @shown_at is none and ui.every("shown", 10ms) and not stall.is_stalled() {
    @shown_at = ui.elapsed()
  }

  if ui.is_pressed(:left) { @move_choice(-1) }
  if ui.is_pressed(:right) { @move_choice(1) }

  ui.with_size((columns, rows) => {
    // On a short screen the summary is cut, so that it can't crowd out the script.
    summary.show(@performance.value, original?.performance, columns, max(rows - min_panel_rows, 0))
    @show_transcript()
  })
}

fn Review.move_choice(edit self, step: Int) {
  choice = @choice else return
  @choice = choice.moved(@performance.value, step)
  @place.seek_choice()
}

// When it's next shown, it has a new first second, and scrolls back to where it was.
pub fn Review.set_aside(edit self) {
  @shown_at = none
  @was_set_aside = true
  @place.seek_choice()
}

// Space, Q and Esc also pause, so in a review's first second they're taken to be meant for that.
pub fn Review.is_in_first_second(self) -> Bool {
  shown_at = @shown_at else return true
  ui.elapsed() - shown_at < 1s
}

fn Review.show_transcript(edit self) {
  title = copy @performance.script.title
  ui.panel(title, padding: (1, 0), () => ui.with_size((columns, height) => {
    // The scrollbar takes a column, and has a blank one before it.
    wrapping = @wrap(Layout(max(columns - 2, 0)))
    @place.show_list(wrapping, height, @chosen_letter())
    if @choice is some(choice) { choice.show_reason(@performance.value, columns) }
  }))
}

fn Review.wrap(edit self, layout: Layout) -> Wrapping {
  claim covers(result.line_ends.value, @performance.passage.start(), @performance.passage.end)

  if @wrapping is some(wrapping) and wrapping.layout == layout { return wrapping }
  wrapping = Wrapping(@performance, layout)
  @wrapping = wrapping
  wrapping
}
