// The screen after a performance or a practice: a summary, the transcript, and the reason for one
// chosen slip.
import extra/term_ui as ui
import ./choice { Choice }
import ./first_second { FirstSecond }
import ./performance { Performance }
import ./place { Place }
import ./script { covers }
import ./summary
import ./transcript { Layout }
import ./wrapping { Wrapping }

pub type Review {
  pub readonly performance: Frozen<Performance>,
  // There's none if there are no slips.
  choice: Choice?,
  place: Place,
  // As it was last wrapped. A long script takes too long to wrap again for each frame.
  wrapping: Wrapping? = none,
  first_second: FirstSecond = FirstSecond(:act),
}
  // The wrapping that's kept has all of this passage.
  claim if @wrapping is some(wrapping) {
    covers(wrapping.line_ends.value, @performance.passage.start(), @performance.passage.end)
  }

pub fn Review.new(take performance: Performance) -> Review {
  choice: Choice? = if performance.slips.is_empty() { none } else { Choice(performance, 0) }
  place = Place(performance.passage.start())
  Review { performance: Frozen.of(performance), choice, place }
}

// The glyph of the chosen slip.
pub fn Review.chosen_letter(self) -> Size? { @choice?.at }

// The panel's borders, and room in it for a line of the script with two of its slips.
const min_panel_rows = 5

// If this is a practice's review, `original` is the review of the performance.
pub fn Review.show(edit self, original: Review?) {
  if ui.is_pressed(:left) { @move_choice(-1) }
  if ui.is_pressed(:right) { @move_choice(1) }

  ui.with_size((columns, rows) => {
    // On a short screen the summary is cut, so that it can't crowd out the script.
    summary.show(@performance.value, original?.performance, columns, max(rows - min_panel_rows, 0))
    @show_transcript()
  })

  // This comes last, since even a key that's ignored takes the player's place afresh.
  @first_second.ignore_early_keys()
}

fn Review.move_choice(edit self, step: Int) {
  choice = @choice else return
  @choice = choice.moved(@performance.value, step)
  @place.seek_choice()
}

// When it's next shown, it has a new first second, and scrolls back to where it was.
pub fn Review.set_aside(edit self) {
  @first_second = FirstSecond(:practice_review)
  @place.seek_choice()
}

fn Review.show_transcript(edit self) {
  title = copy @performance.script.title
  ui.panel(title, padding: (1, 0), () => ui.with_size((columns, height) => {
    // The scrollbar takes a column, and has a blank one before it.
    wrapping = @wrap(Layout(max(columns - 2, 0)))
    @place.show_list(wrapping, height, @chosen_letter())
    if @choice is some(choice) { choice.show_reason(@performance.value, columns) }
  }))
}

fn Review.wrap(edit self, layout: Layout) -> Wrapping {
  claim covers(result.line_ends.value, @performance.passage.start(), @performance.passage.end)

  if @wrapping is some(wrapping) and wrapping.layout == layout { return wrapping }
  wrapping = Wrapping(@performance, layout)
  @wrapping = wrapping
  wrapping
}
