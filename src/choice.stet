// The slip that's chosen in a review, and the line that says why it happened.
import extra/term_ui as ui
import ./look
import ./performance { Performance }
import ./reason { Reason }

// `index` counts the performance's slips, and `at` its glyphs. The reason is kept, since finding it
// replays every gesture.
pub type Choice { index: Size, pub readonly at: Size, reason: Reason }

pub fn Choice.new(performance: Performance, index: Size) -> Choice {
  at = performance.slips[index].at
  Choice { index, at, reason: reason.for_slip(performance, at) }
}

// It stops at the first slip and at the last.
pub fn Choice.moved(self, performance: Performance, step: Int) -> Choice {
  Choice(performance, (@index + step).clamp(0, performance.slips.size - 1))
}

// This lies over the panel's bottom border, since the smallest screen has no row to spare. If it's
// wider than the panel's contents, it covers the corners too.
pub fn Choice.show_reason(self, performance: Performance, columns: Size) {
  line = "Slip {@index + 1} of {performance.slips.size}: {@reason.sentence()}"
  margin = if line.size + 2 <= columns { " " } else { "" }
  ui.overlay(:below, () => ui.label("{margin}{line}{margin}", style: look.key))
}
