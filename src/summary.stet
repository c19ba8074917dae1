// The lines at the top of a review: how the act went, and who saw how many slips.
import extra/term_ui as ui
import extra/tui { Run }
import ./comparison
import ./look
import ./performance { Performance }
import ./spectator { Spectator }
import ./verdict

// A narrower screen needs its whole width for a practice's heading.
const min_columns_for_margin = 53

// If `run` is a practice, `original` is the performance that it came from.
pub fn show(run: Performance, original: Frozen<Performance>?, columns: Size, max_rows: Size) {
  margin: Size = if original is not none and columns < min_columns_for_margin { 0 } else { 2 }
  ui.column(height: :at_most(max_rows), padding: (margin, 0), () => {
    if run.spoken() < run.passage.length() {
      show_walking_off(run)
    } else if original is some(performance) {
      show_comparison(run, performance.value, max(columns - 2 * margin, 0))
    } else {
      show_verdict(run)
    }

    if not run.slips.is_empty() { show_tally(run) }
  })
}

fn show_walking_off(run: Performance) {
  ui.text("You walked off before the end.", style: look.exposed)
  ui.text("{slip_count(run)} so far. What you didn't say is dimmed.")
}

fn show_comparison(practice: Performance, performance: Performance, columns: Size) {
  text = match comparison.for_practice(practice, performance) {
    :slips(count) => "Practice: {slip_count(practice)}, where the performance had {count}."
    :ended_early => "Practice: {slip_count(practice)}. The performance ended early."
  }

  // It's given a row at a time, so that a short screen cuts the tally and not this.
  style = if practice.slips.is_empty() { look.safe } else { look.exposed }
  for row in tui.wrap([Run { text, style }], columns) { ui.styled_text(row, wraps: false) }
}

fn show_verdict(performance: Performance) {
  earned = verdict.earned_by(performance) else panic("a performance is the whole script")
  marked = performance.script.marked_count.with_noun("marked letter", "marked letters")
  ui.text(earned.remark, style: if earned is :ovation { look.safe } else { look.exposed })
  ui.text("{slip_count(performance)} in {marked}.")
}

fn show_tally(run: Performance) {
  tally = Spectator.all.map(who => "{who.title} {run.slips.count(slip => slip.witnesses.has(who))}")
  ui.text("Seen by: {tally.join(", ")}")
}

fn slip_count(run: Performance) -> Text { run.slips.size.with_noun("slip", "slips") }
