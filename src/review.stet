// The screen after a performance: a verdict, and the transcript.
import extra/term_ui as ui
import ./look
import ./performance { Performance }
import ./spectator { Spectator }
import ./transcript { Layout }

// The script as it was last wrapped. A long one takes too long to wrap again for each frame.
type Wrapping { layout: Layout, line_ends: Frozen<List<Size>> }

pub type Review { pub readonly performance: Frozen<Performance>, wrapping: Wrapping? = none }

pub fn Review.new(take performance: Performance) -> Review {
  Review { performance: Frozen.of(performance) }
}

pub fn Review.show(edit self) {
  ui.column(padding: (2, 0), () => summary(@performance.value))
  title = copy @performance.script.title
  ui.panel(title, padding: (1, 0), () => ui.with_size((columns, _) => {
    // The scrollbar takes a column, and has a blank one before it.
    layout = Layout(max(columns - 2, 0))
    ends = @line_ends(layout)
    ui.scroll_list("transcript", ends.value.size, line => {
      start = if line == 0 { 0 } else { ends.value[line - 1] }
      for row in transcript.rows(@performance.value, start, ends.value[line], layout) {
        ui.styled_text(row, wraps: false)
      }
    })
  }))
}

fn Review.line_ends(edit self, layout: Layout) -> Frozen<List<Size>> {
  if @wrapping is some(wrapping) and wrapping.layout == layout { return wrapping.line_ends }
  line_ends = Frozen.of(transcript.line_ends(@performance.script.value, layout))
  @wrapping = Wrapping { layout, line_ends }
  line_ends
}

fn summary(performance: Performance) {
  slips = performance.slips
  slip_count = slips.size.with_noun("slip", "slips")
  marked = performance.script.marked_count
  if performance.spoken() < performance.script.length() {
    ui.text("You walked off before the end.", style: look.exposed)
    ui.text("{slip_count} so far. What you didn't say is dimmed.")
  } else {
    style = if slips.is_empty() { look.safe } else { look.exposed }
    ui.text(verdict(slips.size, marked), style: style)
    ui.text("{slip_count} in {marked.with_noun("marked letter", "marked letters")}.")
  }

  if not slips.is_empty() {
    tally = Spectator.all.map(who => "{who.title} {slips.count(slip => slip.witnesses.has(who))}")
    ui.text("Seen by: {tally.join(", ")}")
  }
}

fn verdict(slips: Size, marked: Size) -> Str {
  if slips == 0 {
    return "A standing ovation! They'd swear the dummy is alive."
  }

  if slips * 5 <= marked {
    return "Warm applause. Only the sharp-eyed have their doubts."
  }

  if slips * 2 <= marked { return "Polite clapping. They know who did the talking." }
  "Silence. The dummy is looking for a new partner."
}

test "the verdict goes by the share of marked letters that slipped" {
  expect verdict(0, each(0, 20)).contains("ovation")
  expect verdict(each(1, 4), 20).starts_with("Warm")
  expect verdict(each(5, 10), 20).starts_with("Polite")
  expect verdict(each(11, 20), 20).starts_with("Silence")
}
