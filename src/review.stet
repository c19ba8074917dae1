// The screen after a performance: a verdict, and the transcript.
import extra/term_ui as ui
import ./audience { is_drawn }
import ./look
import ./performance { Performance }
import ./script { covers }
import ./spectator { Spectator }
import ./stall
import ./transcript { Layout }

// The script as it was last wrapped. A long one takes too long to wrap again for each frame.
type Wrapping { layout: Layout, line_ends: Frozen<List<Size>> }

pub type Review {
  pub readonly performance: Frozen<Performance>,
  wrapping: Wrapping? = none,
  // When it reached the screen, by `ui.elapsed`.
  shown_at: Duration? = none,
}
  // The wrapping that's kept has all of this script.
  claim if @wrapping is some(wrapping) {
    covers(wrapping.line_ends.value, @performance.script.length())
  }

pub fn Review.new(take performance: Performance) -> Review {
  Review { performance: Frozen.of(performance) }
}

// The panel's borders, and room in it for a line of the script with two of its slips.
const min_panel_rows = 5

pub fn Review.show(edit self) {
  // The first frame may be slow to wrap, or wait for the terminal, so the time is taken after it.
  if @shown_at is none and ui.every("shown", 10ms) and not stall.is_stalled() {
    @shown_at = ui.elapsed()
  }

  ui.with_size((_, rows) => {
    // On a short screen the summary is cut, so that it can't crowd out the script.
    height: ui.Length = :at_most(max(rows - min_panel_rows, 0))
    ui.column(height: height, padding: (2, 0), () => summary(@performance.value))
    @show_transcript()
  })
}

// Q and Esc also pause the act, so in a review's first second they're taken to be meant for that.
pub fn Review.is_in_first_second(self) -> Bool {
  shown_at = @shown_at else return true
  ui.elapsed() - shown_at < 1s
}

fn Review.show_transcript(edit self) {
  title = copy @performance.script.title
  ui.panel(title, padding: (1, 0), () => ui.with_size((columns, _) => {
    // The scrollbar takes a column, and has a blank one before it.
    layout = Layout(max(columns - 2, 0))
    ends = @line_ends(layout)
    ui.scroll_list("transcript", ends.value.size, line => {
      start = if line == 0 { 0 } else { ends.value[line - 1] }
      for row in transcript.rows(@performance.value, start, ends.value[line], layout) {
        ui.styled_text(row, wraps: false)
      }
    })
  }))
}

fn Review.line_ends(edit self, layout: Layout) -> Frozen<List<Size>> {
  claim covers(result.value, @performance.script.length())

  if @wrapping is some(wrapping) and wrapping.layout == layout { return wrapping.line_ends }
  line_ends = Frozen.of(transcript.line_ends(@performance.script.value, layout))
  @wrapping = Wrapping { layout, line_ends }
  line_ends
}

fn summary(performance: Performance) {
  slips = performance.slips
  slip_count = slips.size.with_noun("slip", "slips")
  marked = performance.script.marked_count
  if verdict(performance) is some(earned) {
    ui.text(earned.remark, style: if earned is :ovation { look.safe } else { look.exposed })
    ui.text("{slip_count} in {marked.with_noun("marked letter", "marked letters")}.")
  } else {
    ui.text("You walked off before the end.", style: look.exposed)
    ui.text("{slip_count} so far. What you didn't say is dimmed.")
  }

  if not slips.is_empty() {
    tally = Spectator.all.map(who => "{who.title} {slips.count(slip => slip.witnesses.has(who))}")
    ui.text("Seen by: {tally.join(", ")}")
  }
}

table Verdict | remark: Str {
  ovation     | "A standing ovation! They'd swear the dummy is alive."
  warm        | "Warm applause. Only the sharp-eyed have their doubts."
  polite      | "Polite clapping. They know who did the talking."
  silence     | "Silence. The dummy is looking for a new partner."
}

// There's no verdict until all of the script has been spoken.
fn verdict(performance: Performance) -> Verdict? {
  claim (result is none) == (performance.spoken() < performance.script.length())

  spec slips = performance.slips.size
  spec marked = performance.script.marks.count_of(true)
  claim match result {
    some(:ovation) => slips == 0
    some(:warm) => 0 < slips * 5 <= marked
    some(:polite) => slips * 2 <= marked < slips * 5
    some(:silence) => slips <= marked < slips * 2
    none => true
  }

  // An ovation is never given, or withheld, unfairly.
  claim if result is some(earned) {
    (earned is :ovation) == every at in 0..performance.script.length() {
      every who: Spectator {
        if performance.script.is_marked(at) { is_drawn(who, performance.audience.cues, at) }
      }
    }
  }

  if performance.spoken() < performance.script.length() { return none }
  verdict_for(performance.slips.size, performance.script.marked_count)
}

fn verdict_for(slips: Size, marked: Size) -> Verdict {
  if slips == 0 { return :ovation }
  if slips * 5 <= marked { return :warm }
  if slips * 2 <= marked { :polite } else { :silence }
}

test "the verdict goes by the share of marked letters that slipped" {
  expect verdict_for(0, each(0, 20)).remark.contains("ovation")
  expect verdict_for(each(1, 4), 20).remark.starts_with("Warm")
  expect verdict_for(each(5, 10), 20).remark.starts_with("Polite")
  expect verdict_for(each(11, 20), 20).remark.starts_with("Silence")
}
