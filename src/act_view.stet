// The screen and the keys during a performance or a practice.
import extra/term_ui as ui
import extra/tui { Run }
import ./act { Act }
import ./alt
import ./controls
import ./look
import ./performance { Performance, lead_out }
import ./seats
import ./spectator { Gesture }
import ./stage
import ./stall
import ./ticker

const min_rows_for_seats = 14

// Returns true when the performance has ended, or the player has walked off.
pub fn show(edit act: Act, is_practice: Bool) -> Bool {
  ui.with_size((_, rows) => draw(act, is_practice, rows))
  if act.is_paused { wait(edit act) } else { play(edit act) }
}

// A short screen gives up the stage first and then the seats, since the game needs neither.
fn draw(act: Act, is_practice: Bool, rows: Size) {
  audience = act.performance.audience
  heading(act.performance, is_practice)
  ui.canvas((edit frame) => stage.draw(edit frame, act.performance))
  ui.canvas(height: :fixed(ticker.rows), (edit frame) => ticker.draw(edit frame, act.performance))
  ui.styled_text([commentary(act)], wraps: false, align: :center)
  if rows >= min_rows_for_seats {
    ui.canvas(height: :fixed(seats.rows + 1), (edit frame) => seats.draw(edit frame, audience))
  }

  ui.canvas(height: :fixed(controls.gauge_rows), (edit frame) => {
    controls.draw_gauges(edit frame, act.performance)
  })

  ui.key_help()
}

fn play(edit act: Act) -> Bool {
  for gesture in Gesture.all {
    if controls.is_typed(controls.key_for(gesture)) { act.performance.make(gesture) }
  }

  if ui.is_pressed(:char(' '), help: "pause or leave")
      or alt.is_escape_pressed()
      or controls.is_typed('Q') {
    act.is_paused = true
  }

  // A beat that comes late, or while the screen is frozen, isn't made up for. So the script never
  // jumps over a letter.
  if not ui.every("beat", act.pace.beat) or stall.is_stalled() { return false }
  act.performance.speak()
  act.performance.is_over()
}

fn wait(edit act: Act) -> Bool {
  if ui.is_pressed(:char(' '), help: "carry on") or alt.is_escape_pressed() {
    act.is_paused = false
  }

  controls.is_typed('Q', help: "walk off")
}

fn heading(performance: Performance, is_practice: Bool) {
  title = if is_practice { "Practice" } else { performance.script.title }
  slips = performance.slips.size
  ui.row(gap: 2, padding: (1, 0), () => {
    ui.label(title, style: look.strong, width: :at_most(24))
    ui.progress_bar(performance.spoken(), performance.passage.length(), style: look.faint)
    ui.label("Slips: {slips}", style: if slips == 0 { look.safe } else { look.caught })
  })
}

fn commentary(act: Act) -> Run {
  beat = act.performance.beat()
  if act.is_paused {
    return Run { text: " Paused ", style: look.lit(look.strong) }
  }

  if beat <= 0 {
    return Run { text: "Press J, K or L just before a lit letter reaches the ▼" }
  }

  if act.performance.slips.last() is some(slip) and beat <= slip.at + lead_out {
    names = slip.witnesses.map(who => who.title).join(", ")
    letter = look.visible(act.performance.script.glyph(slip.at))
    return Run { text: "{names} saw that “{letter}”!", style: look.caught }
  }

  Run { text: "" }
}
