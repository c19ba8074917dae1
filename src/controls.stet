// The key for each gesture, and the gauges that say what pressing it would do.
import extra/term_ui as ui
import extra/tui { Frame, Style }
import ./audience { Audience }
import ./look
import ./performance { Performance }
import ./spectator { Gesture, Spectator }

pub table key_for(gesture: Gesture) -> Char {
  :head_turn    => 'J'
  :kick         => 'K'
  :eyebrow_lift => 'L'
}

// Takes the letter in either case, so that Caps Lock can't ruin a performance.
pub fn is_typed(capital: Char, help: Str = "") -> Bool {
  ui.is_pressed(:char(capital.lower_ascii()), help: help) or ui.is_pressed(:char(capital))
}

pub const gauge_rows = 2

// A gauge has a block for each glyph that its gesture would hide from everyone, if it's made now.
pub fn draw_gauges(edit frame: Frame, performance: Performance) {
  spacing = min(frame.columns / Gesture.all.size, 26)
  for gesture in Gesture.all {
    middle = frame.columns / 2 + (Int(gesture) - 1) * spacing
    frame.put(middle - gesture.title.size / 2 - 2, 0, " {key_for(gesture)} ", look.lit(look.key))
    frame.append(" {gesture.title}", look.strong)

    now = blocks(performance, gesture)
    fresh = reach(Audience(0), gesture)
    frame.put(middle - fresh / 2, 1, "■".repeat(now), gauge_style(now, fresh))
    frame.append("·".repeat(fresh - now), look.faint)
  }
}

// A gauge is empty while its key is ignored, or it would promise letters that stay in view.
fn blocks(performance: Performance, gesture: Gesture) -> Size {
  if performance.is_making(gesture) { 0 } else { reach(performance.audience, gesture) }
}

fn reach(audience: Audience, gesture: Gesture) -> Size {
  claim every who: Spectator { result <= who.hold(gesture, audience.boredom(who, gesture)) }
  claim any who: Spectator { result == who.hold(gesture, audience.boredom(who, gesture)) }

  holds = Spectator.all.map(who => who.hold(gesture, audience.boredom(who, gesture)))
  holds.min() else panic("there are spectators")
}

pub fn gauge_style(left: Int, full: Int) -> Style {
  if left * 3 >= full * 2 {
    look.safe
  } else if left * 3 >= full {
    look.exposed
  } else {
    look.caught
  }
}

// The game never calls this. It's here to carry the claims that tie a gauge to its key.
//
// Presses the key in a copy of the performance, and returns how many glyphs its gauge promised and
// how many are then hidden.
pub fn try_key(performance: Performance, gesture: Gesture) -> (Size, Int) {
  // A gauge never promises more than its key gives. If everyone was watching, it's exact.
  claim result.0 == blocks(performance, gesture) and result.1 >= result.0
  claim if performance.audience.longest_hold() == 0 { result.1 == result.0 }

  var pressed = copy performance
  pressed.make(gesture)
  (blocks(performance, gesture), pressed.audience.shortest_hold())
}
