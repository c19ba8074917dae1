// The picture of the audience: where each spectator is looking, and how much interest they have
// left in each gesture.
import extra/tui { Frame }
import ./audience { Audience }
import ./controls
import ./look
import ./spectator { Boredom, Gesture, Spectator, patience }

pub const rows = 5

table hat(who: Spectator) -> Str {
  :ada  => "╭─►•◄─╮"
  :bert => "▄▄███▄▄"
  :cleo => "╭@@@@@╮"
  :dot  => "╭─(_)─╮"
  :enzo => "╭/////╮"
  :finn => "╭─\\|/─╮"
}

const levels = ["·", "▁", "▂", "▃", "▄", "▅", "▆", "▇"]

pub fn draw(edit frame: Frame, audience: Audience) {
  spacing = min(frame.columns / Spectator.all.size, 14)
  first = (frame.columns - spacing * (Spectator.all.size - 1)) / 2
  for who in Spectator.all {
    draw_seat(edit frame, first + Int(who) * spacing, who, audience)
  }
}

fn draw_seat(edit frame: Frame, middle: Int, who: Spectator, audience: Audience) {
  // The performer is on the left of the stage, and the dummy is on the right.
  (eyes, chin, style) = if audience.hold_left(who) == 0 {
    ("│● ●  │", "╰━━───╯", look.exposed)
  } else {
    ("│  ● ●│", "╰───◡─╯", look.safe)
  }

  for row, line in [hat(who), eyes, chin, who.title] {
    look.put_centered(edit frame, middle, row, line, style)
  }

  for gesture in Gesture.all {
    interest = max(patience - audience.boredom(who, gesture), 0)
    level = levels[(interest * (levels.size - 1)).ceil_div(patience)]
    frame.put(middle - 4 + 3 * Int(gesture), 4, "{controls.key_for(gesture)}", look.faint)
    frame.append(level, controls.gauge_style(interest, patience))
  }
}
