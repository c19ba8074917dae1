// What the audience makes of a whole performance.
import ./audience { is_drawn }
import ./performance { Performance }
import ./spectator { Spectator }

pub table Verdict | remark: Str {
  ovation         | "A standing ovation! They'd swear the dummy is alive."
  warm            | "Warm applause. Only the sharp-eyed have their doubts."
  polite          | "Polite clapping. They know who did the talking."
  silence         | "Silence. The dummy is looking for a new partner."
}

// There's no verdict until all of the script has been spoken.
pub fn earned_by(performance: Performance) -> Verdict? {
  claim (result is none) == (performance.spoken() < performance.script.length())

  spec slips = performance.slips.size
  spec marked = performance.script.marks.count_of(true)
  claim match result {
    some(:ovation) => slips == 0
    some(:warm) => 0 < slips * 5 <= marked
    some(:polite) => slips * 2 <= marked < slips * 5
    some(:silence) => slips <= marked < slips * 2
    none => true
  }

  // An ovation is never given, or withheld, unfairly.
  claim if result is some(earned) {
    (earned is :ovation) == every at in 0..performance.script.length() {
      every who: Spectator {
        if performance.script.is_marked(at) { is_drawn(who, performance.audience.cues, at) }
      }
    }
  }

  if performance.spoken() < performance.script.length() { return none }
  for_share(performance.slips.size, performance.script.marked_count)
}

fn for_share(slips: Size, marked: Size) -> Verdict {
  if slips == 0 { return :ovation }
  if slips * 5 <= marked { return :warm }
  if slips * 2 <= marked { :polite } else { :silence }
}

test "the verdict goes by the share of marked letters that slipped" {
  expect for_share(0, each(0, 20)).remark.contains("ovation")
  expect for_share(each(1, 4), 20).remark.starts_with("Warm")
  expect for_share(each(5, 10), 20).remark.starts_with("Polite")
  expect for_share(each(11, 20), 20).remark.starts_with("Silence")
}
