// A performance that's under way: how fast it goes, and whether it's paused.
import ./performance { Performance }
import ./script { Script }

// `beat` is the time for one glyph. These are about 90, 125 and 160 words of English a minute.
pub table Pace | beat: Duration {
  slow         | 125ms
  steady       | 90ms
  brisk        | 70ms
}

pub data Act { performance: Performance, pace: Pace, is_paused: Bool = false }

pub fn Act.new(take script: Frozen<Script>, pace: Pace) -> Act {
  Act { performance: Performance(script), pace }
}
