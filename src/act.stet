// A performance or a practice that's under way: how fast it goes, and whether it's paused.
import ./passage { Passage }
import ./performance { Performance }
import ./script { Script }

// `beat` is the time for one glyph. These are about 90, 125 and 160 words of English a minute.
pub table Pace | beat: Duration {
  slow         | 125ms
  steady       | 90ms
  brisk        | 70ms
}

pub data Act {
  performance: Performance,
  pace: Pace,
  is_paused: Bool = false,
  is_practice: Bool = false,
}

pub fn Act.new(take script: Frozen<Script>, pace: Pace) -> Act {
  Act { performance: Performance(script), pace }
}

// A practice of the passage around this letter of the performance.
pub fn Act.practice(performance: Performance, letter: Size, pace: Pace, is_paused: Bool) -> Act {
  passage = Passage.around(performance.script.value, letter)
  Act { performance: performance.rewound(passage), pace, is_paused, is_practice: true }
}
