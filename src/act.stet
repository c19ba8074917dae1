// A performance or a practice that's under way: how fast it goes, and whether it's paused.
import ./passage { Passage }
import ./performance { Performance }
import ./script { Script }

// `beat` is the time for one glyph. These are about 90, 125 and 160 words of English a minute.
pub table Pace | beat: Duration {
  slow         | 125ms
  steady       | 90ms
  brisk        | 70ms
}

pub data Act { performance: Performance, pace: Pace, is_paused: Bool = false }

pub fn Act.new(take script: Frozen<Script>, pace: Pace) -> Act {
  Act { performance: Performance(script), pace }
}

// A practice of the passage around this letter of the performance.
pub fn Act.practice(performance: Performance, letter: Size, pace: Pace, is_paused: Bool) -> Act {
  // **A faithful practice.** Paused or not, it starts from the same beat, after the same gestures.
  spec run = result.performance
  claim run.script == performance.script and run.slips.is_empty() and run.beat() == letter - 30
  claim run.passage.first_beat == letter - 30
  claim run.passage.end == min(letter + 21, performance.script.length())
  claim run.audience.cues == performance.audience.cues_before(letter - 30)

  passage = Passage.around(performance.script.value, letter)
  Act { performance: performance.rewound(passage), pace, is_paused }
}
