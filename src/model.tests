// A slow, plain model of the audience, from README.md's words. It shares no rule with the game.

// A spectator as README.md describes one, who counts down a hold and each boredom, beat by beat.
pub data PlainSpectator {
  spans: [Int; 3],
  wears: [Int; 3],
  boredom: [Int; 3] = [0; 3],
  hold: Int = 0,
}

pub const plain_audience = [
  PlainSpectator { spans: [10, 16, 11], wears: [45, 127, 28] },
  PlainSpectator { spans: [16, 18, 9], wears: [45, 127, 28] },
  PlainSpectator { spans: [11, 17, 12], wears: [67, 85, 28] },
  PlainSpectator { spans: [17, 19, 10], wears: [45, 85, 42] },
  PlainSpectator { spans: [11, 21, 8], wears: [67, 85, 28] },
  PlainSpectator { spans: [10, 20, 7], wears: [45, 85, 42] },
]

pub fn PlainSpectator.see(edit self, gesture: Int) {
  @hold = max(@hold, @spans[gesture] * (140 - @boredom[gesture]) / 140)
  @boredom[gesture] = min(@boredom[gesture] + @wears[gesture], 170)
}

pub fn PlainSpectator.pass_beat(edit self) {
  @hold = max(@hold - 1, 0)
  for edit boredom in @boredom { boredom = max(boredom - 1, 0) }
}
