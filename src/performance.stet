// One run through a script or a passage of it, in front of an audience. Glyph n is spoken on beat
// n.
import ./audience { Audience, Cue, is_drawn, is_in_order, is_rested, later_cues_are_unseen }
import ./passage { Passage, lead_in }
import ./script { Script }
import ./spectator { Gesture, Spectator }

// Silent beats after the passage, so that a slip on its last letter can be seen.
pub const lead_out = 12

// How many beats the dummy takes to make a gesture.
const gesture_beats = 4

// `at` is the position of the glyph in the script.
pub data Slip { at: Size, witnesses: List<Spectator> }

pub type Performance {
  pub readonly script: Frozen<Script>,
  pub readonly passage: Passage,
  pub readonly audience: Audience,
  pub readonly slips: List<Slip> = [],
}
  claim @passage.end <= @script.length() and @passage.first_beat <= @audience.beat
  // **Fair slips.** Each slip is a marked letter that was spoken while someone was watching, and
  // its witnesses are exactly those who were.
  claim every slip in @slips {
    slip.at < @audience.beat
      and @passage.has(slip.at)
      and @script.is_marked(slip.at)
      and not slip.witnesses.is_empty()
      and every who: Spectator {
        slip.witnesses.has(who) == not is_drawn(who, @audience.cues, slip.at)
      }
  }
  // No such letter is let off.
  claim every at in 0..@audience.beat {
    every who: Spectator {
      if @passage.has(at) and @script.is_marked(at) and not is_drawn(who, @audience.cues, at) {
        any slip in @slips { slip.at == at }
      }
    }
  }
  // Slips are in the script's order, so none is counted twice.
  claim every index in 1..@slips.size { @slips[index - 1].at < @slips[index].at }
  // There are never more slips than marked letters spoken.
  claim @slips.size <= @script.marks[..@passage.start() + @spoken()].count_of(true)

pub fn Performance.new(take script: Frozen<Script>) -> Performance {
  claim result.script.text == (old script).text and result.spoken() == 0
  claim result.audience.cues.is_empty()
  claim result.passage.start() == 0 and result.passage.end == result.script.length()

  passage = Passage.whole(script.value)
  Performance { script, passage, audience: Audience(passage.first_beat) }
}

// A new run through the passage, for the audience as it was when that began.
pub fn Performance.rewound(self, passage: Passage) -> Performance {
  require passage.end <= @script.length()

  claim result.script == @script and result.passage == passage
  claim result.beat() == passage.first_beat and result.slips.is_empty()
  claim result.audience.cues == @audience.cues_before(passage.first_beat)

  audience = audience_after(@audience.cues_before(passage.first_beat), passage.first_beat)
  Performance { script: @script, passage, audience }
}

// The beat that comes next, which is negative during the lead-in.
pub fn Performance.beat(self) -> Int { @audience.beat }

// How many of the passage's glyphs have been spoken.
pub fn Performance.spoken(self) -> Size {
  claim every at in @passage.start()..@passage.end {
    (at < @passage.start() + result) == (at < @beat())
  }

  claim result <= @passage.length()

  (@beat() - @passage.start()).clamp(0, @passage.length())
}

// What's said on this beat. There's only silence on either side of the passage.
pub fn Performance.glyph(self, at: Int) -> Str {
  if @passage.has(at) { @script.glyph(at) } else { " " }
}

pub fn Performance.is_marked(self, at: Int) -> Bool { @passage.has(at) and @script.is_marked(at) }

pub fn Performance.is_over(self) -> Bool {
  claim if result { @spoken() == @passage.length() }

  @beat() >= @passage.end + lead_out
}

// Plays the next beat.
pub fn Performance.speak(edit self) {
  claim @beat() == (old self).beat() + 1 and @script == old @script and @passage == old @passage
  claim @audience.cues == old @audience.cues

  at = @beat()
  if @is_marked(at) {
    witnesses = @audience.watchers()
    if not witnesses.is_empty() { @slips.push(Slip { at, witnesses }) }
  }

  @audience.pass_beat()
}

// Starts a gesture, unless the dummy is still making it. So a key that bounces bores nobody.
pub fn Performance.make(edit self, gesture: Gesture) {
  claim @beat() == (old self).beat() and @script == old @script and @slips == old @slips
  claim @passage == old @passage
  claim @audience.cues
    == if (old self).is_making(gesture) {
      old @audience.cues
    } else {
      old @audience.cues + [Cue { beat: @beat(), gesture }]
    }

  // **Gestures help.** One that wasn't made in the last 170 beats is fresh, and holds everyone.
  claim if is_rested(old @audience.cues, gesture, @beat()) {
    every who: Spectator { @audience.hold_left(who) >= 7 }
  }

  if not @is_making(gesture) { @audience.see(gesture) }
}

pub fn Performance.is_making(self, gesture: Gesture) -> Bool {
  // A key is never ignored unless its own gesture began in the last 4 beats.
  claim if result {
    any cue in @audience.cues { cue.gesture == gesture and @beat() < cue.beat + 4 }
  }

  is_under_way(@audience.cues, gesture, @beat())
}

// Whether the dummy is still making the gesture at this beat, after these cues.
pub fn is_under_way(cues: [Cue], gesture: Gesture, beat: Int) -> Bool {
  claim if is_in_order(cues) {
    result == any cue in cues { cue.gesture == gesture and beat < cue.beat + 4 }
  }

  latest = cues.last_where(cue => cue.gesture == gesture) else return false
  beat < latest.beat + gesture_beats
}

// The audience when this beat is next, if it has seen just these gestures.
pub fn audience_after(cues: [Cue], beat: Int) -> Audience {
  claim result.cues == cues and result.beat == beat

  var audience = Audience(-lead_in)
  for cue in cues {
    audience.wait_until(cue.beat)
    audience.see(cue.gesture)
  }

  audience.wait_until(beat)
  audience
}

// The slips on the glyphs in start..end.
pub fn Performance.slips_in(self, start: Int, end: Int) -> [Slip] {
  require start <= end

  claim every slip in result { start <= slip.at < end and @slips.has(slip) }
  claim every slip in @slips {
    if start <= slip.at < end { result.has(slip) }
  }

  // So the review finds a glyph's slip, if it has one, alone.
  claim result.size <= end - start

  @slips[
    @slips.partition_point(slip => slip.at < start)..@slips.partition_point(slip => slip.at < end)
  ]
}

pub fn Performance.is_slip(self, at: Int) -> Bool {
  claim result == any slip in @slips { slip.at == at }
  claim result
    == (@passage.has(at)
      and at < @beat()
      and @script.is_marked(at)
      and any who: Spectator { not is_drawn(who, @audience.cues, at) })

  not @slips_in(at, at + 1).is_empty()
}

// **A faithful practice.** Two runs that have both spoken a glyph, after the same gestures, agree
// on whether it slipped and on who saw it.
pub proof fn same_gestures_give_same_slips(one: Performance, other: Performance, at: Size) {
  require one.script == other.script
  require one.passage.has(at) and at < one.beat() and other.passage.has(at) and at < other.beat()
  require one.audience.cues_before(at + 1) == other.audience.cues_before(at + 1)

  claim one.is_slip(at) == other.is_slip(at)
  claim every slip in one.slips_in(at, at + 1) {
    every twin in other.slips_in(at, at + 1) {
      every who: Spectator { slip.witnesses.has(who) == twin.witnesses.has(who) }
    }
  }

  count = one.audience.cues_before(at + 1).size
  later_cues_are_unseen(one.audience.cues, count, at)
  later_cues_are_unseen(other.audience.cues, count, at)
}
