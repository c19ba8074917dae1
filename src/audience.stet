// Where each spectator is looking as time passes: at the performer, unless a gesture is holding
// their eyes on the dummy.
import ./spectator { Boredom, Gesture, Spectator, max_boredom }

// A gesture that was made just before this beat.
pub data Cue { beat: Int, gesture: Gesture }

// All that one spectator needs to remember of the cues.
type Mind {
  // The beat at which their eyes return to the performer.
  looks_back_at: Int,
  // For each gesture, the beat by which their boredom with it has faded.
  fresh_at: [Int; Gesture.all.size],
}

pub type Audience {
  // The beat that comes next.
  pub readonly beat: Int,
  pub readonly cues: List<Cue> = [],
  minds: [Mind; Spectator.all.size],
}
  // The cues are in the order that they were seen.
  claim every cue in @cues { cue.beat <= @beat }
  claim is_in_order(@cues)
  // **No luck.** From now on, each gaze is just what the cues make it.
  claim every who: Spectator {
    every later: Int {
      later < @beat or (later < @minds[Int(who)].looks_back_at) == is_drawn(who, @cues, later)
    }
  }
  claim every who: Spectator {
    every gesture: Gesture {
      every later: Int {
        later < @beat
          or max(@minds[Int(who)].fresh_at[Int(gesture)] - later, 0)
            == boredom_at(who, gesture, @cues, later)
      }
    }
  }

pub spec fn is_in_order(cues: [Cue]) -> Bool {
  every second in 0..cues.size {
    every first in 0..second { cues[first].beat <= cues[second].beat }
  }
}

// Whether any of the cues is holding this spectator's eyes on the dummy at this beat.
pub spec fn is_drawn(who: Spectator, cues: [Cue], beat: Int) -> Bool {
  last = cues.last() else return false
  earlier = cues[..cues.size - 1]
  hold = who.hold(last.gesture, boredom_at(who, last.gesture, earlier, last.beat))
  last.beat <= beat < last.beat + hold or is_drawn(who, earlier, beat)
}

// A gaze doesn't depend on the gestures that come after it.
pub proof fn later_cues_are_unseen(cues: [Cue], count: Size, beat: Int) {
  require count <= cues.size
  require every index in count..cues.size { cues[index].beat > beat }

  claim every who: Spectator {
    is_drawn(who, cues, beat) == is_drawn(who, cues[..count], beat)
  }

  if count < cues.size { later_cues_are_unseen(cues[..cues.size - 1], count, beat) }
}

// Whether the gesture wasn't made in the 170 beats before this one.
pub spec fn is_rested(cues: [Cue], gesture: Gesture, beat: Int) -> Bool {
  every cue in cues { cue.gesture != gesture or cue.beat + 170 <= beat }
}

// Boredom with a gesture rises each time that it's seen, and then fades by one with each beat.
spec fn boredom_at(who: Spectator, gesture: Gesture, cues: [Cue], beat: Int) -> Int {
  claim 0 <= result <= max_boredom
  claim if is_rested(cues, gesture, beat) { result == 0 }

  last = cues.last() else return 0
  earlier = cues[..cues.size - 1]
  if last.gesture != gesture or beat < last.beat { return boredom_at(who, gesture, earlier, beat) }
  peak = who.boredom_after(gesture, boredom_at(who, gesture, earlier, last.beat))
  max(peak - (beat - last.beat), 0)
}

pub fn Audience.new(first_beat: Int) -> Audience {
  mind = Mind { looks_back_at: first_beat, fresh_at: [first_beat; Gesture.all.size] }
  Audience { beat: first_beat, minds: [mind; Spectator.all.size] }
}

pub fn Audience.pass_beat(edit self) { @beat += 1 }

pub fn Audience.wait_until(edit self, beat: Int) {
  require beat >= @beat

  @beat = beat
}

pub fn Audience.see(edit self, gesture: Gesture) {
  claim @beat == old @beat and @cues == old @cues + [Cue { beat: @beat, gesture }]

  // **Gestures help.** However stale it is, a gesture never brings anyone's eyes back sooner.
  claim every who: Spectator { @hold_left(who) >= (old self).hold_left(who) }

  // **Gestures wear thin.** Seeing one leaves everyone more bored with it, up to the limit.
  claim every who: Spectator {
    @boredom(who, gesture) >= min((old self).boredom(who, gesture) + 28, 170)
  }

  // Holds overlap, and don't add up.
  claim every who: Spectator {
    @minds[Int(who)].looks_back_at == max(
      old @minds[Int(who)].looks_back_at,
      @beat + who.hold(gesture, (old self).boredom(who, gesture)),
    )
  }

  for who in Spectator.all { @minds[Int(who)].see(who, gesture, @beat) }
  @cues.push(Cue { beat: @beat, gesture })
}

fn Mind.see(edit self, who: Spectator, gesture: Gesture, beat: Int) {
  boredom = @boredom(gesture, beat)
  @looks_back_at = max(@looks_back_at, beat + who.hold(gesture, boredom))
  @fresh_at[Int(gesture)] = beat + who.boredom_after(gesture, boredom)
}

fn Mind.boredom(self, gesture: Gesture, beat: Int) -> Boredom {
  max(@fresh_at[Int(gesture)] - beat, 0)
}

// The gestures that were made before this beat was next.
pub fn Audience.cues_before(self, beat: Int) -> [Cue] {
  claim result.size <= @cues.size and result == @cues[..result.size]
  claim every index, cue in @cues { (index < result.size) == (cue.beat < beat) }

  @cues[..@cues.partition_point(cue => cue.beat < beat)]
}

// The gestures that were made just before the beats in start..end.
pub fn Audience.cues_in(self, start: Int, end: Int) -> [Cue] {
  require start <= end

  claim every cue in result { start <= cue.beat < end and @cues.has(cue) }
  claim every cue in @cues {
    if start <= cue.beat < end { result.has(cue) }
  }

  @cues[
    @cues.partition_point(cue => cue.beat < start)..@cues.partition_point(cue => cue.beat < end)
  ]
}

pub fn Audience.boredom(self, who: Spectator, gesture: Gesture) -> Boredom {
  claim result == boredom_at(who, gesture, @cues, @beat)

  @minds[Int(who)].boredom(gesture, @beat)
}

// For how many of the coming beats this spectator's eyes will stay on the dummy.
pub fn Audience.hold_left(self, who: Spectator) -> Int {
  claim every later: Int {
    later < @beat or (later < @beat + result) == is_drawn(who, @cues, later)
  }

  max(@minds[Int(who)].looks_back_at - @beat, 0)
}

// Who will be watching the performer on the next beat, in the order of their seats.
pub fn Audience.watchers(self) -> List<Spectator> {
  claim every who: Spectator { result.has(who) == not is_drawn(who, @cues, @beat) }

  Spectator.all.filter(who => @hold_left(who) == 0)
}

// For how many of the coming beats nobody will be watching the performer.
pub fn Audience.shortest_hold(self) -> Int {
  claim every who: Spectator { result <= @hold_left(who) }
  claim any who: Spectator { result == @hold_left(who) }

  Spectator.all.map(who => @hold_left(who)).min() else panic("there are spectators")
}

// In how many beats everybody will be.
pub fn Audience.longest_hold(self) -> Int {
  claim every who: Spectator { result >= @hold_left(who) }
  claim any who: Spectator { result == @hold_left(who) }

  Spectator.all.map(who => @hold_left(who)).max() else panic("there are spectators")
}
