// Why a letter slipped. Each reason is found by putting one gesture right, and seeing whether the
// letter is then hidden.
import ./audience { Cue, is_drawn, is_in_order, later_cues_are_unseen }
import ./controls
import ./performance { Performance, audience_after, is_under_way }
import ./spectator { Spectator }

const max_beats_late = 4
const max_beats_early = 8

// Each names a gesture as it was made.
pub type Reason = late(Cue, beats: Int) | stale(Cue) | early(Cue, beats: Int) | needed_fresh

pub fn Reason.sentence(self) -> Text {
  match self {
    :late(cue, beats) => "{key(cue)} came {beats.with_noun("beat", "beats")} late."
    :stale(cue) => "{key(cue)} was stale."
    :early(cue, beats) => "{key(cue)} came {beats.with_noun("beat", "beats")} early."
    :needed_fresh => "It needed a fresh gesture."
  }
}

fn key(cue: Cue) -> Char { controls.key_for(cue.gesture) }

// Whether the reason names a gesture that was made, and nobody would have seen this glyph had just
// that been put right. `earlier` has the gestures from before the glyph.
spec fn is_true(reason: Reason, cues: [Cue], earlier: [Cue], at: Size) -> Bool {
  match reason {
    :late(cue, beats) => cues.has(cue)
      and 1 <= beats <= 4
      and cue.beat == at + beats
      and hides(earlier, Cue { ..cue, beat: at }, at)
    :stale(cue) => earlier.has(cue) and every who: Spectator {
      is_drawn(who, cues, at) or cue.beat <= at < cue.beat + who.hold(cue.gesture, 0)
    }
    :early(cue, beats) => earlier.last() == cue
      and 1 <= beats <= 8
      and cue.beat + beats <= at
      and hides(earlier[..earlier.size - 1], Cue { ..cue, beat: cue.beat + beats }, at)
    :needed_fresh => true
  }
}

// Whether the key wouldn't be ignored, and nobody would then see this glyph.
spec fn hides(earlier: [Cue], pressed: Cue, at: Size) -> Bool {
  (every cue in earlier {
    cue.gesture != pressed.gesture or cue.beat + 4 <= pressed.beat
  }) and every who: Spectator { is_drawn(who, earlier + [pressed], at) }
}

// The first reason that fits the slip on this glyph.
pub fn for_slip(performance: Performance, at: Size) -> Reason {
  // **True reasons.**
  claim is_true(result, performance.audience.cues, performance.audience.cues_before(at + 1), at)

  // Putting an early gesture right never takes it past a marked letter.
  claim if result is :early(cue, beats) {
    every passed in cue.beat..cue.beat + beats { not performance.script.is_marked(passed) }
  }

  late(performance, at) else stale(performance, at) else early(performance, at) else :needed_fresh
}

fn late(performance: Performance, at: Size) -> Reason? {
  earlier = performance.audience.cues_before(at + 1)
  for cue in performance.audience.cues_in(at + 1, at + 1 + max_beats_late) {
    if would_hide(earlier, Cue { ..cue, beat: at }, at) { return :late(cue, cue.beat - at) }
  }

  none
}

fn stale(performance: Performance, at: Size) -> Reason? {
  earlier = performance.audience.cues_before(at + 1)
  proof later_cues_are_unseen(performance.audience.cues, earlier.size, at)
  witnesses = audience_after(earlier, at).watchers()
  found = earlier.last_where(cue => witnesses.all(who => at < cue.beat + who.hold(cue.gesture, 0)))
  :stale(try found)
}

fn early(performance: Performance, at: Size) -> Reason? {
  earlier = performance.audience.cues_before(at + 1)
  last = try earlier.last()
  for beats in 1..=min(max_beats_early, at - last.beat) {
    if performance.script.is_marked(last.beat + beats - 1) { break }
    moved = Cue { ..last, beat: last.beat + beats }
    if would_hide(earlier[..earlier.size - 1], moved, at) { return :early(last, beats) }
  }

  none
}

// Whether nobody would see this glyph, if one more key were pressed after the earlier gestures.
fn would_hide(earlier: [Cue], pressed: Cue, at: Size) -> Bool {
  claim if is_in_order(earlier) { result == hides(earlier, pressed, at) }

  not is_under_way(earlier, pressed.gesture, pressed.beat)
    and audience_after(earlier + [pressed], at).watchers().is_empty()
}
