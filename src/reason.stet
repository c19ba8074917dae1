// Why a letter slipped. Each reason is found by putting one gesture right, and seeing whether the
// letter is then hidden.
import ./audience { Cue }
import ./controls
import ./performance { Performance, audience_after, is_under_way }

const max_beats_late = 4
const max_beats_early = 8

// Each names a gesture as it was made.
pub type Reason = late(Cue, beats: Int) | stale(Cue) | early(Cue, beats: Int) | needed_fresh

pub fn Reason.sentence(self) -> Text {
  match self {
    :late(cue, beats) => "{key(cue)} came {beats.with_noun("beat", "beats")} late."
    :stale(cue) => "{key(cue)} was stale."
    :early(cue, beats) => "{key(cue)} came {beats.with_noun("beat", "beats")} early."
    :needed_fresh => "It needed a fresh gesture."
  }
}

fn key(cue: Cue) -> Char { controls.key_for(cue.gesture) }

// The first reason that fits the slip on this glyph.
pub fn for_slip(performance: Performance, at: Size) -> Reason {
  late(performance, at) else stale(performance, at) else early(performance, at) else :needed_fresh
}

fn late(performance: Performance, at: Size) -> Reason? {
  earlier = performance.audience.cues_before(at + 1)
  for cue in performance.audience.cues_in(at + 1, at + 1 + max_beats_late) {
    if would_hide(earlier, Cue { ..cue, beat: at }, at) { return :late(cue, cue.beat - at) }
  }

  none
}

fn stale(performance: Performance, at: Size) -> Reason? {
  earlier = performance.audience.cues_before(at + 1)
  witnesses = audience_after(earlier, at).watchers()
  found = earlier.last_where(cue => witnesses.all(who => at < cue.beat + who.hold(cue.gesture, 0)))
  :stale(try found)
}

fn early(performance: Performance, at: Size) -> Reason? {
  earlier = performance.audience.cues_before(at + 1)
  last = try earlier.last()
  for beats in 1..=min(max_beats_early, at - last.beat) {
    if performance.script.is_marked(last.beat + beats - 1) { break }
    moved = Cue { ..last, beat: last.beat + beats }
    if would_hide(earlier[..earlier.size - 1], moved, at) { return :early(last, beats) }
  }

  none
}

// Whether nobody would see this glyph, if one more key were pressed after the earlier gestures.
fn would_hide(earlier: [Cue], pressed: Cue, at: Size) -> Bool {
  not is_under_way(earlier, pressed.gesture, pressed.beat)
    and audience_after(earlier + [pressed], at).watchers().is_empty()
}
