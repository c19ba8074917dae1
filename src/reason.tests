import ./model { plain_audience }
import ./samples { Gaps, Press, Taps, b_then_mp }
import ./spectator { Gesture }

fn reasons(text: Str, presses: [Press]) -> List<Text> {
  performance = samples.perform_text(text, presses)
  performance.slips.map(slip => for_slip(performance, slip.at).sentence())
}

test "a gesture is late for up to 4 beats after the letter, even in the closing silence" {
  expect reasons("a big map", [(3, :head_turn), (4, :head_turn)]) == ["J came 1 beat late."]
  expect reasons("b", [(4, :kick)]) == ["K came 4 beats late."]
  expect reasons("b", [(5, :kick)]) == ["It needed a fresh gesture."]
}

test "the first late gesture that would have worked is named" {
  expect reasons("b", [(1, :kick), (2, :head_turn)]) == ["K came 1 beat late."]

  // A third kick holds nobody.
  expect reasons("b", [(-30, :kick), (-26, :kick), (1, :kick), (2, :head_turn)])
    == ["J came 2 beats late."]
}

test "a gesture isn't late if its key would have been ignored" {
  // The lift at -3 has lost Finn by beat 0, and one more then would have held him.
  lifts: List<Press> = [-24, -20, -3, 1].map(beat => (beat, Gesture.eyebrow_lift))
  expect reasons("b", lifts) == ["L was stale."]
}

test "a gesture is stale if a fresh one would have held everyone" {
  expect reasons(b_then_mp, [(5, :kick), (35, :kick)])
    == ["K was stale.", "It needed a fresh gesture.", "It needed a fresh gesture."]
}

test "a gesture is early by the fewest beats that would do, up to 8" {
  expect reasons("a big map", [(-5, :eyebrow_lift)])
    == ["L came 1 beat early.", "L came 5 beats early.", "L came 7 beats early."]
  expect reasons("b", [(-14, :eyebrow_lift)]) == ["L came 8 beats early."]
  expect reasons("b", [(-15, :eyebrow_lift)]) == ["It needed a fresh gesture."]
}

test "a gesture isn't early if it would have had to pass a marked letter" {
  expect reasons("aaaaaaab", [(0, :eyebrow_lift)]) == ["L came 1 beat early."]
  expect reasons("baaaaaab", [(0, :eyebrow_lift)]) == ["It needed a fresh gesture."]
}

test "an ignored key stays ignored when a gesture is supposed to have been moved" {
  expect reasons("b", [(-11, :eyebrow_lift), (-10, :eyebrow_lift)]) == ["L came 5 beats early."]
  expect reasons("b", [(-6, :eyebrow_lift)]).is_empty()

  // Had the second press stayed where it was and counted, the moved one would have been stale.
  expect reasons("b", [(-10, :eyebrow_lift), (-6, :eyebrow_lift)]).size == 1
}

test "of two gestures on one beat, the last is the one that was pressed last" {
  expect reasons("b", [(-10, :head_turn), (-10, :eyebrow_lift)]) == ["L came 4 beats early."]
  expect reasons("b", [(-10, :eyebrow_lift), (-10, :head_turn)]) == ["J came 1 beat early."]
}

// Plays the keys from the very start. Nobody is bored with the showing at the index `unbored`.
fn is_hidden_in_model(presses: [Press], at: Int, unbored: Int? = none) -> Bool {
  var crowd = copy plain_audience, ready_at = [-30; 3]
  for now in -30..=at {
    if now > -30 {
      for edit one in crowd { one.pass_beat() }
    }

    for index, (beat, gesture) in presses {
      if beat != now or now < ready_at[Int(gesture)] { continue }
      ready_at[Int(gesture)] = now + 4
      for edit one in crowd {
        if unbored == index { one.hold = max(one.hold, one.spans[Int(gesture)]) }
        one.see(Int(gesture))
      }
    }
  }

  crowd.all(one => one.hold > 0)
}

fn moved(presses: [Press], index: Size, beat: Int) -> List<Press> {
  var changed = copy presses
  changed[index].0 = beat
  changed
}

// NOTES.md's four reasons, in their order. It shares no code with reason.stet.
fn reason_in_model(text: Str, made: [Press], at: Int) -> Text {
  keys = made.map(press => "JKL"[Int(press.1)..][..1])
  for index, (beat, _) in made {
    if at < beat <= at + 4 and is_hidden_in_model(moved(made, index, at), at) {
      return "{keys[index]} came {beat - at} beat{if beat - at == 1 { "" } else { "s" }} late."
    }
  }

  for index, (beat, _) in reverse made {
    if beat <= at and is_hidden_in_model(made, at, index) { return "{keys[index]} was stale." }
  }

  if made.find_last_where(press => press.0 <= at) is some(index) {
    beat = made[index].0
    for later in 1..=8 {
      passed = text[beat.clamp(0, text.size)..(beat + later).clamp(0, text.size)]
      if not passed.contains("b") and is_hidden_in_model(moved(made, index, beat + later), at) {
        return "{keys[index]} came {later} beat{if later == 1 { "" } else { "s" }} early."
      }
    }
  }

  "It needed a fresh gesture."
}

fn expect_model_agrees(performance: Performance) {
  text = performance.script.text
  made = performance.audience.cues.map(cue => (cue.beat, cue.gesture))
  for slip in performance.slips {
    expect for_slip(performance, slip.at).sentence() == reason_in_model(text, made, slip.at)
  }
}

test "each reason is the first that fits, in a plain model" (gaps: Gaps, taps: Taps) {
  expect_model_agrees(samples.perform_text(samples.spaced_letters(gaps), samples.presses(taps)))
}

test "the model agrees when the gestures crowd around a letter" {
  (first, second) = (each(Gesture.eyebrow_lift, :kick), each(Gesture.eyebrow_lift, :head_turn))
  tiring: List<Press> = [-24, -20].flat_map(beat => [(beat, first), (beat, second)])
  for one in -12..=0 {
    for other in one..=5 {
      expect_model_agrees(samples.perform_text("b", tiring + [(one, first), (other, second)]))
    }
  }
}

test "the model agrees on a practice's reasons" (gaps: Gaps, taps: Taps, new_taps: Taps) {
  performance = samples.perform_text(samples.spaced_letters(gaps), samples.presses(taps))
  for slip in performance.slips {
    presses = samples.presses(new_taps).map(((beat, gesture)) => (slip.at + beat, gesture))
    expect_model_agrees(samples.practice(performance, slip.at, presses))
  }
}

test "a gesture from before the passage can be early, unless a marked letter there is in its way" {
  (passed, why) = each(("a", "L came 2 beats early."), ("b", "It needed a fresh gesture."))
  performance = samples.perform_text("a{passed}aaaaaab{"a".repeat(23)}b", [(0, :eyebrow_lift)])
  expect for_slip(samples.practice(performance, 32, []), 8).sentence() == why
}
