import ./model { plain_audience }
import ./samples { Gap, Gaps, Press, Taps, perform_text, b_then_mp }

fn Performance.slip_positions(self) -> List<Size> { @slips.map(slip => slip.at) }

test "with no gestures, everyone sees every marked letter" {
  performance = perform_text("Bad lamp")
  expect performance.slip_positions() == [0, 6, 7]
  expect performance.slips.all(slip => slip.witnesses == Spectator.all)
  expect performance.is_slip(6) and not performance.is_slip(each(-1, 5, 8))
}

test "a gesture just before a letter hides it, and one just after is too late" {
  expect perform_text("Boo", [(0, :kick)]).slips.is_empty()
  expect perform_text("Boo", [(1, :kick)]).slip_positions() == [0]
}

test "after a gesture that's too early, only those who have looked back are witnesses" {
  expect perform_text("Boo", [(-6, :eyebrow_lift)]).slips.is_empty()
  expect perform_text("Boo", [(-7, :eyebrow_lift)]).slips == [Slip { at: 0, witnesses: [:finn] }]
}

test "a gesture can't be restarted until it's finished, but another can join it" {
  cues = perform_text("Hello", [(0, :kick), (0, :head_turn), (3, :kick), (4, :kick)]).audience.cues
  expect cues.map(cue => (cue.beat, cue.gesture)) == [(0, :kick), (0, :head_turn), (4, :kick)]
}

// Some letters, then a gesture, then some more letters and a marked one.
data Approach { before: Gap, gesture: Gesture, after: Gap }

test "slips and witnesses agree with a plain model" (approaches: List<Approach>) {
  var text = "", plan = List<Press>()
  for approach in approaches {
    text.add("a".repeat(approach.before))
    plan.push((text.size, approach.gesture))
    text.add("a".repeat(approach.after) + "m")
  }

  var crowd = copy plain_audience, ready_at = [0; 3], expected = List<Slip>()
  for at, letter in text.bytes {
    for (beat, gesture) in plan {
      if beat != at or at < ready_at[Int(gesture)] { continue }
      ready_at[Int(gesture)] = at + 4
      for edit one in crowd { one.see(Int(gesture)) }
    }

    witnesses = Spectator.all.filter(who => crowd[Int(who)].hold == 0)
    if letter == 'm' and witnesses.size > 0 { expected.push(Slip { at, witnesses }) }
    for edit one in crowd { one.pass_beat() }
  }

  expect perform_text(text, plan).slips == expected
}

test "a passage ends with the 20th glyph after its letter, and then 12 silent beats" {
  var run = perform_text(b_then_mp).rewound(Passage.around(Script("", b_then_mp), 40)), heard = ""
  expect run.beat() == 10 and run.spoken() == 0
  while not run.is_over() {
    heard.add(run.glyph(run.beat()))
    run.speak()
  }

  expect heard == b_then_mp[10..61] + " ".repeat(12)
  expect run.spoken() == 51 and run.slip_positions() == [40, 60]
}

test "a gesture from before the passage still bores, and one from inside it is forgotten" {
  (first, witnesses): (Int, List<Spectator>) = each((9, [:ada, :bert, :cleo]), (10, []))
  run = samples.practice(perform_text(b_then_mp, [(first, :kick), (31, :kick)]), 40, [(31, :kick)])
  expect run.slips_in(40, 41).flat_map(slip => slip.witnesses) == witnesses
}

test "a gesture from just before the passage still holds, and its key is still ignored" {
  performance = perform_text(b_then_mp, [(9, :kick)])
  var run = performance.rewound(Passage.around(performance.script.value, 40))
  run.make(:kick)
  expect run.audience.cues == performance.audience.cues and run.audience.shortest_hold() == 15
}

test "the same keys on the same beats give a passage the same slips" (gaps: Gaps, taps: Taps) {
  presses = samples.presses(taps)
  performance = perform_text(samples.spaced_letters(gaps), presses)
  for slip in performance.slips {
    expect samples.practice(performance, slip.at, presses).slips
      == performance.slips.filter(other => slip.at - 30 <= other.at <= slip.at + 20)
  }
}
