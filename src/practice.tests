// Practices, played by their keys. performance.tests has a passage's rules without the screen.
import ./keyboard { down_arrow, left_arrow, right_arrow }
import ./main { name_a_file, record }
import ./passage { lead_in }
import ./performance { lead_out }
import ./player { Player, after_performing, after_standing_still, tiny_screen }
import ./samples { Gaps, Press, Taps, b_then_mp }
import ./spectator { Gesture }

with main

// The ways into a practice.

test "README.md's first game goes as it says" {
  var player = after_standing_still("a big map\n")
  expect player.sees("3 slips in 3 marked letters.")
  expect player.sees("Slip 1 of 3: It needed a fresh gesture.")
  player.practice([(1, :head_turn)])
  expect player.sees("Practice: 0 slips, where the performance had 3.")
}

test "P opens a paused practice, which plays the passage and nothing beyond it" {
  var player = after_performing(b_then_mp, [(5, :kick), (35, :kick)]), heard = ""
  player.press(each("p", "P"))
  player.wait(20)
  expect player.sees(" Practice  ░") and player.sees("Paused") and player.beat() == 10
  expect player.sees("\n{" ".repeat(27)}{b_then_mp[10..61]}\n")

  player.press(" ")
  for beat in 10..61 + lead_out {
    if beat == 35 { player.press("k") }
    rows = player.screen().lines().map(line => line.pad_end(80))
    ticker = rows[1 + (rows.find_where(row => row.contains("▼")) else panic("it isn't on stage"))]
    expect not ticker.contains("p") and player.sees("█  Slips: 2") == (beat >= 61)
    heard.add(ticker[26..27])
    player.wait(1)
  }

  expect heard.trim() == b_then_mp[10..61]
  expect player.sees("Practice: 2 slips, where the performance had 2.")
  expect not player.sees("marked letter") and not player.sees("Silence")
  expect player.sees("│ {" ".repeat(25)}K  ") and player.sees("│ {b_then_mp[10..54]} ")
  expect player.sees("│ xxxxxxm ") and player.sees("Slip 1 of 2: K was stale.")
  expect player.sees("─ Ada Bert    ") and player.sees("─ Ada Bert Cleo Dot Enzo Finn")
}

test "Space opens the chosen slip's practice paused, and another Space starts it" {
  var player = after_standing_still("a big map")
  player.read()
  player.press("{right_arrow} ")
  player.wait(50)
  expect player.sees("Paused") and player.beat() == -24
  player.press(" ")
  player.wait(24)
  expect player.beat() == 0 and player.sees("\n{" ".repeat(27)}a big map\n")
  player.perform([])
  expect player.sees("Practice: 3 slips, where the performance had 3.") and player.sees("a big map")
}

test "in a performance's review, Space does just what P does" {
  var player = after_standing_still("b\nb\nb\nb\nb\nz")
  player.resize((48, 12))
  player.read()
  player.press("{right_arrow.repeat(each(0, 1, 4))}{down_arrow}")
  var screens = List<(Text, Text)>()
  for key in ["p", " "] {
    player.read()
    player.press(key)
    practice = player.screen()
    player.press("q\r")
    screens.push((practice, player.screen()))
  }

  expect screens[0].0.contains("Paused") and screens[0] == screens[1]
}

test "without slips, Space leaves a performance's review as it is, and isn't in its footer" {
  text = each("a big map", "a big map{"\n".repeat(30)}")
  var player = after_performing(text, [(2, :head_turn), (2, :eyebrow_lift)])
  player.read()
  screen = player.screen()
  player.press(" ")
  expect player.screen() == screen and screen.contains("0 slips")
  expect player.footer() == "↑↓ scroll  r try again  enter menu  q quit"
}

test "each Space does one thing, even if several come at once" {
  count = each(1..=4)
  var player = after_standing_still("a big map")
  player.read()
  player.press(" ".repeat(count))
  expect player.beat() == -28 and player.sees("Paused") == (count % 2 == 1)
  player.press(if count % 2 == 1 { "q" } else { " q" })
  player.read()
  player.press(" ".repeat(count))
  expect player.beat() == -28 and player.sees("Paused") == (count % 2 == 0)
}

// What a practice takes over from the performance.

test "a practice has the performance's pace" {
  (sideways, beat) = each((left_arrow, 125ms), (right_arrow, 70ms))
  var player = Player("Bump")
  player.press(" q\r{sideways}\r")
  player.wait_for(beat * (lead_in + 1))
  player.press(" qp ")
  player.wait_for(beat * 20)
  expect player.beat() == -10
}

test "a gesture from before the passage bores the audience, and one from inside it doesn't" {
  (first, heading) = each((9, "Practice: 2 slips"), (10, "Practice: 1 slip,"))
  var player = after_performing(b_then_mp, [(first, :kick), (31, :kick)])
  player.practice([(31, :kick)])
  expect player.sees(heading) and player.sees("─ Ada Bert Cleo    ") == (first == 9)
}

test "after mashing the keys, a practice can start out too bored for anything to hide its slip" {
  every_key: List<Gesture> = [:head_turn, :kick, :eyebrow_lift]
  var mashing = List<Press>()
  for beat in -28..=48 by 4 { mashing.append(every_key.map(gesture => (beat, gesture))) }
  var player = after_performing("{"x".repeat(80)}bxxxxx", mashing)
  expect player.sees("Slip 1 of 1: It needed a fresh gesture.")
  player.read()
  player.practice(every_key.map(gesture => (80, gesture)))
  expect player.sees("Practice: 1 slip, where the performance had 1.")
  expect player.sees("Slip 1 of 1: L was stale.") and player.sees("─ Ada Bert Cleo Dot Enzo Finn")
}

test "a practice goes on past where I walked off, and can be walked off too" {
  var player = Player("a big map")
  player.perform([], end: 4)
  player.press(" qp")
  expect player.beat() == -28
  player.practice([], key: "")
  expect player.sees("Practice: 3 slips. The performance ended early.") and player.sees("a big map")
  player.press("rq")
  expect player.sees("You walked off before the end.") and not player.sees("Practice:")
  expect player.frame.runs().any(row => row.any(run => run.text == "a big map" and run.style.dim))
}

// Playing it again.

test "P or R plays the same passage again, and Enter returns to the performance's review" {
  var player = after_performing(b_then_mp, [(5, :kick), (35, :kick)])
  review = player.screen()
  player.practice([(35, :kick)])
  player.press(right_arrow)
  expect player.sees("Slip 2 of 2:")
  key = each("p", "r", "P", "R")
  for _ in 0..2 {
    player.press(key)
    expect player.beat() == 10 and player.sees("Paused")
    player.practice([(36, :head_turn), (58, :eyebrow_lift)], key: "")
    expect player.sees("Practice: 0 slips, where the performance had 2.")
  }

  player.press("\r")
  expect player.screen() == review
  player.wait_for(500ms)
  player.press("\x1b")
  expect player.screen() == review
  player.press("r")
  expect player.beat() == -lead_in and player.sees(" Test  ░")
  player.perform([])
  expect player.sees("3 slips in 3 marked letters.")
}

test "Space drills a passage without a pause, whatever the last try came to" {
  var player = after_performing(b_then_mp, [(5, :kick), (35, :kick)])
  player.read()
  player.press(" ")
  player.wait(20)
  expect player.sees("Paused") and player.beat() == 10
  player.practice([(35, :kick)], key: "")
  expect player.sees("Practice: 2 slips, where the performance had 2.")
  expect player.sees("─ Ada Bert    ") and player.sees("─ Ada Bert Cleo Dot Enzo Finn")

  // Another slip is chosen.
  player.read()
  player.press(right_arrow)
  expect player.sees("Slip 2 of 2:")
  player.press(" ")
  expect player.beat() == 10 and not player.sees("Paused")
  player.wait(1)
  expect player.beat() == 11
  player.perform([(36, :head_turn), (58, :eyebrow_lift)])
  expect player.sees("Practice: 0 slips, where the performance had 2.")

  // There's no slip to choose.
  player.read()
  expect player.footer() == "↑↓ scroll  space replay  p or r try again  enter or esc back  q quit"
  player.press(" ")
  expect player.beat() == 10 and not player.sees("Paused")
  player.wait(10)
  player.press(" ")
  expect player.beat() == 20 and player.sees("Paused")
  player.press("q")
  expect player.sees("You walked off before the end.")

  // I walked off.
  player.read()
  player.press(" ")
  expect player.beat() == 10 and not player.sees("Paused")
  player.wait(51 + lead_out)
  expect player.sees("Practice: 2 slips, where the performance had 2.")
  expect player.screen().count("─ Ada Bert Cleo Dot Enzo Finn") == 2

  player.read()
  player.press("p")
  player.wait(20)
  expect player.beat() == 10 and player.sees("Paused")
  player.press("q\r")
  expect player.sees("3 slips in 3 marked letters.") and player.sees("Slip 1 of 3: K was stale.")
}

test "a replay's first beat is a whole beat after the press, and gestures count from the press" {
  (sideways, beat) = each((left_arrow, 125ms), ("", 90ms), (right_arrow, 70ms))
  var player = Player("Bump")
  player.press(" q\r{sideways}\r")
  player.wait_for(beat * (lead_in + 1))
  player.press(" qp ")
  player.wait_for(beat * 3 - 5ms)
  player.press(" q")
  player.wait_for(20ms)
  player.session.advance(each(1s, 1037ms, 1h))
  player.press(" j")
  player.wait_for(beat - 5ms)
  expect player.beat() == -30
  expect player.act()?.performance.audience.cues.map(cue => cue.beat) == [-30]
  player.wait_for(5ms)
  expect player.beat() == -29
}

test "a replay keeps time from the press, however long the review was up" {
  run_as_written()
  (pace, beat) = each(("slow", 125ms), ("steady", 90ms), ("brisk", 70ms))
  (offset, outcome) = each((0ms - 10ms, "0 slips"), (10ms, "1 slip"))
  Env.arguments = ["--pace", pace]
  name_a_file("Boo")
  Stdin.after(1s, "\r")
  Stdin.after(10s, " ")
  Stdin.after(11s, " ")
  Stdin.after(12s, " q")
  pressed = 12s + each(1.1s, 3037ms, 1h)
  Stdin.after(pressed, " ")
  Stdin.after(pressed + beat * 31 + offset, "k")
  Stdin.after(pressed + 10s, "q")
  expect record().exit_code == 0
    and Stdout.out.contains("Practice: {outcome}, where the performance had 1.")
}

test "the same gestures give a practice the same slips, whether Space, P or R began it" (
  gaps: Gaps,
  taps: Taps,
  choice: u8,
  practice_taps: Taps,
) {
  var player = Player("b" + samples.spaced_letters(gaps), tiny_screen)
  player.perform(samples.presses(taps))
  player.press(right_arrow.repeat(choice % 8))
  :review(original, none) = player.app.screen else panic("it isn't in the review")
  letter = original.chosen_letter() else return
  presses = samples.presses(practice_taps).map(((beat, gesture)) => (letter + beat, gesture))
  expected = samples.practice(original.performance.value, letter, presses)

  // The first begins in the performance's review, and the rest in a practice's.
  for keys in ["  ", " ", "p ", " ", "r "] {
    player.read()
    player.press(keys)
    expect player.beat() == letter - 30 and player.act()?.is_paused == false
    player.perform(presses)
    :review(review, some(_)) = player.app.screen else panic("it isn't in a practice's review")
    expect review.performance.slips == expected.slips
    player.press(right_arrow)
  }
}

// It leaves no trace.

data Try { taps: Taps, walks_off_after: u8?, goes_back: Bool }
type Tries = List<Try> where it.size <= 3

test "no practice changes the performance's review, or the next practice" (
  gaps: Gaps,
  taps: Taps,
  choice: u8,
  tries: Tries,
) {
  var player = Player("b" + samples.spaced_letters(gaps).replace("b", "b\n"), tiny_screen)
  player.perform(samples.presses(taps))
  player.resize((48, 12))
  player.press(right_arrow.repeat(choice % 8))
  review = player.screen()
  if not review.contains("Slip ") { return }
  player.press("p")
  opening = (player.screen(), player.act()?.performance.audience)
  for attempt in tries {
    player.press(" ")
    start = player.beat() else panic("it isn't on stage")
    presses =
      samples.presses(attempt.taps).map(((beat, gesture)) => (start + lead_in + beat, gesture))
    player.perform(presses, end: attempt.walks_off_after.map(beats => start + beats))
    if player.act() is not none { player.press(" q") }
    player.press(right_arrow)
    if attempt.goes_back {
      player.press("\r")
      expect player.screen() == review
    }

    player.press("p")
    expect (player.screen(), player.act()?.performance.audience) == opening
  }

  player.press("q\r")
  expect player.screen() == review
}
