import ./audience { Audience }
import ./keyboard { down_arrow, left_arrow, right_arrow }
import ./passage { lead_in }
import ./performance { lead_out }
import ./player { Player, after_performing, after_standing_still, tiny_screen }
import ./samples { Gaps, Press, Taps, script_s }
import ./spectator { Gesture }

test "the review shows the script, with each slip and its witnesses" {
  var player = Player("By a lamp")
  player.wait(lead_in)
  player.press("l")
  player.wait(9 + lead_out)
  expect player.sees("By a lamp") and player.sees("2 slips in 3 marked letters.")
  expect player.sees("─────────────────── Enzo Finn")
  expect player.sees("──────────────────────── Finn")
  expect player.sees("Seen by: Ada 0, Bert 0, Cleo 0, Dot 0, Enzo 1, Finn 2")
}

test "the review keeps a blank line" {
  var player = after_standing_still("one\n\ntwo")
  screen = player.screen()
  expect screen.lines()[3..6].map(line => line.replace("│", "").replace(" ", ""))
    == ["one", "", "two"]
}

test "a sign that can't be drawn leaves a ·, which takes no beat and moves no pointer" {
  var player = Player("a \u{600}1 \u{600}b z")
  player.wait(lead_in + 7)
  expect player.sees("a 1· b· z") and player.sees("saw that “b·”!")
  player.wait(lead_out - 1)
  expect player.app.screen is :act(_, none)
  player.wait(1)
  expect player.sees("1 slip in 1 marked letter.")
  expect player.sees("│ a 1· b· z ") and player.sees("│      └─")
}

test "a letter is shown with up to 15 accents, and a · if it has more" {
  (accents, mark) = each((15, ""), (16, "·"), (20, "·"))
  shown = "a b{"\u{301}".repeat(15)}{mark} z"
  var player = Player("a b{"\u{301}".repeat(accents)} z")
  expect player.sees(shown)
  player.wait(lead_in + 5 + lead_out)
  expect player.sees(shown) and player.sees("1 slip in 1 marked letter.")
}

test "every slip can be scrolled to, even on a line that's taller than the screen" {
  var player = after_standing_still("{"b".repeat(40)}\nThe end"), seen = Set<Int>()
  for _ in 0..30 {
    for line in player.screen().lines() {
      if line.contains("Enzo Finn") { seen.add(line.count("─")) }
    }

    player.press(down_arrow)
  }

  expect seen.size == 40 and player.sees("The end")
}

test "the review is wrapped again after a resize" {
  var player = after_standing_still("one two three four five six seven")
  expect player.sees("four five")
  player.resize((40, 24))
  expect not player.sees("four five") and player.sees("five six seven")
}

test "trying again keeps the script and the pace that were chosen, and nothing else" {
  (down, text) = each(("", "Bump"), (down_arrow, "One more"))
  (sideways, beat) = each((left_arrow, 125ms), ("", 90ms), (right_arrow, 70ms))
  (walks_off, key) = each((true, "r"), (false, "R"))
  var player = Player("Bump", (48, 8))
  player.press(" q\r{down}{sideways}\r")
  for _ in 0..2 {
    player.press("jkl")
    player.wait_for(beat * (lead_in + if walks_off { 6 } else { text.size + lead_out }))
    if walks_off { player.press(" q") }
    expect player.sees("1 slip") or player.sees("3 slips")

    // The arrows scroll the review, and mustn't reach the menu.
    player.press("{down_arrow}{right_arrow}{key}")
    :act(act, none) = player.app.screen else panic("it isn't on stage")
    expect act.performance.script.text == text and act.pace.beat == beat and not act.is_paused
    expect act.performance.audience == Audience(-lead_in) and act.performance.slips.is_empty()
  }
}

test "Esc leads from the review to the menu, and Q quits from either" {
  var player = after_standing_still("Bump")
  player.wait_for(1.1s)
  if each(false, true) {
    player.press("\x1b")
    expect player.sees("Tonight's bill")
  }

  expect not player.session.has_quit()
  player.press(each("q", "Q"))
  expect player.session.has_quit()
}

test "any review can be drawn at any size" (text: Text, columns: u8, rows: u8) {
  var player = Player("b{text}", tiny_screen)
  player.wait(lead_in + 5)
  if player.app.screen is :act(_, none) { player.press(" q") }
  player.resize((Int(columns), Int(rows)))
  expect player.app.screen is :review(_, none)
  if columns >= 22 and rows >= 8 { expect player.sees("│ b") }
}

test "the menu chooses another script and pace" {
  var player = after_standing_still("Bump")
  player.press("\r")
  expect player.sees("Tonight's bill") and player.sees("Encore")
  player.press("{down_arrow}{right_arrow}\r")
  expect player.sees("One more")
  expect player.app.screen is :act(act, none) and act.pace == :brisk
}

test "a small menu still lists the scripts" {
  var player = after_standing_still("Bump")
  player.press("\r")
  player.resize((each(40, 76), each(10, 23)))
  expect player.sees("Encore")
}

test "the game is centered on a large terminal" {
  var player = Player("Bump", (200, 60))
  expect player.screen().lines()[16].starts_with("{" ".repeat(50)} Test")
}

test "no keys alter the script or move it along" (choices: List<u8>) {
  var player = Player("A bump")
  for choice in choices.first_items(60) {
    beat = if player.app.screen is :act(act, none) { act.performance.beat() } else { -lead_in }
    events = player.session.active_events()
    player.session.send_event(events[choice % events.size])
    player.draw()
    if player.app.screen is :act(act, none) {
      expect act.performance.beat() == beat and act.performance.script.text is "A bump" | "One more"
    }

    player.wait(choice % 3)
  }
}

test "P opens a paused practice, which plays the passage and nothing beyond it" {
  var player = after_performing(script_s, [(5, :kick), (35, :kick)]), heard = ""
  player.press(each("p", "P"))
  player.wait(20)
  expect player.sees(" Practice  ░") and player.sees("Paused") and player.beat() == 10
  expect player.sees("\n{" ".repeat(27)}{script_s[10..61]}\n")

  player.press(" ")
  for beat in 10..61 + lead_out {
    if beat == 35 { player.press("k") }
    rows = player.screen().lines().map(line => line.pad_end(80))
    ticker = rows[1 + (rows.find_where(row => row.contains("▼")) else panic("it isn't on stage"))]
    expect not ticker.contains("p") and player.sees("█  Slips: 2") == (beat >= 61)
    heard.add(ticker[26..27])
    player.wait(1)
  }

  expect heard.trim() == script_s[10..61]
  expect player.sees("Practice: 2 slips, where the performance had 2.")
  expect not player.sees("marked letter") and not player.sees("Silence")
  expect player.sees("│ {" ".repeat(25)}K  ") and player.sees("│ {script_s[10..54]} ")
  expect player.sees("│ xxxxxxm ") and player.sees("Slip 1 of 2: K was stale.")
  expect player.sees("─ Ada Bert    ") and player.sees("─ Ada Bert Cleo Dot Enzo Finn")
}

test "P or R plays the same passage again, and Enter returns to the performance's review" {
  var player = after_performing(script_s, [(5, :kick), (35, :kick)])
  review = player.screen()
  player.practice([(35, :kick)])
  player.press(right_arrow)
  expect player.sees("Slip 2 of 2:")
  key = each("p", "r", "P", "R")
  for _ in 0..2 {
    player.press(key)
    expect player.beat() == 10 and player.sees("Paused")
    player.practice([(36, :head_turn), (58, :eyebrow_lift)], key: "")
    expect player.sees("Practice: 0 slips, where the performance had 2.")
  }

  player.press("\r")
  expect player.screen() == review
  player.wait_for(500ms)
  player.press("\x1b")
  expect player.screen() == review
  player.press("r")
  expect player.beat() == -lead_in and player.sees(" Test  ░")
  player.perform([])
  expect player.sees("3 slips in 3 marked letters.")
}

test "a gesture from before the passage bores the audience, and one from inside it doesn't" {
  (first, heading) = each((9, "Practice: 2 slips"), (10, "Practice: 1 slip,"))
  var player = after_performing(script_s, [(first, :kick), (31, :kick)])
  player.practice([(31, :kick)])
  expect player.sees(heading) and player.sees("─ Ada Bert Cleo    ") == (first == 9)
}

test "a practice goes on past where I walked off, and can be walked off too" {
  var player = Player("a big map")
  player.perform([], end: 4)
  player.press(" qp")
  expect player.beat() == -28
  player.practice([], key: "")
  expect player.sees("Practice: 3 slips. The performance ended early.") and player.sees("a big map")
  player.press("rq")
  expect player.sees("You walked off before the end.") and not player.sees("Practice:")
  expect player.frame.runs().any(row => row.any(run => run.text == "a big map" and run.style.dim))
}

test "a practice has the performance's pace" {
  (sideways, beat) = each((left_arrow, 125ms), (right_arrow, 70ms))
  var player = Player("Bump")
  player.press(" q\r{sideways}\r")
  player.wait_for(beat * (lead_in + 1))
  player.press(" qp ")
  player.wait_for(beat * 20)
  expect player.beat() == -10
}

test "the smallest screen has both reviews' keys, and a practice's whole heading" {
  var player = after_standing_still("a big map")
  player.resize((48, 8))
  expect player.sees("←→ p practice  r try again  enter menu  q quit")
  player.practice([])
  expect player.sees("Practice: 3 slips, where the performance had 3.")
  expect player.sees("←→ p or r try again  enter or esc back  q quit")

  player = after_standing_still("b".repeat(12))
  player.resize((48, 8))
  player.practice([])
  expect player.screen()
    .words()
    .list()
    .join(" ")
    .starts_with("Practice: 12 slips, where the performance had 12.")
}

data Try { taps: Taps, walks_off_after: u8?, goes_back: Bool }
type Tries = List<Try> where it.size <= 3

test "no practice changes the performance's review, or the next practice" (
  gaps: Gaps,
  taps: Taps,
  choice: u8,
  tries: Tries,
) {
  var player = Player("b" + samples.spaced_letters(gaps).replace("b", "b\n"), tiny_screen)
  player.perform(samples.presses(taps))
  player.resize((48, 12))
  player.press(right_arrow.repeat(choice % 8))
  review = player.screen()
  if not review.contains("Slip ") { return }
  player.press("p")
  opening = (player.screen(), player.act()?.performance.audience)
  for attempt in tries {
    player.press(" ")
    start = player.beat() else panic("it isn't on stage")
    presses =
      samples.presses(attempt.taps).map(((beat, gesture)) => (start + lead_in + beat, gesture))
    player.perform(presses, end: attempt.walks_off_after.map(beats => start + beats))
    if player.act() is not none { player.press(" q") }
    player.press(right_arrow)
    if attempt.goes_back {
      player.press("\r")
      expect player.screen() == review
    }

    player.press("p")
    expect (player.screen(), player.act()?.performance.audience) == opening
  }

  player.press("q\r")
  expect player.screen() == review
}

fn footer_of(player: Player) -> Text {
  player.screen().lines().last() else panic("the screen is blank")
}

test "Space opens the chosen slip's practice paused, and another Space starts it" {
  var player = after_standing_still("a big map")
  player.read()
  player.press("{right_arrow} ")
  player.wait(50)
  expect player.sees("Paused") and player.beat() == -24
  player.press(" ")
  player.wait(24)
  expect player.beat() == 0 and player.sees("\n{" ".repeat(27)}a big map\n")
  player.perform([])
  expect player.sees("Practice: 3 slips, where the performance had 3.") and player.sees("a big map")
}

test "in a performance's review, Space does just what P does" {
  var player = after_standing_still("b\nb\nb\nb\nb\nz")
  player.resize((48, 12))
  player.read()
  player.press("{right_arrow.repeat(each(0, 1, 4))}{down_arrow}")
  var screens = List<(Text, Text)>()
  for key in ["p", " "] {
    player.read()
    player.press(key)
    practice = player.screen()
    player.press("q\r")
    screens.push((practice, player.screen()))
  }

  expect screens[0].0.contains("Paused") and screens[0] == screens[1]
}

test "without slips, Space leaves a performance's review as it is, and isn't in its footer" {
  text = each("a big map", "a big map{"\n".repeat(30)}")
  var player = after_performing(text, [(2, :head_turn), (2, :eyebrow_lift)])
  player.read()
  screen = player.screen()
  player.press(" ")
  expect player.screen() == screen and screen.contains("0 slips")
  expect footer_of(player) == "↑↓ scroll  r try again  enter menu  q quit"
}

test "Space does nothing in the menu" {
  var player = after_standing_still("Bump")
  player.press("\r")
  player.read()
  screen = player.screen()
  player.press(" ")
  expect player.screen() == screen and not screen.contains("space")
}

test "either review's footer is one row with every key, and names Space from 80 columns" {
  var player = after_performing(script_s, [(5, :kick), (35, :kick)])
  keys: List<(Str, Str)> = [
    ("p practice  r try again  enter menu", "p or space practice  r try again  enter menu"),
    ("p or r try again  enter or esc back", "space replay  p or r try again  enter or esc back"),
  ]
  for (narrow, wide) in keys {
    player.read()
    for columns in 48..=120 {
      player.resize((columns, if columns < 80 { 8 } else { 24 }))
      arrows = if columns < 63 { "↑↓←→ " } else { "↑↓ scroll  ←→ slip  " }
      expect footer_of(player).trim()
        == "{arrows}{if columns < 80 { narrow } else { wide }}  q quit"
    }

    player.practice([(35, :kick)])
  }
}

test "Space drills a passage without a pause, whatever the last try came to" {
  var player = after_performing(script_s, [(5, :kick), (35, :kick)])
  player.read()
  player.press(" ")
  player.wait(20)
  expect player.sees("Paused") and player.beat() == 10
  player.practice([(35, :kick)], key: "")
  expect player.sees("Practice: 2 slips, where the performance had 2.")
  expect player.sees("─ Ada Bert    ") and player.sees("─ Ada Bert Cleo Dot Enzo Finn")

  // Another slip is chosen.
  player.read()
  player.press(right_arrow)
  expect player.sees("Slip 2 of 2:")
  player.press(" ")
  expect player.beat() == 10 and not player.sees("Paused")
  player.wait(1)
  expect player.beat() == 11
  player.perform([(36, :head_turn), (58, :eyebrow_lift)])
  expect player.sees("Practice: 0 slips, where the performance had 2.")

  // There's no slip to choose.
  player.read()
  expect footer_of(player) == "↑↓ scroll  space replay  p or r try again  enter or esc back  q quit"
  player.press(" ")
  expect player.beat() == 10 and not player.sees("Paused")
  player.wait(10)
  player.press(" ")
  expect player.beat() == 20 and player.sees("Paused")
  player.press("q")
  expect player.sees("You walked off before the end.")

  // I walked off.
  player.read()
  player.press(" ")
  expect player.beat() == 10 and not player.sees("Paused")
  player.wait(51 + lead_out)
  expect player.sees("Practice: 2 slips, where the performance had 2.")
  expect player.screen().count("─ Ada Bert Cleo Dot Enzo Finn") == 2

  player.read()
  player.press("p")
  player.wait(20)
  expect player.beat() == 10 and player.sees("Paused")
  player.press("q\r")
  expect player.sees("3 slips in 3 marked letters.") and player.sees("Slip 1 of 3: K was stale.")
}

test "a replay's first beat is a whole beat after the press, and gestures count from the press" {
  (sideways, beat) = each((left_arrow, 125ms), ("", 90ms), (right_arrow, 70ms))
  var player = Player("Bump")
  player.press(" q\r{sideways}\r")
  player.wait_for(beat * (lead_in + 1))
  player.press(" qp ")
  player.wait_for(beat * 3 - 5ms)
  player.press(" q")
  player.wait_for(20ms)
  player.session.advance(each(1s, 1037ms, 1h))
  player.press(" j")
  player.wait_for(beat - 5ms)
  expect player.beat() == -30
  expect player.act()?.performance.audience.cues.map(cue => cue.beat) == [-30]
  player.wait_for(5ms)
  expect player.beat() == -29
}

test "each Space does one thing, even if several come at once" {
  count = each(1..=4)
  var player = after_standing_still("a big map")
  player.read()
  player.press(" ".repeat(count))
  expect player.beat() == -28 and player.sees("Paused") == (count % 2 == 1)
  player.press(if count % 2 == 1 { "q" } else { " q" })
  player.read()
  player.press(" ".repeat(count))
  expect player.beat() == -28 and player.sees("Paused") == (count % 2 == 0)
}

test "the same gestures give a practice the same slips, whether Space, P or R began it" (
  gaps: Gaps,
  taps: Taps,
  choice: u8,
  practice_taps: Taps,
) {
  var player = Player("b" + samples.spaced_letters(gaps), tiny_screen)
  player.perform(samples.presses(taps))
  player.press(right_arrow.repeat(choice % 8))
  :review(original, none) = player.app.screen else panic("it isn't in the review")
  letter = original.chosen_letter() else return
  presses = samples.presses(practice_taps).map(((beat, gesture)) => (letter + beat, gesture))
  expected = samples.practice(original.performance.value, letter, presses)

  // The first begins in the performance's review, and the rest in a practice's.
  for keys in ["  ", " ", "p ", " ", "r "] {
    player.read()
    player.press(keys)
    expect player.beat() == letter - 30 and player.act()?.is_paused == false
    player.perform(presses)
    :review(review, some(_)) = player.app.screen else panic("it isn't in a practice's review")
    expect review.performance.slips == expected.slips
    player.press(right_arrow)
  }
}

test "after mashing the keys, a practice can start out too bored for anything to hide its slip" {
  every_key: List<Gesture> = [:head_turn, :kick, :eyebrow_lift]
  var mashing = List<Press>()
  for beat in -28..=48 by 4 { mashing.append(every_key.map(gesture => (beat, gesture))) }
  var player = after_performing("{"x".repeat(80)}bxxxxx", mashing)
  expect player.sees("Slip 1 of 1: It needed a fresh gesture.")
  player.read()
  player.practice(every_key.map(gesture => (80, gesture)))
  expect player.sees("Practice: 1 slip, where the performance had 1.")
  expect player.sees("Slip 1 of 1: L was stale.") and player.sees("─ Ada Bert Cleo Dot Enzo Finn")
}
