import ./audience { Audience }
import ./keyboard { down_arrow, left_arrow, right_arrow }
import ./passage { lead_in }
import ./performance { lead_out }
import ./player { Player, after_performing, after_standing_still, tiny_screen }
import ./samples { script_s }

test "the review shows the script, with each slip and its witnesses" {
  var player = Player("By a lamp")
  player.wait(lead_in)
  player.press("l")
  player.wait(9 + lead_out)
  expect player.sees("By a lamp") and player.sees("2 slips in 3 marked letters.")
  expect player.sees("─────────────────── Enzo Finn")
  expect player.sees("──────────────────────── Finn")
  expect player.sees("Seen by: Ada 0, Bert 0, Cleo 0, Dot 0, Enzo 1, Finn 2")
}

test "the review keeps a blank line" {
  var player = after_standing_still("one\n\ntwo")
  screen = player.screen()
  expect screen.lines()[3..6].map(line => line.replace("│", "").replace(" ", ""))
    == ["one", "", "two"]
}

test "a sign that can't be drawn leaves a ·, which takes no beat and moves no pointer" {
  var player = Player("a \u{600}1 \u{600}b z")
  player.wait(lead_in + 7)
  expect player.sees("a 1· b· z") and player.sees("saw that “b·”!")
  player.wait(lead_out - 1)
  expect player.app.screen is :act(_, none)
  player.wait(1)
  expect player.sees("1 slip in 1 marked letter.")
  expect player.sees("│ a 1· b· z ") and player.sees("│      └─")
}

test "a letter is shown with up to 15 accents, and a · if it has more" {
  (accents, mark) = each((15, ""), (16, "·"), (20, "·"))
  shown = "a b{"\u{301}".repeat(15)}{mark} z"
  var player = Player("a b{"\u{301}".repeat(accents)} z")
  expect player.sees(shown)
  player.wait(lead_in + 5 + lead_out)
  expect player.sees(shown) and player.sees("1 slip in 1 marked letter.")
}

test "every slip can be scrolled to, even on a line that's taller than the screen" {
  var player = after_standing_still("{"b".repeat(40)}\nThe end"), seen = Set<Int>()
  for _ in 0..30 {
    for line in player.screen().lines() {
      if line.contains("Enzo Finn") { seen.add(line.count("─")) }
    }

    player.press(down_arrow)
  }

  expect seen.size == 40 and player.sees("The end")
}

test "the review is wrapped again after a resize" {
  var player = after_standing_still("one two three four five six seven")
  expect player.sees("four five")
  player.resize((40, 24))
  expect not player.sees("four five") and player.sees("five six seven")
}

test "trying again keeps the script and the pace that were chosen, and nothing else" {
  (down, text) = each(("", "Bump"), (down_arrow, "One more"))
  (sideways, beat) = each((left_arrow, 125ms), ("", 90ms), (right_arrow, 70ms))
  (walks_off, key) = each((true, "r"), (false, "R"))
  var player = Player("Bump", (48, 8))
  player.press(" q\r{down}{sideways}\r")
  for _ in 0..2 {
    player.press("jkl")
    player.wait_for(beat * (lead_in + if walks_off { 6 } else { text.size + lead_out }))
    if walks_off { player.press(" q") }
    expect player.sees("1 slip") or player.sees("3 slips")

    // The arrows scroll the review, and mustn't reach the menu.
    player.press("{down_arrow}{right_arrow}{key}")
    :act(act, none) = player.app.screen else panic("it isn't on stage")
    expect act.performance.script.text == text and act.pace.beat == beat and not act.is_paused
    expect act.performance.audience == Audience(-lead_in) and act.performance.slips.is_empty()
  }
}

test "Esc leads from the review to the menu, and Q quits from either" {
  var player = after_standing_still("Bump")
  player.wait_for(1.1s)
  if each(false, true) {
    player.press("\x1b")
    expect player.sees("Tonight's bill")
  }

  expect not player.session.has_quit()
  player.press(each("q", "Q"))
  expect player.session.has_quit()
}

test "any review can be drawn at any size" (text: Text, columns: u8, rows: u8) {
  var player = Player("b{text}", tiny_screen)
  player.wait(lead_in + 5)
  if player.app.screen is :act(_, none) { player.press(" q") }
  player.resize((Int(columns), Int(rows)))
  expect player.app.screen is :review(_, none)
  if columns >= 22 and rows >= 8 { expect player.sees("│ b") }
}

test "the menu chooses another script and pace" {
  var player = after_standing_still("Bump")
  player.press("\r")
  expect player.sees("Tonight's bill") and player.sees("Encore")
  player.press("{down_arrow}{right_arrow}\r")
  expect player.sees("One more")
  expect player.app.screen is :act(act, none) and act.pace == :brisk
}

test "a small menu still lists the scripts" {
  var player = after_standing_still("Bump")
  player.press("\r")
  player.resize((each(40, 76), each(10, 23)))
  expect player.sees("Encore")
}

test "the game is centered on a large terminal" {
  var player = Player("Bump", (200, 60))
  expect player.screen().lines()[16].starts_with("{" ".repeat(50)} Test")
}

test "no keys alter the script or move it along" (choices: List<u8>) {
  var player = Player("A bump")
  for choice in choices.first_items(60) {
    beat = if player.app.screen is :act(act, none) { act.performance.beat() } else { -lead_in }
    events = player.session.active_events()
    player.session.send_event(events[choice % events.size])
    player.draw()
    if player.app.screen is :act(act, none) {
      expect act.performance.beat() == beat and act.performance.script.text is "A bump" | "One more"
    }

    player.wait(choice % 3)
  }
}

test "the smallest screen has both reviews' keys, and a practice's whole heading" {
  var player = after_standing_still("a big map")
  player.resize((48, 8))
  expect player.sees("←→ p practice  r try again  enter menu  q quit")
  player.practice([])
  expect player.sees("Practice: 3 slips, where the performance had 3.")
  expect player.sees("←→ p or r try again  enter or esc back  q quit")

  player = after_standing_still("b".repeat(12))
  player.resize((48, 8))
  player.practice([])
  expect player.screen()
    .words()
    .list()
    .join(" ")
    .starts_with("Practice: 12 slips, where the performance had 12.")
}

test "Space does nothing in the menu" {
  var player = after_standing_still("Bump")
  player.press("\r")
  player.read()
  screen = player.screen()
  player.press(" ")
  expect player.screen() == screen and not screen.contains("space")
}

test "either review's footer is one row with every key, and names Space from 80 columns" {
  var player = after_performing(script_s, [(5, :kick), (35, :kick)])
  keys: List<(Str, Str)> = [
    ("p practice  r try again  enter menu", "p or space practice  r try again  enter menu"),
    ("p or r try again  enter or esc back", "space replay  p or r try again  enter or esc back"),
  ]
  for (narrow, wide) in keys {
    player.read()
    for columns in 48..=120 {
      player.resize((columns, if columns < 80 { 8 } else { 24 }))
      arrows = if columns < 63 { "↑↓←→ " } else { "↑↓ scroll  ←→ slip  " }
      expect player.footer().trim() == "{arrows}{if columns < 80 { narrow } else { wide }}  q quit"
    }

    player.practice([(35, :kick)])
  }
}
