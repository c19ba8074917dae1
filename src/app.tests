// The ways from one screen to another. practice.tests has those into and out of a practice, and
// first_second.tests and alt.tests have the times when a key is ignored.
import ./audience { Audience }
import ./keyboard { down_arrow, left_arrow, right_arrow }
import ./passage { lead_in }
import ./performance { lead_out }
import ./player { Player, after_standing_still }

test "trying again keeps the script and the pace that were chosen, and nothing else" {
  (down, text) = each(("", "Bump"), (down_arrow, "One more"))
  (sideways, beat) = each((left_arrow, 125ms), ("", 90ms), (right_arrow, 70ms))
  (walks_off, key) = each((true, "r"), (false, "R"))
  var player = Player("Bump", (48, 8))
  player.press(" q\r{down}{sideways}\r")
  for _ in 0..2 {
    player.press("jkl")
    player.wait_for(beat * (lead_in + if walks_off { 6 } else { text.size + lead_out }))
    if walks_off { player.press(" q") }
    expect player.sees("1 slip") or player.sees("3 slips")

    // The arrows scroll the review, and mustn't reach the menu.
    player.press("{down_arrow}{right_arrow}{key}")
    :act(act, none) = player.app.screen else panic("it isn't on stage")
    expect act.performance.script.text == text and act.pace.beat == beat and not act.is_paused
    expect act.performance.audience == Audience(-lead_in) and act.performance.slips.is_empty()
  }
}

test "Esc leads from the review to the menu, and Q quits from either" {
  var player = after_standing_still("Bump")
  player.wait_for(1.1s)
  if each(false, true) {
    player.press("\x1b")
    expect player.sees("Tonight's bill")
  }

  expect not player.session.has_quit()
  player.press(each("q", "Q"))
  expect player.session.has_quit()
}

test "the game is centered on a large terminal" {
  var player = Player("Bump", (200, 60))
  expect player.screen().lines()[16].starts_with("{" ".repeat(50)} Test")
}

test "no keys alter the script or move it along" (choices: List<u8>) {
  var player = Player("A bump")
  for choice in choices.first_items(60) {
    beat = if player.app.screen is :act(act, none) { act.performance.beat() } else { -lead_in }
    events = player.session.active_events()
    player.session.send_event(events[choice % events.size])
    player.draw()
    if player.app.screen is :act(act, none) {
      expect act.performance.beat() == beat and act.performance.script.text is "A bump" | "One more"
    }

    player.wait(choice % 3)
  }
}
