import ./performance { lead_in, lead_out }
import ./script { Script }

type Player { app: App, session: ui.Session }

// Starts a performance of the text.
fn Player.new(text: Str) -> Player {
  var player = Player {
    app: App(Menu([Script("Test", text), Script("Encore", "One more")], :steady)),
    session: ui.Session.new((80, 24)),
  }

  player.press("\r")
  player
}

fn Player.screen(edit self) -> Text {
  @session.render((edit provider) => with ui.View = edit provider { @app.show() }).text()
}

fn Player.sees(edit self, text: Str) -> Bool { @screen().contains(text) }

fn Player.press(edit self, keys: Str) {
  @session.send_keys(keys)
  _ = @screen()
}

fn Player.wait(edit self, beats: Int) {
  for _ in 0..beats {
    @session.advance(90ms)
    _ = @screen()
  }
}

fn after_standing_still(text: Str) -> Player {
  var player = Player(text)
  player.wait(lead_in + text.size + lead_out)
  player
}

test "the review shows the script, with each slip and its witnesses" {
  var player = Player("By a lamp")
  player.wait(lead_in)
  player.press("l")
  player.wait(9 + lead_out)
  expect player.sees("By a lamp") and player.sees("2 slips in 3 marked letters.")
  expect player.sees("─────────────────── Enzo Finn")
  expect player.sees("──────────────────────── Finn")
  expect player.sees("Seen by: Ada 0, Bert 0, Cleo 0, Dot 0, Enzo 1, Finn 2")
}

test "the review keeps a blank line" {
  var player = after_standing_still("one\n\ntwo")
  screen = player.screen()
  expect screen.lines()[3..6].map(line => line.replace("│", "").replace(" ", ""))
    == ["one", "", "two"]
}

test "every slip can be scrolled to, even on a line that's taller than the screen" {
  var player = after_standing_still("{"b".repeat(40)}\nThe end"), seen = Set<Int>()
  for _ in 0..30 {
    for line in player.screen().lines() {
      if line.contains("Enzo Finn") { seen.add(line.count("─")) }
    }

    player.press("\x1b[B")
  }

  expect seen.size == 40 and player.sees("The end")
}

test "the review is wrapped again after a resize" {
  var player = after_standing_still("one two three four five six seven")
  expect player.sees("four five")
  player.session.resize((40, 24))
  expect not player.sees("four five") and player.sees("five six seven")
}

test "a late gesture doesn't close the review, and r starts afresh" {
  var player = after_standing_still("Bump")
  player.press("jkl ")
  expect player.sees("3 slips")
  player.press("r")
  expect player.sees("Slips: 0")
}

test "walking off earns no verdict" {
  var player = Player("Bump")
  player.wait(lead_in + 1)
  player.press(" q")
  expect player.sees("You walked off") and player.sees("1 slip so far") and player.sees("Bump")
}

test "leaving in the silence after the last character isn't walking off" {
  (spoken, headline) = each((3, "You walked off"), (4, "Silence."))
  var player = Player("Bump")
  player.wait(lead_in + spoken)
  player.press(" q")
  expect player.sees(headline)
}

test "the review and the menu count the marked letters, and the verdict goes by that count" {
  (slips, remark) = each((0, "ovation"), (2, "Warm"), (3, "Polite"), (5, "Polite"), (6, "Silence"))
  var player = Player("{"ṁ".repeat(10 - slips)}{"é".repeat(20)}{"P".repeat(slips)}")
  player.wait(lead_in)
  player.press("k")
  player.wait(30 + lead_out)
  expect player.sees(remark) and player.sees(" {slips} slips in 10 marked letters.")
  player.press("\r")
  expect player.screen().lines().any(line => line.words().list() is ["│", "Test", "10", ..])
}

test "any review can be drawn at any size" (text: Text, columns: u8, rows: u8) {
  var player = Player("b{text}")
  player.session.resize((1, 1))
  player.wait(lead_in + 5)
  if player.app.screen is :act(_) { player.press(" q") }
  player.session.resize((Int(columns), Int(rows)))
  _ = player.screen()
  expect player.app.screen is :review(_)
  if columns >= 22 and rows >= 8 { expect player.sees("│ b") }
}

test "the menu chooses another script and pace" {
  var player = after_standing_still("Bump")
  player.press("\r")
  expect player.sees("Tonight's bill") and player.sees("Encore")
  player.press("\x1b[B\x1b[C\r")
  expect player.sees("One more")
  expect player.app.screen is :act(act) and act.pace == :brisk
}

test "a small menu still lists the scripts" {
  var player = after_standing_still("Bump")
  player.press("\r")
  player.session.resize((each(40, 76), each(10, 23)))
  expect player.sees("Encore")
}

test "the game is centered on a large terminal" {
  var player = Player("Bump")
  player.session.resize((200, 60))
  expect player.screen().lines()[16].starts_with("{" ".repeat(50)} Test")
}

test "no keys alter the script or move it along" (choices: List<u8>) {
  var player = Player("A bump")
  for choice in choices.first_items(60) {
    beat = if player.app.screen is :act(act) { act.performance.beat() } else { -lead_in }
    events = player.session.active_events()
    player.session.send_event(events[choice % events.size])
    _ = player.screen()
    if player.app.screen is :act(act) {
      expect act.performance.beat() == beat and act.performance.script.text is "A bump" | "One more"
    }

    player.wait(choice % 3)
  }
}
