import extra/tui { Frame }
import ./performance { lead_in }
import ./script { Script }

type Player { act: Act, session: ui.Session, has_ended: Bool = false }

// Starts a performance of the text, and waits until its first glyph is next.
fn Player.new(text: Str, size: (Int, Int) = (80, 24)) -> Player {
  var player = Player {
    act: Act(Frozen.of(Script("Test", text)), :steady),
    session: ui.Session.new(size),
  }

  _ = player.screen()
  player.wait(lead_in)
  player
}

fn Player.screen(edit self) -> Frame {
  @session.render((edit provider) => with ui.View = edit provider {
    if show(edit @act) { @has_ended = true }
  })
}

fn Player.press(edit self, keys: Str) {
  @session.send_keys(keys)
  _ = @screen()
}

fn Player.wait(edit self, beats: Int) {
  for _ in 0..beats {
    @session.advance(90ms)
    _ = @screen()
  }
}

fn Player.sees(edit self, text: Str) -> Bool { @screen().text().contains(text) }

fn Player.text_in(edit self, style: tui.Style) -> Text {
  @screen()
    .runs()
    .flat_map(row => row.filter(run => run.style == style))
    .map(run => run.text)
    .join("")
}

test "the script scrolls one column on each beat" {
  var player = Player("Hello")
  player.wait(1)
  expect player.sees("\n{" ".repeat(26)}Hello") and player.sees("\n{"─".repeat(26)}▼")
  player.wait(1)
  expect player.sees("\n{" ".repeat(25)}Hello")
}

test "marked letters are lit, and turn green once they're covered" {
  var player = Player("A lamb, a Pig")
  expect player.text_in(look.lit(look.exposed)) == "mbP"
  player.press("j")
  expect player.text_in(look.lit(look.safe)) == "mb"
  expect player.text_in(look.lit(look.exposed)) == "P"
  expect player.sees("─━━━━━━━━━━╍╍╍╍╍╍╍─")

  player.wait(11)
  expect player.text_in(look.lit(look.caught)) == "P" and player.sees("✓✓────✗")
  expect player.sees("Ada, Finn saw that “P”!") and player.sees("Slips: 1")
}

test "J, K and L make the gestures, in either case" {
  var player = Player("Hello")
  player.press(each("jkl", "JKL"))
  expect player.act.performance.audience.cues.map(cue => cue.gesture) == Gesture.all
}

test "the dummy is seen to make each gesture, and then to stop" {
  var player = Player("Hello")
  (key, pose) = each(("j", "██ ))"), ("k", "█ ≡"), ("l", "/\\   /\\"))
  player.press(key)
  expect player.sees(pose)
  player.wait(4)
  expect not player.sees(pose)
}

test "the stage and the seats show where each spectator is looking" {
  var player = Player("Hello there, all")
  player.press("j")
  player.wait(10)
  expect player.sees("Ada ┄┄┄┄┄►") and player.sees("◄┄┄┄┄┄ Bert")
  expect player.sees("│● ●  │      │  ● ●│      │  ● ●│      │  ● ●│      │  ● ●│      │● ●  │")
}

test "each seat shows its own spectator's interest" {
  var player = Player("Hello")
  player.press("k")
  expect player.sees("J▇ K▁ L▇     J▇ K▁ L▇     J▇ K▃ L▇")
}

test "a small screen still has the script and the keys" {
  var player = Player("Hello", (48, each(8, 13, 14, 18)))
  expect player.sees("Hello") and player.sees("Eyebrow lift") and player.sees("pause")
}

test "a gauge drains when its gesture is made" {
  var player = Player("Hello")
  expect player.sees(" ■■■■■■■■■■■■■■■■")
  player.press("k")
  expect player.sees(" ■···············")
}

test "a pause stops the script and the dummy" {
  var player = Player("Boo")
  player.press(" k")
  player.wait(50)
  expect player.act.performance.beat() == 0 and player.sees("Paused")
  player.press(" ")
  player.wait(1)
  expect player.sees("Slips: 1")
}

test "a stall doesn't jump over any of the script" {
  var player = Player("Hello")
  player.session.advance(1m)
  _ = player.screen()
  expect player.act.performance.spoken() == 1
}

test "the act ends shortly after its last glyph" {
  var player = Player("Hello")
  player.wait(4 + lead_out)
  expect not player.has_ended
  player.wait(1)
  expect player.has_ended
}

test "one stray q only pauses, and a second walks off" {
  var player = Player("Hello")
  player.press("q")
  expect player.act.is_paused and not player.has_ended
  player.press("q")
  expect player.has_ended
}

test "wide glyphs keep their shape, and invisible ones get a stand-in" {
  var player = Player("人形\tb\r\n\u{200b}\x1b[2J")
  expect player.sees("人形→b↵··[2J")
}

test "any script can be drawn at any size" (text: Text, columns: u8, rows: u8) {
  var player = Player(text, (1, 1))
  player.press("jkl")
  player.wait(3)
  player.session.resize((Int(columns), Int(rows)))
  _ = player.screen()
}
