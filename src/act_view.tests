import extra/tui { Frame }
import ./cells { Cell }
import ./passage { lead_in }
import ./player { Player, tiny_screen }
import ./samples { Phrases, Piece }
import ./spectator { Spectator }

// Starts a performance of the text, and waits until its first glyph is next.
fn at_first_glyph(text: Str, size: (Int, Int) = (80, 24)) -> Player {
  var player = Player(text, size)
  player.wait(lead_in)
  player
}

fn Player.text_in(self, style: tui.Style) -> Text {
  @frame.runs().flat_map(row => row.filter(run => run.style == style)).map(run => run.text).join("")
}

test "the script scrolls one column on each beat" {
  var player = at_first_glyph("Hello")
  player.wait(1)
  expect player.sees("\n{" ".repeat(26)}Hello") and player.sees("\n{"─".repeat(26)}▼")
  player.wait(1)
  expect player.sees("\n{" ".repeat(25)}Hello")
}

test "marked letters are lit, and turn green once they're covered" {
  var player = at_first_glyph("A lamb, a Pig")
  expect player.text_in(look.lit(look.exposed)) == "mbP"
  player.press("j")
  expect player.text_in(look.lit(look.safe)) == "mb"
  expect player.text_in(look.lit(look.exposed)) == "P"
  expect player.sees("─━━━━━━━━━━╍╍╍╍╍╍╍─")

  player.wait(11)
  expect player.text_in(look.lit(look.caught)) == "P" and player.sees("✓✓────✗")
  expect player.sees("Ada, Finn saw that “P”!") and player.sees("Slips: 1")
}

test "J, K and L make the gestures, in either case" {
  var player = at_first_glyph("Hello")
  player.press(each("jkl", "JKL"))
  expect player.performance().audience.cues.map(cue => cue.gesture) == Gesture.all
}

test "the dummy is seen to make each gesture, and then to stop" {
  var player = at_first_glyph("Hello")
  (key, pose) = each(("j", "██ ))"), ("k", "█ ≡"), ("l", "/\\   /\\"))
  player.press(key)
  expect player.sees(pose)
  player.wait(4)
  expect not player.sees(pose)
}

test "the stage and the seats show where each spectator is looking" {
  var player = at_first_glyph("Hello there, all")
  player.press("j")
  player.wait(10)
  expect player.sees("Ada ┄┄┄┄┄►") and player.sees("◄┄┄┄┄┄ Bert")
  expect player.sees("│● ●  │      │  ● ●│      │  ● ●│      │  ● ●│      │  ● ●│      │● ●  │")
}

test "each seat shows its own spectator's interest" {
  var player = at_first_glyph("Hello")
  player.press("k")
  expect player.sees("J▇ K▁ L▇     J▇ K▁ L▇     J▇ K▃ L▇")
}

test "a small screen still has the script and the keys" {
  var player = at_first_glyph("Hello", (48, each(8, 13, 14, 18)))
  expect player.sees("Hello") and player.sees("Eyebrow lift") and player.sees("pause")
}

test "a gauge drains when its gesture is made" {
  var player = at_first_glyph("Hello")
  expect player.sees(" ■■■■■■■■■■■■■■■■")
  player.press("k")
  expect player.sees(" ················")
  player.wait(4)
  expect player.sees(" ■···············")
}

test "a pause stops the script and the dummy" {
  var player = at_first_glyph("Boo")
  player.press("{each(" ", "\x1b", "q", "Q")}k")
  player.wait(50)
  expect player.performance().beat() == 0 and player.sees("Paused")
  player.press(each(" ", "\x1b"))
  player.wait(1)
  expect player.sees("Slips: 1")
    and not player.sees("Paused")
    and player.app.screen is :act(_, none)
}

table Pause | starts: Str | ends: Str {
  space     | " "         | " "
  escape    | "\x1b"      | "\x1b"
  q         | "q"         | "\x1b"
}

test "pauses, and the keys that are pressed in them, make no difference" (
  phrases: Phrases,
  pauses: List<Pause?>,
) {
  steps = samples.steps(phrases)
  var player = at_first_glyph(samples.script_of(steps).text, (48, 8))
  for at, step in steps {
    if step.gesture is some(gesture) { player.press("{controls.key_for(gesture)}") }
    if pauses.get(at) is some(some(pause)) {
      player.press("{pause.starts}jkl")
      player.wait(3)
      player.press(pause.ends)
    }

    player.wait(1)
  }

  unpaused = samples.perform(steps, steps.size)
  expect player.performance().audience == unpaused.audience
  expect player.performance().slips == unpaused.slips
}

test "a stall doesn't jump over any of the script" {
  var player = at_first_glyph("Hello")
  player.skip(1m)
  expect player.performance().spoken() == 1
}

test "the act ends shortly after its last glyph" {
  var player = at_first_glyph("Hello")
  player.wait(4 + lead_out)
  expect player.app.screen is :act(_, none)
  player.wait(1)
  expect player.app.screen is :review(_, none)
}

test "one stray q only pauses, and a second walks off" {
  var player = at_first_glyph("Hello")
  player.press("q")
  expect player.act()?.is_paused == true
  player.press("q")
  expect player.app.screen is :review(_, none)
}

test "wide glyphs keep their shape, and invisible ones get a stand-in" {
  var player = at_first_glyph("人形\tb\r\n\u{200b}\x1b[2J")
  expect player.sees("人形→b↵··[2J")
}

test "any script can be drawn at any size" (text: Text, columns: u8, rows: u8) {
  var player = at_first_glyph(text, tiny_screen)
  player.press("jkl")
  player.wait(3)
  player.resize((Int(columns), Int(rows)))

  // The game gives the act only the middle of a large screen, so it's also drawn on all of one.
  var act = player.act() else panic("it isn't on stage")
  var session = ui.Session.new((Int(columns), Int(rows)))
  _ = session.render((edit provider) => with ui.View = edit provider {
    _ = show(edit act, is_practice: false)
  })
}

// The game is never drawn larger than this.
type Columns = Size where 48 <= it <= 101
type Rows = Size where 8 <= it <= 29

// Plays the phrases by their keys, and calls `check` after each gesture and each beat.
fn play_through(phrases: [samples.Phrase], size: (Int, Int), check: fn(Frame, Performance)) {
  steps = samples.steps(phrases)
  var player = at_first_glyph(samples.script_of(steps).text, tiny_screen)
  player.resize(size)
  check(player.frame, player.performance())
  for at, step in steps {
    if step.gesture is some(gesture) {
      player.press("{controls.key_for(gesture)}")
      check(player.frame, player.performance())
    }

    expect player.performance().beat() == at
    player.wait(1)
    check(player.frame, player.performance())
  }
}

// The script's row and the rail below it, and the column of the ▼.
data Ticker { letters: List<Cell>, rail: List<Cell>, mouth: Size }

fn read_ticker(frame: Frame) -> Ticker {
  rows = cells.of(frame)
  for at, row in rows {
    if row.find_where(cell => cell.text == "▼") is some(mouth) {
      return Ticker { letters: rows[at + 1], rail: rows[at + 2], mouth }
    }
  }

  panic("there's no ▼")
}

// A glyph of the script or a silent beat, and the column at which it should start.
data Placed { at: Int, piece: Piece, column: Int }

// What should be wholly on screen, when the glyph that was spoken last is under the ▼.
fn Ticker.expected(self, phrases: [samples.Phrase], beat: Int) -> List<Placed> {
  steps = samples.steps(phrases)
  var placed = List<Placed>(), column = 0
  for at in -@letters.size..steps.size + @letters.size {
    piece = steps.get(at)?.piece else :space
    placed.push(Placed { at, piece, column })
    column += tui.display_width(piece.shown)
  }

  shift = @mouth - placed[@letters.size + beat - 1].column
  placed
    .map(glyph => Placed { ..glyph, column: glyph.column + shift })
    .filter(glyph => 0 <= glyph.column <= @letters.size - tui.display_width(glyph.piece.shown))
}

test "each character in turn stands under the ▼, between its neighbors, and is lit if it's marked" (
  phrases: Phrases,
  columns: Columns,
  rows: Rows,
) {
  play_through(phrases, (columns, rows), (frame, performance) => {
    drawn = read_ticker(frame)
    for glyph in drawn.expected(phrases, performance.beat()) {
      letters = drawn.letters[glyph.column..][..tui.display_width(glyph.piece.shown)]
      expect cells.text(letters) == glyph.piece.shown
      expect letters.all(cell => cell.style.reverse == glyph.piece.is_marked)
    }
  })
}

test "behind the ▼, each slip has a red cross and each hidden letter a green tick" (
  phrases: Phrases,
  columns: Columns,
) {
  play_through(phrases, (columns, 8), (frame, performance) => {
    drawn = read_ticker(frame)
    for glyph in drawn.expected(phrases, performance.beat()) {
      if glyph.at >= performance.beat() { break }
      (mark, color): (Str, tui.Color) = if performance.slips.any(slip => slip.at == glyph.at) {
        ("✗", :red)
      } else if glyph.piece.is_marked {
        ("✓", :green)
      } else {
        ("─", :usual)
      }

      expect drawn.rail[glyph.column].text == mark
      expect drawn.letters[glyph.column].style.color == color
    }

    expect frame.text().contains("Slips: {performance.slips.size}\n")
  })
}

test "the latest slip is called out, with its own letter and witnesses" (phrases: Phrases) {
  steps = samples.steps(phrases)
  play_through(phrases, (48, 8), (frame, performance) => {
    text = frame.text()
    if performance.slips.last() is some(slip) and performance.beat() <= slip.at + 12 {
      names = slip.witnesses.map(who => who.title).join(", ")
      expect text.lines()[4].trim() == "{names} saw that “{steps[slip.at].piece.shown}”!"
    } else {
      expect not text.contains("saw that")
    }
  })
}

test "the bar in the heading fills as the script is spoken" {
  var player = at_first_glyph("Hello")
  expect not player.sees("Test  █")
  player.wait(2)
  expect player.sees("Test  █") and player.sees("░  Slips")
  player.wait(3)
  expect player.sees("█  Slips")
}

// Who watches the performer on each of the next beats, if no other gesture is made.
fn watchers_to_come(take performance: Performance, beats: Size) -> List<List<Spectator>> {
  var run = performance, watchers = List<List<Spectator>>()
  for _ in 0..beats {
    watchers.push(run.audience.watchers())
    run.speak()
  }

  watchers
}

test "ahead of the ▼, the rail and the lit letters say who will be watching" (
  phrases: Phrases,
  columns: Columns,
) {
  play_through(phrases, (columns, 8), (frame, performance) => {
    drawn = read_ticker(frame)
    watchers = watchers_to_come(performance, columns)
    for glyph in drawn.expected(phrases, performance.beat()) {
      watching = watchers.get(glyph.at - performance.beat()) else continue
      (mark, color): (Str, tui.Color) = match watching.size {
        0 => ("━", :green)
        6 => ("─", :usual)
        else => ("╍", :yellow)
      }

      for cell in drawn.rail[glyph.column..][..tui.display_width(glyph.piece.shown)] {
        expect (cell.text, cell.style.color) == (mark, color)
      }

      if glyph.piece.is_marked {
        expect drawn.letters[glyph.column].style.color
          == if watching.is_empty() { :green } else { :yellow }
      }
    }
  })
}

// What's drawn above and below a spectator's name.
data Seat { eyes: Text, interest: Text }

fn read_seat(rows: [List<Cell>], who: Spectator) -> Seat {
  // Below the names are the bars, a blank row, two rows of gauges and the keys.
  names = rows.size - 6
  start = cells.text(rows[names]).bytes.find_bytes(who.title) else panic("{who.title} has no seat")
  middle = start + who.title.size / 2
  Seat {
    eyes: cells.text(rows[names - 2][middle - 3..middle + 4]),
    interest: cells.text(rows[names + 1][middle - 4..middle + 4]),
  }
}

test "each seat and each name on the stage says where its spectator will look next" (
  phrases: Phrases,
  columns: Columns,
) {
  play_through(phrases, (columns, 24), (frame, performance) => {
    rows = cells.of(frame)
    text = frame.text()
    for who in Spectator.all {
      is_watching = performance.audience.watchers().has(who)
      expect read_seat(rows, who).eyes == if is_watching { "│● ●  │" } else { "│  ● ●│" }

      // A narrower screen cuts off the names on the stage.
      if columns >= 58 {
        expect text.contains("{who.title} ┄┄┄┄┄►") == is_watching
        expect text.contains("◄┄┄┄┄┄ {who.title}") == not is_watching
      }
    }
  })
}

test "each seat's bars say how long each gesture would hold its spectator" (
  phrases: Phrases,
  columns: Columns,
) {
  play_through(phrases, (columns, 14), (frame, performance) => {
    rows = cells.of(frame)
    for gesture in Gesture.all {
      var tried = copy performance.audience
      tried.see(gesture)
      for who in Spectator.all {
        bar = read_seat(rows, who).interest.words().list()[Int(gesture)].char_list()
        sevenths = "·▁▂▃▄▅▆▇".char_list().find(bar[1]) else panic("that's not a bar")
        expect bar[0] == "JKL".char_list()[Int(gesture)]

        // A bar is rounded up to a seventh of a fresh hold, and holds don't add up.
        fresh = who.hold(gesture, 0)
        held = performance.audience.hold_left(who)
        expect max(held, fresh * (sevenths - 1) / 7)
          <= tried.hold_left(who)
          <= max(held, fresh * sevenths / 7)
      }
    }
  })
}

// The gauges are on the last row but one, in the order of their keys.
fn read_gauge(frame: Frame, gesture: Gesture) -> Int {
  cells.text(cells.of(frame)[frame.rows - 2]).words().list()[Int(gesture)].count("■")
}

fn letters_hidden_by(gesture: Gesture, take performance: Performance) -> Int {
  var tried = performance
  tried.make(gesture)
  watchers_to_come(tried, 30).count(watching => watching.is_empty())
}

test "a gauge says how many letters its key would hide" (phrases: Phrases, columns: Columns) {
  play_through(phrases, (columns, 8), (frame, performance) => {
    for gesture in Gesture.all {
      blocks = read_gauge(frame, gesture)
      hidden = letters_hidden_by(gesture, performance)

      // With help from an earlier gesture's hold, it may hide more.
      is_alone = performance.audience.watchers() == Spectator.all
      expect if is_alone { hidden == blocks } else { hidden >= blocks }
    }
  })
}

test "a gauge is empty while its key is ignored" {
  var player = at_first_glyph("Hello")
  player.press("l")
  player.wait(3)
  expect read_gauge(player.frame, :eyebrow_lift) == 0
  player.wait(1)
  expect read_gauge(player.frame, :eyebrow_lift) == 5
}
