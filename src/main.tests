import sim
import ./keyboard { down_arrow, key_from }

with main

test "q quits, and the terminal is put back" {
  run_as_written()
  Stdin.after(1s, "\r ")
  Stdin.after(2s, "q")
  Stdin.after(3.2s, "q")
  expect main() == 0 and Terminal.mode is :normal
  expect Stdout.out.contains("Opening Night")
}

test "Ctrl-C isn't a success, and works in a review's first second too" {
  run_as_written()
  if each(false, true) { Stdin.after(900ms, "\r q") }
  Stdin.after(1s, "\x03")
  expect main() == 130
}

test "the terminal is put back after SIGTERM" {
  run_as_written()
  Signals.after(1s, :term)
  _ = main()
  expect Terminal.mode is :normal and Signals.exit_signal == :term
}

test "it says so if there's no terminal" {
  Terminal.attached = false
  expect main() == 1 and Log.lines.any(line => line.contains("can't use the terminal"))
}

test "a piped script is refused, with the reason" {
  run_as_written()
  Terminal.has_piped_input = true
  Fs.files["/dev/stdin"] = copy "a big map".bytes
  Env.arguments = ["/dev/stdin"]
  Stdin.after(1s, "q")
  expect main() == 1 and Stdout.out.is_empty()
  expect Log.lines.any(line => line.contains("standard input") and line.contains("file"))
}

test "the player's own script comes first, and is reviewed when it ends" {
  run_as_written()
  name_a_file("\u{feff}Bump")
  Stdin.after(1s, "\r")
  Stdin.after(10s, "q")
  expect main() == 0 and Stdout.out.contains("3 slips in 3 marked letters.")
}

test "a file's text is loaded as it stands, but for one byte-order mark" (
  before: Text,
  after: Text,
  has_mark: Bool,
) {
  run_as_written()
  text = " \r\n{before}\u{feff}Bump{after}\r\n\n"
  Fs.files["acts/mine.txt"] = concat([if has_mark { "\u{feff}" } else { "" }, text])
  Env.arguments = ["acts/mine.txt"]
  script = load_all(cli.read<Options>("watch-the-dummy").files)[0]
  expect script.text == text and script.title == "mine.txt"
}

test "the pace sets when a letter is spoken" {
  run_as_written()
  (pace, beat) = each(("slow", 125ms), ("steady", 90ms), ("brisk", 70ms))
  (offset, outcome) = each((0ms - 10ms, "0 slips"), (10ms, "1 slip"))
  Env.arguments = ["--pace", pace]
  name_a_file(each("Boo", "\u{feff}Boo"))
  Stdin.after(1s, "\r")
  Stdin.after(1s + beat * 31 + offset, "k")
  Stdin.after(10s, "q")
  expect main() == 0 and Stdout.out.contains("{outcome} in 1 marked letter.")
}

// How long the terminal showed the review that has this in its footer, each time that it did.
fn times_on_review(recording: Recording, footer: Str) -> List<Duration> {
  var times = List<Duration>(), shown: Duration? = none
  for shot in recording.shots {
    if shot.frame.text().contains(footer) {
      shown = shown else shot.time
    } else if shown.take() is some(start) {
      times.push(shot.time - start)
    }
  }

  if shown is some(start) { times.push(recording.ended_at - start) }
  times
}

table PauseKey | typed: Str {
  q            | "q"
  capital_q    | "Q"
  escape       | "\x1b"
  space        | " "
}

data PauseTap { gap: Delay, key: PauseKey }
type PauseTaps = List<PauseTap> where it.size <= 12

// The act lasts 43 beats, so the keys may begin at any point in it, or just after it.
type Beats = Int where 0 <= it <= 45

test "no key that pauses or walks off closes the review before it has been up for a second" (
  pace: Pace,
  beats: Beats,
  taps: PauseTaps,
  hiccups: Hiccups,
  lag: Delay?,
) {
  run_as_written()

  // A real terminal hands over a waiting key at once. A fake that took 2 ms over it would always
  // lose to the next beat, if a lagging frame had made that overdue.
  sim.set_max_delay(0ms)
  (Terminal.columns, Terminal.rows) = (48, 8)
  Env.arguments = ["--pace", pace.name]
  name_a_file("b")
  Stdin.after(1s, "\r")
  var time = 1s + pace.beat * beats
  for tap in taps {
    time += Duration.from_ms(tap.gap)
    Stdin.after(time, tap.key.typed)
  }

  // Then the player leans on Q until the game quits.
  stalls = stalls_from(hiccups, 1s)
  for count in 1..=((stalls.last()?.end else 0s) + 6s).ms() / 50 {
    Stdin.after(time + 50ms * count, "q")
  }

  Stdin.after(5m, "\x03")  // If it never does, this fails the test.
  recording = record(stalls, lag)
  expect recording.exit_code == 0
  reviews = times_on_review(recording, "enter menu")
  practice_reviews = times_on_review(recording, "esc back")
  expect (reviews + practice_reviews).all(time_shown => time_shown >= 1s)

  // Only Space leads to a practice, and only a practice's review leads back.
  expect practice_reviews.size <= taps.count(tap => tap.key is :space)
  expect 1 <= reviews.size <= 1 + practice_reviews.size
}

test "leaning on Esc gives a practice's review its second, and then the performance's another" (
  hiccups: Hiccups,
  lag: Delay?,
) {
  run_as_written()
  sim.set_max_delay(0ms)  // For the same reason as above.
  (Terminal.columns, Terminal.rows) = (48, 8)
  name_a_file("b")
  Stdin.after(1s, "\r")

  // The stalls begin as the player walks off the practice.
  stalls = stalls_from(hiccups, 61s)
  Stdin.after(50s, "p")
  Stdin.after(61s, "q")
  end = (stalls.last()?.end else 61s) + 10s
  for count in 1..(end - 61s).ms() / 100 { Stdin.after(61s + 100ms * count, "\x1b") }
  Stdin.after(end + 1m, "q")
  recording = record(stalls, lag)
  expect recording.exit_code == 0
  expect times_on_review(recording, "esc back") is [practice] and practice >= 1s
  expect times_on_review(recording, "enter menu") is [_, returned] and returned >= 1s
}

test "leaning on Space gives a practice's review its second" (hiccups: Hiccups, lag: Delay?) {
  run_as_written()
  sim.set_max_delay(0ms)  // For the same reason as above.
  (Terminal.columns, Terminal.rows) = (48, 8)
  name_a_file("b")
  Stdin.after(1s, "\r")

  // The stalls begin as the player walks off the practice.
  stalls = stalls_from(hiccups, 61s)
  Stdin.after(50s, " ")
  Stdin.after(61s, "q")
  end = (stalls.last()?.end else 61s) + 10s
  for count in 1..(end - 61s).ms() / 100 { Stdin.after(61s + 100ms * count, " ") }
  Stdin.after(end + 1m, "\x03")
  recording = record(stalls, lag)
  expect recording.exit_code == 130

  // A Space does close it in the end. If that replay is left running, it has a review too.
  times = times_on_review(recording, "esc back")
  expect times.all(time => time >= 1s) and times.first() is some(first) and first < end - 61s
}

test "a replay keeps time from the press, however long the review was up" {
  run_as_written()
  (pace, beat) = each(("slow", 125ms), ("steady", 90ms), ("brisk", 70ms))
  (offset, outcome) = each((0ms - 10ms, "0 slips"), (10ms, "1 slip"))
  Env.arguments = ["--pace", pace]
  name_a_file("Boo")
  Stdin.after(1s, "\r")
  Stdin.after(10s, " ")
  Stdin.after(11s, " ")
  Stdin.after(12s, " q")
  pressed = 12s + each(1.1s, 3037ms, 1h)
  Stdin.after(pressed, " ")
  Stdin.after(pressed + beat * 31 + offset, "k")
  Stdin.after(pressed + 10s, "q")
  expect main() == 0 and Stdout.out.contains("Practice: {outcome}, where the performance had 1.")
}

data StrayKey { gap: Delay, is_telling: Bool, key: u8 }
type StrayKeys = List<StrayKey> where it.size <= 12

test "only P, R and Ctrl-C can leave the performance's review within a second of my return" (
  returns_by_escape: Bool,
  strays: StrayKeys,
  hiccups: Hiccups,
  lag: Delay?,
) {
  run_as_written()
  sim.set_max_delay(0ms)  // As above.
  (Terminal.columns, Terminal.rows) = (48, 8)
  name_a_file("b")
  Stdin.after(1s, "\r")
  Stdin.after(50s, "pq")
  Stdin.after(61s - 60ms, if returns_by_escape { "\x1b" } else { "\r" })

  // The stalls and the keys begin just after the return. The last is always Enter.
  stalls = stalls_from(hiccups, 61s)
  var time = 61s
  for stray in strays {
    time += Duration.from_ms(stray.gap)
    key = key_from(stray.key, stray.is_telling)
    if key is not "p" | "P" | "r" | "R" | "\x03" | "\x1a" { Stdin.after(time, key) }
  }

  Stdin.after(time, "\r")
  Stdin.after(5m, "\x03")
  recording = record(stalls, lag)
  expect times_on_review(recording, "enter menu") is [_, returned, ..] and returned >= 1s
}

test "a file that's blank or isn't text is refused" {
  (contents, reason) =
    each(("".bytes, "nothing to say"), (" \n".bytes, "nothing to say"), ([u8(0xff)][..], "UTF-8"))
  name_a_file(contents)
  expect main() == 1 and Log.lines.any(line => line.contains("mine.txt") and line.contains(reason))
  expect Stdout.out.is_empty()
}

test "a missing file is reported" {
  Env.arguments = ["lost.txt"]
  expect main() == 1 and Log.lines.any(line => line.contains("no such file"))
}

test "an unknown pace is refused, with the ones that there are" {
  Env.arguments = ["--pace", "fast"]
  expect main() == 2
  expect Log.lines.any(line => ["slow", "steady", "brisk"].all(pace => line.contains(pace)))
}

test "a folder is refused" {
  Fs.files["acts/mine.txt"] = copy "Bump".bytes
  Env.arguments = ["acts"]
  expect main() == 1
  expect Log.lines.any(line => line.contains("acts") and line.contains("it's a folder"))
}

test "Alt and a key between two resizes doesn't take my place afresh, as the key alone does" {
  run_as_written()
  Terminal.columns = 70
  name_a_file(
    List.filled_by(300, at => "Line {at + 1} is a sentence that runs to forty.").join("\n")
  )
  (key, top, below) = each(
    ("\x1bf", "to forty.", "Line 151 is a sentence that runs"),
    ("f", "Line 150 is a sentence that runs", "to forty."),
  )
  Stdin.after(1s, "\r q")
  Stdin.after(5s, down_arrow.repeat(299))
  resize_after(10s, (80, 24))
  Stdin.after(11s, key)
  resize_after(12s, (70, 24))
  rows = record_until(15s)
    .screen_at(14s)
    .lines()
    .filter(line => line.starts_with("│"))
    .map(line => copy line)
  expect rows[0].starts_with("│ {top}") and rows[1].starts_with("│ {below}")
}
