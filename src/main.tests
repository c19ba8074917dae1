import sim
import ./cells
import ./keyboard { all_keys, down_arrow, key_from, left_arrow, right_arrow }

with main

test "q quits, and the terminal is put back" {
  run_as_written()
  Stdin.after(1s, "\r ")
  Stdin.after(2s, "q")
  Stdin.after(3.2s, "q")
  expect main() == 0 and Terminal.mode is :normal
  expect Stdout.out.contains("Opening Night")
}

test "Ctrl-C isn't a success, and works in a review's first second too" {
  run_as_written()
  if each(false, true) { Stdin.after(900ms, "\r q") }
  Stdin.after(1s, "\x03")
  expect main() == 130
}

test "the terminal is put back after SIGTERM" {
  run_as_written()
  Signals.after(1s, :term)
  _ = main()
  expect Terminal.mode is :normal and Signals.exit_signal == :term
}

test "it says so if there's no terminal" {
  Terminal.attached = false
  expect main() == 1 and Log.lines.any(line => line.contains("can't use the terminal"))
}

test "a piped script is refused, with the reason" {
  run_as_written()
  Terminal.has_piped_input = true
  Fs.files["/dev/stdin"] = copy "a big map".bytes
  Env.arguments = ["/dev/stdin"]
  Stdin.after(1s, "q")
  expect main() == 1 and Stdout.out.is_empty()
  expect Log.lines.any(line => line.contains("standard input") and line.contains("file"))
}

test "the player's own script comes first, and is reviewed when it ends" {
  run_as_written()
  name_a_file("\u{feff}Bump")
  Stdin.after(1s, "\r")
  Stdin.after(10s, "q")
  expect main() == 0 and Stdout.out.contains("3 slips in 3 marked letters.")
}

test "a file's text is loaded as it stands, but for one byte-order mark" (
  before: Text,
  after: Text,
  has_mark: Bool,
) {
  run_as_written()
  text = " \r\n{before}\u{feff}Bump{after}\r\n\n"
  Fs.files["acts/mine.txt"] = concat([if has_mark { "\u{feff}" } else { "" }, text])
  Env.arguments = ["acts/mine.txt"]
  script = load_all(cli.read<Options>("watch-the-dummy").files)[0]
  expect script.text == text and script.title == "mine.txt"
}

fn names_in(path: Str) -> List<Text> {
  path.split('/').filter(name => name != "").map(name => copy name)
}

// Runs the game on these files, and reads their titles off the menu.
fn menu_titles(paths: [Str]) -> List<Text> {
  (Terminal.columns, Terminal.rows) = (60, 28)
  for path in paths {
    root = if path.starts_with("/") { "/" } else { "" }
    Fs.files[root + names_in(path).filter(name => name != ".").join("/")] = copy "Bump".bytes
    Env.arguments.push(path)
  }

  Stdin.after(1s, "q")
  recording = record()
  expect recording.exit_code == 0
  recording.screen_at(recording.ended_at).lines().filter_map(line => {
    if line.words().list() is ["│", title, "3", "0:00", "│"] { copy title } else { none }
  })
}

test "files that share a name are told apart by their folders" {
  run_as_written()
  expect menu_titles(["x/a/act.txt", "y/a/act.txt", "x/b/act.txt", "act.txt", "x/a/song.txt"])
    == ["x/a/act.txt", "y/a/act.txt", "b/act.txt", "act.txt", "song.txt"]
}

test "a path that's given twice isn't another file" {
  run_as_written()
  expect menu_titles(["a/act.txt", "a/act.txt"]) == ["act.txt", "act.txt"]
}

table Folder    | typed: Str {
  a             | "a/"
  b             | "b/"
  ending_in_a   | "ba/"
  doubled_slash | "a//"
  here          | "./"
}

type Folders = List<Folder> where it.size <= 3
data SamplePath { is_absolute: Bool, folders: Folders, is_song: Bool }
type SamplePaths = List<SamplePath> where it.size <= 8

fn SamplePath.text(self) -> Text {
  root = if @is_absolute { "/" } else { "" }
  "{root}{@folders.map(folder => folder.typed).join("")}{if @is_song { "song" } else { "act" }}"
}

test "no two files have one title, and no title has a folder that it doesn't need" (
  typed: SamplePaths,
) {
  run_as_written()
  paths = typed.map(path => path.text())
  titles = menu_titles(paths.map(path => path[..]))
  expect titles.size == paths.size
  for at, path in paths {
    for other, title in titles { expect (title == titles[at]) == (paths[other] == path) }

    // It's the end of what was typed, and is all of that if it doesn't tell the file from another.
    title = titles[at]
    names = names_in(title)
    others = paths.filter(other => other != path).map(other => names_in(other))
    if others.any(other => other.last_items(names.size) == names) {
      expect title == path
    } else {
      expect "/{path}".ends_with("/{title}") and not title.starts_with("/")
    }

    if names.size > 1 {
      expect others.any(other => other.last_items(names.size - 1) == names[1..])
    }
  }
}

test "the act and the review have the menu's title" {
  run_as_written()
  for path in ["x/a/act.txt", "x/b/act.txt"] { name_a_file("Bump", path) }

  Stdin.after(1s, "{down_arrow}\r")
  Stdin.after(10s, "q")
  expect main() == 0
  frames = Stdout.write_unbuffered.calls.map(call => copy call.args.data)
  for screen in ["Slips: 0", "3 slips"] {
    expect frames.any(frame => frame.contains(screen) and frame.contains("b/act.txt"))
  }
}

test "the pace sets when a letter is spoken" {
  run_as_written()
  (pace, beat) = each(("slow", 125ms), ("steady", 90ms), ("brisk", 70ms))
  (offset, outcome) = each((0ms - 10ms, "0 slips"), (10ms, "1 slip"))
  Env.arguments = ["--pace", pace]
  name_a_file(each("Boo", "\u{feff}Boo"))
  Stdin.after(1s, "\r")
  Stdin.after(1s + beat * 31 + offset, "k")
  Stdin.after(10s, "q")
  expect main() == 0 and Stdout.out.contains("{outcome} in 1 marked letter.")
}

test "Esc pauses a real terminal, alone or with another key close behind it" {
  run_as_written()
  name_a_file("Boo")
  Stdin.after(1s, "\r")

  // The kick only hides the B if its hold stands still during the pause.
  Stdin.after(1s + 90ms * 25, each("k\x1b", "k\x1bj"))
  Stdin.after(1m, "\x1b")
  Stdin.after(2m, "q")
  expect main() == 0 and Stdout.out.contains("Paused")
  expect Stdout.out.contains("0 slips in 1 marked letter.")
}

test "a letter isn't spoken while the terminal is frozen" {
  run_as_written()
  name_a_file("Boo")
  Stdin.after(1s, "\r")

  // The screen freezes with the B five beats away, and the player kicks as soon as it moves again.
  Stdin.after(10s + 100ms, "k")
  Stdin.after(20s, "q")
  expect record([Stall { start: 1s + 90ms * 25, end: 10s }]).exit_code == 0
  expect Stdout.out.contains("0 slips in 1 marked letter.")
}

// What has stood under the ▼, on the screens that the terminal was given.
fn seen_under_pointer(recording: Recording) -> Text {
  var seen = List<Text>()
  for shot in recording.shots {
    rows = cells.of(shot.frame)
    if rows[1].find_where(cell => cell.text == "▼") is some(column) {
      seen.push(rows[2][column].text)
    }
  }

  seen.dedup()
  seen.join("").trim()
}

test "however the terminal stalls, each character in turn is seen under the ▼" (
  hiccups: Hiccups,
  pace: Pace,
) {
  run_as_written()
  (Terminal.columns, Terminal.rows) = (48, 8)
  text = "abcdefghijklmnopqrstuvwxyz"
  Env.arguments = ["--pace", pace.name]
  name_a_file(text)

  stalls = stalls_from(hiccups, 1s)
  Stdin.after(1s, "\r")
  Stdin.after((stalls.last()?.end else 1s) + 10s, "q")
  recording = record(stalls)
  expect recording.exit_code == 0
  expect seen_under_pointer(recording) == text
  expect Stdout.out.contains("3 slips in 3 marked letters.")
}

// How long the terminal showed the review that has this in its footer, each time that it did.
fn times_on_review(recording: Recording, footer: Str) -> List<Duration> {
  var times = List<Duration>(), shown: Duration? = none
  for shot in recording.shots {
    if shot.frame.text().contains(footer) {
      shown = shown else shot.time
    } else if shown.take() is some(start) {
      times.push(shot.time - start)
    }
  }

  if shown is some(start) { times.push(recording.ended_at - start) }
  times
}

table PauseKey | typed: Str {
  q            | "q"
  capital_q    | "Q"
  escape       | "\x1b"
  space        | " "
}

data PauseTap { gap: Delay, key: PauseKey }
type PauseTaps = List<PauseTap> where it.size <= 12

// The act lasts 43 beats, so the keys may begin at any point in it, or just after it.
type Beats = Int where 0 <= it <= 45

test "no key that pauses or walks off closes the review before it has been up for a second" (
  pace: Pace,
  beats: Beats,
  taps: PauseTaps,
  hiccups: Hiccups,
  lag: Delay?,
) {
  run_as_written()

  // A real terminal hands over a waiting key at once. A fake that took 2 ms over it would always
  // lose to the next beat, if a lagging frame had made that overdue.
  sim.set_max_delay(0ms)
  (Terminal.columns, Terminal.rows) = (48, 8)
  Env.arguments = ["--pace", pace.name]
  name_a_file("b")
  Stdin.after(1s, "\r")
  var time = 1s + pace.beat * beats
  for tap in taps {
    time += Duration.from_ms(tap.gap)
    Stdin.after(time, tap.key.typed)
  }

  // Then the player leans on Q until the game quits.
  stalls = stalls_from(hiccups, 1s)
  for count in 1..=((stalls.last()?.end else 0s) + 6s).ms() / 50 {
    Stdin.after(time + 50ms * count, "q")
  }

  Stdin.after(5m, "\x03")  // If it never does, this fails the test.
  recording = record(stalls, lag)
  expect recording.exit_code == 0
  reviews = times_on_review(recording, "enter menu")
  practice_reviews = times_on_review(recording, "esc back")
  expect (reviews + practice_reviews).all(time_shown => time_shown >= 1s)

  // Only Space leads to a practice, and only a practice's review leads back.
  expect practice_reviews.size <= taps.count(tap => tap.key is :space)
  expect 1 <= reviews.size <= 1 + practice_reviews.size
}

test "leaning on Esc gives a practice's review its second, and then the performance's another" (
  hiccups: Hiccups,
  lag: Delay?,
) {
  run_as_written()
  sim.set_max_delay(0ms)  // For the same reason as above.
  (Terminal.columns, Terminal.rows) = (48, 8)
  name_a_file("b")
  Stdin.after(1s, "\r")

  // The stalls begin as the player walks off the practice.
  stalls = stalls_from(hiccups, 61s)
  Stdin.after(50s, "p")
  Stdin.after(61s, "q")
  end = (stalls.last()?.end else 61s) + 10s
  for count in 1..(end - 61s).ms() / 100 { Stdin.after(61s + 100ms * count, "\x1b") }
  Stdin.after(end + 1m, "q")
  recording = record(stalls, lag)
  expect recording.exit_code == 0
  expect times_on_review(recording, "esc back") is [practice] and practice >= 1s
  expect times_on_review(recording, "enter menu") is [_, returned] and returned >= 1s
}

test "leaning on Space gives a practice's review its second" (hiccups: Hiccups, lag: Delay?) {
  run_as_written()
  sim.set_max_delay(0ms)  // For the same reason as above.
  (Terminal.columns, Terminal.rows) = (48, 8)
  name_a_file("b")
  Stdin.after(1s, "\r")

  // The stalls begin as the player walks off the practice.
  stalls = stalls_from(hiccups, 61s)
  Stdin.after(50s, " ")
  Stdin.after(61s, "q")
  end = (stalls.last()?.end else 61s) + 10s
  for count in 1..(end - 61s).ms() / 100 { Stdin.after(61s + 100ms * count, " ") }
  Stdin.after(end + 1m, "\x03")
  recording = record(stalls, lag)
  expect recording.exit_code == 130

  // A Space does close it in the end. If that replay is left running, it has a review too.
  times = times_on_review(recording, "esc back")
  expect times.all(time => time >= 1s) and times.first() is some(first) and first < end - 61s
}

test "a replay keeps time from the press, however long the review was up" {
  run_as_written()
  (pace, beat) = each(("slow", 125ms), ("steady", 90ms), ("brisk", 70ms))
  (offset, outcome) = each((0ms - 10ms, "0 slips"), (10ms, "1 slip"))
  Env.arguments = ["--pace", pace]
  name_a_file("Boo")
  Stdin.after(1s, "\r")
  Stdin.after(10s, " ")
  Stdin.after(11s, " ")
  Stdin.after(12s, " q")
  pressed = 12s + each(1.1s, 3037ms, 1h)
  Stdin.after(pressed, " ")
  Stdin.after(pressed + beat * 31 + offset, "k")
  Stdin.after(pressed + 10s, "q")
  expect main() == 0 and Stdout.out.contains("Practice: {outcome}, where the performance had 1.")
}

test "Alt and a key leaves either review as it was, and Esc alone closes it" {
  run_as_written()
  name_a_file("a big map")
  (practice, heading, next) = each(
    ("", "3 slips in 3 marked", "Tonight's bill"),
    ("p ", "Practice: 3", "3 slips in 3 marked"),
  )
  Stdin.after(1s, "\r")
  if practice != "" { Stdin.after(10s, practice) }
  for at, key in ["f", "b", right_arrow, "q", "r", "\r", "\x1b"] {
    Stdin.after(21s + 1s * at, "\x1b{key}")
  }

  Stdin.after(30s, "\x1b")
  recording = record_until(40s)
  review = recording.screen_at(20s)
  expect review.contains(heading) and review.contains("Slip 1 of 3: It needed a fresh gesture.")
  for second in 21..30 { expect recording.screen_at(1s * second + 500ms) == review }
  expect recording.screen_at(31s).contains(next)
}

type AltDelay = Int where 0 <= it < 50
data AltKey { gap: Delay, delay: AltDelay?, is_telling: Bool, key: u8 }
type AltKeys = List<AltKey> where it.size <= 12

fn send_after_escape(time: Duration, key: Str, delay: Duration) {
  if delay == 0ms {
    Stdin.after(time, "\x1b{key}")
  } else {
    Stdin.after(time, "\x1b")
    Stdin.after(time + delay, key)
  }
}

type OffStage = menu | review | practice_review

fn go_to(screen: OffStage) {
  if screen is not :menu { Stdin.after(1s, "\r") }
  if screen is :practice_review { Stdin.after(10s, "p ") }
}

test "off stage, Esc and any key within 50 ms do nothing, and the next key works" (
  off_stage: OffStage,
  alts: AltKeys,
) {
  run_as_written()
  sim.set_max_delay(0ms)  // The time between two keys is what's tested.
  (Terminal.columns, Terminal.rows) = (48, 8)
  name_a_file("a big map")
  go_to(off_stage)
  var time = 30s
  for alt in alts {
    (gap, delay) = (Duration.from_ms(alt.gap), Duration.from_ms(alt.delay else 0))
    send_after_escape(time + gap, key_from(alt.key, alt.is_telling), delay)
    time += gap + delay
  }

  Stdin.after(time + 100ms, down_arrow)
  recording = record_until(time + 2s)
  before = recording.screen_at(29s)
  expect recording.shots.all(
    shot => not (29s < shot.time < time + 100ms) or shot.frame.text() == before
  )
  expect recording.screen_at(time + 110ms) != before
}

test "on stage, Esc pauses and carries on, whatever key follows it and however soon" {
  run_as_written()
  sim.set_max_delay(0ms)  // As above.
  (Terminal.columns, Terminal.rows) = (48, 8)
  name_a_file("b")
  Stdin.after(1s, "\r")
  if each(false, true) { Stdin.after(10s, "p ") } else { Stdin.after(10s, "r") }

  // The rest would go on to pause, carry on, leave or suspend by themselves.
  keys = all_keys.filter(key => key is not "\x1b" | " " | "q" | "Q" | "\x03" | "\x1a")
  key = keys[each(0..keys.size)]
  delay = each(0ms, 49ms)
  for time in [10.2s, 10.4s] { send_after_escape(time, key, delay) }
  recording = record_until(10.6s)
  expect recording.screen_at(10.35s).contains("Paused")
  expect recording.screen_at(10.55s).contains("Press J, K or L")
}

test "Esc is Alt only for 50 ms" {
  run_as_written()
  sim.set_max_delay(0ms)  // As above.
  name_a_file("a big map")
  go_to(:review)
  (delay, screen) = each((49ms, "3 slips in 3 marked letters."), (51ms, "Slips: 0"))
  send_after_escape(20s, "\r", delay)
  expect record_until(22s).screen_at(21s).contains(screen)
}

test "a slow frame between reading an Esc and acting on it doesn't change what it is" {
  run_as_written()
  name_a_file("a big map")
  go_to(:review)
  (keys, screen) = each(("\x1b", "Tonight's bill"), ("\x1b\x1b", "Slip 2"), ("\x1bP", "Slip 2"))
  Stdin.after(20s, "{right_arrow}{keys}")
  recording = record_until(30s, [Stall { start: 19s, end: 20s + each(100ms, 3s) }])
  expect recording.screen_at(29s).contains(screen)
}

test "on stage, the key behind an Esc is a key of its own" {
  run_as_written()
  name_a_file("Boo")
  Stdin.after(1s, "\r")
  (first, second, outcome) = each(
    ("\x1bj", "\x1b", "1 slip in 1"),
    ("\x1b", "\x1bj", "0 slips in 1"),
    ("\x1b\x1bj", "x", "0 slips in 1"),
    ("\x1bq", "x", "You walked off"),
  )
  Stdin.after(1s + 90ms * 25, first)
  Stdin.after(10s, second)
  expect record_until(21s).screen_at(20s).contains(outcome)
}

data StrayKey { gap: Delay, is_telling: Bool, key: u8 }
type StrayKeys = List<StrayKey> where it.size <= 12

test "only P, R and Ctrl-C can leave the performance's review within a second of my return" (
  returns_by_escape: Bool,
  strays: StrayKeys,
  hiccups: Hiccups,
  lag: Delay?,
) {
  run_as_written()
  sim.set_max_delay(0ms)  // As above.
  (Terminal.columns, Terminal.rows) = (48, 8)
  name_a_file("b")
  Stdin.after(1s, "\r")
  Stdin.after(50s, "pq")
  Stdin.after(61s - 60ms, if returns_by_escape { "\x1b" } else { "\r" })

  // The stalls and the keys begin just after the return. The last is always Enter.
  stalls = stalls_from(hiccups, 61s)
  var time = 61s
  for stray in strays {
    time += Duration.from_ms(stray.gap)
    key = key_from(stray.key, stray.is_telling)
    if key is not "p" | "P" | "r" | "R" | "\x03" | "\x1a" { Stdin.after(time, key) }
  }

  Stdin.after(time, "\r")
  Stdin.after(5m, "\x03")
  recording = record(stalls, lag)
  expect times_on_review(recording, "enter menu") is [_, returned, ..] and returned >= 1s
}

test "a file that's blank or isn't text is refused" {
  (contents, reason) =
    each(("".bytes, "nothing to say"), (" \n".bytes, "nothing to say"), ([u8(0xff)][..], "UTF-8"))
  name_a_file(contents)
  expect main() == 1 and Log.lines.any(line => line.contains("mine.txt") and line.contains(reason))
  expect Stdout.out.is_empty()
}

test "a missing file is reported" {
  Env.arguments = ["lost.txt"]
  expect main() == 1 and Log.lines.any(line => line.contains("no such file"))
}

test "the menu times a script at each pace, and a long title is cut only on stage" {
  run_as_written()
  name = "the-very-long-second-half-of-my-act.txt"
  name_a_file("b{"x".repeat(999)}", name)
  (sideways, time) = each((left_arrow, "2:05"), ("", "1:30"), (right_arrow, "1:10"))
  if sideways != "" { Stdin.after(1s, sideways) }
  Stdin.after(3s, "\r")
  Stdin.after(5s, " q")
  recording = record_until(10s)
  expect recording.screen_at(2s)
    .lines()
    .any(line => line.words().list() == ["│", name, "1", time, "│"])
  expect recording.screen_at(4s).starts_with(" the-very-long-second-ha…  ")
  expect recording.screen_at(9s).contains("You walked off")
    and recording.screen_at(9s).contains(name)
}

test "an unknown pace is refused, with the ones that there are" {
  Env.arguments = ["--pace", "fast"]
  expect main() == 2
  expect Log.lines.any(line => ["slow", "steady", "brisk"].all(pace => line.contains(pace)))
}

test "a folder is refused" {
  Fs.files["acts/mine.txt"] = copy "Bump".bytes
  Env.arguments = ["acts"]
  expect main() == 1
  expect Log.lines.any(line => line.contains("acts") and line.contains("it's a folder"))
}

test "Alt and a key between two resizes doesn't take my place afresh, as the key alone does" {
  run_as_written()
  Terminal.columns = 70
  name_a_file(
    List.filled_by(300, at => "Line {at + 1} is a sentence that runs to forty.").join("\n")
  )
  (key, top, below) = each(
    ("\x1bf", "to forty.", "Line 151 is a sentence that runs"),
    ("f", "Line 150 is a sentence that runs", "to forty."),
  )
  Stdin.after(1s, "\r q")
  Stdin.after(5s, down_arrow.repeat(299))
  resize_after(10s, (80, 24))
  Stdin.after(11s, key)
  resize_after(12s, (70, 24))
  rows = record_until(15s)
    .screen_at(14s)
    .lines()
    .filter(line => line.starts_with("│"))
    .map(line => copy line)
  expect rows[0].starts_with("│ {top}") and rows[1].starts_with("│ {below}")
}
