// These tests run the real main, on the fake machine in main.fakes.

with main

// Taking over the terminal, and giving it back.

test "q quits, and the terminal is put back" {
  run_as_written()
  Stdin.after(1s, "\r ")
  Stdin.after(2s, "q")
  Stdin.after(3.2s, "q")
  expect main() == 0 and Terminal.mode is :normal
  expect Stdout.out.contains("Opening Night")
}

test "the terminal is put back after SIGTERM" {
  run_as_written()
  Signals.after(1s, :term)
  _ = main()
  expect Terminal.mode is :normal and Signals.exit_signal == :term
}

test "it says so if there's no terminal" {
  Terminal.attached = false
  expect main() == 1 and Log.lines.any(line => line.contains("can't use the terminal"))
}

test "a piped script is refused, with the reason" {
  run_as_written()
  Terminal.has_piped_input = true
  Fs.files["/dev/stdin"] = copy "a big map".bytes
  Env.arguments = ["/dev/stdin"]
  Stdin.after(1s, "q")
  expect main() == 1 and Stdout.out.is_empty()
  expect Log.lines.any(line => line.contains("standard input") and line.contains("file"))
}

// The player's files.

test "the player's own script comes first, and is reviewed when it ends" {
  run_as_written()
  name_a_file("\u{feff}Bump")
  Stdin.after(1s, "\r")
  Stdin.after(10s, "q")
  expect main() == 0 and Stdout.out.contains("3 slips in 3 marked letters.")
}

test "a file's text is loaded as it stands, but for one byte-order mark" (
  before: Text,
  after: Text,
  has_mark: Bool,
) {
  run_as_written()
  text = " \r\n{before}\u{feff}Bump{after}\r\n\n"
  Fs.files["acts/mine.txt"] = concat([if has_mark { "\u{feff}" } else { "" }, text])
  Env.arguments = ["acts/mine.txt"]
  script = load_all(cli.read<Options>("watch-the-dummy").files)[0]
  expect script.text == text and script.title == "mine.txt"
}

test "a file that's blank or isn't text is refused" {
  (contents, reason) =
    each(("".bytes, "nothing to say"), (" \n".bytes, "nothing to say"), ([u8(0xff)][..], "UTF-8"))
  name_a_file(contents)
  expect main() == 1 and Log.lines.any(line => line.contains("mine.txt") and line.contains(reason))
  expect Stdout.out.is_empty()
}

test "a missing file is reported" {
  Env.arguments = ["lost.txt"]
  expect main() == 1 and Log.lines.any(line => line.contains("no such file"))
}

test "a folder is refused" {
  Fs.files["acts/mine.txt"] = copy "Bump".bytes
  Env.arguments = ["acts"]
  expect main() == 1
  expect Log.lines.any(line => line.contains("acts") and line.contains("it's a folder"))
}

// The pace.

test "the pace sets when a letter is spoken" {
  run_as_written()
  (pace, beat) = each(("slow", 125ms), ("steady", 90ms), ("brisk", 70ms))
  (offset, outcome) = each((0ms - 10ms, "0 slips"), (10ms, "1 slip"))
  Env.arguments = ["--pace", pace]
  name_a_file(each("Boo", "\u{feff}Boo"))
  Stdin.after(1s, "\r")
  Stdin.after(1s + beat * 31 + offset, "k")
  Stdin.after(10s, "q")
  expect main() == 0 and Stdout.out.contains("{outcome} in 1 marked letter.")
}

test "an unknown pace is refused, with the ones that there are" {
  Env.arguments = ["--pace", "fast"]
  expect main() == 2
  expect Log.lines.any(line => ["slow", "steady", "brisk"].all(pace => line.contains(pace)))
}
