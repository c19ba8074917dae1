// These tests run main, and read the titles off its screens.
import ./keyboard { down_arrow, left_arrow, right_arrow }
import ./main { name_a_file, record, record_until }

with main

fn names_in(path: Str) -> List<Text> {
  path.split('/').filter(name => name != "").map(name => copy name)
}

// Runs the game on these files, and reads their titles off the menu.
fn menu_titles(paths: [Str]) -> List<Text> {
  (Terminal.columns, Terminal.rows) = (60, 28)
  for path in paths {
    root = if path.starts_with("/") { "/" } else { "" }
    Fs.files[root + names_in(path).filter(name => name != ".").join("/")] = copy "Bump".bytes
    Env.arguments.push(path)
  }

  Stdin.after(1s, "q")
  recording = record()
  expect recording.exit_code == 0
  recording.screen_at(recording.ended_at).lines().filter_map(line => {
    if line.words().list() is ["│", title, "3", "0:00", "│"] { copy title } else { none }
  })
}

test "files that share a name are told apart by their folders" {
  run_as_written()
  expect menu_titles(["x/a/act.txt", "y/a/act.txt", "x/b/act.txt", "act.txt", "x/a/song.txt"])
    == ["x/a/act.txt", "y/a/act.txt", "b/act.txt", "act.txt", "song.txt"]
}

test "a path that's given twice isn't another file" {
  run_as_written()
  expect menu_titles(["a/act.txt", "a/act.txt"]) == ["act.txt", "act.txt"]
}

table Folder    | typed: Str {
  a             | "a/"
  b             | "b/"
  ending_in_a   | "ba/"
  doubled_slash | "a//"
  here          | "./"
}

type Folders = List<Folder> where it.size <= 3
data SamplePath { is_absolute: Bool, folders: Folders, is_song: Bool }
type SamplePaths = List<SamplePath> where it.size <= 8

fn SamplePath.text(self) -> Text {
  root = if @is_absolute { "/" } else { "" }
  "{root}{@folders.map(folder => folder.typed).join("")}{if @is_song { "song" } else { "act" }}"
}

test "no two files have one title, and no title has a folder that it doesn't need" (
  typed: SamplePaths,
) {
  run_as_written()
  paths = typed.map(path => path.text())
  titles = menu_titles(paths.map(path => path[..]))
  expect titles.size == paths.size
  for at, path in paths {
    for other, title in titles { expect (title == titles[at]) == (paths[other] == path) }

    // It's the end of what was typed, and is all of that if it doesn't tell the file from another.
    title = titles[at]
    names = names_in(title)
    others = paths.filter(other => other != path).map(other => names_in(other))
    if others.any(other => other.last_items(names.size) == names) {
      expect title == path
    } else {
      expect "/{path}".ends_with("/{title}") and not title.starts_with("/")
    }

    if names.size > 1 {
      expect others.any(other => other.last_items(names.size - 1) == names[1..])
    }
  }
}

test "the act and the review have the menu's title" {
  run_as_written()
  for path in ["x/a/act.txt", "x/b/act.txt"] { name_a_file("Bump", path) }

  Stdin.after(1s, "{down_arrow}\r")
  Stdin.after(10s, "q")
  expect record().exit_code == 0
  frames = Stdout.write_unbuffered.calls.map(call => copy call.args.data)
  for screen in ["Slips: 0", "3 slips"] {
    expect frames.any(frame => frame.contains(screen) and frame.contains("b/act.txt"))
  }
}

test "the menu times a script at each pace, and a long title is cut only on stage" {
  run_as_written()
  name = "the-very-long-second-half-of-my-act.txt"
  name_a_file("b{"x".repeat(999)}", name)
  (sideways, time) = each((left_arrow, "2:05"), ("", "1:30"), (right_arrow, "1:10"))
  if sideways != "" { Stdin.after(1s, sideways) }
  Stdin.after(3s, "\r")
  Stdin.after(5s, " q")
  recording = record_until(10s)
  expect recording.screen_at(2s)
    .lines()
    .any(line => line.words().list() == ["│", name, "1", time, "│"])
  expect recording.screen_at(4s).starts_with(" the-very-long-second-ha…  ")
  expect recording.screen_at(9s).contains("You walked off")
    and recording.screen_at(9s).contains(name)
}
