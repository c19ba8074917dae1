// Gives the built program, PROGRAM, files and pipes on either side of 25 MB, and endless ones.
import io
import ./bash { run_in_bash }

fn main() {
  io.save("full.txt", "x".repeat(25_000_000))
  io.save("over.txt", "x".repeat(25_000_001))
  io.save("marked.txt", "\u{feff}" + "x".repeat(24_999_998))

  // The limit is for each file, and not for all of them together.
  for files in ["full.txt", "full.txt <(cat full.txt)"] {
    (code, output) = run_in_bash(`"$PROGRAM" ` + files)
    if code != 0 or not output.contains("full.txt") {
      panic("{files} exited with {code}, and said {output}")
    }
  }

  // The endless ones come last, so that a program with no limit is never given them.
  for (files, name) in [
    ("over.txt", "over.txt"),
    ("marked.txt", "marked.txt"),
    ("<(echo bump) over.txt", "over.txt"),
    ("<(cat over.txt)", "/dev/fd/"),
    ("/dev/zero", "/dev/zero"),
    ("<(yes)", "/dev/fd/"),
  ] {
    started = Clock.monotonic()
    (code, output) = run_in_bash(`"$PROGRAM" ` + files)
    if code != 1 or not output.contains(name) or not output.contains("25 MB") {
      panic("{files} exited with {code}, and wasn't refused by name")
    }

    time = Clock.monotonic() - started
    if time > 2s { panic("{files} took {time} to refuse") }
  }
}
