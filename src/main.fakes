// A fake machine, on which the tests of any module can run the real main. Time is simulated, so
// waiting takes no time. A test begins with `run_as_written()` if it types keys or sends a signal,
// since the program would rightly keep running if one of those were lost.
import sockets { FakeSignals }
import system { FakeDisk, FakeEnv, FakeLog, FakeStdin, FakeStdout }
import tasks
import unix { FakeTerminal }
import extra/tui { Frame, Pane }

with Env = FakeEnv.new(),
  Fs, Disk = FakeDisk.new(),
  Log = FakeLog.new(),
  Signals = FakeSignals.new(),
  Stdin = FakeStdin { input: [], stays_open: true },
  Stdout, Console = FakeStdout.new(),
  Terminal = FakeTerminal.new(),
  Taken = Timeline {}

// Saves a file, and names it on the command line.
pub fn name_a_file(contents: [u8], path: Str = "mine.txt") {
  Fs.files[path] = copy contents
  Env.arguments.push(path)
}

pub fn resize_after(time: Duration, size: (Int, Int)) {
  Terminal.after(time, size.0, size.1)
  Signals.after(time + 10ms, :winch)
}

// What the terminal showed, from when it finished taking one write. All times are counted from the
// program's start.
pub data Shot { time: Duration, frame: Frame }

pub data Recording { shots: List<Shot>, ended_at: Duration, exit_code: u8 }

// Runs the game to its end. The terminal takes `lag` over every write.
pub fn record(take stalls: List<Stall> = [], lag: Delay? = none) -> Recording {
  started = Clock.monotonic()
  stalling = StallingTerminal { stalls, lag: Duration.from_ms(lag else 0), started }
  exit_code = with Stdout = stalling { main() }
  var pane = Pane.new(Terminal.columns, Terminal.rows, 0), shots = List<Shot>()
  for at, call in Stdout.write_unbuffered.calls {
    _ = pane.push(call.args.data)
    shots.push(Shot { time: Taken.times[at], frame: pane.frame(0) })
  }

  Recording { shots, ended_at: Clock.monotonic() - started, exit_code }
}

// Runs the game until Ctrl-C is pressed at `end`.
pub fn record_until(end: Duration, take stalls: List<Stall> = []) -> Recording {
  Stdin.after(end, "\x03")
  recording = record(stalls)
  expect recording.exit_code == 130 and recording.ended_at >= end
  recording
}

pub fn Recording.screen_at(self, time: Duration) -> Text {
  shot = @shots.last_where(shot => shot.time <= time) else panic("nothing has been drawn yet")
  shot.frame.text()
}

// A time in which the terminal takes no output.
pub data Stall { start: Duration, end: Duration }

// These two are in milliseconds. A Delay is a terminal's lag, or the time from one key to the next.
pub type Delay = Int where 0 <= it <= 700
type LongDelay = Int where 0 <= it <= 3000

// A generated stall, which begins some time after the last one ended.
pub data Hiccup { gap: LongDelay, length: LongDelay }
pub type Hiccups = List<Hiccup> where it.size <= 8

// None of them begins before `earliest`.
pub fn stalls_from(hiccups: [Hiccup], earliest: Duration) -> List<Stall> {
  var stalls = List<Stall>(), end = earliest
  for hiccup in hiccups {
    start = end + Duration.from_ms(hiccup.gap)
    end = start + Duration.from_ms(hiccup.length)
    stalls.push(Stall { start, end })
  }

  stalls
}

type StallingTerminal { stalls: List<Stall>, lag: Duration, started: MonotonicTime }

StallingTerminal is Stdout {
  forward write, flush

  fn write_unbuffered(self, data: [u8], more_ms: Int) -> Stdout.write_unbuffered {
    if @lag > 0ms and tasks.sleep(@lag) is not :woke { return :canceled }
    for stall in @stalls {
      now = Clock.monotonic() - @started
      if stall.start <= now < stall.end and tasks.sleep(stall.end - now) is not :woke {
        return :canceled
      }
    }

    Taken.add(Clock.monotonic() - @started)
    Stdout.write_unbuffered(data, more_ms)
  }
}

// When the terminal finished taking each write.
pub shared type Timeline { times: List<Duration> = [] }
pub shared port Taken = Timeline { add }

fn Timeline.add(edit self, time: Duration) { @times.push(time) }
