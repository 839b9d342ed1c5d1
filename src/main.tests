// How the game treats its terminal, and how it ends. The terminal is a fake that the tests can look
// inside, and time is simulated. A test that sells a piece, or needs the shelf's file, belongs in
// visits.tests.
import sockets { FakeSignals }
import system { FakeDisk, FakeEnv, FakeLog, FakeStdin, FakeStdout }
import tasks
import unix { FakeTerminal }
import extra/tui
import ./bench { alarm }
import ./hands
import ./hazards { Hazard }

const home: Path = "/data/glassblower"

with Env = FakeEnv { vars: Map.of_pairs([("XDG_DATA_HOME", "/data")]), arguments: [] },
  Fs, Disk, FileInfo, FileControl = FakeDisk.new(),
  Log = FakeLog.new(),
  Signals = FakeSignals.new(),
  Stdin = FakeStdin { input: [], stays_open: true },
  Stdout, Console = FakeStdout.new(),
  Terminal = FakeTerminal.new()

test "q quits, and the terminal is put back" {
  // If the q were lost, the program would rightly keep running.
  run_as_written()
  Stdin.after(2s, "q")
  expect main() == 0 and Terminal.mode is :normal
  expect Stdout.out.contains("glass")
}

test "Ctrl-C isn't a success" {
  run_as_written()
  Stdin.after(1s, "\x03")
  expect main() == 130
}

test "with a piece in progress, q waits for a y, and Ctrl-C still interrupts" {
  run_as_written()
  (answer, exit_code) = each(("y", 0), ("\x03", 130))
  started = Clock.monotonic()
  Stdin.after(1s, " q")
  Stdin.after(11s, answer)
  expect Int(main()) == exit_code and Clock.monotonic() - started >= 11s
  expect storage.load(home).pieces.is_empty()
}

test "Ctrl-L redraws the question about quitting, and y still answers it" {
  run_as_written()
  Stdin.after(1s, "Fq")
  Stdin.after(2s, "\x0c")
  Stdin.after(4s, "y")
  (exit_code, _) = tasks.all(
    () => main(),
    () => {
      _ = tasks.sleep(3s)
      var screen = tui.Pane.new(80, 24, 0)
      _ = screen.push(Stdout.out)
      expect screen.frame(0).text().contains("Quit, and lose this piece?")
    },
  )

  expect exit_code == 0
}

test "the terminal is put back after SIGTERM" {
  run_as_written()  // If the signal were lost, the program would rightly keep running.
  Signals.after(1s, :term)
  _ = main()
  expect Terminal.mode is :normal and Signals.exit_signal == :term
}

test "it says so if there's no terminal" {
  Terminal.attached = false
  expect main() == 1 and Log.lines.any(line => line.contains("can't use the terminal"))
}

// A time when the terminal takes no output, as on a bad connection.
data Stall { from: MonotonicTime, until: MonotonicTime }

type StallingTerminal { stalls: List<Stall> }

StallingTerminal is Stdout {
  forward write, flush

  fn write_unbuffered(self, bytes: [u8], more_ms: Int) -> Stdout.write_unbuffered {
    for stall in @stalls {
      now = Clock.monotonic()
      if stall.from <= now < stall.until and tasks.sleep(stall.until - now) is not :woke {
        return :canceled
      }
    }

    Player.look(Clock.monotonic(), bytes)
    Stdout.write_unbuffered(bytes, more_ms)
  }
}

shared port Player = Eyes { look, sights }

// When the player saw a sag's warning, with its fuse burnt this far, and when they saw it fall.
data Sights { warnings: List<(MonotonicTime, Size)> = [], fall: MonotonicTime? = none }

type Eyes { screen: tui.Pane = tui.Pane.new(80, 24, 0), seen: Sights = Sights {} }

fn Eyes.look(edit self, now: MonotonicTime, bytes: [u8]) {
  _ = @screen.push(bytes)
  for row in @screen.frame(0).text().lines() {
    if row.contains(alarm(:slump)) { @seen.warnings.push((now, 10 - row.count("░"))) }
    if row.contains(Hazard.slump.obituary) and @seen.fall is none { @seen.fall = now }
  }
}

fn Eyes.sights(self) -> Sights { @seen }

// Leaves a hot piece to sag off the pipe, and returns what the player saw of that. Each stall is a
// gap since the one before, and a length.
fn sag_through(stalls: [(Duration, Duration)], is_hurrying: Bool = false) -> Sights {
  var end = Clock.monotonic(), timed = List<Stall>()
  for (gap, length) in stalls {
    timed.push(Stall { from: end + gap, until: end + gap + length })
    end += gap + length
  }

  var app = App { bench: hands.stretched_and_hot(), is_hurrying }
  Stdin.after(0s, "aa")
  Stdin.after(end - Clock.monotonic() + 8s, "q")
  with Player = Eyes {}, Stdout = StallingTerminal { stalls: timed } {
    expect play(edit app, home) == 0
    Player.sights()
  }
}

test "a piece doesn't fall unseen while the terminal is taking no output" {
  run_as_written()
  seen = sag_through([(200ms, 25s)])
  expect seen.fall is not none and not seen.warnings.is_empty()
}

// The fuse has to burn through each of its lengths, and take at least two seconds to.
fn expect_whole_warning(seen: Sights) {
  fall = seen.fall else panic("the game didn't go on")
  var lengths = seen.warnings.map(((_, burnt)) => burnt)
  lengths.dedup()
  expect lengths == List.filled_by(10, index => index + 1)
  expect fall - seen.warnings[0].0 >= 2s
}

test "a whole warning is seen, through short stalls and long ones, before it and during it" {
  run_as_written()
  expect_whole_warning(sag_through(List.filled(4, (each(100ms, 1s, 2s), each(300ms, 900ms, 3s)))))
}

test "a whole warning is seen in a hurry too, whether or not the terminal stalls" {
  run_as_written()
  stalls = List.filled(4, (each(100ms, 1s), each(0s, 300ms, 3s)))
  expect_whole_warning(sag_through(stalls, is_hurrying: true))
}

type Tenths = Int where 0 <= it <= 30
type Stalls = List<(Tenths, Tenths)> where it.size <= 6

test "however the terminal stalls, a whole warning is seen before a piece falls" (stalls: Stalls) {
  run_as_written()
  set_time_limit(120s)
  expect_whole_warning(sag_through(stalls.map(((gap, length)) => (100ms * gap, 100ms * length))))
}
