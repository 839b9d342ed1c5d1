// These tests run the real main on a fake terminal. Time is simulated, so waiting takes no time.
import error
import sockets { FakeSignals }
import system { FakeDisk, FakeEnv, FakeLog, FakeStdin, FakeStdout }
import tasks
import unix { FakeTerminal }

const home: Path = "/data/glassblower"

with Env = FakeEnv { vars: Map.of_pairs([("XDG_DATA_HOME", "/data")]), arguments: [] },
  Fs, Disk, FileInfo, FileControl = FakeDisk.new(),
  Log = FakeLog.new(),
  Signals = FakeSignals.new(),
  Stdin = FakeStdin { input: [], stays_open: true },
  Stdout, Console = FakeStdout.new(),
  Terminal = FakeTerminal.new()

test "q quits, and the terminal is put back" {
  // If the q were lost, the program would rightly keep running.
  run_as_written()
  Stdin.after(2s, "q")
  expect main() == 0 and Terminal.mode is :normal
  expect Stdout.out.contains("glass")
}

test "Ctrl-C isn't a success" {
  run_as_written()
  Stdin.after(1s, "\x03")
  expect main() == 130
}

test "the terminal is put back after SIGTERM" {
  run_as_written()  // If the signal were lost, the program would rightly keep running.
  Signals.after(1s, :term)
  _ = main()
  expect Terminal.mode is :normal and Signals.exit_signal == :term
}

test "it says so if there's no terminal" {
  Terminal.attached = false
  expect main() == 1 and Log.lines.any(line => line.contains("can't use the terminal"))
}

// Plays one visit, in which a lump gets a puff and is cracked off.
fn visit() -> u8 {
  Stdin.after(100ms, " \r")
  Stdin.after(300ms, "q")
  main()
}

test "each visit adds to the shelf, and begins with the next customer" {
  run_as_written()
  expect visit() == 0 and visit() == 0 and visit() == 0
  expect storage.load(home).pieces.map(piece => piece.order) == [:flask, :float, :vase]
}

test "a piece is saved even if the player leaves at once" {
  run_as_written()
  Stdin.after(100ms, " \r" + each("q", "\x03"))
  _ = main()
  expect storage.load(home).pieces.size == 1
}

test "a save that keeps failing is reported, on the screen and at the end" {
  run_as_written()
  Fs.free_bytes = 0
  expect visit() == 1 and Stdout.out.contains("Not saved yet")
  expect Log.lines.any(line => line.contains("couldn't save 1 of your pieces"))
}

fn saved_count() -> Size { storage.load(home).pieces.size }

// Runs the game until `watch` has returned, and then quits.
fn play_while(watch: fn() fails error.Error) -> u8 {
  (exit_code, _) = tasks.all(
    () => main(),
    () => {
      watch()
      Stdin.after(0s, "q")
    },
  )

  exit_code
}

test "a piece is in the file a moment after it's sold, while the game goes on" {
  run_as_written()
  Stdin.after(100ms, " \r")
  expect play_while(() => {
    _ = tasks.sleep(200ms)
    expect saved_count() == 1
  }) == 0
}

test "a save that failed is tried again every five seconds, with any pieces sold since" {
  run_as_written()
  Fs.free_bytes = 0
  Stdin.after(100ms, " \r")
  Stdin.after(1s, "n \r")
  failures = each(1, 2)
  expect play_while(() => {
    _ = tasks.sleep(5s * failures - 4s)
    Fs.free_bytes = 1_000_000
    _ = tasks.sleep(4s)
    expect saved_count() == 0
    _ = tasks.sleep(300ms)
    expect saved_count() == 2
  }) == 0

  expect saved_count() == 2
}

test "a save that failed is tried once more at the end" {
  run_as_written()
  Fs.free_bytes = 0
  Stdin.after(100ms, " \r")
  expect play_while(() => {
    _ = tasks.sleep(1s)
    Fs.free_bytes = 1_000_000
  }) == 0

  expect saved_count() == 1 and Stdout.out.contains("Not saved yet")
}

test "a piece that's sold is saved at SIGTERM, and one that's on the pipe isn't" {
  run_as_written()
  Stdin.after(100ms, " \rn ")
  Signals.after(110ms, :term)
  _ = main()
  expect storage.load(home).pieces.map(piece => piece.order) == [:flask]
}

test "without XDG_DATA_HOME, the shelf is kept under HOME" {
  run_as_written()
  Env.vars = Map.of_pairs([("HOME", "/home/ann")])
  expect visit() == 0 and storage.load("/home/ann/.local/share/glassblower").pieces.size == 1
}

test "a shelf that can't be read is left alone" {
  run_as_written()
  damaged =
    each("shopping list", `{"pieces":[{"id":"a"}]}`, `{"pieces":[],"from_a_later_version":1}`)
  io.make_folders(home)
  io.save(storage.file_in(home), damaged)
  expect visit() == 1 and io.read_text(storage.file_in(home)) == damaged
  expect Log.lines.any(line => line.contains("can't read the shelf"))
}
