// What becomes of sold pieces and the shelf's file. These tests play the whole game on a simulated
// machine, and read the screen and the file as they go. A test that needs neither a sale nor that
// file belongs in main.tests.
import json
import extra/tui
import server/scenarios { HostProcess }
import ./main
import ./orders { Order }
import ./shelf { Shelf }

const shelf_file = "/data/glassblower/shelf.json"
const ctrl_c = "\x03"
const cut_short = `{"pieces":[{"id":`

fn start_game() -> HostProcess {
  game = scenarios.start_command("", has_terminal: true)
  game.resize(80, 20)
  game
}

fn on_a_machine(setting: Str = "XDG_DATA_HOME=/data", scene: fn()) {
  scenarios.run(main.main, autostart: false, settings: [setting], scene)
}

fn at_the_game(player: fn(HostProcess)) { on_a_machine(() => player(start_game())) }

// Types these keys, and returns the screen a tenth of a second later.
fn press(game: HostProcess, keys: Str) -> Text {
  game.type_text(keys)
  scenarios.wait(100ms)
  var screen = tui.Pane.new(80, 20, 0)
  _ = screen.push(game.terminal_output())
  screen.frame(0).text()
}

fn orders_in_the_file(path: Str = shelf_file) -> List<Order> {
  saved = scenarios.read_file(path) else return []
  stock = json.decode_saved<Shelf>(saved) catch e { panic("the shelf is damaged: {e}") }
  stock.pieces.map(piece => piece.order)
}

fn set_disk_full(is_full: Bool) {
  scenarios.main_host().edit_disk(disk => {
    disk.free_bytes = if is_full { 0 } else { 1_000_000 }
  })
}

// Plays one visit, in which a lump gets a puff and is cracked off.
fn visit() -> HostProcess {
  game = start_game()
  _ = press(game, " \r") + press(game, "q")
  game
}

test "each visit adds to the shelf, and begins with the next customer" with scenarios {
  on_a_machine(() => {
    for _ in 0..3 { expect visit().exit_code() == 0 }
    expect orders_in_the_file() == [:flask, :float, :vase]
  })
}

test "without XDG_DATA_HOME, the shelf is kept under HOME" with scenarios {
  on_a_machine("HOME=/home/ann", () => {
    expect visit().exit_code() == 0
    expect orders_in_the_file("/home/ann/.local/share/glassblower/shelf.json") == [:flask]
  })
}

test "a shelf that can't be read is left alone" with scenarios {
  damaged =
    each("shopping list", `{"pieces":[{"id":"a"}]}`, `{"pieces":[],"from_a_later_version":1}`)
  on_a_machine(() => {
    scenarios.write_file(shelf_file, damaged)
    game = visit()
    expect game.exit_code() == 1 and game.terminal_output().contains("can't read the shelf")
    expect scenarios.read_file(shelf_file) == damaged
  })
}

test "a piece is in the file a moment after it's sold, while the game goes on" with scenarios {
  at_the_game(game => {
    _ = press(game, " \r")
    expect orders_in_the_file() == [:flask] and game.exit_code() is none
    _ = press(game, "q")
    expect game.exit_code() == 0
  })
}

test "a piece is saved even if the player leaves at once, and nothing is asked" with scenarios {
  (key, exit_code) = each(("q", 0), (ctrl_c, 130))
  at_the_game(game => {
    _ = press(game, " \r" + key)
    expect game.exit_code() == exit_code and orders_in_the_file() == [:flask]
  })
}

test "a piece that's sold is saved at SIGTERM, and one that's on the pipe isn't" with scenarios {
  at_the_game(game => {
    _ = press(game, "")
    game.type_text(" \rn ")
    scenarios.wait(10ms)
    game.signal(:term)
    expect game.wait_for_exit(100ms) is not none and orders_in_the_file() == [:flask]
  })
}

test "a failed save is tried again every five seconds, with any pieces sold since" with scenarios {
  failures = each(1, 2)
  at_the_game(game => {
    set_disk_full(true)
    _ = press(game, " \r")
    scenarios.wait(700ms)
    _ = press(game, "n \r")
    scenarios.wait(5s * (failures - 1))
    set_disk_full(false)

    // This ends a tenth of a second before a retry is due.
    scenarios.wait(4s)
    expect orders_in_the_file().is_empty()
    scenarios.wait(300ms)
    expect orders_in_the_file() == [:flask, :float]
    _ = press(game, "q")
    expect game.exit_code() == 0 and orders_in_the_file() == [:flask, :float]
  })
}

test "a save that failed is tried again at q, or at the end after Ctrl-C" with scenarios {
  (key, exit_code) = each(("q", 0), (ctrl_c, 130))
  at_the_game(game => {
    set_disk_full(true)
    expect press(game, " \r").contains("Not saved yet")
    set_disk_full(false)
    _ = press(game, key)
    expect game.exit_code() == exit_code and orders_in_the_file() == [:flask]
  })
}

test "a save that keeps failing is reported, on the screen and at the end" with scenarios {
  at_the_game(game => {
    set_disk_full(true)
    expect press(game, " \r").contains("Not saved yet: shelf.json: the disk is full")
    _ = press(game, "qy")
    expect game.exit_code() == 1
    expect game.terminal_output().contains("couldn't save 1 of your pieces in {shelf_file}")
  })
}

// Sells a flask, cuts the shelf's file short, and sells a float. Returns the screen.
fn sell_onto_a_damaged_shelf(game: HostProcess) -> Text {
  _ = press(game, " \r") + press(game, "n")
  scenarios.write_file(shelf_file, cut_short)
  press(game, " \r")
}

test "q asks before it loses a sold piece, and the messages say which file to mend" with scenarios {
  at_the_game(game => {
    verdict = sell_onto_a_damaged_shelf(game)
    expect verdict.contains("Not saved yet: shelf.json: must be JSON, but ends too soon")
    expect press(game, "q").contains("lose 1 sold piece?")
    expect press(game, "n") == verdict
    _ = press(game, "qy")
    expect game.exit_code() == 1 and game.terminal_output().contains(shelf_file)
    expect scenarios.read_file(shelf_file) == cut_short
  })
}

test "y tries one last save" with scenarios {
  at_the_game(game => {
    _ = sell_onto_a_damaged_shelf(game)
    expect press(game, "q").contains("lose 1 sold piece?")
    scenarios.remove_file(shelf_file)
    _ = press(game, "y")
    expect game.exit_code() == 0 and orders_in_the_file() == [:float]
  })
}

// The keys that lead from a verdict to each of the other screens.
table Place   | keys: Str | is_working: Bool {
  verdict     | ""        | false
  shelf       | "s"       | false
  fresh_lump  | "n"       | false
  help        | "n?"      | false
  at_work     | "nF"      | true
  help_midway | "nF?"     | true
}

// A pause is none at all, less than it takes to begin a save, more, or more than a retry takes.
table Pause | length: Duration {
  instant   | 0s
  blink     | 20ms
  moment    | 200ms
  rest      | 6s
}

data Turn { is_disk_full: Bool, pause: Pause }
type Sales = List<Turn> where 1 <= it.size <= 4

fn take_turn(game: HostProcess, turn: Turn, keys: Str) {
  set_disk_full(turn.is_disk_full)
  game.type_text(keys)
  if turn.pause is not :instant { scenarios.wait(turn.pause.length) }
}

test "whatever came before, q quits only if there's nothing to lose, and else says what" (
  sales: Sales,
  place: Place,
  last: Turn,
  is_window_small: Bool,
) with scenarios {
  at_the_game(game => {
    for index, sale in sales {
      take_turn(game, sale, if index == 0 { " \r" } else { "n \r" })
    }

    take_turn(game, last, place.keys)
    if is_window_small {
      // A window that's too small takes no keys, so the game has to have read them first.
      scenarios.wait(100ms)
      game.resize(50, 10)
    }

    screen = press(game, "q")
    lost = sales.size - orders_in_the_file().size
    expect last.is_disk_full or lost == 0
    if lost == 0 and not place.is_working {
      expect game.exit_code() == 0
      return
    }

    expect game.exit_code() is none and screen.contains("Any other key")
    if lost == 0 {
      expect screen.contains("lose this piece?")
    } else {
      expect screen.contains("lose {lost} sold piece")
      expect screen.contains("in progress") == place.is_working
    }

    _ = press(game, "y")
    expect game.exit_code() == if lost == 0 { 0 } else { 1 }
  })
}

test "the question keeps up with a save that works while it's open" with scenarios {
  (keys, question) = each(("", "Everything is saved now. Quit?"), ("nF", "lose this piece?"))
  at_the_game(game => {
    _ = sell_onto_a_damaged_shelf(game) + press(game, "n \r")
    expect press(game, keys + "q").contains("lose 2 sold pieces?")
    scenarios.remove_file(shelf_file)
    scenarios.wait(5s)
    screen = press(game, "")
    expect screen.contains(question)
      and not screen.contains("Not saved")
      and not screen.contains("…")
    _ = press(game, "y")
    expect game.exit_code() == 0 and orders_in_the_file() == [:float, :vase]
  })
}

test "Ctrl-C and signals don't ask, and the game says what it couldn't save" with scenarios {
  is_signal = each(false, true)
  at_the_game(game => {
    _ = sell_onto_a_damaged_shelf(game)
    if is_signal { game.signal(:term) } else { game.type_text(ctrl_c) }
    expect game.wait_for_exit(100ms) is not none
    expect game.terminal_output().contains("couldn't save 1 of your pieces in {shelf_file}")
  })
}

test "the selected piece stays selected when a save leaves it alone on the shelf" with scenarios {
  at_the_game(game => {
    _ = sell_onto_a_damaged_shelf(game)
    expect press(game, "s").contains("Net float for Bram the fisherman   2 of 2")
    scenarios.remove_file(shelf_file)
    scenarios.wait(5s)
    screen = press(game, "")
    expect screen.contains("Net float for Bram the fisherman   1 of 1")
    expect screen.contains("Paid 0 of 25") and screen.contains("▸ 0 ◂")
    _ = press(game, "q")
    expect game.exit_code() == 0
  })
}
