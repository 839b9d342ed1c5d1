// These tests play the whole game on a simulated machine, and read the screen as they go.
import json
import extra/tui
import server/scenarios { HostProcess }
import ./main
import ./orders { Order }
import ./shelf { Shelf }

const shelf_file = "/data/glassblower/shelf.json"
const cut_short = `{"pieces":[{"id":`

fn at_the_game(player: fn(HostProcess)) {
  scenarios.run(main.main, autostart: false, settings: ["XDG_DATA_HOME=/data"], () => {
    game = scenarios.start_command("", has_terminal: true)
    game.resize(80, 20)
    player(game)
  })
}

// Types these keys, and returns the screen a tenth of a second later.
fn press(game: HostProcess, keys: Str) -> Text {
  game.type_text(keys)
  scenarios.wait(100ms)
  var screen = tui.Pane.new(80, 20, 0)
  _ = screen.push(game.terminal_output())
  screen.frame(0).text()
}

fn orders_in_the_file() -> List<Order> {
  saved = scenarios.read_file(shelf_file) else return []
  stock = json.decode_saved<Shelf>(saved) catch e { panic("the shelf is damaged: {e}") }
  stock.pieces.map(piece => piece.order)
}

// Sells a flask, cuts the shelf's file short, and sells a float. Returns the screen.
fn sell_onto_a_damaged_shelf(game: HostProcess) -> Text {
  _ = press(game, " \r") + press(game, "n")
  scenarios.write_file(shelf_file, cut_short)
  press(game, " \r")
}

test "q asks before it loses a sold piece, and the messages say which file to mend" with scenarios {
  at_the_game(game => {
    verdict = sell_onto_a_damaged_shelf(game)
    expect verdict.contains("Not saved yet: shelf.json: must be JSON, but ends too soon")
    expect press(game, "q").contains("lose 1 sold piece?")
    expect press(game, "n") == verdict
    _ = press(game, "qy")
    expect game.exit_code() == 1 and game.terminal_output().contains(shelf_file)
    expect scenarios.read_file(shelf_file) == cut_short
  })
}

test "y tries one last save" with scenarios {
  at_the_game(game => {
    _ = sell_onto_a_damaged_shelf(game)
    expect press(game, "q").contains("lose 1 sold piece?")
    scenarios.remove_file(shelf_file)
    _ = press(game, "y")
    expect game.exit_code() == 0 and orders_in_the_file() == [:float]
  })
}

// The keys that lead from a verdict to each of the other screens.
table Place   | keys: Str | is_working: Bool {
  verdict     | ""        | false
  shelf       | "s"       | false
  fresh_lump  | "n"       | false
  help        | "n?"      | false
  at_work     | "nF"      | true
  help_midway | "nF?"     | true
}

// A pause is none at all, less than it takes to begin a save, more, or more than a retry takes.
table Pause | length: Duration {
  instant   | 0s
  blink     | 20ms
  moment    | 200ms
  rest      | 6s
}

data Turn { is_disk_full: Bool, pause: Pause }
type Sales = List<Turn> where 1 <= it.size <= 4

fn take_turn(game: HostProcess, turn: Turn, keys: Str) {
  scenarios.main_host().edit_disk(disk => {
    disk.free_bytes = if turn.is_disk_full { 0 } else { 1_000_000 }
  })

  game.type_text(keys)
  if turn.pause is not :instant { scenarios.wait(turn.pause.length) }
}

test "whatever came before, q quits only if there's nothing to lose, and else says what" (
  sales: Sales,
  place: Place,
  last: Turn,
  is_window_small: Bool,
) with scenarios {
  at_the_game(game => {
    for index, sale in sales {
      take_turn(game, sale, if index == 0 { " \r" } else { "n \r" })
    }

    take_turn(game, last, place.keys)
    if is_window_small {
      // A window that's too small takes no keys, so the game has to have read them first.
      scenarios.wait(100ms)
      game.resize(50, 10)
    }

    screen = press(game, "q")
    lost = sales.size - orders_in_the_file().size
    expect last.is_disk_full or lost == 0
    if lost == 0 and not place.is_working {
      expect game.exit_code() == 0
      return
    }

    expect game.exit_code() is none and screen.contains("Any other key")
    if lost == 0 {
      expect screen.contains("lose this piece?")
    } else {
      expect screen.contains("lose {lost} sold piece")
      expect screen.contains("in progress") == place.is_working
    }

    _ = press(game, "y")
    expect game.exit_code() == if lost == 0 { 0 } else { 1 }
  })
}

test "with a sound file, Enter and then q at once saves the piece and asks nothing" with scenarios {
  at_the_game(game => {
    _ = press(game, " \rq")
    expect game.exit_code() == 0 and orders_in_the_file() == [:flask]
  })
}

test "the question keeps up with a save that works while it's open" with scenarios {
  (keys, question) = each(("", "Everything is saved now. Quit?"), ("nF", "lose this piece?"))
  at_the_game(game => {
    _ = sell_onto_a_damaged_shelf(game) + press(game, "n \r")
    expect press(game, keys + "q").contains("lose 2 sold pieces?")
    scenarios.remove_file(shelf_file)
    scenarios.wait(5s)
    screen = press(game, "")
    expect screen.contains(question)
      and not screen.contains("Not saved")
      and not screen.contains("…")
    _ = press(game, "y")
    expect game.exit_code() == 0 and orders_in_the_file() == [:float, :vase]
  })
}

test "Ctrl-C and signals don't ask, and the game says what it couldn't save" with scenarios {
  is_signal = each(false, true)
  at_the_game(game => {
    _ = sell_onto_a_damaged_shelf(game)
    if is_signal { game.signal(:term) } else { game.type_text("\x03") }
    expect game.wait_for_exit(100ms) is not none
    expect game.terminal_output().contains("couldn't save 1 of your pieces in {shelf_file}")
  })
}

test "the selected piece stays selected when a save leaves it alone on the shelf" with scenarios {
  at_the_game(game => {
    _ = sell_onto_a_damaged_shelf(game)
    expect press(game, "s").contains("Net float for Bram the fisherman   2 of 2")
    scenarios.remove_file(shelf_file)
    scenarios.wait(5s)
    screen = press(game, "")
    expect screen.contains("Net float for Bram the fisherman   1 of 1")
    expect screen.contains("Paid 0 of 25") and screen.contains("▸ 0 ◂")
    _ = press(game, "q")
    expect game.exit_code() == 0
  })
}
