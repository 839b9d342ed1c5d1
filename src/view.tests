// What every screen shares: the room that it needs, and the heading. Each screen has its own tests.
import ./game { Choices, Game, backspace }
import ./orders { Order }
import ./shelf

test "the glass waits while the window is too small to show a warning" {
  var game = Game.new()
  _ = game.hold(" ", 2)
  before = copy game.app.bench
  game.session.resize(each((79, 24), (80, 19)))
  _ = game.screen()
  expect game.hold(" ", 5).contains("Paused") and game.app.bench == before
}

test "a screen of any size can be drawn" (columns: u8, rows: u8) {
  var game = Game.new((Int(columns), Int(rows) / 3))
  _ = game.hold("F", 1)
}

test "every order's words fit on the smallest screen" {
  var game = Game.new((80, 20))
  game.make(each(Order.all))
  expect not game.screen().contains("…") and not game.press("\r").contains("…")
}

test "the purse adds up what's sold, and a scrapped or broken piece leaves it alone" {
  var game = Game.new()
  game.make(:flask)
  expect game.press("\rr").contains("Long-necked flask") and game.app.bench == App {}.bench
  game.make(:flask)
  expect game.press(backspace + "\r").contains("Purse 36")
  game.lose_piece(:left_to_cool)
  expect game.press("\r" + backspace).contains("Purse 36")
  game.make(:flask)
  expect game.press("\r").contains("Purse 72") and game.app.shelf.pieces.size == 2
}

test "a failed save is on the screen until one works, which brings in any other game's pieces" {
  var game = Game.new(), other = Game.new()
  game.make(:flask)
  other.make(:vial)
  _ = game.press("\r") + other.press("\r")
  game.app.save_problem = "the disk is full"
  expect game.screen().contains("Not saved yet: the disk is full")
  var merged = shelf.Shelf.new()
  for piece in other.app.unsaved + game.app.unsaved { merged.add(piece) }
  game.app.adopt_saved_shelf(merged)
  expect game.screen().contains("Purse 66") and not game.screen().contains("Not saved")
  expect game.app.unsaved.is_empty()
}

test "whatever keys are pressed, every piece that's sold is on its way to the file" (
  choices: Choices,
) {
  var game = Game.new((80, 20))
  for choice in choices {
    game.press_any(choice)
    expect game.app.unsaved == game.app.shelf.pieces
  }
}
