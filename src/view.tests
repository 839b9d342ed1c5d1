import ./game {
  Choices, Game, Sight, backspace, column_of, ctrl_h, down, home, left, right, tick, up,
}
import ./hands { Cause }
import ./orders { Order }
import ./shelf

test "the glass waits while the window is too small to show a warning" {
  var game = Game.new()
  _ = game.hold(" ", 2)
  before = copy game.app.bench
  game.session.resize(each((79, 24), (80, 19)))
  _ = game.screen()
  expect game.hold(" ", 5).contains("Paused") and game.app.bench == before
}

test "a screen of any size can be drawn" (columns: u8, rows: u8) {
  var game = Game.new((Int(columns), Int(rows) / 3))
  _ = game.hold("F", 1)
}

test "the purse adds up what's sold, and a scrapped or broken piece leaves it alone" {
  var game = Game.new()
  game.make(:flask)
  expect game.press("\rr").contains("Long-necked flask") and game.app.bench == App {}.bench
  game.make(:flask)
  expect game.press(backspace + "\r").contains("Purse 36")
  game.lose_piece(:left_to_cool)
  expect game.press("\r" + backspace).contains("Purse 36")
  game.make(:flask)
  expect game.press("\r").contains("Purse 72") and game.app.shelf.pieces.size == 2
}

test "a failed save is on the screen until one works, which brings in any other game's pieces" {
  var game = Game.new(), other = Game.new()
  game.make(:flask)
  other.make(:vial)
  _ = game.press("\r") + other.press("\r")
  game.app.save_problem = "the disk is full"
  expect game.screen().contains("Not saved yet: the disk is full")
  var merged = shelf.Shelf.new()
  for piece in other.app.unsaved + game.app.unsaved { merged.add(piece) }
  game.app.mark_saved(merged)
  expect game.screen().contains("Purse 66") and not game.screen().contains("Not saved")
  expect game.app.unsaved.is_empty()
}

test "q asks first while the glass waits, and any key but y only goes back" {
  var game = Game.new((80, 20))
  game.app.bench = hands.warned_of(:spun_thin)
  (before, screen) = (copy game.app.bench, game.screen())
  expect game.press("q").contains("lose this piece?") and not game.screen().contains("…")
  game.session.advance(10s)
  expect game.hold("", 3).contains("Any other key go back")
  expect game.press(each(" ", "a", "q", "t", "n", "Y", "?", "\r", backspace, down)) == screen
  expect game.app.bench == before and not game.session.has_quit()
  _ = game.hold("", 1)
  expect game.app.bench.strain(:burst).warned_ticks == 2
}

test "q and then y quits, from the bench, the help or a window that's too small" {
  var game = Game.new((80, 20))
  _ = game.press(each("F", "F?"))
  game.session.resize(each((80, 20), (50, 10)))
  expect game.press("yq").contains("lose this piece?") and not game.session.has_quit()
  _ = game.press("y")
  expect game.session.has_quit()
}

test "q quits at once before the first move, after a verdict, and once a piece is broken" {
  var game = Game.new((80, 20))
  game.can_save = true
  _ = game.press(each("", right, " \r"))
  if each(false, true) { game.lose_piece(:spun_thin) }
  _ = game.press("q")
  expect game.session.has_quit()
}

test "every order's words fit on the smallest screen" {
  var game = Game.new((80, 20))
  game.make(each(Order.all))
  expect not game.screen().contains("…") and not game.press("\r").contains("…")
}

test "whatever keys are pressed, every piece that's sold is on its way to the file" (
  choices: Choices,
) {
  var game = Game.new((80, 20))
  for choice in choices {
    game.press_any(choice)
    expect game.app.unsaved == game.app.shelf.pieces
  }
}
