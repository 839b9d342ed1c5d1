// The question about quitting, with a piece on the pipe. visits.tests has it with sold pieces.
import ./game { Game, backspace, down, right }
import ./hands

test "q asks first while the glass waits, and any key but y only goes back" {
  var game = Game.new((80, 20))
  game.app.bench = hands.warned_of(:spun_thin)
  (before, screen) = (copy game.app.bench, game.screen())
  expect game.press("q").contains("lose this piece?") and not game.screen().contains("…")
  game.session.advance(10s)
  expect game.hold("", 3).contains("Any other key go back")
  expect game.press(each(" ", "a", "q", "t", "n", "Y", "?", "\r", backspace, down)) == screen
  expect game.app.bench == before and not game.session.has_quit()
  _ = game.hold("", 1)
  expect game.app.bench.strain(:burst).warned_ticks == 2
}

test "q and then y quits, from the bench, the help or a window that's too small" {
  var game = Game.new((80, 20))
  _ = game.press(each("F", "F?"))
  game.session.resize(each((80, 20), (50, 10)))
  expect game.press("yq").contains("lose this piece?") and not game.session.has_quit()
  _ = game.press("y")
  expect game.session.has_quit()
}

test "q quits at once before the first move, after a verdict, and once a piece is broken" {
  var game = Game.new((80, 20))
  game.can_save = true
  _ = game.press(each("", right, " \r"))
  if each(false, true) { game.lose_piece(:spun_thin) }
  _ = game.press("q")
  expect game.session.has_quit()
}
