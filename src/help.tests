// The screen that explains the glass.
import ./game { Game }

test "the whole help fits on the smallest screen, whatever was going on at the bench" {
  var game = Game.new((80, 20))
  game.app.save_problem = each(none, some("the disk is full"))
  _ = game.press(each("", " ", "t", "caa", "n".repeat(9) + "aach"))
  screen = game.press("?")
  passages = [
    "t  Torch",
    "c  Cold air",
    "swell first",
    "h  Hurry",
    "The seconds in a method are unhurried",
    "ready to burst",
    "? back",
  ]

  expect passages.all(words => screen.contains(words)) and not screen.contains("…")
}

test "the glass waits behind the help" {
  var game = Game.new((80, 20))
  _ = game.hold(" ", 2) + game.press("?")
  before = copy game.app.bench
  expect game.hold(" ", 5).contains("ready to burst") and game.app.bench == before
  expect game.press("?").contains("Tool 28 mm")
}
