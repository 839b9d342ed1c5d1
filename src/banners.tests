// Warnings as the player sees them, on the screen and on the clock.
import ./bench { alarm }
import ./game { Game, backspace, column_of, down, right, tick }
import ./glass
import ./hands { Cause }
import ./ring

fn held_key(cause: Cause) -> Str {
  match cause.held {
    some(:puff) => " "
    some(:pinch) => "p"
    else => ""
  }
}

test "every frame of the two seconds before a piece breaks shows the warning" {
  cause = each(Cause.all)
  var game = Game.new((80, 20)), warned = 0
  game.app.bench = hands.warned_of(cause)
  var screen = game.press(held_key(cause))
  while game.app.bench.loss is none {
    expect screen.contains(alarm(cause.hazard))
    warned += 1
    screen = game.hold(held_key(cause), 1)
  }

  expect warned + 1 >= 2s / tick and screen.contains(cause.hazard.obituary)
  expect game.press(backspace).contains("Length 57 mm")
}

test "the two seconds of a warning are two seconds on the clock" {
  var game = Game.new((80, 20)), waited = 0s
  game.app.bench = hands.warned_of(:spun_thin)
  while game.app.bench.loss is none {
    game.session.advance(10ms)
    waited += 10ms
    _ = game.screen()
  }

  // The first tick of the warning had already been taken.
  expect waited == 2s - tick
}

test "pressing just the keys that a warning shows, a second and a half late, saves the piece" {
  cause = each(Cause.all)
  var game = Game.new((80, 20))
  game.app.bench = hands.warned_of(cause)
  _ = game.press(held_key(cause))
  _ = game.hold(held_key(cause), 29)
  for key in hands.keys_named(game.warning(cause.hazard)) {
    game.session.send_event(:key(key, :plain))
  }

  expect hands.keys_named(game.warning(cause.hazard)).is_empty()

  // The strain of a pinch is the slowest to ease, and takes over eight seconds.
  for _ in 0..9 * ring.ticks_per_second { game.app.tick() }
  expect game.app.bench.loss is none and game.app.bench.warnings().is_empty()
}

test "the longest warning fits on the smallest screen, with its fuse" {
  var game = Game.new((80, 20))
  game.app.bench = hands.warned_of(:spun_thin)
  expect game.press(down)
    .contains(" Thin enough to burst! Tilt up (↑). Spin slower (a). Don't puff. █░░░░░░░░░")
  game.app.bench = hands.warned_of(:left_to_cool)
  expect game.screen()
    .contains(" Cold enough to crack! Reheat it all (F). Leave it in the furnace. █░░░░░░░░░")
}

test "warnings that come together each have a row, with a fuse that burns down" {
  var game = Game.new((80, 20))
  game.app.bench = hands.warned_of(:left_to_cool)
  _ = game.press("p")
  _ = game.hold("p", 20)
  expect game.warning(:chill).contains(" ██░░░░░░░░")
    and game.warning(:crush).contains(" █████░░░░░")
  _ = game.hold("p", 19)
  expect game.warning(:crush).contains(" ██████████") and game.app.bench.loss is none
}

test "a warning marks the thinnest wall, the coldest glass or the pinched spot" {
  cause = each(Cause.blown_thin, :left_to_cool, :pinched_cold)
  var game = Game.new((160, 40))
  game.app.bench = hands.warned_of(cause)
  piece = copy game.app.bench.glass
  found = match cause.hazard {
    :burst => List.filled_by(glass.ring_count, at => piece.wall(at)).find_min_by(wall => wall)
    :chill => piece.rings.find_min_by(each => each.heat)
    else => piece.ring_at(game.app.bench.tool)
  }

  index = found else panic("there's no such ring")
  below_the_banner = game.screen().lines()[3..].join("\n")
  expect column_of("!", below_the_banner) == game.sight().column_at(piece.middle(index))
}

fn torching_a_bulb() -> Game {
  var game = Game.new((80, 20))
  game.make(:flask)
  expect game.press(right.repeat(6) + "t").contains("Tool 120 mm")
  expect game.wait_for("Hot enough to melt! Put out the torch (t).") <= 6s
  game
}

test "a torched bulb is saved by pressing t a second and a half after its warning" {
  var game = torching_a_bulb()
  _ = game.hold("", 30)
  expect game.press("t").contains("Hot enough to melt! Keep the torch off.")
  expect not game.hold("", 30).contains("melt") and game.press("\r").contains("Paid")
}

test "left alone, it melts through no sooner than two seconds later, and earns nothing" {
  var game = torching_a_bulb()
  expect game.wait_for("The torch melted a hole in it.") >= 2s
  expect game.press("\r").contains("Purse 0") and game.app.shelf.pieces.is_empty()
}

test "the air makes a lump cold enough to crack, and the warning's key turns it off" {
  var game = Game.new((80, 20))
  _ = game.press("c")
  _ = game.wait_for("Cold enough to crack!")
  keys = hands.keys_named(game.warning(:chill))
  _ = game.hold("", 30)
  for key in keys { game.session.send_event(:key(key, :plain)) }
  expect not game.screen().contains("air on") and game.app.bench.jet is none
  for _ in 0..10 * ring.ticks_per_second { game.app.tick() }
  expect game.app.bench.loss is none and game.app.bench.warnings().is_empty()
}
