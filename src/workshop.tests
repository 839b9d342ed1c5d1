// The bench's screen: its keys and its readouts, and how they fit.
import ./game { Choices, Game, backspace, ctrl_h, down, escape, left, right, tick, up }
import ./hands { Cause }

test "the first customer wants a flask, and its outline waits around the lump" {
  var game = Game.new()
  screen = game.screen()
  expect screen.contains("Long-necked flask for Odile") and not screen.contains("…")
  expect screen.contains("Length 57 mm (wants 168)") and screen.contains("1050° soft")
  expect screen.chars.list().count(char => char is '⠁'..='⣿') > 50
}

test "the keys work the glass in real time" {
  var game = Game.new()
  expect game.press(down + right + "d").contains("Spin ●●● fast   Pipe down")
  expect game.press("a").contains("Tool 32 mm")
  expect game.hold("", 20).contains("Length 71 mm")
  expect game.press("f").contains("Pipe in the furnace")
}

test "the first flask turns out as README.md says" {
  var game = Game.new()
  _ = game.press(down)
  expect 8.5s <= game.wait_for("Length 140 mm") <= 9.5s
  _ = game.press(up)
  expect game.hold(right, 17).contains("Tool 96 mm")
  _ = game.press("f") + game.hold("", 5s / tick)
  expect 5.5s <= game.wait_for("Length 168 mm", held: " ") <= 7s
  screen = game.press("\r")
  expect screen.contains("“Oh, that's lovely work.”") and screen.contains("Paid 37 of 40")
}

test "t and c turn on the torch and the air, and the readout says which is on" {
  var game = Game.new((80, 20))
  expect game.press("t").contains("Pipe level   Torch lit")
  expect game.press("c").contains("Pipe level   Cold air on") and game.app.bench.jet == :air
  expect game.press("F").contains("Pipe in the furnace") and game.app.bench.jet is none
  expect not game.screen().contains("Torch lit") and not game.screen().contains("air on")
  expect game.press("t").contains("Pipe level   Torch lit")
  _ = game.press(backspace)
  expect not game.hold("", 5).contains("Torch lit") and game.app.bench == App {}.bench
}

test "the order can be changed only before the work begins" {
  var game = Game.new()
  expect game.press("n").contains("Net float")
  expect game.press(" n").contains("Net float")
  expect game.press(backspace + "n").contains("Pear vase")
}

test "the pipette, the beads and the dumbbell follow the retort, and then the flask comes again" {
  var game = Game.new((80, 20))
  game.app.begin(:retort)
  for title in ["Bulb pipette", "String of beads", "Glass dumbbell", "Long-necked flask"] {
    screen = game.press("n")
    expect screen.contains(title)
    expect game.app.order.design().method.lines().all(line => screen.contains(line))
  }
}

test "the shelf can't be opened in the middle of a piece" {
  var game = Game.new()
  expect game.press(" s").contains("Tool 28 mm")
}

test "Esc returns to the bench from the help or the shelf, and does nothing at the bench" {
  var game = Game.new()
  (before, at_bench) = (copy game.app.bench, game.screen())
  (key, shown) = each(("?", "? back"), ("s", "s back"), ("", "Tool 28 mm"))
  expect game.press(key).contains(shown)
  expect game.press(escape) == at_bench and game.app.bench == before
}

test "neither an untouched lump nor a broken piece can be sold" {
  var game = Game.new()
  expect not game.press("\r").contains("Paid")
  game.lose_piece(:left_to_cool)
  expect not game.press("\r").contains("Paid")
}

test "a broken piece isn't measured, and only the keys that still do something are listed" {
  var game = Game.new((80, 20))
  game.lose_piece(each(Cause.torched_thin, :aired_cold))
  rows =
    game.screen().lines().last_items(6).map(row => "{row.trim()}").filter(row => not row.is_empty())
  expect rows == [
    game.app.order.design().method,
    "Backspace start over   n next order   s shelf   ? help   q quit",
  ]

  (key, shown) =
    each((backspace, "Length 57"), ("n", "Net float"), ("s", "nothing here"), ("?", "? back"))
  expect game.press(key).contains(shown)
}

test "the readout and the gauge measure the glass at their own place" {
  var game = Game.new()
  game.make(:flask)
  (piece, screen) = (copy game.app.bench.glass, game.screen())
  index = piece.ring_at(96 * mm) else panic("it's too short")
  width = outline.in_mm(2 * (piece.outline().at(96 * mm)?.radius else 0))
  expect screen.contains(
    "Tool 96 mm: {piece.rings[index].heat / ring.degree}° soft   width {width} "
  )
  expect screen.contains("wall {outline.in_tenths(piece.wall(index))} ")

  // A bar gains an eighth of its height with each 0.7 mm of wall.
  gauge = screen.lines().first_where(line => line.contains("walls ")) else panic("there's no gauge")
  bars = gauge.char_list()[8..]
  expect bars.size == piece.length().ceil_div(4 * mm)
  for column, bar in bars {
    wall = piece.wall(piece.ring_at(column * 4 * mm + 2 * mm) else panic("it's past the tip"))
    expect Int(bar) - Int('▁') == min(wall / 700, 7)
  }
}

test "past the tip, the tool measures nothing, and a pinch can't crack the glass" {
  var game = Game.new()
  rows = game.press(right.repeat(8)).lines()
  expect rows.any(row => row.trim() == "Tool 60 mm: past the tip")
  _ = game.press("p")
  for (keys, seconds) in [("", 20), ("p", 3)] {
    for _ in 0..seconds * ring.ticks_per_second {
      expect not game.hold(keys, 1).contains("!") and game.app.bench.warnings().is_empty()
    }
  }

  expect game.app.bench.loss is none
  expect game.press(left.repeat(8)).contains("Tool 28 mm") and game.screen().contains("° rigid")
}

test "Ctrl-H starts over, from a stretch or a burst, and starts no hurry" {
  var game = Game.new()
  _ = game.press(down) + game.hold("", 20)
  if each(false, true) { game.lose_piece(:spun_thin) }
  expect game.press(ctrl_h).contains("Length 57 mm") and not game.app.is_hurrying
  expect game.hold("", 5).contains("The glass will wait") and game.app.bench == App {}.bench
}

test "Ctrl-H only goes back from the question about quitting, and does nothing at a verdict" {
  var game = Game.new()
  (work, aside) = each((down, "q"), (down + "\r", ""))
  (screen, before) = (game.press(work), copy game.app.bench)
  expect game.press(aside + ctrl_h) == screen and game.app.bench == before
  expect not game.app.is_hurrying and not game.session.has_quit()
}

test "after any keys, Ctrl-H does just what Backspace does" (choices: Choices, is_broken: Bool) {
  var game = Game.new((80, 20))
  if is_broken { game.lose_piece(:spun_thin) }
  for choice in choices {
    game.press_any(choice)
    var usual = Game.new((80, 20)), other = Game.new((80, 20))
    (usual.app, other.app) = (game.app, game.app)
    expect usual.screen() + usual.press(backspace) == other.screen() + other.press(ctrl_h)
    expect usual.app.bench == other.app.bench and usual.app.is_hurrying == other.app.is_hurrying
  }
}

const bench_keys = [
  "f heat to tool",
  "F heat all",
  "t torch",
  "c air",
  "←→ tool",
  "↑↓ tilt",
  "a d spin",
  "h hurry",
  "Space puff",
  "p pinch",
  "Enter crack it off",
  "Backspace start over",
  "? help",
  "q quit",
]

test "the spin, the air, the hurry, the method and every key fit on the smallest screen" {
  var game = Game.new((80, 20))
  game.app.save_problem = each(none, some("the disk is full"))
  _ = game.press("n".repeat(9) + right.repeat(18) + "aach")
  screen = game.hold("", 20)
  expect screen.contains("Glass dumbbell") and screen.contains("Tool 100 mm")
  expect ["stopped", "Cold air on", "Hurrying"].all(words => screen.contains(words))
  expect game.app.order.design().method.lines().all(line => screen.contains(line))
  expect bench_keys.all(key => screen.contains(key)) and not screen.contains("…")
}

test "the keys fit on the smallest screen before the work begins, and with a puff or a jet on" {
  var game = Game.new((80, 20))
  game.app.save_problem = each(none, some("the disk is full"))
  keys = each("", " ", "t", "caa")
  for screen in [game.press(keys), game.hold("", 2)] {
    expect screen.contains("t torch  c air") and screen.contains("? help  q quit")
    expect not screen.contains("…")
  }
}
