import extra/tui { Frame }
import ./game {
  Choices, Game, Sight, backspace, column_of, ctrl_h, down, home, left, right, tick, up,
}
import ./hands { Cause }
import ./hazards { Hazard }
import ./orders { Order }
import ./shelf
import ./outline { mm }

test "the glass waits while the window is too small to show a warning" {
  var game = Game.new()
  _ = game.hold(" ", 2)
  before = copy game.app.bench
  game.session.resize(each((79, 24), (80, 19)))
  _ = game.screen()
  expect game.hold(" ", 5).contains("Paused") and game.app.bench == before
}

test "a screen of any size can be drawn" (columns: u8, rows: u8) {
  var game = Game.new((Int(columns), Int(rows) / 3))
  _ = game.hold("F", 1)
}

test "the purse adds up what's sold, and a scrapped or broken piece leaves it alone" {
  var game = Game.new()
  game.make(:flask)
  expect game.press("\rr").contains("Long-necked flask") and game.app.bench == App {}.bench
  game.make(:flask)
  expect game.press(backspace + "\r").contains("Purse 36")
  game.lose_piece(:left_to_cool)
  expect game.press("\r" + backspace).contains("Purse 36")
  game.make(:flask)
  expect game.press("\r").contains("Purse 72") and game.app.shelf.pieces.size == 2
}

test "a failed save is on the screen until one works, which brings in any other game's pieces" {
  var game = Game.new(), other = Game.new()
  game.make(:flask)
  other.make(:vial)
  _ = game.press("\r") + other.press("\r")
  game.app.save_problem = "the disk is full"
  expect game.screen().contains("Not saved yet: the disk is full")
  var merged = shelf.Shelf.new()
  for piece in other.app.unsaved + game.app.unsaved { merged.add(piece) }
  game.app.mark_saved(merged)
  expect game.screen().contains("Purse 66") and not game.screen().contains("Not saved")
  expect game.app.unsaved.is_empty()
}

fn last_dotted_column(screen: Str) -> Int? {
  screen.lines()
    .filter_map(line => line.char_list().find_last_where(char => char is '⠁'..='⣿'))
    .max()
}

test "the dotted outline is this order's, at the bench and at the counter" {
  var game = Game.new()
  game.app.begin(each(Order.all))

  // At 80 columns there are 4 mm to a column, and the pipe ends 8 columns in.
  tip = 8 + game.app.order.design().outline().length() / (4 * mm)
  expect last_dotted_column(game.press(" ")) is some(drawn) and (drawn - tip).abs() <= 1
  expect last_dotted_column(game.press("\r")) is some(judged) and (judged - tip).abs() <= 1
}

test "q asks first while the glass waits, and any key but y only goes back" {
  var game = Game.new((80, 20))
  game.app.bench = hands.warned_of(:spun_thin)
  (before, screen) = (copy game.app.bench, game.screen())
  expect game.press("q").contains("lose this piece?") and not game.screen().contains("…")
  game.session.advance(10s)
  expect game.hold("", 3).contains("Any other key go back")
  expect game.press(each(" ", "a", "q", "t", "n", "Y", "?", "\r", backspace, down)) == screen
  expect game.app.bench == before and not game.session.has_quit()
  _ = game.hold("", 1)
  expect game.app.bench.strain(:burst).warned_ticks == 2
}

test "q and then y quits, from the bench, the help or a window that's too small" {
  var game = Game.new((80, 20))
  _ = game.press(each("F", "F?"))
  game.session.resize(each((80, 20), (50, 10)))
  expect game.press("yq").contains("lose this piece?") and not game.session.has_quit()
  _ = game.press("y")
  expect game.session.has_quit()
}

test "q quits at once before the first move, after a verdict, and once a piece is broken" {
  var game = Game.new((80, 20))
  game.can_save = true
  _ = game.press(each("", right, " \r"))
  if each(false, true) { game.lose_piece(:spun_thin) }
  _ = game.press("q")
  expect game.session.has_quit()
}

test "every order's words fit on the smallest screen" {
  var game = Game.new((80, 20))
  game.make(each(Order.all))
  expect not game.screen().contains("…") and not game.press("\r").contains("…")
}

test "whatever keys are pressed, every piece that's sold is on its way to the file" (
  choices: Choices,
) {
  var game = Game.new((80, 20))
  for choice in choices {
    game.press_any(choice)
    expect game.app.unsaved == game.app.shelf.pieces
  }
}

// The glass at `x` has to be this wide, to within half a row on each side. Returns whether it's
// solid.
fn Sight.expect_width(self, x: Int, width: Int) -> Bool {
  rows = @lit_in(@column_at(x))
  drawn = rows[rows.size - 1] + 1 - rows[0]
  expect (F64(drawn) - @camera.pixels(width)).abs() <= 2.0
  drawn == rows.size
}

test "a hard pinch is drawn as a solid waist, at the bench and at the verdict" {
  var game = Game.new(each((80, 20), (160, 40)))
  _ = game.press(right.repeat(3) + "F") + game.hold("", 100)
  _ = game.press("p") + game.hold("p", 116)
  expect game.hold("", 4).contains("width 11 (wants 20)")
  at_bench = game.sight()
  expect game.press("\r").contains("The neck is 9 mm too narrow")
  for sight in [at_bench, game.sight()] {
    expect sight.expect_width(40 * mm, 11 * mm)
    _ = sight.expect_width(20 * mm, 25 * mm)
  }
}

test "the glass never grows wider on the screen while it's pinched" {
  var game = Game.new(each((80, 20), (160, 40)))
  _ = game.press(right.repeat(3) + "F") + game.hold("", 100)
  _ = game.press("p") + game.hold("p", 10)

  // The tool's jaws cover some of its own column, so this looks at the next.
  var reach = Int.max_value()
  for _ in 0..55 {
    sight = game.sight()
    top = sight.lit_in(sight.column_at(40 * mm) + 1)[0]
    expect sight.lit.size / 2 - top <= reach
    reach = sight.lit.size / 2 - top
    _ = game.hold("p", 2)
  }
}

test "the pipette's first pinch is drawn about as wide as the dots, and its pay is as it was" {
  var game = Game.new(each((80, 20), (160, 40)))
  _ = game.press("n".repeat(7) + right.repeat(3) + "p") + game.hold("p", 56)
  expect game.hold("", 4).contains("width 16 (wants 17)")
  _ = game.sight().expect_width(40 * mm, 17 * mm)
  game.make(:pipette)
  expect game.press("\r").contains("Paid 85 of 90")
}

test "a stub whose walls are thicker than it is wide is drawn as a stub" {
  var game = Game.new()
  game.app.bench = hands.pinched_stub()
  expect game.screen().contains("width 12 ") and game.app.bench.glass.wall(15) > 100 * mm
  sight = game.sight()
  expect sight.expect_width(4 * mm, 12 * mm)

  // The pipe ends 8 columns in, and the furnace begins at 71.
  expect List.filled_by(60, at => 8 + at).filter(column => not sight.lit_in(column).is_empty())
    == [8, 9, 10]
}

// The color of each bar in the gauge of the walls, and the column that it's in.
fn Game.gauge(edit self) -> List<(Int, tui.Color)> {
  row = @sight().row_below
  var bars = List<(Int, tui.Color)>(), column = 0
  for run in @frame().runs()[row] {
    for glyph in run.text.chars {
      if glyph is '▁'..='█' { bars.push((column, run.style.color)) }
      column += 1
    }
  }

  bars
}

fn Game.is_all_green(edit self) -> Bool { @gauge().all(((_, color)) => color == ink.green.color()) }

test "the gauge shows a thin wall that costs marks, even at the very tip" {
  var game = Game.new(each((80, 24), (80, 20)))
  _ = game.press("nF") + game.hold("", 60) + game.press(" ") + game.hold(" ", 79)
  _ = game.hold("", 1) + game.press("F") + game.hold("", 40)
  while game.app.bench.glass.length() < 101 * mm { _ = game.hold(" ", 1) }
  expect game.gauge().any(((_, color)) => color == ink.gold.color())
  expect game.press("\r").contains("Walls 92%")
}

test "the first flask has a gauge that's all green, and full marks for its walls" {
  var game = Game.new(each((80, 24), (80, 20)))
  game.make(:flask)
  expect game.gauge().size > 30 and game.is_all_green()
  expect game.press("\r").contains("Walls 100%")
}

// A bar's colors, from sound to too thick, too thin and ready to burst.
const gauge_lights = [ink.green, ink.grey, ink.gold, ink.red]

fn badness(wall: Size, order: Order) -> Int {
  design = order.design()
  if wall < 700 { return 3 }
  if wall < design.thinnest_wall { return 2 }
  if wall > design.thickest_wall { 1 } else { 0 }
}

// Each bar has to be as bad as the worst ring in its column, and no worse. A ring that ends within
// two micrometres of a column may count in it or not.
fn Game.expect_honest_gauge(edit self) {
  (piece, sight) = (copy @app.bench.glass, @sight())
  columns = sight.lit[0].size
  var shown = List.filled(columns, -1), least = List.filled(columns, -1)
  var most = List.filled(columns, -1), from = 0
  for (column, color) in @gauge() {
    shown[column] =
      gauge_lights.find_where(light => light.color() == color) else panic("what color?")
  }

  for index, hoop in piece.rings {
    (to, bad) = (from + hoop.length, badness(piece.wall(index), @app.order))
    for column in sight.column_at(from - 2)..min(sight.column_at(to + 2) + 1, columns) {
      most[column] = max(most[column], bad)
    }

    for column in sight.column_at(from + 2)..min(sight.column_at(to - 2) + 1, columns) {
      least[column] = max(least[column], bad)
    }

    from = to
  }

  for column in 0..columns { expect least[column] <= shown[column] <= most[column] }
  if sight.column_at(piece.length()) < columns and @is_all_green() {
    expect @press("\r").contains("Walls 100%")
  }
}

data Window { columns: Int where 80 <= it <= 200, rows: Int where 20 <= it <= 48 }

test "each bar shows the worst wall in its column, so an all green gauge earns full marks" (
  start: hands.Start,
  gestures: hands.Gestures,
  order: Order,
  window: Window,
) {
  var game = Game.new((window.columns, window.rows))
  (game.app.order, game.app.bench) = (order, hands.fumbled(start, gestures))
  if game.app.bench.loss is none { game.expect_honest_gauge() }
}

test "a warning's mark hides no bar, however low its spot hangs" {
  var player = hands.Hands { bench: hands.made_by_the_method(:flask) }
  player.place_tool(128)
  player.make(:heat_whole)
  player.wait(6)
  droop = each(48, 54, 60, 66) * mm
  player.hold(:spin_slower, 9, now => now.glass.outline().lowest() >= droop)
  player.hold(:spin_faster, 1, now => now.spin is :steady)
  player.make(:torch)
  player.hold(none, 2, now => now.warnings().has(:melt))
  var game = Game.new((80, 20))
  game.app.bench = player.bench
  expect game.screen().contains(Hazard.melt.alarm)
  game.expect_honest_gauge()
}
