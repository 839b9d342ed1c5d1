// The gauge of the walls, read off the screen.
import extra/tui
import ./bench { alarm }
import ./game { Game }
import ./hands
import ./ink
import ./orders { Order }
import ./outline { mm }

// The color of each bar in the gauge of the walls, and the column that it's in.
fn Game.gauge(edit self) -> List<(Int, tui.Color)> {
  row = @sight().row_below
  var bars = List<(Int, tui.Color)>(), column = 0
  for run in @frame().runs()[row] {
    for glyph in run.text.chars {
      if glyph is '▁'..='█' { bars.push((column, run.style.color)) }
      column += 1
    }
  }

  bars
}

fn Game.is_all_green(edit self) -> Bool { @gauge().all(((_, color)) => color == ink.green.color()) }

test "the gauge shows a thin wall that costs marks, even at the very tip" {
  var game = Game.new(each((80, 24), (80, 20)))
  _ = game.press("nF") + game.hold("", 60) + game.press(" ") + game.hold(" ", 79)
  _ = game.hold("", 1) + game.press("F") + game.hold("", 40)
  while game.app.bench.glass.length() < 101 * mm { _ = game.hold(" ", 1) }
  expect game.gauge().any(((_, color)) => color == ink.gold.color())
  expect game.press("\r").contains("Walls 92%")
}

test "the first flask has a gauge that's all green, and full marks for its walls" {
  var game = Game.new(each((80, 24), (80, 20)))
  game.make(:flask)
  expect game.gauge().size > 30 and game.is_all_green()
  expect game.press("\r").contains("Walls 100%")
}

// A bar's colors, from sound to too thick, too thin and ready to burst.
const gauge_lights = [ink.green, ink.grey, ink.gold, ink.red]

fn badness(wall: Size, order: Order) -> Int {
  design = order.design()
  if wall < 700 { return 3 }
  if wall < design.thinnest_wall { return 2 }
  if wall > design.thickest_wall { 1 } else { 0 }
}

// Each bar has to be as bad as the worst ring in its column, and no worse. A ring that ends within
// two micrometres of a column may count in it or not.
fn Game.expect_honest_gauge(edit self) {
  (piece, sight) = (copy @app.bench.glass, @sight())
  columns = sight.lit[0].size
  var shown = List.filled(columns, -1), least = List.filled(columns, -1)
  var most = List.filled(columns, -1), from = 0
  for (column, color) in @gauge() {
    shown[column] =
      gauge_lights.find_where(light => light.color() == color) else panic("what color?")
  }

  for index, hoop in piece.rings {
    (to, bad) = (from + hoop.length, badness(piece.wall(index), @app.order))
    for column in sight.column_at(from - 2)..min(sight.column_at(to + 2) + 1, columns) {
      most[column] = max(most[column], bad)
    }

    for column in sight.column_at(from + 2)..min(sight.column_at(to - 2) + 1, columns) {
      least[column] = max(least[column], bad)
    }

    from = to
  }

  for column in 0..columns { expect least[column] <= shown[column] <= most[column] }
  if sight.column_at(piece.length()) < columns and @is_all_green() {
    expect @press("\r").contains("Walls 100%")
  }
}

data Window { columns: Int where 80 <= it <= 200, rows: Int where 20 <= it <= 48 }

test "each bar shows the worst wall in its column, so an all green gauge earns full marks" (
  start: hands.Start,
  gestures: hands.Gestures,
  order: Order,
  window: Window,
) {
  var game = Game.new((window.columns, window.rows))
  (game.app.order, game.app.bench) = (order, hands.fumbled(start, gestures))
  if game.app.bench.loss is none { game.expect_honest_gauge() }
}

test "a warning's mark hides no bar, however low its spot hangs" {
  var player = hands.Hands { bench: hands.made_by_the_method(:flask) }
  player.place_tool(128)
  player.make(:heat_whole)
  player.wait(6)
  droop = each(48, 54, 60, 66) * mm
  player.hold(:spin_slower, 9, now => now.glass.outline().lowest() >= droop)
  player.hold(:spin_faster, 1, now => now.spin is :steady)
  player.make(:torch)
  player.hold(none, 2, now => now.warnings().has(:melt))
  var game = Game.new((80, 20))
  game.app.bench = player.bench
  expect game.screen().contains(alarm(:melt))
  game.expect_honest_gauge()
}
