// How the glass and its order's outline are drawn.
import ./game { Game, Sight, right }
import ./hands
import ./orders { Order }
import ./outline { mm }

fn last_dotted_column(screen: Str) -> Int? {
  screen.lines()
    .filter_map(line => line.char_list().find_last_where(char => char is '⠁'..='⣿'))
    .max()
}

test "the dotted outline is this order's, at the bench and at the counter" {
  var game = Game.new()
  game.app.begin(each(Order.all))

  // At 80 columns there are 4 mm to a column, and the pipe ends 8 columns in.
  tip = 8 + game.app.order.design().outline().length() / (4 * mm)
  expect last_dotted_column(game.press(" ")) is some(drawn) and (drawn - tip).abs() <= 1
  expect last_dotted_column(game.press("\r")) is some(judged) and (judged - tip).abs() <= 1
}

// The glass at `x` has to be this wide, to within half a row on each side. Returns whether it's
// solid.
fn Sight.expect_width(self, x: Int, width: Int) -> Bool {
  rows = @lit_in(@column_at(x))
  drawn = rows[rows.size - 1] + 1 - rows[0]
  expect (F64(drawn) - @camera.pixels(width)).abs() <= 2.0
  drawn == rows.size
}

test "a hard pinch is drawn as a solid waist, at the bench and at the verdict" {
  var game = Game.new(each((80, 20), (160, 40)))
  _ = game.press(right.repeat(3) + "F") + game.hold("", 100)
  _ = game.press("p") + game.hold("p", 116)
  expect game.hold("", 4).contains("width 11 (wants 20)")
  at_bench = game.sight()
  expect game.press("\r").contains("The neck is 9 mm too narrow")
  for sight in [at_bench, game.sight()] {
    expect sight.expect_width(40 * mm, 11 * mm)
    _ = sight.expect_width(20 * mm, 25 * mm)
  }
}

test "the glass never grows wider on the screen while it's pinched" {
  var game = Game.new(each((80, 20), (160, 40)))
  _ = game.press(right.repeat(3) + "F") + game.hold("", 100)
  _ = game.press("p") + game.hold("p", 10)

  // The tool's jaws cover some of its own column, so this looks at the next.
  var reach = Int.max_value()
  for _ in 0..55 {
    sight = game.sight()
    top = sight.lit_in(sight.column_at(40 * mm) + 1)[0]
    expect sight.lit.size / 2 - top <= reach
    reach = sight.lit.size / 2 - top
    _ = game.hold("p", 2)
  }
}

test "the pipette's first pinch is drawn about as wide as the dots, and its pay is as it was" {
  var game = Game.new(each((80, 20), (160, 40)))
  _ = game.press("n".repeat(7) + right.repeat(3) + "p") + game.hold("p", 56)
  expect game.hold("", 4).contains("width 16 (wants 17)")
  _ = game.sight().expect_width(40 * mm, 17 * mm)
  game.make(:pipette)
  expect game.press("\r").contains("Paid 85 of 90")
}

test "a stub whose walls are thicker than it is wide is drawn as a stub" {
  var game = Game.new()
  game.app.bench = hands.pinched_stub()
  expect game.screen().contains("width 12 ") and game.app.bench.glass.wall(15) > 100 * mm
  sight = game.sight()
  expect sight.expect_width(4 * mm, 12 * mm)

  // The pipe ends 8 columns in, and the furnace begins at 71.
  expect List.filled_by(60, at => 8 + at).filter(column => not sight.lit_in(column).is_empty())
    == [8, 9, 10]
}
