// The glass and its order's outline, first on the game's screens and then in a picture alone.
import extra/tui { Frame }
import ./bench { Bench }
import ./eyes
import ./game { Game, Sight, right }
import ./glass { ring_count }
import ./hands { made_by_the_method }
import ./orders { Order }
import ./outline { Section, mm }
import ./palette { glow }
import ./picture { rgb }
import ./ring { Tilt, degree }

fn last_dotted_column(screen: Str) -> Int? {
  screen.lines()
    .filter_map(line => line.char_list().find_last_where(char => char is '⠁'..='⣿'))
    .max()
}

test "the dotted outline is this order's, at the bench and at the counter" {
  var game = Game.new()
  game.app.begin(each(Order.all))

  // At 80 columns there are 4 mm to a column, and the pipe ends 8 columns in.
  tip = 8 + game.app.order.design().outline().length() / (4 * mm)
  expect last_dotted_column(game.press(" ")) is some(drawn) and (drawn - tip).abs() <= 1
  expect last_dotted_column(game.press("\r")) is some(judged) and (judged - tip).abs() <= 1
}

// The glass at `x` has to be this wide, to within half a row on each side. Returns whether it's
// solid.
fn Sight.expect_width(self, x: Int, width: Int) -> Bool {
  rows = @lit_in(@column_at(x))
  drawn = rows[rows.size - 1] + 1 - rows[0]
  expect (F64(drawn) - @camera.pixels(width)).abs() <= 2.0
  drawn == rows.size
}

test "a hard pinch is drawn as a solid waist, at the bench and at the verdict" {
  var game = Game.new(each((80, 20), (160, 40)))
  _ = game.press(right.repeat(3) + "F") + game.hold("", 100)
  _ = game.press("p") + game.hold("p", 116)
  expect game.hold("", 4).contains("width 11 (wants 20)")
  at_bench = game.sight()
  expect game.press("\r").contains("The neck is 9 mm too narrow")
  for sight in [at_bench, game.sight()] {
    expect sight.expect_width(40 * mm, 11 * mm)
    _ = sight.expect_width(20 * mm, 25 * mm)
  }
}

test "the glass never grows wider on the screen while it's pinched" {
  var game = Game.new(each((80, 20), (160, 40)))
  _ = game.press(right.repeat(3) + "F") + game.hold("", 100)
  _ = game.press("p") + game.hold("p", 10)

  // The tool's jaws cover some of its own column, so this looks at the next.
  var reach = Int.max_value()
  for _ in 0..55 {
    sight = game.sight()
    top = sight.lit_in(sight.column_at(40 * mm) + 1)[0]
    expect sight.lit.size / 2 - top <= reach
    reach = sight.lit.size / 2 - top
    _ = game.hold("p", 2)
  }
}

test "the pipette's first pinch is drawn about as wide as the dots, and its pay is as it was" {
  var game = Game.new(each((80, 20), (160, 40)))
  _ = game.press("n".repeat(7) + right.repeat(3) + "p") + game.hold("p", 56)
  expect game.hold("", 4).contains("width 16 (wants 17)")
  _ = game.sight().expect_width(40 * mm, 17 * mm)
  game.make(:pipette)
  expect game.press("\r").contains("Paid 85 of 90")
}

test "a stub whose walls are thicker than it is wide is drawn as a stub" {
  var game = Game.new()
  game.app.bench = hands.pinched_stub()
  expect game.screen().contains("width 12 ") and game.app.bench.glass.wall(15) > 100 * mm
  sight = game.sight()
  expect sight.expect_width(4 * mm, 12 * mm)

  // The pipe ends 8 columns in, and the furnace begins at 71.
  expect List.filled_by(60, at => 8 + at).filter(column => not sight.lit_in(column).is_empty())
    == [8, 9, 10]
}

// Holds the picture of a piece to the outline that's judged, to within one pixel, which is a column
// or half a row. It's drawn behind an order's dots, as dim and as bright as glass ever is.
fn expect_drawn_as_judged(piece: Glass, order: Order, tilt: Tilt, columns: Size, rows: Size) {
  camera = Camera.new(columns, rows, tilt)
  for heat in [635 * degree, ring.furnace_heat] {
    var picture = Picture.new(columns, rows, _ => gloom)
    draw_glass(edit picture, camera, piece, List.filled(ring_count, glow(heat)), 0.0)
    draw_order(edit picture, camera, order.design().outline())
    for has_shades in [true, false] {
      var frame = Frame.new((columns, rows))
      picture.paint(edit frame, has_shades)
      lit = eyes.lit_pixels(frame)
      expect_out_to_the_outline(lit, piece.outline(), camera)
      expect_no_further(lit, piece.outline(), camera)
      expect_solid_without_a_hollow(lit, piece, camera)
    }
  }
}

// The top and the bottom of the outline, at each of its corners and every half millimetre.
fn slices(shape: Outline, camera: Camera) -> List<(Spot, Spot)> {
  places = List.filled_by(shape.length() / 500, at => at * 500) + shape.points.map(at => at.x)
  places.filter_map(x => {
    Section { radius, drop } = try shape.at(x)
    (camera.spot(x, drop - radius), camera.spot(x, drop + radius))
  })
}

// The rows or columns whose middles are in this range.
fn pixels_in(from: F64, to: F64, size: Size) -> List<Int> {
  (first, end) = (max(-whole(0.5 - from), 0), min(whole(to + 0.5), size))
  List.filled_by(max(end - first, 0), at => first + at)
}

fn expect_out_to_the_outline(lit: [List<Bool>], shape: Outline, camera: Camera) {
  (width, height) = (lit[0].size, lit.size)
  for (top, bottom) in slices(shape, camera) {
    for edge in [top, bottom] {
      if not (2.0 < edge.x < F64(width - 2) and 2.0 < edge.y < F64(height - 2)) { continue }

      // A pixel's near side is half a pixel closer than its middle.
      expect pixels_in(edge.y - 1.5, edge.y + 1.5, height).any(row => {
        pixels_in(edge.x - 1.5, edge.x + 1.5, width).any(column => lit[row][column])
      })
    }
  }
}

fn expect_no_further(lit: [List<Bool>], shape: Outline, camera: Camera) {
  var outside = copy lit
  for (top, bottom) in slices(shape, camera) {
    for row in pixels_in(top.y - 1.0, bottom.y + 1.0, lit.size) {
      for column in pixels_in(top.x - 1.0, top.x + 1.0, lit[0].size) {
        outside[row][column] = false
      }
    }
  }

  expect outside.sum(row => row.count(is_lit => is_lit)) == 0
}

// A column that has a hollow in only part of its width may be drawn either way.
fn expect_solid_without_a_hollow(lit: [List<Bool>], piece: Glass, camera: Camera) {
  shape = piece.outline()
  var has_hollow = List.filled(lit[0].size, false)
  for x in 0..piece.length() by 100 {
    (section, index) = (shape.at(x) else panic("no glass"), piece.ring_at(x) else panic("no ring"))
    column = whole(camera.spot(x, 0).x)
    if column < has_hollow.size and piece.wall(index) < section.radius { has_hollow[column] = true }
  }

  for column, is_hollow in has_hollow {
    stretches = lit.map(row => if row[column] { "#" } else { " " }).join("").words().count()
    expect is_hollow or stretches <= 1
  }
}

test "each order's piece, a lump and a stub are drawn out to their outlines and no further" {
  (columns, rows) = each((80, 11), (80, 16), (160, 32))
  oddities: List<Bench> = [Bench.new(), hands.shortened_to(0), hands.pinched_stub()]
  for order in Order.all {
    for bench in oddities + [made_by_the_method(order)] {
      for tilt in Tilt.all {
        expect_drawn_as_judged(bench.glass, order, tilt, columns, rows)
      }
    }
  }
}

data Room { columns: Int where 80 <= it <= 200, rows: Int where 10 <= it <= 40 }

test "any piece is drawn out to its outline and no further, in any window" (
  start: hands.Start,
  gestures: hands.Gestures,
  order: Order,
  room: Room,
) {
  bench = hands.fumbled(start, gestures)
  expect_drawn_as_judged(bench.glass, order, bench.tilt, room.columns, room.rows)
}
