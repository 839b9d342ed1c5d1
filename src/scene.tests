import extra/tui { Color, Frame }
import ./bench { Move }
import ./eyes
import ./hands { Hands, made_by_the_method }
import ./orders { Order }
import ./ring { Tilt, degree }

fn drawn(bench: Bench, columns: Size, rows: Size) -> Frame {
  var frame = Frame.new((columns, rows))
  camera = Camera.new(columns, rows, bench.tilt)
  workshop(bench, camera, columns, rows, 0, 0.0).paint(edit frame, false)
  frame
}

test "a piece is drawn in cutaway, with a wall above and below a hollow" {
  rows = drawn(made_by_the_method(:float), 80, 16).text().lines().map(line => line.char_list())
  through_the_middle = rows.map(row => if row.get(22) is none | some(' ') { " " } else { "#" })
  expect through_the_middle.join("").words().count() == 2
}

// A long piece whose heat runs from a rigid neck to a white-hot tip.
fn heated_at_one_end() -> Bench {
  var hands = Hands {}
  hands.make(:tilt_down)
  hands.wait(6)
  hands.make(:tilt_up)
  hands.wait(16)
  for _ in 0..12 { hands.make(:tool_right) }
  hands.make(:heat_to_tool)
  hands.wait(5)
  hands.bench
}

test "each stretch of wall is drawn in the color of its own temperature" {
  bench = heated_at_one_end()
  piece = bench.glass
  expect piece.rings[0].heat < 700 * degree and piece.rings[24].heat > 1000 * degree

  // With two pixels to the millimetre, a cell fits inside any of these walls.
  camera = Camera.new(640, 128, :level)
  picture = workshop(bench, camera, 640, 128, 0, 0.0)
  for index in 0..24 {
    for side in [-1, 1] {
      spot = camera.spot(
        piece.middle(index),
        side * (piece.rings[index].radius - piece.wall(index) * 5 / 8),
      )
      drawn = picture.style_at(whole(spot.x), whole(spot.y / 2.0), gloom, true).background
      expect drawn == glow(piece.rings[index].heat).color()
    }
  }
}

test "a wall is drawn as thick as it is there, with its emphasis" {
  piece = heated_at_one_end().glass
  camera = Camera.new(640, 128, :level)
  var picture = Picture.new(640, 128, _ => gloom), frame = Frame.new((640, 128))
  draw_glass(edit picture, camera, piece, List.filled(ring_count, rgb(200, 200, 200)), 0.0)
  picture.paint(edit frame, false)
  rows = frame.text().lines().map(line => line.char_list())
  for index in 0..20 {
    column = whole(camera.spot(piece.middle(index), 0).x)
    lit = rows.sum(row => match row.get(column) {
      some('█') => 2
      some('▀' | '▄') => 1
      else => 0
    })

    // There are two walls, and two pixels to the millimetre.
    expect (F64(lit) - 4.0 * wall_emphasis * F64(piece.wall(index)) / F64(mm)).abs() <= 3.0
  }
}

test "every order fits in view, however the pipe is tilted" {
  (columns, rows) = each((80, 12), (80, 16), (200, 20), (90, 50))
  camera = Camera.new(columns, rows, each(Tilt.all))
  for order in Order.all {
    shape = order.design().outline()
    edges = edge_of(camera, shape, -1) + edge_of(camera, shape, 1)
    expect edges.all(spot => 0.0 <= spot.x < F64(columns) and 0.0 <= spot.y < F64(2 * rows))
  }
}

test "shards end up on the floor" {
  var picture = Picture.new(80, 16, _ => gloom), frame = Frame.new((80, 16))
  draw_shards(edit picture, Camera.new(80, 16, :level), made_by_the_method(:flask).glass, 500)
  picture.paint(edit frame, false)
  expect frame.text().lines().map(line => line.is_blank()) == List.filled(15, true) + [false]
}

test "the flame is drawn below the tool and the air above it, even without shades" {
  (columns, rows) = each((80, 12), (200, 50))
  (move, is_below) = each((Move.torch, true), (Move.air, false))
  var bench = made_by_the_method(:flask)
  for _ in 0..each(0, 10, 30) { bench.apply(:tool_right) }
  before = drawn(bench, columns, rows).text().lines().map(line => line.pad_end(columns).char_list())
  bench.apply(move)
  after = drawn(bench, columns, rows).text().lines().map(line => line.pad_end(columns).char_list())

  camera = Camera.new(columns, rows, :level)
  var changed = 0
  for row in 0..rows {
    for column in 0..columns {
      if before[row][column] == after[row][column] { continue }
      changed += 1
      expect (row >= rows / 2) == is_below and (camera.x_of(column) - bench.tool).abs() <= 24 * mm
    }
  }

  expect changed >= 6
}

test "an order's outline keeps every dot when a piece fills it" {
  order = each(Order.all)
  (camera, has_shades) = (Camera.new(80, 16, :level), each(false, true))
  dots = [Bench.new(), made_by_the_method(order)].map(bench => {
    var picture = workshop(bench, camera, 80, 16, 0, 0.0), frame = Frame.new((80, 16))
    draw_order(edit picture, camera, order.design().outline())
    picture.paint(edit frame, has_shades)
    frame.text().char_list().filter(char => char is '⠁'..='⣿')
  })

  expect dots[0] == dots[1] and dots[0].size > 40
}

// Holds the picture of a piece to the outline that's judged, to within one pixel, which is a column
// or half a row. It's drawn behind an order's dots, as dim and as bright as glass ever is.
fn expect_drawn_as_judged(piece: Glass, order: Order, tilt: Tilt, columns: Size, rows: Size) {
  camera = Camera.new(columns, rows, tilt)
  for heat in [635 * degree, ring.furnace_heat] {
    var picture = Picture.new(columns, rows, _ => gloom)
    draw_glass(edit picture, camera, piece, List.filled(ring_count, glow(heat)), 0.0)
    draw_order(edit picture, camera, order.design().outline())
    for has_shades in [true, false] {
      var frame = Frame.new((columns, rows))
      picture.paint(edit frame, has_shades)
      lit = eyes.lit_pixels(frame)
      expect_out_to_the_outline(lit, piece.outline(), camera)
      expect_no_further(lit, piece.outline(), camera)
      expect_solid_without_a_hollow(lit, piece, camera)
    }
  }
}

// The top and the bottom of the outline, at each of its corners and every half millimetre.
fn slices(shape: Outline, camera: Camera) -> List<(Spot, Spot)> {
  places = List.filled_by(shape.length() / 500, at => at * 500) + shape.points.map(at => at.x)
  places.filter_map(x => {
    Section { radius, drop } = try shape.at(x)
    (camera.spot(x, drop - radius), camera.spot(x, drop + radius))
  })
}

// The rows or columns whose middles are in this range.
fn pixels_in(from: F64, to: F64, size: Size) -> List<Int> {
  (first, end) = (max(-whole(0.5 - from), 0), min(whole(to + 0.5), size))
  List.filled_by(max(end - first, 0), at => first + at)
}

fn expect_out_to_the_outline(lit: [List<Bool>], shape: Outline, camera: Camera) {
  (width, height) = (lit[0].size, lit.size)
  for (top, bottom) in slices(shape, camera) {
    for edge in [top, bottom] {
      if not (2.0 < edge.x < F64(width - 2) and 2.0 < edge.y < F64(height - 2)) { continue }

      // A pixel's near side is half a pixel closer than its middle.
      expect pixels_in(edge.y - 1.5, edge.y + 1.5, height).any(row => {
        pixels_in(edge.x - 1.5, edge.x + 1.5, width).any(column => lit[row][column])
      })
    }
  }
}

fn expect_no_further(lit: [List<Bool>], shape: Outline, camera: Camera) {
  var outside = copy lit
  for (top, bottom) in slices(shape, camera) {
    for row in pixels_in(top.y - 1.0, bottom.y + 1.0, lit.size) {
      for column in pixels_in(top.x - 1.0, top.x + 1.0, lit[0].size) {
        outside[row][column] = false
      }
    }
  }

  expect outside.sum(row => row.count(is_lit => is_lit)) == 0
}

// A column that has a hollow in only part of its width may be drawn either way.
fn expect_solid_without_a_hollow(lit: [List<Bool>], piece: Glass, camera: Camera) {
  shape = piece.outline()
  var has_hollow = List.filled(lit[0].size, false)
  for x in 0..piece.length() by 100 {
    (section, index) = (shape.at(x) else panic("no glass"), piece.ring_at(x) else panic("no ring"))
    column = whole(camera.spot(x, 0).x)
    if column < has_hollow.size and piece.wall(index) < section.radius { has_hollow[column] = true }
  }

  for column, is_hollow in has_hollow {
    stretches = lit.map(row => if row[column] { "#" } else { " " }).join("").words().count()
    expect is_hollow or stretches <= 1
  }
}

test "each order's piece, a lump and a stub are drawn out to their outlines and no further" {
  (columns, rows) = each((80, 11), (80, 16), (160, 32))
  oddities: List<Bench> = [Bench.new(), hands.shortened_to(0), hands.pinched_stub()]
  for order in Order.all {
    for bench in oddities + [made_by_the_method(order)] {
      for tilt in Tilt.all {
        expect_drawn_as_judged(bench.glass, order, tilt, columns, rows)
      }
    }
  }
}

data Room { columns: Int where 80 <= it <= 200, rows: Int where 10 <= it <= 40 }

test "any piece is drawn out to its outline and no further, in any window" (
  start: hands.Start,
  gestures: hands.Gestures,
  order: Order,
  room: Room,
) {
  bench = hands.fumbled(start, gestures)
  expect_drawn_as_judged(bench.glass, order, bench.tilt, room.columns, room.rows)
}
