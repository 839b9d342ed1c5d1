import extra/tui { Color, Frame }
import ./bench { Move }
import ./hands { Hands, made_by_the_method }
import ./orders { Order }
import ./palette { gloom }
import ./ring { Tilt, degree }

fn drawn(bench: Bench, columns: Size, rows: Size) -> Frame {
  var frame = Frame.new((columns, rows))
  camera = Camera.new(columns, rows, bench.tilt)
  workshop(bench, camera, columns, rows, 0, 0.0).paint(edit frame, false)
  frame
}

test "a piece is drawn in cutaway, with a wall above and below a hollow" {
  rows = drawn(made_by_the_method(:float), 80, 16).text().lines().map(line => line.char_list())
  through_the_middle = rows.map(row => if row.get(22) is none | some(' ') { " " } else { "#" })
  expect through_the_middle.join("").words().count() == 2
}

// A long piece whose heat runs from a rigid neck to a white-hot tip.
fn heated_at_one_end() -> Bench {
  var hands = Hands {}
  hands.make(:tilt_down)
  hands.wait(6)
  hands.make(:tilt_up)
  hands.wait(16)
  for _ in 0..12 { hands.make(:tool_right) }
  hands.make(:heat_to_tool)
  hands.wait(5)
  hands.bench
}

test "each stretch of wall is drawn in the color of its own temperature" {
  bench = heated_at_one_end()
  piece = bench.glass
  expect piece.rings[0].heat < 700 * degree and piece.rings[24].heat > 1000 * degree

  // With two pixels to the millimetre, a cell fits inside any of these walls.
  camera = Camera.new(640, 128, :level)
  picture = workshop(bench, camera, 640, 128, 0, 0.0)
  for index in 0..24 {
    for side in [-1, 1] {
      spot = camera.spot(
        piece.middle(index),
        side * (piece.rings[index].radius - piece.wall(index) * 5 / 8),
      )
      drawn = picture.style_at(whole(spot.x), whole(spot.y / 2.0), gloom, true).background
      expect drawn == glow(piece.rings[index].heat).color()
    }
  }
}

test "a wall is drawn as thick as it is there, with its emphasis" {
  piece = heated_at_one_end().glass
  camera = Camera.new(640, 128, :level)
  var picture = Picture.new(640, 128, _ => gloom), frame = Frame.new((640, 128))
  cutaway.draw_glass(edit picture, camera, piece, List.filled(ring_count, rgb(200, 200, 200)), 0.0)
  picture.paint(edit frame, false)
  rows = frame.text().lines().map(line => line.char_list())
  for index in 0..20 {
    column = whole(camera.spot(piece.middle(index), 0).x)
    lit = rows.sum(row => match row.get(column) {
      some('█') => 2
      some('▀' | '▄') => 1
      else => 0
    })

    // There are two walls, each a quarter thicker than it is, and two pixels to the millimetre.
    expect (F64(lit) - 4.0 * 1.25 * F64(piece.wall(index)) / F64(mm)).abs() <= 3.0
  }
}

test "every order fits in view, however the pipe is tilted" {
  (columns, rows) = each((80, 12), (80, 16), (200, 20), (90, 50))
  camera = Camera.new(columns, rows, each(Tilt.all))
  for order in Order.all {
    shape = order.design().outline()
    edges = cutaway.edge_of(camera, shape, -1) + cutaway.edge_of(camera, shape, 1)
    expect edges.all(spot => 0.0 <= spot.x < F64(columns) and 0.0 <= spot.y < F64(2 * rows))
  }
}

test "shards end up on the floor" {
  var picture = Picture.new(80, 16, _ => gloom), frame = Frame.new((80, 16))
  draw_shards(edit picture, Camera.new(80, 16, :level), made_by_the_method(:flask).glass, 500)
  picture.paint(edit frame, false)
  expect frame.text().lines().map(line => line.is_blank()) == List.filled(15, true) + [false]
}

test "the flame is drawn below the tool and the air above it, even without shades" {
  (columns, rows) = each((80, 12), (200, 50))
  (move, is_below) = each((Move.torch, true), (Move.air, false))
  var bench = made_by_the_method(:flask)
  for _ in 0..each(0, 10, 30) { bench.apply(:tool_right) }
  before = drawn(bench, columns, rows).text().lines().map(line => line.pad_end(columns).char_list())
  bench.apply(move)
  after = drawn(bench, columns, rows).text().lines().map(line => line.pad_end(columns).char_list())

  camera = Camera.new(columns, rows, :level)
  var changed = 0
  for row in 0..rows {
    for column in 0..columns {
      if before[row][column] == after[row][column] { continue }
      changed += 1
      expect (row >= rows / 2) == is_below and (camera.x_of(column) - bench.tool).abs() <= 24 * mm
    }
  }

  expect changed >= 6
}

test "an order's outline keeps every dot when a piece fills it" {
  order = each(Order.all)
  (camera, has_shades) = (Camera.new(80, 16, :level), each(false, true))
  dots = [Bench.new(), made_by_the_method(order)].map(bench => {
    var picture = workshop(bench, camera, 80, 16, 0, 0.0), frame = Frame.new((80, 16))
    cutaway.draw_order(edit picture, camera, order.design().outline())
    picture.paint(edit frame, has_shades)
    frame.text().char_list().filter(char => char is '⠁'..='⣿')
  })

  expect dots[0] == dots[1] and dots[0].size > 40
}
