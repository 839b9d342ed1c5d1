import extra/tui { Frame }
import ./hands { made_by_the_method }
import ./orders { Order }

fn drawn(bench: Bench, columns: Size, rows: Size) -> Frame {
  var frame = Frame.new((columns, rows))
  camera = Camera.new(columns, rows, bench.tilt)
  workshop(bench, camera, columns, rows, 0, 0.0).paint(edit frame, false)
  frame
}

test "a piece is drawn in cutaway, with a wall above and below a hollow" {
  rows = drawn(made_by_the_method(:float), 80, 16).text().lines().map(line => line.char_list())
  through_the_middle = rows.map(row => if row.get(22) is none | some(' ') { " " } else { "#" })
  expect through_the_middle.join("").words().count() == 2
}

test "glass that can be worked glows warm, and rigid glass doesn't" (heat: Heat) {
  light = glow(heat)
  if heat >= 710 * degree { expect light.red >= 200.0 }
  if heat <= 690 * degree { expect light.red <= 165.0 and light.blue >= 150.0 }
}

test "every order fits in view, however the pipe is tilted" {
  (columns, rows) = each((80, 12), (80, 16), (200, 20), (90, 50))
  camera = Camera.new(columns, rows, each(Tilt.all))
  for order in Order.all {
    shape = order.design().outline()
    edges = edge_of(camera, shape, -1) + edge_of(camera, shape, 1)
    expect edges.all(spot => 0.0 <= spot.x < F64(columns) and 0.0 <= spot.y < F64(2 * rows))
  }
}

test "shards end up on the floor" {
  var picture = Picture.new(80, 16, _ => gloom), frame = Frame.new((80, 16))
  draw_shards(edit picture, Camera.new(80, 16, :level), made_by_the_method(:flask).glass, 500)
  picture.paint(edit frame, false)
  expect frame.text().lines().map(line => line.is_blank()) == List.filled(15, true) + [false]
}
