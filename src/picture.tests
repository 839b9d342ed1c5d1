const white = rgb(255, 255, 255)

fn blank() -> Picture { Picture.new(6, 2, _ => rgb(0, 0, 0)) }

fn Picture.painted(self, has_shades: Bool) -> Frame {
  var frame = Frame.new((@width, @height / 2))
  @paint(edit frame, has_shades)
  frame
}

fn Picture.rows(self) -> List<Text> {
  @painted(false).text().lines().map(line => "{line.trim_end()}")
}

test "a line is drawn in half blocks" {
  var picture = blank()
  picture.stroke(Spot { x: 0.5, y: 1.5 }, Spot { x: 3.5, y: 1.5 }, 0.0, white)
  picture.fill_column(5, 0.0, 3.0, white, 1.0)
  expect picture.rows() == ["▄▄▄▄ █", "     ▀"]
}

test "a line between two pixels lights each by half" {
  var picture = blank()
  picture.stroke(Spot { x: 0.5, y: 2.0 }, Spot { x: 5.5, y: 2.0 }, 0.0, white)
  expect picture.painted(true).runs()[0][0].style
    == Style { color: :rgb(0, 0, 0), background: :rgb(124, 124, 124) }
}

test "a dotted line shows through what's lit, which keeps its color" {
  var picture = blank()
  picture.dotted_line(Spot { x: 0.0, y: 0.0 }, Spot { x: 4.0, y: 0.0 })
  picture.fill_column(1, 0.0, 2.0, white, 1.0)
  expect picture.rows()[0] == "⠉⠉⠉⠉"
  expect picture.painted(true).runs()[0][1].style
    == Style { color: dot_shadow.color(), background: white.color() }
  expect picture.painted(false).runs()[0][1].style
    == Style { color: white.color(), background: :black, reverse: true }
}

test "dots beside a wall are lit for a half that it fills, but not for its faint edge" {
  (top, is_lit) = each((1.0, true), (1.4, false))
  var picture = blank()
  picture.dotted_line(Spot { x: 0.0, y: 1.0 }, Spot { x: 4.0, y: 1.0 })
  picture.fill_column(0, top, 4.0, white, 1.0)
  expect (picture.painted(true).runs()[0][0].style.color == dot_shadow.color()) == is_lit
  expect picture.painted(false).runs()[0][0].style.reverse == is_lit
}

test "what falls outside the picture is left out" (x: i8, y: i8) {
  var picture = blank()
  (from, to) = (Spot { x: F64(x), y: F64(y) }, Spot { x: F64(y), y: -F64(x) })
  picture.stroke(from, to, 2.0, white)
  picture.dotted_line(from, to)
  picture.fill_column(x, from.y, to.y, white, 1.0)
  expect picture.style_at(x, y, white, true).color == white.color()
}

test "without shades, a dim glow is left out and what's lit keeps its color" {
  var picture = Picture.new(2, 1, _ => rgb(70, 20, 10))
  picture.fill_column(0, 1.0, 2.0, rgb(200, 40, 40), 1.0)
  expect picture.rows() == ["▄"]
  expect picture.painted(false).runs()[0][0].style
    == Style { color: :rgb(200, 40, 40), background: :black }
}
