// Draws a piece cut open, and its order's outline over it, for the bench and for the verdict.
import math { tau }
import ./camera { Camera }
import ./glass { Glass }
import ./outline { Outline }
import ./palette { gloom }
import ./picture { Light, Picture, Spot, whole }

// Walls are drawn this many times as thick as they are, or a thin one would be lost in a pixel.
const wall_emphasis = 1.25

// No wall is drawn thinner than this many pixels. Wherever it falls, it then covers enough of one
// pixel to show on a terminal that has no shades.
const hairline = 1.4

// A stretch of one column, in pixels.
data Span { top: F64, bottom: F64 }

// Draws the piece cut open, with each ring in its own light. Each column is filled inward from the
// outline, so no wall can spill out of it, however thick it is. `turns` is how many times the pipe
// has turned, which places a streak on the far wall.
pub fn draw_glass(
  edit picture: Picture,
  camera: Camera,
  piece: Glass,
  lights: [Light],
  turns: F64,
) {
  (shape, strips) = (piece.outline(), camera.strips(piece.length()))
  spans = strips.map(strip => span_of(camera, shape, strip.from, strip.to))
  mouth = span_of(camera, shape, 0, 1)
  for at, strip in strips {
    index = piece.ring_at(strip.middle()) else panic("a strip is past the tip")
    (column, span, light) = (strip.column, spans[at], lights[index])
    wall = max(camera.pixels(piece.wall(index)) * wall_emphasis, hairline)
    hollow = hollow_in(spans, mouth, at, wall) else {
      picture.fill_column(column, span.top, span.bottom, light, 1.0)
      continue
    }

    picture.fill_column(column, span.top, span.bottom, gloom.mix(light, 0.22), 0.9)

    // A streak on the far wall goes round with the pipe.
    swing = (span.bottom - span.top) * 0.8 * (tau * (turns % 0.5)).cos()
    streak = (span.top + span.bottom + swing) / 2.0
    (from, to) = (max(streak - 0.6, span.top), min(streak + 0.6, span.bottom))
    picture.fill_column(column, from, to, gloom.mix(light, 0.36), 1.0)

    picture.fill_column(column, span.top, hollow.top, light, 1.0)
    picture.fill_column(column, hollow.bottom, span.bottom, light, 1.0)
  }
}

// The highest and the lowest that the outline reaches, from `from` up to `to`. Glass that's finer
// than a hairline is widened to one.
fn span_of(camera: Camera, shape: Outline, from: Size, to: Size) -> Span {
  corners = shape.points.map(point => point.x).filter(x => from < x < to)
  var span = Span { top: F64.infinity(), bottom: -F64.infinity() }
  for x in corners + [from, to - 1] {
    section = shape.at(x) else panic("a strip is past the tip")
    (y, radius) = (camera.spot(x, section.drop).y, camera.pixels(section.radius))
    span = Span { top: min(span.top, y - radius), bottom: max(span.bottom, y + radius) }
  }

  lack = max(hairline - (span.bottom - span.top), 0.0)
  Span { top: span.top - lack / 2.0, bottom: span.bottom + lack / 2.0 }
}

// The part of `spans[at]` that's more than `wall` from the outline, or none if the glass is solid
// there. The tip is closed, and the other end opens into the pipe at `mouth`.
fn hollow_in(spans: [Span], mouth: Span, at: Size, wall: F64) -> Span? {
  var hollow = spans[at]
  for near in at - whole(wall)..=at + whole(wall) {
    span = if near < 0 { mouth } else { try spans.get(near) }
    depth = (wall * wall - F64(near - at).powi(2)).sqrt()
    hollow = Span {
      top: max(hollow.top, span.top + depth),
      bottom: min(hollow.bottom, span.bottom - depth),
    }
  }

  if hollow.top < hollow.bottom { hollow } else { none }
}

// The corners of an outline on the screen, along its top if `side` is -1, or its bottom if it's 1.
pub fn edge_of(camera: Camera, shape: Outline, side: Int) -> List<Spot> {
  shape.points.map(point => camera.spot(point.x, point.section.drop + side * point.section.radius))
}

// Draws the faint outline of an order.
pub fn draw_order(edit picture: Picture, camera: Camera, shape: Outline) {
  for side in [-1, 1] {
    edge = edge_of(camera, shape, side)
    for index in 1..edge.size { picture.dotted_line(edge[index - 1], edge[index]) }
  }
}
