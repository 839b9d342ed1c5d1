// The picture of the workshop. The camera follows the pipe, so when the piece slides into the
// furnace, it's the furnace that moves across the screen.
import math { tau }
import ./bench { Bench }
import ./glass { Glass, pipe_radius, ring_count }
import ./orders { Design }
import ./outline { Outline, Section, mm }
import ./picture { Light, Picture, Spot, rgb, whole }
import ./ring { Heat, Jet, Tilt, degree }

// The part of the workshop that's always in view, and how much of its width is pipe.
const view_width = 320 * mm
const view_height = 128 * mm
const pipe_in_view = 32 * mm

// Half the height of the furnace's opening.
const furnace_opening = 54 * mm

// Walls are drawn this many times as thick as they are, or a thin one would be lost in a pixel.
const wall_emphasis = 1.25

// No wall is drawn thinner than this many pixels. Wherever it falls, it then covers enough of one
// pixel to show on a terminal that has no shades.
const hairline = 1.4

pub const gloom = rgb(20, 18, 20)
const steel = rgb(175, 180, 190)

// `origin` is the end of the pipe. `scale` is in pixels to the micrometre.
pub data Camera { origin: Spot, scale: F64, slant: F64 = 0.0 }

pub fn Camera.new(columns: Size, rows: Size, tilt: Tilt) -> Camera {
  (width, height) = (F64(columns), 2.0 * F64(rows))
  scale = min(width / F64(view_width), height / F64(view_height))
  slant = match tilt {
    :up => -0.1
    :level => 0.0
    :down => 0.1
  }

  x = (width - F64(view_width) * scale) / 2.0 + F64(pipe_in_view) * scale

  // The pipe pivots about the middle of a piece, which keeps the piece in view.
  Camera { origin: Spot { x, y: height / 2.0 - slant * F64(90 * mm) * scale }, scale, slant }
}

// The place that's `x` along the pipe's line, and `y` below it.
pub fn Camera.spot(self, x: Int, y: Int) -> Spot {
  Spot { x: @origin.x + @pixels(x), y: @origin.y + @pixels(y) + @pixels(x) * @slant }
}

pub fn Camera.pixels(self, length: Int) -> F64 { F64(length) * @scale }

// The distance from the pipe that a column of the screen shows.
pub fn Camera.x_of(self, column: Int) -> Int { whole((F64(column) + 0.5 - @origin.x) / @scale) }

// The stretch of a piece that a column of the screen shows, from `from` up to `to`.
pub data Strip { column: Int, from: Size, to: Size }

// Divides a piece among the columns, so that all of it is in one strip or another. The last strips
// of a long piece may be off the screen.
pub fn Camera.strips(self, length: Size) -> List<Strip> {
  var strips = List<Strip>(), column = whole(@origin.x), from = 0
  while from < length {
    to = min(whole((F64(column + 1) - @origin.x) / @scale + 0.5), length)
    if to > from { strips.push(Strip { column, from, to }) }
    (column, from) = (column + 1, to)
  }

  strips
}

pub fn Strip.middle(self) -> Size { (@from + @to) / 2 }

// Rigid glass is grey or blue, and soft glass glows from red up to white.
const glows = [
  (400, rgb(140, 175, 205)),
  (690, rgb(165, 140, 150)),
  (710, rgb(200, 45, 40)),
  (850, rgb(245, 105, 25)),
  (1020, rgb(255, 190, 55)),
  (1200, rgb(255, 250, 215)),
]

pub fn glow(heat: Heat) -> Light {
  var light = glows[0].1
  for index in 1..glows.size {
    (from, to) = (glows[index - 1].0 * degree, glows[index].0 * degree)
    light = light.mix(glows[index].1, F64(heat - from) / F64(to - from))
  }

  light
}

pub fn tint(design: Design) -> Light { rgb(design.tint.0, design.tint.1, design.tint.2) }

// `clock` counts ticks, and `turns` is how many times the pipe has turned.
pub fn workshop(
  bench: Bench,
  camera: Camera,
  columns: Size,
  rows: Size,
  clock: Int,
  turns: F64,
) -> Picture {
  var picture = Picture.new(columns, rows, spot => {
    x = (spot.x - camera.origin.x) / camera.scale - F64(bench.furnace_mouth)
    y = (spot.y - F64(rows)) / camera.scale
    backdrop(x / F64(mm), y / F64(mm), clock)
  })

  draw_pipe(edit picture, camera, turns, bench.forces().is_blowing)
  if bench.loss is none {
    lights = bench.glass.rings.map(each => glow(each.heat))
    draw_halo(edit picture, camera, bench.glass)
    if bench.jet is some(jet) { draw_jet(edit picture, camera, bench, jet, clock) }
    draw_glass(edit picture, camera, bench.glass, lights, turns)
  }

  picture
}

// `x` and `y` are in millimetres from the middle of the furnace's mouth.
fn backdrop(x: F64, y: F64, clock: Int) -> Light {
  opening = F64(furnace_opening / mm)
  if x < 0.0 {
    return gloom.mix(rgb(70, 32, 18), (1.0 + x / 60.0) * (1.0 - y.abs() / 90.0).clamp(0.0, 1.0))
  }

  if y.abs() > opening { return brick(x, y) }

  time = F64(clock / 2)
  flame_height = 15.0 + 6.0 * (x / 7.0 + time * 0.9).sin() + 5.0 * (x / 3.1 - time * 1.3).sin()
  flame = 1.0 - (opening - y) / flame_height
  rgb(68, 20, 10).mix(rgb(235, 95, 15), flame * 1.5).mix(rgb(255, 215, 90), flame * 2.0 - 1.0)
}

fn brick(x: F64, y: F64) -> Light {
  course = whole(y.abs() / 9.0)
  shade = (whole(x / 22.0 + F64(course) / 2.0) * 2 + course) % 3
  rgb(125, 62, 42).mix(rgb(165, 95, 62), F64(shade) / 2.0)
}

fn draw_pipe(edit picture: Picture, camera: Camera, turns: F64, is_blowing: Bool) {
  radius = camera.pixels(pipe_radius) * 0.8
  for column in 0..whole(camera.origin.x + 0.5) {
    x = camera.x_of(column)
    y = camera.spot(x, 0).y

    // The stripes run like a barber's pole, to show how fast the pipe is turning.
    stripe = (tau * (F64(x) / F64(28 * mm) - turns)).sin()
    picture.fill_column(
      column,
      y - radius,
      y + radius,
      rgb(108, 112, 124).mix(steel, stripe + 0.6),
      1.0,
    )
    if is_blowing {
      picture.fill_column(column, y - radius / 2.0, y + radius / 2.0, rgb(190, 235, 255), 1.0)
    }
  }
}

fn draw_halo(edit picture: Picture, camera: Camera, piece: Glass) {
  shape = piece.outline()
  for index, each in piece.rings {
    if not each.is_soft() { continue }
    point = shape.points[index + 1]
    middle = camera.spot(point.x, point.section.drop)
    opacity = F64(ring.softness(each.heat)) * F64(each.length) / 1.5e8
    picture.stroke(
      middle,
      middle,
      camera.pixels(each.radius),
      rgb(200, 80, 20),
      opacity,
      camera.pixels(16 * mm),
    )
  }
}

// The flame licks up from below the glass, and the air comes down on it from above. Each fans out
// from a nozzle behind the tool's jaw, in streams that flicker.
fn draw_jet(edit picture: Picture, camera: Camera, bench: Bench, jet: Jet, clock: Int) {
  (side, thickness, at_nozzle, at_glass) = match jet {
    :torch => (1, 3 * mm, rgb(80, 140, 255), rgb(255, 190, 60))
    :air => (-1, 0, rgb(235, 250, 255), rgb(110, 200, 240))
  }

  shape = bench.glass.outline()
  under_tool = shape.at(bench.tool) else Section { radius: pipe_radius }
  nozzle = camera.spot(bench.tool, under_tool.drop + side * (under_tool.radius + 28 * mm))
  for stream in -2..=2 {
    x = bench.tool + stream * 7 * mm
    section = shape.at(x) else under_tool
    shortfall = (clock / 2 + stream * 2).floor_mod(3) * 3 * mm
    end = camera.spot(x, section.drop + side * (section.radius + shortfall))
    middle = Spot { x: (nozzle.x + end.x) / 2.0, y: (nozzle.y + end.y) / 2.0 }
    picture.stroke(middle, end, camera.pixels(thickness), at_glass, 0.85)
    picture.stroke(nozzle, middle, camera.pixels(thickness) / 2.0, at_nozzle, 0.85)
  }
}

// A stretch of one column, in pixels.
data Span { top: F64, bottom: F64 }

// Draws the piece cut open, with each ring in its own light. Each column is filled inward from the
// outline, so no wall can spill out of it, however thick it is.
pub fn draw_glass(
  edit picture: Picture,
  camera: Camera,
  piece: Glass,
  lights: [Light],
  turns: F64,
) {
  (shape, strips) = (piece.outline(), camera.strips(piece.length()))
  spans = strips.map(strip => span_of(camera, shape, strip.from, strip.to))
  mouth = span_of(camera, shape, 0, 1)
  for at, strip in strips {
    index = piece.ring_at(strip.middle()) else panic("a strip is past the tip")
    (column, span, light) = (strip.column, spans[at], lights[index])
    wall = max(camera.pixels(piece.wall(index)) * wall_emphasis, hairline)
    hollow = hollow_in(spans, mouth, at, wall) else {
      picture.fill_column(column, span.top, span.bottom, light, 1.0)
      continue
    }

    picture.fill_column(column, span.top, span.bottom, gloom.mix(light, 0.22), 0.9)

    // A streak on the far wall goes round with the pipe.
    swing = (span.bottom - span.top) * 0.8 * (tau * (turns % 0.5)).cos()
    streak = (span.top + span.bottom + swing) / 2.0
    (from, to) = (max(streak - 0.6, span.top), min(streak + 0.6, span.bottom))
    picture.fill_column(column, from, to, gloom.mix(light, 0.36), 1.0)

    picture.fill_column(column, span.top, hollow.top, light, 1.0)
    picture.fill_column(column, hollow.bottom, span.bottom, light, 1.0)
  }
}

// The highest and the lowest that the outline reaches, from `from` up to `to`. Glass that's finer
// than a hairline is widened to one.
fn span_of(camera: Camera, shape: Outline, from: Size, to: Size) -> Span {
  corners = shape.points.map(point => point.x).filter(x => from < x < to)
  var span = Span { top: F64.infinity(), bottom: -F64.infinity() }
  for x in corners + [from, to - 1] {
    section = shape.at(x) else panic("a strip is past the tip")
    (y, radius) = (camera.spot(x, section.drop).y, camera.pixels(section.radius))
    span = Span { top: min(span.top, y - radius), bottom: max(span.bottom, y + radius) }
  }

  lack = max(hairline - (span.bottom - span.top), 0.0)
  Span { top: span.top - lack / 2.0, bottom: span.bottom + lack / 2.0 }
}

// The part of `spans[at]` that's more than `wall` from the outline, or none if the glass is solid
// there. The tip is closed, and the other end opens into the pipe at `mouth`.
fn hollow_in(spans: [Span], mouth: Span, at: Size, wall: F64) -> Span? {
  var hollow = spans[at]
  for near in at - whole(wall)..=at + whole(wall) {
    span = if near < 0 { mouth } else { try spans.get(near) }
    depth = (wall * wall - F64(near - at).powi(2)).sqrt()
    hollow = Span {
      top: max(hollow.top, span.top + depth),
      bottom: min(hollow.bottom, span.bottom - depth),
    }
  }

  if hollow.top < hollow.bottom { hollow } else { none }
}

fn edge_of(camera: Camera, shape: Outline, side: Int) -> List<Spot> {
  shape.points.map(point => camera.spot(point.x, point.section.drop + side * point.section.radius))
}

// Draws the faint outline of an order.
pub fn draw_order(edit picture: Picture, camera: Camera, shape: Outline) {
  for side in [-1, 1] {
    edge = edge_of(camera, shape, side)
    for index in 1..edge.size { picture.dotted_line(edge[index - 1], edge[index]) }
  }
}

// Draws a broken piece `age` ticks after it broke. Its shards fly apart and land on the floor.
pub fn draw_shards(edit picture: Picture, camera: Camera, piece: Glass, age: Int) {
  floor = F64(picture.height) - 0.8
  for side in [-1, 1] {
    edge = edge_of(camera, piece.outline(), side)
    for index in 0..ring_count by 2 {
      scatter = F64((index * 37 + side * 11 + 50) % 23) / 11.0 - 1.0
      time = F64(min(age, 60))
      across = camera.pixels(3 * mm) * scatter * min(time, 12.0)
      down = camera.pixels(2 * mm) * (F64(side) * time + time * time * (0.25 + scatter / 15.0))
      ends = [edge[index], edge[index + 1]].map(end => Spot {
        x: end.x + across,
        y: min(end.y + down, floor),
      })

      picture.stroke(
        ends[0],
        ends[1],
        0.0,
        glow(piece.rings[index].heat).mix(glows[0].1, time / 60.0),
      )
    }
  }
}
