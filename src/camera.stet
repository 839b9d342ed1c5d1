// Where each part of the workshop falls on the screen. The camera follows the pipe, so when the
// piece slides into the furnace, it's the furnace that moves across the screen.
import ./outline { mm }
import ./picture { Spot, whole }
import ./ring { Tilt }

// The part of the workshop that's always in view, and how much of its width is pipe.
const view_width = 320 * mm
const view_height = 128 * mm
const pipe_in_view = 32 * mm

// `origin` is the end of the pipe. `scale` is in pixels to the micrometre.
pub data Camera { origin: Spot, scale: F64, slant: F64 = 0.0 }

pub fn Camera.new(columns: Size, rows: Size, tilt: Tilt) -> Camera {
  (width, height) = (F64(columns), 2.0 * F64(rows))
  scale = min(width / F64(view_width), height / F64(view_height))
  slant = match tilt {
    :up => -0.1
    :level => 0.0
    :down => 0.1
  }

  x = (width - F64(view_width) * scale) / 2.0 + F64(pipe_in_view) * scale

  // The pipe pivots about the middle of a piece, which keeps the piece in view.
  Camera { origin: Spot { x, y: height / 2.0 - slant * F64(90 * mm) * scale }, scale, slant }
}

// The place that's `x` along the pipe's line, and `y` below it.
pub fn Camera.spot(self, x: Int, y: Int) -> Spot {
  Spot { x: @origin.x + @pixels(x), y: @origin.y + @pixels(y) + @pixels(x) * @slant }
}

pub fn Camera.pixels(self, length: Int) -> F64 { F64(length) * @scale }

// The distance from the pipe that a column of the screen shows.
pub fn Camera.x_of(self, column: Int) -> Int { whole((F64(column) + 0.5 - @origin.x) / @scale) }

// The stretch of a piece that a column of the screen shows, from `from` up to `to`.
pub data Strip { column: Int, from: Size, to: Size }

// Divides a piece among the columns, so that all of it is in one strip or another. The last strips
// of a long piece may be off the screen.
pub fn Camera.strips(self, length: Size) -> List<Strip> {
  var strips = List<Strip>(), column = whole(@origin.x), from = 0
  while from < length {
    to = min(whole((F64(column + 1) - @origin.x) / @scale + 0.5), length)
    if to > from { strips.push(Strip { column, from, to }) }
    (column, from) = (column + 1, to)
  }

  strips
}

pub fn Strip.middle(self) -> Size { (@from + @to) / 2 }
