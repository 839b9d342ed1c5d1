// A picture with two square pixels to each cell of the terminal, and finer dotted lines over them.
import extra/tui { Color, Frame, Style }

// Each channel runs from 0 to 255.
pub data Light { red: F64, green: F64, blue: F64 }

pub fn rgb(red: Int, green: Int, blue: Int) -> Light {
  Light { red: F64(red), green: F64(green), blue: F64(blue) }
}

// `share` is how much of `other` there is in the mix, from 0 to 1.
pub fn Light.mix(self, other: Light, share: F64) -> Light {
  part = share.clamp(0.0, 1.0)
  Light {
    red: @red + (other.red - @red) * part,
    green: @green + (other.green - @green) * part,
    blue: @blue + (other.blue - @blue) * part,
  }
}

pub fn Light.color(self) -> Color { :rgb(channel(@red), channel(@green), channel(@blue)) }

// Coarse steps let neighboring cells share a color, so that less is sent to the terminal.
fn channel(level: F64) -> u8 { u8(level.to_int_clamped(0, 255) / 4 * 4) }

fn Light.brightness(self) -> F64 { max(@red, max(@green, @blue)) }

// Whether this is a thing, and not the gloom behind it.
fn Light.is_lit(self) -> Bool { @brightness() > 120.0 }

// A place in the picture, in pixels from its top left corner.
pub data Spot { x: F64, y: F64 }

pub type Picture {
  pub readonly width: Size,
  pub readonly height: Size,
  pixels: List<Light>,
  // The Braille dots of each cell.
  dots: List<u8>,
}

// Returns a picture that fills this many cells. `background` is given each pixel's middle.
pub fn Picture.new(columns: Size, rows: Size, background: fn(Spot) -> Light) -> Picture {
  Picture {
    width: columns,
    height: 2 * rows,
    pixels: List.filled_by(
      2 * rows * columns,
      at => background(middle_of(at % columns, at / columns)),
    ),
    dots: List.filled(rows * columns, u8(0)),
  }
}

fn middle_of(column: Int, row: Int) -> Spot { Spot { x: F64(column) + 0.5, y: F64(row) + 0.5 } }

// Draws a line with round ends. It's solid for `radius` on each side, and fades out over `blur`.
pub fn Picture.stroke(
  edit self,
  from: Spot,
  to: Spot,
  radius: F64,
  light: Light,
  opacity: F64 = 1.0,
  blur: F64 = 1.0,
) {
  reach = radius + blur
  (left, right) = pixels_near(from.x, to.x, reach, @width)
  (top, bottom) = pixels_near(from.y, to.y, reach, @height)
  for row in top..bottom {
    for column in left..right {
      cover = (reach - distance_to_line(middle_of(column, row), from, to)) / blur
      edit pixel = @pixels[row * @width + column]
      pixel = pixel.mix(light, min(cover, 1.0) * opacity)
    }
  }
}

fn pixels_near(a: F64, b: F64, reach: F64, size: Size) -> (Int, Int) {
  ((min(a, b) - reach).to_int_clamped(0, size), (max(a, b) + reach + 1.0).to_int_clamped(0, size))
}

fn distance_to_line(spot: Spot, from: Spot, to: Spot) -> F64 {
  (across, down) = (to.x - from.x, to.y - from.y)
  squared = across * across + down * down
  reached = (spot.x - from.x) * across + (spot.y - from.y) * down
  along = if squared > 0.0 { (reached / squared).clamp(0.0, 1.0) } else { 0.0 }
  ((spot.x - from.x - along * across).powi(2) + (spot.y - from.y - along * down).powi(2)).sqrt()
}

// Paints one column of pixels between two heights.
pub fn Picture.fill_column(
  edit self,
  column: Int,
  top: F64,
  bottom: F64,
  light: Light,
  opacity: F64,
) {
  if not 0 <= column < @width { return }
  (first, end) = pixels_near(top, bottom, 0.0, @height)
  for row in first..end {
    cover = min(bottom, F64(row + 1)) - max(top, F64(row))
    edit pixel = @pixels[row * @width + column]
    pixel = pixel.mix(light, cover * opacity)
  }
}

// The bit for each dot of a Braille character, by row and then column.
const braille_bits: [[u8; 2]; 4] = [[0x01, 0x08], [0x02, 0x10], [0x04, 0x20], [0x40, 0x80]]

// Draws a fine line, which shows through whatever else is drawn.
pub fn Picture.dotted_line(edit self, from: Spot, to: Spot) {
  steps = (2.0 * max((to.x - from.x).abs(), (to.y - from.y).abs())).to_int_clamped(0, 10_000) + 1
  for step in 0..steps {
    along = F64(step) / F64(steps)
    (x, y) = (from.x + (to.x - from.x) * along, from.y + (to.y - from.y) * along)
    if 0.0 <= x < F64(@width) and 0.0 <= y < F64(@height) {
      (column, row) = (whole(2.0 * x), whole(2.0 * y))
      @dots[row / 4 * @width + column / 2] |= braille_bits[row % 4][column % 2]
    }
  }
}

// The pixel or cell that a coordinate falls in.
pub fn whole(coordinate: F64) -> Int { coordinate.floor().to_int() else panic("it's off the map") }

// A style for text that's written over this cell of the picture.
pub fn Picture.style_at(self, column: Int, row: Int, color: Light, has_shades: Bool) -> Style {
  if not (0 <= column < @width and 0 <= 2 * row < @height) { return Style { color: color.color() } }
  (upper, lower) = @cell(column, row)
  behind = upper.mix(lower, 0.5)
  Style {
    color: color.color(),
    background: if has_shades or behind.is_lit() { behind.color() } else { :black },
  }
}

fn Picture.cell(self, column: Int, row: Int) -> (Light, Light) {
  (@pixels[2 * row * @width + column], @pixels[(2 * row + 1) * @width + column])
}

const dot_light = rgb(130, 190, 205)
const dot_shadow = rgb(0, 20, 60)

// Dots are pale in the gloom, and dark on anything that's lit. Those are in reverse video, so that
// a wall still shows behind them on a terminal with no color.
fn Picture.dot_style(self, column: Int, row: Int, has_shades: Bool) -> Style {
  (upper, lower) = @cell(column, row)
  if (not upper.is_lit() and not lower.is_lit()) or @has_only_a_fringe(column, row) {
    return @style_at(column, row, dot_light, has_shades)
  }

  behind = if not lower.is_lit() {
    upper
  } else if not upper.is_lit() {
    lower
  } else {
    upper.mix(lower, 0.5)
  }

  if has_shades {
    return Style { color: dot_shadow.color(), background: behind.color() }
  }

  Style { color: behind.color(), background: :black, reverse: true }
}

// Whether all that's lit in a cell is the faint edge of something brighter in the next. There's
// just one color behind dots, so lighting the cell for that would draw it most of a row too far.
fn Picture.has_only_a_fringe(self, column: Int, row: Int) -> Bool {
  (upper, lower) = @cell(column, row)
  if upper.is_lit() == lower.is_lit() { return false }
  (lit, next) = if upper.is_lit() { (upper, 2 * row - 1) } else { (lower, 2 * row + 2) }
  0 <= next < @height and @pixels[next * @width + column].brightness() > lit.brightness() + 1.0
}

// Puts the picture at the top left of the frame. A terminal with 16 colors or none has no shades,
// and would show a dim glow as a glare, so there only what's lit is drawn.
pub fn Picture.paint(self, edit frame: Frame, has_shades: Bool) {
  for row in 0..@height / 2 {
    for column in 0..@width {
      (upper, lower) = @cell(column, row)
      dots = @dots[row * @width + column]
      if dots != 0 {
        braille = Char.of(0x2800 + u32(dots)) else panic("Braille is in Unicode")
        frame.put(column, row, "{braille}", @dot_style(column, row, has_shades))
      } else if not has_shades {
        style = Style {
          color: if upper.is_lit() { upper.color() } else { lower.color() },
          background: :black,
        }

        frame.put(column, row, block(upper.is_lit(), lower.is_lit()), style)
      } else if upper.color() == lower.color() {
        frame.put(column, row, " ", Style { background: lower.color() })
      } else {
        frame.put(column, row, "▀", Style { color: upper.color(), background: lower.color() })
      }
    }
  }
}

table block(upper: Bool, lower: Bool) -> Str {
  true  | true  => "█"
  true  | false => "▀"
  false | true  => "▄"
  false | false => " "
}
