// The screen that shows the shelf, and its keys.
import extra/term_ui as ui
import extra/tui { Frame }
import ./app { App }
import ./ink { plain, strong, tinted }
import ./outline { Outline, Section, mm }
import ./palette
import ./picture { Light, Picture, Spot, rgb, whole }
import ./shelf { Piece }

// Each piece has a niche of this size, and one that's larger is drawn smaller.
const niche_width = 96 * mm
const niche_height = 200 * mm
const min_niche_rows = 20

const wood = rgb(135, 88, 50)

pub fn show(edit app: App, selected: Size, has_shades: Bool) {
  count = app.shelf.pieces.size
  ui.canvas((edit frame) => draw_shelves(edit frame, app.shelf.pieces, selected, has_shades))
  if app.shelf.pieces.get(selected) is some(piece) {
    design = piece.order.design()
    ink.line([
      strong(design.title, palette.tint(design)),
      plain(" for {design.customer}"),
      tinted("   {selected + 1} of {count}", ink.grey),
    ])
    ink.line([
      plain(
        "Paid {piece.pay} of {design.price} crowns   Outline {piece.shape}%   Walls {piece.walls}%"
      ),
    ])
  } else {
    ink.line([
      plain("There's nothing here yet. Each piece that you crack off will join the shelf."),
    ])
  }

  ink.line(ink.keys([
    ("←→", "look along"),
    ("Home End", "first, last"),
    ("s", "back"),
    ("q", "quit"),
  ]))

  last = app.shelf.last_position()
  if ui.is_pressed(:left) { app.aside = :shelf(max(selected - 1, 0)) }
  if ui.is_pressed(:right) { app.aside = :shelf(min(selected + 1, last)) }
  if ui.is_pressed(:home) { app.aside = :shelf(0) }
  if ui.is_pressed(:end) { app.aside = :shelf(last) }
  if ui.is_pressed(:char('s')) or ui.is_pressed(:escape) { app.aside = none }
}

// Draws a screenful of the pieces around the selected one. A niche's last row is the plank.
fn draw_shelves(edit frame: Frame, pieces: [Piece], selected: Size, has_shades: Bool) {
  planks = max(frame.rows / min_niche_rows, 1)
  niche_rows = frame.rows / planks
  scale = F64(2 * (niche_rows - 2)) / F64(niche_height)
  niche_columns = whole(F64(niche_width) * scale) + 1
  across = frame.columns / niche_columns
  room = across * planks
  first = (selected - room / 2).clamp(0, max(pieces.size - room, 0))
  shown = pieces[first..].first_items(room)
  margin = frame.columns % niche_columns / 2 + niche_columns / 2

  var picture = Picture.new(frame.columns, frame.rows, spot => {
    if (whole(spot.y / 2.0) + 1) % niche_rows == 0 { wood } else { palette.gloom }
  })

  var labels = List<(Int, Int, Text)>()
  for index, piece in shown {
    (column, row) = (margin + index % across * niche_columns, (index / across + 1) * niche_rows - 1)
    draw_standing(edit picture, piece, Spot { x: F64(column), y: F64(2 * row) }, scale)
    labels.push(
      (column, row, if first + index == selected { "▸ {piece.pay} ◂" } else { " {piece.pay} " })
    )
  }

  picture.paint(edit frame, has_shades)
  for (column, row, label) in labels {
    frame.put(
      column - label.char_count() / 2,
      row,
      label,
      picture.style_at(column, row, rgb(255, 240, 200), has_shades),
    )
  }
}

// Stands a piece on its tip at `foot`, with the end that was on the pipe at the top.
fn draw_standing(edit picture: Picture, piece: Piece, foot: Spot, full_scale: F64) {
  (shape, light) = (piece.outline, palette.tint(piece.order.design()))
  breadth = 2 * shape.widest() + shape.lowest()
  scale = full_scale
    / max(1.0, max(F64(shape.length()) / F64(niche_height), F64(breadth) / F64(niche_width)))
  top = Spot {
    x: foot.x - F64(shape.lowest()) * scale / 2.0,
    y: foot.y - F64(shape.length()) * scale,
  }

  draw_body(edit picture, shape, top, scale, palette.gloom.mix(light, 0.35))

  // The gleam runs halfway out to the left edge. It comes first, so that the edges cover it.
  gleam = light.mix(rgb(255, 255, 255), 0.6)
  draw_line_down(edit picture, shape, top, scale, side: -0.5, light: gleam, opacity: 0.3)
  for side in [-1.0, 1.0] {
    draw_line_down(edit picture, shape, top, scale, side, light, 1.0)
  }
}

// A stroke fades out over a pixel past its radius, so one with a radius below 0 is finer than that,
// and never quite solid. The body's strokes reach 0.6 of a pixel, which keeps them from blurring
// past the edges, and a line reaches 0.9, which keeps a slim neck from running together.
const body_stroke_radius = -0.4
const line_stroke_radius = -0.1

// Fills a standing piece with a stroke across each slice.
fn draw_body(edit picture: Picture, shape: Outline, top: Spot, scale: F64, light: Light) {
  for x in 0..shape.length() by 2 * mm {
    section = shape.at(x) else continue
    (middle, y) = (top.x + F64(section.drop) * scale, top.y + F64(x) * scale)
    radius = drawn_radius(section, scale)
    (left, right) = (Spot { x: middle - radius, y }, Spot { x: middle + radius, y })
    picture.stroke(left, right, body_stroke_radius, light)
  }
}

// Draws a line down a standing piece. `side` runs from -1 at its left edge to 1 at its right.
fn draw_line_down(
  edit picture: Picture,
  shape: Outline,
  top: Spot,
  scale: F64,
  side: F64,
  light: Light,
  opacity: F64,
) {
  // The line is raised by half a pixel, so that its end rests on the plank and not in it.
  line = shape.points.map(point => Spot {
    x: top.x + F64(point.section.drop) * scale + side * drawn_radius(point.section, scale),
    y: top.y + F64(point.x) * scale - 0.5,
  })

  for index in 1..line.size {
    picture.stroke(line[index - 1], line[index], line_stroke_radius, light, opacity)
  }
}

// A stroke spreads to both sides, so it's centered half a pixel inside the outline.
fn drawn_radius(section: Section, scale: F64) -> F64 { max(F64(section.radius) * scale - 0.5, 0.0) }
