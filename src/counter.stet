// The screen on which the customer judges a piece and pays for it, and its keys.
import extra/term_ui as ui
import extra/tui { Frame }
import ./app { App, Sale }
import ./camera { Camera }
import ./cutaway
import ./glass { ring_count }
import ./ink { plain, strong, tinted }
import ./palette
import ./picture { Picture, whole }

table reaction(percent_of_price: Int) -> Str {
  100     => "Flawless. I shall tell everyone."
  85..=99 => "Oh, that's lovely work."
  60..=84 => "Yes, that will do nicely."
  30..=59 => "Well, I can see what you were aiming for."
  1..=29  => "I suppose it would hold a door open."
  else    => "That is not what I ordered. Keep it."
}

pub fn show(edit app: App, sale: Sale, has_shades: Bool) {
  (design, marks) = (app.order.design(), sale.verdict)
  ink.line([tinted("“{reaction(marks.pay * 100 / design.price)}”", ink.grey)])
  ui.canvas((edit frame) => draw_piece(edit frame, app, sale, has_shades))
  ink.line([
    strong("Paid {marks.pay} of {design.price} crowns", ink.gold),
    plain("   Outline {marks.shape}%   Walls {marks.walls}%"),
  ])
  for index, remark in sale.remarks {
    ink.line([strong("{index + 1} ", ink.red), plain(remark.words(design))])
  }

  ink.line(ink.keys([
    ("n", "next order"),
    ("r", "try this one again"),
    ("s", "shelf"),
    ("q", "quit"),
  ]))

  // These come last, since they clear away the piece that's drawn above.
  // Enter does nothing here, so that holding it a moment too long doesn't skip the verdict.
  if ui.is_pressed(:char('n')) { app.begin(app.order.next()) }
  if ui.is_pressed(:char('r')) { app.begin(app.order) }
  if ui.is_pressed(:char('s')) { app.open_shelf() }
}

// A sold piece no longer turns. Stopping it at this share of a turn leaves the streak on its far
// wall a little over halfway from the middle to the lower edge.
const resting_turns = 0.12

// Shows the cooled piece against its order, with each remark's number at the spot that it's about.
fn draw_piece(edit frame: Frame, app: App, sale: Sale, has_shades: Bool) {
  (piece, design) = (app.bench.glass, app.order.design())
  camera = Camera.new(frame.columns, frame.rows, :level)
  var picture = Picture.new(frame.columns, frame.rows, _ => palette.gloom)
  lights = List.filled(ring_count, palette.tint(design))
  cutaway.draw_glass(edit picture, camera, piece, lights, resting_turns)
  cutaway.draw_order(edit picture, camera, design.outline())
  picture.paint(edit frame, has_shades)

  var taken = List<(Int, Int)>()
  for index, remark in sale.remarks {
    section = piece.outline().at(remark.x)
      else design.outline().at(remark.x)
      else panic("a remark is about thin air")

    // Remarks take turns above and below, and one that would cover another steps aside.
    (side, arrow) = if index % 2 == 0 { (-1, "▼") } else { (1, "▲") }
    spot = camera.spot(remark.x, section.drop + side * section.radius)
    row = (whole(spot.y / 2.0) + side).clamp(0, frame.rows - 1)
    var column = whole(spot.x).clamp(0, frame.columns - 2)
    while taken.any(((x, y)) => y == row and (x - column).abs() < 2) { column -= 1 }
    taken.push((column, row))
    frame.put_row(column, row, [strong("{arrow}{index + 1}", ink.red)])
  }
}
