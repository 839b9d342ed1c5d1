// The screen on which the glass is worked, and its keys.
import uuid
import extra/term_ui as ui
import extra/tui { Frame, Key }
import ./app { App }
import ./banners
import ./bench { Bench, Move }
import ./camera { Camera }
import ./cutaway
import ./gauge
import ./ink { plain, tinted }
import ./outline { Section, mm }
import ./picture { Picture, rgb, whole }
import ./readouts
import ./ring
import ./scene

pub const moves: List<(Key, Move)> = [
  (:char('f'), :heat_to_tool),
  (:char('F'), :heat_whole),
  (:char('t'), :torch),
  (:char('c'), :air),
  (:char(' '), :puff),
  (:char('p'), :pinch),
  (:left, :tool_left),
  (:right, :tool_right),
  (:up, :tilt_up),
  (:down, :tilt_down),
  (:char('a'), :spin_slower),
  (:char('d'), :spin_faster),
]

// Time passes only while this screen is shown, with no question over it, and the terminal is
// keeping up with it, so a warning can't run out unseen.
pub fn show(edit app: App, has_shades: Bool, is_behind: Bool) {
  if ui.every("tick", 1s / ring.ticks_per_second) and not is_behind and not app.is_asked_to_quit {
    app.beat()
  }

  for (key, move) in moves {
    if ui.is_pressed(key) { app.apply(move) }
  }

  if ui.is_pressed(:char('h')) { app.toggle_hurry() }
  if ui.is_pressed(:enter) { app.crack_off("{uuid.v4(Random.bytes(16))}") }
  if not app.is_working() and ui.is_pressed(:char('n')) { app.begin(app.order.next()) }
  if not app.is_working() and ui.is_pressed(:char('s')) { app.open_shelf() }
  if ui.is_pressed(:char('?')) { app.aside = :help }

  // Some terminals send Backspace as Ctrl-H.
  if ui.is_pressed(:backspace) or ui.is_pressed(:char('h'), mods: :ctrl) { app.begin(app.order) }

  design = app.order.design()
  ui.row(() => {
    ink.line([tinted("“{design.request}”", ink.grey)])
    ui.spacer()
    if app.is_hurrying and app.bench.loss is none { ink.line([readouts.of_hurry(app.bench)]) }
  })

  ui.canvas((edit frame) => draw_stage(edit frame, app, has_shades))

  // A broken piece leaves its rows blank, so that the picture doesn't jump.
  is_whole = app.bench.loss is none
  ink.line(if is_whole { readouts.of_tool(app.bench, design) } else { [plain(" ")] })
  ink.line(if is_whole { readouts.of_pipe(app.bench, design) } else { [plain(" ")] })
  for line in design.method.lines() { ink.line([tinted(line, ink.blue)]) }
  if is_whole {
    list_keys(app)
  } else {
    ink.line([plain(" ")])
    ink.line(ink.keys([("Backspace", "start over")] + ways_on(app)))
  }
}

// These are set closer than on other screens, so that they fit on two rows.
fn list_keys(app: App) {
  settings = [
    ("f", "heat to tool"),
    ("F", "heat all"),
    ("t", "torch"),
    ("c", "air"),
    ("←→", "tool"),
    ("↑↓", "tilt"),
    ("a d", "spin"),
    ("h", "hurry"),
  ]

  ink.line(ink.keys(settings, gap: 2))
  ink.line(ink.keys([("Space", "puff"), ("p", "pinch")] + ways_on(app), gap: 2))
}

fn ways_on(app: App) -> List<(Str, Str)> {
  onward: List<(Str, Str)> = if app.is_working() {
    [("Enter", "crack it off"), ("Backspace", "start over")]
  } else {
    [("n", "next order"), ("s", "shelf")]
  }

  onward + [("?", "help"), ("q", "quit")]
}

// The last row is the gauge of the walls, which lines up with the picture above it.
fn draw_stage(edit frame: Frame, app: App, has_shades: Bool) {
  (bench, rows) = (app.bench, frame.rows - 1)
  camera = Camera.new(frame.columns, rows, bench.tilt)
  var picture = scene.workshop(bench, camera, frame.columns, rows, app.clock, app.turns)
  cutaway.draw_order(edit picture, camera, app.order.design().outline())
  if bench.loss is not none {
    scene.draw_shards(edit picture, camera, bench.glass, app.broken_for)
  }

  picture.paint(edit frame, has_shades)
  frame.put(0, rows, " ".repeat(frame.columns), ink.page)

  if bench.loss is some(cause) { return banners.draw_loss(edit frame, cause) }

  draw_tool(edit frame, picture, camera, bench, has_shades)
  gauge.draw(edit frame, camera, bench.glass, app.order.design())
  if not bench.has_begun { banners.draw_welcome(edit frame) }
  banners.draw_warnings(edit frame, camera, bench)
}

// The tool's two jaws stand off from the glass, and close on it in a pinch.
fn draw_tool(edit frame: Frame, picture: Picture, camera: Camera, bench: Bench, has_shades: Bool) {
  section = bench.glass.outline().at(bench.tool) else Section { radius: 0 }
  gap = if bench.forces().pinch_at is none { 12 * mm } else { 2 * mm }
  for (side, tip) in [(-1, "▼"), (1, "▲")] {
    spot = camera.spot(bench.tool, section.drop + side * (section.radius + gap))
    for step, glyph in [tip, "│"] {
      (column, row) = (whole(spot.x), whole(spot.y / 2.0) + side * step)
      if row < picture.height / 2 {
        frame.put(column, row, glyph, picture.style_at(column, row, rgb(235, 240, 250), has_shades))
      }
    }
  }
}
