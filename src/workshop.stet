// The screen on which the glass is worked, and its keys.
import uuid
import extra/term_ui as ui
import extra/tui { Frame, Key, Run, Style }
import ./app { App }
import ./bench { Bench, Move }
import ./gauge
import ./hazards { Hazard }
import ./ink { plain, strong, tinted }
import ./orders { Design }
import ./outline { Section, in_mm, in_tenths, mm }
import ./picture { Light, Picture, rgb, whole }
import ./ring { Jet, Spin, Tilt, degree }
import ./scene { Camera, Strip }
import ./verdict

pub const moves: List<(Key, Move)> = [
  (:char('f'), :heat_to_tool),
  (:char('F'), :heat_whole),
  (:char('t'), :torch),
  (:char('c'), :air),
  (:char(' '), :puff),
  (:char('p'), :pinch),
  (:left, :tool_left),
  (:right, :tool_right),
  (:up, :tilt_up),
  (:down, :tilt_down),
  (:char('a'), :spin_slower),
  (:char('d'), :spin_faster),
]

// Time passes only while this screen is shown, with no question over it, and the terminal is
// keeping up with it, so a warning can't run out unseen.
pub fn show(edit app: App, has_shades: Bool, is_behind: Bool) {
  if ui.every("tick", 1s / ring.ticks_per_second) and not is_behind and not app.is_asked_to_quit {
    app.beat()
  }

  for (key, move) in moves {
    if ui.is_pressed(key) { app.apply(move) }
  }

  if ui.is_pressed(:char('h')) { app.toggle_hurry() }
  if ui.is_pressed(:enter) { app.crack_off("{uuid.v4(Random.bytes(16))}") }
  if not app.is_working() and ui.is_pressed(:char('n')) { app.begin(app.order.next()) }
  if not app.is_working() and ui.is_pressed(:char('s')) { app.open_shelf() }
  if ui.is_pressed(:char('?')) { app.aside = :help }

  // Some terminals send Backspace as Ctrl-H.
  if ui.is_pressed(:backspace) or ui.is_pressed(:char('h'), mods: :ctrl) { app.begin(app.order) }

  design = app.order.design()
  ui.row(() => {
    ink.line([tinted("“{design.request}”", ink.grey)])
    ui.spacer()
    if app.is_hurrying and app.bench.loss is none { ink.line([hurry_readout(app.bench)]) }
  })

  ui.canvas((edit frame) => draw_stage(edit frame, app, has_shades))

  // A broken piece leaves its rows blank, so that the picture doesn't jump.
  is_whole = app.bench.loss is none
  ink.line(if is_whole { tool_readout(app.bench, design) } else { [plain(" ")] })
  ink.line(if is_whole { pipe_readout(app.bench, design) } else { [plain(" ")] })
  for line in design.method.lines() { ink.line([tinted(line, ink.blue)]) }
  if is_whole {
    list_keys(app)
  } else {
    ink.line([plain(" ")])
    ink.line(ink.keys([("Backspace", "start over")] + ways_on(app)))
  }
}

// These are set closer than on other screens, so that they fit on two rows.
fn list_keys(app: App) {
  settings = [
    ("f", "heat to tool"),
    ("F", "heat all"),
    ("t", "torch"),
    ("c", "air"),
    ("←→", "tool"),
    ("↑↓", "tilt"),
    ("a d", "spin"),
    ("h", "hurry"),
  ]

  ink.line(ink.keys(settings, gap: 2))
  ink.line(ink.keys([("Space", "puff"), ("p", "pinch")] + ways_on(app), gap: 2))
}

fn ways_on(app: App) -> List<(Str, Str)> {
  onward: List<(Str, Str)> = if app.is_working() {
    [("Enter", "crack it off"), ("Backspace", "start over")]
  } else {
    [("n", "next order"), ("s", "shelf")]
  }

  onward + [("?", "help"), ("q", "quit")]
}

// The last row is the gauge of the walls, which lines up with the picture above it.
fn draw_stage(edit frame: Frame, app: App, has_shades: Bool) {
  (bench, rows) = (app.bench, frame.rows - 1)
  camera = Camera.new(frame.columns, rows, bench.tilt)
  var picture = scene.workshop(bench, camera, frame.columns, rows, app.clock, app.turns)
  scene.draw_order(edit picture, camera, app.order.design().outline())
  if bench.loss is not none {
    scene.draw_shards(edit picture, camera, bench.glass, app.broken_for)
  }

  picture.paint(edit frame, has_shades)
  frame.put(0, rows, " ".repeat(frame.columns), ink.page)

  if bench.loss is some(cause) {
    banner(edit frame, 1, cause.obituary, alarm)
    banner(edit frame, 2, "Press Backspace for a fresh lump.", ink.page)
    return
  }

  draw_tool(edit frame, picture, camera, bench, has_shades)
  gauge.draw(edit frame, camera, bench.glass, app.order.design())
  if not bench.has_begun {
    banner(
      edit frame,
      0,
      "The glass will wait for your first move. Press ? to learn how.",
      ink.page,
    )
  }

  draw_warnings(edit frame, camera, bench)
}

const alarm = Style {
  color: rgb(255, 255, 255).color(),
  background: rgb(175, 25, 20).color(),
  bold: true,
}

fn banner(edit frame: Frame, row: Int, text: Str, style: Style) {
  frame.put((frame.columns - tui.display_width(text)) / 2 - 1, row, " {text} ", style)
}

pub fn warning(bench: Bench, hazard: Hazard) -> Text {
  fixes = bench.remedy(hazard).map(fix => "{fix.words} ").join("")
  "{hazard.alarm} {fixes}{caution(hazard, bench.tilt, bench.spin)}"
}

// Strain is slow to ease, so a warning rules out all that would add to it. To fit on one row, it
// leaves out a setting that it's already asking to have changed.
table caution(hazard: Hazard, tilt: Tilt, spin: Spin) -> Str {
  :burst | :down | :fast => "Don't puff."
  :burst | :down | _     => "Don't puff or spin fast."
  :burst | _     | :fast => "Don't puff or tilt down."
  :burst | _     | _     => "Don't puff, tilt down or spin fast."
  :chill | _     | _     => "Leave it in the furnace."
  :crush | _     | _     => "Heat it. Don't pinch until this has gone."
  :slump | _     | _     => "Keep the spin steady."
  :tear  | :down | _     => "Don't puff."
  :tear  | _     | _     => "Don't puff or tilt down."
  :melt  | _     | _     => "Keep the torch off."
}

// Each warning has a row of its own, with a fuse that shows how near the piece is to breaking.
fn draw_warnings(edit frame: Frame, camera: Camera, bench: Bench) {
  points = bench.glass.outline().points
  for hazard in bench.warnings() {
    point = points[bench.strain(hazard).spot + 1]
    spot = camera.spot(point.x, point.section.drop + point.section.radius)

    // A mark on the last row would hide a bar of the gauge.
    frame.put(whole(spot.x), min(whole(spot.y / 2.0), frame.rows - 2), "!", alarm)
  }

  for row, hazard in bench.warnings() {
    burnt = (bench.strain(hazard).level * 10).ceil_div(hazards.breaking_strain)
    banner(
      edit frame,
      row,
      "{warning(bench, hazard)} {"█".repeat(burnt)}{"░".repeat(10 - burnt)}",
      alarm,
    )
  }
}

// The tool's two jaws stand off from the glass, and close on it in a pinch.
fn draw_tool(edit frame: Frame, picture: Picture, camera: Camera, bench: Bench, has_shades: Bool) {
  section = bench.glass.outline().at(bench.tool) else Section { radius: 0 }
  gap = if bench.forces().pinch_at is none { 12 * mm } else { 2 * mm }
  for (side, tip) in [(-1, "▼"), (1, "▲")] {
    spot = camera.spot(bench.tool, section.drop + side * (section.radius + gap))
    for step, glyph in [tip, "│"] {
      (column, row) = (whole(spot.x), whole(spot.y / 2.0) + side * step)
      if row < picture.height / 2 {
        frame.put(column, row, glyph, picture.style_at(column, row, rgb(235, 240, 250), has_shades))
      }
    }
  }
}

fn tool_readout(bench: Bench, design: Design) -> List<Run> {
  place = plain("Tool {in_mm(bench.tool)} mm: ")
  index = bench.glass.ring_at(bench.tool) else return [place, tinted("past the tip", ink.grey)]
  (heat, wall) = (bench.glass.rings[index].heat, bench.glass.wall(index))
  [
    place,
    strong(
      "{heat / degree}° {if bench.glass.rings[index].is_soft() { "soft" } else { "rigid" }}",
      scene.glow(heat),
    ),
    plain("   width {width_at(bench.glass.outline(), bench.tool)}"),
    tinted(" (wants {width_at(design.outline(), bench.tool)})", ink.blue),
    plain("   wall "),
    tinted(in_tenths(wall), gauge.soundness(wall, design).light),
    tinted(
      " (wants {in_tenths(design.thinnest_wall)}–{in_tenths(design.thickest_wall)})",
      ink.blue,
    ),
  ]
}

fn width_at(shape: outline.Outline, x: Size) -> Int { in_mm(2 * (shape.at(x)?.radius else 0)) }

fn pipe_readout(bench: Bench, design: Design) -> List<Run> {
  dial = "●".repeat(Int(bench.spin)) + "○".repeat(Spin.all.size - 1 - Int(bench.spin))
  stance = if bench.depth is :out { bench.tilt.name } else { "in the furnace" }
  [
    plain("Length {in_mm(bench.glass.length())} mm"),
    tinted(" (wants {in_mm(design.outline().length())})", ink.blue),
    plain("   Spin "),
    setting("{dial} {bench.spin.name}", bench.spin is :steady),
    plain("   Pipe "),
    setting(stance, bench.depth is :out and bench.tilt is :level),
    jet_readout(bench.jet),
  ]
}

fn jet_readout(jet: Jet?) -> Run {
  match jet {
    some(:torch) => strong("   Torch lit", ink.gold)
    some(:air) => strong("   Cold air on", ink.blue)
    none => plain("")
  }
}

fn hurry_readout(bench: Bench) -> Run {
  if bench.needs_usual_speed() {
    tinted("Hurry held ", ink.grey)
  } else {
    strong("Hurrying ", ink.gold)
  }
}

// A setting stands out while it's changing the glass.
fn setting(text: Str, is_at_rest: Bool) -> Run {
  if is_at_rest { plain(text) } else { strong(text, ink.gold) }
}
