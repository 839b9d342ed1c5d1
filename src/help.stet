// The screen that explains the glass, and its keys.
import extra/term_ui as ui
import extra/tui { Run }
import ./app { App }
import ./gauge { Soundness }
import ./ink { plain, strong, tinted }
import ./palette
import ./ring { degree }

const lessons = [
  ("f", "Slide into the furnace as far as the tool, or out again."),
  ("F", "Slide all the way in. Do it now and then, or cold glass cracks."),
  ("t", "Torch on or off. It heats just the spot under the tool."),
  ("c", "Cold air on or off. It sets just the spot under the tool."),
  ("Space", "Puff. Hot, thin walls swell first, and get thinner as they do."),
  ("← →", "Move the tool. It also measures the glass that's under it."),
  ("p", "Pinch under the tool. This narrows that spot, and chills it."),
  ("↓ ↑", "Tilt down to stretch hot glass, or up to shorten it."),
  ("a d", "Spin slower and it droops, or fast and it flares wide."),
  ("h", "Hurry: time runs four times as fast, until h, a puff or a pinch."),
  ("", "It waits for warnings. The seconds in a method are unhurried ones."),
  ("Enter", "Crack it off. You're paid for the outline and the walls."),
  ("Backspace", "Scrap it, and start over with a fresh lump."),
]

pub fn show(edit app: App) {
  ink.line([plain("Shape the glass to the dotted outline. Hold Space or p to keep going.")])
  for (key, lesson) in lessons {
    ink.line([strong(key.pad_start(10), ink.gold), plain("  {lesson}")])
  }

  ui.label("")
  ink.line([plain("     rigid  ")] + heat_scale() + [plain("  runny. Grey glass holds its shape.")])
  ink.line([
    plain("     walls  "),
    tinted("▇ too thick  ", Soundness.too_thick.light),
    tinted("▄ sound  ", Soundness.sound.light),
    tinted("▂ too thin  ", Soundness.too_thin.light),
    tinted("▁ ready to burst", Soundness.bursting.light),
  ])
  ui.spacer()
  ink.line(ink.keys([("?", "back"), ("q", "quit")]))
  if ui.is_pressed(:char('?')) or ui.is_pressed(:escape) { app.aside = none }
}

fn heat_scale() -> List<Run> {
  List.filled_by(21, step => tinted("█", palette.glow((400 + 40 * step) * degree)))
}
