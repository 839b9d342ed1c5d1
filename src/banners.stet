// The words that are written over the picture at the bench: the welcome, the warnings and a loss.
import extra/tui { Frame, Style }
import ./bench { Bench }
import ./camera { Camera }
import ./hazards { Hazard }
import ./ink
import ./picture { rgb, whole }

const urgent = Style {
  color: rgb(255, 255, 255).color(),
  background: rgb(175, 25, 20).color(),
  bold: true,
}

fn banner(edit frame: Frame, row: Int, text: Str, style: Style) {
  frame.put((frame.columns - tui.display_width(text)) / 2 - 1, row, " {text} ", style)
}

pub fn draw_welcome(edit frame: Frame) {
  banner(edit frame, 0, "The glass will wait for your first move. Press ? to learn how.", ink.page)
}

pub fn draw_loss(edit frame: Frame, cause: Hazard) {
  banner(edit frame, 1, cause.obituary, urgent)
  banner(edit frame, 2, "Press Backspace for a fresh lump.", ink.page)
}

// Each warning has a row of its own, with a fuse that shows how near the piece is to breaking.
pub fn draw_warnings(edit frame: Frame, camera: Camera, bench: Bench) {
  points = bench.glass.outline().points
  for hazard in bench.warnings() {
    point = points[bench.strain(hazard).spot + 1]
    spot = camera.spot(point.x, point.section.drop + point.section.radius)

    // A mark on the last row would hide a bar of the gauge.
    frame.put(whole(spot.x), min(whole(spot.y / 2.0), frame.rows - 2), "!", urgent)
  }

  for row, hazard in bench.warnings() {
    burnt = (bench.strain(hazard).level * 10).ceil_div(hazards.breaking_strain)
    banner(
      edit frame,
      row,
      "{bench.warning(hazard)} {"█".repeat(burnt)}{"░".repeat(10 - burnt)}",
      urgent,
    )
  }
}
