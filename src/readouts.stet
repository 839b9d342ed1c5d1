// The lines of text at the bench that measure the glass, and say how the controls are set.
import extra/tui { Run }
import ./bench { Bench }
import ./gauge
import ./ink { plain, strong, tinted }
import ./orders { Design }
import ./outline { Outline, in_mm, in_tenths }
import ./palette
import ./ring { Jet, Spin, degree }

pub fn of_tool(bench: Bench, design: Design) -> List<Run> {
  place = plain("Tool {in_mm(bench.tool)} mm: ")
  index = bench.glass.ring_at(bench.tool) else return [place, tinted("past the tip", ink.grey)]
  (heat, wall) = (bench.glass.rings[index].heat, bench.glass.wall(index))
  [
    place,
    strong(
      "{heat / degree}° {if bench.glass.rings[index].is_soft() { "soft" } else { "rigid" }}",
      palette.glow(heat),
    ),
    plain("   width {width_at(bench.glass.outline(), bench.tool)}"),
    tinted(" (wants {width_at(design.outline(), bench.tool)})", ink.blue),
    plain("   wall "),
    tinted(in_tenths(wall), gauge.soundness(wall, design).light),
    tinted(
      " (wants {in_tenths(design.thinnest_wall)}–{in_tenths(design.thickest_wall)})",
      ink.blue,
    ),
  ]
}

fn width_at(shape: Outline, x: Size) -> Int { in_mm(2 * (shape.at(x)?.radius else 0)) }

pub fn of_pipe(bench: Bench, design: Design) -> List<Run> {
  dial = "●".repeat(Int(bench.spin)) + "○".repeat(Spin.all.size - 1 - Int(bench.spin))
  stance = if bench.depth is :out { bench.tilt.name } else { "in the furnace" }
  [
    plain("Length {in_mm(bench.glass.length())} mm"),
    tinted(" (wants {in_mm(design.outline().length())})", ink.blue),
    plain("   Spin "),
    setting("{dial} {bench.spin.name}", bench.spin is :steady),
    plain("   Pipe "),
    setting(stance, bench.depth is :out and bench.tilt is :level),
    of_jet(bench.jet),
  ]
}

// A setting stands out while it's changing the glass.
fn setting(text: Str, is_at_rest: Bool) -> Run {
  if is_at_rest { plain(text) } else { strong(text, ink.gold) }
}

fn of_jet(jet: Jet?) -> Run {
  match jet {
    some(:torch) => strong("   Torch lit", ink.gold)
    some(:air) => strong("   Cold air on", ink.blue)
    none => plain("")
  }
}

pub fn of_hurry(bench: Bench) -> Run {
  if bench.needs_usual_speed() {
    tinted("Hurry held ", ink.grey)
  } else {
    strong("Hurrying ", ink.gold)
  }
}
