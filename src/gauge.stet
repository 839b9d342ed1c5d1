// The gauge under the picture, whose bars show how thick and how sound the walls are.
import extra/tui { Frame }
import ./camera { Camera, Strip }
import ./glass { Glass }
import ./hazards
import ./ink { tinted }
import ./orders { Design }
import ./picture { Light, whole }
import ./verdict

const bars = ["▁", "▂", "▃", "▄", "▅", "▆", "▇", "█"]

// A bar is one step taller for each this many micrometres of wall. This is only the gauge's scale,
// and has nothing to do with the wall that bursts.
const wall_per_step = 700

// Draws the gauge on the frame's last row, with each bar under the glass that it stands for.
pub fn draw(edit frame: Frame, camera: Camera, piece: Glass, design: Design) {
  row = frame.rows - 1
  frame.put_row(whole(camera.origin.x) - 6, row, [tinted("walls", ink.grey)])
  for strip in camera.strips(piece.length()) {
    wall = worst_wall(walls_in(strip, piece), design)
    frame.put_row(strip.column, row, [
      tinted(bars[min(wall / wall_per_step, bars.size - 1)], soundness(wall, design).light),
    ])
  }
}

// The wall of each ring that's even partly in a strip. The one at its middle also leads the list,
// so that `worst_wall` picks it if they're all sound.
fn walls_in(strip: Strip, piece: Glass) -> List<Size> {
  first = piece.ring_at(strip.from) else panic("a strip is past the tip")
  middle = piece.ring_at(strip.middle()) else panic("a strip is past the tip")
  last = piece.ring_at(strip.to - 1) else panic("a strip is past the tip")
  [piece.wall(middle)] + List.filled_by(last + 1 - first, at => piece.wall(first + at))
}

// These run from the best to the worst.
pub table Soundness | light: Light {
  sound             | ink.green
  too_thick         | ink.grey
  too_thin          | ink.gold
  bursting          | ink.red
}

pub fn soundness(wall: Size, design: Design) -> Soundness {
  if wall < hazards.bursting_wall { return :bursting }
  if wall < design.thinnest_wall { return :too_thin }
  if wall > design.thickest_wall { :too_thick } else { :sound }
}

// Of two walls that are unsound in the same way, the one that's further from sound is the worse.
fn worst_wall(walls: [Size], design: Design) -> Size {
  require not walls.is_empty()

  // It's one of the walls, and none of the others is of a worse kind.
  claim walls.has(result)
  claim every wall in walls {
    Int(soundness(wall, design)) <= Int(soundness(result, design))
  }

  // A green bar never stands for a wall that would cost marks.
  claim if soundness(result, design) is :sound {
    every wall in walls { verdict.flaw(wall, design) == 0 }
  }

  // Sound walls all tie, and the first of them is chosen.
  claim if soundness(result, design) is :sound { result == walls[0] }

  walls.max_by(wall => (Int(soundness(wall, design)), verdict.flaw(wall, design)))
    else panic("there are no walls")
}
