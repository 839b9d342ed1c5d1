// The silhouette of a piece of glass, seen from the side with the pipe on the left.
//
// Every length in this program is a whole number of micrometres, so that the physics and the
// judging are exact.

pub const mm = 1000

// No glass can get further than this from the pipe, or from its own middle.
pub const max_reach = 384 * mm
pub const max_radius = 80 * mm

pub type Position = Int where 0 <= it <= max_reach
pub type Radius = Int where 0 <= it <= max_radius
pub type Drop = Int where 0 <= it <= 2 * max_reach

// A slice across the piece. `drop` is how far its middle hangs below the line of the pipe.
pub data Section { radius: Radius, drop: Drop = 0 }

pub data Point { x: Position, section: Section }

// The points run from the pipe to the tip, and straight lines join them.
pub data Outline { points: List<Point> }

pub fn Outline.length(self) -> Position { @points.last()?.x else 0 }

pub fn Outline.widest(self) -> Radius { @points.map(point => point.section.radius).max() else 0 }

pub fn Outline.lowest(self) -> Drop { @points.map(point => point.section.drop).max() else 0 }

// Returns the slice at this distance from the pipe, or none if there's no glass there.
pub fn Outline.at(self, x: Int) -> Section? {
  for index in 1..@points.size {
    (near, far) = (@points[index - 1], @points[index])
    if near.x <= x < far.x {
      (done, whole) = (x - near.x, far.x - near.x)
      return Section {
        radius: between(near.section.radius, far.section.radius, done, whole),
        drop: between(near.section.drop, far.section.drop, done, whole),
      }
    }
  }

  none
}

fn between(from: Int, to: Int, done: Int, whole: Int) -> Int { from + (to - from) * done / whole }

// Rounds a length to whole millimetres, for the player to read.
pub fn in_mm(length: Int) -> Int { (length + mm / 2) / mm }

// Rounds a thickness down to a tenth of a millimetre, as in "1.4".
pub fn in_tenths(thickness: Size) -> Text { "{thickness / mm}.{thickness % mm / 100}" }

test "an outline is straight between its points, and ends at the last" {
  cone = Outline {
    points: [
      Point { x: 0, section: Section { radius: 8 * mm } },
      Point { x: 40 * mm, section: Section { radius: 0, drop: 20 * mm } },
    ],
  }

  expect cone.at(0) == Section { radius: 8 * mm }
  expect cone.at(10 * mm) == Section { radius: 6 * mm, drop: 5 * mm }
  expect cone.at(-1) is none and cone.at(40 * mm) is none
  expect (cone.length(), cone.widest(), cone.lowest()) == (40 * mm, 8 * mm, 20 * mm)
}
