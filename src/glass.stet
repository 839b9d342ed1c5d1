// The bubble on the pipe, as a row of rings. Each ring keeps the glass that it was gathered with,
// so a wall's thickness isn't stored: it's that glass, spread over the ring's surface.
part jets, swelling

import ./outline { Outline, Point, Radius, Section, mm }
import ./ring { Forces, Jet, Ring, Site, degree }

pub const ring_count = 32
pub const pipe_radius = 8 * mm

const gathered_wall = 8 * mm
const gathered_heat = 1050 * degree
const gathered_radius = 18 * mm

pub type RingIndex = Int where 0 <= it < ring_count

// The rings run from the pipe to the tip.
type Rings = List<Ring> where it.size == ring_count

pub type Glass { pub readonly rings: Rings }

// Returns a lump that's fresh from the furnace: a thick teardrop with a small bubble in it.
pub fn Glass.gather() -> Glass {
  // The rings are closer together at the tip, where the outline turns fastest.
  lengths = List.filled_by(ring_count, index => 2 * mm - max(index - 23, 0) * 200)
  widest_at = lengths.sum() - gathered_radius
  empty = Glass {
    rings: List.filled_by(ring_count, index => Ring {
      glass: 0,
      radius: teardrop_radius(lengths[..index].sum() + lengths[index] / 2, widest_at),
      length: lengths[index],
      heat: gathered_heat,
    }),
  }

  Glass {
    rings: List.filled_by(ring_count, index => Ring {
      ..empty.rings[index],
      glass: empty.surface(index) * gathered_wall,
    }),
  }
}

// An S-curve leads from the pipe to the widest point, and a half ball closes the end.
fn teardrop_radius(x: Int, widest_at: Int) -> Int {
  if x >= widest_at {
    return (gathered_radius.pow(2) - (x - widest_at).pow(2)).isqrt()
  }

  along = x * 1000 / widest_at
  pipe_radius + (gathered_radius - pipe_radius) * along * along * (3000 - 2 * along) / 1000.pow(3)
}

// The area of a ring divided by 2π. It follows the outline, which turns at the ring's middle.
pub fn Glass.surface(self, index: RingIndex) -> Int {
  claim result > 0

  here = @rings[index]
  near = if index == 0 { pipe_radius } else { joint_radius(@rings[index - 1], here) }
  far = if index == ring_count - 1 { 0 } else { joint_radius(here, @rings[index + 1]) }
  cone_surface(near, here.radius, here.length / 2) + cone_surface(here.radius, far, here.length / 2)
}

fn joint_radius(near: Ring, far: Ring) -> Radius {
  (near.radius * far.length + far.radius * near.length) / (near.length + far.length)
}

fn cone_surface(from: Radius, to: Radius, length: Int) -> Int {
  (from + to) / 2 * (length * length + (to - from) * (to - from)).isqrt()
}

// The thickness of a ring's wall.
pub fn Glass.wall(self, index: RingIndex) -> Size {
  // The wall holds the ring's glass, to the nearest micrometre below.
  claim result * @surface(index) <= @rings[index].glass < (result + 1) * @surface(index)

  @rings[index].glass / @surface(index)
}

pub fn Glass.length(self) -> Int { @rings.sum(each => each.length) }

// The distance from the pipe to the middle of a ring.
pub fn Glass.middle(self, index: RingIndex) -> Int {
  @rings[..index].sum(each => each.length) + @rings[index].length / 2
}

// Returns the ring at this distance from the pipe, or none if that's past the tip.
pub fn Glass.ring_at(self, x: Size) -> RingIndex? {
  var end = 0
  for index, each in @rings {
    end += each.length
    if x < end { return index }
  }

  none
}

// The outline has a point at the pipe, one in the middle of each ring, and one at the tip.
pub fn Glass.outline(self) -> Outline {
  var points: List<Point> = [Point { x: 0, section: Section { radius: pipe_radius } }]
  var x = 0, drop = 0, slope = 0
  for each in @rings {
    slope += each.bend
    fall = slope * each.length / 1_000_000
    section = Section { radius: each.radius, drop: drop + fall / 2 }
    points.push(Point { x: x + each.length / 2, section })
    x += each.length
    drop += fall
  }

  points.push(Point { x, section: Section { radius: 0, drop } })
  Outline { points }
}

// Lets one tick pass.
pub fn Glass.tick(edit self, forces: Forces) {
  // The screen undoes a tick that panics, so the game would stand still for good.
  claim never panics

  // No ring gains or loses any glass.
  claim every index in 0..ring_count { @rings[index].glass == (old @rings)[index].glass }

  // A ring that has set keeps its radius, its length and its bend.
  claim every index, was in old @rings {
    if was.heat <= 700 * degree { @rings[index] == Ring { ..was, heat: @rings[index].heat } }
  }

  @rings = List.filled_by(ring_count, index => @rings[index].after_tick(@site(index), forces))
}

// Returns the piece as it is one tick later. Claims use this to compare one tick with another.
pub fn Glass.after_tick(self, forces: Forces) -> Glass {
  claim every index in 0..ring_count {
    result.rings[index] == @rings[index].after_tick(@site(index), forces)
  }

  var next = copy self
  next.tick(forces)
  next
}

fn Glass.site(self, index: RingIndex) -> Site {
  (near, far) = (@rings[max(index - 1, 0)], @rings[min(index + 1, ring_count - 1)])
  Site {
    x: @middle(index),
    wall: @wall(index),
    neighbors_heat: (near.heat + far.heat) / 2,
    smooth_radius: @smooth_radius(index),
    load: (ring_count - index) * 1000 / ring_count,
  }
}

fn Glass.smooth_radius(self, index: RingIndex) -> Radius {
  here = @rings[index]

  // Smoothing the last few rings would draw the round tip into a point.
  if index >= ring_count - 4 { return here.radius }

  far = @rings[index + 1]
  near_radius = if index == 0 { pipe_radius } else { @rings[index - 1].radius }
  near_gap = here.length + if index == 0 { 0 } else { @rings[index - 1].length }
  far_gap = here.length + far.length
  (near_radius * far_gap + far.radius * near_gap) / (near_gap + far_gap)
}
