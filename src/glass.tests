import ./hands { made_by_the_method }
import ./orders { Order }
import ./ring { Jet }

test "a fresh gather is a small, straight lump with even walls" {
  lump = Glass.gather()
  expect lump.length() == 56_800 and lump.outline().length() == lump.length()
  expect outline.in_mm(lump.outline().widest()) == 18 and lump.outline().lowest() == 0
  expect lump.wall(each(0..ring_count)) == 8 * mm
}

test "each ring is found at its own middle, and none is past the tip" {
  lump = Glass.gather()
  index = each(0..ring_count)
  expect lump.ring_at(lump.middle(index)) == index
  expect lump.outline().at(lump.middle(index))?.radius == lump.rings[index].radius
  expect lump.ring_at(lump.length()) is none
}

// Other modules' tests call this, since they can't see a method that's added here.
pub fn after_ticks(piece: Glass, ticks: Int, forces: Forces) -> Glass {
  var worked = copy piece
  for _ in 0..ticks { worked.tick(forces) }
  worked
}

fn Glass.after(self, seconds: Int, forces: Forces = Forces {}) -> Glass {
  after_ticks(self, seconds * ring.ticks_per_second, forces)
}

fn Glass.degrees(self, index: RingIndex) -> Int { @rings[index].heat / degree }

test "glass cools in the air, but never below the room's temperature" {
  expect 800 < Glass.gather().after(10).degrees(16) < 900
  expect 20 <= Glass.gather().after(900).degrees(16) < 60
}

test "the furnace heats only what's past its mouth" {
  cooled = Glass.gather().after(20)
  reheated = cooled.after(5, Forces { furnace_mouth: 35 * mm })
  expect reheated.degrees(31) > 1000
  expect reheated.degrees(0) < cooled.degrees(0)
}

const blowing = Forces { is_blowing: true }
const in_furnace = Forces { furnace_mouth: -ring.furnace_fringe }

// How far a ring widens in one second of blowing, in thousandths of its size.
fn Glass.swell(self, index: RingIndex) -> Int {
  @after(1, blowing).rings[index].radius * 1000 / @rings[index].radius - 1000
}

fn Glass.with_heat(self, degrees: Int) -> Glass {
  Glass { rings: @rings.map(each => Ring { ..each, heat: degrees * degree }) }
}

test "blowing widens the bubble and thins its walls" {
  blown = Glass.gather().after(3, blowing)
  expect blown.outline().widest() > 23 * mm and blown.wall(20) < 6 * mm
}

test "the hot end swells and the cold end doesn't" {
  tube = Glass.gather().after(6, Forces { tilt: :down }).after(20)
  heated = tube.after(5, Forces { furnace_mouth: tube.middle(18) })
  expect heated.swell(8) == 0 and heated.swell(24) > 80
}

test "at one temperature, a thin wall swells faster than a thick one" {
  even = Glass.gather().with_heat(1000)
  var thinned = copy even
  for index in 16..24 { thinned.rings[index].glass /= 4 }
  expect thinned.swell(20) > even.swell(20) * 3 / 2
}

test "the pipe steadies the 24 mm next to it, and past that the thinner walls swell first" {
  piece = Glass.gather().after(5, Forces { tilt: :down }).after(5, in_furnace)
  rings = [2, 28, 100].map(at => piece.ring_at(at * mm) else panic("it's too short"))
  (steadied, thin, thick) = (rings[0], rings[1], rings[2])
  expect piece.wall(steadied) < piece.wall(thick) and piece.wall(thin) < piece.wall(thick)
  expect piece.swell(steadied) < 30 and piece.swell(thin) > piece.swell(thick) > 140
}

// Smoothing goes on during a puff, and can decide between two rings that are much alike.
test "on the pieces that are ordered, a plainly thinner wall is seen to swell first" {
  order = each(Order.all)
  piece = made_by_the_method(order).glass.after(each(0, 4), in_furnace)
  rested = piece.after(1)
  swells = List.filled_by(ring_count, index => piece.swell(index))
  for first, one in piece.rings {
    if piece.middle(first) < 24 * mm or one.heat < 800 * degree { continue }
    for second, other in piece.rings {
      if one.heat >= other.heat and piece.wall(first) + 1500 <= piece.wall(second) {
        // The pinched waists of the gourd and the beads fill in by themselves, which isn't the
        // puff's doing.
        filled = max(rested.rings[second].radius * 1000 / other.radius - 1000, 0)
        expect swells[first] > swells[second] - if order is :gourd | :beads { filled } else { 0 }
      }
    }
  }
}

test "thin glass cools faster than thick" {
  thin = Glass.gather().after(6, blowing).with_heat(1000)
  expect thin.after(5).degrees(20) < Glass.gather().with_heat(1000).after(5).degrees(20) - 30
}

test "tilting down draws out a neck, and tilting up shortens the piece" {
  drawn = Glass.gather().after(5, Forces { tilt: :down })
  expect drawn.length() > 110 * mm and drawn.rings[8].radius < Glass.gather().rings[8].radius
  expect drawn.after(2, Forces { tilt: :up }).length() < drawn.length() - 5 * mm
}

test "hot glass droops when the turning slows, and comes back into line when it's steady" {
  drooped = Glass.gather().after(4, Forces { spin: :stopped })
  slow = Glass.gather().after(4, Forces { spin: :slow })
  expect drooped.outline().lowest() > 10 * mm
  expect 0 < slow.outline().lowest() < drooped.outline().lowest() / 2
  expect Glass.gather().after(4).outline().lowest() == 0
  turning = Forces { ..in_furnace, spin: each(ring.Spin.steady, :fast) }
  expect drooped.after(6, turning).outline().lowest() < 1 * mm
}

test "a fast spin flings the piece wide and short" {
  flung = Glass.gather().after(5, Forces { spin: :fast })
  expect flung.outline().widest() > 21 * mm and flung.length() < 50 * mm
}

test "a pinch narrows and chills only the spot under the tool" {
  bubble = Glass.gather().after(4, Forces { tilt: :down }).with_heat(1100)
  pinched = bubble.after(2, Forces { pinch_at: bubble.middle(18) })
  left_alone = bubble.after(2)
  expect pinched.rings[18].radius < left_alone.rings[18].radius * 2 / 3
  expect pinched.degrees(18) < left_alone.degrees(18) - 50
  expect pinched.rings[2] == left_alone.rings[2]
}

// The piece with the same wall and the same heat all over.
fn Glass.evened(self, wall: Size, degrees: Int) -> Glass {
  Glass {
    rings: List.filled_by(ring_count, index => Ring {
      ..@rings[index],
      glass: @surface(index) * wall,
      heat: degrees * degree,
    }),
  }
}

fn Glass.heat_at(self, x: Size) -> Int { @rings[@ring_at(x) else panic("it's past the tip")].heat }

test "in three seconds, the torch takes a 4 mm wall from 600° to 1000°, and the air sets it" {
  piece = made_by_the_method(each(Order.all)).glass
  (cool, hot) = (piece.evened(4 * mm, 600), piece.evened(4 * mm, 1100))

  // Soft glass can creep a little, so the last few millimetres may leave the tool.
  for x in 0..piece.length() - 2 * mm by 4 * mm {
    expect cool.after(3, Forces { jet_at: (Jet.torch, x) }).heat_at(x) >= 1000 * degree
    expect hot.after(3, Forces { jet_at: (Jet.air, x) }).heat_at(x) <= 700 * degree
  }
}

// How many thousandths of a degree a jet changes each ring by in one tick.
fn Glass.felt(self, jet: Jet, x: Size) -> List<Int> {
  (aimed, left) = (@after_tick(Forces { jet_at: (jet, x) }), @after_tick(Forces {}))
  List.filled_by(ring_count, index => (aimed.rings[index].heat - left.rings[index].heat).abs())
}

test "a jet is strongest under the tool, and fades to nothing 20 mm to either side" {
  lump = Glass.gather().evened(4 * mm, 800)
  felt = lump.felt(each(Jet.all), lump.middle(12))

  // These rings are 2 mm apart.
  expect felt[..=2].sum() == 0 and felt[22..].sum() == 0
  for away in 1..=10 { expect felt[12 - away] == felt[12 + away] < felt[11 + away] }
}

test "a jet changes a thinner wall faster" {
  jet = each(Jet.all)
  felt = [1, 2, 4, 8].map(wall => Glass.gather().evened(wall * mm, 800).felt(jet, 25 * mm)[12])
  expect felt[0] > felt[1] > felt[2] > felt[3] > 0
}

type Millimetres = Int where 0 <= it <= 250

data Handling {
  furnace_mouth: Millimetres?,
  is_blowing: Bool,
  tilt: ring.Tilt,
  spin: ring.Spin,
  pinch_at: Millimetres?,
  jet_at: (Jet, Millimetres)?,
}

type Handlings = List<Handling> where it.size <= 12

fn Handling.forces(self) -> Forces {
  Forces {
    furnace_mouth: @furnace_mouth.map(at => at * mm),
    is_blowing: @is_blowing,
    tilt: @tilt,
    spin: @spin,
    pinch_at: @pinch_at.map(at => at * mm),
    jet_at: @jet_at.map(((jet, at)) => (jet, at * mm)),
  }
}

// Measures the glass from the outside, in cubic millimetres, by walking along its outline in small
// steps and adding up the wall that covers each one.
fn Glass.measured_volume(self) -> F64 {
  shape = @outline()
  var volume = 0.0, start = 0
  for index, each in @rings {
    for step in 0..8 {
      (near, far) = (start + each.length * step / 8, start + each.length * (step + 1) / 8)
      (from, to) = (F64(shape.at(near)?.radius else 0), F64(shape.at(far)?.radius else 0))
      area = 3.14159 * (from + to) * (F64(far - near).powi(2) + (to - from).powi(2)).sqrt()
      volume += area * F64(@wall(index))
    }

    start += each.length
  }

  volume / 1e9
}

test "the walls that a player sees hold the glass that was gathered" (handlings: Handlings) {
  var piece = Glass.gather()
  for handling in handlings {
    piece = piece.after(1, handling.forces())
    expect 0.99 < piece.measured_volume() / Glass.gather().measured_volume() < 1.01
  }
}

test "a cold piece keeps its outline, however it's handled" (handling: Handling) {
  cold = Glass.gather().after(4, blowing).after(2, Forces { spin: :stopped }).after(20)

  // The furnace or the torch would soften it.
  jet_at = if handling.jet_at is some((:torch, _)) { none } else { handling.forces().jet_at }
  forces = Forces { ..handling.forces(), furnace_mouth: none, jet_at }
  expect cold.after(3, forces).outline() == cold.outline()
}

test "the outline that's judged follows each ring's radius and bend" (handlings: Handlings) {
  var piece = Glass.gather()
  for handling in handlings { piece = piece.after(1, handling.forces()) }
  shape = piece.outline()
  for index, each in piece.rings {
    // Each bend lowers all the glass that's past it.
    x = piece.middle(index)
    drop = List
        .filled_by(index + 1, bent => {
          piece.rings[bent].bend * (x - piece.rings[..bent].sum(before => before.length))
        })
        .sum()
      / 1_000_000
    section = shape.at(x) else panic("the outline has a gap")
    expect section.radius == each.radius and (section.drop - drop).abs() <= ring_count + 1
  }

  expect shape.length() == piece.length()
}
