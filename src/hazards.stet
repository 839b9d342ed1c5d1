// The ways to lose a piece. None is sudden: strain builds up while the player is warned, and eases
// once the cause has gone.
import ./glass { Glass, RingIndex, ring_count }
import ./outline { mm }
import ./ring { Forces, degree }

pub const bursting_wall = 700
pub const cracking_heat = 350 * degree
const melting_heat = 1050 * degree
const melting_wall = 1500
const falling_drop = 45 * mm
const tearing_length = 225 * mm

pub const breaking_strain = 1000

// The least warning that a player gets, which is two seconds.
pub const fair_warning = 2 * ring.ticks_per_second

// `builds` and `eases` are the strain that's gained or lost in a tick.
pub table Hazard | builds: Size | eases: Size | obituary: Str {
  burst          | 25           | 10          | "It burst: the wall was too thin."
  chill          | 6            | 50          | "It got too cold, and cracked."
  crush          | 25           | 5           | "It cracked: cold glass can't be pinched."
  slump          | 16           | 25          | "It sagged right off the pipe."
  tear           | 16           | 25          | "It stretched too far, and fell."
  melt           | 20           | 25          | "The torch melted a hole in it."
}

// Returns the ring that the hazard threatens, or none if it isn't a threat just now.
pub fn Hazard.threat(self, piece: Glass, forces: Forces) -> RingIndex? {
  claim (result is not none) == is_threat(self, piece, forces)

  is_pulled = forces.is_blowing or forces.tilt is :down
  match self {
    :burst if is_pulled or forces.spin is :fast => thinnest_soft_ring(piece)
    :chill => coldest_ring(piece)
    :crush => stiff_ring_at(piece, try forces.pinch_at)
    :slump if forces.spin.sag > 0 and piece.outline().lowest() > falling_drop =>
      first_soft_ring(piece)
    :tear if is_pulled and piece.length() > tearing_length => first_soft_ring(piece)
    :melt if forces.jet_at is some((:torch, x)) => melting_ring_at(piece, x)
    :burst | :slump | :tear | :melt => none
  }
}

// When each hazard threatens, with the limits as NOTES.md gives them.
spec fn is_threat(hazard: Hazard, piece: Glass, forces: Forces) -> Bool {
  has_soft_glass = any each in piece.rings { each.heat > 700 * degree }
  match hazard {
    :burst => (forces.is_blowing or forces.tilt is :down or forces.spin is :fast)
      and any index in 0..ring_count {
        piece.rings[index].heat > 700 * degree and piece.wall(index) < 7 * mm / 10
      }
    :chill => any each in piece.rings { each.heat < 350 * degree }
    :crush => forces.pinch_at is some(x)
      and piece.ring_at(x) is some(index)
      and piece.rings[index].heat <= 700 * degree
    :slump =>
      forces.spin is :stopped | :slow and has_soft_glass and piece.outline().lowest() > 45 * mm
    :tear =>
      (forces.is_blowing or forces.tilt is :down) and has_soft_glass and piece.length() > 225 * mm
    :melt => forces.jet_at is some((:torch, x))
      and piece.ring_at(x) is some(index)
      and piece.rings[index].heat > 1050 * degree
      and piece.wall(index) < 3 * mm / 2
  }
}

fn thinnest_soft_ring(piece: Glass) -> RingIndex? {
  var found: RingIndex? = none, thinnest = bursting_wall
  for index in 0..ring_count {
    if piece.rings[index].is_soft() and piece.wall(index) < thinnest {
      (found, thinnest) = (index, piece.wall(index))
    }
  }

  found
}

fn coldest_ring(piece: Glass) -> RingIndex? {
  index = try piece.rings.find_min_by(each => each.heat)
  if piece.rings[index].heat < cracking_heat { index } else { none }
}

fn stiff_ring_at(piece: Glass, x: Size) -> RingIndex? {
  index = try piece.ring_at(x)
  if piece.rings[index].is_soft() { none } else { index }
}

fn melting_ring_at(piece: Glass, x: Size) -> RingIndex? {
  index = try piece.ring_at(x)
  if piece.rings[index].heat > melting_heat and piece.wall(index) < melting_wall {
    index
  } else {
    none
  }
}

fn first_soft_ring(piece: Glass) -> RingIndex? { piece.rings.find_where(each => each.is_soft()) }

pub type Strain {
  pub readonly level: Size = 0,
  // For how many ticks in a row there has been a warning.
  pub readonly warned_ticks: Size = 0,
  // The ring that was last threatened.
  pub readonly spot: RingIndex = 0,
}
  // It takes a fair warning's time to reach the breaking strain.
  claim @level * fair_warning <= @warned_ticks * breaking_strain

pub fn Strain.new() -> Strain { Strain {} }

pub fn Strain.is_warning(self) -> Bool { @level > 0 }

pub fn Strain.after_tick(self, hazard: Hazard, threat: RingIndex?) -> Strain {
  claim result.warned_ticks == if result.is_warning() { @warned_ticks + 1 } else { 0 }
  claim if threat is none { result.level <= @level } else { result.level > @level }

  level = if threat is none { @level - hazard.eases } else { @level + hazard.builds }
  if level <= 0 { return Strain {} }
  Strain { level, warned_ticks: @warned_ticks + 1, spot: threat else @spot }
}
