// What a customer pays for a piece. It depends on the outline and the walls, and on nothing else.
import ./glass { Glass, ring_count }
import ./orders { Design }
import ./outline { Outline, Section, mm }

// The outlines are compared at stations this far apart, as far as any glass could reach.
pub const station_gap = 2 * mm
pub const station_count = outline.max_reach / station_gap

// In thousandths of the order's area: a miss this small earns full marks, and this large earns
// none.
const unnoticed_miss = 50
const hopeless_miss = 450

// The same for the walls' flaws, added up over the rings.
const unnoticed_flaws = 100
const hopeless_flaws = 8100

pub type Percent = Int where 0 <= it <= 100

pub data Verdict { shape: Percent, walls: Percent, pay: Size }

pub fn station(index: Int) -> Int { index * station_gap + station_gap / 2 }

// How much of a slice lies in one outline and not in the other.
pub fn mismatch(made: Section?, wanted: Section?) -> Size {
  claim result == height(made) + height(wanted) - 2 * overlap(made, wanted)

  a = made else return 2 * (wanted?.radius else 0)
  b = wanted else return 2 * a.radius
  2 * min(max((a.radius - b.radius).abs(), (a.drop - b.drop).abs()), a.radius + b.radius)
}

spec fn height(slice: Section?) -> Int {
  if slice is some(each) { 2 * each.radius } else { 0 }
}

spec fn overlap(made: Section?, wanted: Section?) -> Int {
  a = made else return 0
  b = wanted else return 0
  max(min(a.drop + a.radius, b.drop + b.radius) - max(a.drop - a.radius, b.drop - b.radius), 0)
}

// The mismatch at each station.
pub fn misses(made: Outline, wanted: Outline) -> List<Size> {
  List.filled_by(
    station_count,
    index => mismatch(made.at(station(index)), wanted.at(station(index))),
  )
}

// How far a wall is outside the sound range, in thousandths of the limit that it breaks.
pub fn flaw(wall: Size, design: Design) -> Size {
  if wall < design.thinnest_wall {
    return (design.thinnest_wall - wall) * 1000 / design.thinnest_wall
  }

  max(wall - design.thickest_wall, 0) * 1000 / design.thickest_wall
}

// The flaw in each ring's wall.
pub fn flaws(piece: Glass, design: Design) -> List<Size> {
  List.filled_by(ring_count, index => flaw(piece.wall(index), design))
}

pub fn judge(piece: Glass, design: Design) -> Verdict {
  claim result.pay == design.price * result.shape * result.walls / 10_000
  claim (result.pay == design.price) == (result.shape == 100 and result.walls == 100)

  // The outline gets full marks for missing 5% of the order's area or less, and none for 45%.
  claim if total_miss(piece, design) * 100 <= area(design) * 5 { result.shape == 100 }
  claim if total_miss(piece, design) * 100 >= area(design) * 45 { result.shape == 0 }
  claim if total_flaws(piece, design) == 0 { result.walls == 100 }

  appraise(total_miss(piece, design), area(design), total_flaws(piece, design), design.price)
}

fn total_miss(piece: Glass, design: Design) -> Size {
  misses(piece.outline(), design.outline()).sum()
}

fn total_flaws(piece: Glass, design: Design) -> Size { flaws(piece, design).sum() }

// An order's area is what you'd miss by making nothing.
fn area(design: Design) -> Size { misses(Outline { points: [] }, design.outline()).sum() }

fn appraise(miss: Size, whole: Size, flawed: Size, price: Size) -> Verdict {
  require whole > 0

  claim result.pay <= price
  claim if miss == 0 and flawed == 0 { result.pay == price }

  shape = marks(miss * 1000 / whole, unnoticed_miss, hopeless_miss)
  walls = marks(flawed, unnoticed_flaws, hopeless_flaws)
  Verdict { shape, walls, pay: price * shape * walls / 10_000 }
}

fn marks(fault: Size, unnoticed: Int, hopeless: Int) -> Percent {
  ((hopeless - fault) * 100 / (hopeless - unnoticed)).clamp(0, 100)
}

// A piece that misses no more of the outline in all, and whose walls have no more flaws in all,
// earns at least as much.
pub proof fn closer_and_sounder_never_earns_less(better: Glass, worse: Glass, design: Design) {
  claim if judge(better, design) returns first and judge(worse, design) returns second {
    if total_miss(better, design) <= total_miss(worse, design)
        and total_flaws(better, design) <= total_flaws(worse, design) {
      first.pay >= second.pay
    }
  }
}

// A wall in the sound range has no flaw, and moving one toward that range never adds to its flaw.
pub proof fn sounder_walls_have_less_flaw(better: Size, worse: Size, design: Design) {
  require design.thinnest_wall <= design.thickest_wall

  claim if design.thinnest_wall <= better <= design.thickest_wall { flaw(better, design) == 0 }
  claim if worse <= better <= design.thickest_wall or design.thinnest_wall <= better <= worse {
    flaw(better, design) <= flaw(worse, design)
  }
}
