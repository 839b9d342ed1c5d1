// Where a piece missed its order, in the customer's words.
import ./glass { Glass }
import ./orders { Design }
import ./outline { Outline, Section, in_mm, in_tenths, mm }
import ./verdict

const max_shape_remarks = 3

// This near a tip, a small miss in length looks like a large one in width.
const tip_margin = 8 * mm

pub type Fault = wide | narrow | low | high | long | short | thin | thick

pub data Remark {
  fault: Fault,
  part: Text,
  // Where the fault is worst. For a width, that's away from the tips if it can be.
  x: Int,
  // How far off it is there, or for a wall, its thickness.
  amount: Int,
}

// A run of stations that have the same fault in the same part. Its remark is about the station
// that ranks highest: first by being clear of the tips, if that matters, and then by its miss.
data Patch { remark: Remark, rank: (Bool, Size), total: Size }

// Lists the costliest misses of the outline first, and then the worst wall. What cost nothing isn't
// mentioned.
pub fn remarks_on(piece: Glass, design: Design) -> List<Remark> {
  // There's a remark whenever the pay is short, and only then.
  claim result.is_empty() == (verdict.judge(piece, design).pay == design.price)

  marks = verdict.judge(piece, design)
  var found = List<Remark>()
  if marks.shape < 100 {
    found.extend(on_shape(piece.outline(), design).first_items(max_shape_remarks))
  }

  if marks.walls < 100 { found.push(on_walls(piece, design)) }
  found
}

fn on_shape(made: Outline, design: Design) -> List<Remark> {
  claim if verdict.misses(made, design.outline()).sum() > 0 { not result.is_empty() }

  wanted = design.outline()
  var patches = Map<(Fault, Text), Patch>()
  for index, miss in verdict.misses(made, wanted) {
    if miss == 0 { continue }
    x = verdict.station(index)
    (fault, amount) = fault_at(x, made, wanted)
    part: Text = if fault is :long | :short { "piece" } else { design.part_at(x).name }
    remark = Remark { fault, part, x, amount }
    rank = (fault is :wide | :narrow and min(made.length(), wanted.length()) - x > tip_margin, miss)
    edit patch = patches.get_or_insert((fault, part), Patch { remark, rank, total: 0 })
    patch.total += miss
    if rank > patch.rank { (patch.remark, patch.rank) = (remark, rank) }
  }

  patches.values().sorted_by(patch => -patch.total).map(patch => patch.remark)
}

fn fault_at(x: Int, made: Outline, wanted: Outline) -> (Fault, Int) {
  have = made.at(x) else return (:short, wanted.length() - made.length())
  want = wanted.at(x) else return (:long, made.length() - wanted.length())
  (wider, lower) = (have.radius - want.radius, have.drop - want.drop)
  if lower.abs() > wider.abs() {
    return (if lower > 0 { :low } else { :high }, lower.abs())
  }

  (if wider > 0 { :wide } else { :narrow }, 2 * wider.abs())
}

fn on_walls(piece: Glass, design: Design) -> Remark {
  index = verdict.flaws(piece, design).find_max_by(flaw => flaw) else panic("there are no rings")
  (wall, x) = (piece.wall(index), piece.middle(index))
  fault: Fault = if wall < design.thinnest_wall { :thin } else { :thick }
  Remark { fault, part: design.part_at(x).name, x, amount: wall }
}

pub fn Remark.words(self, design: Design) -> Text {
  place = "{in_mm(@x)} mm"
  off = if @amount < mm / 2 { "a hair" } else { "{in_mm(@amount)} mm" }
  wall = "{in_tenths(if @fault is :thick { @amount.round_up(100) } else { @amount })} mm"
  match @fault {
    :wide => "The {@part} is {off} too wide at {place}. Torch it, and then pinch."
    :narrow => "The {@part} is {off} too narrow at {place}. Torch it, and then puff."
    :low => "The {@part} hangs {off} too low. Keep hot glass turning."
    :high => "The {@part} should hang {off} lower. Stop the spin while it's hot."
    :long => "It's {off} too long. Stretch it less, or tilt up."
    :short => "It's {off} too short. Tilt down while it's hot."
    :thin =>
      "The {@part}'s wall is too thin: {wall}, not {in_tenths(design.thinnest_wall)} or more."
    :thick =>
      "The {@part}'s wall is too thick: {wall}, not {in_tenths(design.thickest_wall)} or less."
  }
}
