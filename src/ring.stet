// One hoop of the bubble, and how it heats, cools and flows.
import ./outline { Radius, max_radius, max_reach, mm }

const million = 1_000_000

pub const min_radius = 1 * mm
pub const min_length = 200
pub const max_length = 12 * mm

// Temperatures are in thousandths of a degree Celsius.
pub const degree = 1000
pub const room_heat = 20 * degree
pub const furnace_heat = 1200 * degree

pub type Heat = Int where room_heat <= it <= furnace_heat

// How much more steeply a ring slopes down than the one before it, in millionths.
pub const max_bend = 60_000

// A share of something, in thousandths.
pub type Share = Int where 0 <= it <= 1000

pub data Ring {
  // The ring's volume divided by 2π, which is its wall's thickness times its radius and its width.
  glass: Int where 0 <= it <= 1_000_000_000_000,
  radius: Int where min_radius <= it <= max_radius,
  length: Int where min_length <= it <= max_length,
  bend: Int where 0 <= it <= max_bend = 0,
  heat: Heat,
}

// Time passes in ticks, and each rate below is for one tick.
pub const ticks_per_second = 20

// Glass this cool is rigid.
pub const setting_heat = 700 * degree

pub type Tilt = up | level | down

// `sag` is the percentage of gravity's pull that the turning doesn't cancel.
pub table Spin | sag: Int {
  stopped      | 100
  slow         | 30
  steady       | 0
  fast         | 0
}

// A distance from the end of the pipe, in either direction.
pub type Offset = Int where -max_reach <= it <= max_reach

// What the tool can play on the glass: a flame, or cold air.
pub type Jet = torch | air

// What's being done to the glass.
pub data Forces {
  // The glass beyond this distance from the pipe is in the furnace.
  furnace_mouth: Offset? = none,
  is_blowing: Bool = false,
  tilt: Tilt = :level,
  spin: Spin = :steady,
  // Where the tool is squeezing the glass, if it is.
  pinch_at: Size? = none,
  // The jet that's on, if one is, and where it's aimed.
  jet_at: (Jet, Size)? = none,
}

// What a ring feels of the rest of the bubble.
pub data Site {
  // The distance from the pipe.
  x: Size,
  wall: Size,
  neighbors_heat: Heat,
  // The radius that would put this ring in line with its neighbors.
  smooth_radius: Radius,
  // The share of the piece that hangs from this ring.
  load: Share,
}

// The furnace's heat fades in over this distance on each side of its mouth.
pub const furnace_fringe = 12 * mm

// A pinch or a jet is felt this far to each side of the tool.
const tool_reach = 20 * mm

// A pinch can't close the glass any further than this.
const pinched_radius = 5 * mm

// The pipe steadies the glass that's this close to it.
const pipe_grip = 24 * mm

pub fn softness(heat: Heat) -> Share {
  max(heat - setting_heat, 0) * 1000 / (furnace_heat - setting_heat)
}

pub fn Ring.is_soft(self) -> Bool { @heat > setting_heat }

// Returns the ring as it is one tick later.
pub fn Ring.after_tick(self, site: Site, forces: Forces) -> Ring {
  claim result.glass == @glass
  claim if @heat <= 700 * degree { result == Ring { ..self, heat: result.heat } }

  heat = after_jet(next_heat(@heat, site, forces), site, forces)
  soft = softness(@heat)
  if soft == 0 { return Ring { ..self, heat } }

  (widening, lengthening) = @growth(site, forces)
  freedom = min(site.x, pipe_grip) * 1000 / pipe_grip
  smoothed = (site.smooth_radius - @radius) * soft * 30 / million
  pinched = max(@radius - pinched_radius, 0) * soft * share_pinched(site.x, forces) / 20 / million
  radius = @radius + @radius * widening * freedom / 1000 / million + smoothed - pinched
  length = @length + @length * lengthening / million

  // Glass gives only so far. A player who pushes it to these limits is soon to lose the piece.
  Ring {
    glass: @glass,
    radius: radius.clamp(min_radius, max_radius),
    length: length.clamp(min_length, max_length),
    bend: min(@next_bend(site, forces.spin), max_bend),
    heat,
  }
}

// How much wider and how much longer a ring gets, in millionths of its size. Outside this module,
// only the proof in swelling.stet uses this.
pub fn Ring.growth(self, site: Site, forces: Forces) -> (Int, Int) {
  soft = softness(@heat)
  blown = if forces.is_blowing { swelling(@heat, site.wall) } else { 0 }
  flung = if forces.spin is :fast { soft * 4 } else { 0 }
  stretched = match forces.tilt {
    :down => soft * site.load * 65 / @length
    :level => 0
    :up => -soft * 8
  }

  (blown + flung - stretched * 22 / 100, blown * 6 / 10 - flung * 7 / 10 + stretched)
}

// How much a breath widens a ring, in millionths of its size.
pub fn swelling(heat: Heat, wall: Size) -> Size { softness(heat) * 90_000 / (wall + 5 * mm) }

// Soft glass sags unless it's turned, and steady turning lets it fall back into line.
fn Ring.next_bend(self, site: Site, spin: Spin) -> Size {
  soft = softness(@heat)
  if spin.sag == 0 { return @bend - @bend * soft / 20_000 }
  @bend + soft * site.load * spin.sag / 200_000
}

fn share_pinched(x: Size, forces: Forces) -> Share {
  tool = forces.pinch_at else return 0
  share_near(x, tool)
}

// The tool is strongest on the glass that's under it, and fades to nothing at its reach.
fn share_near(x: Size, tool: Size) -> Share {
  away = min((x - tool).abs(), tool_reach) * 1000 / tool_reach
  near = 1000 - away * away / 1000
  near * near / 1000
}

// Thin walls both heat and cool faster than thick ones, and the hottest glass cools fastest.
fn next_heat(heat: Heat, site: Site, forces: Forces) -> Heat {
  inside = share_in_furnace(site.x, forces)
  gained = (furnace_heat - heat) * inside / 5 / (site.wall + 6 * mm)
  lost = heat * (heat - room_heat) / 70_000 * (1000 - inside) / 1000 / (site.wall + 4 * mm)
  conducted = (site.neighbors_heat - heat) / 25
  chilled_by_tool = (heat - room_heat) * share_pinched(site.x, forces) * 3 / million
  heat + gained - lost + conducted - chilled_by_tool
}

// The torch draws the glass toward the furnace's heat, and the air toward the room's. This comes
// after the tick's other heating, so that a torch in the furnace's mouth can't overshoot.
fn after_jet(heat: Heat, site: Site, forces: Forces) -> Heat {
  (jet, tool) = forces.jet_at else return heat
  near = share_near(site.x, tool)
  match jet {
    :torch => heat + (furnace_heat - heat) * near * 2 / 5 / (site.wall + 6 * mm)
    :air => heat - (heat - room_heat) * near / 10 / (site.wall + 6 * mm)
  }
}

fn share_in_furnace(x: Size, forces: Forces) -> Share {
  mouth = forces.furnace_mouth else return 0
  ((x - mouth + furnace_fringe) * 1000 / (2 * furnace_fringe)).clamp(0, 1000)
}
