// One hoop of the bubble.
import ./outline { max_radius, mm }

pub const min_radius = 1 * mm
pub const min_length = 200
pub const max_length = 12 * mm

// Temperatures are in thousandths of a degree Celsius.
pub const degree = 1000
pub const room_heat = 20 * degree
pub const furnace_heat = 1200 * degree

pub type Heat = Int where room_heat <= it <= furnace_heat

// How much more steeply a ring slopes down than the one before it, in millionths.
pub const max_bend = 60_000

pub data Ring {
  // The ring's volume divided by 2π, which is its wall's thickness times its radius and its width.
  glass: Int where 0 <= it <= 1_000_000_000_000,
  radius: Int where min_radius <= it <= max_radius,
  length: Int where min_length <= it <= max_length,
  bend: Int where 0 <= it <= max_bend = 0,
  heat: Heat,
}

// Time passes in ticks, and each rate below is for one tick.
pub const ticks_per_second = 20

// What's being done to the glass.
pub data Forces {
  // The glass beyond this distance from the pipe is in the furnace.
  furnace_mouth: Int? = none,
}

// What a ring feels of the rest of the bubble.
pub data Site {
  // The distance from the pipe.
  x: Size,
  wall: Size,
  neighbors_heat: Heat,
}

// The furnace's heat fades in over this distance on each side of its mouth.
pub const furnace_fringe = 12 * mm

// Returns the ring as it is one tick later.
pub fn Ring.after_tick(self, site: Site, forces: Forces) -> Ring {
  Ring { ..self, heat: next_heat(@heat, site, forces) }
}

// Thin walls both heat and cool faster than thick ones, and the hottest glass cools fastest.
fn next_heat(heat: Heat, site: Site, forces: Forces) -> Heat {
  inside = share_in_furnace(site.x, forces)
  gained = (furnace_heat - heat) * inside / 5 / (site.wall + 6 * mm)
  lost = heat * (heat - room_heat) / 70_000 * (1000 - inside) / 1000 / (site.wall + 4 * mm)
  conducted = (site.neighbors_heat - heat) / 25
  heat + gained - lost + conducted
}

// In thousandths.
fn share_in_furnace(x: Size, forces: Forces) -> Int {
  mouth = forces.furnace_mouth else return 0
  ((x - mouth + furnace_fringe) * 1000 / (2 * furnace_fringe)).clamp(0, 1000)
}
