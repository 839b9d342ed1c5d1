// One hoop of the bubble.
import ./outline { max_radius, mm }

pub const min_radius = 1 * mm
pub const min_length = 200
pub const max_length = 12 * mm

// Temperatures are in thousandths of a degree Celsius.
pub const degree = 1000
pub const room_heat = 20 * degree
pub const furnace_heat = 1200 * degree

pub type Heat = Int where room_heat <= it <= furnace_heat

// How much more steeply a ring slopes down than the one before it, in millionths.
pub const max_bend = 60_000

pub data Ring {
  // The ring's volume divided by 2π, which is its wall's thickness times its radius and its width.
  glass: Int where 0 <= it <= 1_000_000_000_000,
  radius: Int where min_radius <= it <= max_radius,
  length: Int where min_length <= it <= max_length,
  bend: Int where 0 <= it <= max_bend = 0,
  heat: Heat,
}
