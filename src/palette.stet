// The colors that the pictures share: the dark behind them, and glass that's hot or finished.
import ./orders { Design }
import ./picture { Light, rgb }
import ./ring { Heat, degree }

pub const gloom = rgb(20, 18, 20)
pub const cold_glass = rgb(140, 175, 205)

// Rigid glass is grey or blue, and soft glass glows from red up to white.
const glows = [
  (400, cold_glass),
  (690, rgb(165, 140, 150)),
  (710, rgb(200, 45, 40)),
  (850, rgb(245, 105, 25)),
  (1020, rgb(255, 190, 55)),
  (1200, rgb(255, 250, 215)),
]

pub fn glow(heat: Heat) -> Light {
  var light = glows[0].1
  for index in 1..glows.size {
    (from, to) = (glows[index - 1].0 * degree, glows[index].0 * degree)
    light = light.mix(glows[index].1, F64(heat - from) / F64(to - from))
  }

  light
}

pub fn tint(design: Design) -> Light { rgb(design.tint.0, design.tint.1, design.tint.2) }
