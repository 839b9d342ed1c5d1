// The furnace and its glow, which are the background of the picture at the bench.
import ./outline { mm }
import ./palette { gloom }
import ./picture { Light, rgb, whole }

// Half the height of the furnace's opening.
const furnace_opening = 54 * mm

// `x` and `y` are in millimetres from the middle of the furnace's mouth.
pub fn backdrop(x: F64, y: F64, clock: Int) -> Light {
  opening = F64(furnace_opening / mm)
  if x < 0.0 {
    return gloom.mix(rgb(70, 32, 18), (1.0 + x / 60.0) * (1.0 - y.abs() / 90.0).clamp(0.0, 1.0))
  }

  if y.abs() > opening { return brick(x, y) }

  time = F64(clock / 2)
  flame_height = 15.0 + 6.0 * (x / 7.0 + time * 0.9).sin() + 5.0 * (x / 3.1 - time * 1.3).sin()
  flame = 1.0 - (opening - y) / flame_height
  rgb(68, 20, 10).mix(rgb(235, 95, 15), flame * 1.5).mix(rgb(255, 215, 90), flame * 2.0 - 1.0)
}

fn brick(x: F64, y: F64) -> Light {
  course = whole(y.abs() / 9.0)
  shade = (whole(x / 22.0 + F64(course) / 2.0) * 2 + course) % 3
  rgb(125, 62, 42).mix(rgb(165, 95, 62), F64(shade) / 2.0)
}
