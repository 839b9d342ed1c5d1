// The picture at the bench: the pipe, the glass, and what plays around it.
import math { tau }
import ./bench { Bench }
import ./camera { Camera }
import ./cutaway
import ./furnace
import ./glass { Glass, pipe_radius, ring_count }
import ./outline { Section, mm }
import ./palette { glow }
import ./picture { Picture, Spot, rgb, whole }
import ./ring { Jet }

const steel = rgb(175, 180, 190)

// `clock` counts ticks, and `turns` is how many times the pipe has turned.
pub fn workshop(
  bench: Bench,
  camera: Camera,
  columns: Size,
  rows: Size,
  clock: Int,
  turns: F64,
) -> Picture {
  var picture = Picture.new(columns, rows, spot => {
    x = (spot.x - camera.origin.x) / camera.scale - F64(bench.furnace_mouth)
    y = (spot.y - F64(rows)) / camera.scale
    furnace.backdrop(x / F64(mm), y / F64(mm), clock)
  })

  draw_pipe(edit picture, camera, turns, bench.forces().is_blowing)
  if bench.loss is none {
    lights = bench.glass.rings.map(each => glow(each.heat))
    draw_halo(edit picture, camera, bench.glass)
    if bench.jet is some(jet) { draw_jet(edit picture, camera, bench, jet, clock) }
    cutaway.draw_glass(edit picture, camera, bench.glass, lights, turns)
  }

  picture
}

fn draw_pipe(edit picture: Picture, camera: Camera, turns: F64, is_blowing: Bool) {
  radius = camera.pixels(pipe_radius) * 0.8
  for column in 0..whole(camera.origin.x + 0.5) {
    x = camera.x_of(column)
    y = camera.spot(x, 0).y

    // The stripes run like a barber's pole, to show how fast the pipe is turning.
    stripe = (tau * (F64(x) / F64(28 * mm) - turns)).sin()
    picture.fill_column(
      column,
      y - radius,
      y + radius,
      rgb(108, 112, 124).mix(steel, stripe + 0.6),
      1.0,
    )
    if is_blowing {
      picture.fill_column(column, y - radius / 2.0, y + radius / 2.0, rgb(190, 235, 255), 1.0)
    }
  }
}

// Each soft ring glows, and their glows overlap. So that the halo doesn't depend on how closely the
// rings are packed, each one's opacity is its softness times its share of this length.
const halo_length = 150 * mm

fn draw_halo(edit picture: Picture, camera: Camera, piece: Glass) {
  shape = piece.outline()
  for index, each in piece.rings {
    if not each.is_soft() { continue }
    point = shape.points[index + 1]
    middle = camera.spot(point.x, point.section.drop)

    // Softness is in thousandths.
    opacity = F64(ring.softness(each.heat)) * F64(each.length) / F64(1000 * halo_length)
    picture.stroke(
      middle,
      middle,
      camera.pixels(each.radius),
      rgb(200, 80, 20),
      opacity,
      camera.pixels(16 * mm),
    )
  }
}

// The flame licks up from below the glass, and the air comes down on it from above. Each fans out
// from a nozzle behind the tool's jaw, in streams that flicker.
fn draw_jet(edit picture: Picture, camera: Camera, bench: Bench, jet: Jet, clock: Int) {
  (side, thickness, at_nozzle, at_glass) = match jet {
    :torch => (1, 3 * mm, rgb(80, 140, 255), rgb(255, 190, 60))
    :air => (-1, 0, rgb(235, 250, 255), rgb(110, 200, 240))
  }

  shape = bench.glass.outline()
  under_tool = shape.at(bench.tool) else Section { radius: pipe_radius }
  nozzle = camera.spot(bench.tool, under_tool.drop + side * (under_tool.radius + 28 * mm))
  for stream in -2..=2 {
    x = bench.tool + stream * 7 * mm
    section = shape.at(x) else under_tool
    shortfall = (clock / 2 + stream * 2).floor_mod(3) * 3 * mm
    end = camera.spot(x, section.drop + side * (section.radius + shortfall))
    middle = Spot { x: (nozzle.x + end.x) / 2.0, y: (nozzle.y + end.y) / 2.0 }
    picture.stroke(middle, end, camera.pixels(thickness), at_glass, 0.85)
    picture.stroke(nozzle, middle, camera.pixels(thickness) / 2.0, at_nozzle, 0.85)
  }
}

// Draws a broken piece `age` ticks after it broke. Its shards fly apart and land on the floor.
pub fn draw_shards(edit picture: Picture, camera: Camera, piece: Glass, age: Int) {
  floor = F64(picture.height) - 0.8
  for side in [-1, 1] {
    edge = cutaway.edge_of(camera, piece.outline(), side)
    for index in 0..ring_count by 2 {
      scatter = F64((index * 37 + side * 11 + 50) % 23) / 11.0 - 1.0
      time = F64(min(age, 60))
      across = camera.pixels(3 * mm) * scatter * min(time, 12.0)
      down = camera.pixels(2 * mm) * (F64(side) * time + time * time * (0.25 + scatter / 15.0))
      ends = [edge[index], edge[index + 1]].map(end => Spot {
        x: end.x + across,
        y: min(end.y + down, floor),
      })

      picture.stroke(
        ends[0],
        ends[1],
        0.0,
        glow(piece.rings[index].heat).mix(palette.cold_glass, time / 60.0),
      )
    }
  }
}
