import ./hands { Cause, Gestures, fumbled, made_by_the_method, warned_of }
import ./ring { Jet, Spin, Tilt }

fn threats(piece: Glass, forces: Forces) -> List<Hazard> {
  Hazard.all.filter(hazard => hazard.threat(piece, forces) is not none)
}

fn thinnest_wall(piece: Glass) -> Int {
  List.filled_by(ring_count, index => piece.wall(index)).min() else panic("there are no rings")
}

fn coldest(piece: Glass) -> Int {
  piece.rings.map(each => each.heat).min() else panic("there are no rings")
}

// Keeps up these forces, and expects the hazard to threaten just while the piece is past its limit.
fn cross(hazard: Hazard, take start: Glass, forces: Forces, is_past: fn(Glass) -> Bool) {
  var piece = start, ticks_past = 0
  expect not is_past(piece)
  for _ in 0..200 * ring.ticks_per_second {
    piece.tick(forces)
    expect threats(piece, forces).has(hazard) == is_past(piece)
    if is_past(piece) { ticks_past += 1 }
    if ticks_past == 3 { break }
  }

  expect ticks_past == 3
}

test "a piece is in danger under 0.7 mm, under 350°, 45 mm low and 225 mm long" {
  (lump, hot) = (Glass.gather(), Forces { furnace_mouth: -ring.furnace_fringe })
  cross(:burst, lump, Forces { ..hot, is_blowing: true }, piece => thinnest_wall(piece) < 700)
  cross(:chill, lump, Forces {}, piece => coldest(piece) < 350 * degree)
  cross(:slump, lump, Forces { ..hot, spin: :stopped }, piece => piece.outline().lowest() > 45 * mm)
  cross(:tear, lump, Forces { ..hot, tilt: :down }, piece => piece.length() > 225 * mm)
}

test "a piece that's past a limit is safe until it's worked, and again once it has set" {
  cause = each(Cause.blown_thin, :not_spun, :blown_long)
  (hazard, piece) = (cause.hazard, warned_of(cause).glass)
  var cold = copy piece
  while cold.rings.any(each => each.heat > 700 * degree) { cold.tick(Forces {}) }

  for is_blowing in [false, true] {
    for tilt in Tilt.all {
      for spin in Spin.all {
        forces = Forces { is_blowing, tilt, spin }
        expect threats(piece, forces).has(hazard) == match hazard {
          :burst => is_blowing or tilt is :down or spin is :fast
          :slump => spin is :stopped | :slow
          else => is_blowing or tilt is :down
        }

        expect not threats(cold, forces).has(hazard)
      }
    }
  }
}

test "a pinch threatens just the rigid ring that's under the tool" (gestures: Gestures) {
  piece = fumbled(:hot_lump, gestures).glass
  for index, each in piece.rings {
    threat = Hazard.crush.threat(piece, Forces { pinch_at: piece.middle(index) })
    expect threat == if each.heat <= 700 * degree { some(index) } else { none }
  }

  expect Hazard.crush.threat(piece, Forces { pinch_at: piece.length() }) is none
}

fn is_hot_and_thin(piece: Glass, x: Size) -> Bool {
  piece.ring_at(x) is some(index)
    and piece.rings[index].heat > 1050 * degree
    and piece.wall(index) < 1500
}

test "a torched wall is in danger once it's heated past 1050°, or blown under 1.5 mm" {
  (flask, lump) = (made_by_the_method(:flask).glass, Glass.gather())
  heating = Forces { jet_at: (Jet.torch, 120 * mm) }
  cross(:melt, flask, heating, piece => is_hot_and_thin(piece, 120 * mm))
  blowing = Forces { jet_at: (Jet.torch, 40 * mm), is_blowing: true }
  cross(:melt, lump, blowing, piece => is_hot_and_thin(piece, 40 * mm))
}

test "only the torch melts glass, and only the ring that it's aimed at" {
  piece = warned_of(:torched_thin).glass
  for x in 0..200 * mm by 4 * mm {
    expect Hazard.melt.threat(piece, Forces { jet_at: (Jet.torch, x) })
      == if is_hot_and_thin(piece, x) { piece.ring_at(x) } else { none }
    expect threats(piece, Forces { jet_at: (Jet.air, x), furnace_mouth: 0 }).is_empty()
  }
}
