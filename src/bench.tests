import ./hands { Cause, Gestures, Hands, fumbled, holding, warned_of }
import ./ring { ticks_per_second }

fn hands_after(moves: [Move]) -> Hands {
  var hands = Hands {}
  for move in moves { hands.make(move) }
  hands
}

fn after_moves(moves: [Move]) -> Bench { hands_after(moves).bench }

test "the glass waits for the first move, though the tool can be placed" {
  var hands = hands_after([:tool_right])
  hands.wait(5)
  expect hands.bench.glass == Glass.gather()
  hands.make(:puff)
  hands.wait(1)
  expect hands.bench.glass != Glass.gather()
}

test "the piece slides into the furnace as far as the tool, or all the way, and out again" {
  var hands = hands_after([:tilt_down, :tool_right, :heat_to_tool])
  hands.wait(1)
  expect hands.bench.forces() == Forces { furnace_mouth: 32 * mm }
  hands.make(:heat_to_tool)
  hands.wait(1)
  expect hands.bench.forces() == Forces {}
  hands.make(:heat_whole)
  hands.wait(1)
  expect hands.bench.furnace_mouth < 0
}

test "working the piece draws it out of the furnace, but turning it doesn't" {
  expect after_moves([:heat_whole, each(Move.puff, :pinch, :tilt_up, :tilt_down)]).depth is :out
  expect after_moves([:heat_whole, :spin_faster, :tool_left]).depth is :whole
}

test "the torch and the air each stay on until they're pressed again, and follow the tool" {
  (move, jet) = each((Move.torch, Jet.torch), (Move.air, Jet.air))
  var hands = hands_after([move])
  expect hands.bench.has_begun and Bench.new().jet is none
  hands.wait(1)
  hands.make(:tool_right)
  expect hands.bench.forces() == Forces { jet_at: (jet, 32 * mm) }
  hands.make(move)
  expect hands.bench.forces() == Forces {}
}

test "turning one jet on turns the other off" {
  expect after_moves([:torch, :air]).jet == :air and after_moves([:air, :torch]).jet == :torch
}

test "a jet draws the piece out of the furnace, and sliding in turns it off" {
  (move, slide) = (each(Move.torch, :air), each(Move.heat_to_tool, :heat_whole))
  (drawn_out, slid_in) = (after_moves([slide, move]), after_moves([move, slide]))
  expect drawn_out.depth is :out and drawn_out.jet is not none
  expect slid_in.depth is not :out and slid_in.jet is none
}

test "a piece can be puffed, pinched, tilted and spun with a jet on" {
  move = each(Move.torch, :air)
  work = each(Move.puff, :pinch, :tilt_up, :tilt_down, :spin_slower, :spin_faster)
  both = Forces { ..after_moves([work]).forces(), jet_at: after_moves([move]).forces().jet_at }
  expect after_moves([move, work]).forces() == both and after_moves([work, move]).forces() == both
}

fn Bench.degrees_at(self, at: Int) -> Int {
  @glass.rings[@glass.ring_at(at * mm) else panic("it's past the tip")].heat / ring.degree
}

fn Bench.width_at(self, at: Int) -> Int {
  2 * (@glass.outline().at(at * mm) else panic("it's past the tip")).radius
}

test "the torch softens one spot of a rigid tube, and a puff swells just that" {
  var hands = Hands {}
  hands.stretch_to(140)
  hands.wait(10)
  hands.place_tool(72)
  expect hands.bench.degrees_at(72) < 700
  hands.turn_on_for(:torch, 3)
  torched = copy hands.bench
  expect torched.degrees_at(72) >= 1000
  expect torched.degrees_at(32) < 700 and torched.degrees_at(112) < 700

  hands.hold(:puff, 2, _ => false)
  expect hands.bench.width_at(72) >= torched.width_at(72) + 4 * mm
  expect hands.bench.width_at(32) == torched.width_at(32)
}

test "the air sets one spot of a hot lump, and a puff swells the rest" {
  var hands = hands_after([:heat_whole])
  hands.wait(3)
  hands.make(:air)
  hands.wait(5)
  chilled = copy hands.bench
  expect chilled.tool == 28 * mm and chilled.forces().furnace_mouth is none
  expect chilled.degrees_at(28) < 700 and chilled.glass.rings[glass.ring_count - 1].is_soft()

  hands.hold(:puff, 1, _ => false)
  expect hands.bench.width_at(48) > chilled.width_at(48) + 1 * mm

  // Soft glass by the pipe lengthens, and carries the rigid rings a little way along. So the ring
  // keeps its exact radius, and the place keeps the width that the readout shows.
  index = chilled.glass.ring_at(28 * mm) else panic("it's past the tip")
  expect hands.bench.glass.rings[index].radius == chilled.glass.rings[index].radius
  expect outline.in_mm(hands.bench.width_at(28)) == outline.in_mm(chilled.width_at(28))
}

test "a puff is brief, and a fast keyboard doesn't make it stronger" {
  var once = hands_after([:puff]), repeated = hands_after([:puff, :puff, :puff])
  once.wait(1)
  repeated.wait(1)
  expect once.bench == repeated.bench and not once.bench.forces().is_blowing
}

test "a puff or a pinch lasts a fifth of a second, unless the piece is slid into the furnace" {
  press = each(Move.puff, :pinch)
  var bench = after_moves([press]), ticks = 0
  while bench.forces() != Forces {} {
    bench.tick()
    ticks += 1
  }

  expect ticks == ticks_per_second / 5
  expect after_moves([press, each(Move.heat_to_tool, :heat_whole)]).forces() == Forces {}
}

test "each control stops at its ends" {
  expect after_moves([Move.tool_left; 99]).tool == 0
  expect after_moves([Move.tool_right; 99]).tool == bench_length
  expect after_moves([Move.spin_slower; 9]).spin is :stopped
  expect after_moves([Move.spin_faster; 9]).spin is :fast
  expect after_moves([:tilt_down, :tilt_down, :tilt_up]).tilt is :level
  expect after_moves([:tilt_up, :tilt_up, :tilt_down]).tilt is :level
}

test "each cause is warned of for two seconds, and then breaks the piece" {
  cause = each(Cause.all)
  var hands = Hands { bench: warned_of(cause) }, warned = 1
  expect hands.bench.warnings() == [cause.hazard]
  expect hands.bench.strain(cause.hazard).warned_ticks == 1
  for _ in 0..10 * ticks_per_second {
    hands.play(holding(cause.held, 1))
    warned = if hands.bench.warnings().has(cause.hazard) { warned + 1 } else { 0 }
    if hands.bench.loss is not none { break }
  }

  expect hands.bench.loss == cause.hazard and warned >= 2 * ticks_per_second
}

test "a broken piece stays as it broke" {
  var hands = hands_after([:puff])
  hands.wait(200)
  broken = copy hands.bench
  hands.play(holding(each(Move.all), 1))
  expect hands.bench.loss is not none and hands.bench == broken
}

test "heating it all, as the warning of cold says to, works from partway in too" {
  expect after_moves([:heat_to_tool, :heat_whole]).depth is :whole
  expect after_moves([:heat_whole, each(Move.heat_whole, :heat_to_tool)]).depth is :out
}

test "however a piece has been worked, a puff swells its hot, thin walls first" (
  gestures: Gestures,
) {
  var still = fumbled(:hot_lump, gestures)
  (still.depth, still.puff_ticks) = (:out, 0)
  var blown = copy still
  piece = copy still.glass
  blown.apply(:puff)
  blown.tick()
  still.tick()
  gains = List.filled_by(
    glass.ring_count,
    index => blown.glass.rings[index].radius - still.glass.rings[index].radius,
  )
  for first, one in piece.rings {
    if piece.middle(first) < 24 * mm
        or still.glass.rings[first].radius == 1 * mm
        or blown.glass.rings[first].radius == 80 * mm {
      continue
    }

    for second, other in piece.rings {
      if one.heat >= other.heat and piece.wall(first) <= piece.wall(second) {
        expect (gains[first] + 2) * other.radius >= (gains[second] - 2) * one.radius
      }
    }
  }
}
