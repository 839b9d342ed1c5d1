import ./ring { ticks_per_second }

fn Bench.wait(edit self, seconds: Int) {
  for _ in 0..seconds * ticks_per_second { @tick() }
}

fn after_moves(moves: [Move]) -> Bench {
  var bench = Bench.new()
  for move in moves { bench.apply(move) }
  bench
}

test "the glass waits for the first move, though the tool can be placed" {
  var bench = after_moves([:tool_right])
  bench.wait(5)
  expect bench.glass == Glass.gather()
  bench.apply(:puff)
  bench.wait(1)
  expect bench.glass != Glass.gather()
}

test "the piece slides into the furnace as far as the tool, or all the way, and out again" {
  var bench = after_moves([:tilt_down, :tool_right, :heat_to_tool])
  bench.wait(1)
  expect bench.forces() == Forces { furnace_mouth: 32 * mm }
  bench.apply(:heat_to_tool)
  bench.wait(1)
  expect bench.forces() == Forces {}
  bench.apply(:heat_whole)
  bench.wait(1)
  expect bench.furnace_mouth < 0
}

test "working the piece draws it out of the furnace, but turning it doesn't" {
  expect after_moves([:heat_whole, each(Move.puff, :pinch, :tilt_up, :tilt_down)]).depth is :out
  expect after_moves([:heat_whole, :spin_faster, :tool_left]).depth is :whole
}

test "a puff is brief, and a fast keyboard doesn't make it stronger" {
  var once = after_moves([:puff]), repeated = after_moves([:puff, :puff, :puff])
  once.wait(1)
  repeated.wait(1)
  expect once == repeated and not once.forces().is_blowing
}

test "each control stops at its ends" {
  expect after_moves([Move.tool_left; 99]).tool == 0
  expect after_moves([Move.tool_right; 99]).tool == bench_length
  expect after_moves([Move.spin_slower; 9]).spin is :stopped
  expect after_moves([Move.spin_faster; 9]).spin is :fast
  expect after_moves([:tilt_down, :tilt_down, :tilt_up]).tilt is :level
  expect after_moves([:tilt_up, :tilt_up, :tilt_down]).tilt is :level
}
