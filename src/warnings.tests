// A warning's words, and the presses that are passed over for its sake. heeding.tests has whether
// doing what it says saves the piece.
import extra/tui
import ./hands { Cause, warned_of }
import ./ring { ticks_per_second }

test "a warning says to let go of any key that would break the piece" {
  cause = each(Cause.blown_thin, :blown_long, :pinched_cold)
  words = if cause.held is some(:puff) { "Don't puff" } else { "Don't pinch" }
  expect warned_of(cause).warning(cause.hazard).contains(words)
}

test "every warning fits on the smallest screen, however the controls are set" {
  var bench = Bench.new()
  for spin in [Move.spin_slower, :spin_slower] + List.filled(each(0..4), Move.spin_faster) {
    bench.apply(spin)
  }

  bench.apply(each(Move.torch, :air, :tool_left))
  bench.apply(each(Move.tilt_down, :tilt_up, :heat_whole))

  // The fuse and the margins take 13 columns.
  expect tui.display_width(bench.warning(each(Hazard.all))) + 13 <= 80
}

test "only the one t that a warning asked for is passed over, and only for two seconds" {
  var bench = warned_of(:torched_thin)
  bench.apply(each(Move.heat_whole, :heat_to_tool))
  var later = copy bench
  bench.apply(:torch)
  expect bench.jet is none and bench.depth is not :out
  bench.apply(:torch)
  expect bench.jet == :torch and bench.depth is :out

  for _ in 0..2 * ticks_per_second { later.tick() }
  later.apply(:torch)
  expect later.jet == :torch and later.depth is :out
}

test "a torch that was put out by t or c can be lit again at once, even during its warning" {
  var bench = warned_of(:torched_thin)
  bench.apply(each(Move.torch, :air))
  bench.apply(:torch)
  expect bench.jet == :torch
}
