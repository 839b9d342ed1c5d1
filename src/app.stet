// The state of the game, and what the player can do to it. There are no ports here.
import ./bench { Bench }
import ./orders { Order }
import ./ring { Spin }

pub data App {
  order: Order = :flask,
  bench: Bench = Bench.new(),
  // These only drive the animation: the ticks so far, the pipe's turns, and the ticks since the
  // piece broke.
  clock: Size = 0,
  turns: F64 = 0.0,
  broken_for: Size = 0,
}

table turns_per_tick(spin: Spin) -> F64 {
  :stopped => 0.0
  :slow    => 0.012
  :steady  => 0.035
  :fast    => 0.11
}

pub fn App.tick(edit self) {
  @bench.tick()
  @clock += 1
  @turns += turns_per_tick(@bench.spin)
  if @bench.loss is not none { @broken_for += 1 }
}

// Puts a fresh lump on the pipe.
pub fn App.begin(edit self, order: Order) {
  (@order, @bench, @broken_for) = (order, Bench.new(), 0)
}
