// The state of the game, and what the player can do to it. There are no ports here.
import ./bench { Bench }
import ./orders { Order }
import ./remarks { Remark }
import ./ring { Spin }
import ./verdict { Verdict }

pub data Sale { verdict: Verdict, remarks: List<Remark> }

pub data App {
  order: Order = :flask,
  bench: Bench = Bench.new(),
  // This is set once the piece has been cracked off.
  sale: Sale? = none,
  // These only drive the animation: the ticks so far, the pipe's turns, and the ticks since the
  // piece broke.
  clock: Size = 0,
  turns: F64 = 0.0,
  broken_for: Size = 0,
}

table turns_per_tick(spin: Spin) -> F64 {
  :stopped => 0.0
  :slow    => 0.012
  :steady  => 0.035
  :fast    => 0.11
}

pub fn App.tick(edit self) {
  @bench.tick()
  @clock += 1
  @turns += turns_per_tick(@bench.spin)
  if @bench.loss is not none { @broken_for += 1 }
}

// Puts a fresh lump on the pipe.
pub fn App.begin(edit self, order: Order) {
  (@order, @bench, @sale, @broken_for) = (order, Bench.new(), none, 0)
}

// Whether there's a piece on the pipe that has been worked, and isn't broken or sold.
pub fn App.is_working(self) -> Bool { @bench.has_begun and @bench.loss is none and @sale is none }

// Takes the piece off the pipe and hands it to the customer.
pub fn App.crack_off(edit self) {
  if not @is_working() { return }
  (piece, design) = (@bench.glass, @order.design())
  @sale = Sale { verdict: verdict.judge(piece, design), remarks: remarks.remarks_on(piece, design) }
}
