// The proof that doing what a warning says saves the piece. The game runs none of this.
part of bench

// Makes the presses that a warning names, and then lets go of every key for this many ticks.
pub fn after_heeding(start: Bench, hazard: Hazard, ticks: Size) -> Bench {
  // If the warning had been up for a second and a half or less, that hazard never breaks the piece.
  // Cold is left to the tests, since it takes the furnace some time to mend.
  claim if is_in_time(start, hazard) { result.loss != hazard }

  var bench = copy start
  for fix in start.remedy(hazard) {
    for _ in 0..fix.presses { bench.apply(fix.move) }
  }

  for _ in 0..ticks {
    invariant if is_in_time(start, hazard) { bench.is_safe_from(hazard) }

    bench.tick()
  }

  bench
}

// Makes the presses that two warnings name. The player reads both before pressing any.
pub fn after_heeding_both(start: Bench, first: Hazard, second: Hazard) -> Bench {
  // Whichever comes first, neither warning's keys undo the other's, so neither has more to ask.
  claim if start.loss is none
      and first != second
      and start.strain(first).is_warning()
      and start.strain(second).is_warning() {
    result.remedy(first).is_empty() and result.remedy(second).is_empty()
  }

  var bench = copy start
  for fix in start.remedy(first) {
    for _ in 0..fix.presses { bench.apply(fix.move) }
  }

  for fix in start.remedy(second) {
    for _ in 0..fix.presses { bench.apply(fix.move) }
  }

  bench
}

spec fn is_in_time(bench: Bench, hazard: Hazard) -> Bool {
  hazard is not :chill
    and bench.loss is none
    and bench.strain(hazard).warned_ticks <= 3 * ring.ticks_per_second / 2
}

// No setting feeds the hazard, and what's left of the last puff or pinch is too little to break the
// piece.
spec fn Bench.is_safe_from(self, hazard: Hazard) -> Bool {
  (is_set_safely, ticks_left) = match hazard {
    :burst => (@tilt is not :down and @spin is not :fast, @puff_ticks)
    :chill => (false, 0)
    :crush => (true, @pinch_ticks)
    :slump => (@spin.sag == 0, 0)
    :tear => (@tilt is not :down, @puff_ticks)
    :melt => (@jet is not some(:torch), 0)
  }

  is_set_safely
    and @loss != hazard
    and @strain(hazard).level + hazard.builds * ticks_left < hazards.breaking_strain
}
