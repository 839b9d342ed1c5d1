// The player in these tests knows only the words of a warning, and which key makes which move.
import ./hands {
  Cause, Gesture, Gestures, also_cold, cold_and_melting, holding, is_ruled_out, keys_named,
  steps_in, warned_of,
}
import ./ring { ticks_per_second }
import ./workshop { moves }

const slowest_reaction = 3 * ticks_per_second / 2

type Reaction = Int where 1 <= it <= slowest_reaction

fn press_keys_in(edit bench: Bench, words: Str) {
  for key in keys_named(words) {
    (_, move) =
      moves.first_where(((bound, _)) => bound == key) else panic("it names no key of ours")
    bench.apply(move)
  }
}

// Reads each warning that has now been up for `reaction` ticks, and presses the keys that it names.
// Returns whether there was one.
fn heed_due_warnings(edit bench: Bench, reaction: Reaction) -> Bool {
  due = bench.warnings().filter(hazard => bench.strain(hazard).warned_ticks == reaction)
  for words in due.map(hazard => bench.warning(hazard)) { press_keys_in(edit bench, words) }
  not due.is_empty()
}

// Follows the plan, but heeds each warning once, and then makes no other move until the warnings
// have gone.
fn play_with_care(edit bench: Bench, plan: [Step], reaction: Reaction) {
  var is_waiting = heed_due_warnings(edit bench, reaction)
  for step in plan {
    match step {
      :make(move) => if not is_waiting { bench.apply(move) }
      :tick => {
        bench.tick()
        if heed_due_warnings(edit bench, reaction) { is_waiting = true }
        if bench.warnings().is_empty() { is_waiting = false }
      }
    }
  }
}

fn rest(seconds: Int) -> List<Step> { holding(none, seconds * ticks_per_second) }

test "doing what a warning says saves the piece, however the controls were set" {
  cause = each(Cause.all)
  start = warned_of(cause)
  spins: List<List<Move?>> = [
    [],
    [:spin_slower],
    [:spin_slower, :spin_slower],
    [:spin_faster],
    [:spin_faster, :spin_faster],
  ]
  stances: List<Move?> = [none, :tilt_up, :tilt_down, :heat_to_tool, :heat_whole]

  // A pinch can cool a melting wall before its warning is read. The torch then stays lit, and a
  // second warning comes, which needs time to be heeded and to ease.
  afterward = rest(if cause is :torched_thin { 12 } else { 9 })
  for spin in spins {
    for stance in stances {
      for held in [none, some(Move.puff), some(Move.pinch)] {
        var bench = copy start
        settings = (spin + [stance]).flat_map(move => holding(move, 1))
        plan = settings + holding(held, slowest_reaction) + afterward
        play_with_care(edit bench, plan, slowest_reaction)
        expect bench.loss is none and not bench.warnings().has(cause.hazard)
      }
    }
  }
}

test "a player who heeds every warning never loses a piece" (
  cause: Cause?,
  gestures: Gestures,
  reaction: Reaction,
) {
  var bench = if cause is some(first) { warned_of(first) } else { Bench.new() }
  play_with_care(edit bench, steps_in(gestures) + rest(20), reaction)
  expect bench.loss is none
}

// Returns the bench just after its warning was heeded, as late as it may be.
fn heeded_late(cause: Cause) -> Bench {
  var bench = warned_of(cause)
  for _ in 1..slowest_reaction {
    if cause.held is some(move) { bench.apply(move) }
    bench.tick()
  }

  press_keys_in(edit bench, bench.warning(cause.hazard))
  bench
}

// Goes on working for as long as a warning is up, and makes each gesture unless it says not to.
fn work_on(take start: Bench, hazard: Hazard, gestures: [Gesture]) -> Bench {
  var bench = start
  for gesture in gestures {
    is_allowed = gesture.move is some(move) and not is_ruled_out(move, bench.warning(hazard), bench)
    for step in steps_in([gesture]) {
      if not bench.warnings().has(hazard) { return bench }
      match step {
        :make(made) => if is_allowed { bench.apply(made) }
        :tick => bench.tick()
      }
    }
  }

  bench
}

fn for_seconds(seconds: Int, move: Move) -> Gesture {
  Gesture { move, quarter_seconds: 4 * seconds }
}

test "a thin piece's warning rules out a fast spin and a stretch" {
  next = for_seconds(1, each(Move.spin_faster, :tilt_down))
  expect work_on(heeded_late(:blown_thin), :burst, [next]).loss is none
}

test "a stiff piece's warning rules out a pinch, even once it's reheated" {
  gestures = [Gesture { move: :heat_whole, quarter_seconds: each(1..=16) }, for_seconds(4, :pinch)]
  expect work_on(heeded_late(:pinched_cold), :crush, gestures).loss is none
}

test "once a warning is heeded, no two moves that it allows can break the piece that way" {
  cause = each(Cause.all)
  start = heeded_late(cause)
  for first in Move.all {
    for second in Move.all {
      gestures = [Gesture { move: first, quarter_seconds: 1 }, for_seconds(2, second)]
      expect work_on(start, cause.hazard, gestures).loss != cause.hazard
    }
  }
}

test "a player who keeps to a warning's words can go on working" (
  cause: Cause,
  gestures: Gestures,
) {
  expect work_on(heeded_late(cause), cause.hazard, gestures).loss != cause.hazard
}

test "pressing the keys of two warnings, from the top down, saves a piece that's cold and long" {
  var bench = also_cold(:stretched_long)
  expect bench.warnings() == [:chill, :tear]
  for words in bench.warnings().map(hazard => bench.warning(hazard)) {
    press_keys_in(edit bench, words)
  }

  for _ in rest(20) { bench.tick() }
  expect bench.loss is none
}

test "cold and another warning can be heeded in either order, however soon the second follows" {
  cause = each(Cause.stretched_long, :stretched_thin)
  start = also_cold(cause)
  expect start.warnings().has(:chill) and start.warnings().has(cause.hazard)
  for (first, second) in [(Hazard.chill, cause.hazard), (cause.hazard, Hazard.chill)] {
    for delay in 0..slowest_reaction {
      var bench = copy start
      press_keys_in(edit bench, start.warning(first))
      for _ in 0..delay { bench.tick() }
      press_keys_in(edit bench, start.warning(second))

      // Any warning that comes up after these is heeded too.
      play_with_care(edit bench, rest(20), 1)
      expect bench.loss is none
    }
  }
}

test "cold and melting can be heeded in either order, however soon the second follows" {
  start = cold_and_melting(each(355, 360, 365))
  expect start.warnings() == [:chill, :melt]
  for (first, second) in [(Hazard.chill, Hazard.melt), (Hazard.melt, Hazard.chill)] {
    for delay in 0..=slowest_reaction - start.strain(second).warned_ticks {
      var bench = copy start
      press_keys_in(edit bench, start.warning(first))
      for _ in 0..delay { bench.tick() }
      press_keys_in(edit bench, start.warning(second))
      for _ in rest(5) { bench.tick() }
      expect bench.loss is none and bench.warnings().is_empty()
      expect bench.jet is none and bench.depth is :whole
    }
  }
}

test "doing what a warning says saves the piece, with either jet playing anywhere on it" {
  cause = each(Cause.all)
  var start = warned_of(cause)
  for _ in 0..start.tool / (4 * mm) { start.apply(:tool_left) }
  while start.tool < start.glass.length() {
    for jet in [Move.torch, :air] {
      var bench = copy start
      bench.apply(jet)
      play_with_care(edit bench, holding(cause.held, slowest_reaction) + rest(15), slowest_reaction)
      expect bench.loss is none
    }

    for _ in 0..5 { start.apply(:tool_right) }
  }
}
