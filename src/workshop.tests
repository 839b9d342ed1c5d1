// The player in these tests knows only the words of a warning, and which key makes which move.
import ./hands { Cause, Gestures, keys_named, moves_in, warned_of }
import ./ring { ticks_per_second }

const slowest_reaction = 3 * ticks_per_second / 2

type Reaction = Int where 1 <= it <= slowest_reaction

// Makes these moves, one to a tick, but reads each warning once, when it has been up for `reaction`
// ticks. The player then presses the keys that it names, and no others until the warnings have
// gone.
fn play_with_care(edit bench: Bench, plan: [Move?], reaction: Reaction) {
  var is_waiting = false
  for step in plan {
    for hazard in bench.warnings() {
      if bench.strain(hazard).warned_ticks != reaction { continue }
      is_waiting = true
      for key in keys_named(warning(bench, hazard)) {
        (_, move) =
          moves.first_where(((bound, _)) => bound == key) else panic("it names no key of ours")
        bench.apply(move)
      }
    }

    if bench.warnings().is_empty() { is_waiting = false }
    if not is_waiting and step is some(move) { bench.apply(move) }
    bench.tick()
  }
}

fn rest(seconds: Int) -> List<Move?> { List.filled(seconds * ticks_per_second, none) }

test "doing what a warning says saves the piece, however the controls were set" {
  cause = each(Cause.all)
  start = warned_of(cause)
  spins: List<List<Move?>> = [
    [],
    [:spin_slower],
    [:spin_slower, :spin_slower],
    [:spin_faster],
    [:spin_faster, :spin_faster],
  ]
  stances: List<Move?> = [none, :tilt_up, :tilt_down, :heat_to_tool, :heat_whole]
  for spin in spins {
    for stance in stances {
      for held in [none, some(Move.puff), some(Move.pinch)] {
        var bench = copy start
        plan = spin + [stance] + List.filled(slowest_reaction, held) + rest(9)
        play_with_care(edit bench, plan, slowest_reaction)
        expect bench.loss is none and not bench.warnings().has(cause.hazard)
      }
    }
  }
}

test "a player who heeds every warning never loses a piece" (
  cause: Cause?,
  gestures: Gestures,
  reaction: Reaction,
) {
  var bench = if cause is some(first) { warned_of(first) } else { Bench.new() }
  play_with_care(edit bench, moves_in(gestures) + rest(20), reaction)
  expect bench.loss is none
}

test "a warning says to let go of any key that would break the piece" {
  cause = each(Cause.blown_thin, :blown_long, :pinched_cold)
  words = if cause.held is some(:puff) { "Don't puff" } else { "Don't pinch" }
  expect warning(warned_of(cause), cause.hazard).contains(words)
}
