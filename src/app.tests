import ./bench { Step }
import ./hands { Cause, Gestures, Hands, following_the_method, steps_in, warned_of }
import ./ring { ticks_per_second }

fn hurrying(take bench: Bench) -> App { App { bench, is_hurrying: true } }

// Returns how many ticks each of the next beats takes.
fn App.pace(edit self, beats: Size) -> List<Int> {
  var ticks = List<Int>()
  for _ in 0..beats {
    before = @clock
    @beat()
    ticks.push(@clock - before)
  }

  ticks
}

test "a beat is one tick, or four in a hurry" {
  var app = App {}
  app.apply(:heat_whole)
  expect app.pace(2) == [1, 1]
  app.is_hurrying = true
  expect app.pace(2) == [4, 4]
}

test "a puff or a pinch ends the hurry, and no other move does" {
  move = each(Move.all)
  var app = hurrying(Bench.new())
  app.apply(move)
  expect app.pace(6) == List.filled(6, if move is :puff | :pinch { 1 } else { 4 })
}

test "a puff or a pinch lasts its fifth of a second, even if a hurry begins during it" {
  var app = App {}
  app.apply(each(Move.puff, :pinch))
  app.is_hurrying = true
  expect app.pace(3) == [1, 1, 1] and app.bench.forces() != ring.Forces {}
  expect app.pace(2) == [4, 4] and app.bench.forces() == ring.Forces {}
}

test "a hurried beat stops at the first tick of a warning, whichever tick that is" {
  var app = App {}
  app.apply(:air)
  _ = app.pace(each(0..4))
  app.is_hurrying = true
  while app.bench.warnings().is_empty() { app.beat() }
  expect app.bench.strain(:chill).warned_ticks == 1
}

test "every warning runs out at its usual speed in a hurry" {
  cause = each(Cause.all)
  var app = App { bench: warned_of(cause) }
  while app.bench.loss is none {
    if cause.held is some(move) { app.apply(move) }
    app.is_hurrying = true
    expect app.pace(1) == [1]
  }
}

test "the hurry goes on once a warning has gone" {
  var app = hurrying(warned_of(:left_to_cool))
  app.apply(:heat_whole)
  while not app.bench.warnings().is_empty() { app.beat() }
  expect app.pace(2) == [4, 4]
}

test "in a hurry, a late t is passed over for two seconds on the clock, and no longer" {
  var app = hurrying(warned_of(:torched_thin))
  app.apply(each(Move.heat_whole, :heat_to_tool))
  _ = app.pace(2 * ticks_per_second - 1)
  var later = copy app
  app.apply(:torch)
  expect app.bench.jet is none and app.bench.depth is not :out
  later.beat()
  later.apply(:torch)
  expect later.bench.jet == :torch
}

// Takes the steps, and hurries wherever that can't overshoot a move. Returns the number of beats.
fn App.hurry_through(edit self, steps: [Step]) -> Size {
  var at = 0, beats = 0
  while at < steps.size {
    if steps[at] is :make(move) {
      @apply(move)
      at += 1
    } else {
      @is_hurrying = steps[at..].first_items(4).count(step => step is :tick) == 4
      at += @pace(1)[0]
      beats += 1
    }
  }

  beats
}

test "each order's method makes the same piece for the same pay in a hurry, and sooner" {
  order = each(Order.all)
  method = following_the_method(order)
  var patient = App { order, bench: method.bench }, hasty = App { order }
  expect hasty.hurry_through(method.steps) < method.steps.count(step => step is :tick)
  patient.crack_off("a")
  hasty.crack_off("a")
  expect hasty.bench == patient.bench and hasty.sale == patient.sale
  expect hasty.shelf.pieces == patient.shelf.pieces and hasty.shelf.purse() > 0
}

test "the same moves at the same ticks give the same bench, hurried or not" (
  cause: Cause?,
  gestures: Gestures,
) {
  bench = if cause is some(first) { warned_of(first) } else { Bench.new() }
  var app = App { bench }, patient = Hands { bench }
  patient.play(steps_in(gestures))
  _ = app.hurry_through(steps_in(gestures))
  expect app.bench == patient.bench
}
