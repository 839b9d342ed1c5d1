// A player for the tests, who works the glass by the bench's own moves.
import extra/tui { Key }
import ./bench { Bench, Move, Step }
import ./hazards { Hazard }
import ./orders { Order }
import ./outline { mm }
import ./ring { ticks_per_second }

// `steps` has all that has been done so far.
pub data Hands { bench: Bench = Bench.new(), steps: List<Step> = [] }

pub fn Hands.play(edit self, steps: [Step]) {
  for step in steps {
    match step {
      :make(move) => @bench.apply(move)
      :tick => @bench.tick()
    }
  }

  @steps.extend(steps)
}

pub fn Hands.make(edit self, move: Move) { @play([:make(move)]) }

// This many ticks, with the move before each if there is one.
pub fn holding(move: Move?, ticks: Size) -> List<Step> {
  once: List<Step> = if move is some(held) { [:make(held), :tick] } else { [:tick] }
  List.filled(ticks, once).join([])
}

// Makes a move on every tick, until `is_done` or for this many seconds.
pub fn Hands.hold(edit self, move: Move?, seconds: Int, is_done: fn(Bench) -> Bool) {
  for _ in 0..seconds * ticks_per_second {
    if is_done(@bench) { return }
    @play(holding(move, 1))
  }
}

pub fn Hands.wait(edit self, seconds: Int) { @hold(none, seconds, _ => false) }

pub fn Hands.place_tool(edit self, at: Int) {
  @hold(:tool_right, 5, now => now.tool >= at * mm)
  @hold(:tool_left, 5, now => now.tool <= at * mm)
}

// Turns the furnace, the torch or the air on for this long, and then off again.
pub fn Hands.turn_on_for(edit self, move: Move, seconds: Int) {
  @make(move)
  @wait(seconds)
  @make(move)
}

pub fn Hands.stretch_to(edit self, length: Int) {
  @hold(:tilt_down, 9, now => now.glass.length() >= length * mm)
  if @bench.tilt is :down { @make(:tilt_up) }
}

fn Hands.widen_to(edit self, move: Move, width: Int) {
  @hold(move, 6, now => 2 * now.glass.outline().widest() >= width * mm)
}

fn Hands.puff_to_length(edit self, length: Int) {
  @hold(:puff, 12, now => now.glass.length() >= length * mm)
}

pub fn made_by_the_method(order: Order) -> Bench { following_the_method(order).bench }

// Follows the method that the order shows.
pub fn following_the_method(order: Order) -> Hands {
  var hands = Hands {}
  match order {
    :flask => {
      hands.stretch_to(140)
      hands.place_tool(96)
      hands.turn_on_for(:heat_to_tool, 6)
      hands.widen_to(:puff, 68)
    }
    :float => for _ in 0..2 {
      hands.turn_on_for(:heat_whole, 3)
      hands.widen_to(:puff, 80)
    }
    :vase => {
      hands.stretch_to(85)
      hands.turn_on_for(:heat_whole, 3)
      hands.widen_to(:puff, 69)
    }
    :vial => {
      for _ in 0..2 {
        hands.turn_on_for(:heat_whole, 3)
        hands.stretch_to(175)
      }

      hands.widen_to(:puff, 34)
    }
    :gourd => {
      hands.stretch_to(90)
      hands.turn_on_for(:heat_whole, 3)
      hands.widen_to(:puff, 60)
      hands.place_tool(68)
      hands.turn_on_for(:heat_whole, 3)
      hands.hold(:pinch, 2, _ => false)
    }
    :decanter => {
      hands.stretch_to(120)
      hands.place_tool(76)
      hands.turn_on_for(:heat_to_tool, 5)
      hands.widen_to(:puff, 66)
      hands.turn_on_for(:heat_to_tool, 4)
      hands.widen_to(:spin_faster, 86)
    }
    :retort => {
      hands.stretch_to(130)
      hands.place_tool(84)
      hands.turn_on_for(:heat_to_tool, 5)
      hands.widen_to(:puff, 52)
      hands.turn_on_for(:heat_whole, 2)
      hands.hold(:spin_slower, 9, now => now.glass.outline().lowest() >= 28 * mm)
    }
    :pipette => {
      hands.place_tool(40)
      hands.hold(:pinch, 3, _ => false)
      hands.turn_on_for(:heat_whole, 4)
      hands.stretch_to(150)
      hands.place_tool(76)
      hands.turn_on_for(:torch, 5)
      hands.puff_to_length(174)
    }
    :beads => {
      hands.stretch_to(115)
      hands.turn_on_for(:heat_whole, 3)
      hands.puff_to_length(140)
      hands.place_tool(32)
      hands.turn_on_for(:torch, 4)
      hands.puff_to_length(156)
      for waist in [108, 60] {
        hands.place_tool(waist)
        hands.turn_on_for(:torch, 2)
        hands.hold(:pinch, 2, _ => false)
      }
    }
    :dumbbell => {
      hands.stretch_to(110)
      hands.place_tool(56)
      hands.turn_on_for(:heat_whole, 5)
      hands.hold(:pinch, 4, _ => false)
      hands.turn_on_for(:heat_whole, 3)
      hands.turn_on_for(:air, 2)
      hands.puff_to_length(128)
      hands.place_tool(28)
      hands.turn_on_for(:torch, 3)
      hands.puff_to_length(148)
    }
  }

  hands
}

// Every way to lose a piece. `held` is the move that has to be kept up, if there is one.
pub table Cause  | hazard: Hazard | held: Move? {
  blown_thin     | :burst         | :puff
  stretched_thin | :burst         | none
  spun_thin      | :burst         | none
  left_to_cool   | :chill         | none
  aired_cold     | :chill         | none
  pinched_cold   | :crush         | :pinch
  spun_slowly    | :slump         | none
  not_spun       | :slump         | none
  stretched_long | :tear          | none
  blown_long     | :tear          | :puff
  torched_thin   | :melt          | none
}

fn Hands.hold_until_warned(edit self, move: Move?, hazard: Hazard) {
  @hold(move, 200, now => now.warnings().has(hazard))
}

// Returns a bench on the first tick of a warning that has this cause and no other.
pub fn warned_of(cause: Cause) -> Bench {
  var hands = Hands {}
  hands.turn_on_for(:heat_whole, 5)
  match cause.hazard {
    :burst => {
      hands.hold(:puff, 5, _ => false)
      hands.turn_on_for(:heat_whole, 4)
      hands.hold_until_warned(:puff, :burst)
      hands.hold(:puff, 1, _ => false)
    }
    :chill | :crush => hands.wait(30)
    :slump => hands.stretch_to(150)
    :tear => {
      hands.stretch_to(190)
      hands.turn_on_for(:heat_whole, 4)
      hands.stretch_to(222)
    }
    :melt => {
      hands.bench = made_by_the_method(:flask)
      hands.place_tool(120)
    }
  }

  // This also gives any warning so far the time to pass.
  if cause.hazard is :burst | :slump | :tear { hands.turn_on_for(:heat_whole, 4) }
  settings: List<Move> = match cause {
    :stretched_thin | :stretched_long => [:tilt_down]
    :spun_thin => [:spin_faster]
    :spun_slowly => [:heat_whole, :spin_slower]
    :not_spun => [:spin_slower, :spin_slower]
    :aired_cold => [:air]
    :torched_thin => [:torch]
    :blown_thin | :left_to_cool | :pinched_cold | :blown_long => []
  }

  for move in settings { hands.make(move) }
  hands.hold_until_warned(cause.held, cause.hazard)
  hands.bench
}

// Returns a bench that warns of cold by the pipe, and also of this cause's hazard at the far end,
// which was kept hot and is now being stretched.
pub fn also_cold(cause: Cause) -> Bench {
  var hands = Hands { bench: warned_of(cause) }
  hands.make(:tilt_up)
  hands.place_tool(hands.bench.glass.length() / mm * 2 / 3)
  hands.make(:heat_to_tool)
  hands.hold_until_warned(none, :chill)
  hands.hold_until_warned(:tilt_down, cause.hazard)
  hands.bench
}

// Returns a flask whose neck has gone cold while its bulb is being torched, once it warns of both.
// The torch is lit when the neck is down to this many degrees, which decides which warning leads.
pub fn cold_and_melting(degrees: Int) -> Bench {
  var hands = Hands { bench: made_by_the_method(:flask) }
  hands.place_tool(120)
  hands.hold(none, 200, now => now.glass.rings.any(each => each.heat < degrees * ring.degree))
  hands.make(:torch)
  hands.hold_until_warned(none, :chill)
  hands.hold_until_warned(none, :melt)
  hands.bench
}

// Returns a piece that's in no danger, but will soon sag if it isn't turned.
pub fn stretched_and_hot() -> Bench {
  var hands = Hands {}
  hands.turn_on_for(:heat_whole, 5)
  hands.stretch_to(150)
  hands.turn_on_for(:heat_whole, 4)
  hands.bench
}

// Returns a lump that has been reheated and tilted up until it's this short, or as near as it gets.
pub fn shortened_to(length: Int) -> Bench {
  var hands = Hands {}
  for _ in 0..20 {
    if hands.bench.glass.length() <= length * mm { break }
    hands.turn_on_for(:heat_whole, 5)
    hands.hold(:tilt_up, 5, now => now.glass.length() <= length * mm)
  }

  hands.turn_on_for(:heat_whole, 5)
  hands.bench
}

// Returns a piece that's 10 mm long, and pinched until its walls are far thicker than it's wide.
pub fn pinched_stub() -> Bench {
  var hands = Hands { bench: shortened_to(10) }
  hands.place_tool(4)
  hands.hold(:pinch, 4, _ => false)
  hands.wait(1)
  hands.bench
}

// Reads the keys that a warning names in brackets, as a player would.
pub fn keys_named(warning: Str) -> List<Key> {
  var keys = List<Key>()
  for rest in warning.split('(').list()[1..] {
    (name, times) = rest.cut(')').0.cut(' ')
    key: Key = if name == "↑" { :up } else { :char(name.char_list()[0]) }
    keys.extend(List.filled(if times == "twice" { 2 } else { 1 }, key))
  }

  keys
}

// Reads what a warning says not to do, as a player would, and returns whether that covers a move.
pub fn is_ruled_out(move: Move, warning: Str, bench: Bench) -> Bool {
  var after = copy bench
  after.apply(move)
  banned = warning.cut_text("Don't").1 else ""
  [
    banned.contains("puff") and move is :puff,
    banned.contains("pinch until this has gone") and move is :pinch,
    banned.contains("tilt down") and after.tilt is :down,
    banned.contains("spin fast") and after.spin is :fast,
    warning.contains("Keep the spin steady") and after.spin is not :steady,
    warning.contains("Leave it in the furnace") and after.depth is not :whole,
    warning.contains("Keep the torch off") and after.jet is some(:torch),
  ].has(true)
}

pub data Gesture { move: Move?, quarter_seconds: Int where 0 <= it <= 16 }
pub type Gestures = List<Gesture> where it.size <= 20

// A move that's a setting is made once, and the rest are held.
pub fn steps_in(gestures: [Gesture]) -> List<Step> {
  var steps = List<Step>()
  for gesture in gestures {
    is_held = gesture.move is some(:puff | :pinch | :tool_left | :tool_right)
    for tick in 0..gesture.quarter_seconds * ticks_per_second / 4 {
      steps.extend(holding(if tick == 0 or is_held { gesture.move } else { none }, 1))
    }
  }

  steps
}

type Length = Int where 6 <= it <= 57

// All but the lump are shapes that random moves would seldom reach.
pub type Start = hot_lump | made(Order) | shortened(Length) | endangered(Cause)

// Works on from a start, with no plan.
pub fn fumbled(start: Start, gestures: Gestures) -> Bench {
  var hands = Hands {}
  match start {
    :hot_lump => hands.turn_on_for(:heat_whole, 4)
    :made(order) => hands.bench = made_by_the_method(order)
    :shortened(length) => hands.bench = shortened_to(length)
    :endangered(cause) => hands.bench = warned_of(cause)
  }

  hands.play(steps_in(gestures))
  hands.bench
}
