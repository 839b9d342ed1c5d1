// One piece being worked: the glass, and the controls that act on it as time passes.
part heeding, warnings

import ./glass { Glass }
import ./hazards { Hazard, Strain }
import ./outline { mm }
import ./ring { Forces, Jet, Offset, Spin, Tilt }

// The tool slides along this much of the bench, and the furnace stands just past it.
pub const bench_length = 232 * mm
pub const furnace_distance = 252 * mm

const tool_step = 4 * mm
const slide_per_tick = 30 * mm

// A terminal doesn't report a key's release, so each press of puff or pinch lasts this long. A key
// that's held renews it, and so does the same work however fast the keyboard repeats.
const press_ticks = 4

type PressTicks = Int where 0 <= it <= press_ticks

// How far the player has slid the piece into the furnace.
pub type Depth = out | to_tool | whole

pub type Move =
  | heat_to_tool
  | heat_whole
  | torch
  | air
  | puff
  | pinch
  | tool_left
  | tool_right
  | tilt_up
  | tilt_down
  | spin_slower
  | spin_faster

// All that can happen at the bench.
pub type Step = make(Move) | tick

pub type Bench {
  pub readonly glass: Glass,
  pub readonly tool: Size = 28 * mm,
  pub readonly spin: Spin = :steady,
  pub readonly tilt: Tilt = :level,
  pub readonly depth: Depth = :out,
  // The distance from the pipe to the furnace, which follows `depth` as the piece slides.
  pub readonly furnace_mouth: Offset = furnace_distance,
  // The jet that's playing on the glass at the tool, if one is.
  pub readonly jet: Jet? = none,
  // Time stands still until the first move that works the glass.
  pub readonly has_begun: Bool = false,
  puff_ticks: PressTicks = 0,
  pinch_ticks: PressTicks = 0,
  // For how long the player may still be reaching for a `t` that a warning asked for. Only
  // `time_douse` sets this.
  douse_ticks: Size = 0,
  // There's one for each hazard.
  strains: Strains = List.filled(Hazard.all.size, Strain.new()),
  // What broke the piece, if it's broken.
  pub readonly loss: Hazard? = none,
}
  // A piece is only ever lost to a hazard that it has been warned of for two seconds on end.
  claim if @loss is some(cause) {
    @strains[Int(cause)].warned_ticks >= 2 * ring.ticks_per_second
  }
  // In the furnace, the pipe is level, and the torch and the air are off.
  claim @depth is :out or (@tilt is :level and @jet is none)
  // Nothing that's done at the bench adds any glass or takes any away.
  claim every method {
    every index in 0..glass.ring_count {
      @glass.rings[index].glass == (old @glass).rings[index].glass
    }
  }
  // Nothing that's done at the bench changes the shape of a ring that has set.
  claim every method {
    every index, was in (old @glass).rings {
      if was.heat <= 700 * ring.degree {
        @glass.rings[index] == ring.Ring { ..was, heat: @glass.rings[index].heat }
      }
    }
  }

type Strains = List<Strain> where it.size == Hazard.all.size

pub fn Bench.new() -> Bench { Bench { glass: Glass.gather() } }

pub fn Bench.strain(self, hazard: Hazard) -> Strain { @strains[Int(hazard)] }

pub fn Bench.apply(edit self, move: Move) {
  // A move only sets the controls, so it takes time to shape the glass or to break it.
  claim @glass == old @glass, @strains == old @strains, @loss == old @loss

  if @loss is not none { return }
  if move is not :tool_left | :tool_right { @has_begun = true }

  is_passed_over = @passes_over(move)
  @time_douse(:make(move))
  if is_passed_over { return }

  // There's no room to work in the furnace, so these moves draw the piece out.
  if move is :puff | :pinch | :tilt_up | :tilt_down | :torch | :air { @depth = :out }

  match move {
    :heat_to_tool => @slide(if @depth is :out { :to_tool } else { :out })
    :heat_whole => @slide(if @depth is :whole { :out } else { :whole })
    :torch => @jet = if @jet is some(:torch) { none } else { :torch }
    :air => @jet = if @jet is some(:air) { none } else { :air }
    :puff => @puff_ticks = press_ticks
    :pinch => @pinch_ticks = press_ticks
    :tool_left => @tool = max(@tool - tool_step, 0)
    :tool_right => @tool = min(@tool + tool_step, bench_length)
    :tilt_up => @tilt = if @tilt is :down { :level } else { :up }
    :tilt_down => @tilt = if @tilt is :up { :level } else { :down }
    :spin_slower => @spin = Spin.all[max(Int(@spin) - 1, 0)]
    :spin_faster => @spin = Spin.all[min(Int(@spin) + 1, Spin.all.size - 1)]
  }
}

fn Bench.slide(edit self, depth: Depth) {
  @depth = depth
  (@tilt, @jet, @puff_ticks, @pinch_ticks) = (:level, none, 0, 0)
}

// Whether something is under way that's timed for the player's hands, and so can't be hurried: a
// warning, the wait for a `t` that one asked for, a puff or a pinch.
pub fn Bench.needs_usual_speed(self) -> Bool {
  not @warnings().is_empty() or @douse_ticks > 0 or @puff_ticks > 0 or @pinch_ticks > 0
}

pub fn Bench.forces(self) -> Forces {
  // The glass feels just the jet that's on, wherever the tool is now.
  claim if @jet is some(jet) { result.jet_at == (jet, @tool) } else { result.jet_at is none }

  Forces {
    furnace_mouth: if @furnace_mouth < furnace_distance { @furnace_mouth } else { none },
    is_blowing: @puff_ticks > 0,
    tilt: @tilt,
    spin: @spin,
    pinch_at: if @pinch_ticks > 0 { @tool } else { none },
    jet_at: @jet.map(jet => (jet, @tool)),
  }
}

// Lets one tick pass.
pub fn Bench.tick(edit self) {
  // The glass gets just one of its own ticks, under the controls as they were set.
  claim @glass
    == if (old self).has_begun and old @loss is none {
      (old @glass).after_tick(Forces {
        ..(old self).forces(),
        furnace_mouth: @forces().furnace_mouth,
      })
    } else {
      old @glass
    }

  // A warning's time is counted a tick at a time, and starts again whenever the warning stops.
  claim every hazard: Hazard {
    @strain(hazard) == (old self).strain(hazard)
      or @strain(hazard).warned_ticks
        == if @warnings().has(hazard) { (old self).strain(hazard).warned_ticks + 1 } else { 0 }
  }

  // Once a warning has been heeded, time alone can't bring its hazard back.
  claim every hazard: Hazard {
    if (old self).is_safe_from(hazard) { @is_safe_from(hazard) }
  }

  if not @has_begun or @loss is not none { return }

  goal = match @depth {
    :out => furnace_distance
    :to_tool => @tool
    :whole => -ring.furnace_fringe
  }

  @furnace_mouth += (goal - @furnace_mouth).clamp(-slide_per_tick, slide_per_tick)
  forces = @forces()
  @glass.tick(forces)
  @strains = Hazard.all.map(hazard => {
    @strain(hazard).after_tick(hazard, hazard.threat(@glass, forces))
  })

  @loss = Hazard.all.first_where(hazard => @strain(hazard).level >= hazards.breaking_strain)
  @puff_ticks = max(@puff_ticks - 1, 0)
  @pinch_ticks = max(@pinch_ticks - 1, 0)
  @time_douse(:tick)
}
