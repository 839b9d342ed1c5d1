// One piece being worked: the glass, and the controls that act on it as time passes.
import ./glass { Glass }
import ./outline { mm }
import ./ring { Forces, Spin, Tilt }

// The tool slides along this much of the bench, and the furnace stands just past it.
pub const bench_length = 232 * mm
pub const furnace_distance = 252 * mm

const tool_step = 4 * mm
const slide_per_tick = 30 * mm

// A terminal doesn't report a key's release, so each press of puff or pinch lasts this long. A key
// that's held renews it, and so does the same work however fast the keyboard repeats.
const press_ticks = 4

// How far the player has slid the piece into the furnace.
pub type Depth = out | to_tool | whole

pub type Move =
  | heat_to_tool
  | heat_whole
  | puff
  | pinch
  | tool_left
  | tool_right
  | tilt_up
  | tilt_down
  | spin_slower
  | spin_faster

pub type Bench {
  pub readonly glass: Glass,
  pub readonly tool: Size = 28 * mm,
  pub readonly spin: Spin = :steady,
  pub readonly tilt: Tilt = :level,
  pub readonly depth: Depth = :out,
  // The distance from the pipe to the furnace, which follows `depth` as the piece slides.
  pub readonly furnace_mouth: Int = furnace_distance,
  // Time stands still until the first move that works the glass.
  pub readonly has_begun: Bool = false,
  puff_ticks: Size = 0,
  pinch_ticks: Size = 0,
}

pub fn Bench.new() -> Bench { Bench { glass: Glass.gather() } }

pub fn Bench.apply(edit self, move: Move) {
  if move is not :tool_left | :tool_right { @has_begun = true }

  // There's no room to work in the furnace, so these moves draw the piece out.
  if move is :puff | :pinch | :tilt_up | :tilt_down { @depth = :out }

  match move {
    :heat_to_tool => @slide(:to_tool)
    :heat_whole => @slide(:whole)
    :puff => @puff_ticks = press_ticks
    :pinch => @pinch_ticks = press_ticks
    :tool_left => @tool = max(@tool - tool_step, 0)
    :tool_right => @tool = min(@tool + tool_step, bench_length)
    :tilt_up => @tilt = if @tilt is :down { :level } else { :up }
    :tilt_down => @tilt = if @tilt is :up { :level } else { :down }
    :spin_slower => @spin = Spin.all[max(Int(@spin) - 1, 0)]
    :spin_faster => @spin = Spin.all[min(Int(@spin) + 1, Spin.all.size - 1)]
  }
}

// Slides the piece in, or out if it's in already.
fn Bench.slide(edit self, depth: Depth) {
  @depth = if @depth is :out { depth } else { :out }
  (@tilt, @puff_ticks, @pinch_ticks) = (:level, 0, 0)
}

pub fn Bench.forces(self) -> Forces {
  Forces {
    furnace_mouth: if @furnace_mouth < furnace_distance { @furnace_mouth } else { none },
    is_blowing: @puff_ticks > 0,
    tilt: @tilt,
    spin: @spin,
    pinch_at: if @pinch_ticks > 0 { @tool } else { none },
  }
}

// Lets one tick pass.
pub fn Bench.tick(edit self) {
  if not @has_begun { return }

  goal = match @depth {
    :out => furnace_distance
    :to_tool => @tool
    :whole => -ring.furnace_fringe
  }

  @furnace_mouth += (goal - @furnace_mouth).clamp(-slide_per_tick, slide_per_tick)
  @glass.tick(@forces())
  @puff_ticks = max(@puff_ticks - 1, 0)
  @pinch_ticks = max(@pinch_ticks - 1, 0)
}
