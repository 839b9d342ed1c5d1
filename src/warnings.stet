// What a warning asks of the player, and its words. banners.stet puts them on the screen.
part of bench

// The hazards that the player has to be shown.
pub fn Bench.warnings(self) -> List<Hazard> {
  Hazard.all.filter(hazard => @strain(hazard).is_warning())
}

// A warning says what's wrong, then which keys to press, and then what not to do.
pub fn Bench.warning(self, hazard: Hazard) -> Text {
  fixes = @remedy(hazard).map(fix => "{fix.words} ").join("")
  "{alarm(hazard)} {fixes}{caution(hazard, @tilt, @spin)}"
}

pub table alarm(hazard: Hazard) -> Str {
  :burst => "Thin enough to burst!"
  :chill => "Cold enough to crack!"
  :crush => "Stiff enough to crack!"
  :slump => "Sagging off the pipe!"
  :tear  => "Long enough to fall!"
  :melt  => "Hot enough to melt!"
}

// Something that a warning asks for, and the presses that it takes.
pub table Fix  | move: Move   | presses: Size | words: Str {
  level_pipe   | :tilt_up     | 1             | "Tilt up (↑)."
  slow_down    | :spin_slower | 1             | "Spin slower (a)."
  speed_up     | :spin_faster | 1             | "Spin faster (d)."
  restart_spin | :spin_faster | 2             | "Spin faster (d twice)."
  reheat       | :heat_whole  | 1             | "Reheat it all (F)."
  douse        | :torch       | 1             | "Put out the torch (t)."
}

// The controls that a warning asks the player to change. Each drops out once it's made, since
// another press could undo it, or lead to another hazard.
pub fn Bench.remedy(self, hazard: Hazard) -> List<Fix> {
  var fixes = List<Fix>()
  if hazard is :burst | :tear and @tilt is :down { fixes.push(:level_pipe) }
  match (hazard, @spin) {
    (:burst, :fast) => fixes.push(:slow_down)
    (:slump, :slow) => fixes.push(:speed_up)
    (:slump, :stopped) => fixes.push(:restart_spin)
    (:melt, _) if @jet is some(:torch) => fixes.push(:douse)
    else => {}
  }

  if hazard is :chill and @depth is not :whole { fixes.push(:reheat) }
  fixes
}

// Strain is slow to ease, so a warning rules out all that would add to it. To fit on one row, it
// leaves out a setting that it's already asking to have changed.
table caution(hazard: Hazard, tilt: Tilt, spin: Spin) -> Str {
  :burst | :down | :fast => "Don't puff."
  :burst | :down | _     => "Don't puff or spin fast."
  :burst | _     | :fast => "Don't puff or tilt down."
  :burst | _     | _     => "Don't puff, tilt down or spin fast."
  :chill | _     | _     => "Leave it in the furnace."
  :crush | _     | _     => "Heat it. Don't pinch until this has gone."
  :slump | _     | _     => "Keep the spin steady."
  :tear  | :down | _     => "Don't puff."
  :tear  | _     | _     => "Don't puff or tilt down."
  :melt  | _     | _     => "Keep the torch off."
}

// Sliding in levels the pipe and puts out the torch. If a warning asked for `↑` or `t` as well,
// that key would then draw the piece out again and undo the cure for cold, so it does nothing.
fn Bench.passes_over(self, move: Move) -> Bool {
  match move {
    :tilt_up => @depth is :whole and @strain(:chill).is_warning()
    :torch => @jet is none and @douse_ticks > 0
    else => false
  }
}

// A `t` is expected while a warning names it and for two seconds more, or until `t` or `c` is
// pressed. This is called before a move is made, and after a tick.
fn Bench.time_douse(edit self, step: Step) {
  is_named = @strain(:melt).is_warning() and @jet is some(:torch)
  @douse_ticks = match step {
    :make(:torch | :air) => 0
    // The torch may have been lit since the last tick, and sliding in is about to put it out.
    :make(:heat_to_tool | :heat_whole) if is_named => hazards.fair_warning
    :make(_) => @douse_ticks
    :tick => if is_named { hazards.fair_warning } else { max(@douse_ticks - 1, 0) }
  }
}
