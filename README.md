# The Glassblower's Bench

A game for the terminal. Heat, spin and inflate a sagging bubble of glass until it matches the dotted outline that a customer ordered. Then crack it off, get paid, and see it join your shelf.

    stet build
    tmp/main

It needs a window of at least 80 by 20, and looks best in a larger one with true color.

| Key | What it does |
|-|-|
| `f`, `F` | Slide into the furnace as far as the tool, or all the way. Press again to come out |
| `t`, `c` | Turn the torch or the cold air on or off, to heat or set just the spot under the tool |
| Space | Puff. Hold it to keep blowing |
| `←` `→`, `p` | Move the tool, and pinch the spot under it |
| `↓` `↑` | Tilt down to stretch the piece, or up to shorten it |
| `a` `d` | Spin slower (it droops) or faster (it flares) |
| `h` | Hurry, so that time runs four times as fast. Another `h`, a puff or a pinch ends it |
| Enter | Crack it off and hear the verdict |
| Backspace, Ctrl-H | Start over with a fresh lump. After a verdict, that's `r` |
| `n`, `s` | Between pieces, go to the next order, or look at the shelf |
| `?`, `q` | Help at the bench, and quit. With a piece in progress, or a sold one that can't be saved, `q` asks first, and `y` says yes |

**Your first flask.** Press `↓`, and when the piece is 140 mm long, press `↑` to level the pipe. Move the tool to 96 mm, press `f`, and wait five seconds for the far end to turn pale yellow. Hold Space until the bulb fills the outline, and press Enter. Each of the ten orders shows a method like this one, and its seconds are unhurried ones.

**Mending one spot.** If the neck is too narrow, let the bulb set, and move the tool to the neck. Press `t`, wait two seconds, press `t` again, and puff. The torch melts a hole in a wall under 1.5 mm if it's left on, and the air can chill glass until it cracks.

**The gauge** under the picture shows the worst wall in each column. If it's all green from the pipe to the tip, the walls earn full marks.

**If a warning appears,** press the keys that it names and let go of the rest. Keep to what it says until it has gone. A hurry is held meanwhile, so you have the usual time to act, and it goes on by itself afterward. Over a slow link, such as ssh at 2 Mbit/s or less, a warning can still reach you late.

The shelf is saved in `$XDG_DATA_HOME/glassblower/shelf.json`, or else in `~/.local/share/glassblower/shelf.json`. Deleting it starts afresh. If the screen says "Not saved yet", mend or delete that file, or make room for it, and the game saves within five seconds.

## What's proved
The bubble is a row of 32 rings, and its time passes in ticks, 20 to a second. The proofs are about the game's rules, and assume that the code doesn't panic. What the keys do, what's on the screen, the time on the clock and the shelf's file are only tested.
- **Blowing only spreads the glass.** Nothing at the bench changes how much glass a ring has, and its wall is that glass divided by its surface. That the surface matches the outline is only tested.
- **A cold ring holds its shape.** At 700° or less, it keeps its radius, its length and its bend, whatever you do. But soft glass nearby can still skew it or change its wall, and with the torch that can be a lot: a cold bulb turns oval as its neck sags, and a cold wall can thin by nearly a third.
- **Hot, thin walls swell first.** A puff widens a hotter, thinner ring by at least as large a share as a cooler, thicker one, apart from rounding. It does widen any ring that's at least 800° and 10 mm across, with a wall of 10 mm or less. Both rules leave out the 24 mm that the pipe steadies, and rings at the limits of 2 mm or 160 mm across. A puff never narrows a ring, though stretching, pinching or smoothing may do so meanwhile. That a puff at the bench reaches the glass is only tested.
- **The torch and the air change only nearby heat.** In each tick, they change nothing but the heat of rings within 20 mm of the tool. That heat then spreads as usual. The torch never cools a ring, and the air never warms one. Both are off once the piece has been sent into the furnace. That they do heat and cool, and how fast, is only tested.
- **Nothing breaks without warning.** A piece is only lost to a hazard whose warning has been up for 40 ticks in a row, or about two seconds. Each hazard threatens just when NOTES.md says, given the piece's measured length, droop and walls. That an ignored warning does end in a break is only tested.
- **Heeding a warning saves the piece from that hazard,** if you make its moves within a second and a half of when it first appears, and then let go. If two warnings are up, neither one's moves undo the other's. The proofs take the moves as made all at once. Three things are only tested: pauses between the moves, saving a piece from cold, and that a warning's words name the right moves.
- **Hurrying changes only the wait.** The glass gets its ordinary ticks, up to four at a time, and every move does the same as without a hurry. Turning the hurry on or off changes nothing else, and of the moves, only a puff or a pinch ends it. A warning still runs one tick at a time, so a hurry never shortens one. That the hurry is also held for a puff, a pinch or a late `t`, and otherwise runs at full speed, is only tested.
- **A closer, sounder piece never earns less.** Of two pieces for one order, one that misses no more of the outline in all, and has no more flaws in its walls in all, is paid at least as much. At each slice across the piece, the miss is what lies in one outline and not the other. A wall that's nearer the sound range never counts as more flawed, and each ring's wall counts the same, whatever its size. Taking the slices, and adding up the misses and the flaws, are only tested.
- **Short pay comes with remarks.** The pay is the price times the marks for the outline and for the walls, rounded down. The verdict has a remark just when that's less than the price. What the remarks say is only tested.
- **A piece is paid for once.** Cracking off judges the glass on the pipe against the order, shelves its outline and its marks, and adds that pay to the purse. It does nothing to a piece that's untouched, broken or already sold. Adding a piece to the shelf keeps all the others, and adding it again changes neither the shelf nor the purse. Pieces are told apart by a random id, and that each gets a new one is only tested.
- **A green bar costs no marks.** Of the walls that it's given, a bar of the gauge stands for one of the worst kind, and if that one is sound, none of them has a flaw. Finding the walls in each column, and drawing the bar, are only tested.
- **A save keeps your place on the shelf.** The selected piece stays selected if it's still there, and otherwise the last one is. What the shelf then shows is only tested.

## What's only tested
- Each order's method earns at least 85% of its price if there's no pause between its steps, and an unworked lump earns nothing. The methods for the pipette, the beads and the dumbbell raise no warning, and earn at least a fifth of the price less without the torch and the air.
- The first seven orders turn out and earn exactly as they did before there was a torch, and a shelf from then still opens.
- Each order's method makes the same piece for the same pay in a hurry. A warning's keys still save the piece a second and a half late, and a fresh lump begins unhurried.
- Each remark is true of the spot that it marks, and the costliest come first. One on width keeps more than 8 mm from both tips if it can. This is tried on pieces that were pinched, and worked in many random steps.
- A player who reads each warning once, within a second and a half, presses the keys that it names and then lets go, never loses a piece. This is tried for every cause, and in random play. Nor is it lost to that hazard if they go on with moves that the warning doesn't rule out.
- If the terminal stops taking output, the glass waits, so a whole warning is still drawn before the piece is lost, even in a hurry.
- The shelf's file survives crashes, disk faults and several games saving at once. A piece is saved as soon as it's sold, and a failed save is tried again every five seconds and at the end.
- The glass is drawn out to the outline that's judged and no further, to within a column or half a row, and is solid where it has no hollow. A whole piece whose gauge is all green earns 100% for its walls. Both are tried on random pieces in random windows.
- `q` asks before it loses a sold piece, on every screen and however soon after the sale, and says how many would go.
- The screens and the keys, including Ctrl-H, each wall's color and thickness, the flame and the air, the dotted outline, the question about quitting, and the built program with 5,000 pieces on the shelf.

The glass's tick is proved never to panic. Elsewhere, indexes and arithmetic that the compiler couldn't prove safe are checked at run time.

## The code
| In src/ | What it has |
|-|-|
| ring, glass, outline | The physics, in whole micrometres |
| bench, hazards | The controls, and the ways to lose a piece |
| swelling, heeding | The proofs about puffs and about warnings, which the game never runs |
| orders, verdict, remarks | The customers, their pay and their complaints |
| shelf, storage | The finished pieces, and their file |
| app, view, main | The game's state and the hurry, the choice of screen, and starting and saving |
| workshop, counter, gallery, help | The four screens and their keys |
| scene, picture, ink | Drawing |
| display | Whether the terminal is keeping up |
