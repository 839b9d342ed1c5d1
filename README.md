# The Glassblower's Bench

This is a game for the terminal. You heat, spin and inflate a sagging bubble of glass until it matches the dotted outline that a customer ordered. Then you crack it off, get paid, and see it join your shelf. There are ten orders, and the shelf is saved between visits.

## Building it
You need the Stet toolchain. From the top of this project, these commands build the game and start it:

    stet build
    tmp/main

The game needs a window of at least 80 columns by 20 rows, and looks best in a larger one with true color.

## Your first flask
The first customer wants a long-necked flask. The glass waits for your first move, so read these steps before you begin. The two lines under the picture give the figures that they mention.

1. Press `↓` to tilt the pipe down, and the lump begins to stretch.
2. After about nine seconds, when the screen says "Length 140 mm", press `↑` to level the pipe.
3. Hold `→` until the screen says "Tool 96 mm".
4. Press `f` to slide the far end into the furnace, and wait five seconds.
5. Hold Space for about six seconds, until the bulb fills the outline and the screen says "Length 168 mm".
6. Press Enter to crack the flask off.

The customer says “Oh, that's lovely work.” and pays about 37 of the 40 crowns. Numbered remarks point to where you missed. Press `s` to see the flask on your shelf, or `n` for the next order. Each order shows a method like this one.

## The keys
| Key | What it does |
|-|-|
| `f`, `F` | Slide the piece into the furnace as far as the tool, or all the way. Press the key again to come out. |
| `t`, `c` | Turn the torch or the cold air on or off, to heat or set just the spot under the tool. |
| Space | Puff. Hold it to keep blowing. |
| `←` `→` | Move the tool, or look along the shelf. |
| `p` | Pinch the spot under the tool. |
| `↓` `↑` | Tilt down to stretch the piece, or up to shorten it. |
| `a` `d` | Spin slower, so that the piece droops, or faster, so that it flares. |
| `h` | Hurry, so that time runs four times as fast. Another `h`, a puff or a pinch ends the hurry. The seconds in a method are unhurried ones. |
| Enter | Crack the piece off and hear the verdict. |
| Backspace, Ctrl-H | Start over with a fresh lump. The two keys always do the same. |
| `r` | After a verdict, try the same order again. |
| `n` | Between pieces, go to the next order. |
| `s` | Between pieces, open or close the shelf. |
| Home, End | Go to the first or the last piece on the shelf. |
| `?` | At the bench, open or close the help. |
| Esc | Go back from the help or the shelf. |
| `q` | Quit. If that would lose a piece, the game asks first, and `y` says yes. |

## Working the glass
**You can mend one spot.** If the neck is too narrow, let the bulb set, and move the tool to the neck. Press `t`, wait two seconds, press `t` again, and puff. The torch melts a hole in a wall under 1.5 mm if it's left on, and the air can chill glass until it cracks. Soft glass also pulls on the cold glass beside it, so a cold bulb can turn oval as its torched neck sags, and a cold wall can thin by nearly a third.

**The gauge under the picture shows the worst wall in each column.** If it's all green from the pipe to the tip, the walls earn full marks.

**If a warning appears, press the keys that it names and let go of the rest.** Keep to what it says until it has gone. A hurry is held meanwhile, so you have the usual time to act, and it goes on by itself afterward.

## The shelf
Each piece is saved as soon as it's sold, in `$XDG_DATA_HOME/glassblower/shelf.json`, or else in `~/.local/share/glassblower/shelf.json`. Deleting that file starts afresh. If the screen says "Not saved yet", mend or delete the file, or make room for it. The game tries again every five seconds.

## Limits
- The game sends up to 300 KB a second at 80 by 24, so a slow link can make a warning late.
- The glass cools during a pause in a method, which may cost pay. `?` stops time.
- At 80 by 20, glass that shares a cell with the dots can look as wide as they are.
- A wall's figure can exceed the piece's width, and a piece can outgrow the screen.
- shelf.json can't link out of its folder.

## What's proved
`stet prove` checks these rules for every input. The bubble is a row of 32 rings, and its time passes in ticks, 20 to a second. The glass's tick is proved never to panic. Elsewhere, the proofs assume that the code doesn't panic, and any index or sum that the compiler couldn't prove safe is checked as the game runs.

- **Blowing only spreads the glass.** Nothing at the bench changes how much glass a ring has, and its wall is that glass divided by its surface.
- **A cold ring holds its shape.** At 700° or less, it keeps its radius, its length and its bend, whatever you do.
- **Hot, thin walls swell first.** A puff widens a hotter, thinner ring by at least as large a share as a cooler, thicker one, apart from rounding. It does widen any ring that's at least 800° and 10 mm across, with a wall of 10 mm or less. Both rules leave out the 24 mm that the pipe steadies, and rings at the limits of 2 mm or 160 mm across. A puff never narrows a ring, though stretching, pinching or smoothing may do so meanwhile.
- **The torch and the air change only nearby heat.** In each tick, they change nothing but the heat of rings within 20 mm of the tool. The torch never cools a ring, and the air never warms one. Both are off once the piece has been sent into the furnace.
- **Nothing breaks without warning.** A piece is only lost to a hazard whose warning has been up for 40 ticks in a row. Each hazard threatens just when NOTES.md says, given the piece's measured length, droop and walls.
- **Heeding a warning saves the piece from that hazard, unless the hazard is cold.** You have to make its moves all at once, within 30 ticks of when it first appears, and then let go. If any two warnings are up, neither one's moves undo the other's.
- **Hurrying changes only the wait.** The glass gets its ordinary ticks, up to four at a time, and every move does the same as without a hurry. Turning the hurry on or off changes nothing else, and of the moves, only a puff or a pinch ends it. A warning still runs one tick at a time, so a hurry never shortens one.
- **A closer, sounder piece never earns less.** Of two pieces for one order, one whose misses of the outline add up to no more, and whose walls' flaws add up to no more, is paid at least as much. At each slice across the piece, the miss is what lies in one outline and not the other. A wall that's nearer the sound range never counts as more flawed.
- **Short pay comes with remarks.** The pay is the price times the marks for the outline and for the walls, rounded down. The verdict has a remark just when that's less than the price.
- **A piece is paid for once.** Cracking off judges the glass on the pipe against the order, shelves its outline and its marks, and adds that pay to the purse. It does nothing to a piece that's untouched, broken or already sold. Adding a piece to the shelf keeps all the others, and adding one with the same id again changes neither the shelf nor the purse.
- **A green bar costs no marks.** Of the walls that it's given, a bar of the gauge stands for one of the worst kind, and if that one is sound, none of them has a flaw.
- **A save keeps your place on the shelf.** The selected piece stays selected if it's still there, and otherwise the last one is.

## What's only tested
`stet test --scripts` tries the rest on examples and on random play. That includes everything about the keys, the screen, the clock and the shelf's file.

- **The glass.** A ring's surface matches the outline, and a puff at the bench reaches the glass. The torch and the air do heat and cool, as fast as NOTES.md says.
- **Warnings.** A warning lasts two seconds on the clock, its words name the right keys, and ignoring it does break the piece. A player who presses its keys within a second and a half and then lets go never loses a piece, even to cold, in a hurry, or with a pause between two warnings' keys. Nor is it lost to that hazard if they go on with moves that the warning doesn't rule out. If the terminal stops taking output, the glass waits, so the whole warning is still drawn.
- **The hurry.** It's held for a puff, a pinch or a late `t`, and otherwise runs at full speed. A fresh lump begins unhurried.
- **The marks.** Every slice and every ring is measured and added up, and each ring's wall counts the same, whatever its size.
- **The remarks.** Each is true of the spot that it marks, and the costliest come first. One on width keeps more than 8 mm from both tips, the piece's and the order's, if it can.
- **The orders.** Each method earns at least 85% of its price if there's no pause between its steps, and an unworked lump earns nothing. The methods for the pipette, the beads and the dumbbell raise no warning, and earn at least a fifth of the price less without the torch and the air. The first flask turns out as this page says.
- **The picture.** The glass is drawn out to the outline that's judged and no further, to within a column or half a row, and is solid where it has no hollow. Each bar of the gauge is given all the walls in its column, and is drawn in the right color.
- **The shelf.** Each piece gets an id of its own. The file survives crashes, disk faults and several games saving at once, and an old one still opens. A failed save is tried again, and `q` asks before it loses a sold piece. The built game runs with 5,000 pieces on the shelf.

## The code
NOTES.md has the rules that a change has to keep. A module's own tests are in the `.tests` file of the same name.

| In src/ | What it has |
|-|-|
| ring, glass, outline | The physics, in whole micrometres |
| bench, hazards, warnings | The controls, the ways to lose a piece, and what a warning asks and says |
| swelling, jets, heeding | The proofs about puffs, the torch and the air, and warnings, which the game never runs |
| orders, verdict, remarks | The customers, their pay and their complaints |
| shelf, storage | The finished pieces, and their file |
| app, view, quitting, main | The game's state and the hurry, the choice of screen, `q`, and starting and saving |
| workshop, counter, gallery, help | The four screens and their keys |
| readouts, gauge, banners | The parts of the workshop's screen |
| scene, furnace, cutaway, camera | The picture at the bench, and where things fall in it |
| picture, palette, ink | Pixels, colors and styles of text |
| display | Whether the terminal is keeping up |

Some test files have no module of their own.

| In src/ | What it has |
|-|-|
| hands.tests, game.tests, eyes.tests | Helpers that work the bench, press keys on a screen, and read a picture back |
| hurry.tests | The hurry on the screen |
| visits.tests | Whole games that sell pieces or need the shelf's file. Other whole games are in main.tests |
| usage.tests | The command line and the environment |
