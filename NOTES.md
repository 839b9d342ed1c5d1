# Notes

## Open questions
None.

## What must always hold
1. Blowing only spreads the glass I already have. Nothing that I do adds any or takes any away.
2. Cold glass holds its shape, whatever I do to it: a rigid ring keeps its radius, its length and its bend. No more is promised, so a soft neighbor may skew it or change its wall.
3. Hot, thin walls swell first: a puff adds the larger share to the ring that's hotter and thinner. Smoothing doesn't count as swelling. The pipe steadies the 24 mm next to it, so glass there swells less, and no ring gets wider than 160 mm or narrower than 2 mm.
4. Nothing bursts, cracks, melts or falls unless I've had a warning on the screen, and time to act on it. If I do what it says within a second and a half, the piece is saved, whatever the cause, with the torch or the air on, and when several warnings are up. That's on the clock, even if I'm hurrying. The one exception is a slow link, as README.md says.
5. A closer, sounder piece never earns less. Each ring's wall counts the same, whatever its size.
6. If I'm paid less than the full price, the verdict points to where I missed.
7. A piece that I've sold stays on my shelf, and I'm paid for it once. A shelf that an older version saved still opens. The saved shelf is believed, and deleting it starts afresh, even during a game.
8. The torch and the air change only heat, and only within 20 mm of the tool, measured to a ring's middle, though heat then spreads as usual. The torch never cools any glass, and the air never warms any.
9. Hurrying changes only how long I wait. The same moves, at the same moments of the glass's time, make exactly the same piece for the same pay.
10. What I see is what's judged. At the bench and at the verdict, the glass is drawn out to its outline and no further, to within a column or half a row. The glow, the flame and the air may lie outside it. If the whole piece is on the screen and its gauge is all green, its walls earn 100%.
11. `q` never loses a piece without asking me first, on any screen. It tries at once to save the pieces that I've sold, and asks if it can't, or if the one on the pipe, which is never kept, has been worked and isn't broken or sold. The question says how many sold pieces would be lost just then, and mentions any piece in progress. If a save leaves nothing to lose, it says so and still waits. `y` quits, and any other key only goes back, though Ctrl-Z and Ctrl-L still suspend and redraw. Ctrl-C and signals never ask.
12. Everything fits a window of 80 by 20.

## Other rules
Time
- Time stands still before the first move that works the glass, behind the help and the question about quitting, while the window is too small, and while the terminal is taking no output.
- A fresh lump ends the hurry, but the help, the shelf and the question about quitting don't. `h` isn't a move: it doesn't start time, draw the piece out, or turn off the torch or the air. It does nothing in the help, at a verdict, on the shelf or once the piece is broken.
- The hurry is held, and the screen says so, not only during a warning, but also until the last puff or pinch is over, and for two seconds after a warning named `t`, unless `t` or `c` has been pressed since.

The controls
- Puffing, pinching, tilting, the torch and the air each draw the piece out of the furnace. Sliding it in or out levels the pipe, and turns off the torch and the air.
- The torch and the air follow the tool, and stay on through a puff, a pinch, a tilt or a spin. Turning one on turns the other off and starts time, and a fresh lump has both off.
- The spin and the tilt stay as they're set. A puff or a pinch lasts a fifth of a second, and pressing faster doesn't make it stronger.

The glass
- The torch and the air are strongest under the tool, and fade to nothing at their reach. Within three seconds, the torch takes a 4 mm wall from 600° to 1000°, and the air takes one from 1100° to rigid. Thinner walls change faster.
- Soft glass slowly evens out its bumps and dents, except at the tip.
- Steady or fast spinning brings a droop back into line, but only where the glass is soft.

Hazards and warnings
- A piece bursts if a soft wall under 0.7 mm is blown, stretched or spun fast. It cracks if any part stays under 350°, whether it was left to cool or the air chilled it, or if rigid glass is pinched. It melts through if the torch is lit, and the glass under the tool is over 1050° with a wall under 1.5 mm. While any of it is soft, it falls if it sags more than 45 mm with the spin slow or stopped, or if it's stretched or blown when it's over 225 mm long.
- A warning names each key that has to be pressed, and how often, for the controls as they're set just then. It stops naming a key once that's done, and stays up until the strain has eased. Until then it rules out every move that would add to the strain, and one that's made anyway burns on from where the fuse is.
- A key that a warning may have asked for does nothing if sliding in has done its work, since it would draw the piece out again. That's `↑` while the piece is all the way in and the warning of cold is up. It's also the next `t`, if a warning named it in the last two seconds and sliding in has put the torch out since. A second `t` lights it.
- A broken or scrapped piece costs nothing, earns nothing and isn't shelved. A broken one is no longer measured, and only the keys that still do something are listed.

The picture
- The order's dotted outline shows through whatever is in the picture, a wall included. A cell with dots has just one color behind them, so glass that fills half of one lights all of it.
- A wall is drawn inward from the outline, a quarter thicker than it is, and never too thin to show. Where the walls leave no hollow, the glass is solid.
- The gauge runs out to the very tip, and a warning's `!` stays above it. A wall that's ready to burst is worst, then one that's too thin, then too thick, and of two alike, the one that's further from sound. If all of a column's walls are sound, its bar shows the middle one. The readout gives the wall under the tool.

Pay and customers
- Any piece that has been worked can be cracked off, even during a warning, and it's shelved even if it earns nothing.
- The outline gets full marks if the area missed is within 5% of the order's, and none at 45%. Time and temperature don't count toward the pay.
- A verdict has up to three remarks on the outline, and one on the worst wall. A remark on width gives its worst spot of those that are clear of the tips, and says to torch it, and then to puff or pinch.
- The customers come in a fixed round, and any can be skipped or served again. A visit begins with the one after the last who was served. The pipette, the beads and the dumbbell follow the retort, and pay more than it does.

The shelf
- After each save, the shelf shows what its file holds, which may include another game's pieces. Only an empty shelf says that it's empty.
- If the shelf's file can't be read, the game leaves it alone, says why and exits with 1.
- If a save fails, the game says so, names the file and goes on. However the game ends, it tries once more, and if that fails, it gives the file's whole path and exits with 1.
