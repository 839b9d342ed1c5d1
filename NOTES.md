# Notes

## Open questions
None.

## What must always hold
1. Blowing only spreads the glass I already have. Nothing that I do adds any or takes any away.
2. Cold glass holds its shape, whatever I do to it: a rigid ring keeps its radius, its length and its bend. No more is promised, so a soft neighbor may skew it or change its wall. With the torch, a cold bulb can turn oval as its neck sags, and a cold wall can thin by nearly a third.
3. Hot, thin walls swell first: a puff adds the larger share to the ring that's hotter and thinner. Smoothing doesn't count as swelling. The pipe steadies the 24 mm next to it, so glass there swells less, and no ring gets wider than 160 mm or narrower than 2 mm.
4. Nothing bursts, cracks, melts or falls unless I've had a warning on the screen, and time to act on it. If I do what it says within a second and a half, the piece is saved, whatever the cause, with the torch or the air on, and when several warnings are up. That's on the clock, even if I'm hurrying. The terminal isn't asked to confirm frames, so a buffer on the way, as in ssh, can still make a warning late.
5. A closer, sounder piece never earns less. Each ring's wall counts the same, whatever its size.
6. If I'm paid less than the full price, the verdict points to where I missed.
7. A piece that I've sold stays on my shelf, and I'm paid for it once. The saved shelf is believed, and deleting it starts afresh, even during a game.
8. The torch and the air change only heat, and only within 20 mm of the tool, though heat then spreads as usual. The torch never cools any glass, and the air never warms any.
9. A piece made without the torch and the air turns out and earns exactly as it did before they came, and a shelf from then still opens.
10. Hurrying changes only how long I wait. The same moves, at the same moments of the glass's time, make exactly the same piece for the same pay.
11. If I never press `h`, the game plays as it did before there was a hurry.
12. What I see is what's judged. At the bench and at the verdict, the glass is drawn out to its outline and no further, to within a column or half a row. The glow, the flame and the air may lie outside it. If the whole piece is on the screen and its gauge is all green, its walls earn 100%.
13. `q` never loses a piece that I've sold without asking me first.
14. The same moves make the same piece for the same pay as they did before, and everything fits 80 by 20.

## Other rules
- Time stands still before the first move that works the glass, behind the help and the question about quitting, while the window is too small, and while the terminal is taking no output.
- `h` makes time run at four times its usual speed, wherever it runs at all. Only `h` again, a puff, a pinch or a fresh lump ends the hurry, so it outlasts the help, the shelf and the question about quitting. `h` isn't a move: it doesn't start time, draw the piece out, or turn off the torch or the air. It does nothing in the help, at a verdict, on the shelf or once the piece is broken.
- A warning only holds the hurry, and doesn't end it. The hurry is held, and the screen says so, while a warning is up, until the last puff or pinch is over, and for two seconds after a warning named `t`, unless `t` or `c` has been pressed since. So warnings, puffs, pinches and a late `t` keep their time on the clock. The seconds in a method are unhurried ones.
- Puffing, pinching or tilting draws the piece out of the furnace, and sliding it in or out levels the pipe. But `↑` does nothing while the piece is all the way in and the warning of cold is up, since another warning may have asked for it.
- The torch and the air each stay on until their key is pressed again, and follow the tool. Turning one on turns the other off, starts time and draws the piece out of the furnace. Sliding in turns both off, and a fresh lump has both off. Puffing, pinching, tilting and spinning leave them on.
- Each is strongest under the tool, and fades to nothing 20 mm to either side, measured to a ring's middle. Within three seconds, the torch takes a 4 mm wall from 600° to 1000°, and the air takes one from 1100° to rigid. Thinner walls change faster.
- If a warning named `t` in the last two seconds, and sliding in has put the torch out since, the next `t` does nothing, since it would light the torch again and draw the piece out. A second press lights it.
- The spin and the tilt stay as they're set. A puff or a pinch lasts a fifth of a second, and pressing faster doesn't make it stronger.
- A wall's figure is a ring's glass over its surface, so it may exceed the piece's width. A piece may outgrow the screen.
- Soft glass slowly evens out its bumps and dents, except at the tip.
- Steady or fast spinning brings a droop back into line, but only where the glass is soft.
- A piece bursts if a soft wall under 0.7 mm is blown, stretched or spun fast. It cracks if any part stays under 350°, whether it was left to cool or the air chilled it, or if rigid glass is pinched. It melts through if the torch is lit, and the glass under the tool is over 1050° with a wall under 1.5 mm. While any of it is soft, it falls if it sags more than 45 mm with the spin slow or stopped, or if it's stretched or blown when it's over 225 mm long.
- A warning names each key that has to be pressed, and how often, for the controls as they're set just then. It stops naming a key once that's done, and stays up until the strain has eased. Until then it rules out every move that would add to the strain, and one that's made anyway burns on from where the fuse is.
- A broken or scrapped piece costs nothing, earns nothing and isn't shelved. A broken one is no longer measured, and only the keys that still do something are listed.
- A piece that's on the pipe when the player quits isn't kept, so `q` asks first if it has been worked and isn't broken or sold. `q` also tries at once to save any sold pieces, and asks if it can't, on every screen. `y` tries one last save and quits, and any other key only goes back. Ctrl-C and signals never ask, and Ctrl-Z and Ctrl-L still suspend and redraw.
- The question says how many sold pieces would be lost just then, and mentions any piece in progress. If a save works meanwhile and leaves nothing to lose, it says so, and still waits for an answer.
- Ctrl-H does just what Backspace does, everywhere.
- The order's dotted outline shows through whatever is in the picture, a wall included. A cell with dots has just one color behind them, so glass that fills half of one lights all of it.
- A wall is drawn inward from the outline, a quarter thicker than it is, and never too thin to show. Where the walls leave no hollow, the glass is solid.
- Each bar of the gauge shows the worst wall of all the glass in its column, out to the very tip. Ready to burst is worst, then too thin, then too thick, and of two alike, the one that's further from sound. If all are sound, it shows the middle one. The readout gives the wall under the tool.
- A warning's `!` stays above the gauge, even if its spot hangs lower.
- Any piece that has been worked can be cracked off, even during a warning, and it's shelved even if it earns nothing.
- The pay is the price times the marks for the outline times the marks for the walls, rounded down. Time and temperature don't count.
- The outline gets full marks if the area missed is within 5% of the order's, and none at 45%.
- A verdict has up to three remarks on the outline, costliest first, and one on the worst wall.
- A remark on width gives its worst spot that's more than 8 mm from both tips, the piece's and the order's, if it has such a spot. It says to torch it, and then to puff or pinch.
- The pipette, the beads and the dumbbell follow the retort, and pay more than it does. Each one's method earns at least 85% of the price with no warning, and at least a fifth of the price less without the torch and the air. A pause between the steps of any method may cost pay.
- The customers come in a fixed round, and any can be skipped or served again. A visit begins with the one after the last who was served.
- After each save, the shelf shows what its file holds, which may include another game's pieces. The selected piece stays selected if it's still there, and otherwise the last one is. Only an empty shelf says that it's empty.
- If the shelf's file can't be read, the game leaves it alone, says why and exits with 1. That includes a file that links out of its folder.
- If a save fails, the game says so and names the file, goes on, and tries again every five seconds, at `q` and at the end. If that last try fails, it gives the file's whole path and exits with 1.
