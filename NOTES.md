# Notes

## Open questions
- Should smoothing count against rule 3? Soft glass evens out its bumps and dents, with or without a puff, so a dent can widen faster than a thinner wall beside it. Make the gourd, heat it all for 4 s, and puff for one: the ring at 53 mm (1168°, wall 2.5 mm) widens by 23.7%, and the waist at 68 mm (1153°, wall 4.2 mm) by 24.1%. The waist would have widened by 3.5% with no puff. For now the rule is about what the puff adds, and the physics is unchanged.
- Should a save put back pieces that have gone from the file? If shelf.json is deleted, or replaced by an older copy, during a game, the next sale drops the missing pieces from the shelf and the purse without a word, despite rule 7. For now the file is believed, so deleting it clears the shelf. The game could instead write back all that it was showing.
- Should a wall's flaw count by its area? Each of the 32 rings counts the same, though in a flask the largest has 11 times the surface of the smallest. So a small flaw at the tip costs as much as a broad one on the bulb, and "sounder" in rule 5 means ring by ring.
- Is rule 2 meant this strictly? A rigid ring keeps its radius, length and bend, but a soft neighbor can still change it a little. Its wall thinned by 1.5% when the next ring was blown, and a rigid stretch of a flask was skewed by 2% when the neck sagged, since slices stay upright.
- Should the game ask the terminal to confirm each frame? It stops when the terminal takes no more output, but can't see what's waiting in a buffer on the way, as in ssh. There a warning can still arrive late. Asking would hang on a terminal that doesn't answer.

## What must always hold
1. Blowing only spreads the glass I already have. Nothing that I do adds any or takes any away.
2. Cold glass holds its shape, whatever I do to it.
3. Hot, thin walls swell first: a puff adds the larger share to the ring that's hotter and thinner. The pipe steadies the 24 mm next to it, so glass there swells less, and no ring gets wider than 160 mm or narrower than 2 mm.
4. Nothing bursts, cracks or falls unless I've had a warning on the screen, and time to act on it. If I do what it says within a second and a half, the piece is saved, whatever the cause.
5. A closer, sounder piece never earns less.
6. If I'm paid less than the full price, the verdict points to where I missed.
7. A piece that I've sold stays on my shelf, and I'm paid for it once.

## Other rules
- Time stands still before the first move that works the glass, behind the help, while the window is too small, and while the terminal is taking no output.
- Puffing, pinching or tilting draws the piece out of the furnace, and sliding it in or out levels the pipe. But `↑` does nothing while the piece is all the way in and the warning of cold is up, since another warning may have asked for it.
- The spin and the tilt stay as they're set. A puff or a pinch lasts a fifth of a second, and pressing faster doesn't make it stronger.
- Soft glass slowly evens out its bumps and dents, except at the tip.
- Steady or fast spinning brings a droop back into line, but only where the glass is soft.
- A piece bursts if a soft wall under 0.7 mm is blown, stretched or spun fast. It cracks if any part stays under 350°, or if rigid glass is pinched. While any of it is soft, it falls if it sags more than 45 mm with the spin slow or stopped, or if it's stretched or blown when it's over 225 mm long.
- A warning names each key that has to be pressed, and how often, for the controls as they're set just then. It stops naming a key once that's done, and stays up until the strain has eased. Until then it rules out every move that would add to the strain, and one that's made anyway burns on from where the fuse is.
- A broken or scrapped piece costs nothing, earns nothing and isn't shelved. A piece that's on the pipe when the player quits isn't kept.
- Any piece that has been worked can be cracked off, even during a warning, and it's shelved even if it earns nothing.
- The pay is the price times the marks for the outline times the marks for the walls, rounded down. Time and temperature don't count.
- The outline gets full marks if the area missed is within 5% of the order's, and none at 45%.
- A verdict has up to three remarks on the outline, costliest first, and one on the worst wall.
- The customers come in a fixed round, and any can be skipped or served again. A visit begins with the one after the last who was served.
- After each save, the shelf shows what its file holds, which may include another game's pieces.
- If the shelf's file can't be read, the game leaves it alone, says why and exits with 1.
- If a save fails, the game says so, goes on, and tries again every five seconds and at the end. If that last try fails, it exits with 1.
