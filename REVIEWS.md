# Reviews

## 2027-01-06, at e69ce2c

### Bugs, worst first
Both were seen in the built game.

1. **A hard pinch makes the glass grow on the screen, so the picture isn't the piece that's judged.**
   - Input: on a fresh lump, press `→` three times and `F`. Wait five seconds, and hold `p` for six.
   - Right: a waist 11 mm wide at the tool, as the readout says, well inside the order's 20 mm. The game is to match the picture to the dotted outline, and the help says that a pinch narrows the spot.
   - Seen: the spot begins 36 mm wide, narrows for about two seconds, and then swells into a solid ball about 52 mm wide, with the tool's jaws buried in it. That's so at 80 by 20 and at 160 by 40. After Enter, the verdict draws the same ball far outside the dots, and says "The neck is 9 mm too narrow at 47 mm".
   - The pipette's own first step shows it too. After "Pinch at 40 for 3 s", the readout says "width 16 (wants 17)", and the glass there is drawn about 30 mm wide.
   - At worst, reheat and tilt up until the piece is 10 mm long, reheat it, and pinch at 4 mm for four seconds. It reads 12 mm wide, but fills the picture from top to bottom for 35 of 80 columns. The shelf then shows it as a speck.
2. **The shelf says that it's empty while it shows a piece.** This is rare, and the piece is saved.
   - Input: sell a piece (Space, Enter), and press `n`. Cut shelf.json short, and sell another, which gives "Not saved yet". Press `s`, delete the damaged file, and wait five seconds for the next save.
   - Right: the second piece, with its name and pay, as "1 of 1". NOTES.md says that after each save, the shelf shows what its file holds.
   - Seen: the piece is drawn but isn't selected, and under it is "There's nothing here yet."

### For the owner to decide
- **Should cold glass change this much?** Rule 2 lets a soft neighbor skew it or change its wall "a little", and was settled on figures of about 2%. With the torch, it's far more. These were measured in a test, and the skew is plain in the built game.
  - Make the flask, wait eight seconds, move the tool to 80 mm, and press `t`, `a` and `a`. In 15 seconds, with no warning, the rigid bulb goes from 70 by 70 mm across its diagonals to 82 by 59.
  - Make the flask, wait ten seconds, torch at 136 mm for three, and puff for four. A ring that's rigid all through the puff thins from 1.26 mm to 0.87 mm, which is from sound to too thin.
- **Should a wall be thicker than the piece?** In bug 1, the readout says "width 11" and "wall 25.3", and at worst "width 12" and "wall 115.2". The walls' marks use such figures.
- **Should a method's 85% allow time to read it?** The tests never pause between steps. With half a second before each step, the pipette earns 75 of 90. With a second, it earns 57, the dumbbell 79 of 120 and the flask 29 of 40.
- **Should Ctrl-H count as Backspace?** Some terminals send it for that key, and it does nothing, so they can't start over with it.
- **Should shelf.json be allowed to be a link out of its folder?** The game won't start then, and tells the player to edit package.stet. A linked folder works.

### Tried, with no bug found
- The hurry, in the built game: the ticket's stretch took 2.2 s, and its flask earned 37. Warnings of bursting, sagging, falling and cold each held the hurry, and lasted 1.95, 3.1, 3.1 and 8.3 s.
- A terminal that took no output for eight seconds of a hurry, in true color, 256, 16 and none. The glass waited. A delay in ssh, which NOTES.md accepts, wasn't tried.
- 1,500 random games of up to 43 steps, heeding each warning a second and a half late. No piece was lost, and each was drawn, judged and shelved at 80 by 20 with no panic. A piece with 200 mm walls was also saved from cold, with the air on and a pinch held.
- The shelf: a bare HOME, an empty XDG_DATA_HOME, one with spaces and accents, and linked folders. During a game, the file was cut short or deleted, and its folder was deleted, moved or replaced by a copy.
- The claims, against README.md. In a copy where the bench never passed a puff to the glass and the hurry was always held, all 57 were still proved. So those parts are only tested.
