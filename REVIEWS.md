# Reviews

Both bugs below have since been fixed, and so have the points about Ctrl-H, the gauge and quitting with a piece unsaved. The owner settled the other questions as the game stood, and NOTES.md has those rules.

## 2027-01-06, at e69ce2c

### Bugs, worst first
Both were seen in the built game.

1. **A hard pinch makes the glass grow on the screen, so the picture isn't the piece that's judged.**
   - Input: on a fresh lump, press `→` three times and `F`. Wait five seconds, and hold `p` for six.
   - Right: a waist 11 mm wide at the tool, as the readout says, well inside the order's 20 mm. The game is to match the picture to the dotted outline, and the help says that a pinch narrows the spot.
   - Seen: the spot begins 36 mm wide, narrows for about two seconds, and then swells into a solid ball about 52 mm wide, with the tool's jaws buried in it. That's so at 80 by 20 and at 160 by 40. After Enter, the verdict draws the same ball far outside the dots, and says "The neck is 9 mm too narrow at 47 mm".
   - The pipette's own first step shows it too. After "Pinch at 40 for 3 s", the readout says "width 16 (wants 17)", and the glass there is drawn about 30 mm wide.
   - At worst, reheat and tilt up until the piece is 10 mm long, reheat it, and pinch at 4 mm for four seconds. It reads 12 mm wide, but fills the picture from top to bottom for 35 of 80 columns. The shelf then shows it as a speck.
2. **The shelf says that it's empty while it shows a piece.** This is rare, and the piece is saved.
   - Input: sell a piece (Space, Enter), and press `n`. Cut shelf.json short, and sell another, which gives "Not saved yet". Press `s`, delete the damaged file, and wait five seconds for the next save.
   - Right: the second piece, with its name and pay, as "1 of 1". NOTES.md says that after each save, the shelf shows what its file holds.
   - Seen: the piece is drawn but isn't selected, and under it is "There's nothing here yet."

### For the owner to decide
- **Should cold glass change this much?** Rule 2 lets a soft neighbor skew it or change its wall "a little", and was settled on figures of about 2%. With the torch, it's far more. These were measured in a test, and the skew is plain in the built game.
  - Make the flask, wait eight seconds, move the tool to 80 mm, and press `t`, `a` and `a`. In 15 seconds, with no warning, the rigid bulb goes from 70 by 70 mm across its diagonals to 82 by 59.
  - Make the flask, wait ten seconds, torch at 136 mm for three, and puff for four. A ring that's rigid all through the puff thins from 1.26 mm to 0.87 mm, which is from sound to too thin.
- **Should a wall be thicker than the piece?** In bug 1, the readout says "width 11" and "wall 25.3", and at worst "width 12" and "wall 115.2". The walls' marks use such figures.
- **Should a method's 85% allow time to read it?** The tests never pause between steps. With half a second before each step, the pipette earns 75 of 90. With a second, it earns 57, the dumbbell 79 of 120 and the flask 29 of 40.
- **Should Ctrl-H count as Backspace?** Some terminals send it for that key, and it does nothing, so they can't start over with it.
- **Should shelf.json be allowed to be a link out of its folder?** The game won't start then, and tells the player to edit package.stet. A linked folder works.

### Tried, with no bug found
- The hurry, in the built game: the ticket's stretch took 2.2 s, and its flask earned 37. Warnings of bursting, sagging, falling and cold each held the hurry, and lasted 1.95, 3.1, 3.1 and 8.3 s.
- A terminal that took no output for eight seconds of a hurry, in true color, 256, 16 and none. The glass waited. A delay in ssh, which NOTES.md accepts, wasn't tried.
- 1,500 random games of up to 43 steps, heeding each warning a second and a half late. No piece was lost, and each was drawn, judged and shelved at 80 by 20 with no panic. A piece with 200 mm walls was also saved from cold, with the air on and a pinch held.
- The shelf: a bare HOME, an empty XDG_DATA_HOME, one with spaces and accents, and linked folders. During a game, the file was cut short or deleted, and its folder was deleted, moved or replaced by a copy.
- The claims, against README.md. In a copy where the bench never passed a puff to the glass and the hurry was always held, all 57 were still proved. So those parts are only tested.

## 2027-01-07, at 6cb8422

No new bug was found. The code hasn't changed since the review above, so its two bugs stand.

### For the owner to decide
The first two are gaps that NOTES.md names, and each can cost a player a piece.
- **Should the game be fair over a slow ssh link?** It sends about 300 KB a second at 80 by 24 in true color, so a link that's slower than that falls further and further behind. This was tried with a relay that buffers 2 MB in place of ssh.
  - Press `F`, wait five seconds, and puff for five. Press `F`, wait four, and puff until "Thin enough to burst!" is seen. Let go half a second later.
  - At 1 and 2 Mbit/s, the piece burst anyway. At 5 Mbit/s it was saved, as it was at 1 Mbit/s with a buffer of 4 KB. README.md doesn't mention the gap.
- **Should `q` ask first when a sold piece isn't saved yet?** Start a game, cut shelf.json short, sell a piece, and press `q`. The game quits at once with "couldn't save 1 of your pieces", and that piece and its pay are gone, though it does ask before losing an unsold one. Neither that message nor "Not saved yet: must be JSON, but ends too soon" says which file to mend.
- **Should a piece be able to outgrow the bench?** Reheat and stretch nine times, levelling the pipe 1.2 seconds into each warning, and it reaches 315 mm. At 120 by 36, its tip is off the screen, at the bench and at the verdict, and its end is drawn inside the furnace while the piece is out.
- **Should the gauge show the worst wall in each column?** At 80 by 24 it can skip a flawed ring. In a test, a badly timed float had a gauge that was green all along, and got 92% for its walls.

### Tried, with no bug found
All but the last were in the built game.
- Holding Space into a warning of bursting, and letting go 1.2 seconds late, with 30 to 66 repeats a second, in windows from 80 by 24 to 600 by 160, and on terminals that take only 30 KB to 2 MB a second with no extra buffer. The piece was always saved, though the glass's time slows when drawing can't keep up.
- Leaving just after a sale, by `q`, Ctrl-C, SIGTERM, SIGHUP, SIGINT, SIGQUIT, closing the terminal, and Ctrl-Z and then `kill`. The piece was saved each time. Ctrl-Z, `bg` and `fg` kept the piece, the hurry and the question about quitting.
- Twelve sales typed at once, Enter repeated, a paste, and quitting in windows down to 1 by 1. Random keys and resizes for 200 seconds gave no panic, and stayed within 8 MB.
- Four games selling 100 pieces onto one shelf at once, which kept them all. A shelf that's empty, doubled, a folder or from a newer version is refused and left alone. One with a byte-order mark, or behind a link in its own folder, works. So do data folders with `..`, `//`, `$`, `*` or bytes that aren't UTF-8.
- The bench, the verdict and the shelf, for a sagging piece, a long tube and a spun disc. The remarks fit the pieces. In 16 colors, a thin wall has small gaps as it cools, but its shape can be read.
- In a test, each order's method 300 times with uneven timing, with no panic. The beads still earn 90 of 100 if the torch is left on for the puff and the pinches.
