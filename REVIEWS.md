# Reviews

## 2027-01-06, at 32cbf72 (several areas in one room file)

**No bug found.** Some answers could still hurt a user, and are listed below for the owner.

### What was tried
- The 21 given cases, and 200 new rooms of 2 to 5 areas against the exact model. All agree.
- 6,000 rooms of 1 to 5 areas that touch and overlap, each also turned and rounded to three places,
  and with its corners moved by up to 0.003 mm. No count changed.
- 5,000 concave mosaics, turned, with slanted repeats and scattered tiles. All pass. With one corner
  moved, each is refused and names that tile, but for one whose edges moved less than the tolerance.
- About 2,450 tiles with wavy sides. Three that fit were refused at three decimal places, and pass at
  six. Each has a side under 0.1 mm at a corner.
- 12,000 wild patterns, from 0.02 mm to 1 km across. None crashed or hung.
- The same area or tile twice, an area inside another, several bad lines, an empty or cut-off file,
  CRLF, tabs, a byte order mark, a drawing piped back in, output through a link, and a full disk.
- Large jobs. A hotel of 120 rooms in 22 mm mosaic is counted in 2 s, or in 19 s with a curved tile of
  200 corners. A motif of 40,000 tiles in 20 round areas takes 32 s.

The drawings were read as text, and not seen in a browser.

### For the owner to decide, worst first
1. **A tile on both sides of a wall hides a sliver, and is missing from the second area's line.** This
   is the open question in NOTES.md, and ordinary jobs meet it. Lay 600 mm squares with a 3 mm joint
   (`repeat 603,0 0,603`) in two areas with a 100 mm wall between them:

       walls 0,0 1690,0 1690,1203 0,1203
       walls 1790,0 3012,0 3012,1203 1790,1203

   By itself, the second area has `4 whole, 2 cut`, and two slivers 16 mm wide with `3% left`. Together
   they give `area 2: 4 whole, 0 cut` and no sliver, though those strips still have to be laid. Each is
   joined to a piece in area 1, as one tile with 83% left. So the total is 2 cut tiles, where separate
   files give 4. README.md describes this, but the count gives no warning. Should areas that don't
   meet each have their own cut tiles and slivers?
2. **A fixture is outlined in the space between areas,** which the ticket and README.md call blank. In
   the ticket's third case, `fixture 150,-10 1180,-10 1180,101 150,101` draws a dark line at y = 101
   across both spaces. README.md also says that fixtures are outlined, so this may be wanted.
3. **Part of a job can be dropped without a word.** Each of these counts one area of two, and exits
   with 0:
   - `--room a.room --room b.room` uses only b.room. Designers have kept a file for each area.
   - If lines end in a bare carriage return, a comment after the first `walls` hides all that follows.
4. **Many long, slanted walls are slow,** as README.md says. In 22 mm mosaic over 20 m, 200 diagonal
   areas took 207 s, against 4 s for 200 upright ones. A star of 500 spikes took 101 s. Twenty
   diagonal areas take 5 s, so a real job is unlikely to meet this.
5. **The stated limits of the corner rules are real.** An earlier ticket accepted them.
   - Wide grout passes: a slot of 3 by 43 mm before a 1° point with a 2 mm joint, and a 7.9 mm channel
     between bristles with a 3 mm joint.
   - These are refused: a corner eased by 0.5 mm, a 1 mm V-shaped chip, a fish scale, and a 0.08°
     point that fits.
