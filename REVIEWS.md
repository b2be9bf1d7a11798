# Reviews

## 2027-01-06, at 32cbf72 (several areas in one room file)

**No bug found.** Some answers could still hurt a user, and are listed below for the owner.

### What was tried
- The 21 given cases, and 200 new rooms of 2 to 5 areas against the exact model. All agree.
- 6,000 rooms of 1 to 5 areas that touch and overlap, each also turned and rounded to three places,
  and with its corners moved by up to 0.003 mm. No count changed.
- 5,000 concave mosaics, turned, with slanted repeats and scattered tiles. All pass. With one corner
  moved, each is refused and names that tile, but for one whose edges moved less than the tolerance.
- About 2,450 tiles with wavy sides. Three that fit were refused at three decimal places, and pass at
  six. Each has a side under 0.1 mm at a corner.
- 12,000 wild patterns, from 0.02 mm to 1 km across. None crashed or hung.
- The same area or tile twice, an area inside another, several bad lines, an empty or cut-off file,
  CRLF, tabs, a byte order mark, a drawing piped back in, output through a link, and a full disk.
- Large jobs. A hotel of 120 rooms in 22 mm mosaic is counted in 2 s, or in 19 s with a curved tile of
  200 corners. A motif of 40,000 tiles in 20 round areas takes 32 s.

The drawings were read as text, and not seen in a browser.

### For the owner to decide, worst first
1. **A tile on both sides of a wall hides a sliver, and is missing from the second area's line.** This
   is the open question in NOTES.md, and ordinary jobs meet it. Lay 600 mm squares with a 3 mm joint
   (`repeat 603,0 0,603`) in two areas with a 100 mm wall between them:

       walls 0,0 1690,0 1690,1203 0,1203
       walls 1790,0 3012,0 3012,1203 1790,1203

   By itself, the second area has `4 whole, 2 cut`, and two slivers 16 mm wide with `3% left`. Together
   they give `area 2: 4 whole, 0 cut` and no sliver, though those strips still have to be laid. Each is
   joined to a piece in area 1, as one tile with 83% left. So the total is 2 cut tiles, where separate
   files give 4. README.md describes this, but the count gives no warning. Should areas that don't
   meet each have their own cut tiles and slivers?
2. **A fixture is outlined in the space between areas,** which the ticket and README.md call blank. In
   the ticket's third case, `fixture 150,-10 1180,-10 1180,101 150,101` draws a dark line at y = 101
   across both spaces. README.md also says that fixtures are outlined, so this may be wanted.
3. **Part of a job can be dropped without a word.** Each of these counts one area of two, and exits
   with 0:
   - `--room a.room --room b.room` uses only b.room. Designers have kept a file for each area.
   - If lines end in a bare carriage return, a comment after the first `walls` hides all that follows.
4. **Many long, slanted walls are slow,** as README.md says. In 22 mm mosaic over 20 m, 200 diagonal
   areas took 207 s, against 4 s for 200 upright ones. A star of 500 spikes took 101 s. Twenty
   diagonal areas take 5 s, so a real job is unlikely to meet this.
5. **The stated limits of the corner rules are real.** An earlier ticket accepted them.
   - Wide grout passes: a slot of 3 by 43 mm before a 1° point with a 2 mm joint, and a 7.9 mm channel
     between bristles with a 3 mm joint.
   - These are refused: a corner eased by 0.5 mm, a 1 mm V-shaped chip, a fish scale, and a 0.08°
     point that fits.

## 2027-01-06, at cc8c22b (a second look, where the first didn't)

**One bug found,** in a gap's message. The verdicts and exit codes in its cases are right.

### Bug: a gap is reported under a tile, or as wider than it is
NOTES.md's rule 9 says that a gap is never reported "as wider than it is at that place". README.md says
that its width is "that of the circle of bare floor at the place named". Run these with `--check`.

1. A herringbone with the wrong turns. It passes with 0 and 90.

       joint 2
       repeat 152,152 1202,-1202
       shape plank 0,0 1200,0 1200,150 0,150
       tile plank at 0,0 turn 135 color tan
       tile plank at 150,152 turn 45 color tan

   After an overlap, the program reports
   `gap near 1283.934,457: the 2 mm joint leaves about 1170.29 mm of bare floor`.

   That place isn't bare. It's 59 mm inside line 4's plank, shifted by 2114,-290 (six of the first
   vector and one of the second), which the message doesn't name. The widest bare circle anywhere on
   this floor is about 500 mm. The right answer is a bare place, with a width of about 250 to 500 mm.

2. A herringbone with a plank left out, so that nothing overlaps. It passes once
   `tile plank at 70,72 turn 90 color tan` is added.

       joint 2
       repeat 72,72 502,-502
       shape plank 0,0 500,0 500,70 0,70
       tile plank at 0,0 color tan

   The program reports `gap near 38.903,358: the 2 mm joint leaves about 296.923 mm of bare floor`.

   The right width there is 265 mm. The copy shifted by -574,430 has a corner of its grout at -73,429,
   only 132.5 mm away. That's the nearest tile, and it isn't among the twelve that are named.

The width was too great for 39 of 606 gaps in upright herringbones with a wrong turn or a missing plank,
and for none of 606 when the same floors were laid on the diagonal. It was also too great for 174 of
6,000 random motifs of one to three rectangles. Sampling found none of those 6,000 under half its width.

### What else was tried
- 21 well-known tilings, such as Cairo, star and cross, lantern and 4.6.12, each at 100 choices of size,
  turn and joint. All pass, but for twelve points that meet, which is a hole as README.md says, and some
  lanterns whose outlines, as generated, crossed themselves.
- 7,600 mistakes planted in those. Each is refused, with a true place and distance for any overlap.
- 8,000 random dissections with T-joints and sharp points. All pass, but for 18 with a pool that's too wide.
- 3,464 mistyped numbers, and wrong repeats, wrong joints or missing tiles in motifs of up to 10,000
  tiles or 1,440 corners. None crashed, or took over 3 s.
- The seven given patterns with teeth, steps or curves, mirrored, turned and given extra corners along
  their sides, 2,100 times. Two verdicts changed at three decimal places, by a gap of 0.01 mm, and none at six.
- 4,000 rooms whose walls and fixtures follow the tiles' own outlines. Every count is right.
- 3,000 rooms with walls up to 1 mm out of true, against a new model of counts and slivers' boxes.
  Fifty were too near the tolerance to judge. One differs, over a hairline that's 0.011 mm at its end.
- A round room of 100,000 corners, a room 2 km across, and odd colors, numbers and options.
- A save that fails or is interrupted. The old file survives, though Ctrl-C leaves a hidden,
  part-written one beside it.

The drawings still haven't been seen, since there was no browser to show them.

### For the owner to decide
The five points above are still open, and here is one more.

1. **A thin strip isn't listed as a sliver if its tile has a larger piece too,** even in one area. Lay
   100 mm squares in `walls 0,0 100,0 100,100 0,100`, with `fixture 60,-1 99,-1 99,101 60,101`. A strip
   1 mm wide has to be laid, but the tile has 61% left, so it's no sliver. An earlier ticket asked for
   a split tile to be one cut tile. Should each piece still be judged as a sliver by itself?
