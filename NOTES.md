# Notes

## Open questions
- **How wide may the grout be where joints meet?** The spec refuses a hole wider than the joint, but
  leaves corners to the builder, and even a plain grid is 1.41 joints wide across each crossing. We
  allow a circle of up to 2.7 joints there, and only there. That lets eight 45° points meet (2.61),
  as in a pinwheel, and refuses ten 36° points (3.24). In front of a sharp point, that place is a
  long wedge: two joints that meet at 2° take about 30 joints to narrow to one.
- **Should a miter count as grout where the tiles around it don't follow it?** It does, and these
  pass, though rule 4 could be read to forbid them. Without long miters, sharp points that do fit
  would be refused.
  - With a 2 mm joint, a straight slot 3 mm wide and 43 mm long, in front of a 1° point. A brief
    pinch to one joint wide between the two may or may not stop the miter, by where it falls.
  - With a 3 mm joint, a clear channel of any length between two rows of corners. It can be 4.1 mm
    wide between fine square steps, and 5.9 mm between 30° zigzags whose sides are 6 mm long.
- **Should a point sharper than about 0.1° pass if it fits?** With a joint it's refused, against
  rule 5. Its miter would be over 500 joints long, and could hide a slot of that length.
- **Should a tooth keep its miter if its neighbors follow it?** It doesn't, so a 2.6 mm star in a
  2 mm joint is refused, against rule 5. With miters, a rough edge could hide a channel 2.5 joints wide.
- **Should a tile with eased corners pass?** It doesn't: taking 0.02 mm off a square's corner cuts
  its miter short, and leaves a gap at the crossing. The designer has to write the corner sharp.
- **Should a small chip in a tile's edge pass?** A square notch that's narrower than the joint does,
  since its corners' miters cover it. A V-shaped one of the same width may not. We refuse that, as the
  grout there is wider than the joint.

## Rules that must always hold
1. A pattern that passes has no bare floor: every spot is under a tile or a joint.
2. In a pattern that passes, no tile lies on another or crowds its joint, counting the copies.
3. A gap and an overlap never cancel out, whatever their areas.
4. A hole wider than the joint is never taken for grout, even among sharp points.
5. A floor that fits is accepted, however its motif and repeat vectors are written.
6. Every rejection names the line or the tiles at fault.
7. Only a pattern that passes is drawn, and the drawing shows every tile in the patch.

## Other rules that a user would notice
- A notch in a tile that's narrower than the joint is filled with grout. But if it flares, as a
  V-shaped chip does, its corners' miters may not meet over its mouth, and that's a gap.
- A sharp point's miter stops at a tile, or where the grout stays down to one joint wide for a
  quarter of a joint. Until then it's part of the place where joints meet.
- A point is a tooth if it's sharper than about 84°, and both of its sides end at an inside corner
  within half a joint, or within that corner's miter.
- A part of a tile that's thinner than the tolerance can lie on another unnoticed, if the joint is 0.
- Neighboring corners of a shape have to be over 0.01 mm apart, so don't repeat the first at the end.
- A turn is from -360 to 360 degrees.
- `joint`, `grout`, `repeat` and each shape's name may be given once. A line that's missing is
  reported at the file's last line.
- A flaw recurs in every cell, and is reported where most of its tiles are as the file puts them.
- `--out` may not name the pattern's own file, or any file with exactly the text that was read. It's
  ignored with `--check`.
