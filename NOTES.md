# Notes

## Rules that must always hold
1. In a pattern that passes, the tiles and joints cover the floor exactly once, counting the copies.
   No floor is bare, and no tile lies on another or crowds its joint. A gap and an overlap never
   cancel out, whatever their areas.
2. A hole or a channel that's wider than the joint is never taken for grout, even among sharp points
   or along a row of teeth. The exceptions are a pool of up to 2.7 joints, only where joints meet, and
   the miters in README.md's limits. Neither of those applies to a row of teeth.
3. A floor that fits is accepted, however its motif and repeat vectors are written. The exceptions
   are teeth that would need their miters, and the corners in README.md's limits.
4. Every rejection names the line or the tiles at fault. A gap's message names bare floor, and the
   tile that's nearest to it. The gap is never reported as less than half as wide as it is, or as
   wider than it is at that place.
5. Nothing is drawn or counted unless the pattern passes, and so does any room. A room never changes
   the verdict on a pattern.
6. A drawing shows every tile in its patch. A room's drawing shows just the tiles that are counted.
7. Every tile on a room's floor is counted exactly once, as whole or cut, however the motif and
   repeat vectors are written, and however many areas it reaches into. If there are several areas,
   each has a line, and those add up to the total. A lone area has no line.
8. The pattern runs in line through all of a room's areas, from the one start.
9. Every piece under the limit is listed exactly once, whatever else is left of its tile.
10. Which line endings a file uses never changes an answer, or the number of a line in a message.

## Other rules that a user would notice
- A notch in a tile that's narrower than the joint is filled with grout. But if it flares, as a
  V-shaped chip does, its corners' miters may not meet over its mouth, and that's a gap.
- A sharp point's miter stops at a tile, or where the grout stays down to one joint wide for a
  quarter of a joint. Until then it's part of the place where joints meet. A briefer pinch may or
  may not stop it, by where it falls.
- A slight bend doesn't end a tooth's side. That's one of under 45°, and under three quarters of the
  turn at the point itself.
- A burr is a tooth if it's sharper than about 84°, and both of its sides end at an inside corner
  within half a joint, or within that corner's miter.
- A tooth's grout is cut square, half a joint from its tip. It's round if another tooth is closer
  than that cut is wide, since the cuts of leaning teeth would stick out from their row.
- A row of teeth is fine enough to face a joint with its tips if each notch between them would pass
  in a straight edge. With a 3 mm joint, that's tips up to about 1.2 mm apart for square teeth, and
  2.3 mm for 30° ones.
- The tiles named for a gap are those in sight of its place, in the cells around it, whose half joints
  come within twice the gap's width of it. The nearest is the one whose half joint comes closest.
- A part of a tile that's thinner than the tolerance can lie on another unnoticed, if the joint is 0.
- Neighboring corners of a shape have to be over 0.01 mm apart, so don't repeat the first at the end.
- A turn is from -360 to 360 degrees.
- `joint`, `grout`, `repeat` and each shape's name may be given once. A line that's missing is
  reported at the file's last line.
- A flaw recurs in every cell, and is reported where most of its tiles are as the file puts them.
- `--out` may not name the pattern's or the room's own file, or any file with exactly the text that
  was read from either. It's ignored with `--check`, and a rejection is reported first.
- A room that can't be read exits with 2, even if the pattern would be rejected.
- A part of a tile is as wide as the widest circle that fits in it, as a gap is. But a hairline is
  still one where it forks, or turns a corner of 30° or more, though a wider circle fits there.
- A cut counts right to its tip, even where it tapers to under 0.01 mm, so a wedge's tip separates two
  pieces. Two areas whose shared wall opens from 0 to 0.02 mm along one straight side of each
  therefore leave two pieces, and may list a sliver.
- A sliver's box leaves out the parts up to 0.01 mm wide, even those that are joined to the rest. It
  does include the tip of a wider part that tapers, and may include a stub under 0.02 mm long.
- If a tile is left in one piece, its percentage is of all the area that's left, even in hairlines. If
  it's in several, each leaves out the hairlines that lead from it, and takes in any hairline crack
  that runs through it.
- A tile with no part over 0.01 mm wide, on the floor or off it, is whole if most of its outline is
  on the floor, and otherwise left out.
- A hairline of a tile in one area doesn't put it in that area's line, unless no area has more of it
  than hairlines.
