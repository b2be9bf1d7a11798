# tiles

Reads a repeating floor pattern, checks that its tiles and grout leave no gaps or overlaps, and draws
a patch of the floor as SVG.

    stet build -o tmp/tiles
    tmp/tiles examples/octagons.tiles -o tmp/octagons.svg
    tmp/tiles examples/herringbone.tiles --width 2400 --height 1800 > tmp/room.svg
    tmp/tiles examples/cubes.tiles --check

The patch starts at 0,0, and shows about four repeats unless you give its size in millimeters. The
file `-` is standard input. The exit code is 0 if the pattern passes, 1 if it's rejected, 2 for a
wrong command line or an unreadable file, and 3 if the drawing can't be written.

## Writing a pattern

    // Octagons, with a small square where four of them meet.
    joint 4
    grout #9a9388
    repeat 204,0 0,204

    shape octagon 55,0 145,0 200,55 200,145 145,200 55,200 0,145 0,55
    shape dot 53.343,0 0,53.343 -53.343,0 0,-53.343

    tile octagon at 0,0 color #f3ecdc
    tile dot at 202,202 color #1f4e5f

Lengths are in millimeters. A point is `X,Y` with no space, x going right and y going down. A color
is a CSS name or a hex code. `//` starts a comment.

| Line | Meaning |
|-|-|
| `joint WIDTH` | The width of the grout between tiles, which may be 0. |
| `grout COLOR` | The grout's color. Leave it out for a warm gray. |
| `repeat X,Y X,Y` | The two shifts that copy the motif across the floor. |
| `shape NAME X,Y X,Y X,Y ...` | A tile's corners, in order either way round, at its real size without grout. It may be concave. |
| `tile SHAPE at X,Y [turn DEGREES] color COLOR` | Lays an earlier shape: turns it clockwise about its 0,0, and puts that point at X,Y. It needn't be inside the cell. |

## What passes

Each tile owns half of the joint along each of its edges. With all their copies, the tiles and
joints have to cover the floor exactly once. There are three ways to fail:

- **An overlap.** Two tiles lie on each other, or are less than a joint apart.
- **A gap.** Some floor is under neither a tile nor a joint. At a corner, a tile's half joints carry
  on until they meet in a miter, and the tiles that meet there share that grout. A sharp point's
  long miter stops where other tiles' half joints close it off. A tooth gets half a joint and no
  miter, so a row of teeth can't pass off a wider channel as a joint.
- **A hole.** So many sharp points meet that their joints form a pool over 2.7 joints across. Eight
  45° points pass. For a finer fan, put a small tile in the middle.

A point of any angle is a tooth if both of its sides end at an inside corner too soon to face a
neighbor's side across the joint. That's a side shorter than the joint times the tangent of half the
turn at its inside corner. With a 3 mm joint, it's under 3 mm for square steps, and under about
11.2 mm for 30° zigzags. A sharp burr that the tile's own half joints bury is a tooth too.

A gap or an overlap up to 0.01 mm wide is put down to rounding, so write slanted shapes to three
decimal places. Use six for a sliver, or for a sharp point with a very short side, since a long miter
magnifies the error. The tolerance is a width at each spot, and areas are never added up. Distances
around a corner may be off by a further 2%.

A rejection lists every line that can't be read. If they all can, it gives one overlap and one gap
or hole, where there are any, so mend those and run it again. Here the dot is 1 mm out of place:

    $ sed 's/202,202/203,202/' examples/octagons.tiles | tmp/tiles -
    -:9: overlap near 51,1.649: octagon (line 9) and dot (line 10, shifted by -204,-204) are only 3.293 mm apart, but the joint is 4 mm; the repeat is on line 4
    -:9: gap near 148.329,0: the 4 mm joint leaves about 0.707 mm of bare floor beside octagon (line 9) and dot (line 10, shifted by 0,-204); the repeat is on line 4

A gap's width is that of the circle of bare floor at the place named. It's at least half that of the
widest circle that fits in the gap.

## Limits of the rules for corners

A miter counts as grout until it's stopped, even where the tiles around it don't follow it. So these
pass:
- With a 2 mm joint, a straight slot 3 mm wide and 43 mm long, in front of a 1° point.
- A channel between rows of points that aren't teeth, such as bristles that are longer than the joint
  and stand on a flat edge. The widest is 2.7 joints, as for a pool, which is 8.1 mm with a 3 mm joint.

With a joint, these are refused:
- A point under about 0.1°, and a star so small that its points are teeth, even if they fit.
- An eased corner, even by 0.02 mm, so write it sharp.
- A V-shaped chip that widens the joint.

A point between two finely divided curves, as on a fish-scale tile, may be refused too, since the
joints curve away from its miter.

## What's left out

- The drawing is one `<rect>` of grout and a `<polygon>` for each tile, in flat, solid colors. It has
  no paths, `<pattern>` fills, textures, shading, labels or outline of the cell. A rejected pattern
  isn't drawn.
- Tiles have no curved edges, holes or mirroring, and all joints have one width.
- A number is at most 1,000,000 mm either way, and one tile may reach across at most 1,000 cells.

## What's proved, and what's tested

The check grows each tile by its half joints, and cuts the results into trapezoids on a very fine
grid. It folds all their copies into one cell, and searches that. The proofs start at the
trapezoids, and end at the verdict.

Proved, whenever the code runs to its end:
- If a pattern passes, no spot of the grid is under two of the trapezoids that its tiles need to
  themselves, and every spot is under one of those of its tiles and joints. That counts every copy,
  and a tile's own copies too. It goes spot by spot, so a gap and an overlap can't cancel out.
- If it passes and has a corner that's judged sharp, every spot is also under one of the trapezoids
  that reach half of the widest pool from a tile.
- A pattern that meets those conditions does pass, unless its repeat or a tile's size was refused
  before the search.
- The cell that's searched makes exactly the copies that the repeat vectors do, however they're
  written, and has their area. Repeating a point moves it by whole cells of the grid. Vectors are only
  said to span no cell if they're parallel, or put a copy within 0.01 mm of the motif.
- The call that prints or saves the drawing is only made after the check has passed. A rejection
  exits with 1, even with `--check`.

Only tested:
- **That the trapezoids are the right ones.** This is reading the file, growing the tiles, stopping
  long miters, judging which corners are sharp or are teeth, and cutting. So the tolerance, the limit
  on a pool and the other rules for corners and notches are only tested. Tests compare verdicts on
  plain and concave tiles with models that count squares, and grown outlines with measured distances.
  They try pools just over and under the limit, put holes in the path of long miters and between rows
  of teeth of any angle and lean, and plant mistakes in irregular mosaics.
- **The refusals before the search,** of a repeat that's shorter than the joint, or a tile that's too
  large for the cell.
- **The messages,** and so which line and tiles they name. A gap's width and place are compared with
  measured circles.
- **The drawing.** Each polygon and its color is compared with a plain list of the tiles' copies.
- **That the drawing is never saved over the pattern.**
- That the program always ends without a crash.

Checked as the program runs: overflow, and that a rejection has at least one message.
