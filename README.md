# tiles

Reads a repeating floor pattern, checks that its tiles and grout leave no gaps or overlaps, and draws
a patch of the floor as SVG.

    stet build -o tmp/tiles
    tmp/tiles examples/octagons.tiles -o tmp/octagons.svg
    tmp/tiles examples/herringbone.tiles --width 2400 --height 1800 > tmp/room.svg
    tmp/tiles examples/cubes.tiles --check

The patch starts at 0,0, and shows about four repeats unless you give its size in millimeters. The
file `-` is standard input. The exit code is 0 if the pattern passes, 1 if it's rejected, 2 for a
wrong command line or an unreadable file, and 3 if the drawing can't be written.

## Writing a pattern

    // Octagons, with a small square where four of them meet.
    joint 4
    grout #9a9388
    repeat 204,0 0,204

    shape octagon 55,0 145,0 200,55 200,145 145,200 55,200 0,145 0,55
    shape dot 53.343,0 0,53.343 -53.343,0 0,-53.343

    tile octagon at 0,0 color #f3ecdc
    tile dot at 202,202 color #1f4e5f

Lengths are in millimeters. A point is `X,Y` with no space, x going right and y going down. A color
is a CSS name or a hex code. `//` starts a comment.

| Line | Meaning |
|-|-|
| `joint WIDTH` | The width of the grout between tiles, which may be 0. |
| `grout COLOR` | The grout's color. Leave it out for a warm gray. |
| `repeat X,Y X,Y` | The two shifts that copy the motif across the floor. |
| `shape NAME X,Y X,Y X,Y ...` | A tile's corners, in order either way round, at its real size without grout. It may be concave. |
| `tile SHAPE at X,Y [turn DEGREES] color COLOR` | Lays an earlier shape: turns it clockwise about its 0,0, and puts that point at X,Y. It needn't be inside the cell. |

## What passes

Each tile owns half of the joint along each of its edges. With all their copies, the tiles and
joints have to cover the floor exactly once. There are three ways to fail:

- **An overlap.** Two tiles lie on each other, or are less than a joint apart.
- **A gap.** Some floor is under neither a tile nor a joint. At a corner, a tile's half joints carry
  on until they meet in a miter, and the tiles that meet there share that grout. A sharp point's
  long miter stops where other tiles' half joints close it off.
- **A hole.** So many sharp points meet that their joints form a pool over 2.7 joints across. Eight
  45° points pass. For a finer fan, put a small tile in the middle.

A gap or an overlap up to 0.01 mm wide is put down to rounding, so write slanted shapes to three
decimal places. The tolerance is a width at each spot, and areas are never added up. Distances
around a corner may be off by a further 2%.

A rejection lists every line that can't be read. If they all can, it gives one overlap and one gap
or hole, where there are any, so mend those and run it again. Here the dot is 1 mm out of place:

    $ sed 's/202,202/203,202/' examples/octagons.tiles | tmp/tiles -
    -:9: overlap near 51,1.649: octagon (line 9) and dot (line 10, shifted by -204,-204) are only 3.293 mm apart, but the joint is 4 mm; the repeat is on line 4
    -:9: gap near 148.329,204: the 4 mm joint leaves about 0.707 mm of bare floor beside octagon (line 9), octagon (line 9, shifted by 0,204) and dot (line 10); the repeat is on line 4

## What's left out

- The drawing is one `<rect>` of grout and a `<polygon>` for each tile, in flat, solid colors. It has
  no paths, `<pattern>` fills, textures, shading, labels or outline of the cell. A rejected pattern
  isn't drawn.
- Tiles have no curved edges, holes or mirroring, and all joints have one width.
- A number is at most 1,000,000 mm either way, and one tile may reach across at most 1,000 cells.

## What's proved, and what's tested

The check grows each tile by its half joints, folds the results into one cell, cuts them into
trapezoids on a very fine grid, and searches those.

Proved, whenever the code runs to its end:
- Given the trapezoids, the search finds a bare spot of the grid exactly when there is one, and a
  spot that's covered twice exactly when there is one.
- The cell that's searched has the area that the repeat vectors span.
- The call that prints or saves the drawing is only made after the check has passed.

Only tested: reading the file; growing, folding and cutting the tiles, and so the tolerance and the
rules for corners; turning the searches into a verdict; naming the tiles at fault; the drawing; and
that the program always ends without a crash. Tests compare the verdicts with a model that counts
squares, and plant mistakes in irregular mosaics. Overflow is checked as the program runs.
