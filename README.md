# tiles

`tiles` is a command for people who design tiled floors. You describe a repeating pattern in a small
text file, and it checks that the tiles and their grout leave no gaps or overlaps. If they fit, it
draws the floor as SVG. It can also lay the pattern in a room, count the whole and cut tiles, and list
the slivers that would be awkward to cut.

The search for gaps and overlaps is proved correct. Reading the files, working out where the grout
goes, drawing, and most of the count are only tested. The details are in
[What's proved, and what's tested](#whats-proved-and-whats-tested).

## From a pattern to a drawing and a count

Build the program, and run these commands from the top of the project.

    stet build -o tmp/tiles

A pattern gives the width of the joints, two shifts that repeat it across the floor, and the tiles
that are repeated, which are its motif. All lengths are in millimeters.

    $ cat examples/octagons.tiles
    // Octagons, with a small square where four of them meet.
    joint 4
    grout #9a9388
    repeat 204,0 0,204

    shape octagon 55,0 145,0 200,55 200,145 145,200 55,200 0,145 0,55
    shape dot 53.343,0 0,53.343 -53.343,0 0,-53.343

    tile octagon at 0,0 color #f3ecdc
    tile dot at 202,202 color #1f4e5f

This checks the pattern and draws a patch of it, which you can open in a browser. It prints nothing
if the pattern passes.

    $ tmp/tiles examples/octagons.tiles -o tmp/octagons.svg

A pattern that doesn't fit isn't drawn, and the messages name the tiles at fault. Here the dot is 1 mm
out of place.

    $ sed 's/202,202/203,202/' examples/octagons.tiles | tmp/tiles -
    -:9: overlap near 51,1.649: octagon (line 9) and dot (line 10, shifted by -204,-204) are only 3.293 mm apart, but the joint is 4 mm; the repeat is on line 4
    -:9: gap near 148.329,0: the 4 mm joint leaves about 0.707 mm of bare floor beside octagon (line 9) and dot (line 10, shifted by 0,-204); the repeat is on line 4

A room gives its walls, the fixtures that aren't tiled, and where the pattern starts.

    $ cat examples/kitchen.room
    // An L-shaped kitchen, with an island and a boxed-in pipe.
    walls 0,0 2400,0 2400,1200 1600,1200 1600,1800 0,1800
    fixture 600,600 1200,600 1200,1000 600,1000
    fixture -50,-50 150,-50 150,150 -50,150
    start 85,100

The first of these commands draws the pattern in that room, and the second counts its tiles.

    $ tmp/tiles examples/octagons.tiles --room examples/kitchen.room -o tmp/kitchen.svg
    $ tmp/tiles examples/octagons.tiles --room examples/kitchen.room --count
    octagon #f3ecdc: 63 whole, 52 cut
    dot #1f4e5f: 89 whole, 1 cut
    total: 152 whole, 53 cut
    sliver: octagon #f3ecdc, 16% left, from 2329,0 to 2400,96
    sliver: dot #1f4e5f, 0% left, from 81.657,150 to 84.343,151.343
    sliver: octagon #f3ecdc, 12% left, from 2329,1120 to 2400,1200
    sliver: octagon #f3ecdc, 12% left, from 0,1732 to 81,1800
    sliver: octagon #f3ecdc, 13% left, from 1513,1732 to 1600,1800

So this kitchen takes 115 octagons and 90 dots. Five of the pieces are slivers, which are under a
quarter of a tile. There are more patterns to try in examples/.

## The command

The command is `tiles [options] FILE`, where FILE is the pattern.

| Option | What it does |
|-|-|
| `-o PATH`, `--out PATH` | It saves the drawing or the count, in place of printing it. |
| `--width MM`, `--height MM` | They give the size of the patch that's drawn. The patch starts at 0,0, and shows about four repeats unless you give its size. |
| `--room FILE` | It lays the pattern in a room. The drawing then frames the walls, so it takes no `--width` or `--height`. Giving `--room` twice is a wrong command line. |
| `--count` | It counts the room's tiles, in place of drawing them. |
| `--sliver PERCENT` | It sets the count's limit for a sliver, from 0 to 100. The default is 25. |
| `--check` | It only checks the pattern and any room. |

The file `-` is standard input. Either the pattern or the room may be `-`, but not both.

The exit code is 0 if the pattern passes, and 1 if it or the room is rejected. It's 2 for a wrong
command line or an unreadable file, and 3 if the output can't be written. Slivers don't change it.

## Writing a pattern

Lengths are in millimeters. A point is `X,Y` with no space, x going right and y going down. A color
is a CSS name or a hex code. `//` starts a comment. A line ends at a line feed, a carriage return or
the pair CR LF, and a file may mix them.

| Line | Meaning |
|-|-|
| `joint WIDTH` | This is the width of the grout between tiles, which may be 0. |
| `grout COLOR` | This is the grout's color. Leave it out for a warm gray. |
| `repeat X,Y X,Y` | These two shifts copy the motif across the floor. The parallelogram that they span is the cell. |
| `shape NAME X,Y X,Y X,Y ...` | These are a tile's corners, in order either way round, at its real size without grout. It may be concave. |
| `tile SHAPE at X,Y [turn DEGREES] color COLOR` | This lays an earlier shape. It turns the shape clockwise about its 0,0, and puts that point at X,Y. The tile needn't be inside the cell. |

## Writing a room

A room's file has numbers, points and comments as a pattern's does. Its lines come in any order, and
its outlines follow the rules for a shape's corners.

| Line | Meaning |
|-|-|
| `walls X,Y X,Y X,Y ...` | This outlines an area to be tiled. Give at least one. |
| `fixture X,Y X,Y X,Y ...` | This outlines something that's left untiled. It may touch or cross the walls and other fixtures, or lie outside. |
| `start X,Y [turn DEGREES]` | This turns the whole pattern clockwise about its 0,0, and puts that point at X,Y. Leave it out for 0,0, unturned. |

The room's floor is what's inside the walls and outside every fixture. The drawing shows tiles and
grout only on that floor, and a thin dark line for the walls and fixtures.

### Reading the count

- Each pair of shape and color has a line, in the order that the pattern first lays them.
- A tile is judged at its real size, without grout. It's left out if none of it is on the floor, whole
  if all of it is, and otherwise one cut tile, even if it's pierced or split. A part up to 0.01 mm
  wide, on or off the floor, is put down to rounding.
- Each piece of a cut tile is judged by itself. A piece is a part that's joined up on the floor, even
  around a fixture or through several areas. Parts that meet only at a corner are separate pieces. A
  hairline of up to 0.01 mm isn't a piece, doesn't join two, and doesn't split one.
- A piece is a sliver if it's under 25% of the whole tile, to the nearest percent with halves going up.
  `--sliver` sets another limit.
- A sliver's line gives the top left and bottom right of the box around that piece. They're listed
  from top to bottom, and then from left to right.

### A job with several areas

Give each area a `walls` line in the one room file, with all of them measured from the same 0,0. They
share the file's `start`, so the pattern runs in line through them, and every fixture applies to all
of them.

    $ cat examples/flat.room
    // A hall, a kitchen that opens off it, and a cloakroom behind a wall.
    walls 0,0 1200,0 1200,3000 0,3000
    walls 1200,0 3600,0 3600,1800 1200,1800
    walls 1300,1900 2400,1900 2400,3000 1300,3000
    fixture 2000,600 2800,600 2800,1200 2000,1200
    start 85,100

The drawing frames the areas together. It outlines each, and leaves the space between them untiled.
A fixture is outlined even between areas. With two or more areas, the count covers them all, and has
a line for each, numbered in the order of the `walls` lines. Their slivers make one list.

    $ tmp/tiles examples/octagons.tiles --room examples/flat.room --count --sliver 0
    octagon #f3ecdc: 171 whole, 91 cut
    dot #1f4e5f: 191 whole, 31 cut
    area 1: 162 whole, 40 cut
    area 2: 155 whole, 55 cut
    area 3: 45 whole, 27 cut
    total: 362 whole, 122 cut

Areas may touch or overlap, and together they make one floor. A tile that reaches into several is
counted once, in the first of them, so the areas' lines add up to the total.
- Where areas meet, as the hall and the kitchen do, the tiles run across uncut.
- A tile that shows on both sides of a wall is one cut tile, like one that a fixture splits, and
  either piece may be a sliver. To allow a tile for each side, count the areas in separate files.

## What passes

Each tile owns half of the joint along each of its edges. With all their copies, the tiles and
joints have to cover the floor exactly once. There are three ways to fail.

- **An overlap** is where two tiles lie on each other, or are less than a joint apart.
- **A gap** is floor that's under neither a tile nor a joint.
- **A hole** is where so many sharp points meet that their joints form a pool over 2.7 joints across.
  Eight 45° points pass. For a finer fan, put a small tile in the middle.

A gap or an overlap up to 0.01 mm wide is put down to rounding, so write slanted shapes to three
decimal places. Use six for a very thin tile, or for a sharp point with a very short side, since a
long miter magnifies the error. The tolerance is a width at each spot, and areas are never added up.
Distances around a corner may be off by a further 2%.

A rejection lists every line that can't be read. If they all can, it gives one overlap and one gap
or hole, where there are any, so mend those and run it again. A room's bad lines are reported after
the pattern's problems.

A gap's width is that of the circle of bare floor at the place named. It's at least half that of the
widest circle that fits in the gap. The tiles that are named include the nearest to that place.

### Miters and teeth

You only need these rules for tiles with sharp points or jagged edges.

At a corner, a tile's half joints carry on until they meet in a miter, and the tiles that meet there
share that grout. A sharp point's long miter stops where other tiles' half joints close it off. A
tooth gets half a joint and no miter, so a row of teeth can't pass off a wider channel as a joint.

A point of any angle is a tooth if both of its sides end at an inside corner too soon to face a
neighbor's side across the joint. That's a side shorter than the joint times the tangent of half the
turn at its inside corner. With a 3 mm joint, it's under 3 mm for square steps, and under about
11.2 mm for 30° zigzags. A sharp burr that the tile's own half joints bury is a tooth too.

### Limits of the rules for corners

A miter counts as grout until it's stopped, even where the tiles around it don't follow it. So some
wide grout passes.
- With a 2 mm joint, a straight slot 3 mm wide and 43 mm long passes in front of a 1° point.
- A channel passes between rows of points that aren't teeth, such as bristles that are longer than the
  joint and stand on a flat edge. The widest is 2.7 joints, as for a pool, which is 8.1 mm with a 3 mm
  joint.

If there's a joint, some corners are refused.
- A point under about 0.1° is refused even if it fits, and so is a star so small that its points are
  teeth.
- An eased corner is refused, even if it's eased by only 0.02 mm, so write it sharp.
- A V-shaped chip is refused if it widens the joint.

A point between two finely divided curves, as on a fish-scale tile, may be refused too, since the
joints curve away from its miter.

## What's left out

- The drawing is one `<rect>` of grout and a `<polygon>` for each tile, in flat, solid colors. It has
  no `<pattern>` fills, textures, shading, labels or outline of the cell. A rejected pattern isn't
  drawn.
- A room adds a `<path>` for its outlines, and a `<mask>` that hides what's off the floor. So a cut
  tile is still a whole polygon in the file.
- The count has no allowance for breakage, and doesn't reuse an offcut for another cut tile.
- Tiles have no curved edges, holes or mirroring, and all joints have one width.
- A number is at most 1,000,000 mm either way, and one tile may reach across at most 1,000 cells.

## How long it takes

A 20 m square hall of 22 mm mosaic is drawn in a second or two, or in about five as 10,000 areas. The
time to count goes by the number of cut tiles, and by how many walls are in line with each. A star of
500 long spikes in that hall takes over two minutes, and 200 long diagonal areas take about five
minutes. One tile with 10,000 fixtures in it takes about three seconds.

## What's proved, and what's tested

A rule that's proved holds for every input. One that's only tested holds for the inputs that were tried.

The check makes outlines of each tile with the grout around it, and searches those on a very fine grid
for overlaps, gaps and holes. The search is proved, but making the outlines is only tested. So the
first three rules below are proved of the outlines, and not of the tiles as you wrote them.

### Proved

These hold whenever the program runs to its end.
- **A pattern that passes has no overlap and no gap,** counting every copy of every tile. Each spot is
  judged by itself, so a gap and an overlap can't cancel out.
- **It has no hole either,** if any of its corners is judged sharp enough to make one.
- **The check accepts a pattern that has none of those faults,** unless it refuses the repeat or a
  tile's size before the search.
- **The copies that are checked are the ones that your repeat vectors make,** however you write them.
  Vectors are only said to span no cell if they're parallel, or put a copy within 0.01 mm of the motif.
- **A drawing or a count is only output after the pattern has passed,** and never for a rejected room.
  A rejection of either exits with 1, even with `--check`.
- **In a room, each copy of a tile that's tried gets one verdict:** whole, cut or left out. Each whole
  or cut tile is given one area.
- **The areas' counts add up to the total.** Tiles are added a batch at a time, and a batch goes only
  to its own area, as whole or cut by its verdict. That the numbers are right is only tested.
- **A piece's share of its tile, once it's measured, is rounded to the nearest percent,** with halves going up.

### Only tested

- **The outlines are the right ones.** This covers reading the file, growing the tiles by their
  joints, stopping long miters, judging which corners are sharp or are teeth, and putting the outlines
  on the grid. So the tolerance, the limit on a pool and the other rules for corners and notches are
  only tested. Tests compare verdicts on plain and concave tiles with models that count squares, and
  outlines with measured distances. They try pools just over and under the limit, put holes in the
  path of long miters and between rows of teeth of any angle and lean, and plant mistakes in irregular
  mosaics.
- **A repeat that's shorter than the joint is refused before the search,** and so is a tile that's too
  large for the cell.
- **The messages name the right line and tiles.** A gap's width, place and nearest tile are compared
  with measured circles, on upright and slanted repeats.
- **The drawing is right.** Each polygon and its color is compared with a plain list of the tiles' copies.
- **A room's count has every tile on the floor once, and its drawing shows just those.** This covers
  reading the room, choosing which copies to try, judging and measuring them, choosing their areas,
  counting the tiles in a batch, adding each batch once, and writing the lines. Counts, slivers and
  polygons are compared with an exact model on random rooms of one to four areas. Hairlines are tried
  at many angles, and one floor is written in many ways. The mask is only tested as text.
- **Each piece under the limit is listed once.** The exact model finds the pieces too, and a second
  one rules tiles into blocks with hairlines. Necks and cracks are tried on each side of 0.01 mm.
- **Line endings never change an answer,** and a second `--room` is refused.
- **The command does give the drawing or the count** when the files pass, and exits with 0.
- **The output is never saved over the pattern or the room.**
- **The program always ends without a crash.**

As it runs, the program also checks that no number overflows, and that a rejection has at least one
message.

## Working on the code

`stet prove` checks the proofs, and `stet test --scripts` runs all the tests, including the examples on
this page. NOTES.md has the rules that must always hold, and some finer ones. The modules are in src/.

- main.stet is the command, and pattern.stet and room.stet read its files.
- tiling.stet checks a pattern, and one that passes is a `Tiling`. survey.stet measures a flaw, and
  blame.stet words its message.
- layout.stet lays a tiling on a room's `Floor`. cutting.stet judges each tile there, and pieces.stet
  measures what's left of a cut one.
- drawing.stet and count.stet write the output.
