import graph
import ./geometry { Bounds, Point }
import ./helpers { point_after }
import ./room as rooms
import ./tiling { check }

fn counted(tiles: Str, hall: Str, limit: Percent = default_sliver_limit) -> Text {
  lines(check(pattern.parse(tiles)), rooms.parse(hall), limit).join("\n")
}

const herringbone: Str = embed "../examples/herringbone.tiles"

const squares = """
  joint 3
  repeat 103,0 0,103
  shape square 0,0 100,0 100,100 0,100
  tile square at 0,0 color white
  """

const octagons = """
  joint 4
  repeat 204,0 0,204
  shape octagon 55,0 145,0 200,55 200,145 145,200 55,200 0,145 0,55
  shape dot 53.343,0 0,53.343 -53.343,0 0,-53.343
  tile octagon at 0,0 color #f3ecdc
  tile dot at 202,202 color #1f4e5f
  """

const bricks = """
  joint 4
  repeat 204,0 102,104
  shape brick 0,0 200,0 200,100 0,100
  tile brick at 0,0 color tan
  """

test "a strip along a wall is a row of slivers" {
  hall = "walls 0,0 316,0 316,203 0,203"

  expect counted(squares, hall) == """
    square #ffffff: 6 whole, 2 cut
    total: 6 whole, 2 cut
    sliver: square #ffffff, 7% left, from 309,0 to 316,100
    sliver: square #ffffff, 7% left, from 309,103 to 316,203
    """
}

test "a color is one kind however it's spelled, and a wall may miss by the tolerance" {
  tiles = """
    joint 3
    repeat 206,0 2060,206
    shape square 0,0 100,0 100,100 0,100
    tile square at 0,0 color white
    tile square at 103,0 color navy
    tile square at -206,103 color #000080
    tile square at 203,203 turn 180 color #fff
    """
  hall = """
    // The walls miss the tiles' edges by less than the tolerance.
    walls 0.003,0 0.003,206.003 305.997,206.003 305.997,0
    """

  expect counted(tiles, hall) == """
    square #ffffff: 3 whole, 0 cut
    square #000080: 3 whole, 0 cut
    total: 6 whole, 0 cut
    """
}

test "a tile that's pierced or split is one cut tile" {
  hall = """
    walls 0,0 306,0 306,150 150,150 150,306 0,306
    fixture 40,40 60,40 60,60 40,60 // a pipe, inside one tile
    fixture 250,-20 260,-20 260,101 250,101 // a screen, which splits a tile
    fixture -10,206 100,206 100,286 -10,286
    fixture 0,256 100,256 100,296 0,296
    """

  expect counted(squares, hall) == """
    square #ffffff: 2 whole, 6 cut
    total: 2 whole, 6 cut
    sliver: square #ffffff, 10% left, from 0,296 to 100,306
    """
}

test "slivers go from top to bottom, and their boxes reach their tips" {
  hall = "walls -2,-2 406,-2 406,202 -2,202"

  expect counted(octagons, hall, 26) == """
    octagon #f3ecdc: 2 whole, 0 cut
    dot #1f4e5f: 0 whole, 6 cut
    total: 2 whole, 6 cut
    sliver: dot #1f4e5f, 25% left, from -2,-2 to 51.343,51.343
    sliver: dot #1f4e5f, 25% left, from 352.657,-2 to 406,51.343
    sliver: dot #1f4e5f, 25% left, from -2,148.657 to 51.343,202
    sliver: dot #1f4e5f, 25% left, from 352.657,148.657 to 406,202
    """
}

test "the start turns the pattern clockwise and moves it" {
  hall = """
    walls 1000,500 1230,500 1230,704 1000,704
    start 1100,500 turn 90
    """

  expect counted(bricks, hall, 50) == """
    brick #d2b48c: 1 whole, 3 cut
    total: 1 whole, 3 cut
    sliver: brick #d2b48c, 49% left, from 1104,500 to 1204,598
    sliver: brick #d2b48c, 22% left, from 1208,500 to 1230,700
    """
}

test "a sliver's rounded percentage is under the limit" {
  (width, limit, is_sliver) = each(
    ("24.499", 25, true),
    ("24.5", 25, false),
    ("0.1", 0, false),
    ("0.1", 1, true),
    ("99.4", 100, true),
    ("99.5", 100, false),
  )

  report = counted(squares, "walls 0,0 {width},0 {width},100 0,100", limit)
  expect report.contains("total: 0 whole, 1 cut")
  expect report.contains("sliver") == is_sliver
}

test "a kind with no tiles on the floor still has its line" {
  hall = "walls 60,60 70,60 70,70 60,70"

  expect counted(octagons, hall) == """
    octagon #f3ecdc: 0 whole, 1 cut
    dot #1f4e5f: 0 whole, 0 cut
    total: 0 whole, 1 cut
    sliver: octagon #f3ecdc, 0% left, from 60,60 to 70,70
    """
}

test "slivers whose boxes print alike go in the order of the count's lines" {
  tiles = """
    joint 0
    repeat 100,0 0,100
    shape upper 0,0 100,0 0,100
    shape lower 100,0 100,100 0,100
    tile lower at 0,0.0002 color red
    tile upper at 0,0 color red
    """
  hall = """
    walls 40,39 60,39 60,60 40,60
    fixture 0,0 100,0 100,40 0,40
    """

  expect counted(tiles, hall) == """
    lower #ff0000: 0 whole, 1 cut
    upper #ff0000: 0 whole, 1 cut
    total: 0 whole, 2 cut
    sliver: lower #ff0000, 4% left, from 40,40 to 60,60
    sliver: upper #ff0000, 4% left, from 40,40 to 60,60
    """
}

test "the herringbone example takes 295 bricks" {
  report = counted(herringbone, "walls 0,0 2400,0 2400,1800 0,1800", 0)
  expect report.ends_with("total: 217 whole, 78 cut")
}

test "each of several areas has a line, just before the total" {
  flat = "walls 0,0 316,0 316,203 0,203\nwalls 1030,0 1286,0 1286,100 1030,100"

  expect counted(squares, flat) == """
    square #ffffff: 8 whole, 3 cut
    area 1: 6 whole, 2 cut
    area 2: 2 whole, 1 cut
    total: 8 whole, 3 cut
    sliver: square #ffffff, 7% left, from 309,0 to 316,100
    sliver: square #ffffff, 7% left, from 309,103 to 316,203
    """
}

test "areas go by the order of their lines, and their slivers make one list" {
  tiles = """
    joint 3
    repeat 206,0 103,103
    shape square 0,0 100,0 100,100 0,100
    tile square at 0,0 color white
    tile square at 103,0 color navy
    """
  flat = """
    walls 1020,0 1130,0 1130,203 1020,203 // the kitchen
    walls 0,0 0,203 221,203 221,0 // the hall
    """

  expect counted(tiles, flat) == """
    square #ffffff: 3 whole, 2 cut
    square #000080: 3 whole, 2 cut
    area 1: 2 whole, 2 cut
    area 2: 4 whole, 2 cut
    total: 6 whole, 4 cut
    sliver: square #ffffff, 15% left, from 206,0 to 221,100
    sliver: square #000080, 7% left, from 1020,0 to 1027,100
    sliver: square #000080, 15% left, from 206,103 to 221,203
    sliver: square #ffffff, 7% left, from 1020,103 to 1027,203
    """
}

test "a fixture applies to every area, and an area with no tiles still has its line" {
  flat = """
    fixture 150,-10 1180,-10 1180,101 150,101
    walls 0,0 203,0 203,203 0,203
    walls 515,0 615,0 615,100 515,100
    walls 1030,0 1233,0 1233,203 1030,203
    """

  expect counted(squares, flat) == """
    square #ffffff: 5 whole, 2 cut
    area 1: 3 whole, 1 cut
    area 2: 0 whole, 0 cut
    area 3: 2 whole, 1 cut
    total: 5 whole, 2 cut
    """
}

test "the areas share the start" {
  flat = """
    walls 1000,500 1230,500 1230,704 1000,704
    start 1100,500 turn 90
    walls -40,-112 60,-112 60,130 -40,130
    """

  expect counted(bricks, flat, 50) == """
    brick #d2b48c: 2 whole, 4 cut
    area 1: 1 whole, 3 cut
    area 2: 1 whole, 1 cut
    total: 2 whole, 4 cut
    sliver: brick #d2b48c, 19% left, from -40,92 to 60,130
    sliver: brick #d2b48c, 49% left, from 1104,500 to 1204,598
    sliver: brick #d2b48c, 22% left, from 1208,500 to 1230,700
    """
}

// An area that's one row of squares deep.
fn strip(left: Str, right: Str) -> Text { "walls {left},0 {right},0 {right},100 {left},100\n" }

test "a tile that's split by a wall is one cut tile, with a sliver on each side" {
  expect counted(squares, strip("193", "306") + strip("0", "108")) == """
    square #ffffff: 2 whole, 1 cut
    area 1: 1 whole, 1 cut
    area 2: 1 whole, 0 cut
    total: 2 whole, 1 cut
    sliver: square #ffffff, 5% left, from 103,0 to 108,100
    sliver: square #ffffff, 10% left, from 193,0 to 203,100
    """
}

test "a tile is counted once, in the first area that has a part of it" {
  (flat, first, second) = each(
    // The areas touch, overlap, are the same, or are one within the other.
    (strip("0", "150") + strip("150", "306"), 2, 1),
    (strip("150", "306") + strip("0", "150"), 2, 1),
    (strip("0", "210") + strip("50", "306"), 3, 0),
    (strip("0", "306") + strip("0", "306"), 3, 0),
    (strip("120", "130") + strip("0", "306"), 1, 2),
    // A hairline isn't a part.
    (strip("0", "103.01") + strip("103.01", "306"), 1, 2),
    (strip("0", "103.011") + strip("103.011", "306"), 2, 1),
  )

  expect counted(squares, flat) == """
    square #ffffff: 3 whole, 0 cut
    area 1: {first} whole, 0 cut
    area 2: {second} whole, 0 cut
    total: 3 whole, 0 cut
    """
}

test "among three areas, a tile passes over one that has only a hairline of it" {
  flat = strip("0", "103.005") + strip("103.005", "250") + strip("250", "409")

  expect counted(squares, flat) == """
    square #ffffff: 4 whole, 0 cut
    area 1: 1 whole, 0 cut
    area 2: 2 whole, 0 cut
    area 3: 1 whole, 0 cut
    total: 4 whole, 0 cut
    """
}

test "a tile isn't counted in an area where a fixture covers it" {
  flat = strip("0", "40") + strip("50", "100") + "fixture -9,-9 45,-9 45,109 -9,109"
  expect counted(squares, flat).contains("area 1: 0 whole, 0 cut\narea 2: 0 whole, 1 cut\n")
}

test "a tile is still counted if its only part is made of two areas' hairlines" {
  flat = strip("-2", "0") + strip("-1", "0.008") + "walls 0.008,0 0.016,50 0.008,100"

  expect counted(squares, flat, 0) == """
    square #ffffff: 0 whole, 1 cut
    area 1: 0 whole, 0 cut
    area 2: 0 whole, 1 cut
    area 3: 0 whole, 0 cut
    total: 0 whole, 1 cut
    """
}

test "a strip beyond a wall is a sliver, though its tile has a larger piece" {
  tiles = """
    joint 3
    repeat 603,0 0,603
    shape square 0,0 600,0 600,600 0,600
    tile square at 0,0 color tan
    """
  flat = """
    walls 0,0 1690,0 1690,1203 0,1203
    walls 1790,0 3012,0 3012,1203 1790,1203
    """

  expect counted(tiles, flat) == """
    square #d2b48c: 8 whole, 2 cut
    area 1: 4 whole, 2 cut
    area 2: 4 whole, 0 cut
    total: 8 whole, 2 cut
    sliver: square #d2b48c, 3% left, from 1790,0 to 1806,600
    sliver: square #d2b48c, 3% left, from 1790,603 to 1806,1203
    """
}

test "each piece that a fixture leaves is judged by itself" {
  hall = """
    walls 0,0 306,0 306,100 0,100
    fixture 60,-1 99,-1 99,101 60,101 // leaves 60% and 1%
    fixture 108,-1 196,-1 196,101 108,101 // leaves 5% and 7%
    fixture 211,-1 301,-1 301,90 211,90 // leaves one piece, like a U
    """

  expect counted(squares, hall) == """
    square #ffffff: 0 whole, 3 cut
    total: 0 whole, 3 cut
    sliver: square #ffffff, 1% left, from 99,0 to 100,100
    sliver: square #ffffff, 5% left, from 103,0 to 108,100
    sliver: square #ffffff, 7% left, from 196,0 to 203,100
    sliver: square #ffffff, 19% left, from 206,0 to 306,100
    """
}

test "a corner or a hairline doesn't join two pieces, and a hairline doesn't split one" {
  flat = """
    walls 0,0 216,0 216,100 0,100
    walls 216.004,0 280,0 280,100 216.004,100 // a hairline doesn't split the third tile
    fixture 30,-1 101,-1 101,30 30,30 // the first tile's pieces meet only at 30,30
    fixture -1,30 30,30 30,101 -1,101
    fixture 113,0.004 153,0.004 153,101 113,101 // a hairline doesn't join the second tile's pieces
    """

  expect counted(squares, flat) == """
    square #ffffff: 0 whole, 3 cut
    area 1: 0 whole, 3 cut
    area 2: 0 whole, 0 cut
    total: 0 whole, 3 cut
    sliver: square #ffffff, 9% left, from 0,0 to 30,30
    sliver: square #ffffff, 10% left, from 103,0 to 113,100
    """
}

test "a cut counts right to its tip, so a wedge's tip separates two pieces" {
  hall = """
    walls 0,0 203,0 203,100 0,100
    fixture 20,0 30,100 10,100 // its tip reaches the tile's side
    fixture 123,1 133,100 113,100 // its tip stops 1 mm short
    """

  expect counted(squares, hall, 100) == """
    square #ffffff: 0 whole, 2 cut
    total: 0 whole, 2 cut
    sliver: square #ffffff, 15% left, from 0,0 to 20,100
    sliver: square #ffffff, 75% left, from 20,0 to 100,100
    sliver: square #ffffff, 90% left, from 103,0 to 203,100
    """
}

test "one straight wall leaves a sliver of each leg of an arch" {
  tiles = """
    joint 0
    repeat 100,0 0,100
    shape arch 0,0 100,0 100,100 60,100 60,50 20,50 20,100 0,100
    shape door 20,50 60,50 60,100 20,100
    tile arch at 0,0 color tan
    tile door at 0,0 color navy
    """

  expect counted(tiles, "walls 0,70 100,70 100,200 0,200") == """
    arch #d2b48c: 1 whole, 1 cut
    door #000080: 1 whole, 1 cut
    total: 2 whole, 2 cut
    sliver: arch #d2b48c, 8% left, from 0,70 to 20,100
    sliver: arch #d2b48c, 15% left, from 60,70 to 100,100
    """
}

// In micrometers. Where two seams cross, the diagonal is still a hairline.
type SeamWidth = Int where 1 <= it <= 7

// A 100 mm square is ruled into four rows and columns of blocks, with a hairline seam around each.
// That makes nine rows and columns of cells, and a fixture may cover any cell.
data Ruling { is_covered: [Bool; 81], seam: SeamWidth, degrees: u8 }

fn Ruling.corners_of(self, cell: Size) -> List<Point> {
  seam = 1000 * @seam
  rules = [0, 10, 30, 60].flat_map(at => [at * lengths.millimeter, at * lengths.millimeter + seam])
    + [100 * lengths.millimeter - seam, 100 * lengths.millimeter]
  (x, y) = (cell % 9, cell / 9)
  Bounds {
    low: Point { x: rules[x], y: rules[y] },
    high: Point { x: rules[x + 1], y: rules[y + 1] },
  }.corners().map(corner => corner.turned(F64(@degrees)))
}

// Seams make no difference, so a piece is a set of uncovered blocks that are side by side.
fn Ruling.pieces(self) -> List<Piece> {
  blocks =
    List.filled_by(16, i => 10 + i / 4 * 18 + i % 4 * 2).filter(cell => not @is_covered[cell])
  groups = blocks.map(first => {
    graph
      .reachable([first], cell => blocks.filter(other => (other - cell).abs() is 2 | 18))
      .keys()
      .sorted()
  })

  Set.of(groups).keys().map(group => Piece {
    percent: group.sum(cell => (cell % 9 + 1) / 2 * ((cell / 9 + 1) / 2)),
    bounds: Bounds.around(group.flat_map(cell => @corners_of(cell))),
  })
}

fn is_near(line: Str, label: Str, point: Point) -> Bool {
  (point_after(line, label) - point.vector().scale(1e-6)).max_abs_component() < 0.03
}

test "every piece under the limit is listed once, whatever else is left of its tile" (
  ruling: Ruling,
  limit: Percent,
) {
  set_time_limit(120s)
  tiling = check(pattern.parse(squares))
  turn = F64(ruling.degrees)
  room = Room {
    areas: [tiling.pattern.tiles[0].corners.map(corner => corner.turned(turn))],
    fixtures: List
      .filled_by(81, i => i)
      .filter(i => ruling.is_covered[i])
      .map(i => ruling.corners_of(i)),
    start: rooms.Start { turn },
  }

  listed = lines(tiling, room, limit).filter(line => line.starts_with("sliver"))
  slivers = ruling.pieces().filter(piece => piece.percent < limit)
  expect listed.size == slivers.size
  for sliver in slivers {
    expect listed.any(line => {
      line.contains(" {sliver.percent}% ")
        and is_near(line, "from ", sliver.bounds.low)
        and is_near(line, "to ", sliver.bounds.high)
    })
  }
}
