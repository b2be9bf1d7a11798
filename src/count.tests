import ./floor { check }
import ./room as rooms

fn counted(tiles: Str, hall: Str, limit: Percent = default_sliver_limit) -> Text {
  lines(check(pattern.parse(tiles)), rooms.parse(hall), limit).join("\n")
}

const herringbone: Str = embed "../examples/herringbone.tiles"

const squares = """
  joint 3
  repeat 103,0 0,103
  shape square 0,0 100,0 100,100 0,100
  tile square at 0,0 color white
  """

test "a strip along a wall is a row of slivers" {
  hall = "walls 0,0 316,0 316,203 0,203"

  expect counted(squares, hall) == """
    square #ffffff: 6 whole, 2 cut
    total: 6 whole, 2 cut
    sliver: square #ffffff, 7% left, from 309,0 to 316,100
    sliver: square #ffffff, 7% left, from 309,103 to 316,203
    """
}

test "a color is one kind however it's spelled, and a wall may miss by the tolerance" {
  tiles = """
    joint 3
    repeat 206,0 2060,206
    shape square 0,0 100,0 100,100 0,100
    tile square at 0,0 color white
    tile square at 103,0 color navy
    tile square at -206,103 color #000080
    tile square at 203,203 turn 180 color #fff
    """
  hall = """
    // The walls miss the tiles' edges by less than the tolerance.
    walls 0.003,0 0.003,206.003 305.997,206.003 305.997,0
    """

  expect counted(tiles, hall) == """
    square #ffffff: 3 whole, 0 cut
    square #000080: 3 whole, 0 cut
    total: 6 whole, 0 cut
    """
}

test "a tile that's pierced or split is one cut tile" {
  hall = """
    walls 0,0 306,0 306,150 150,150 150,306 0,306
    fixture 40,40 60,40 60,60 40,60 // a pipe, inside one tile
    fixture 250,-20 260,-20 260,101 250,101 // a screen, which splits a tile
    fixture -10,206 100,206 100,286 -10,286
    fixture 0,256 100,256 100,296 0,296
    """

  expect counted(squares, hall) == """
    square #ffffff: 2 whole, 6 cut
    total: 2 whole, 6 cut
    sliver: square #ffffff, 10% left, from 0,296 to 100,306
    """
}

test "slivers go from top to bottom, and their boxes reach their tips" {
  tiles = """
    joint 4
    repeat 204,0 0,204
    shape octagon 55,0 145,0 200,55 200,145 145,200 55,200 0,145 0,55
    shape dot 53.343,0 0,53.343 -53.343,0 0,-53.343
    tile octagon at 0,0 color #f3ecdc
    tile dot at 202,202 color #1f4e5f
    """
  hall = "walls -2,-2 406,-2 406,202 -2,202"

  expect counted(tiles, hall, 26) == """
    octagon #f3ecdc: 2 whole, 0 cut
    dot #1f4e5f: 0 whole, 6 cut
    total: 2 whole, 6 cut
    sliver: dot #1f4e5f, 25% left, from -2,-2 to 51.343,51.343
    sliver: dot #1f4e5f, 25% left, from 352.657,-2 to 406,51.343
    sliver: dot #1f4e5f, 25% left, from -2,148.657 to 51.343,202
    sliver: dot #1f4e5f, 25% left, from 352.657,148.657 to 406,202
    """
}

test "the start turns the pattern clockwise and moves it" {
  tiles = """
    joint 4
    repeat 204,0 102,104
    shape brick 0,0 200,0 200,100 0,100
    tile brick at 0,0 color tan
    """
  hall = """
    walls 1000,500 1230,500 1230,704 1000,704
    start 1100,500 turn 90
    """

  expect counted(tiles, hall, 50) == """
    brick #d2b48c: 1 whole, 3 cut
    total: 1 whole, 3 cut
    sliver: brick #d2b48c, 49% left, from 1104,500 to 1204,598
    sliver: brick #d2b48c, 22% left, from 1208,500 to 1230,700
    """
}

test "a sliver's rounded percentage is under the limit" {
  (width, limit, is_sliver) = each(
    ("24.499", 25, true),
    ("24.5", 25, false),
    ("0.1", 0, false),
    ("0.1", 1, true),
    ("99.4", 100, true),
    ("99.5", 100, false),
  )

  report = counted(squares, "walls 0,0 {width},0 {width},100 0,100", limit)
  expect report.contains("total: 0 whole, 1 cut")
  expect report.contains("sliver") == is_sliver
}

test "a kind with no tiles on the floor still has its line" {
  tiles = """
    joint 4
    repeat 204,0 0,204
    shape octagon 55,0 145,0 200,55 200,145 145,200 55,200 0,145 0,55
    shape dot 53.343,0 0,53.343 -53.343,0 0,-53.343
    tile octagon at 0,0 color #f3ecdc
    tile dot at 202,202 color #1f4e5f
    """
  hall = "walls 60,60 70,60 70,70 60,70"

  expect counted(tiles, hall) == """
    octagon #f3ecdc: 0 whole, 1 cut
    dot #1f4e5f: 0 whole, 0 cut
    total: 0 whole, 1 cut
    sliver: octagon #f3ecdc, 0% left, from 60,60 to 70,70
    """
}

test "slivers whose boxes print alike go in the order of the count's lines" {
  tiles = """
    joint 0
    repeat 100,0 0,100
    shape upper 0,0 100,0 0,100
    shape lower 100,0 100,100 0,100
    tile lower at 0,0.0002 color red
    tile upper at 0,0 color red
    """
  hall = """
    walls 40,39 60,39 60,60 40,60
    fixture 0,0 100,0 100,40 0,40
    """

  expect counted(tiles, hall) == """
    lower #ff0000: 0 whole, 1 cut
    upper #ff0000: 0 whole, 1 cut
    total: 0 whole, 2 cut
    sliver: lower #ff0000, 4% left, from 40,40 to 60,60
    sliver: upper #ff0000, 4% left, from 40,40 to 60,60
    """
}

test "the herringbone example takes 295 bricks" {
  report = counted(herringbone, "walls 0,0 2400,0 2400,1800 0,1800", 0)
  expect report.ends_with("total: 217 whole, 78 cut")
}
