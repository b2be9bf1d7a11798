import ./count
import ./helpers { point }
import ./pattern
import ./room as rooms
import ./tiling { check }

type Place = Int where -40 <= it <= 40
type Extent = Int where 1 <= it <= 40

test "every tile in the patch is drawn once" (
  x: Place,
  y: Place,
  stagger: Place,
  width: Extent,
  height: Extent,
) {
  bricks = check(pattern.parse("""
    joint 1
    repeat 10,0 {stagger},5
    shape brick 0,0 9,0 9,4 0,4
    tile brick at {x},{y} color red
    """))

  var drawn = List<Text>()
  draw(bricks, point(width, height), line => {
    if line.text().starts_with("<polygon") { drawn.push(line.text()) }
  })

  var expected = List<Text>()
  for top in -4..=height {
    for left in -9..=width {
      if (top - y) % 5 != 0 or (left - x - (top - y) / 5 * stagger) % 10 != 0 { continue }
      points = "{left},{top} {left + 9},{top} {left + 9},{top + 4} {left},{top + 4}"
      expected.push("<polygon points=\"{points}\" fill=\"#ff0000\"/>")
    }
  }

  expect drawn.sorted() == expected.sorted()
}

type Lean = Int where -3 <= it <= 3
type Moves = [(Lean, Lean); 4]

fn listed(corners: [Point]) -> Text { corners.map(corner => "{corner}").join(" ") }

// A concave tile and three triangles, which fill the parallelogram of 12,3 and -3,9.
fn motif() -> List<(Text, List<Point>)> {
  (a, b, c, d) = (point(0, 0), point(12, 3), point(9, 12), point(-3, 9))
  (notch, near) = (point(6, 4), point(7, 4))
  [
    ("#aa0001", [a, b, c, near, notch]),
    ("#00bb02", [a, notch, c]),
    ("#0000cc", [a, c, d]),
    ("#123456", [notch, near, c]),
  ]
}

test "each tile of a slanted motif is drawn in its own color, right up to the patch's edges" (
  x: Place,
  y: Place,
  moves: Moves,
  skew: Lean,
  width: Extent,
  height: Extent,
) {
  set_time_limit(120s)
  (first, second) = (point(12, 3), point(-3, 9))
  var source = "joint 0\ngrout #fedcba\nrepeat {second.plus(first.times(skew))} {first}"
  for i, (color, corners) in motif() {
    place = point(x, y).plus(first.times(moves[i].0)).plus(second.times(moves[i].1))
    source += "\nshape s{i} {listed(corners)}\ntile s{i} at {place} color {color}"
  }

  var lines = List<Text>()
  draw(check(pattern.parse(source)), point(width, height), line => lines.push(line.text()))
  expect lines[0].ends_with("<rect width=\"{width}\" height=\"{height}\" fill=\"#fedcba\"/>")
  drawn = Set.of(lines[1..lines.size - 1])
  expect drawn.size == lines.size - 2

  patch: List<Point> = [point(0, 0), point(width, 0), point(width, height), point(0, height)]
  var close = Set<Text>()
  for across in -10..=10 {
    for down in -12..=12 {
      shift = point(x, y).plus(first.times(across)).plus(second.times(down))
      for (color, outline) in motif() {
        corners = outline.map(corner => corner.plus(shift))
        if corners.all(at => at.x < 0) or corners.all(at => at.x > patch[2].x) { continue }
        if corners.all(at => at.y < 0) or corners.all(at => at.y > patch[2].y) { continue }
        element = "<polygon points=\"{listed(corners)}\" fill=\"{color}\"/>"
        close.add(element)
        if geometry.separation(corners, patch) is none { expect drawn.has(element) }
      }
    }
  }

  expect close.has_all(drawn)
}

fn room_picture(tiles: Str, hall: Str) -> Text {
  var lines = List<Text>()
  draw_room(check(pattern.parse(tiles)), rooms.parse(hall), line => lines.push(line.xml()))
  lines.join("\n")
}

const squares = "joint 2\nrepeat 100,0 0,100\nshape s 0,0 98,0 98,98 0,98\ntile s at 0,0 color teal"

test "a room is framed, masked and outlined, and a tile with only a hairline on it isn't drawn" {
  hall = """
    walls -100,50 200,50 200,100.005 -100,100.005
    fixture -1,0 99,0 99,200 -1,200
    fixture 110,60 110,70 120,60
    """

  expect room_picture(squares, hall) == """
    <svg xmlns="http://www.w3.org/2000/svg" width="900" height="151" viewBox="-100 50 300 50.005">
    <mask id="floor" maskUnits="userSpaceOnUse" x="-100" y="50" width="300" height="50.005">
    <path d="M -100,50 L 200,50 L 200,100.005 L -100,100.005 Z" fill="white"/>
    <path d="M -1,0 L 99,0 L 99,200 L -1,200 Z M 120,60 L 110,70 L 110,60 Z" fill="black"/>
    </mask>
    <g mask="url(#floor)">
    <rect x="-100" y="50" width="300" height="50.005" fill="#c8c2b6"/>
    <polygon points="-100,0 -2,0 -2,98 -100,98" fill="#008080"/>
    <polygon points="100,0 198,0 198,98 100,98" fill="#008080"/>
    </g>
    <path d="M -100,50 L 200,50 L 200,100.005 L -100,100.005 Z M -1,0 L 99,0 L 99,200 L -1,200 Z M 120,60 L 110,70 L 110,60 Z" fill="none" stroke="#222222" stroke-width="0.5"/>
    </svg>
    """
}

test "areas are framed together, with their tiles in line and nothing between them" {
  hall = """
    walls 410,110 450,110 450,150
    walls 0,0 40,0 40,50 0,50
    walls 60,0 90,0 90,50 60,50 // This shares a tile with the last.
    """

  expect room_picture(squares, hall) == """
    <svg xmlns="http://www.w3.org/2000/svg" width="900" height="300" viewBox="0 0 450 150">
    <mask id="floor" maskUnits="userSpaceOnUse" x="0" y="0" width="450" height="150">
    <path d="M 410,110 L 450,110 L 450,150 Z M 0,0 L 40,0 L 40,50 L 0,50 Z M 60,0 L 90,0 L 90,50 L 60,50 Z" fill="white"/>
    </mask>
    <g mask="url(#floor)">
    <rect x="0" y="0" width="450" height="150" fill="#c8c2b6"/>
    <polygon points="0,0 98,0 98,98 0,98" fill="#008080"/>
    <polygon points="400,100 498,100 498,198 400,198" fill="#008080"/>
    </g>
    <path d="M 410,110 L 450,110 L 450,150 Z M 0,0 L 40,0 L 40,50 L 0,50 Z M 60,0 L 90,0 L 90,50 L 60,50 Z" fill="none" stroke="#222222" stroke-width="0.75"/>
    </svg>
    """
}

test "a fixture is outlined even between areas" {
  tiles = "joint 3\nrepeat 103,0 0,103\nshape s 0,0 100,0 100,100 0,100\ntile s at 0,0 color white"
  flat = """
    walls 0,0 150,0 150,100 0,100
    walls 515,0 600,0 600,100 515,100
    fixture 140,40 520,40 520,60 140,60
    """

  expect room_picture(tiles, flat) == """
    <svg xmlns="http://www.w3.org/2000/svg" width="900" height="150" viewBox="0 0 600 100">
    <mask id="floor" maskUnits="userSpaceOnUse" x="0" y="0" width="600" height="100">
    <path d="M 0,0 L 150,0 L 150,100 L 0,100 Z M 515,0 L 600,0 L 600,100 L 515,100 Z" fill="white"/>
    <path d="M 140,40 L 520,40 L 520,60 L 140,60 Z" fill="black"/>
    </mask>
    <g mask="url(#floor)">
    <rect x="0" y="0" width="600" height="100" fill="#c8c2b6"/>
    <polygon points="0,0 100,0 100,100 0,100" fill="#ffffff"/>
    <polygon points="103,0 203,0 203,100 103,100" fill="#ffffff"/>
    <polygon points="515,0 615,0 615,100 515,100" fill="#ffffff"/>
    </g>
    <path d="M 0,0 L 150,0 L 150,100 L 0,100 Z M 515,0 L 600,0 L 600,100 L 515,100 Z M 140,40 L 520,40 L 520,60 L 140,60 Z" fill="none" stroke="#222222" stroke-width="1"/>
    </svg>
    """
}

test "a room's tiles are drawn where the start puts them" {
  expect room_picture(squares, "walls 0,0 50,0 0,50\nstart 60,-10 turn 90")
    .contains(`<polygon points="60,-10 60,88 -38,88 -38,-10" fill="#008080"/>`)
}

test "a room's drawing has as many tiles of each color as its count" (
  x: Place,
  y: Place,
  turn: u8,
) {
  set_time_limit(120s)
  var tiles = "joint 0\nrepeat 12,3 -3,9"
  for i, (color, corners) in motif() {
    tiles += "\nshape s{i} {listed(corners)}\ntile s{i} at 0,0 color {color}"
  }

  hall = "walls 0,0 40,0 40,15 20,15 10,35\nfixture 5,5 25,5 25,40\nstart {x},{y} turn {turn}"
  polygons = room_picture(tiles, hall)
    .lines()
    .filter(line => line.starts_with("<polygon"))
    .map(line => Text(line))
  expect Set.of(polygons).size == polygons.size

  report = count.lines(check(pattern.parse(tiles)), rooms.parse(hall), 0)
  for i, (color, _) in motif() {
    counted = report[i].words().filter_map(word => word.to_int()).sum()
    expect polygons.count(polygon => polygon.contains(color)) == counted
  }
}
