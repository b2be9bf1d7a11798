import ./floor { check }
import ./pattern

type Place = Int where -40 <= it <= 40
type Extent = Int where 1 <= it <= 40

test "every tile in the patch is drawn once" (
  x: Place,
  y: Place,
  stagger: Place,
  width: Extent,
  height: Extent,
) {
  bricks = check(pattern.parse("""
    joint 1
    repeat 10,0 {stagger},5
    shape brick 0,0 9,0 9,4 0,4
    tile brick at {x},{y} color red
    """))

  var drawn = List<Text>()
  draw(bricks, Point { x: width, y: height }.times(lengths.millimeter), line => {
    if line.text().starts_with("<polygon") { drawn.push(line.text()) }
  })

  var expected = List<Text>()
  for top in -4..=height {
    for left in -9..=width {
      if (top - y) % 5 != 0 or (left - x - (top - y) / 5 * stagger) % 10 != 0 { continue }
      points = "{left},{top} {left + 9},{top} {left + 9},{top + 4} {left},{top + 4}"
      expected.push("<polygon points=\"{points}\" fill=\"#ff0000\"/>")
    }
  }

  expect drawn.sorted() == expected.sorted()
}

type Lean = Int where -3 <= it <= 3
type Moves = [(Lean, Lean); 4]

fn point(x: Int, y: Int) -> Point { Point { x, y }.times(lengths.millimeter) }
fn listed(corners: [Point]) -> Text { corners.map(corner => "{corner}").join(" ") }

// A concave tile and three triangles, which fill the parallelogram of 12,3 and -3,9.
fn motif() -> List<(Text, List<Point>)> {
  (a, b, c, d) = (point(0, 0), point(12, 3), point(9, 12), point(-3, 9))
  (notch, near) = (point(6, 4), point(7, 4))
  [
    ("#aa0001", [a, b, c, near, notch]),
    ("#00bb02", [a, notch, c]),
    ("#0000cc", [a, c, d]),
    ("#123456", [notch, near, c]),
  ]
}

test "each tile of a slanted motif is drawn in its own color, right up to the patch's edges" (
  x: Place,
  y: Place,
  moves: Moves,
  skew: Lean,
  width: Extent,
  height: Extent,
) {
  set_time_limit(120s)
  (first, second) = (point(12, 3), point(-3, 9))
  var source = "joint 0\ngrout #fedcba\nrepeat {second.plus(first.times(skew))} {first}"
  for i, (color, corners) in motif() {
    place = point(x, y).plus(first.times(moves[i].0)).plus(second.times(moves[i].1))
    source += "\nshape s{i} {listed(corners)}\ntile s{i} at {place} color {color}"
  }

  var lines = List<Text>()
  draw(check(pattern.parse(source)), point(width, height), line => lines.push(line.text()))
  expect lines[0].ends_with("<rect width=\"{width}\" height=\"{height}\" fill=\"#fedcba\"/>")
  drawn = Set.of(lines[1..lines.size - 1])
  expect drawn.size == lines.size - 2

  patch: List<Point> = [point(0, 0), point(width, 0), point(width, height), point(0, height)]
  var close = Set<Text>()
  for across in -10..=10 {
    for down in -12..=12 {
      shift = point(x, y).plus(first.times(across)).plus(second.times(down))
      for (color, outline) in motif() {
        corners = outline.map(corner => corner.plus(shift))
        if corners.all(at => at.x < 0) or corners.all(at => at.x > patch[2].x) { continue }
        if corners.all(at => at.y < 0) or corners.all(at => at.y > patch[2].y) { continue }
        element = "<polygon points=\"{listed(corners)}\" fill=\"{color}\"/>"
        close.add(element)
        if geometry.separation(corners, patch) is none { expect drawn.has(element) }
      }
    }
  }

  expect close.has_all(drawn)
}
