import ./geometry { Vector }
import ./helpers { point }
import ./lengths

// On so small a grid, edges often lie along each other, and corners on edges.
type Coordinate = Int where 0 <= it <= 4
type Triangle = [(Coordinate, Coordinate); 3]
type Triangles = List<Triangle> where it.size <= 5

fn outline_of(triangle: Triangle) -> List<Point>? {
  corners = triangle.map(((x, y)) => point(x, y))
  if geometry.double_area(corners) == 0 { none } else { geometry.clockwise(corners) }
}

fn rectangle(left: Int, top: Int, right: Int, bottom: Int) -> List<Point> {
  Bounds { low: point(left, top), high: point(right, bottom) }.corners()
}

// None of these is on a line through two points of the grid.
fn spots() -> List<Point> {
  List.filled_by(100, i => Point { x: i % 10 * 500_000 - 370_013, y: i / 10 * 500_000 - 289_001 })
}

fn is_in(outline: [Point], spot: Point) -> Bool {
  geometry.signed_distance(outline, spot.vector()) < 0.0
}

// Whether the edges go around a spot once if it's meant to be inside, and otherwise not at all.
fn goes_around(edges: [Edge], spot: Point, is_inside: Bool) -> Bool {
  degrees = edges.sum(edge => edge.from.minus(spot).angle_to(edge.to.minus(spot)).to_degrees())
  (degrees - if is_inside { 360.0 } else { 0.0 }).abs() < 0.1
}

fn rounded(stretches: [Stretch]) -> List<Edge> { stretches.map(stretch => stretch.rounded()) }

test "a border goes once around what's inside the outline and outside every hole" (
  outer: Triangle,
  inner: Triangles,
) {
  outline = outline_of(outer) else rectangle(0, 0, 4, 4)
  holes = inner.filter_map(outline_of)
  region = Region.of([outline], holes)
  border = rounded(region.border())
  for spot in spots() {
    is_inside = is_in(outline, spot) and not holes.any(hole => is_in(hole, spot))
    expect region.has(spot) == is_inside
    expect goes_around(border, spot, is_inside)
  }
}

test "a region's border divides a triangle into the part inside and the part outside" (
  triangle: Triangle,
  inner: Triangles,
) {
  corners = outline_of(triangle) else return
  region = Region.of([rectangle(0, 0, 4, 3)], inner.filter_map(outline_of))
  cuts = rounded(region.border().flat_map(stretch => Region.of([corners], []).surrounded(stretch)))
  sides = geometry.edges(corners).map(edge => region.divide(edge))
  inside = sides.flat_map(side => rounded(side.inside)) + cuts
  outside = sides.flat_map(side => rounded(side.outside)) + cuts.map(cut => cut.reversed())
  for spot in spots() {
    expect goes_around(inside, spot, is_in(corners, spot) and region.has(spot))
    expect goes_around(outside, spot, is_in(corners, spot) and not region.has(spot))
  }
}

test "no border is left between holes that touch each other or the outline" {
  holes = [
    rectangle(0, 0, 2, 3),
    rectangle(2, 0, 4, 3),
    rectangle(2, 0, 4, 3),
    rectangle(4, 0, 5, 4),
  ]
  border = rounded(Region.of([rectangle(0, 0, 4, 4)], holes).border())
  expect border.sum(edge => edge.length()) == 10.0 * F64(lengths.millimeter)
}

test "outlines that touch or overlap make one region, whose border divides a triangle" (
  triangle: Triangle,
  outer: Triangles,
  inner: Triangles,
) {
  set_time_limit(120s)
  corners = outline_of(triangle) else rectangle(1, 1, 3, 3)
  outlines = [rectangle(0, 0, 2, 1)] + outer.filter_map(outline_of)
  holes = inner.first_items(2).filter_map(outline_of)
  region = Region.of(outlines, holes)
  border = region.border()
  cuts = rounded(border.flat_map(stretch => Region.of([corners], []).surrounded(stretch)))
  kept = geometry.edges(corners).flat_map(edge => rounded(region.divide(edge).inside)) + cuts
  for spot in spots() {
    is_inside =
      outlines.any(outline => is_in(outline, spot)) and not holes.any(hole => is_in(hole, spot))
    expect region.has(spot) == is_inside
    expect goes_around(rounded(border), spot, is_inside)
    expect goes_around(kept, spot, is_inside and is_in(corners, spot))
  }
}

test "there's no border between outlines, unless a hole starts there" {
  (left, right) = (rectangle(0, 0, 2, 4), rectangle(2, 0, 4, 4))
  (outlines, holes, length) = each<(List<List<Point>>, List<List<Point>>, Int)>(
    ([left, right], [], 16),
    ([left, left, left], [], 12),
    ([left, rectangle(1, 0, 4, 4)], [], 16),
    ([left, right], [right], 12),
    ([left, right], [rectangle(2, 1, 3, 2)], 20),
    ([left, left], [left], 0),
  )

  border = rounded(Region.of(outlines, holes).border())
  expect border.sum(edge => edge.length()) == F64(length * lengths.millimeter)
}
