import ./geometry { Bounds }
import ./helpers { point }
import ./slicing

fn polygon(corners: [(Int, Int)]) -> List<Point> { corners.map(((x, y)) => point(x, y)) }

const square = polygon([(0, 0), (10, 0), (10, 10), (0, 10)])
const joint_width = 2 * lengths.millimeter

test "half joints meet in miters, at outside and inside corners" {
  ell = polygon([(0, 0), (20, 0), (20, 10), (10, 10), (10, 20), (0, 20)])
  expect grow(bends(ell), F64(joint_width) / 2.0, :mitered(Stops()))
    == polygon([(-1, -1), (21, -1), (21, 11), (11, 11), (11, 21), (-1, 21)])
}

test "the tolerance is allowed both ways, even with no joint" {
  expect Bounds.around(grouted(square, 0, Stops())).low == Point { x: -5010, y: -5010 }
  expect Bounds.around(clearance(square, 0)).low == Point { x: 5010, y: 5010 }
}

test "the clearance keeps its distance around a corner" {
  for place in clearance(square, joint_width) {
    expect square.any(corner => (place.minus(corner).vector().length() - 994_990.0).abs() < 1.0)
  }
}

expect not has_sharp_corner(polygon([(0, 0), (10, 0), (0, 10)]))
expect has_sharp_corner(polygon([(0, 0), (10, 0), (0, 9)]))

// A point of 43.6° is set back by 2.693 half joints, and one of 43.4° by 2.705.
test "a corner is sharp as soon as a ring of them would make too wide a pool" {
  expect not has_sharp_corner(polygon([(0, 0), (1000, -400), (1000, 400)]))
  expect has_sharp_corner(polygon([(0, 0), (1000, -398), (1000, 398)]))
}

type Radius = Int where 1 <= it <= 12

fn covers(outline: [Point], spots: [Point]) -> List<Bool> {
  trapezoids = slicing.slice(outline)
  spots.map(spot => {
    x = slicing.columns_per_unit * spot.x
    trapezoids.any(trapezoid => {
      trapezoid.top <= spot.y < trapezoid.bottom
        and trapezoid.left.at(spot.y) <= x < trapezoid.right.at(spot.y)
    })
  })
}

// A star's notches may be far narrower than the joint, and its edges far shorter.
test "a grown star keeps its distance from the tile" (radii: [Radius; 9], half_joint: Radius) {
  set_time_limit(120s)
  expect_grown_star(radii, half_joint)
}

test "teeth and the points beside them get the whole of their half joint" {
  expect_grown_star([3, 1, 2, 1, 1, 2, 1, 2, 1], 10)
  expect_grown_star([1, 1, 2, 1, 2, 1, 2, 9, 1], 6)
}

fn expect_grown_star(radii: [Radius; 9], half_joint: Radius) {
  star =
    List.filled_by(9, i => Point { x: radii[i] * lengths.millimeter, y: 0 }.turned(40.0 * F64(i)))
  distance = half_joint * lengths.millimeter / 3
  spots = List.filled_by(900, i => Point { x: i % 30 - 15, y: i / 30 - 15 }.times(1_100_000))
  (is_kept_clear, is_grouted) = (
    covers(clearance(star, 2 * distance), spots),
    covers(grouted(star, 2 * distance, Stops()), spots),
  )

  for i, spot in spots {
    away = geometry.signed_distance(star, spot.vector())
    if away < 0.98 * F64(distance - lengths.tolerance) { expect is_kept_clear[i] }
    if away > F64(distance) { expect not is_kept_clear[i] }
    if away <= F64(distance) { expect is_grouted[i] }
  }
}

// A tile whose top edge runs through these corners, which are in millimeters and have y >= 0.
fn topped_by(row: [Vector]) -> List<Point> {
  base = [vec2(row[row.size - 1].x + 100.0, 200.0), vec2(row[0].x - 100.0, 200.0)]
  (row + base).map(at => Point.nearest_to(at.scale(F64(lengths.millimeter))))
}

// Of 200 spots that are just over half a joint above y = 0, how many the tile's grout covers.
fn spots_reached(tile: [Point], from: F64, to: F64) -> Int {
  y = -F64(joint_width / 2 + lengths.tolerance)
  spots = List.filled_by(200, i => {
    Point.nearest_to(vec2((from + (to - from) * F64(i) / 200.0) * F64(lengths.millimeter), y))
  })

  outline = grouted(tile, joint_width, Stops())
  covers(outline, spots).count(is_covered => is_covered)
}

type PointAngle = Int where 5 <= it <= 160
type Percent = Int where 10 <= it <= 97
type Quarters = Int where 1 <= it <= 3
type Bending = Int where -2 <= it <= 2

test "a slight bend in its sides doesn't give a tooth a miter" (
  point: PointAngle,
  too_short: Percent,
  place: Quarters,
  bending: Bending,
) {
  set_time_limit(120s)
  half = F64(point).to_radians() / 2.0
  down = vec2(half.sin(), half.cos()).scale(2.0 / half.tan() * F64(too_short) / 100.0)
  (share, turn) = (F64(place) / 4.0, min(half, pi / 2.0 - half) * F64(bending) / 4.0)
  bend = down.scale(share) + down.perpendicular().scale(turn * share * (1.0 - share))
  tooth = [vec2(-down.x, down.y), vec2(-bend.x, bend.y), vec2(0.0, 0.0), bend]
  row = List.filled_by(9, i => tooth.map(at => at + vec2(2.0 * down.x * F64(i), 0.0)))

  // The first and last points have a long side, so their miters are left out.
  tile = topped_by(row.flat_map(corners => corners))
  expect spots_reached(tile, 7.0 * down.x, 9.0 * down.x) == 0
}

type Tenths = Int where 1 <= it <= 8
type Lean = Int where -4 <= it <= 4

// Then two such rows can't cover the middle of a channel between them, wherever their teeth fall.
test "grout is over half a joint beyond under half of any row of teeth" (
  pitch: Tenths,
  heights: [Tenths; 3],
  lean: Lean,
) {
  set_time_limit(120s)
  (step, tallest) = (F64(pitch) / 10.0, heights.max() else panic("there are three"))
  row = List.filled_by(6 * geometry.whole(8.0 / step) + 1, i => {
    y = if i % 2 == 0 { 1.0 } else { F64(tallest - heights[i / 2 % 3]) / 16.0 }
    vec2(step * F64(i) / 2.0 + y * F64(lean) / 4.0, y)
  })

  expect spots_reached(topped_by(row), 8.0, 8.0 + 3.0 * step) < 100
}
