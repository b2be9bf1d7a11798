import ./geometry { Bounds }
import ./helpers { point }
import ./slicing

fn polygon(corners: [(Int, Int)]) -> List<Point> { corners.map(((x, y)) => point(x, y)) }

const square = polygon([(0, 0), (10, 0), (10, 10), (0, 10)])
const joint_width = 2 * lengths.millimeter

test "half joints meet in miters, at outside and inside corners" {
  ell = polygon([(0, 0), (20, 0), (20, 10), (10, 10), (10, 20), (0, 20)])
  expect grow(bends(ell), F64(joint_width) / 2.0, :mitered(Stops()))
    == polygon([(-1, -1), (21, -1), (21, 11), (11, 11), (11, 21), (-1, 21)])
}

test "the tolerance is allowed both ways, even with no joint" {
  expect Bounds.around(grouted(square, 0, Stops())).low == Point { x: -5010, y: -5010 }
  expect Bounds.around(clearance(square, 0)).low == Point { x: 5010, y: 5010 }
}

test "the clearance keeps its distance around a corner" {
  for place in clearance(square, joint_width) {
    expect square.any(corner => (place.minus(corner).vector().length() - 994_990.0).abs() < 1.0)
  }
}

expect not has_sharp_corner(polygon([(0, 0), (10, 0), (0, 10)]))
expect has_sharp_corner(polygon([(0, 0), (10, 0), (0, 9)]))

// A point of 43.6° is set back by 2.693 half joints, and one of 43.4° by 2.705.
test "a corner is sharp as soon as a ring of them would make too wide a pool" {
  expect not has_sharp_corner(polygon([(0, 0), (1000, -400), (1000, 400)]))
  expect has_sharp_corner(polygon([(0, 0), (1000, -398), (1000, 398)]))
}

type Radius = Int where 1 <= it <= 12

fn covers(outline: [Point], spots: [Point]) -> List<Bool> {
  trapezoids = slicing.slice(outline)
  spots.map(spot => {
    x = slicing.columns_per_unit * spot.x
    trapezoids.any(trapezoid => {
      trapezoid.top <= spot.y < trapezoid.bottom
        and trapezoid.left.at(spot.y) <= x < trapezoid.right.at(spot.y)
    })
  })
}

// A star's notches may be far narrower than the joint, and its edges far shorter.
test "a grown star keeps its distance from the tile" (radii: [Radius; 9], half_joint: Radius) {
  set_time_limit(120s)
  expect_grown_star(radii, half_joint)
}

fn expect_grown_star(radii: [Radius; 9], half_joint: Radius) {
  star =
    List.filled_by(9, i => Point { x: radii[i] * lengths.millimeter, y: 0 }.turned(40.0 * F64(i)))
  distance = half_joint * lengths.millimeter / 3
  spots = List.filled_by(900, i => Point { x: i % 30 - 15, y: i / 30 - 15 }.times(1_100_000))
  (is_kept_clear, is_grouted) = (
    covers(clearance(star, 2 * distance), spots),
    covers(grouted(star, 2 * distance, Stops()), spots),
  )

  for i, spot in spots {
    away = geometry.signed_distance(star, spot.vector())
    if away < 0.98 * F64(distance - lengths.tolerance) { expect is_kept_clear[i] }
    if away > F64(distance) { expect not is_kept_clear[i] }
    if away <= F64(distance) { expect is_grouted[i] }
  }
}
