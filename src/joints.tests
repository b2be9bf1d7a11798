import ./geometry { Bounds }

fn polygon(corners: [(Int, Int)]) -> List<Point> {
  corners.map(((x, y)) => Point { x, y }.times(lengths.millimeter))
}

const square = polygon([(0, 0), (10, 0), (10, 10), (0, 10)])
const joint_width = 2 * lengths.millimeter

test "half joints meet in miters, at outside and inside corners" {
  ell = polygon([(0, 0), (20, 0), (20, 10), (10, 10), (10, 20), (0, 20)])
  expect center_line(ell, joint_width, Stops())
    == polygon([(-1, -1), (21, -1), (21, 11), (11, 11), (11, 21), (-1, 21)])
}

test "the tolerance is allowed both ways, even with no joint" {
  expect Bounds.around(grouted(square, 0, Stops())).low == Point { x: -5010, y: -5010 }
  expect Bounds.around(clearance(square, 0)).low == Point { x: 5010, y: 5010 }
}

test "the clearance keeps its distance around a corner" {
  for point in clearance(square, joint_width) {
    expect square.any(corner => (point.minus(corner).vector().length() - 994_990.0).abs() < 1.0)
  }
}

expect not has_sharp_corner(polygon([(0, 0), (10, 0), (0, 10)]))
expect has_sharp_corner(polygon([(0, 0), (10, 0), (0, 9)]))

// A point of 43.6° is set back by 2.693 half joints, and one of 43.4° by 2.705.
test "a corner is sharp as soon as a ring of them would make too wide a pool" {
  expect not has_sharp_corner(polygon([(0, 0), (1000, -400), (1000, 400)]))
  expect has_sharp_corner(polygon([(0, 0), (1000, -398), (1000, 398)]))
}
