fn polygon(corners: [(Int, Int)]) -> List<Point> { corners.map(((x, y)) => Point { x, y }) }

test "quarter turns are exact, even a kilometer out" {
  far = Point { x: lengths.max_length, y: 7 }
  expect far.turned(90.0) == Point { x: -7, y: lengths.max_length }
  expect far.turned(-180.0) == far.times(-1)
}

test "corners may be listed in either direction" {
  triangle = polygon([(0, 0), (4, 0), (0, 3)])
  expect double_area(triangle) == 12
  expect clockwise(triangle) == triangle
  expect clockwise(triangle.reversed()) == triangle
}

test "an outline may be concave, or have a corner on a straight side" {
  expect self_contact(polygon([(0, 0), (2, 0), (2, 1), (1, 1), (1, 2), (0, 2)])) is none
  expect self_contact(polygon([(0, 0), (1, 0), (2, 0), (3, 0), (0, 2)])) is none
}

test "an outline may not cross, touch or retrace itself" {
  expect self_contact(polygon([(0, 0), (2, 2), (2, 0), (0, 2)])) is not none
  expect self_contact(polygon([(0, 0), (4, 0), (4, 4), (2, 0), (0, 4)])) is not none
  expect self_contact(polygon([(0, 0), (1, 1), (2, 2)])) is not none
}

test "distances are to the nearest edge or corner" {
  bar = polygon([(0, 0), (10, 0), (10, 4), (0, 4)])
  expect signed_distance(bar, vec2(5.0, 1.0)) == -1.0
  expect signed_distance(bar, vec2(-2.0, 0.0)) == 2.0
  expect separation(bar, shifted(bar, Point { x: 13, y: 8 })) == 5.0
  expect separation(bar, polygon([(1, 1), (2, 1), (1, 2)])) is none
  expect separation(bar, polygon([(4, -9), (6, -9), (6, 9), (4, 9)])) is none
}

type Small = Int where -3 <= it <= 3

test "a line meets a box unless all of its corners are to one side" (at: [(Small, Small); 4]) {
  points = at.map(((x, y)) => Point { x, y })
  (edge, box) = (Edge { from: points[0], to: points[1] }, Bounds.around(points[2..]))
  sides = box.corners().map(corner => edge.side_of(corner))
  expect edge.line_meets_bounds(box)
    == not (sides.all(side => side > 0) or sides.all(side => side < 0))
}
