type Coordinate = Int where 0 <= it <= 12

// Adds up the angles that the edges span, as seen from the spot.
fn times_around(polygon: [Point], x: F64, y: F64) -> Int {
  radians = geometry.edges(polygon).sum(edge => {
    (ax, ay) = (F64(edge.from.x) - x, F64(edge.from.y) - y)
    (bx, by) = (F64(edge.to.x) - x, F64(edge.to.y) - y)
    (ax * by - ay * bx).atan2(ax * bx + ay * by)
  })

  geometry.whole(radians.to_degrees() / 360.0)
}

test "the trapezoids cover the inside of any outline once" (
  corners: List<(Coordinate, Coordinate)>,
) {
  polygon = corners.map(((x, y)) => Point { x, y })
  trapezoids = slice(polygon)
  for y in -1..=12 {
    for x in -1..=12 {
      // No edge passes this close to the right of a whole point.
      column = columns_per_unit * x + columns_per_unit / 100
      layers = trapezoids.count(trapezoid => {
        trapezoid.top <= y < trapezoid.bottom
          and trapezoid.left.at(y) <= column < trapezoid.right.at(y)
      })

      is_inside = times_around(polygon, F64(x) + 0.01, F64(y) + 0.00001) > 0
      expect layers == if is_inside { 1 } else { 0 }
    }
  }
}
