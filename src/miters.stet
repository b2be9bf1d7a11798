// Where long miters stop. A sharp point's miter fills the wedge of floor in front of it. If other
// tiles close that wedge off, it has to stop there, or it would cover holes on their far side.
import vectors { vec2 }
import ./cell { Cell }
import ./geometry { Bounds, Edge, Point, Vector }
import ./joints { Miter, Stops }
import ./neighbors
import ./pattern { Pattern }

// An edge as a miter sees it, with y along the miter's middle, and x across it.
type Wall { from: Vector, to: Vector }

// Returns the stops of each tile.
pub fn stops(pattern: Pattern, cell: Cell) -> List<Stops> {
  var found = List.filled(pattern.tiles.size, Stops())
  var owners = List<Size>(), miters = List<Miter>()
  for index, tile in pattern.tiles {
    for miter in joints.long_miters(tile.corners, pattern.joint) {
      owners.push(index)
      miters.push(miter)
    }
  }

  var walls = List.filled(miters.size, List<Wall>())
  neighbors.each_edge_near(cell, pattern.tiles, miters.map(bounds_near), (index, edge) => {
    if wall_beside(miters[index], edge) is some(wall) { walls[index].push(wall) }
  })

  for index, miter in miters {
    if stop_of(miter, walls[index]) is some(length) { found[owners[index]][miter.corner] = length }
  }

  found
}

// An edge has to come this close for its half joint to reach the miter.
fn bounds_near(miter: Miter) -> Bounds {
  tip = miter.start.plus(Point.nearest_to(miter.heading.scale(miter.length)))
  Bounds.around([miter.start, tip]).widened(geometry.whole(2.0 * miter.half_joint))
}

// Returns none if the edge is too far to one side to matter.
fn wall_beside(miter: Miter, edge: Edge) -> Wall? {
  (from, to) = (as_seen_by(miter, edge.from), as_seen_by(miter, edge.to))
  limit = 2.0 * miter.half_joint
  if min(from.x, to.x) > limit or max(from.x, to.x) < -limit { none } else { Wall { from, to } }
}

fn as_seen_by(miter: Miter, point: Point) -> Vector {
  offset = point.minus(miter.start).vector()
  vec2(offset.cross(miter.heading), offset.dot(miter.heading))
}

// How far the miter gets before half joints cover its whole width, if they ever do. That's looked
// for at each quarter of a joint, and is certain where its middle runs into a tile.
fn stop_of(miter: Miter, walls: [Wall]) -> F64? {
  hit = walls
    .filter_map(wall => crossing(vec2(wall.from.y, wall.from.x), vec2(wall.to.y, wall.to.x), 0.0))
    .filter(y => miter.half_joint < y < miter.length)
    .min()

  var y = 1.5 * miter.half_joint
  while y < (hit else miter.length) {
    if is_closed(miter, walls, y) { return y }
    y += miter.half_joint / 2.0
  }

  hit
}

fn is_closed(miter: Miter, walls: [Wall], y: F64) -> Bool {
  // The 5 nm less keeps rounding from leaving a hairline between the miter and what stopped it.
  spans = walls.filter_map(wall => wall.span_within(miter.half_joint - 5.0, y))
  half_width = miter.half_width_at(y)
  var reach = -half_width
  for (left, right) in spans.sorted_by(span => span.0) {
    if left <= reach { reach = max(reach, right) }
  }

  reach >= half_width
}

// The stretch of row y that's within `distance` of the wall.
fn Wall.span_within(self, distance: F64, y: F64) -> (F64, F64)? {
  var ends = List<F64>()
  for end in [@from, @to] {
    squared = distance.powi(2) - (y - end.y).powi(2)
    if squared >= 0.0 {
      ends.extend([end.x - squared.sqrt(), end.x + squared.sqrt()])
    }
  }

  aside = (@to - @from).normalize_or_zero().perpendicular()
  for offset in [aside.scale(distance), aside.scale(-distance)] {
    if crossing(@from + offset, @to + offset, y) is some(x) { ends.push(x) }
  }

  (try ends.min(), try ends.max())
}

// The x at which a segment crosses row y.
fn crossing(from: Vector, to: Vector, y: F64) -> F64? {
  if (from.y > y) == (to.y > y) { return none }
  from.x + (to.x - from.x) * (y - from.y) / (to.y - from.y)
}
