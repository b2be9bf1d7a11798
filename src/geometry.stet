// Points and polygons, with x to the right and y downward, as in SVG. A polygon is a list of its
// corners. Whether things touch is decided exactly, while angles and distances use floats.
import vectors { Vec2, vec2 }
import ./lengths

pub data Point { x: Int, y: Int }

pub Point is Shown {
  fn text(self) -> Text { "{lengths.show(@x)},{lengths.show(@y)}" }
}

pub type Vector = Vec2<F64>

pub const origin = Point { x: 0, y: 0 }

pub fn Point.plus(self, other: Point) -> Point { Point { x: @x + other.x, y: @y + other.y } }
pub fn Point.minus(self, other: Point) -> Point { Point { x: @x - other.x, y: @y - other.y } }
pub fn Point.times(self, factor: Int) -> Point { Point { x: @x * factor, y: @y * factor } }
pub fn Point.dot(self, other: Point) -> i128 { i128(@x) * other.x + i128(@y) * other.y }

// This is positive if `other` is clockwise from this one.
pub fn Point.cross(self, other: Point) -> i128 { i128(@x) * other.y - i128(@y) * other.x }

// In radians, from -pi to pi, with the sign of `cross`.
pub fn Point.angle_to(self, other: Point) -> F64 { F64(@cross(other)).atan2(F64(@dot(other))) }

pub fn Point.vector(self) -> Vector { vec2(F64(@x), F64(@y)) }

pub fn Point.nearest_to(vector: Vector) -> Point {
  Point { x: whole(vector.x), y: whole(vector.y) }
}

pub fn whole(length: F64) -> Int {
  length.round().to_int() else panic("lengths are bounded where they're read")
}

// Turns the point clockwise about the origin.
pub fn Point.turned(self, degrees: F64) -> Point {
  Point.nearest_to(rotated(@vector(), degrees.to_radians()))
}

pub fn rotated(vector: Vector, radians: F64) -> Vector {
  (sin, cos) = (radians.sin(), radians.cos())
  vec2(vector.x * cos - vector.y * sin, vector.x * sin + vector.y * cos)
}

// An upright rectangle, including its edges.
pub data Bounds { low: Point, high: Point }

pub fn Bounds.around(points: [Point]) -> Bounds {
  require not points.is_empty()

  var low = points[0], high = points[0]
  for point in points {
    low = Point { x: min(low.x, point.x), y: min(low.y, point.y) }
    high = Point { x: max(high.x, point.x), y: max(high.y, point.y) }
  }

  Bounds { low, high }
}

pub fn Bounds.meets(self, other: Bounds) -> Bool {
  @low.x <= other.high.x
    and other.low.x <= @high.x
    and @low.y <= other.high.y
    and other.low.y <= @high.y
}

pub fn Bounds.shifted(self, shift: Point) -> Bounds {
  Bounds { low: @low.plus(shift), high: @high.plus(shift) }
}

pub fn Bounds.widened(self, distance: Int) -> Bounds {
  diagonal = Point { x: distance, y: distance }
  Bounds { low: @low.minus(diagonal), high: @high.plus(diagonal) }
}

pub fn Bounds.corners(self) -> List<Point> {
  [@low, Point { x: @high.x, y: @low.y }, @high, Point { x: @low.x, y: @high.y }]
}

pub data Edge { from: Point, to: Point }

pub fn Edge.direction(self) -> Point { @to.minus(@from) }
pub fn Edge.length(self) -> F64 { @direction().vector().length() }

pub fn Edge.bounds(self) -> Bounds { Bounds.around([@from, @to]) }

pub fn Edge.shifted(self, shift: Point) -> Edge {
  Edge { from: @from.plus(shift), to: @to.plus(shift) }
}

pub fn Edge.reversed(self) -> Edge { Edge { from: @to, to: @from } }

// A clockwise rectangle that reaches this far from the edge, on both sides and at both ends.
pub fn Edge.thickened(self, distance: F64) -> List<Point> {
  along = @direction().vector().normalize_or_zero().scale(distance)
  (from, to, out) = (@from.vector() - along, @to.vector() + along, vec2(along.y, -along.x))
  corners: List<Vector> = [from + out, to + out, to - out, from - out]
  corners.map(Point.nearest_to)
}

// This is positive on the inner side of a clockwise outline's edge, and 0 in line with it.
pub fn Edge.side_of(self, point: Point) -> i128 { @direction().cross(point.minus(@from)) }

// Whether the endless line through this edge crosses or touches the bounds.
pub fn Edge.line_meets_bounds(self, bounds: Bounds) -> Bool {
  // These two corners are the furthest to each side of it.
  (low, high, direction) = (bounds.low, bounds.high, @direction())
  (inner_x, outer_x) = if direction.y > 0 { (low.x, high.x) } else { (high.x, low.x) }
  (inner_y, outer_y) = if direction.x > 0 { (high.y, low.y) } else { (low.y, high.y) }
  @side_of(Point { x: inner_x, y: inner_y }) >= 0
    and @side_of(Point { x: outer_x, y: outer_y }) <= 0
}

// Whether `other` crosses or touches the endless line through this edge.
fn Edge.line_meets(self, other: Edge) -> Bool {
  @side_of(other.from).sign() * @side_of(other.to).sign() <= 0
}

pub fn Edge.meets(self, other: Edge) -> Bool {
  @bounds().meets(other.bounds()) and @line_meets(other) and other.line_meets(self)
}

// Edge i runs from corner i to the next.
pub fn edges(polygon: [Point]) -> List<Edge> {
  List.filled_by(polygon.size, i => Edge { from: polygon[i], to: polygon[(i + 1) % polygon.size] })
}

pub fn shifted(polygon: [Point], shift: Point) -> List<Point> {
  polygon.map(corner => corner.plus(shift))
}

// Twice the area, which is negative if the corners run counterclockwise.
pub fn double_area(polygon: [Point]) -> i128 {
  edges(polygon).sum(edge => edge.from.cross(edge.to))
}

pub fn clockwise(polygon: [Point]) -> List<Point> {
  if double_area(polygon) < 0 { polygon.reversed() } else { copy polygon }
}

// Whether a clockwise outline has no inside corner.
pub fn is_convex(polygon: [Point]) -> Bool {
  sides = edges(polygon)
  every i in 0..sides.size { sides[i].side_of(sides[(i + 1) % sides.size].to) >= 0 }
}

// Finds two edges that meet anywhere but at the corner that joins them.
pub fn self_contact(polygon: [Point]) -> (Edge, Edge)? {
  sides = edges(polygon)
  for i, edge in sides {
    next = sides[(i + 1) % sides.size]
    (before, after) = (edge.direction(), next.direction())
    if before.cross(after) == 0 and before.dot(after) <= 0 { return (edge, next) }
  }

  // Going from left to right, an edge can only meet those that start before it ends.
  order = List.filled_by(sides.size, i => i).sorted_by(i => sides[i].bounds().low.x)
  for position, i in order {
    for j in order[position + 1..] {
      if sides[j].bounds().low.x > sides[i].bounds().high.x { break }
      are_joined = (i + 1) % sides.size == j or (j + 1) % sides.size == i
      if not are_joined and sides[i].meets(sides[j]) { return (sides[i], sides[j]) }
    }
  }

  none
}

pub fn Edge.nearest_point(self, spot: Vector) -> Vector {
  along = @direction().vector()
  progress = (spot - @from.vector()).dot(along)
  if progress <= 0.0 { return @from.vector() }
  if progress >= along.length_squared() { return @to.vector() }
  @from.vector() + along.scale(progress / along.length_squared())
}

pub fn Edge.distance_to(self, spot: Vector) -> F64 { (@nearest_point(spot) - spot).length() }

// How many times `heading` a ray from `start` travels before it hits the edge, if it does.
pub fn Edge.hit_by(self, start: Vector, heading: Vector) -> F64? {
  (from, to) = (@from.vector() - start, @to.vector() - start)
  (from_side, to_side) = (heading.cross(from), heading.cross(to))
  if (from_side > 0.0) == (to_side > 0.0) { return none }
  travel = from.cross(to - from) / (to_side - from_side)
  if travel >= 0.0 { travel } else { none }
}

// The distance from a spot to the polygon's outline, which is negative from inside.
pub fn signed_distance(polygon: [Point], spot: Vector) -> F64 {
  var distance = F64.infinity(), is_inside = false
  for edge in edges(polygon) {
    distance = min(distance, edge.distance_to(spot))
    if edge.hit_by(spot, vec2(1.0, 0.0)) is not none { is_inside = not is_inside }
  }

  if is_inside { -distance } else { distance }
}

// The distance between two polygons, or none if they touch or overlap.
pub fn separation(first: [Point], second: [Point]) -> F64? {
  var distance = F64.infinity()
  for corner in first {
    distance = min(distance, signed_distance(second, corner.vector()))
  }

  for corner in second {
    distance = min(distance, signed_distance(first, corner.vector()))
  }

  others = edges(second)
  do_cross = edges(first).any(edge => others.any(other => edge.meets(other)))
  if do_cross or distance <= 0.0 { none } else { distance }
}
