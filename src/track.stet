// Measures along an edge, and finds the spans of it that others leave uncovered.
import vectors { vec2 }
import ./geometry { Edge, Point, Vector }

// An edge as a pair of axes, with x along it from its start, and y inward from it.
pub type Track { start: Point, heading: Vector, pub readonly length: F64 }

pub fn Track.along(edge: Edge) -> Track {
  length = edge.length()
  Track { start: edge.from, heading: edge.direction().vector().scale(1.0 / length), length }
}

pub fn Track.measure(self, point: Point) -> Vector {
  offset = point.minus(@start).vector()
  vec2(@heading.dot(offset), @heading.cross(offset))
}

pub fn Track.point_at(self, along: F64, inward: F64) -> Point {
  @start.plus(Point.nearest_to(@heading.scale(along) + vec2(-@heading.y, @heading.x).scale(inward)))
}

// From one place along a track to a later one.
pub data Span<T> { first: T, last: T }

// What's left of `whole` between the covers, which may overlap and come in any order.
pub fn uncovered<T: Plain>(whole: Span<T>, covers: [Span<T>], x_of: fn(T) -> F64) -> List<Span<T>> {
  var spans = List<Span<T>>(), first = whole.first
  for cover in covers.sorted_by(cover => x_of(cover.first)) {
    if x_of(cover.first) >= x_of(whole.last) { break }
    if x_of(cover.first) > x_of(first) { spans.push(Span { first, last: cover.first }) }
    if x_of(cover.last) > x_of(first) { first = cover.last }
  }

  if x_of(first) < x_of(whole.last) { spans.push(Span { first, last: whole.last }) }
  spans
}
