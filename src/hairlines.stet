// Tells the real parts of an area from hairlines, which are put down to rounding. A part is real if
// a circle that's over the tolerance across fits in it. So this rolls one along each edge.
import vectors { vec2 }
import ./geometry { Bounds, Edge, Point, Vector }
import ./index { Index }
import ./lengths

// The 2 nm more keeps our own rounding from deciding about a part of exactly the tolerance.
const radius = F64(lengths.tolerance / 2 + 2)

// The circle's center stays this far from its edge, so that no edge in line with that one stops it.
const standoff = radius + 3.0

// A circle would fit where a hairline forks or turns a corner, as one does in a room's corner. So
// each edge stops the circle this far beyond its ends too, which is enough for a 30° corner.
const overrun = F64(2 * lengths.tolerance)

// Rounding can put the two sides of a hairline this much further apart, or cross them by as much.
const rounding = 3.0
const widest_hairline = F64(lengths.tolerance) + rounding

// This has to span the mouth of the widest hairline, once its ends have been rounded again.
const longest_seal = widest_hairline + 3.0

// Where the circle is stopped, and how far the part that it's in goes on: into a corner, or to the
// mouth of a hairline. Both are distances along the edge.
data Stop { center: F64, reach: F64 }

// The circle can't be anywhere from one of these to the other.
data Obstacle { first: Stop, last: Stop }

// A stretch of an edge that has a real part beside it, and the center of a circle in that part.
pub data Run { stretch: Edge, center: Point }

// The edges around an area, which is on the inner side of each. They come in any order.
pub type Border { edges: List<Edge>, index: Index }

pub fn Border.of(edges: [Edge]) -> Border {
  real = edges.filter(edge => edge.from != edge.to)
  Border { index: Index.of(real.map(edge => edge.bounds())), edges: real }
}

// There are none if the area is all hairlines.
pub fn Border.runs(self, is_inside: fn(Point) -> Bool) -> List<Run> {
  @edges.flat_map(edge => @runs_along(edge, is_inside))
}

pub fn Border.has_real_part(self, is_inside: fn(Point) -> Bool) -> Bool {
  @edges.any(edge => not @runs_along(edge, is_inside).is_empty())
}

fn Border.runs_along(self, edge: Edge, is_inside: fn(Point) -> Bool) -> List<Run> {
  track = Track.along(edge)
  var obstacles = List<Obstacle>(), runs = List<Run>()
  @each_near(edge.bounds(), standoff + radius + overrun, other => {
    if track.obstacle(other) is some(obstacle) { obstacles.push(obstacle) }
  })

  for (from, to) in track.runs_between(obstacles) {
    // Beside a very fine hairline, the circle is clear of the edges because it's beyond them.
    center = track.point_at((from.center + to.center) / 2.0, standoff)
    if is_inside(center) {
      stretch = Edge { from: track.end_at(from.reach), to: track.end_at(to.reach) }
      runs.push(Run { stretch, center })
    }
  }

  runs
}

fn Border.each_near(self, bounds: Bounds, distance: F64, visit: fn(Edge)) {
  @index.each_meeting(bounds.widened(geometry.whole(distance)), i => visit(@edges[i]))
}

// The box around the real parts that the runs are beside.
pub fn bounds_of(runs: [Run]) -> Bounds {
  Bounds.around(runs.flat_map(run => [run.stretch.from, run.stretch.to]))
}

// Of some of the border's edges, all but the stretches where two of them face each other across a
// hairline. The tip of a real part that tapers is kept.
pub fn Border.beside_real_parts(self, edges: [Edge], is_inside: fn(Point) -> Bool) -> List<Edge> {
  chosen = Border.of(edges)
  chosen.edges.flat_map(edge => {
    track = Track.along(edge)
    var faced = List<Obstacle>()
    chosen.each_near(edge.bounds(), widest_hairline, other => {
      if track.facing(other) is some(stretch) { faced.push(stretch) }
    })

    if faced.is_empty() { return [edge] }
    open = track.runs_between(faced).map(((from, to)) => {
      Edge { from: track.point_at(from.reach, 0.0), to: track.point_at(to.reach, 0.0) }
    })

    open + @runs_along(edge, is_inside).map(run => run.stretch)
  })
}

// Short edges that close each opening that's no wider than a hairline. The narrowest place between
// two edges is at an end of one.
pub fn seals_between(edges: [Edge]) -> List<Edge> {
  border = Border.of(edges)
  var seals = List<Edge>()
  for end in Set.of(edges.flat_map(edge => [edge.from, edge.to])) {
    border.each_near(Bounds { low: end, high: end }, longest_seal, other => {
      seal = Edge { from: end, to: Point.nearest_to(other.nearest_point(end.vector())) }
      if seal.to != end and seal.length() <= longest_seal { seals.push(seal) }
    })
  }

  seals
}

// The path of the circle's center along an edge.
type Track { start: Point, heading: Vector, length: F64 }

fn Track.along(edge: Edge) -> Track {
  length = edge.length()
  Track { start: edge.from, heading: edge.direction().vector().scale(1.0 / length), length }
}

fn Track.point_at(self, along: F64, inward: F64) -> Point {
  @start.plus(Point.nearest_to(@heading.scale(along) + vec2(-@heading.y, @heading.x).scale(inward)))
}

// The point of the edge that a part reaches. An overrun may stop it just short of a real corner.
fn Track.end_at(self, reach: F64) -> Point {
  corner = if reach < @length / 2.0 { 0.0 } else { @length }
  is_at_corner = reach < overrun or reach > @length - overrun
  @point_at(if is_at_corner { corner } else { reach }, 0.0)
}

// Gives x along the track, and y inward from it.
fn Track.measure(self, point: Point) -> Vector {
  offset = point.minus(@start).vector()
  vec2(@heading.dot(offset), @heading.cross(offset) - standoff)
}

fn Track.obstacle(self, edge: Edge) -> Obstacle? {
  (from, to) = (@measure(edge.from), @measure(edge.to))
  (near, far) = if from.y <= to.y { (from, to) } else { (to, from) }
  rise = overrun * (far.y - near.y) / edge.length()
  if near.y - rise >= radius or far.y + rise <= -radius { return none }
  Obstacle { first: stop_against(near, far, -1.0), last: stop_against(near, far, 1.0) }
}

// The stretch of the track's edge that has this one just a hairline away, running the other way.
fn Track.facing(self, edge: Edge) -> Obstacle? {
  (left, right) = (@measure(edge.to), @measure(edge.from))
  if left.x >= right.x { return none }
  (least, most) = (-rounding - standoff, widest_hairline - standoff)
  if max(left.y, right.y) < least or min(left.y, right.y) > most { return none }
  [first, last] = [left, right].map(end => {
    excess = end.y - end.y.clamp(least, most)
    if excess == 0.0 { end.x } else { end.x - excess * (right.x - left.x) / (right.y - left.y) }
  }) else panic("an edge has two ends")

  Obstacle { first: Stop { center: first, reach: first }, last: Stop { center: last, reach: last } }
}

// Where the circle touches an edge from before it (side -1) or from after it (side 1).
// The edge's near end is the one toward the edge that the circle rolls on.
fn stop_against(near: Vector, far: Vector, side: F64) -> Stop {
  length = (far - near).length()
  heading = (far - near).scale(1.0 / length)
  tangent = if heading.y == 0.0 {
    side * heading.x * F64.infinity()
  } else {
    (side * radius * heading.x - near.y) / heading.y
  }

  // At a grazing touch, rounding can put the contact just outside the circle.
  contact = near + heading.scale(tangent.clamp(-overrun, length + overrun))
  Stop {
    center: contact.x + side * max(radius.powi(2) - contact.y.powi(2), 0.0).sqrt(),
    reach: if tangent < length { near.x } else { far.x },
  }
}

// The ends of each run that the circle is free to make.
fn Track.runs_between(self, obstacles: [Obstacle]) -> List<(Stop, Stop)> {
  var runs = List<(Stop, Stop)>(), from = Stop { center: 0.0, reach: 0.0 }
  for obstacle in obstacles.sorted_by(obstacle => obstacle.first.center) {
    if obstacle.first.center >= @length { break }
    if obstacle.first.center > from.center { runs.push((from, obstacle.first)) }
    if obstacle.last.center > from.center { from = obstacle.last }
  }

  if from.center < @length { runs.push((from, Stop { center: @length, reach: @length })) }
  runs
}
