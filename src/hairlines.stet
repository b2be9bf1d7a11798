// Tells the real parts of an area from hairlines, which are put down to rounding. A part is real if
// a circle that's over the tolerance across fits in it. So this rolls one along each edge.
import vectors { vec2 }
import ./geometry { Bounds, Edge, Point, Vector }
import ./index { Index }
import ./lengths

// The 2 nm more keeps our own rounding from deciding about a part of exactly the tolerance.
const radius = F64(lengths.tolerance / 2 + 2)

// The circle's center stays this far from its edge, so that no edge in line with that one stops it.
const standoff = radius + 3.0

// A circle would fit where a hairline forks or turns a corner, as one does in a room's corner. So
// each edge stops the circle this far beyond its ends too, which is enough for a 30° corner.
const overrun = F64(2 * lengths.tolerance)

// Where the circle is stopped, and how far the part that it's in goes on: into a corner, or to the
// mouth of a hairline. Both are distances along the edge.
data Stop { center: F64, reach: F64 }

// The circle can't be anywhere from one of these to the other.
data Obstacle { first: Stop, last: Stop }

// The box around an area's real parts, or none if it's all hairlines. The area is on the inner side
// of each edge of its border, and those come in any order.
pub fn bounds_without(border: [Edge], is_inside: fn(Point) -> Bool) -> Bounds? {
  nearby = Index.of(border.map(edge => edge.bounds()))
  var ends = List<Point>()
  for edge in border {
    if edge.from == edge.to { continue }
    track = Track.along(edge)
    var obstacles = List<Obstacle>()
    nearby.each_meeting(edge.bounds().widened(geometry.whole(standoff + radius + overrun)), i => {
      if track.obstacle(border[i]) is some(obstacle) { obstacles.push(obstacle) }
    })

    for (from, to) in track.runs_between(obstacles) {
      // Beside a very fine hairline, the circle is clear of the edges because it's beyond them.
      if is_inside(track.point_at((from.center + to.center) / 2.0, standoff)) {
        ends.extend([from, to].map(stop => track.end_at(stop.reach)))
      }
    }
  }

  if ends.is_empty() { none } else { Bounds.around(ends) }
}

// The path of the circle's center along an edge.
type Track { start: Point, heading: Vector, length: F64 }

fn Track.along(edge: Edge) -> Track {
  length = edge.length()
  Track { start: edge.from, heading: edge.direction().vector().scale(1.0 / length), length }
}

fn Track.point_at(self, along: F64, inward: F64) -> Point {
  @start.plus(Point.nearest_to(@heading.scale(along) + vec2(-@heading.y, @heading.x).scale(inward)))
}

// The point of the edge that a part reaches. An overrun may stop it just short of a real corner.
fn Track.end_at(self, reach: F64) -> Point {
  corner = if reach < @length / 2.0 { 0.0 } else { @length }
  is_at_corner = reach < overrun or reach > @length - overrun
  @point_at(if is_at_corner { corner } else { reach }, 0.0)
}

// Gives x along the track, and y inward from it.
fn Track.measure(self, point: Point) -> Vector {
  offset = point.minus(@start).vector()
  vec2(@heading.dot(offset), @heading.cross(offset) - standoff)
}

fn Track.obstacle(self, edge: Edge) -> Obstacle? {
  if edge.from == edge.to { return none }
  (from, to) = (@measure(edge.from), @measure(edge.to))
  (near, far) = if from.y <= to.y { (from, to) } else { (to, from) }
  rise = overrun * (far.y - near.y) / edge.length()
  if near.y - rise >= radius or far.y + rise <= -radius { return none }
  Obstacle { first: stop_against(near, far, -1.0), last: stop_against(near, far, 1.0) }
}

// Where the circle touches an edge from before it (side -1) or from after it (side 1).
// The edge's near end is the one toward the edge that the circle rolls on.
fn stop_against(near: Vector, far: Vector, side: F64) -> Stop {
  length = (far - near).length()
  heading = (far - near).scale(1.0 / length)
  tangent = if heading.y == 0.0 {
    side * heading.x * F64.infinity()
  } else {
    (side * radius * heading.x - near.y) / heading.y
  }

  // At a grazing touch, rounding can put the contact just outside the circle.
  contact = near + heading.scale(tangent.clamp(-overrun, length + overrun))
  Stop {
    center: contact.x + side * max(radius.powi(2) - contact.y.powi(2), 0.0).sqrt(),
    reach: if tangent < length { near.x } else { far.x },
  }
}

// The ends of each run that the circle is free to make.
fn Track.runs_between(self, obstacles: [Obstacle]) -> List<(Stop, Stop)> {
  var runs = List<(Stop, Stop)>(), from = Stop { center: 0.0, reach: 0.0 }
  for obstacle in obstacles.sorted_by(obstacle => obstacle.first.center) {
    if obstacle.first.center >= @length { break }
    if obstacle.first.center > from.center { runs.push((from, obstacle.first)) }
    if obstacle.last.center > from.center { from = obstacle.last }
  }

  if from.center < @length { runs.push((from, Stop { center: @length, reach: @length })) }
  runs
}
