// Tells the real parts of a shape from hairlines, which are put down to rounding. A part is real if
// a circle that's over the tolerance across fits in it. So this rolls one along each edge.
import vectors { vec2 }
import ./border { Border }
import ./geometry { Bounds, Edge, Point, Vector }
import ./lengths
import ./track { Span, Track, uncovered }

// The 2 nm more keeps our own rounding from deciding about a part of exactly the tolerance.
const radius = F64(lengths.tolerance / 2 + 2)

// The circle's center stays this far from its edge, so that no edge in line with that one stops it.
const standoff = radius + 3.0

// A circle would fit where a hairline forks or turns a corner, as one does in a room's corner. So
// each edge stops the circle this far beyond its ends too, which is enough for a 30° corner.
const overrun = F64(2 * lengths.tolerance)

// Rounding can put the two sides of a hairline this much further apart, or cross them by as much.
pub const rounding = 3.0
pub const widest_hairline = F64(lengths.tolerance) + rounding

// Where the circle is stopped, and how far the part that it's in goes on: into a corner, or to the
// mouth of a hairline. Both are distances along the edge.
data Stop { center: F64, reach: F64 }

// A stretch of an edge that has a real part beside it, and the center of a circle in that part.
pub data Run { stretch: Edge, center: Point }

// There are none if all that's inside the border is hairlines.
pub fn runs(border: Border, is_inside: fn(Point) -> Bool) -> List<Run> {
  border.edges.flat_map(edge => runs_along(border, edge, is_inside))
}

pub fn has_real_part(border: Border, is_inside: fn(Point) -> Bool) -> Bool {
  border.edges.any(edge => not runs_along(border, edge, is_inside).is_empty())
}

// The runs along one of the border's edges.
pub fn runs_along(border: Border, edge: Edge, is_inside: fn(Point) -> Bool) -> List<Run> {
  track = Track.along(edge)
  var obstacles = List<Span<Stop>>(), found = List<Run>()
  border.each_near(edge.bounds(), standoff + radius + overrun, other => {
    if blocked_by(track, other) is some(obstacle) { obstacles.push(obstacle) }
  })

  whole = Span {
    first: Stop { center: 0.0, reach: 0.0 },
    last: Stop { center: track.length, reach: track.length },
  }

  for free in uncovered(whole, obstacles, stop => stop.center) {
    // Beside a very fine hairline, the circle is clear of the edges because it's beyond them.
    center = track.point_at((free.first.center + free.last.center) / 2.0, standoff)
    if is_inside(center) {
      stretch = Edge { from: end_at(track, free.first.reach), to: end_at(track, free.last.reach) }
      found.push(Run { stretch, center })
    }
  }

  found
}

// The box around the real parts that the runs are beside.
pub fn bounds_of(runs: [Run]) -> Bounds {
  Bounds.around(runs.flat_map(run => [run.stretch.from, run.stretch.to]))
}

// The point of the edge that a part reaches. An overrun may stop it just short of a real corner.
fn end_at(track: Track, reach: F64) -> Point {
  corner = if reach < track.length / 2.0 { 0.0 } else { track.length }
  is_at_corner = reach < overrun or reach > track.length - overrun
  track.point_at(if is_at_corner { corner } else { reach }, 0.0)
}

// The span of the track where this edge is in the circle's way.
fn blocked_by(track: Track, edge: Edge) -> Span<Stop>? {
  center = vec2(0.0, standoff)
  (from, to) = (track.measure(edge.from) - center, track.measure(edge.to) - center)
  (near, far) = if from.y <= to.y { (from, to) } else { (to, from) }
  rise = overrun * (far.y - near.y) / edge.length()
  if near.y - rise >= radius or far.y + rise <= -radius { return none }
  Span { first: stop_against(near, far, -1.0), last: stop_against(near, far, 1.0) }
}

// Where the circle touches an edge from before it (side -1) or from after it (side 1).
// The edge's near end is the one toward the edge that the circle rolls on.
fn stop_against(near: Vector, far: Vector, side: F64) -> Stop {
  length = (far - near).length()
  heading = (far - near).scale(1.0 / length)
  tangent = if heading.y == 0.0 {
    side * heading.x * F64.infinity()
  } else {
    (side * radius * heading.x - near.y) / heading.y
  }

  // At a grazing touch, rounding can put the contact just outside the circle.
  contact = near + heading.scale(tangent.clamp(-overrun, length + overrun))
  Stop {
    center: contact.x + side * max(radius.powi(2) - contact.y.powi(2), 0.0).sqrt(),
    reach: if tangent < length { near.x } else { far.x },
  }
}
