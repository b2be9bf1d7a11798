// Where the grout goes. Each tile owns the near half of the joint along each of its edges. Every
// function here takes a tile's corners, clockwise, and the width of the joint.
import math { pi }
import vectors { vec2 }
import ./geometry { Edge, Point, Vector }
import ./lengths

// Where joints meet they form a pool, which may be this many joints across. That's just enough for
// eight 45° points to meet.
pub const widest_pool = 2.7

// Each tile's share of the tolerance. The 10 nm more keeps our own rounding from deciding about a
// misfit of exactly the tolerance.
const margin = F64(lengths.tolerance / 2 + 10)

// A round corner is made of straight steps, which stay within 2% of its radius.
const arc_step = pi / 8.0

// A miter grows without bound as a corner sharpens. One that's over this many half joints long,
// from a corner of about 0.1°, is rounded off instead.
const longest_miter = 1000.0

// The floor that a tile needs to itself. If two of these overlap, their tiles are less than a joint
// apart. Its corners are round, since the grout beyond a corner is shared by all who meet there.
pub fn clearance(corners: [Point], joint: Int) -> List<Point> {
  grow(corners, F64(joint) / 2.0 - margin, :round)
}

// The floor that a tile and its half joints cover, with those carried on until they meet.
pub fn grouted(corners: [Point], joint: Int) -> List<Point> {
  grow(corners, F64(joint) / 2.0 + margin, :mitered)
}

// The same with no tolerance, for measuring a gap.
pub fn center_line(corners: [Point], joint: Int) -> List<Point> {
  grow(corners, F64(joint) / 2.0, :mitered)
}

// The floor within half the widest pool of a tile. A spot outside all of these is the center of a
// pool that's too wide.
pub fn surroundings(corners: [Point], joint: Int) -> List<Point> {
  grow(corners, widest_pool * (F64(joint) / 2.0 + margin), :round)
}

// Whether a miter reaches outside the tile's surroundings, which it takes to make too wide a pool.
pub fn has_sharp_corner(corners: [Point]) -> Bool {
  bends(corners).any(bend => bend.turn() > 0.0 and bend.miter_ratio() > widest_pool)
}

type CornerStyle = round | mitered

type Bend { before: Edge, after: Edge }

fn bends(corners: [Point]) -> List<Bend> {
  edges = geometry.edges(corners)
  List.filled_by(edges.size, i => Bend {
    before: edges[(i - 1).floor_mod(edges.size)],
    after: edges[i],
  })
}

// In radians, which are negative at an inside corner.
fn Bend.turn(self) -> F64 {
  (before, after) = (@before.direction(), @after.direction())
  F64(before.cross(after)).atan2(F64(before.dot(after)))
}

// How far the corner moves when both of its edges move out by 1.
fn Bend.miter_ratio(self) -> F64 { 1.0 / (@turn() / 2.0).cos() }

fn outward(edge: Edge, distance: F64) -> Vector {
  along = edge.direction().vector()
  vec2(along.y, -along.x).scale(distance / along.length())
}

// Moves each edge out by `distance`, or in if that's negative. The new shape is whatever the
// result goes clockwise around, since it may cross itself.
fn grow(corners: [Point], distance: F64, style: CornerStyle) -> List<Point> {
  bends(corners).flat_map(bend => {
    bend.offsets(distance, style).map(offset => bend.after.from.plus(Point.nearest_to(offset)))
  })
}

// The points that take the place of a corner, measured from it.
fn Bend.offsets(self, distance: F64, style: CornerStyle) -> List<Vector> {
  turn = @turn()
  start = outward(@before, distance)
  miter = geometry.rotated(start, turn / 2.0).scale(@miter_ratio())

  if turn * distance <= 0.0 {
    // The moved edges run past each other. If one is too short to be trimmed, a loop through the
    // old corner keeps all that each has swept over.
    trimmed = (distance * (turn / 2.0).tan()).abs()
    if 2.0 * trimmed <= min(@before.length(), @after.length()) { return [miter] }
    return [start, vec2(0.0, 0.0), outward(@after, distance)]
  }

  if style is :mitered and @miter_ratio() <= longest_miter { return [miter] }
  steps = geometry.whole((turn.abs() / arc_step).ceil())
  List.filled_by(steps + 1, step => geometry.rotated(start, turn * F64(step) / F64(steps)))
}
