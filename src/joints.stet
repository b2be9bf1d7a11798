// Where the grout goes. Each tile owns the near half of the joint along each of its edges. Every
// function here takes a tile's corners, clockwise, and the width of the joint.
import math { pi }
import vectors { vec2 }
import ./geometry { Edge, Point, Vector }
import ./lengths

part teeth

// Where joints meet they form a pool, which may be this many joints across. That's just enough for
// eight 45° points to meet.
pub const widest_pool = 2.7

// Each tile's share of the tolerance. The 10 nm more keeps our own rounding from deciding about a
// misfit of exactly the tolerance.
const margin = F64(lengths.tolerance / 2 + 10)

// A round corner is made of straight steps, which stay within 2% of its radius.
const arc_step = pi / 8.0

// A miter grows without bound as a corner sharpens. One that's over this many half joints long,
// from a corner of about 0.1°, is rounded off instead.
const longest_miter = 1000.0

// How long a tile's miters may be, by their corners' indexes. The others run their whole length.
pub type Stops = Map<Size, F64>

// The grout in front of a sharp corner. It narrows from about a joint wide to a point.
pub data Miter { corner: Size, start: Point, heading: Vector, length: F64, half_joint: F64 }

pub fn Miter.half_width_at(self, distance: F64) -> F64 {
  (@length - distance) * @half_joint / (@length.powi(2) - @half_joint.powi(2)).sqrt()
}

// The floor that a tile needs to itself. If two of these overlap, their tiles are less than a joint
// apart. Its corners are round, since the grout beyond a corner is shared by all who meet there.
pub fn clearance(corners: [Point], joint: Int) -> List<Point> {
  grow(bends(corners), F64(joint) / 2.0 - margin, :round)
}

// The floor that a tile and its half joints cover, with those carried on until they meet or stop.
pub fn grouted(corners: [Point], joint: Int, stops: Stops) -> List<Point> {
  grow(rim(corners, joint), half_joint_of(joint), :mitered(stops))
}

// A long miter magnifies the margin, and would make a small gap look smaller. This cuts each one
// off just the margin beyond its true tip.
pub fn grouted_to_measure(corners: [Point], joint: Int, stops: Stops) -> List<Point> {
  var cuts = copy stops
  for bend in bends(corners) {
    if bend.turn() > 0.0 and bend.miter_ratio() > square_miter {
      tip = max(F64(joint) / 2.0 * bend.miter_ratio() + margin, half_joint_of(joint))
      cuts[bend.corner] = min(tip, stops.get(bend.corner) else tip)
    }
  }

  grouted(corners, joint, cuts)
}

// The floor within half the widest pool of a tile. A spot outside all of these is the center of a
// pool that's too wide.
pub fn surroundings(corners: [Point], joint: Int) -> List<Point> {
  grow(bends(corners), widest_pool * half_joint_of(joint), :round)
}

pub fn has_sharp_corner(corners: [Point]) -> Bool { bends(corners).any(bend => bend.is_sharp()) }

// The miters that `grouted` gives the sharp corners, if nothing stops them.
pub fn long_miters(corners: [Point], joint: Int) -> List<Miter> {
  half_joint = half_joint_of(joint)
  rim(corners, joint)
    .filter(bend => bend.kind is :plain and bend.is_sharp() and bend.can_miter())
    .map(bend => Miter {
      corner: bend.corner,
      start: bend.place(),
      heading: geometry.rotated(outward(bend.before, 1.0), bend.turn() / 2.0),
      length: half_joint * bend.miter_ratio(),
      half_joint,
    })
}

// How far a tile's grout reaches from its edges.
fn half_joint_of(joint: Int) -> F64 { F64(joint) / 2.0 + margin }

type CornerStyle = round | mitered(Stops)

// A row of teeth's miters would fill a channel of any length, so a tooth's grout is cut square half
// a joint from its tip. If teeth lean, the corners of those cuts stick out. So those that are close
// enough for the corners to run together are fine teeth, whose grout is round.
type Kind = plain | tooth | fine_tooth

type Bend { corner: Size, before: Edge, after: Edge, kind: Kind = :plain }

fn bends(corners: [Point]) -> List<Bend> {
  edges = geometry.edges(corners)
  List.filled_by(edges.size, i => Bend {
    corner: i,
    before: edges[(i - 1).floor_mod(edges.size)],
    after: edges[i],
  })
}

// In radians, which are negative at an inside corner.
fn Bend.turn(self) -> F64 { @before.direction().angle_to(@after.direction()) }

fn Bend.place(self) -> Point { @after.from }

// How far the corner moves when both of its edges move out by 1.
fn Bend.miter_ratio(self) -> F64 { 1.0 / (@turn() / 2.0).cos() }

fn Bend.can_miter(self) -> Bool { @miter_ratio() <= longest_miter }

// Whether its miter reaches outside the tile's surroundings, which it takes to make too wide a
// pool.
fn Bend.is_sharp(self) -> Bool { @turn() > 0.0 and @miter_ratio() > widest_pool }

fn outward(edge: Edge, distance: F64) -> Vector {
  along = edge.direction().vector()
  vec2(along.y, -along.x).scale(distance / along.length())
}

// Moves each edge out by `distance`, or in if that's negative. The new shape is whatever the
// result goes clockwise around, since it may cross itself.
fn grow(outline: [Bend], distance: F64, style: CornerStyle) -> List<Point> {
  outline.flat_map(bend => {
    bend.offsets(distance, style).map(offset => bend.place().plus(Point.nearest_to(offset)))
  })
}

// The points that take the place of a corner, measured from it.
fn Bend.offsets(self, distance: F64, style: CornerStyle) -> List<Vector> {
  turn = @turn()
  start = outward(@before, distance)
  miter = geometry.rotated(start, turn / 2.0).scale(@miter_ratio())

  if turn * distance <= 0.0 {
    // The moved edges run past each other. If one is too short to be trimmed, a loop through the
    // old corner keeps all that each has swept over.
    trimmed = (distance * (turn / 2.0).tan()).abs()
    if 2.0 * trimmed <= min(@before.length(), @after.length()) { return [miter] }
    return [start, vec2(0.0, 0.0), outward(@after, distance)]
  }

  steps = geometry.whole((turn.abs() / arc_step).ceil())
  if style is :mitered(_) and @kind is :fine_tooth {
    // These steps go around the outside of the arc, so the grout never falls short.
    step = turn / F64(steps)
    first = geometry.rotated(start, step / 2.0).scale(1.0 / (step / 2.0).cos())
    return List.filled_by(steps, i => geometry.rotated(first, step * F64(i)))
  }

  if style is :mitered(stops) and @can_miter() {
    length = if @kind is :tooth { distance } else { stops.get(@corner) else return [miter] }
    if length >= miter.length() { return [miter] }

    // The end is cut square.
    share = (miter.length() - length) / (miter.length() - distance / @miter_ratio())
    return [miter.mix(start, share), miter.mix(outward(@after, distance), share)]
  }

  List.filled_by(steps + 1, step => geometry.rotated(start, turn * F64(step) / F64(steps)))
}
