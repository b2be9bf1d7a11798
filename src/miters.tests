import ./helpers { complaints, flaws, laid }

fn outline(corners: [(F64, F64)]) -> List<Vector> { corners.map(((x, y)) => vec2(x, y)) }

// All of these floors have 2 mm joints, and a needle whose point is at 0,0. It's 200 mm long and
// 4 mm across its base, so its miter runs 100 mm to the right. `ahead` fills the floor from x = 1
// to 121, and from y = -20 to 20.
fn needle_facing(ahead: [List<Vector>], degrees: u8) -> Text {
  side = 2.0 * 0.01.hypot(1.0)
  beside = outline([(-200.0, 2.0 + side), (0.0, side), (0.0, 19.0), (-200.0, 19.0)])
  tiles = [outline([(-200.0, -2.0), (0.0, 0.0), (-200.0, 2.0)]), beside, mirrored(beside)]
  laid(2.0, [vec2(322.0, 0.0), vec2(0.0, 40.0)], ahead + tiles, degrees)
}

fn mirrored(corners: [Vector]) -> List<Vector> { corners.map(at => vec2(at.x, -at.y)).reversed() }

// Two tiles, with a joint across the needle's path at x. The first has a nick there, 3 mm wide.
fn wall_across(x: F64, nick_depth: F64) -> List<List<Vector>> {
  near = outline([(2.0, -19.0), (x, -19.0), (x, -1.5)])
  nick = if nick_depth > 0.0 {
    outline([(x - nick_depth, -1.2), (x - nick_depth, 1.2)])
  } else {
    []
  }

  [
    near + nick + outline([(x, 1.5), (x, 19.0), (2.0, 19.0)]),
    outline([(x + 2.0, -19.0), (120.0, -19.0), (120.0, 19.0), (x + 2.0, 19.0)]),
  ]
}

// Two tiles, with a joint that carries on from the needle. The first has a nick at x, 4 mm wide.
fn joint_along(x: F64, nick_depth: F64) -> List<List<Vector>> {
  start = outline([(2.0, 19.0), (2.0, 1.0)])
  end = outline([(120.0, 1.0), (120.0, 19.0)])
  nick = outline([(x, 1.0), (x + 2.0, 1.0 + nick_depth), (x + 4.0, 1.0)])
  [mirrored(start + nick + end), start + end]
}

type Distance = Int where 4 <= it <= 110

test "a needle may point at a tile, or along a joint" (x: Distance, degrees: u8) {
  set_time_limit(120s)
  ahead = each(wall_across(F64(x), 0.0), joint_along(F64(x), 0.0))
  expect flaws(needle_facing(ahead, degrees)) == ""
}

test "a miter doesn't fill a hole on the far side of a tile" (x: Distance, degrees: u8) {
  set_time_limit(120s)
  found = complaints(needle_facing(wall_across(F64(x), each(0.5, 1.5)), degrees))
  expect found is [only]
    and only.starts_with("4: gap near ")
    and only.ends_with("bare floor beside t0 (line 4) and t1 (line 6)")
}

test "a miter doesn't widen the joint that it points along" (x: Distance, degrees: u8) {
  set_time_limit(120s)
  found = complaints(needle_facing(joint_along(F64(x), each(0.05, 0.5)), degrees))
  expect found is [only]
    and only.starts_with("4: gap near ")
    and only.ends_with("bare floor beside t0 (line 4) and t1 (line 6)")
}

test "a hole 3 mm by 4 is seen, though a miter would reach it through a tile" {
  needles = "shape needle 0,0 200,0 0,10; tile needle at 0,0 color red"
    + "; tile needle at 200,12.0025 turn 180 color blue"
  bars = "shape nicked 0,-6 10,-6 10,-1.9 6,-1.9 6,1.1 10,1.1 10,6.0025 0,6.0025"
    + "; shape bar 0,-6 10,-6 10,6.0025 0,6.0025"
    + "; tile nicked at 202,0 color green; tile bar at 214,0 color teal"
  expect complaints("joint 2; repeat 226,0 0,14.0025; {needles}; {bars}") == [
    "8: gap near 211,-0.4: the 2 mm joint leaves about 1 mm of bare floor beside "
      + "nicked (line 8) and bar (line 9)",
  ]
}

test "a miter fills a funnel up to where it's one joint wide" (degrees: u8) {
  set_time_limit(120s)
  end = each(5.0, 12.0, 90.0)
  below = outline([(2.0, 19.0), (2.0, 1.98), (4.0, 1.96), (end, 1.0), (120.0, 1.0), (120.0, 19.0)])
  expect flaws(needle_facing([below, mirrored(below)], degrees)) == ""
}

// Strips of triangles, whose points each come within a joint of the next strip's straight edge.
test "a miter fills all the floor up to a slanted edge" (degrees: u8) {
  set_time_limit(120s)
  (height, lean) = (each(30.0, 300.0), each(0.0, 1.0, -2.5))
  apex = vec2(lean * height, height)
  (left, right) = (apex.length() / height, (apex - vec2(20.0, 0.0)).length() / height)
  up = outline([(0.0, 0.0), (20.0, 0.0)]) + [apex]
  down = up.map(at => apex + vec2(20.0 + 2.0 * right, 0.0) - at)
  repeat = [vec2(20.0 + 2.0 * (left + right), 0.0), vec2(7.0, height + 2.0)]
  expect flaws(laid(2.0, repeat, [up, down], degrees)) == ""
}

// Its half joint is 1 mm, and it runs 100 mm down from 0,0.
const downward = Miter {
  corner: 0,
  start: geometry.origin,
  heading: vec2(0.0, 1.0),
  length: 100e6,
  half_joint: 1e6,
}

// The ends are in tenths of a millimeter.
fn edge_between(from: (Int, Int), to: (Int, Int)) -> Edge {
  Edge {
    from: Point { x: from.0, y: from.1 }.times(100_000),
    to: Point { x: to.0, y: to.1 }.times(100_000),
  }
}

fn stop_among(edges: [Edge]) -> F64? {
  stop_of(downward, edges.filter_map(edge => wall_beside(downward, edge)))
}

test "a miter stops at a speck, whose half joint is too narrow to close it at 2 mm or 2.5" {
  speck = Edge { from: Point { x: -1000, y: 2_250_000 }, to: Point { x: 1000, y: 2_250_000 } }
  expect stop_among([speck]) == 2.25e6
}

type Across = Int where -25 <= it <= 25
type Along = Int where 30 <= it <= 990
type Edges = List<((Across, Along), (Across, Along))> where it.size <= 4

// Whether each of 21 spots across the miter is this close to an edge.
fn is_covered(edges: [Edge], y: F64, distance: F64) -> Bool {
  List
    .filled_by(21, i => vec2(downward.half_width_at(y) * F64(i - 10) / 10.0, y))
    .all(spot => edges.any(edge => edge.distance_to(spot) <= distance))
}

test "a miter stops at the first place where half joints cover its width" (ends: Edges) {
  set_time_limit(120s)
  edges = ends.map(((from, to)) => edge_between(from, to))
  stop = stop_among(edges)
  if stop is some(y) { expect is_covered(edges, y, 1e6) }

  // The spots are under 0.1 mm apart, so this leaves nothing bare between them.
  for step in 3..200 {
    y = 0.5e6 * F64(step)
    if y < (stop else downward.length) { expect not is_covered(edges, y, 0.94e6) }
  }
}

test "tiles on both sides close a miter together, even from over a half joint away" {
  (left, right) = (edge_between((-13, 100), (-13, 300)), edge_between((6, 200), (6, 300)))
  expect stop_among([left]) is none
  expect stop_among([right]) is none
  expect stop_among([left, right]) == 20e6
}
