import ./helpers { complaints, flaws, laid }

fn outline(corners: [(F64, F64)]) -> List<Vector> { corners.map(((x, y)) => vec2(x, y)) }

// All of these floors have 2 mm joints, and a needle whose point is at 0,0. It's 200 mm long and
// 4 mm across its base, so its miter runs 100 mm to the right. `ahead` fills the floor from x = 1
// to 121, and from y = -20 to 20.
fn needle_facing(ahead: [List<Vector>], degrees: u8) -> Text {
  side = 2.0 * 0.01.hypot(1.0)
  beside = outline([(-200.0, 2.0 + side), (0.0, side), (0.0, 19.0), (-200.0, 19.0)])
  tiles = [outline([(-200.0, -2.0), (0.0, 0.0), (-200.0, 2.0)]), beside, mirrored(beside)]
  laid(2.0, [vec2(322.0, 0.0), vec2(0.0, 40.0)], ahead + tiles, degrees)
}

fn mirrored(corners: [Vector]) -> List<Vector> { corners.map(at => vec2(at.x, -at.y)).reversed() }

// Two tiles, with a joint across the needle's path at x. The first has a nick there, 3 mm wide.
fn wall_across(x: F64, nick_depth: F64) -> List<List<Vector>> {
  near = outline([(2.0, -19.0), (x, -19.0), (x, -1.5)])
  nick = if nick_depth > 0.0 {
    outline([(x - nick_depth, -1.2), (x - nick_depth, 1.2)])
  } else {
    []
  }

  [
    near + nick + outline([(x, 1.5), (x, 19.0), (2.0, 19.0)]),
    outline([(x + 2.0, -19.0), (120.0, -19.0), (120.0, 19.0), (x + 2.0, 19.0)]),
  ]
}

// Two tiles, with a joint that carries on from the needle. The first has a nick at x, 4 mm wide.
fn joint_along(x: F64, nick_depth: F64) -> List<List<Vector>> {
  start = outline([(2.0, 19.0), (2.0, 1.0)])
  end = outline([(120.0, 1.0), (120.0, 19.0)])
  nick = outline([(x, 1.0), (x + 2.0, 1.0 + nick_depth), (x + 4.0, 1.0)])
  [mirrored(start + nick + end), start + end]
}

type Distance = Int where 4 <= it <= 110

test "a needle may point at a tile, or along a joint" (x: Distance, degrees: u8) {
  set_time_limit(120s)
  ahead = each(wall_across(F64(x), 0.0), joint_along(F64(x), 0.0))
  expect flaws(needle_facing(ahead, degrees)) == ""
}

test "a miter doesn't fill a hole on the far side of a tile" (x: Distance, degrees: u8) {
  set_time_limit(120s)
  found = complaints(needle_facing(wall_across(F64(x), each(0.5, 1.5)), degrees))
  expect found is [only]
    and only.starts_with("4: gap near ")
    and only.ends_with("bare floor beside t0 (line 4) and t1 (line 6)")
}

test "a miter doesn't widen the joint that it points along" (x: Distance, degrees: u8) {
  set_time_limit(120s)
  found = complaints(needle_facing(joint_along(F64(x), each(0.05, 0.5)), degrees))
  expect found is [only]
    and only.starts_with("4: gap near ")
    and only.ends_with("bare floor beside t0 (line 4) and t1 (line 6)")
}

test "a hole 3 mm by 4 is seen, though a miter would reach it through a tile" {
  needles = "shape needle 0,0 200,0 0,10; tile needle at 0,0 color red"
    + "; tile needle at 200,12.0025 turn 180 color blue"
  bars = "shape nicked 0,-6 10,-6 10,-1.9 6,-1.9 6,1.1 10,1.1 10,6.0025 0,6.0025"
    + "; shape bar 0,-6 10,-6 10,6.0025 0,6.0025"
    + "; tile nicked at 202,0 color green; tile bar at 214,0 color teal"
  expect complaints("joint 2; repeat 226,0 0,14.0025; {needles}; {bars}") == [
    "8: gap near 211,-0.4: the 2 mm joint leaves about 1 mm of bare floor beside "
      + "nicked (line 8) and bar (line 9)",
  ]
}

test "a miter fills a funnel up to where it's one joint wide" (degrees: u8) {
  set_time_limit(120s)
  end = each(5.0, 12.0, 90.0)
  below = outline([(2.0, 19.0), (2.0, 1.98), (4.0, 1.96), (end, 1.0), (120.0, 1.0), (120.0, 19.0)])
  expect flaws(needle_facing([below, mirrored(below)], degrees)) == ""
}

// Strips of triangles, whose points each come within a joint of the next strip's straight edge.
test "a miter fills all the floor up to a slanted edge" (degrees: u8) {
  set_time_limit(120s)
  (height, lean) = (each(30.0, 300.0), each(0.0, 1.0, -2.5))
  apex = vec2(lean * height, height)
  (left, right) = (apex.length() / height, (apex - vec2(20.0, 0.0)).length() / height)
  up = outline([(0.0, 0.0), (20.0, 0.0)]) + [apex]
  down = up.map(at => apex + vec2(20.0 + 2.0 * right, 0.0) - at)
  repeat = [vec2(20.0 + 2.0 * (left + right), 0.0), vec2(7.0, height + 2.0)]
  expect flaws(laid(2.0, repeat, [up, down], degrees)) == ""
}
