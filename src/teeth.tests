// Teeth, and rows of other points. The first tests give whole patterns to the check.
import vectors { vec2 }
import ./helpers { flaws, inset, laid, notched }

// In each of these, the tile's bottom edge follows its top edge at exactly one joint.
const short_zigzag =
  "joint 3; repeat 59.2,0 0,60; shape tile 0,0 17.3476,0 20.1,10.3216 21.7,4.3216 "
    + "23.3,10.3216 24.9,4.3216 26.5,10.3216 28.1,4.3216 29.7,10.3216 31.3,4.3216 32.9,10.3216 "
    + "34.5,4.3216 36.1,10.3216 38.8524,0 56.2,0 56.2,57 36.5476,57 36.1,58.6784 34.5,52.6784 "
    + "32.9,58.6784 31.3,52.6784 29.7,58.6784 28.1,52.6784 26.5,58.6784 24.9,52.6784 "
    + "23.3,58.6784 21.7,52.6784 20.1,58.6784 19.6524,57 0,57; tile tile at 0,0 color teal"

const small_steps =
  "joint 3; repeat 100,0 0,60; shape tile 0,0 37,0 37,1 38,1 38,2 39,2 39,3 40,3 40,4 41,4 "
    + "41,5 42,5 42,6 43,6 43,7 44,7 44,8 45,8 45,9 46,9 46,10 47,10 47,11 48,11 48,12 97,12 "
    + "97,69 51,69 51,68 50,68 50,67 49,67 49,66 48,66 48,65 47,65 47,64 46,64 46,63 45,63 "
    + "45,62 44,62 44,61 43,61 43,60 42,60 42,59 41,59 41,58 40,58 40,57 0,57; tile tile at 0,0 "
    + "color teal"

const blunt_zigzag =
  "joint 10; repeat 61,0 0,60; shape tile 0,0 13.6722,0 16.75,1.7588 18.5,0.7588 "
    + "20.25,1.7588 22,0.7588 23.75,1.7588 25.5,0.7588 27.25,1.7588 29,0.7588 30.75,1.7588 "
    + "32.5,0.7588 34.25,1.7588 37.3278,0 51,0 51,50 34.6722,50 34.25,50.2412 32.5,49.2412 "
    + "30.75,50.2412 29,49.2412 27.25,50.2412 25.5,49.2412 23.75,50.2412 22,49.2412 "
    + "20.25,50.2412 18.5,49.2412 16.75,50.2412 16.3278,50 0,50; tile tile at 0,0 color teal"

const long_zigzag =
  "joint 3; repeat 59.2,0 0,60; shape tile 0,0 17.3476,0 21.7,16.3216 24.9,4.3216 "
    + "28.1,16.3216 31.3,4.3216 34.5,16.3216 38.8524,0 56.2,0 56.2,57 36.5476,57 34.5,64.6784 "
    + "31.3,52.6784 28.1,64.6784 24.9,52.6784 21.7,64.6784 19.6524,57 0,57; tile tile at 0,0 "
    + "color teal"

const large_steps =
  "joint 3; repeat 100,0 0,60; shape tile 0,0 37,0 37,4 41,4 41,8 45,8 45,12 49,12 49,16 "
    + "97,16 97,73 52,73 52,69 48,69 48,65 44,65 44,61 40,61 40,57 0,57; tile tile at 0,0 color "
    + "teal"

const one_step =
  "joint 3; repeat 100,0 0,60; shape tile 0,0 37,0 37,1 97,1 97,58 40,58 40,57 0,57; tile "
    + "tile at 0,0 color teal"

test "a row of points doesn't pass off a wide channel as a joint" {
  expect flaws(each(short_zigzag, small_steps, blunt_zigzag)) == "gap"
}

test "points that face their neighbor's sides keep their miters, and so does a single step" {
  expect flaws(each(long_zigzag, large_steps, one_step)) == ""
}

// Two bands of tiles, which follow each other along a zigzag of points that are `angle` across. Its
// first and last sides are long.
fn interlocked(joint: F64, angle: F64, side: F64, degrees: u8) -> Text {
  down = vec2((angle / 2.0).sin(), (angle / 2.0).cos())
  zigzag = List.filled_by(7, i => vec2(side * down.x * F64(i), -side * down.y * F64(i % 2)))
  flank = side + 2.0 * joint / down.y + 2.0 * joint / down.x
  (first, last) = (down.scale(-flank), zigzag[6] + vec2(down.x, -down.y).scale(flank))
  (left, right, end) = (first.x - 3.0 * joint, last.x + 3.0 * joint, flank + 3.0 * joint)
  seam = [vec2(left, first.y), first] + zigzag + [last, vec2(right, first.y)]
  upper = [vec2(left, -end), vec2(right, -end)] + seam.reversed()
  lower = seam + [vec2(right, end), vec2(left, end)]
  tiles = [upper, lower].map(share => inset(share, joint / 2.0))
  laid(joint, [vec2(right - left, 0.0), vec2(0.0, 2.0 * end)], tiles, degrees)
}

type PointAngle = Int where 5 <= it <= 170
type Percent = Int where 5 <= it <= 97

test "points of any angle lose their miters just when their sides are too short to face others" (
  point: PointAngle,
  too_short: Percent,
  degrees: u8,
) {
  set_time_limit(120s)
  (joint, angle) = (10.0, F64(point).to_radians())
  (percent, expected) = each((too_short, "gap"), (100, ""), (100 + too_short, ""))
  side = joint / (angle / 2.0).tan() * F64(percent) / 100.0
  expect flaws(interlocked(joint, angle, side, degrees)) == expected
}

// README.md gives this limit. Each bristle's sides are 4 mm long and end at square corners, so it
// isn't a tooth. The two rows are set back in the top and bottom of a tile.
test "a row of other points can hide a channel, but none wider than a pool" {
  set_time_limit(120s)
  (channel, expected) = each((7.9, ""), (8.2, "hole"))
  tips = (channel - 3.0) / 2.0
  bristle = [vec2(0.1, tips + 4.0), vec2(0.2, tips), vec2(0.3, tips + 4.0)]
  row = List.filled_by(90, i => bristle[i % 3] + vec2(10.0 + 0.4 * F64(i / 3), 0.0))
  top = [vec2(0.0, 0.0), vec2(10.0, 0.0), vec2(10.0, tips + 4.0)]
    + row
    + [vec2(22.0, tips + 4.0), vec2(22.0, 0.0), vec2(32.0, 0.0)]
  corners = top + top.map(at => vec2(32.0, 40.0) - at)
  expect flaws(laid(3.0, [vec2(35.0, 0.0), vec2(0.0, 43.0)], [corners], 0)) == expected
}

// A tile that's 20 mm wide with 3 mm joints. Its left and right edges are all teeth, and long
// enough to reach from one crossing of joints to the next. `channel` is the clear width between
// their tips and the next tile's. A `rake` of 1 or -1 would put each tip level with its foot.
fn serrated(
  pitch: F64,
  depth: F64,
  channel: F64,
  lean: F64 = 0.0,
  degrees: u8 = 0,
  rake: F64 = 0.0,
) -> Text {
  teeth = geometry.whole(6.0 / pitch)
  left = List.filled_by(2 * teeth + 1, i => {
    vec2(depth * F64(i % 2), pitch * (F64(i) + rake * F64(i % 2)) / 2.0)
  })

  right = left.map(at => vec2(20.0 - at.x, at.y))
  corners = (right + left.reversed()).map(at => vec2(at.x, at.y + lean * at.x))
  width = 20.0 + channel
  repeat = [vec2(width, lean * width), vec2(0.0, F64(teeth) * pitch + 3.0 * lean.hypot(1.0))]
  laid(3.0, repeat, [corners], degrees)
}

test "fine teeth don't pass off a 7 mm channel as a 3 mm joint" {
  expect flaws(serrated(0.1, 0.12, 7.0)) == "gap"
}

test "nor do a saw's teeth pass off 3.2 mm" {
  expect flaws(serrated(0.3, 0.5, 3.2, rake: -0.7)) == "gap"
}

type Tenths = Int where 1 <= it <= 8
type Lean = Int where -2 <= it <= 2

// The miters of square steps reach 1.41 joints, and slightly sharper ones count as square.
test "no teeth under half a joint long can hide a channel of over 1.5 joints" (
  pitch: Tenths,
  depth: Tenths,
  lean: Lean,
  degrees: u8,
) {
  set_time_limit(120s)
  channel = each(4.6, 6.0)
  expect flaws(serrated(F64(pitch) / 10.0, F64(depth) / 10.0, channel, F64(lean) / 2.0, degrees))
    == "gap"
}

type FinePitch = Int where 1 <= it <= 3

test "fine teeth pass if their tips are one joint apart" (
  pitch: FinePitch,
  depth: Tenths,
  degrees: u8,
) {
  set_time_limit(120s)
  expect flaws(serrated(F64(pitch) / 10.0, F64(depth) / 10.0, 3.0, degrees: degrees)) == ""
}

type Rake = Int where -4 <= it <= 4

test "a channel between fine teeth is one joint wide, however they're raked" (
  pitch: FinePitch,
  depth: Tenths,
  rake: Rake,
  degrees: u8,
) {
  set_time_limit(120s)
  (channel, expected) = each((3.0, ""), (3.02, "gap"))
  source = serrated(
    F64(pitch) / 5.0,
    F64(depth) / 10.0 + 0.2,
    channel,
    degrees: degrees,
    rake: F64(rake) / 5.0,
  )
  expect flaws(source) == expected
}

test "shallow teeth pass if their tips are one joint apart" {
  expect flaws(serrated(0.4, 0.03, 3.0, rake: 0.5)) == ""
}

test "a narrow notch is filled with grout, though there are teeth in it" (depth: Tenths) {
  set_time_limit(120s)
  (foot, tip) = (F64(depth) / 4.0 + 0.1, F64(depth) / 4.0 - 0.1)
  teeth = each(
    "51.4,{foot} 51.5,{tip} 51.6,{foot}",
    "51.3,{foot} 51.4,{tip} 51.5,{foot} 51.6,{tip} 51.7,{foot}",
  )
  expect flaws(notched(3.0, "50,0 50,{foot} {teeth} 53,{foot} 53,0")) == ""
}

test "teeth at a notch's mouth don't hide what's behind them" {
  (half, expected) = each((1.5, ""), (1.51, "gap"), (10.0, "gap"))
  (left, right) = (50.0 - half, 50.0 + half)
  keyhole = "49.9,0.3 49.9,20 {left},20 {left},40 {right},40 {right},20 50.1,20 50.1,0.3"
  notch = "49.1,0 49.3,0.3 49.5,0 49.7,0.3 {keyhole} 50.3,0.3 50.5,0 50.7,0.3 50.9,0"
  expect flaws(notched(3.0, notch)) == expected
}

test "a burr doesn't fill a notch that's wider than the joint" (height: Tenths, lean: Lean) {
  set_time_limit(120s)
  tip = "{52.0 + F64(lean * height) / 1000.0},{10.0 - F64(height) / 10.0}"
  foot = each("51.998,10 {tip} 52.002,10", "51.978,10 51.998,9.99 {tip} 52.002,9.99 52.022,10")
  expect flaws(notched(3.0, "50,0 50,10 {foot} 54,10 54,0")) == "gap"
}

// Two bands of tiles, which meet along zigzags. Each side of a tooth faces one of its neighbor's.
test "teeth that interlock keep their miters" (sharpness: Tenths, degrees: u8) {
  set_time_limit(120s)
  depth = 4.0 * F64(sharpness)
  zigzag = List.filled_by(6, i => vec2(4.0 * F64(i), depth * F64(i % 2)))
  upper = [vec2(-10.0, -20.0), vec2(30.0, -20.0), vec2(30.0, depth)] + zigzag.reversed()
  lower = zigzag + [vec2(30.0, depth), vec2(30.0, 60.0), vec2(-10.0, 60.0)]
  tiles = [upper, lower].map(share => inset(share + [vec2(-10.0, 0.0)], 1.5))
  expect flaws(laid(3.0, [vec2(40.0, 0.0), vec2(0.0, 80.0)], tiles, degrees)) == ""
}

// The rest look at one tile's grout. teeth.stet is a part of joints, so they can use the helpers in
// joints.tests.

test "teeth and the points beside them get the whole of their half joint" {
  expect_grown_star([3, 1, 2, 1, 1, 2, 1, 2, 1], 10)
  expect_grown_star([1, 1, 2, 1, 2, 1, 2, 9, 1], 6)
}

// A tile whose top edge runs through these corners, which are in millimeters and have y >= 0.
fn topped_by(row: [Vector]) -> List<Point> {
  base = [vec2(row[row.size - 1].x + 100.0, 200.0), vec2(row[0].x - 100.0, 200.0)]
  (row + base).map(at => Point.nearest_to(at.scale(F64(lengths.millimeter))))
}

// Of 200 spots that are just over half a joint above y = 0, how many the tile's grout covers.
fn spots_reached(tile: [Point], from: F64, to: F64) -> Int {
  y = -F64(joint_width / 2 + lengths.tolerance)
  spots = List.filled_by(200, i => {
    Point.nearest_to(vec2((from + (to - from) * F64(i) / 200.0) * F64(lengths.millimeter), y))
  })

  outline = grouted(tile, joint_width, Stops())
  covers(outline, spots).count(is_covered => is_covered)
}

type BentAngle = Int where 5 <= it <= 160
type BentPercent = Int where 10 <= it <= 97
type Quarters = Int where 1 <= it <= 3
type Bending = Int where -2 <= it <= 2

test "a slight bend in its sides doesn't give a tooth a miter" (
  point: BentAngle,
  too_short: BentPercent,
  place: Quarters,
  bending: Bending,
) {
  set_time_limit(120s)
  half = F64(point).to_radians() / 2.0
  down = vec2(half.sin(), half.cos()).scale(2.0 / half.tan() * F64(too_short) / 100.0)
  (share, turn) = (F64(place) / 4.0, min(half, pi / 2.0 - half) * F64(bending) / 4.0)
  bend = down.scale(share) + down.perpendicular().scale(turn * share * (1.0 - share))
  tooth = [vec2(-down.x, down.y), vec2(-bend.x, bend.y), vec2(0.0, 0.0), bend]
  row = List.filled_by(9, i => tooth.map(at => at + vec2(2.0 * down.x * F64(i), 0.0)))

  // The first and last points have a long side, so their miters are left out.
  tile = topped_by(row.flat_map(corners => corners))
  expect spots_reached(tile, 7.0 * down.x, 9.0 * down.x) == 0
}

// Then two such rows can't cover the middle of a channel between them, wherever their teeth fall.
test "grout is over half a joint beyond under half of any row of teeth" (
  pitch: Tenths,
  heights: [Tenths; 3],
  lean: Rake,
) {
  set_time_limit(120s)
  (step, tallest) = (F64(pitch) / 10.0, heights.max() else panic("there are three"))
  row = List.filled_by(6 * geometry.whole(8.0 / step) + 1, i => {
    y = if i % 2 == 0 { 1.0 } else { F64(tallest - heights[i / 2 % 3]) / 16.0 }
    vec2(step * F64(i) / 2.0 + y * F64(lean) / 4.0, y)
  })

  expect spots_reached(topped_by(row), 8.0, 8.0 + 3.0 * step) < 100
}
