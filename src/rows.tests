// Rows of points, judged by the whole check.
import vectors { vec2 }
import ./helpers { flaws, inset, laid }

// In each of these, the tile's bottom edge follows its top edge at exactly one joint.
const short_zigzag =
  "joint 3; repeat 59.2,0 0,60; shape tile 0,0 17.3476,0 20.1,10.3216 21.7,4.3216 "
    + "23.3,10.3216 24.9,4.3216 26.5,10.3216 28.1,4.3216 29.7,10.3216 31.3,4.3216 32.9,10.3216 "
    + "34.5,4.3216 36.1,10.3216 38.8524,0 56.2,0 56.2,57 36.5476,57 36.1,58.6784 34.5,52.6784 "
    + "32.9,58.6784 31.3,52.6784 29.7,58.6784 28.1,52.6784 26.5,58.6784 24.9,52.6784 "
    + "23.3,58.6784 21.7,52.6784 20.1,58.6784 19.6524,57 0,57; tile tile at 0,0 color teal"

const small_steps =
  "joint 3; repeat 100,0 0,60; shape tile 0,0 37,0 37,1 38,1 38,2 39,2 39,3 40,3 40,4 41,4 "
    + "41,5 42,5 42,6 43,6 43,7 44,7 44,8 45,8 45,9 46,9 46,10 47,10 47,11 48,11 48,12 97,12 "
    + "97,69 51,69 51,68 50,68 50,67 49,67 49,66 48,66 48,65 47,65 47,64 46,64 46,63 45,63 "
    + "45,62 44,62 44,61 43,61 43,60 42,60 42,59 41,59 41,58 40,58 40,57 0,57; tile tile at 0,0 "
    + "color teal"

const blunt_zigzag =
  "joint 10; repeat 61,0 0,60; shape tile 0,0 13.6722,0 16.75,1.7588 18.5,0.7588 "
    + "20.25,1.7588 22,0.7588 23.75,1.7588 25.5,0.7588 27.25,1.7588 29,0.7588 30.75,1.7588 "
    + "32.5,0.7588 34.25,1.7588 37.3278,0 51,0 51,50 34.6722,50 34.25,50.2412 32.5,49.2412 "
    + "30.75,50.2412 29,49.2412 27.25,50.2412 25.5,49.2412 23.75,50.2412 22,49.2412 "
    + "20.25,50.2412 18.5,49.2412 16.75,50.2412 16.3278,50 0,50; tile tile at 0,0 color teal"

const long_zigzag =
  "joint 3; repeat 59.2,0 0,60; shape tile 0,0 17.3476,0 21.7,16.3216 24.9,4.3216 "
    + "28.1,16.3216 31.3,4.3216 34.5,16.3216 38.8524,0 56.2,0 56.2,57 36.5476,57 34.5,64.6784 "
    + "31.3,52.6784 28.1,64.6784 24.9,52.6784 21.7,64.6784 19.6524,57 0,57; tile tile at 0,0 "
    + "color teal"

const large_steps =
  "joint 3; repeat 100,0 0,60; shape tile 0,0 37,0 37,4 41,4 41,8 45,8 45,12 49,12 49,16 "
    + "97,16 97,73 52,73 52,69 48,69 48,65 44,65 44,61 40,61 40,57 0,57; tile tile at 0,0 color "
    + "teal"

const one_step =
  "joint 3; repeat 100,0 0,60; shape tile 0,0 37,0 37,1 97,1 97,58 40,58 40,57 0,57; tile "
    + "tile at 0,0 color teal"

test "a row of points doesn't pass off a wide channel as a joint" {
  expect flaws(each(short_zigzag, small_steps, blunt_zigzag)) == "gap"
}

test "points that face their neighbor's sides keep their miters, and so does a single step" {
  expect flaws(each(long_zigzag, large_steps, one_step)) == ""
}

// Two bands of tiles, which follow each other along a zigzag of points that are `angle` across. Its
// first and last sides are long.
fn interlocked(joint: F64, angle: F64, side: F64, degrees: u8) -> Text {
  down = vec2((angle / 2.0).sin(), (angle / 2.0).cos())
  zigzag = List.filled_by(7, i => vec2(side * down.x * F64(i), -side * down.y * F64(i % 2)))
  flank = side + 2.0 * joint / down.y + 2.0 * joint / down.x
  (first, last) = (down.scale(-flank), zigzag[6] + vec2(down.x, -down.y).scale(flank))
  (left, right, end) = (first.x - 3.0 * joint, last.x + 3.0 * joint, flank + 3.0 * joint)
  seam = [vec2(left, first.y), first] + zigzag + [last, vec2(right, first.y)]
  upper = [vec2(left, -end), vec2(right, -end)] + seam.reversed()
  lower = seam + [vec2(right, end), vec2(left, end)]
  tiles = [upper, lower].map(share => inset(share, joint / 2.0))
  laid(joint, [vec2(right - left, 0.0), vec2(0.0, 2.0 * end)], tiles, degrees)
}

type PointAngle = Int where 5 <= it <= 170
type Percent = Int where 5 <= it <= 97

test "points of any angle lose their miters just when their sides are too short to face others" (
  point: PointAngle,
  too_short: Percent,
  degrees: u8,
) {
  set_time_limit(120s)
  (joint, angle) = (10.0, F64(point).to_radians())
  (percent, expected) = each((too_short, "gap"), (100, ""), (100 + too_short, ""))
  side = joint / (angle / 2.0).tan() * F64(percent) / 100.0
  expect flaws(interlocked(joint, angle, side, degrees)) == expected
}

// README.md gives this limit. Each bristle's sides are 4 mm long and end at square corners, so it
// isn't a tooth. The two rows are set back in the top and bottom of a tile.
test "a row of other points can hide a channel, but none wider than a pool" {
  set_time_limit(120s)
  (channel, expected) = each((7.9, ""), (8.2, "hole"))
  tips = (channel - 3.0) / 2.0
  bristle = [vec2(0.1, tips + 4.0), vec2(0.2, tips), vec2(0.3, tips + 4.0)]
  row = List.filled_by(90, i => bristle[i % 3] + vec2(10.0 + 0.4 * F64(i / 3), 0.0))
  top = [vec2(0.0, 0.0), vec2(10.0, 0.0), vec2(10.0, tips + 4.0)]
    + row
    + [vec2(22.0, tips + 4.0), vec2(22.0, 0.0), vec2(32.0, 0.0)]
  corners = top + top.map(at => vec2(32.0, 40.0) - at)
  expect flaws(laid(3.0, [vec2(35.0, 0.0), vec2(0.0, 43.0)], [corners], 0)) == expected
}
