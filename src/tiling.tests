import random
import vectors { vec2 }
import ./geometry { Vector }
import ./helpers { complaints, counted_flaws, flaws, inset, laid, number_after, point_after }

// A 100 mm square on line 4.
fn grid(joint: Str, repeat: Str) -> Text {
  "joint {joint}; repeat {repeat}; shape square 0,0 100,0 100,100 0,100; tile square at 0,0 color red"
}

test "a grid passes, however its repeat is written" {
  repeat = each("103,0 0,103", "0,-103 -103,0", "103,0 51.5,103", "103,103 927000,927103")
  expect flaws(grid("3", repeat)) == ""
}

test "the tolerance is 0.01 mm each way" {
  (joint, pitch) = each(("3", 103.0), ("0", 100.0))
  (error, expected) = each((0.01, ""), (-0.01, ""), (0.011, "gap"), (-0.011, "overlap"))
  expect flaws(grid(joint, "{pitch + error},0 0,{pitch}")) == expected
  expect flaws(grid(joint, "{pitch},0 0,{pitch + error}")) == expected
}

test "a joint that's too wide isn't grout" {
  expect complaints(grid("3", "104,0 0,103")) == [
    "4: gap near 102,51.5: the 3 mm joint leaves about 1 mm of bare floor beside square (line 4) "
      + "and square (line 4, shifted by 104,0); the repeat is on line 2",
  ]
}

test "a joint that's too narrow is an overlap" {
  (repeat, fault) = each(
    ("103,0 0,102", "0,102) are only 2 mm apart, but the joint is 3 mm"),
    ("103,0 0,100", "0,100) touch or overlap, which leaves no room for the 3 mm joint"),
  )

  expect complaints(grid("3", repeat)) is [only]
    and only.contains(": square (line 4) and square (line 4, shifted by {fault}")
}

test "two tiles of the motif that crowd their joint are both named" {
  expect complaints(grid("3", "206,0 0,103") + "; tile square at 102,0 color navy")[0]
    .contains("square (line 4) and square (line 5) are only 2 mm apart, but the joint is 3 mm")
}

test "a gap and an overlap of equal area are both reported" {
  found = complaints(grid("0", "200,0 0,100") + "; tile square at 90,0 color blue")
  expect found.size == 2
  expect found[0].ends_with("square (line 4) and square (line 5) cover the same floor")
  expect found[1].contains("about 10 mm of bare floor")
}

test "a tile laid twice doesn't make up for a missing one" {
  expect flaws(grid("3", "206,0 0,103") + "; tile square at 206,103 color blue") == "overlap gap"
}

test "a chip that lies on a faraway copy is named" {
  chip = "; shape chip 0,0 0.1,0 0,0.1; tile chip at 10350,50 color blue"
  expect complaints(grid("3", "103,0 0,103") + chip) is [only]
    and only.contains("square (line 4) and chip (line 6, shifted by -10300,0)")
}

test "clipped corners leave a hole that isn't grout" {
  octagon = "shape o 1,0 99,0 100,1 100,99 99,100 1,100 0,99 0,1; tile o at 0,0 color red"
  expect flaws("joint 3; repeat 103,0 0,103; {octagon}") == "gap"
}

test "a missing tile is pointed out by the tiles around it" {
  var source = "joint 2; repeat 30,0 0,30; shape s 0,0 8,0 8,8 0,8"
  for i in 0..9 {
    source += if i == 4 { ";" } else { "; tile s at {i % 3 * 10},{i / 3 * 10} color red" }
  }

  expect complaints(source) == [
    "5: gap near 14,14: the 2 mm joint leaves about 10 mm of bare floor beside "
      + "s (line 5), s (line 7), s (line 9) and s (line 11)",
  ]
}

// Four rows of four bricks on a 50 by 30 mm pitch, each smaller than it should be by `hairline`.
fn bricks(joint: F64, stagger: F64, hairline: F64) -> List<List<Vector>> {
  List.filled_by(16, i => {
    place = vec2(50.0 * F64(i % 4) + stagger * F64(i / 4 % 2), 30.0 * F64(i / 4))
    share = [vec2(0.0, 0.0), vec2(50.0, 0.0), vec2(50.0, 30.0), vec2(0.0, 30.0)]
    inset(share.map(corner => place + corner), (joint + hairline) / 2.0)
  })
}

const brick_repeat = [vec2(200.0, 0.0), vec2(0.0, 120.0)]

test "a gap is blamed on its own tiles, though a hairline leads away from it" {
  var tiles = bricks(3.0, 25.0, 0.008)
  for corner in [2, 3] { tiles[6][corner].y -= 1.0 }
  expect complaints(laid(3.0, brick_repeat, tiles, 0)) is [only]
    and only.contains("about 1.008 mm of bare floor")
    and only.contains("t6 (line 16)")
}

test "a gap on the diagonal is measured across, and not along" {
  var tiles = bricks(1.0, 25.0, 0.0)
  for corner in [2, 3] { tiles[1][corner].y -= 1.0 }
  expect complaints(laid(1.0, brick_repeat, tiles, 45)) is [only]
    and only.contains("about 1 mm of bare floor")
}

test "a gap that turns a corner is measured across one of its arms" (degrees: u8) {
  set_time_limit(120s)
  var tiles = bricks(0.0, 0.0, 0.0)
  tiles[0][1] += vec2(-0.05, 0.05)
  expect complaints(laid(0.0, brick_repeat, tiles, each(36, degrees))) is [only]
    and 0.01 <= number_after(only, "about ") <= 0.071
}

// How far apart two upright rectangles come on the brick floor, counting all their copies.
fn brick_distance(first: [Vector], second: [Vector]) -> F64 {
  apart = (first[0] + first[2] - second[0] - second[2]).scale(0.5)
  reach = ((first[2] - first[0]).abs() + (second[2] - second[0]).abs()).scale(0.5)
  max(
    (apart.x - 200.0 * (apart.x / 200.0).round()).abs() - reach.x,
    (apart.y - 120.0 * (apart.y / 120.0).round()).abs() - reach.y,
  )
}

type Brick = Int where 0 <= it < 16
type Corner = Int where 0 <= it < 4
type Micrometers = Int where -10 <= it <= 10

test "a gap's place, width and tiles are its own, whatever rounding has left elsewhere" (
  culprit: Brick,
  side: Corner,
  hairline: Micrometers,
  is_staggered: Bool,
  has_joint: Bool,
  is_deep: Bool,
  any_turn: u8,
) {
  set_time_limit(120s)
  (joint, depth) = (if has_joint { 3.0 } else { 0.0 }, if is_deep { 2.0 } else { 0.05 })
  (stagger, degrees) = (if is_staggered { 25.0 } else { 0.0 }, each(0, 45, any_turn))
  shares = bricks(0.0, stagger, 0.0)
  (from, to) = (shares[culprit][side], shares[culprit][(side + 1) % 4])
  along = (to - from).normalize_or_zero()
  inward = vec2(-along.y, along.x).scale(depth)
  bare = [from, to, to + inward, from + inward]

  var tiles = bricks(joint, stagger, F64(hairline) / 1000.0)
  for corner in [side, (side + 1) % 4] { tiles[culprit][corner] += inward }
  messages = complaints(laid(joint, brick_repeat, tiles, degrees))
  expect messages.size == 1
  found = messages[0]

  named = List.filled_by(16, i => i).filter(i => found.contains("t{i} (line {2 * i + 4}"))
  expect named.has(culprit) and named.all(i => brick_distance(shares[i], bare) < 0.01)
  expect (number_after(found, "about ") - depth - F64(hairline) / 1000.0).abs() < 0.0015

  spot = point_after(found, "near ", degrees)
  expect brick_distance([spot; 4], bare) < 0.01
}

test "concave tiles interlock, even by steps smaller than the joint" {
  outline = each(
    "0,0 50,0 50,30 100,30 100,130 53,130 53,100 0,100",
    "0,0 50,0 50,1 100,1 100,101 53,101 53,100 0,100",
  )
  expect flaws("joint 3; repeat 103,0 0,103; shape z {outline}; tile z at 0,0 color red") == ""
}

test "a point may come within one joint of a straight edge" {
  triangles = "shape t 0,0 60,0 30,40; tile t at 0,0 color red; tile t at 95,40 turn 180 color blue"
  expect flaws("joint 4; repeat 70,0 0,44; {triangles}") == ""
}

// A 200 mm square that's cut into wedges from its center, with 2 mm joints.
fn fan(wedges_per_side: Int) -> Text {
  var source = "joint 2; repeat 200,0 0,200"
  step = (90.0 / F64(wedges_per_side)).to_radians()
  for i in 0..wedges_per_side {
    from = step * (F64(i) - F64(wedges_per_side) / 2.0)
    (middle, to, setback) = (from + step / 2.0, from + step, 1.0 / (step / 2.0).sin())
    source += "; shape w{i} {setback * middle.cos()},{setback * middle.sin()}"
    source += " 99,{99.0 * from.tan() + 1.0 / from.cos()} 99,{99.0 * to.tan() - 1.0 / to.cos()}"
    for turn in 0..360 by 90 { source += "; tile w{i} at 0,0 turn {turn} color red" }
  }

  source
}

test "up to eight points may meet" { expect flaws(fan(each(1, 2))) == "" }

test "more points leave a hole, though their miters fill it" {
  expect flaws(fan(each(3, 9))) == "hole"
}

test "a hole's message gives the widest pool, and every tile around it" {
  found = complaints(fan(3))[0]
  expect found.contains(
    "joints may meet in a pool about 5.4 mm across, but a wider one lies between"
  )
  expect found.count("(line ") == 12
}

// Where a ray from the center leaves a 200 mm square.
fn on_square(degrees: F64) -> Vector {
  heading = vec2(degrees.to_radians().cos(), degrees.to_radians().sin())
  heading.scale(100.0 / heading.max_abs_component())
}

// Eight equal wedges of the square, whose points lie on a circle that's `pool` across. A ninth is
// a sliver that takes up the rest of the turn, and stops well short of the circle.
fn uneven_fan(joint: F64, pool: F64, degrees: u8) -> Text {
  step = 2.0 * (joint / pool).asin().to_degrees()
  wedges = List.filled_by(9, i => {
    from = 20.0 + step * F64(i)
    to = min(from + step, 380.0)
    square_corners = [45.0, 135.0, 225.0, 315.0].filter(angle => from < angle < to)
    rim = ([from] + square_corners + [to]).map(on_square)
    inset([vec2(0.0, 0.0)] + rim, joint / 2.0)
  })

  laid(joint, [vec2(200.0, 0.0), vec2(0.0, 200.0)], wedges, degrees)
}

test "a pool just over 2.7 joints is a hole, whichever way it faces" (degrees: u8) {
  set_time_limit(120s)
  joint = each(1.0, 3.0)
  found = complaints(uneven_fan(joint, 2.7 * joint + 0.03, degrees))
  expect found.size == 1 and found[0].contains(": hole near ")
  for i in 0..8 { expect found[0].contains("t{i} (line {2 * i + 4})") }
}

test "a pool 2% under the limit is grout, whichever way it faces" (degrees: u8) {
  set_time_limit(120s)
  joint = each(1.0, 3.0)
  expect flaws(uneven_fan(joint, 0.98 * 2.7 * joint, degrees)) == ""
}

test "sharp points pass if their pool is small" {
  halves =
    "shape t 0,0 120,0 0,50; tile t at 0,0 color red; tile t at 120,53.25 turn 180 color blue"
  expect flaws("joint 3; repeat 123,0 0,56.25; {halves}") == ""
}

test "a repeat that can't work is blamed" {
  expect complaints(grid("3", each("103,0 206,0", "0,0 0,103")))
    == ["2: the repeat vectors span no cell, since they're parallel or one has no length"]
  expect complaints(grid("3", "103,0 103,1"))
    == ["2: the repeat shifts each tile by only 0,1, which is less than the 3 mm joint"]
  expect complaints(grid("0", "0.1,0 0,0.1"))[0]
    .starts_with("4: square is larger than the repeating cell")
  expect complaints(grid("0", "0.02,0 0,1000000"))[0]
    .starts_with("4: square reaches across more than 1000 cells")
}

test "a speck in the largest cell is named" {
  expect complaints(grid("3", "1000000,0 0,1000000")) is [only]
    and only.contains("bare floor beside square (line 4")
}

test "the tolerance holds in the largest cell" {
  (side, expected) = each(("999997", ""), ("999996.98", "gap"), ("999997.02", "overlap"))
  slab = "shape s 0,0 {side},0 {side},{side} 0,{side}; tile s at -1000000,1000000 color red"
  expect flaws("joint 3; repeat 1000000,0 1000000,1000000; {slab}") == expected
}

// The model lays blocks on 10 mm graph paper, and counts how often each square of a cell is
// covered.
const paper_width = 4
const paper_height = 3

type Block { x: Int, y: Int, width: Int, height: Int }

fn cut_up(block: Block, edit rng: random.Rng) -> List<Block> {
  (across, down) = (rng.below(block.width), rng.below(block.height))
  if across > 0 {
    rest = Block { ..block, x: block.x + across, width: block.width - across }
    cut_up(Block { ..block, width: across }, edit rng) + cut_up(rest, edit rng)
  } else if down > 0 {
    rest = Block { ..block, y: block.y + down, height: block.height - down }
    cut_up(Block { ..block, height: down }, edit rng) + cut_up(rest, edit rng)
  } else {
    [block]
  }
}

fn layers_of(blocks: [Block], stagger: Int) -> List<Int> {
  var layers = List.filled(paper_width * paper_height, 0)
  for block in blocks {
    for y in block.y..block.y + block.height {
      for x in block.x..block.x + block.width {
        column = (x - y.floor_div(paper_height) * stagger).floor_mod(paper_width)
        layers[y.floor_mod(paper_height) * paper_width + column] += 1
      }
    }
  }

  layers
}

type Mistake = nothing | moved | widened | doubled | dropped

test "the verdict matches counting squares" (
  seed: u32,
  stagger: i8,
  degrees: u8,
  has_joint: Bool,
  mistake: Mistake,
) {
  set_time_limit(120s)
  var rng = random.new(seed)
  var blocks = cut_up(Block { x: 0, y: 0, width: paper_width - 1, height: paper_height }, edit rng)
  blocks.push(Block { x: paper_width - 1, y: 0, width: 1, height: paper_height })
  chosen = rng.below(blocks.size)
  match mistake {
    :nothing => {}
    :moved => blocks[chosen].y += 1
    :widened => blocks[chosen].width += 1
    :doubled => blocks.push(blocks[chosen])
    :dropped => _ = blocks.remove(chosen)
  }

  // Neither turning the whole floor nor moving a tile by whole repeats should matter.
  joint = if has_joint { 2 } else { 0 }
  var source = "joint {joint}; repeat {on_paper(paper_width, 0, degrees)} {on_paper(stagger, paper_height, degrees)}"
  for i, block in blocks {
    (across, down) = (rng.below(7) - 3, rng.below(7) - 3)
    place = on_paper(
      block.x + across * paper_width + down * stagger,
      block.y + down * paper_height,
      degrees,
    )
    (right, bottom) = (10 * block.width - joint, 10 * block.height - joint)
    source += "; shape b{i} 0,0 {right},0 {right},{bottom} 0,{bottom}"
    source += "; tile b{i} at {place} turn {degrees} color red"
  }

  expect flaws(source) == counted_flaws(layers_of(blocks, stagger))
}

fn on_paper(x: Int, y: Int, degrees: u8) -> Text {
  angle = F64(degrees).to_radians()
  (right, down) = (F64(10 * x), F64(10 * y))
  "{right * angle.cos() - down * angle.sin()},{right * angle.sin() + down * angle.cos()}"
}

table Extreme   | text: Str {
  zero          | "0"
  least         | "0.000001"
  hair          | "0.011"
  one           | "1"
  negative      | "-7"
  hundred       | "100"
  most          | "1000000"
  most_negative | "-1000000"
}

test "any sizes get a verdict, and a rejection has a line" (sizes: [Extreme; 13], degrees: u8) {
  set_time_limit(120s)
  points = List.filled_by(6, i => "{sizes[2 * i].text},{sizes[2 * i + 1].text}")
  source =
    "joint {sizes[12].text}; repeat {points[..2].join(" ")}; shape s {points[2..5].join(" ")}"
  for complaint in complaints("{source}; tile s at {points[5]} turn {degrees} color red") {
    expect complaint.cut(':').0.to_int() is some(1..=4)
  }
}

test "a damaged file gets a verdict" (position: u16, new_byte: u8?) {
  set_time_limit(120s)
  var source = grid("3", "103,0 0,103").into_bytes()
  index = Int(position) % source.size
  if new_byte is some(byte) { source[index] = byte } else { source.truncate(index) }
  for complaint in complaints(source.utf8_lossy()) {
    expect complaint.cut(':').0.to_int() is some(1..=5)
  }
}
