// The check's verdicts. What a gap's message says is in blame.tests, and teeth are in teeth.tests.
import random
import vectors { vec2 }
import ./geometry { Vector }
import ./helpers { complaints, counted_flaws, flaws, grid, inset, laid }

test "a grid passes, however its repeat is written" {
  repeat = each("103,0 0,103", "0,-103 -103,0", "103,0 51.5,103", "103,103 927000,927103")
  expect flaws(grid("3", repeat)) == ""
}

test "the tolerance is 0.01 mm each way" {
  (joint, pitch) = each(("3", 103.0), ("0", 100.0))
  (error, expected) = each((0.01, ""), (-0.01, ""), (0.011, "gap"), (-0.011, "overlap"))
  expect flaws(grid(joint, "{pitch + error},0 0,{pitch}")) == expected
  expect flaws(grid(joint, "{pitch},0 0,{pitch + error}")) == expected
}

test "a joint that's too narrow is an overlap" {
  (repeat, fault) = each(
    ("103,0 0,102", "0,102) are only 2 mm apart, but the joint is 3 mm"),
    ("103,0 0,100", "0,100) touch or overlap, which leaves no room for the 3 mm joint"),
  )

  expect complaints(grid("3", repeat)) is [only]
    and only.contains(": square (line 4) and square (line 4, shifted by {fault}")
}

test "two tiles of the motif that crowd their joint are both named" {
  expect complaints(grid("3", "206,0 0,103") + "; tile square at 102,0 color navy")[0]
    .contains("square (line 4) and square (line 5) are only 2 mm apart, but the joint is 3 mm")
}

test "a gap and an overlap of equal area are both reported" {
  found = complaints(grid("0", "200,0 0,100") + "; tile square at 90,0 color blue")
  expect found.size == 2
  expect found[0].ends_with("square (line 4) and square (line 5) cover the same floor")
  expect found[1].contains("about 10 mm of bare floor")
}

test "a tile laid twice doesn't make up for a missing one" {
  expect flaws(grid("3", "206,0 0,103") + "; tile square at 206,103 color blue") == "overlap gap"
}

test "a chip that lies on a faraway copy is named" {
  chip = "; shape chip 0,0 0.1,0 0,0.1; tile chip at 10350,50 color blue"
  expect complaints(grid("3", "103,0 0,103") + chip) is [only]
    and only.contains("square (line 4) and chip (line 6, shifted by -10300,0)")
}

test "clipped corners leave a hole that isn't grout" {
  octagon = "shape o 1,0 99,0 100,1 100,99 99,100 1,100 0,99 0,1; tile o at 0,0 color red"
  expect flaws("joint 3; repeat 103,0 0,103; {octagon}") == "gap"
}

test "concave tiles interlock, even by steps smaller than the joint" {
  outline = each(
    "0,0 50,0 50,30 100,30 100,130 53,130 53,100 0,100",
    "0,0 50,0 50,1 100,1 100,101 53,101 53,100 0,100",
  )
  expect flaws("joint 3; repeat 103,0 0,103; shape z {outline}; tile z at 0,0 color red") == ""
}

test "a point may come within one joint of a straight edge" {
  triangles = "shape t 0,0 60,0 30,40; tile t at 0,0 color red; tile t at 95,40 turn 180 color blue"
  expect flaws("joint 4; repeat 70,0 0,44; {triangles}") == ""
}

// A 200 mm square that's cut into wedges from its center, with 2 mm joints.
fn fan(wedges_per_side: Int) -> Text {
  var source = "joint 2; repeat 200,0 0,200"
  step = (90.0 / F64(wedges_per_side)).to_radians()
  for i in 0..wedges_per_side {
    from = step * (F64(i) - F64(wedges_per_side) / 2.0)
    (middle, to, setback) = (from + step / 2.0, from + step, 1.0 / (step / 2.0).sin())
    source += "; shape w{i} {setback * middle.cos()},{setback * middle.sin()}"
    source += " 99,{99.0 * from.tan() + 1.0 / from.cos()} 99,{99.0 * to.tan() - 1.0 / to.cos()}"
    for turn in 0..360 by 90 { source += "; tile w{i} at 0,0 turn {turn} color red" }
  }

  source
}

test "up to eight points may meet" { expect flaws(fan(each(1, 2))) == "" }

test "more points leave a hole, though their miters fill it" {
  expect flaws(fan(each(3, 9))) == "hole"
}

test "a hole's message gives the widest pool, and every tile around it" {
  found = complaints(fan(3))[0]
  expect found.contains(
    "joints may meet in a pool about 5.4 mm across, but a wider one lies between"
  )
  expect found.count("(line ") == 12
}

// Where a ray from the center leaves a 200 mm square.
fn on_square(degrees: F64) -> Vector {
  heading = vec2(degrees.to_radians().cos(), degrees.to_radians().sin())
  heading.scale(100.0 / heading.max_abs_component())
}

// Eight equal wedges of the square, whose points lie on a circle that's `pool` across. A ninth is
// a sliver that takes up the rest of the turn, and stops well short of the circle.
fn uneven_fan(joint: F64, pool: F64, degrees: u8) -> Text {
  step = 2.0 * (joint / pool).asin().to_degrees()
  wedges = List.filled_by(9, i => {
    from = 20.0 + step * F64(i)
    to = min(from + step, 380.0)
    square_corners = [45.0, 135.0, 225.0, 315.0].filter(angle => from < angle < to)
    rim = ([from] + square_corners + [to]).map(on_square)
    inset([vec2(0.0, 0.0)] + rim, joint / 2.0)
  })

  laid(joint, [vec2(200.0, 0.0), vec2(0.0, 200.0)], wedges, degrees)
}

test "a pool just over 2.7 joints is a hole, whichever way it faces" (degrees: u8) {
  set_time_limit(120s)
  joint = each(1.0, 3.0)
  found = complaints(uneven_fan(joint, 2.7 * joint + 0.03, degrees))
  expect found.size == 1 and found[0].contains(": hole near ")
  for i in 0..8 { expect found[0].contains("t{i} (line {2 * i + 4})") }
}

test "a pool 2% under the limit is grout, whichever way it faces" (degrees: u8) {
  set_time_limit(120s)
  joint = each(1.0, 3.0)
  expect flaws(uneven_fan(joint, 0.98 * 2.7 * joint, degrees)) == ""
}

test "sharp points pass if their pool is small" {
  halves =
    "shape t 0,0 120,0 0,50; tile t at 0,0 color red; tile t at 120,53.25 turn 180 color blue"
  expect flaws("joint 3; repeat 123,0 0,56.25; {halves}") == ""
}

test "a repeat that can't work is blamed" {
  expect complaints(grid("3", each("103,0 206,0", "0,0 0,103")))
    == ["2: the repeat vectors span no cell, since they're parallel or one has no length"]
  expect complaints(grid("3", "103,0 103,1"))
    == ["2: the repeat shifts each tile by only 0,1, which is less than the 3 mm joint"]
  expect complaints(grid("0", "0.1,0 0,0.1"))[0]
    .starts_with("4: square is larger than the repeating cell")
  expect complaints(grid("0", "0.02,0 0,1000000"))[0]
    .starts_with("4: square reaches across more than 1000 cells")
}

test "the tolerance holds in the largest cell" {
  (side, expected) = each(("999997", ""), ("999996.98", "gap"), ("999997.02", "overlap"))
  slab = "shape s 0,0 {side},0 {side},{side} 0,{side}; tile s at -1000000,1000000 color red"
  expect flaws("joint 3; repeat 1000000,0 1000000,1000000; {slab}") == expected
}

// The model lays blocks on 10 mm graph paper, and counts how often each square of a cell is
// covered.
const paper_width = 4
const paper_height = 3

type Block { x: Int, y: Int, width: Int, height: Int }

fn cut_up(block: Block, edit rng: random.Rng) -> List<Block> {
  (across, down) = (rng.below(block.width), rng.below(block.height))
  if across > 0 {
    rest = Block { ..block, x: block.x + across, width: block.width - across }
    cut_up(Block { ..block, width: across }, edit rng) + cut_up(rest, edit rng)
  } else if down > 0 {
    rest = Block { ..block, y: block.y + down, height: block.height - down }
    cut_up(Block { ..block, height: down }, edit rng) + cut_up(rest, edit rng)
  } else {
    [block]
  }
}

fn layers_of(blocks: [Block], stagger: Int) -> List<Int> {
  var layers = List.filled(paper_width * paper_height, 0)
  for block in blocks {
    for y in block.y..block.y + block.height {
      for x in block.x..block.x + block.width {
        column = (x - y.floor_div(paper_height) * stagger).floor_mod(paper_width)
        layers[y.floor_mod(paper_height) * paper_width + column] += 1
      }
    }
  }

  layers
}

type Mistake = nothing | moved | widened | doubled | dropped

test "the verdict matches counting squares" (
  seed: u32,
  stagger: i8,
  degrees: u8,
  has_joint: Bool,
  mistake: Mistake,
) {
  set_time_limit(120s)
  var rng = random.new(seed)
  var blocks = cut_up(Block { x: 0, y: 0, width: paper_width - 1, height: paper_height }, edit rng)
  blocks.push(Block { x: paper_width - 1, y: 0, width: 1, height: paper_height })
  chosen = rng.below(blocks.size)
  match mistake {
    :nothing => {}
    :moved => blocks[chosen].y += 1
    :widened => blocks[chosen].width += 1
    :doubled => blocks.push(blocks[chosen])
    :dropped => _ = blocks.remove(chosen)
  }

  // Neither turning the whole floor nor moving a tile by whole repeats should matter.
  joint = if has_joint { 2 } else { 0 }
  var source = "joint {joint}; repeat {on_paper(paper_width, 0, degrees)} {on_paper(stagger, paper_height, degrees)}"
  for i, block in blocks {
    (across, down) = (rng.below(7) - 3, rng.below(7) - 3)
    place = on_paper(
      block.x + across * paper_width + down * stagger,
      block.y + down * paper_height,
      degrees,
    )
    (right, bottom) = (10 * block.width - joint, 10 * block.height - joint)
    source += "; shape b{i} 0,0 {right},0 {right},{bottom} 0,{bottom}"
    source += "; tile b{i} at {place} turn {degrees} color red"
  }

  expect flaws(source) == counted_flaws(layers_of(blocks, stagger))
}

fn on_paper(x: Int, y: Int, degrees: u8) -> Text {
  angle = F64(degrees).to_radians()
  (right, down) = (F64(10 * x), F64(10 * y))
  "{right * angle.cos() - down * angle.sin()},{right * angle.sin() + down * angle.cos()}"
}

table Extreme   | text: Str {
  zero          | "0"
  least         | "0.000001"
  hair          | "0.011"
  one           | "1"
  negative      | "-7"
  hundred       | "100"
  most          | "1000000"
  most_negative | "-1000000"
}

test "any sizes get a verdict, and a rejection has a line" (sizes: [Extreme; 13], degrees: u8) {
  set_time_limit(120s)
  points = List.filled_by(6, i => "{sizes[2 * i].text},{sizes[2 * i + 1].text}")
  source =
    "joint {sizes[12].text}; repeat {points[..2].join(" ")}; shape s {points[2..5].join(" ")}"
  for complaint in complaints("{source}; tile s at {points[5]} turn {degrees} color red") {
    expect complaint.cut(':').0.to_int() is some(1..=4)
  }
}

test "a damaged file gets a verdict" (position: u16, new_byte: u8?) {
  set_time_limit(120s)
  var source = grid("3", "103,0 0,103").into_bytes()
  index = Int(position) % source.size
  if new_byte is some(byte) { source[index] = byte } else { source.truncate(index) }
  for complaint in complaints(source.utf8_lossy()) {
    expect complaint.cut(':').0.to_int() is some(1..=5)
  }
}
