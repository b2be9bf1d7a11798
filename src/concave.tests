// Concave tiles, judged by the whole check. Those with teeth are in teeth.tests.
import random
import vectors { vec2 }
import ./geometry { Vector }
import ./helpers { complaints, counted_flaws, flaws, inset, laid, notched }

fn slot(width: F64, depth: F64) -> Text {
  "50,0 50,{depth} {50.0 + width},{depth} {50.0 + width},0"
}

test "a notch up to one joint wide is filled with grout" {
  (joint, width) = each((3.0, 0.02), (3.0, 1.0), (3.0, 3.0), (3.0, 3.01), (0.5, 0.5))
  expect flaws(notched(joint, slot(width, each(0.1, 2.0, 60.0)))) == ""
}

test "a narrow notch may lean, or narrow gently" {
  expect flaws(notched(3.0, each("50,0 70,20 74,20 54,0", "50,0 51.4,40 52.8,0"))) == ""
}

// Its corners' miters lean apart, and the floor between them is 3.33 mm wide.
test "a chip that's narrower than the joint still widens it" {
  expect flaws(notched(3.0, "50,0 51,1 52,0")) == "gap"
}

test "a wider notch is a gap in that tile, however shallow" {
  (joint, width) = each((3.0, 3.011), (3.0, 4.0), (3.0, 30.0), (0.0, 0.02))
  found = complaints(notched(joint, slot(width, each(0.1, 2.0, 60.0))))
  expect found is [only] and only.starts_with("4: gap near ") and only.contains("beside n (line 4")
}

test "a notch is judged where it's widest, and not at its mouth" {
  (half, expected) = each((1.5, ""), (1.51, "gap"), (10.0, "gap"))
  (left, right) = (50.0 - half, 50.0 + half)
  keyhole = "49.5,0 49.5,20 {left},20 {left},40 {right},40 {right},20 50.5,20 50.5,0"
  expect flaws(notched(3.0, keyhole)) == expected
}

test "a tile in a notch needs a joint on each side" {
  (left, width, expected) =
    each((53.0, 4.0, ""), (53.0, 4.02, "overlap"), (53.0, 3.98, "gap"), (53.02, 4.0, "overlap gap"))

  key = "; shape key 0,0 {width},0 {width},27 0,27; tile key at {left},0 color blue"
  source = notched(3.0, slot(10.0, 30.0)) + key
  expect flaws(source) == expected
  expect complaints(source)
    .all(found => found.contains("n (line 4") and found.contains("key (line 6"))
}

test "the grout in a narrow notch has no room for a tile" {
  chip = "; shape chip 0,0 0.5,0 0.5,5 0,5; tile chip at 50.75,20 color blue"
  expect complaints(notched(3.0, slot(2.0, 60.0)) + chip) is [only]
    and only.ends_with("n (line 4) and chip (line 6) are only 0.75 mm apart, but the joint is 3 mm")
}

test "a step has to match its neighbor's, even one that's smaller than the joint" {
  (height, step, expected) = each(
    (30.0, 52.98, "overlap"),
    (30.0, 53.02, "gap"),
    (1.0, 52.3, ""),  // The steps' corners are 3.05 mm apart here, and 2.9 mm in the next.
    (1.0, 52.1, "overlap"),
    (1.0, 53.02, "gap"),
  )

  outline = "0,0 50,0 50,{height} 100,{height} 100,{100.0 + height} {step},{100.0 + height} {step},100 0,100"
  expect flaws("joint 3; repeat 103,0 0,103; shape z {outline}; tile z at 0,0 color red")
    == expected
}

// The model lays combs on 10 mm graph paper, and counts how often each square of a cell is covered.
// A comb is a row of columns with different tops and bottoms, such as an L, a T, a U or an S.
const paper_width = 5
const paper_height = 10

type Column { top: Int, bottom: Int }
type Comb { left: Int, columns: List<Column> }

// Two bands that meet along ragged lines, and are each cut in two.
fn fitted_combs(edit rng: random.Rng) -> List<Comb> {
  var upper = List<Column>(), lower = List<Column>()
  for _ in 0..paper_width {
    (top, middle) = (rng.below(3), 5 + rng.below(3))
    upper.push(Column { top, bottom: middle })
    lower.push(Column { top: middle, bottom: top + paper_height })
  }

  var combs = List<Comb>()
  for band in [upper, lower] {
    cut = 1 + rng.below(paper_width - 1)
    combs.push(Comb { left: 0, columns: copy band[..cut] })
    combs.push(Comb { left: cut, columns: copy band[cut..] })
  }

  combs
}

fn Comb.corners(self) -> List<(Int, Int)> {
  var tops = List<(Int, Int)>(), bottoms = List<(Int, Int)>()
  for i, column in @columns {
    tops.extend([(@left + i, column.top), (@left + i + 1, column.top)])
    bottoms.extend([(@left + i, column.bottom), (@left + i + 1, column.bottom)])
  }

  var corners = tops + bottoms.reversed()
  corners.dedup()
  corners
}

fn Comb.squares(self) -> List<(Int, Int)> {
  var squares = List<(Int, Int)>()
  for i, column in @columns {
    for y in column.top..column.bottom { squares.push((@left + i, y)) }
  }

  squares
}

fn index_in_cell(x: Int, y: Int) -> Int {
  y.floor_mod(paper_height) * paper_width + x.floor_mod(paper_width)
}

fn layers_of(combs: [Comb]) -> List<Int> {
  var layers = List.filled(paper_width * paper_height, 0)
  for (x, y) in combs.flat_map(comb => comb.squares()) { layers[index_in_cell(x, y)] += 1 }
  layers
}

fn Comb.borders_a_gap(self, layers: [Int]) -> Bool {
  @squares().any(((x, y)) => {
    [-1, 0, 1].any(
      across => [-1, 0, 1].any(down => layers[index_in_cell(x + across, y + down)] == 0)
    )
  })
}

// Leaning the paper makes the corners sharp and blunt, inside and out.
fn on_paper(x: Int, y: Int, lean: F64) -> Vector {
  vec2(10.0 * (F64(x) + lean * F64(y)), 10.0 * F64(y))
}

type Mistake = nothing | moved | flipped | bitten | lengthened | tooth_slid

test "the verdict on concave tiles matches counting squares" (
  seed: u32,
  degrees: u8,
  has_joint: Bool,
  leans: Bool,
) {
  set_time_limit(120s)
  var rng = random.new(seed)
  var combs = fitted_combs(edit rng)
  culprit = rng.below(combs.size)
  edit comb = combs[culprit]
  tooth = rng.below(comb.columns.size)
  mistake = each(Mistake.all)
  match mistake {
    :nothing => {}
    :moved => comb.left += 1
    :flipped => comb.columns.reverse()
    :bitten => comb.columns[tooth].top += 1
    :lengthened => comb.columns[tooth].bottom += 1
    :tooth_slid => {
      comb.columns[tooth].top += 1
      comb.columns[tooth].bottom += 1
    }
  }

  (joint, lean) = (if has_joint { 2.0 } else { 0.0 }, if leans { 0.7 } else { 0.0 })
  tiles = combs.map(laid_comb => {
    inset(laid_comb.corners().map(((x, y)) => on_paper(x, y, lean)), joint / 2.0)
  })

  repeat = [on_paper(paper_width, 0, lean), on_paper(0, paper_height, lean)]
  source = laid(joint, repeat, tiles, degrees)
  layers = layers_of(combs)
  expect flaws(source) == counted_flaws(layers)
  for found in complaints(source) {
    named = [0, 1, 2, 3].filter(i => found.contains("t{i} (line {2 * i + 4}"))
    is_gap = found.contains(": gap near ")
    if is_gap {
      expect not named.is_empty() and named.all(i => combs[i].borders_a_gap(layers))
    }

    // Where a whole comb is out of place, another tile may lie between it and the gap that it left.
    if not (is_gap and mistake is :moved | :flipped) { expect named.has(culprit) }
  }
}
