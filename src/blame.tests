// What a gap's message says: its place, its width and its tiles.
import vectors { vec2 }
import ./geometry { Vector }
import ./helpers { complaints, grid, inset, laid, number_after, point_after }

test "a joint that's too wide isn't grout" {
  expect complaints(grid("3", "104,0 0,103")) == [
    "4: gap near 102,51.5: the 3 mm joint leaves about 1 mm of bare floor beside square (line 4) "
      + "and square (line 4, shifted by 104,0); the repeat is on line 2",
  ]
}

test "a missing tile is pointed out by the tiles around it" {
  var source = "joint 2; repeat 30,0 0,30; shape s 0,0 8,0 8,8 0,8"
  for i in 0..9 {
    source += if i == 4 { ";" } else { "; tile s at {i % 3 * 10},{i / 3 * 10} color red" }
  }

  expect complaints(source) == [
    "5: gap near 14,14: the 2 mm joint leaves about 10 mm of bare floor beside "
      + "s (line 5), s (line 7), s (line 9) and s (line 11)",
  ]
}

test "a speck in the largest cell is named" {
  expect complaints(grid("3", "1000000,0 0,1000000")) is [only]
    and only.contains("bare floor beside square (line 4")
}

// Four rows of four bricks on a 50 by 30 mm pitch, each smaller than it should be by `hairline`.
fn bricks(joint: F64, stagger: F64, hairline: F64) -> List<List<Vector>> {
  List.filled_by(16, i => {
    place = vec2(50.0 * F64(i % 4) + stagger * F64(i / 4 % 2), 30.0 * F64(i / 4))
    share = [vec2(0.0, 0.0), vec2(50.0, 0.0), vec2(50.0, 30.0), vec2(0.0, 30.0)]
    inset(share.map(corner => place + corner), (joint + hairline) / 2.0)
  })
}

const brick_repeat = [vec2(200.0, 0.0), vec2(0.0, 120.0)]

test "a gap is blamed on its own tiles, though a hairline leads away from it" {
  var tiles = bricks(3.0, 25.0, 0.008)
  for corner in [2, 3] { tiles[6][corner].y -= 1.0 }
  expect complaints(laid(3.0, brick_repeat, tiles, 0)) is [only]
    and only.contains("about 1.008 mm of bare floor")
    and only.contains("t6 (line 16)")
}

test "a gap on the diagonal is measured across, and not along" {
  var tiles = bricks(1.0, 25.0, 0.0)
  for corner in [2, 3] { tiles[1][corner].y -= 1.0 }
  expect complaints(laid(1.0, brick_repeat, tiles, 45)) is [only]
    and only.contains("about 1 mm of bare floor")
}

test "a gap that turns a corner is measured across one of its arms" (degrees: u8) {
  set_time_limit(120s)
  var tiles = bricks(0.0, 0.0, 0.0)
  tiles[0][1] += vec2(-0.05, 0.05)
  expect complaints(laid(0.0, brick_repeat, tiles, each(36, degrees))) is [only]
    and 0.01 <= number_after(only, "about ") <= 0.071
}

// How far apart two upright rectangles come on the brick floor, counting all their copies.
fn brick_distance(first: [Vector], second: [Vector]) -> F64 {
  apart = (first[0] + first[2] - second[0] - second[2]).scale(0.5)
  reach = ((first[2] - first[0]).abs() + (second[2] - second[0]).abs()).scale(0.5)
  max(
    (apart.x - 200.0 * (apart.x / 200.0).round()).abs() - reach.x,
    (apart.y - 120.0 * (apart.y / 120.0).round()).abs() - reach.y,
  )
}

type Brick = Int where 0 <= it < 16
type Corner = Int where 0 <= it < 4
type Micrometers = Int where -10 <= it <= 10

test "a gap's place, width and tiles are its own, whatever rounding has left elsewhere" (
  culprit: Brick,
  side: Corner,
  hairline: Micrometers,
  is_staggered: Bool,
  has_joint: Bool,
  is_deep: Bool,
  any_turn: u8,
) {
  set_time_limit(120s)
  (joint, depth) = (if has_joint { 3.0 } else { 0.0 }, if is_deep { 2.0 } else { 0.05 })
  (stagger, degrees) = (if is_staggered { 25.0 } else { 0.0 }, each(0, 45, any_turn))
  shares = bricks(0.0, stagger, 0.0)
  (from, to) = (shares[culprit][side], shares[culprit][(side + 1) % 4])
  along = (to - from).normalize_or_zero()
  inward = vec2(-along.y, along.x).scale(depth)
  bare = [from, to, to + inward, from + inward]

  var tiles = bricks(joint, stagger, F64(hairline) / 1000.0)
  for corner in [side, (side + 1) % 4] { tiles[culprit][corner] += inward }
  messages = complaints(laid(joint, brick_repeat, tiles, degrees))
  expect messages.size == 1
  found = messages[0]

  named = List.filled_by(16, i => i).filter(i => found.contains("t{i} (line {2 * i + 4}"))
  expect named.has(culprit) and named.all(i => brick_distance(shares[i], bare) < 0.01)
  expect (number_after(found, "about ") - depth - F64(hairline) / 1000.0).abs() < 0.0015

  spot = point_after(found, "near ", degrees)
  expect brick_distance([spot; 4], bare) < 0.01
}

// From here on, the gaps aren't of one width.

const fish_scale =
  "joint 3; repeat 100,0 50,50; shape scale -48.360,-1.346 -47.561,-9.460 -44.801,-18.557 "
    + "-40.320,-26.941 -34.290,-34.290 -26.941,-40.320 -18.557,-44.801 -9.460,-47.561 0,-48.493 "
    + "9.460,-47.561 18.557,-44.801 26.941,-40.320 34.290,-34.290 40.320,-26.941 44.801,-18.557 "
    + "47.561,-9.460 48.360,-1.346 39.951,-0.518 30.289,2.413 21.384,7.173 13.579,13.579 "
    + "7.173,21.384 2.413,30.289 0,38.245 -2.413,30.289 -7.173,21.384 -13.579,13.579 "
    + "-21.384,7.173 -30.289,2.413 -39.951,-0.518; tile scale at 0,0 color teal"

// A circle about 1.2 mm across fits near 0,44.
test "a gap that tapers to a hairline isn't called one" {
  expect complaints(fish_scale) is [only]
    and only.starts_with("4: gap near ")
    and 0.6 <= number_after(only, "about ") <= 1.25
    and point_after(only, "near ").x.abs() < 1.0
    and (point_after(only, "near ").y - 44.0).abs() < 3.0
}

// The model knows each tile's share of the floor, which is convex, and measures from those alone.
// It tries copies up to `reach` steps of the first vector from a spot. Tile i is on line 2 * i + 4.
type Model { shares: List<List<Vector>>, first: Vector, second: Vector, reach: Int = 2 }

fn Model.upright(shares: [List<Vector>], size: Vector) -> Model {
  Model { shares, first: vec2(size.x, 0.0), second: vec2(0.0, size.y) }
}

fn distance_from(share: [Vector], spot: Vector) -> F64 {
  var least = F64.infinity(), is_inside = true
  for i, from in share {
    along = share[(i + 1) % share.size] - from
    progress = ((spot - from).dot(along) / along.length_squared()).clamp(0.0, 1.0)
    least = min(least, (from + along.scale(progress) - spot).length())
    if along.cross(spot - from) < 0.0 { is_inside = false }
  }

  if is_inside { 0.0 } else { least }
}

fn Model.distance_to(self, tile: Size, spot: Vector) -> F64 {
  (offset, area) = (spot - @shares[tile][0], @first.cross(@second))
  home = @first.scale((offset.cross(@second) / area).round())
    + @second.scale((@first.cross(offset) / area).round())
  var least = F64.infinity()
  for across in -@reach..=@reach {
    for down in -2..=2 {
      moved = spot - home + @first.scale(F64(across)) + @second.scale(F64(down))
      least = min(least, distance_from(@shares[tile], moved))
    }
  }

  least
}

// The widest circle of bare floor around a spot.
fn Model.width_at(self, spot: Vector) -> F64 {
  distances = List.filled_by(@shares.size, tile => @distance_to(tile, spot))
  2.0 * (distances.min() else panic("there's a tile"))
}

fn Model.complaints(self, joint: F64, degrees: u8) -> List<Text> {
  tiles = @shares.map(share => inset(share, joint / 2.0))
  complaints(laid(joint, [@first, @second], tiles, degrees))
}

fn Model.expect_true_message(self, joint: F64, degrees: u8, probes: [Vector]) {
  messages = @complaints(joint, degrees)
  expect messages.size == 1
  @expect_true_of(messages[0], degrees, probes)
}

// The message has to hold its own against a circle at each of the `probes`. A place is given to
// three decimal places, so the width there may be off by 0.002 mm.
fn Model.expect_true_of(self, found: Str, degrees: u8, probes: [Vector]) {
  expect found.contains(": gap near ")
  width = number_after(found, "about ")
  spot = point_after(found, "near ", degrees)
  for probe in probes { expect width >= @width_at(probe) / 2.0 }
  expect 0.0 < @width_at(spot) and width <= @width_at(spot) + 0.002

  // The very copy that bounds the circle is named, and no tile that's far from it.
  named = copies_named(found, degrees)
  expect named.any(((tile, shift)) => {
    distance_from(@shares[tile], spot - shift) <= width / 2.0 + 0.004
  })

  expect named.all(((tile, _)) => @distance_to(tile, spot) <= 2.0 * width + 0.01)
}

// Each tile that a message names, and its shift.
fn copies_named(message: Str, degrees: u8) -> List<(Int, Vector)> {
  message.split(')').list().filter(name => name.contains("(line ")).map(name => {
    tile = (geometry.whole(number_after(name, "(line ")) - 4) / 2
    (tile, if name.contains(" by ") { point_after(name, " by ", degrees) } else { vec2(0.0, 0.0) })
  })
}

type Pull = Int where 0 <= it <= 4
const pulls = [0.0, 0.02, 0.1, 0.7, 3.0]

// Each corner of six 20 mm squares is pulled toward its tile's middle. That leaves wedges of many
// widths, and a joint that's 0.012 mm too wide links them all into one gap.
test "a gap's message gives at least half of its widest circle, at a place that's so wide" (
  pulled: [Pull; 24],
  has_joint: Bool,
  degrees: u8,
) {
  set_time_limit(120s)
  square = [vec2(-1.0, -1.0), vec2(1.0, -1.0), vec2(1.0, 1.0), vec2(-1.0, 1.0)]
  shares = List.filled_by(6, tile => {
    middle = vec2(20.0 * F64(tile % 3) + 10.0, 20.0 * F64(tile / 3) + 10.0)
    List.filled_by(4, i => middle + square[i].scale(9.994 - pulls[pulled[4 * tile + i]]))
  })

  // The widest places are near the crossings, between the corners that were pulled.
  probes = List.filled_by(24, i => {
    corner = shares[i / 4][i % 4]
    corner.mix(vec2(20.0 * (corner.x / 20.0).round(), 20.0 * (corner.y / 20.0).round()), 0.7)
  })

  model = Model.upright(shares, vec2(60.0, 40.0))
  model.expect_true_message(if has_joint { 3.0 } else { 0.0 }, degrees, probes)
}

type Stripe = Int where 0 <= it <= 5
const stripes = [0.02, 0.3, 2.0, 40.0, 900.0, 300_000.0]

// Three rows of 1 mm tiles, in a cell that may be far longer than it's wide. Hairlines between the
// tiles link the stripes of bare floor.
test "so it does if the gap is far wider than the repeat" (between: [Stripe; 3], degrees: u8) {
  set_time_limit(120s)
  var shares = List<List<Vector>>(), probes = List<Vector>(), y = 0.0
  for stripe in between {
    shares.push([vec2(0.0, y), vec2(1.0, y), vec2(1.0, y + 1.0), vec2(0.0, y + 1.0)])
    probes.push(vec2(1.01, y + 1.0 + stripes[stripe] / 2.0))
    y += 1.0 + stripes[stripe]
  }

  Model.upright(shares, vec2(1.02, y)).expect_true_message(0.0, degrees, probes)
}

type Wedges = Int where 1 <= it <= 12

// A square that's cut into wedges from its middle. Each is 0.006 mm too small all round, which
// leaves hairlines between them, and a far wider circle where their points should meet.
test "so it does among sharp points that are only just too small" (per_side: Wedges, degrees: u8) {
  set_time_limit(120s)
  shares = List.filled_by(4 * per_side, i => {
    rim = [i % per_side, i % per_side + 1].map(at => {
      geometry.rotated(
        vec2(50.0, 100.0 * F64(at) / F64(per_side) - 50.0),
        F64(90 * (i / per_side)).to_radians(),
      )
    })

    inset([vec2(0.0, 0.0), rim[0], rim[1]], 0.006)
  })

  Model.upright(shares, vec2(100.0, 100.0)).expect_true_message(0.0, degrees, [vec2(0.0, 0.0)])
}

// A plank's size, and where it's laid.
data Plank { size: Vector, place: Vector = vec2(0.0, 0.0), turn: F64 = 0.0 }

// Planks with a 2 mm joint, on the repeat of a herringbone of the first.
fn Model.herringbone(planks: [Plank]) -> Model {
  shares = planks.map(plank => {
    (right, bottom) = (plank.size.x + 1.0, plank.size.y + 1.0)
    corners: List<Vector> = [
      vec2(-1.0, -1.0),
      vec2(right, -1.0),
      vec2(right, bottom),
      vec2(-1.0, bottom),
    ]
    corners.map(corner => geometry.rotated(corner, plank.turn.to_radians()) + plank.place)
  })

  (length, width) = (planks[0].size.x + 2.0, planks[0].size.y + 2.0)
  reach = 3 + geometry.whole(2.0 * length / width)
  Model { shares, first: vec2(width, width), second: vec2(length, -length), reach }
}

// Spots all over one cell.
fn Model.probes(self) -> List<Vector> {
  List.filled_by(60, i => @first.scale(F64(i % 3) / 3.0) + @second.scale(F64(i) / 60.0))
}

test "a herringbone with the wrong turns has its gap reported on bare floor" {
  [_, gap] = complaints(
    "joint 2; repeat 152,152 1202,-1202; shape plank 0,0 1200,0 1200,150 0,150; "
      + "tile plank at 0,0 turn 135 color tan;; tile plank at 150,152 turn 45 color tan"
  ) else panic("there's an overlap and a gap")

  size = vec2(1200.0, 150.0)
  model = Model.herringbone([
    Plank { size, turn: 135.0 },
    Plank { size, place: vec2(150.0, 152.0), turn: 45.0 },
  ])

  model.expect_true_of(gap, 0, model.probes())
}

test "a herringbone with a plank left out has its gap measured to the nearest plank" {
  [gap] = complaints(
    "joint 2; repeat 72,72 502,-502; shape plank 0,0 500,0 500,70 0,70; tile plank at 0,0 color tan"
  ) else panic("there's only a gap")

  model = Model.herringbone([Plank { size: vec2(500.0, 70.0) }])
  model.expect_true_of(gap, 0, model.probes())
}

type Slenderness = Int where 2 <= it <= 12
type Offset = Int where -100 <= it <= 100
type Turn = Int where 0 <= it < 24

// Where a plank goes, in steps of 3 mm and of 15°.
data Placing { x: Offset, y: Offset, turn: Turn }

type Placings = List<Placing> where 1 <= it.size <= 3

// These cells are slender and slanted, so a gap may run through many of them.
test "a gap's message is true wherever planks are laid" (
  slenderness: Slenderness,
  placings: Placings,
  degrees: u8,
) {
  set_time_limit(120s)
  model = Model.herringbone(placings.map(placing => Plank {
    size: vec2(50.0 * F64(slenderness), 50.0),
    place: vec2(F64(placing.x), F64(placing.y)).scale(3.0),
    turn: 15.0 * F64(placing.turn),
  }))

  match model.complaints(2.0, degrees).first_where(found => found.contains(": gap near ")) {
    some(gap) => model.expect_true_of(gap, degrees, model.probes())
    none => expect model.probes().all(probe => model.width_at(probe) <= 0.011)
  }
}
