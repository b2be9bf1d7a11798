// Turns a flawed spot into a message that names the tiles at fault. Nothing here decides whether a
// pattern passes.
import math { tau }
import vectors { vec2 }
import ./cell { Cell }
import ./geometry { Edge, Point, Vector }
import ./joints { Stops }
import ./lengths
import ./pattern { Pattern, Tile }
import ./syntax { Problem }

// The tiles around a hole are found by looking out from it in this many directions.
const ray_count = 64

// A tile is beside a gap if its joint comes within this many of the gap's widths of the place
// named.
const widths_beside = 2.0

// Each search for a wider gap asks for this many times the last width. One that finds nothing may
// have missed a circle 1.41 times wider still, and together those have to be under 2.
const widening = 1.3

// A tile of the motif, by its index, and the shift that makes this copy of it.
type Placed { tile: Size, shift: Point }

type Wall { owner: Placed, edge: Edge }

// A place, and the walls in the cells around it. Those have the wall that's closest to this place,
// and every outline that covers it, but they can't be trusted for any other.
type Opening { middle: Vector, walls: List<Wall> }

pub fn overlap(pattern: Pattern, cell: Cell, spot: Point) -> Problem {
  [first, second, ..] = nearest_first(pattern, cell, spot) else panic("two tiles reach the spot")
  joint = lengths.show(pattern.joint)
  fault = match geometry.separation(first.corners(pattern), second.corners(pattern)) {
    some(apart) => "are only {millimeters(apart)} apart, but the joint is {joint} mm"
    none if pattern.joint == 0 => "cover the same floor"
    none => "touch or overlap, which leaves no room for the {joint} mm joint"
  }

  accuse(pattern, [first, second], spot, "overlap", names => "{names} {fault}")
}

pub fn gap(pattern: Pattern, cell: Cell, stops: [Stops], spot: Point) -> Problem {
  // These allow the tolerance, as the outlines that were searched do, so no hairline leads out of
  // the gap. The 6 nm less keeps rounding from putting the spot behind one of them.
  outlines = List.filled_by(stops.size, i => {
    joints.grouted_to_measure(pattern.tiles[i].corners, pattern.joint - 6, stops[i])
  })

  opening = wide_opening(cell, outlines, spot)
  (walls, middle, width) = (opening.walls, opening.middle, opening.width())
  near = walls.filter(wall => wall.edge.distance_to(middle) <= widths_beside * width)
  around = [closest_wall(walls, middle).owner] + seen_from(near, middle)
  accuse(pattern, around, Point.nearest_to(middle), "gap", names => {
    joint = lengths.show(pattern.joint)
    "the {joint} mm joint leaves about {millimeters(width)} of bare floor beside {names}"
  })
}

// Finds a circle of bare floor that's over half as wide as any. The search for a flaw stops at the
// first bare spot, which may be in the thin end of a gap, so this searches again for a wider one.
fn wide_opening(cell: Cell, outlines: [List<Point>], spot: Point) -> Opening {
  var best = opening_near(cell, outlines, spot), wanted = 0.0
  lane = cell.widest_lane(outlines)
  loop {
    wanted = widening * max(wanted, best.width())
    room = (wanted - F64(lengths.tolerance)) / 2.0
    found = if lane.width >= 2.0 * room {
      lane.middle
    } else {
      // No circle is wider than a lane's diagonal over one repeat. Stopping here also keeps the
      // fences from reaching across a vast number of cells.
      if lane.width.hypot(cell.short.vector().length()) < 2.0 * room * 2.0.sqrt() { return best }
      cell.find(:gap, outlines + fences(outlines, room)) else return best
    }

    best = opening_near(cell, outlines, found)
  }
}

// A rectangle around each edge. A spot outside them all has `room` around it, and one that has
// 1.41 times that is outside them all.
fn fences(outlines: [List<Point>], room: F64) -> List<List<Point>> {
  outlines.flat_map(outline => geometry.edges(outline).map(edge => edge.thickened(room)))
}

// Moves a spot that's outside all the outlines to the middle of its opening. That can lead out
// along a narrow arm, or so far that it passes through walls that weren't known at the start.
fn opening_near(cell: Cell, outlines: [List<Point>], spot: Point) -> Opening {
  found = Opening.at(cell, outlines, spot.vector())
  moved = Opening.at(cell, outlines, centered(found.walls, spot))
  if moved.is_bare() and moved.room() > found.room() { moved } else { found }
}

fn Opening.at(cell: Cell, outlines: [List<Point>], middle: Vector) -> Opening {
  var walls = List<Wall>()
  for tile, outline in outlines {
    edges = geometry.edges(outline)
    each_shift_near(cell, Point.nearest_to(middle), outline, shift => {
      for edge in edges {
        walls.push(Wall { owner: Placed { tile, shift }, edge: edge.shifted(shift) })
      }
    })
  }

  Opening { middle, walls }
}

// Whether no outline goes around it. One that crosses itself may do so twice.
fn Opening.is_bare(self) -> Bool {
  crossed = @walls.filter(wall => wall.edge.hit_by(@middle, vec2(1.0, 0.0)) is not none)
  crossed.sum(wall => wall.edge.direction().y.sign()) <= 0
}

fn Opening.room(self) -> F64 { way_out(@walls, @middle).length() }

// The width of its circle of bare floor, if the outlines allow the tolerance.
fn Opening.width(self) -> F64 { 2.0 * @room() + F64(lengths.tolerance) }

pub fn hole(pattern: Pattern, cell: Cell, spot: Point) -> Problem {
  // Growing the tiles until the joints close leaves only the pool open.
  closing = pattern.joint + 2 * lengths.tolerance
  opening =
    opening_near(cell, pattern.tiles.map(tile => joints.clearance(tile.corners, closing)), spot)
  widest = millimeters(joints.widest_pool * F64(pattern.joint))
  accuse(
    pattern,
    [nearest_first(pattern, cell, spot)[0]] + seen_from(opening.walls, opening.middle),
    Point.nearest_to(opening.middle),
    "hole",
    names => {
      "joints may meet in a pool about {widest} across, but a wider one lies between {names}"
    },
  )
}

fn millimeters(length: F64) -> Text { "{lengths.show(geometry.whole(length))} mm" }

fn Placed.corners(self, pattern: Pattern) -> List<Point> {
  geometry.shifted(pattern.tiles[@tile].corners, @shift)
}

// All the tiles in the cells around a spot.
fn nearest_first(pattern: Pattern, cell: Cell, spot: Point) -> List<Placed> {
  var nearby = List<(F64, Placed)>()
  for index, tile in pattern.tiles {
    each_shift_near(cell, spot, tile.corners, shift => {
      distance = geometry.signed_distance(tile.corners, spot.minus(shift).vector())
      nearby.push((distance, Placed { tile: index, shift }))
    })
  }

  nearby.sorted_by(entry => entry.0).map(entry => entry.1)
}

fn each_shift_near(cell: Cell, spot: Point, outline: [Point], visit: fn(Point)) {
  diagonal = cell.short.plus(cell.long)
  cell.each_shift_onto([spot.minus(diagonal), spot.plus(diagonal)], outline, visit)
}

fn first_hit(walls: [Wall], start: Vector, heading: Vector) -> (Vector, Placed)? {
  var least = F64.infinity(), owner: Placed? = none
  for wall in walls {
    if wall.edge.hit_by(start, heading) is some(travel) and travel < least {
      least = travel
      owner = wall.owner
    }
  }

  (start + heading.scale(least), try owner)
}

// The ends of the open stretch through a spot, unless it's endless.
fn chord(walls: [Wall], spot: Vector, heading: Vector) -> (Vector, Vector)? {
  (from, _) = try first_hit(walls, spot, heading.scale(-1.0))
  (to, _) = try first_hit(walls, spot, heading)
  (from, to)
}

// The search may have stopped in a corner of a hole, where it looks smaller than it is.
fn centered(walls: [Wall], spot: Point) -> Vector {
  var middle = spot.vector()
  for heading in [vec2(1.0, 0.0), vec2(0.0, 1.0), vec2(1.0, 0.0)] {
    middle = halfway(walls, middle, heading)
  }

  // Those steps miss in a slanted gap. These back away from the closest wall, and it may take
  // several to get out of a bend.
  for _ in 0..4 { middle = halfway(walls, middle, way_out(walls, middle)) }
  middle
}

fn halfway(walls: [Wall], spot: Vector, heading: Vector) -> Vector {
  (from, to) = chord(walls, spot, heading) else return spot
  from.mix(to, 0.5)
}

fn closest_wall(walls: [Wall], spot: Vector) -> Wall {
  walls.min_by(wall => wall.edge.distance_to(spot)) else panic("a pattern has a tile")
}

// The step from a spot to the closest wall.
fn way_out(walls: [Wall], spot: Vector) -> Vector {
  closest_wall(walls, spot).edge.nearest_point(spot) - spot
}

fn seen_from(walls: [Wall], spot: Vector) -> List<Placed> {
  // The half step keeps a ray from slipping along the seam between two tiles.
  List
    .filled_by(ray_count, ray => tau * (F64(ray) + 0.5) / F64(ray_count))
    .filter_map(angle => first_hit(walls, spot, vec2(angle.cos(), angle.sin())))
    .map(hit => hit.1)
}

// A flaw recurs in every cell. This reports the one where most of its tiles are as the file puts
// them, and not copies.
fn accuse(
  pattern: Pattern,
  tiles: [Placed],
  spot: Point,
  flaw: Str,
  explain: fn(Str) -> Text,
) -> Problem {
  accused = Set.of(tiles).keys().sorted_by(placed => (placed.tile, placed.shift.y, placed.shift.x))
  home = accused.min_by(placed => -accused.count(other => other.shift == placed.shift))
    else panic("a flaw has a tile beside it")

  names = accused.map(placed => name(pattern.tiles[placed.tile], placed.shift.minus(home.shift)))
  var message = "{flaw} near {spot.minus(home.shift)}: {explain(listed(names))}"
  if accused.any(placed => placed.shift != home.shift) {
    message += "; the repeat is on line {pattern.repeat.line}"
  }

  Problem { line: pattern.tiles[home.tile].line, message }
}

fn name(tile: Tile, shift: Point) -> Text {
  which = if shift == geometry.origin { "" } else { ", shifted by {shift}" }
  "{tile.shape} (line {tile.line}{which})"
}

fn listed(names: [Text]) -> Text {
  last = names.size - 1
  if last == 0 { names[0] } else { "{names[..last].join(", ")} and {names[last]}" }
}
