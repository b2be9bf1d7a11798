// Decides whether a pattern's tiles and joints cover the floor exactly once.
import ./blame
import ./cell { Cell }
import ./folding { is_free_of }
import ./geometry { Point }
import ./joints { Stops }
import ./lengths
import ./miters
import ./pattern { Pattern, Tile }
import ./survey
import ./syntax { Problem, Rejection }

// How many cells one tile may reach across. The grid's integers need some bound.
const max_span = 1000

// A pattern that has passed. Only `check` can make one.
pub type Tiling { pub readonly pattern: Pattern, pub readonly cell: Cell }
  claim @cell.repeats_as(@pattern.repeat.first, @pattern.repeat.second)
  claim fits(@pattern, @cell)

// Rules 1 and 2 of NOTES.md, for the trapezoids that the grown tiles are cut into. No tile crowds
// another, no floor is bare, and if a corner is sharp enough to make too wide a pool, there's none.
spec fn fits(pattern: Pattern, cell: Cell) -> Bool {
  is_free_of(:overlap, cell.trapezoids_of(clearances(pattern)))
    and is_free_of(:gap, cell.trapezoids_of(grouted(pattern, miters.stops(pattern, cell))))
    and (not has_sharp_corner(pattern)
      or is_free_of(:gap, cell.trapezoids_of(surroundings(pattern))))
}

spec fn has_usable_sizes(pattern: Pattern, cell: Cell) -> Bool {
  every tile in pattern.tiles { size_problem(tile, cell, pattern.repeat.line) is none }
}

// Overlaps and gaps are looked for separately, and one of each is reported.
pub fn check(take pattern: Pattern) -> Tiling {
  claim if succeeds { result.pattern == old pattern }

  // Once the repeat and the sizes are accepted, nothing is refused but a floor that doesn't fit.
  claim if cell_of(old pattern) returns cell and has_usable_sizes(old pattern, cell) {
    succeeds == fits(old pattern, cell)
  }

  cell = cell_of(pattern)
  reject_if_any(pattern.tiles.filter_map(tile => size_problem(tile, cell, pattern.repeat.line)))

  overlap = find_overlap(pattern, cell)
  gap_or_hole = find_gap(pattern, cell) else find_hole(pattern, cell)
  reject_if_any([overlap, gap_or_hole].filter_map(problem => problem))

  Tiling { pattern, cell }
}

fn reject_if_any(take problems: List<Problem>) {
  if not problems.is_empty() { fail Rejection { problems } }
}

fn cell_of(pattern: Pattern) -> Cell {
  line = pattern.repeat.line
  cell = Cell.spanned_by(pattern.repeat.first, pattern.repeat.second) else {
    message = "the repeat vectors span no cell, since they're parallel or one has no length"
    fail Rejection { problems: [Problem { line, message }] }
  }

  if cell.short.vector().length() < F64(pattern.joint - lengths.tolerance) {
    joint = lengths.show(pattern.joint)
    message =
      "the repeat shifts each tile by only {cell.short}, which is less than the {joint} mm joint"
    fail Rejection { problems: [Problem { line, message }] }
  }

  cell
}

// These are refused before the search, which would have to fold a vast number of copies.
fn size_problem(tile: Tile, cell: Cell, repeat_line: Int) -> Problem? {
  area = F64(geometry.double_area(tile.corners)) / 2.0
  slack = F64(lengths.tolerance) * geometry.edges(tile.corners).sum(edge => edge.length())
  fault = if area - slack > F64(cell.area()) {
    "is larger than the repeating cell, so it overlaps its own copies"
  } else if cell.span_of(tile.corners) > max_span {
    "reaches across more than {max_span} cells, which is too many to check"
  } else {
    return none
  }

  Problem { line: tile.line, message: "{tile.shape} {fault}; the repeat is on line {repeat_line}" }
}

fn find_overlap(pattern: Pattern, cell: Cell) -> Problem? {
  spot = try cell.find(:overlap, clearances(pattern))
  blame.overlap(pattern, survey.overlap(pattern, cell, spot))
}

fn find_gap(pattern: Pattern, cell: Cell) -> Problem? {
  stops = miters.stops(pattern, cell)
  spot = try cell.find(:gap, grouted(pattern, stops))
  blame.gap(pattern, survey.gap(pattern, cell, stops, spot))
}

// The long miters of sharp points could otherwise fill a hole of any size.
fn find_hole(pattern: Pattern, cell: Cell) -> Problem? {
  if not has_sharp_corner(pattern) { return none }
  spot = try cell.find(:gap, surroundings(pattern))
  blame.hole(pattern, survey.hole(pattern, cell, spot))
}

// The claims above share these four with the code, so each says for itself that it leaves out no
// tile.

fn clearances(pattern: Pattern) -> List<List<Point>> {
  claim result.size == pattern.tiles.size
  claim every i, tile in pattern.tiles {
    result[i] == joints.clearance(tile.corners, pattern.joint)
  }

  pattern.tiles.map(tile => joints.clearance(tile.corners, pattern.joint))
}

fn grouted(pattern: Pattern, stops: [Stops]) -> List<List<Point>> {
  require stops.size == pattern.tiles.size
  claim result.size == pattern.tiles.size
  claim every i, tile in pattern.tiles {
    result[i] == joints.grouted(tile.corners, pattern.joint, stops[i])
  }

  List.filled_by(stops.size, i => joints.grouted(pattern.tiles[i].corners, pattern.joint, stops[i]))
}

fn surroundings(pattern: Pattern) -> List<List<Point>> {
  claim result.size == pattern.tiles.size
  claim every i, tile in pattern.tiles {
    result[i] == joints.surroundings(tile.corners, pattern.joint)
  }

  pattern.tiles.map(tile => joints.surroundings(tile.corners, pattern.joint))
}

fn has_sharp_corner(pattern: Pattern) -> Bool {
  claim result == any tile in pattern.tiles { joints.has_sharp_corner(tile.corners) }

  pattern.tiles.any(tile => joints.has_sharp_corner(tile.corners))
}
