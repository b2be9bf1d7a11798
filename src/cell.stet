// The repeating cell, and how the floor folds into it.
import ./coverage { Trapezoid }
import ./folding { columns, grid, rows }
import ./geometry { Bounds, Point }
import ./lengths
import ./slicing

part proofs/cell

// Many pairs of vectors make the same copies. This is the shortest such pair, so that a tile
// crosses few cells however slanted the designer's pair is.
pub type Cell { pub readonly short: Point, pub readonly long: Point }
  claim exact_cross(@short, @long) > 0

spec fn exact_cross(first: Point, second: Point) -> Int { first.x * second.y - first.y * second.x }

spec data Counts { of_first: Int, of_second: Int }

spec fn leads_to(first: Point, second: Point, counts: Counts, shift: Point) -> Bool {
  shift.x == counts.of_first * first.x + counts.of_second * second.x
    and shift.y == counts.of_first * first.y + counts.of_second * second.y
}

// Whether two vectors put a copy of the motif at this shift.
pub spec fn is_repeat(first: Point, second: Point, shift: Point) -> Bool {
  any counts: Counts { leads_to(first, second, counts, shift) }
}

// Whether the cell's vectors make just the copies that these two do.
pub spec fn Cell.repeats_as(self, first: Point, second: Point) -> Bool {
  every shift: Point {
    is_repeat(@short, @long, shift) == is_repeat(first, second, shift)
  }
}

// Whether two vectors are parallel, or put a copy within the tolerance of the motif itself.
pub spec fn span_no_cell(first: Point, second: Point) -> Bool {
  exact_cross(first, second) == 0 or any shift: Point {
    is_repeat(first, second, shift)
      and 0 < shift.x * shift.x + shift.y * shift.y <= lengths.tolerance * lengths.tolerance
  }
}

// Returns none if the vectors are parallel, to within the tolerance.
pub fn Cell.spanned_by(first: Point, second: Point) -> Cell? {
  claim if result is some(cell) { cell.short.cross(cell.long) == first.cross(second).abs() }
  claim if result is some(cell) { cell.repeats_as(first, second) }
  claim if result is none { span_no_cell(first, second) }

  if first.cross(second) == 0 { return none }

  // This is Gauss's reduction, which is Euclid's algorithm for vectors.
  var short = first, long = second
  loop {
    invariant short.cross(long).abs() == first.cross(second).abs()
    invariant every shift: Point {
      is_repeat(short, long, shift) == is_repeat(first, second, shift)
    }

    steps = long.dot(short).div_round(short.dot(short), :half_down) else panic("neither is zero")
    spec before = long
    long = long.minus(short.times(Int(steps)))
    proof sliding_keeps_repeats(short, before, long, steps)
    proof swapping_keeps_repeats(short, long)
    if long.dot(long) >= short.dot(short) { break }
    swap(edit short, edit long)
  }

  prove leads_to(short, long, Counts { of_first: 1, of_second: 0 }, short)
  if short.dot(short) <= lengths.tolerance * lengths.tolerance { return none }

  // An outline that runs clockwise on the floor has to do so on the grid too.
  if short.cross(long) > 0 { return Cell { short, long } }
  opposite = long.times(-1)
  proof flipping_keeps_repeats(short, long, opposite)
  Cell { short, long: opposite }
}

pub fn Cell.area(self) -> i128 { @short.cross(@long) }

// The shift that leads to a cell, given how many short (x) and long (y) vectors away it is.
pub fn Cell.shift_to(self, index: Point) -> Point {
  @short.times(index.x).plus(@long.times(index.y))
}

// Measures a point along the two vectors, in steps of which `steps` make a vector.
fn Cell.measure(self, point: Point, steps: Int) -> Point {
  claim is_quotient(result.x, exact_cross(point, @long) * steps, exact_cross(@short, @long))
  claim is_quotient(result.y, exact_cross(@short, point) * steps, exact_cross(@short, @long))

  x = point.cross(@long).mul_div(steps, @area(), :floor) else panic("a cell has an area")
  y = @short.cross(point).mul_div(steps, @area(), :floor) else panic("a cell has an area")
  Point { x: Int(x), y: Int(y) }
}

// The copies that the folding counts are the floor's own: to repeat a point by the cell's vectors
// is to move it by that many whole cells of the grid.
pub proof fn repeats_are_whole_cells(
  cell: Cell,
  point: Point,
  moved: Point,
  across: Int,
  down: Int,
) {
  require moved.x == point.x + across * cell.short.x + down * cell.long.x
  require moved.y == point.y + across * cell.short.y + down * cell.long.y
  require cell.measure(point, rows) returns _, cell.measure(moved, rows) returns _
  claim cell.measure(moved, rows).x == cell.measure(point, rows).x + across * rows
  claim cell.measure(moved, rows).y == cell.measure(point, rows).y + down * rows

  area = exact_cross(cell.short, cell.long)
  (from, to) = (cell.measure(point, rows), cell.measure(moved, rows))
  quotient_moves_by(exact_cross(point, cell.long), area, from.x, to.x, across)
  quotient_moves_by(exact_cross(cell.short, point), area, from.y, to.y, down)
}

fn Cell.index_of(self, point: Point) -> Point { @measure(point, 1) }

fn Cell.indexes_under(self, polygon: [Point]) -> Bounds {
  Bounds.around(polygon.map(corner => @index_of(corner)))
}

// The shift that leads to the cell that a point is in.
pub fn Cell.home_of(self, point: Point) -> Point { @shift_to(@index_of(point)) }

// Two points that `each_shift_onto` treats as it would all of these.
pub fn Cell.stand_in_for(self, region: [Point]) -> List<Point> {
  indexes = @indexes_under(region)
  [@shift_to(indexes.low), @shift_to(indexes.high)]
}

// How many times a polygon crosses from one cell into the next, along either vector.
pub fn Cell.span_of(self, polygon: [Point]) -> Int {
  indexes = @indexes_under(polygon)
  max(indexes.high.x - indexes.low.x, indexes.high.y - indexes.low.y)
}

// The indexes of the shifts that `each_shift_onto` visits.
pub fn Cell.indexes_onto(self, region: [Point], polygon: [Point]) -> Bounds {
  (target, source) = (@indexes_under(region), @indexes_under(polygon))
  Bounds { low: target.low.minus(source.high), high: target.high.minus(source.low) }
}

// Visits every shift whose copy of the polygon reaches into the region, and some that come close.
pub fn Cell.each_shift_onto<E>(self, region: [Point], polygon: [Point], visit: fn(Point) fails E) {
  @each_shift_among(@indexes_onto(region, polygon), visit)
}

pub fn Cell.each_shift_among<E>(self, indexes: Bounds, visit: fn(Point) fails E) {
  for y in indexes.low.y..=indexes.high.y {
    for x in indexes.low.x..=indexes.high.x { visit(@shift_to(Point { x, y })) }
  }
}

// Visits just the shifts that are within the bounds, a row of cells at a time. Thin bounds that run
// across the rows have only a few in each.
pub fn Cell.each_shift_within<E>(self, bounds: Bounds, visit: fn(Point) fails E) {
  indexes = @indexes_under(bounds.corners())
  for y in indexes.low.y..=indexes.high.y {
    from_row = bounds.shifted(@long.times(-y))
    by_x = narrowed((indexes.low.x, indexes.high.x), @short.x, from_row.low.x, from_row.high.x)
    (first, last) = narrowed(by_x, @short.y, from_row.low.y, from_row.high.y)
    for x in first..=last { visit(@shift_to(Point { x, y })) }
  }
}

// Of the first to the last count of steps, those that end from `low` to `high`.
fn narrowed(counts: (Int, Int), step: Int, low: Int, high: Int) -> (Int, Int) {
  claim every count: Int {
    (result.0 <= count <= result.1)
      == (counts.0 <= count <= counts.1 and low <= count * step <= high)
  }

  if step == 0 {
    return if low <= 0 <= high { counts } else { (1, 0) }
  }

  (stride, near, far) = if step > 0 { (step, low, high) } else { (-step, -high, -low) }
  (max(counts.0, near.ceil_div(stride)), min(counts.1, far.floor_div(stride)))
}

// An endless strip of floor that runs along the short vector.
pub data Lane { middle: Point, width: F64 }

// The widest lane that no copy of any outline reaches into. Its width is 0 if there's none.
pub fn Cell.widest_lane(self, outlines: [List<Point>]) -> Lane {
  spans = outlines.map(outline => {
    home = @home_of(outline[0])
    bounds = Bounds.around(outline.map(corner => @measure(corner.minus(home), rows)))
    top = bounds.low.y.floor_mod(rows)
    (top, top + bounds.high.y - bounds.low.y)
  })

  var reach = (spans.map(span => span.1).max() else 0) - rows, widest = (0, 0)
  for (top, bottom) in spans.sorted() {
    if top - reach > widest.1 - widest.0 { widest = (reach, top) }
    reach = max(reach, bottom)
  }

  row_height = F64(@area()) / @short.vector().length() / F64(rows)
  Lane {
    middle: Point.nearest_to(@long.vector().scale(F64(widest.0 + widest.1) / 2.0 / F64(rows))),
    width: F64(widest.1 - widest.0) * row_height,
  }
}

// Finds a flaw in the floor that's made of all copies of the outlines.
pub fn Cell.find(self, flaw: coverage.Flaw, outlines: [List<Point>]) -> Point? {
  claim (result is none) == folding.is_free_of(flaw, @trapezoids_of(outlines))

  parts = folding.fold(@trapezoids_of(outlines))
  spot = try coverage.find(flaw, parts, grid)
  across = @short.vector().scale(F64(spot.x) / F64(columns))
  down = @long.vector().scale(F64(spot.y) / F64(rows))
  Point.nearest_to(across + down)
}

// Cuts one copy of each outline into trapezoids, which are measured in the grid's rows and columns.
pub fn Cell.trapezoids_of(self, outlines: [List<Point>]) -> List<Trapezoid> {
  outlines.flat_map(outline => {
    home = @home_of(outline[0])
    slicing.slice(outline.map(corner => @measure(corner.minus(home), rows)))
  })
}
