// Lays a pattern in a room. A tile's copies are judged in batches, which are halved only where the
// border of the floor or of an area runs through them. So the work goes by the borders' length, and
// not by the floor's size.
import ./areas { Areas }
import ./cell { Cell }
import ./cutting { Fit, Floor }
import ./geometry { Bounds, Point }
import ./pattern { Tile }
import ./room { Room, Start }
import ./tiling { Tiling }

// `walls` has the corners of all the areas, in the pattern's own coordinates.
pub type Layout { cell: Cell, start: Start, floor: Floor, areas: Areas, walls: List<Point> }

// Copies of a tile that all have the same fit and area, by the indexes of their shifts. Those that
// are left out have no area.
pub data Batch { indexes: Bounds, fit: Fit, area: Size? = none }

pub spec fn holds(indexes: Bounds, index: Point) -> Bool {
  indexes.low.x <= index.x <= indexes.high.x and indexes.low.y <= index.y <= indexes.high.y
}

// Whether each of these copies is in exactly one batch, and no other copy is in any.
pub spec fn shares_out(batches: [Batch], indexes: Bounds) -> Bool {
  every index: Point {
    batches.count(batch => holds(batch.indexes, index)) == if holds(indexes, index) { 1 } else { 0 }
  }
}

// Whether each cut tile has a batch to itself, and so pieces of its own.
pub spec fn cuts_singly(batches: [Batch]) -> Bool {
  every batch in batches {
    if batch.fit is :cut(_) { batch.indexes.low == batch.indexes.high }
  }
}

// Whether each batch that's on the floor is given to an area, and no other is.
pub spec fn gives_areas(batches: [Batch]) -> Bool {
  every batch in batches { (batch.area is none) == (batch.fit is :left_out) }
}

pub fn Batch.size(self) -> Int {
  (@indexes.high.x - @indexes.low.x + 1) * (@indexes.high.y - @indexes.low.y + 1)
}

pub fn Layout.of(tiling: Tiling, room: Room) -> Layout {
  start = room.start
  walls = room.wall_corners().map(corner => corner.minus(start.place).turned(-start.turn))
  Layout { cell: tiling.cell, start, floor: Floor.of(room), areas: Areas.of(room), walls }
}

// The copies of a tile that might reach inside the walls.
pub fn Layout.batches_of(self, tile: Tile) -> List<Batch> {
  claim shares_out(result, @cell.indexes_onto(@walls, tile.corners))
  claim cuts_singly(result)
  claim gives_areas(result)

  reach = Bounds.around(tile.corners.map(corner => corner.turned(@start.turn)))
  @judged(tile, reach, @cell.indexes_onto(@walls, tile.corners))
}

// Visits the corners of each copy that's on the floor.
pub fn Layout.each_copy_of<E>(self, tile: Tile, visit: fn([Point]) fails E) {
  for batch in @batches_of(tile) {
    if batch.fit is :left_out { continue }
    @cell.each_shift_among(batch.indexes, shift => visit(@copy_at(tile, shift)))
  }
}

// `reach` is the tile's bounds once it's turned.
fn Layout.judged(self, tile: Tile, reach: Bounds, indexes: Bounds) -> List<Batch> {
  claim shares_out(result, indexes)
  claim cuts_singly(result)
  claim gives_areas(result)

  // A copy's corners are rounded once, and these bounds twice.
  shifts = Bounds.around(indexes.corners().map(index => @placed(@cell.shift_to(index))))
  bounds = Bounds { low: shifts.low.plus(reach.low), high: shifts.high.plus(reach.high) }.widened(2)
  if @floor.common_fit(bounds) is some(fit) {
    if fit is :left_out { return [Batch { indexes, fit }] }
    if @areas.common_area(bounds) is some(area) { return [Batch { indexes, fit, area }] }
  }

  (first, second) = halves(@cell, indexes) else return [@judged_alone(tile, indexes)]
  @judged(tile, reach, first) + @judged(tile, reach, second)
}

fn Layout.judged_alone(self, tile: Tile, indexes: Bounds) -> Batch {
  corners = @copy_at(tile, @cell.shift_to(indexes.low))
  fit = @floor.fit(corners)
  Batch { indexes, fit, area: if fit is :left_out { none } else { @areas.area_of(corners) } }
}

// Cuts across the side that's longer on the floor, unless there's only one copy.
fn halves(cell: Cell, indexes: Bounds) -> (Bounds, Bounds)? {
  require indexes.low.x <= indexes.high.x, indexes.low.y <= indexes.high.y
  claim (result is none) == (indexes.low == indexes.high)
  claim if result is some((first, second)) {
    every index: Point {
      holds(indexes, index) == (holds(first, index) or holds(second, index))
        and not (holds(first, index) and holds(second, index))
    }
  }

  (low, high) = (indexes.low, indexes.high)
  if low == high { return none }
  size = high.minus(low)
  is_wider = F64(size.x) * cell.short.vector().length() > F64(size.y) * cell.long.vector().length()
  if is_wider {
    x = low.x + size.x / 2
    (Bounds { low, high: Point { ..high, x } }, Bounds { low: Point { ..low, x: x + 1 }, high })
  } else {
    y = low.y + size.y / 2
    (Bounds { low, high: Point { ..high, y } }, Bounds { low: Point { ..low, y: y + 1 }, high })
  }
}

// A copy is shifted before it's turned. Turning the repeat vectors would round them, and that error
// would grow with each repeat, and depend on how they're written.
fn Layout.copy_at(self, tile: Tile, shift: Point) -> List<Point> {
  tile.corners.map(corner => @placed(corner.plus(shift)))
}

fn Layout.placed(self, point: Point) -> Point { point.turned(@start.turn).plus(@start.place) }
