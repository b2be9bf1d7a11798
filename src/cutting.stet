// Judges how much of a tile is on a room's floor.
import ./border { Border }
import ./cracks
import ./geometry { Bounds, Edge, Point }
import ./grouping
import ./hairlines { Run }
import ./index { Index }
import ./necks
import ./region { Region, Stretch }
import ./room { Room }

pub type Percent = Int where 0 <= it <= 100

// A piece that's left of a cut tile. Its percentage is of the whole tile.
pub data Piece { percent: Percent, bounds: Bounds }

pub type Fit = left_out | whole | cut(List<Piece>)

// A room's floor. The index is of its border.
pub type Floor { region: Region, border: List<Stretch>, index: Index }

pub fn Floor.of(room: Room) -> Floor {
  region = Region.of(room.areas, room.fixtures)
  border = region.border()
  Floor {
    region,
    border,
    index: Index.of(border.map(stretch => stretch.rounded().bounds().widened(1))),
  }
}

// The fit of any tile within the bounds, unless the floor's border runs through them.
pub fn Floor.common_fit(self, bounds: Bounds) -> Fit? {
  claim result is not some(:cut(_))

  if @index.any_meeting(bounds, i => @border[i].edge.line_meets_bounds(bounds)) { return none }
  if @region.has(bounds.low) { :whole } else { :left_out }
}

fn Floor.border_within(self, bounds: Bounds) -> List<Stretch> {
  var found = List<Stretch>()
  @index.each_meeting(bounds, i => {
    if @border[i].edge.line_meets_bounds(bounds) { found.push(@border[i]) }
  })

  found
}

// The parts of the floor's border that run through a tile.
fn Floor.cuts_through(self, tile: Region, bounds: Bounds) -> List<Edge> {
  rounded(@border_within(bounds).flat_map(stretch => tile.surrounded(stretch)))
}

// Whether even a hairline of a tile is on the floor.
pub fn Floor.has_any_of(self, corners: [Point]) -> Bool {
  geometry.edges(corners).any(edge => not @region.divide(edge).inside.is_empty())
    or not @cuts_through(Region.of([corners], []), Bounds.around(corners)).is_empty()
}

// The corners run clockwise.
pub fn Floor.fit(self, corners: [Point]) -> Fit {
  tile = Region.of([corners], [])
  cuts = @cuts_through(tile, Bounds.around(corners))
  sides = geometry.edges(corners).map(edge => @region.divide(edge))
  sides_on = sides.flat_map(side => rounded(side.inside))
  sides_off = sides.flat_map(side => rounded(side.outside))

  cuts_off = cuts.map(cut => cut.reversed())
  (kept, lost) = (sides_on + cuts, sides_off + cuts_off)
  if lost.is_empty() { return :whole }
  if kept.is_empty() { return :left_out }

  runs = hairlines.runs(Border.of(kept), point => tile.has(point) and @region.has(point))
  offcut = Border.of(lost)
  if not hairlines.has_real_part(offcut, point => @loses(tile, point)) {
    is_on = not runs.is_empty() or length_of(sides_on) > length_of(sides_off)
    return if is_on { :whole } else { :left_out }
  }

  if runs.is_empty() { return :left_out }

  // Most tiles are convex and have one straight cut, which can't split them.
  if cuts.size > 1 or not geometry.is_convex(corners) {
    real_cuts = cracks.removed_from(cuts_off, offcut, point => @loses(tile, point))
    pieces = pieces_between(real_cuts, corners, runs)
    if pieces.size > 1 { return :cut(pieces) }
  }

  // A lone piece has all the area that's left, even in hairlines.
  double_area = kept.sum(edge => edge.from.minus(corners[0]).cross(edge.to.minus(corners[0])))
  :cut([Piece { percent: percent_of(corners, double_area), bounds: hairlines.bounds_of(runs) }])
}

fn Floor.loses(self, tile: Region, point: Point) -> Bool {
  tile.has(point) and not @region.has(point)
}

// Divides a tile along its cuts, and wherever it's down to a hairline. The runs are beside the real
// parts that are on the floor, so each group of them that's still joined up is a piece.
fn pieces_between(cuts: [Edge], corners: [Point], runs: [Run]) -> List<Piece> {
  seals = necks.seals_between(cuts + geometry.edges(corners))
  grouping.groups_of(runs.map(run => run.center), corners, cuts + seals).map(group => Piece {
    percent: percent_of(corners, group.double_area),
    bounds: hairlines.bounds_of(group.points.map(i => runs[i])),
  })
}

fn rounded(stretches: [Stretch]) -> List<Edge> { stretches.map(stretch => stretch.rounded()) }

fn length_of(edges: [Edge]) -> F64 { edges.sum(edge => edge.length()) }

// How much of a tile an area is.
fn percent_of(corners: [Point], double_area: i128) -> Percent {
  // Rounding the corners mustn't turn a half down, so this adds a nanometer all around the tile.
  // That can be more than was cut off.
  slack = 2 * geometry.whole(length_of(geometry.edges(corners)))
  all = geometry.double_area(corners)
  nearest_percent((double_area + slack).clamp(0, all), all)
}

fn nearest_percent(part: i128, all: i128) -> Percent {
  require 0 <= part <= all, all > 0

  // It's within a half, and a half goes up.
  claim (2 * result - 1) * all <= 200 * part < (2 * result + 1) * all

  Int((200 * part + all) / (2 * all))
}
