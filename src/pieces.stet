// Finds and measures the pieces that are left of a cut tile.
import ./border { Border }
import ./cracks
import ./geometry { Bounds, Point }
import ./grouping
import ./hairlines { Run }
import ./necks
import ./overlay { Overlay }

pub type Percent = Int where 0 <= it <= 100

// A part of a cut tile that's joined up on the floor. Its percentage is of the whole tile.
pub data Piece { percent: Percent, bounds: Bounds }

// What's known of a tile once it's judged to be cut: the runs beside the real parts that it keeps,
// and the border of all that it loses.
pub data CutParts { kept: List<Run>, offcut: Border }

pub fn of(overlay: Overlay, parts: CutParts) -> List<Piece> {
  if may_be_split(overlay) {
    found = divided(overlay, parts)
    if found.size > 1 { return found }
  }

  // A lone piece has all the area that's left, even in hairlines.
  [Piece.measured(overlay.corners, overlay.kept_double_area(), parts.kept)]
}

// Most tiles are convex and have one straight cut, which can't split them. This only saves time.
fn may_be_split(overlay: Overlay) -> Bool {
  overlay.cuts.size > 1 or not geometry.is_convex(overlay.corners)
}

// Divides a tile along its real cuts, and across its necks. Each group of the kept runs that's
// still joined up is a piece.
fn divided(overlay: Overlay, parts: CutParts) -> List<Piece> {
  cuts = cracks.removed_from(overlay.offcut_cuts(), parts.offcut, point => overlay.loses(point))
  seals = necks.seals_between(cuts + geometry.edges(overlay.corners))
  groups = grouping.groups_of(parts.kept.map(run => run.center), overlay.corners, cuts + seals)
  groups.map(group => {
    Piece.measured(overlay.corners, group.double_area, group.points.map(i => parts.kept[i]))
  })
}

fn Piece.measured(corners: [Point], double_area: i128, runs: [Run]) -> Piece {
  Piece { percent: percent_of(corners, double_area), bounds: hairlines.bounds_of(runs) }
}

// How much of a tile an area is.
fn percent_of(corners: [Point], double_area: i128) -> Percent {
  // Rounding the corners mustn't turn a half down, so this adds a nanometer all around the tile.
  // That can be more than was cut off.
  slack = 2 * geometry.whole(geometry.edges(corners).sum(edge => edge.length()))
  all = geometry.double_area(corners)
  nearest_percent((double_area + slack).clamp(0, all), all)
}

fn nearest_percent(part: i128, all: i128) -> Percent {
  require 0 <= part <= all, all > 0

  // It's within a half, and a half goes up.
  claim (2 * result - 1) * all <= 200 * part < (2 * result + 1) * all

  Int((200 * part + all) / (2 * all))
}
