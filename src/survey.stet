// Measures the flaw at a spot that the search has found, and finds the tiles at fault. Nothing here
// decides whether a pattern passes.
import ./cell { Cell }
import ./circles
import ./geometry { Point }
import ./joints { Stops }
import ./lengths
import ./neighbors { Placed, nearest_first }
import ./opening { Opening }
import ./pattern { Pattern }

// A tile is beside a gap if its joint comes within this many of the gap's widths of the place
// named.
const widths_beside = 2.0

// Where a flaw is, and the tiles at fault. A tile may be listed more than once.
pub data Site { place: Point, tiles: List<Placed> }

// Its two tiles have no distance apart if they touch or lie on each other.
pub data Overlap { site: Site, apart: F64? }

// The width is that of the circle of bare floor at its place.
pub data Gap { site: Site, width: F64 }

pub fn overlap(pattern: Pattern, cell: Cell, spot: Point) -> Overlap {
  [first, second, ..] = nearest_first(pattern, cell, spot) else panic("two tiles reach the spot")
  Overlap {
    site: Site { place: spot, tiles: [first, second] },
    apart: geometry.separation(first.corners(pattern), second.corners(pattern)),
  }
}

pub fn gap(pattern: Pattern, cell: Cell, stops: [Stops], spot: Point) -> Gap {
  circle = circles.wide_circle(pattern, cell, stops, spot)
  (opening, width) = (circle.opening, circle.width)
  tiles = [opening.closest_tile()] + opening.tiles_in_sight_within(widths_beside * width)
  Gap { site: Site { place: Point.nearest_to(opening.middle), tiles }, width }
}

pub fn hole(pattern: Pattern, cell: Cell, spot: Point) -> Site {
  // Growing the tiles until the joints close leaves only the pool open.
  closing = pattern.joint + 2 * lengths.tolerance
  outlines = pattern.tiles.map(tile => joints.clearance(tile.corners, closing))
  opening = Opening.near(cell, outlines, spot)
  tiles = [nearest_first(pattern, cell, spot)[0]] + opening.tiles_in_sight()
  Site { place: Point.nearest_to(opening.middle), tiles }
}
