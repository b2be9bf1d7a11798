// Finds a circle of bare floor that's over half as wide as any. The search for a flaw stops at the
// first bare spot, which may be in the thin end of a gap, so this searches again for a wider one.
import ./cell { Cell }
import ./geometry { Point }
import ./joints { Stops }
import ./lengths
import ./opening { Opening }
import ./pattern { Pattern }

// Each search for a wider circle asks for this many times the last width. One that finds nothing
// may have missed a circle 1.41 times wider still, and together those have to be under 2.
const widening = 1.3

// A circle of bare floor, around the middle of its opening.
pub type Circle { pub readonly opening: Opening, pub readonly width: F64 }

// The spot is one that's bare.
pub fn wide_circle(pattern: Pattern, cell: Cell, stops: [Stops], spot: Point) -> Circle {
  outlines = tolerant_outlines(pattern, stops)
  var best = circle_near(cell, outlines, spot), wanted = 0.0
  lane = cell.widest_lane(outlines)
  loop {
    wanted = widening * max(wanted, best.width)
    radius = (wanted - F64(lengths.tolerance)) / 2.0
    found = if lane.width >= 2.0 * radius {
      lane.middle
    } else {
      // No circle is wider than a lane's diagonal over one repeat. Stopping here also keeps the
      // fences from reaching across a vast number of cells.
      if lane.width.hypot(cell.short.vector().length()) < 2.0 * radius * 2.0.sqrt() { return best }
      cell.find(:gap, copy outlines + fences(outlines, radius)) else return best
    }

    best = circle_near(cell, outlines, found)
  }
}

// These allow the tolerance, as the outlines that were searched do, so no hairline leads out of
// the gap. The 6 nm less keeps rounding from putting the spot behind one of them.
fn tolerant_outlines(pattern: Pattern, stops: [Stops]) -> List<List<Point>> {
  List.filled_by(stops.size, i => {
    joints.grouted_to_measure(pattern.tiles[i].corners, pattern.joint - 6, stops[i])
  })
}

// The tolerant outlines each take half the tolerance from the bare floor, so this gives it back.
fn circle_near(cell: Cell, outlines: [List<Point>], spot: Point) -> Circle {
  opening = Opening.near(cell, outlines, spot)
  Circle { width: 2.0 * opening.radius() + F64(lengths.tolerance), opening }
}

// A rectangle around each edge. A spot outside them all has `radius` clear around it, and one that
// has 1.41 times that is outside them all.
fn fences(outlines: [List<Point>], radius: F64) -> List<List<Point>> {
  outlines.flat_map(outline => geometry.edges(outline).map(edge => edge.thickened(radius)))
}
