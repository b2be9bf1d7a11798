// Cuts a polygon into the trapezoids that the coverage search works on.
import ./coverage { Side, Trapezoid }
import ./geometry { Edge, Point }

// A trapezoid has this many columns for each unit of the polygon's x, so that a slope can be a
// whole number and still stay true over any number of rows.
pub const columns_per_unit: i128 = i128(1) << 64

// An edge that isn't level. Crossing it from left to right adds `winding` to the number of times
// that the outline goes clockwise around a spot.
type ScanEdge { side: Side, bottom: Int, winding: Int }

// Returns trapezoids that cover, once, every spot that the outline goes clockwise around. The
// outline may cross itself, as a grown tile's does.
pub fn slice(polygon: [Point]) -> List<Trapezoid> {
  var trapezoids = List<Trapezoid>()
  each_band(geometry.edges(polygon), (_, band) => trapezoids.extend(band))
  trapezoids
}

// The same for the edges of several outlines, where one that runs counterclockwise takes away. This
// visits each band of rows from the top, with its bottom and its trapezoids from left to right.
pub fn each_band(edges: [Edge], visit: fn(Int, [Trapezoid])) {
  var waiting = edges.filter_map(scan_edge_of).sorted_by(edge => -edge.side.y)
  var active = List<ScanEdge>(), band = List<Trapezoid>()
  var top = waiting.last()?.side.y else return
  loop {
    active.retain(edge => edge.bottom > top)
    while waiting.last()?.side.y == top { active.push(waiting.remove(waiting.size - 1)) }
    active.sort_by(edge => (edge.side.at(top), edge.side.slope))

    bottom = next_change(top, active, waiting) else return
    band.clear()
    add_band(edit band, top, bottom, active)
    visit(bottom, band)
    top = bottom
  }
}

fn scan_edge_of(edge: Edge) -> ScanEdge? {
  if edge.from.y == edge.to.y { return none }
  is_rising = edge.to.y < edge.from.y
  (upper, lower) = if is_rising { (edge.to, edge.from) } else { (edge.from, edge.to) }
  slope = columns_per_unit * (lower.x - upper.x) / (lower.y - upper.y)
  side = Side { x: columns_per_unit * upper.x, y: upper.y, slope }
  ScanEdge { side, bottom: lower.y, winding: if is_rising { 1 } else { -1 } }
}

// The first row below `top` where an edge starts, ends or has passed its neighbor.
fn next_change(top: Int, active: [ScanEdge], waiting: [ScanEdge]) -> Int? {
  next_start = waiting.last()?.side.y
  var row = active.min_by(edge => edge.bottom)?.bottom else return next_start
  if next_start is some(start) { row = min(row, start) }

  for i in 1..active.size {
    (left, right) = (active[i - 1].side, active[i].side)
    if left.at(row - 1) > right.at(row - 1) {
      row = top + 1 + Int((right.at(top) - left.at(top)) / (left.slope - right.slope))
    }
  }

  row
}

fn add_band(edit trapezoids: List<Trapezoid>, top: Int, bottom: Int, active: [ScanEdge]) {
  var winding = 0, entered = 0
  for i, edge in active {
    was_inside = winding > 0
    winding += edge.winding
    if not was_inside {
      entered = i
    } else if winding == 0 {
      trapezoids.push(Trapezoid { top, bottom, left: active[entered].side, right: edge.side })
    }
  }
}
