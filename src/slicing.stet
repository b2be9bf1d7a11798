// Cuts a polygon into the trapezoids that the coverage search works on.
import ./coverage { Piece, Side }
import ./geometry { Edge, Point }

// A piece has this many columns for each unit of the polygon's x, so that a slope can be a whole
// number and still stay true over any number of rows.
pub const columns_per_unit: i128 = i128(1) << 64

// An edge that isn't level. Crossing it from left to right adds `winding` to the number of times
// that the outline goes clockwise around a spot.
type Border { side: Side, bottom: Int, winding: Int }

// Returns pieces that cover, once, every spot that the outline goes clockwise around. The outline
// may cross itself, as a grown tile's does.
pub fn slice(polygon: [Point]) -> List<Piece> {
  var pieces = List<Piece>()
  each_band(geometry.edges(polygon), (_, band) => pieces.extend(band))
  pieces
}

// The same for the edges of several outlines, where one that runs counterclockwise takes away. This
// visits each band of rows from the top, with its bottom and its pieces from left to right.
pub fn each_band(edges: [Edge], visit: fn(Int, [Piece])) {
  var waiting = edges.filter_map(border_of).sorted_by(border => -border.side.y)
  var active = List<Border>(), band = List<Piece>()
  var top = waiting.last()?.side.y else return
  loop {
    active.retain(border => border.bottom > top)
    while waiting.last()?.side.y == top { active.push(waiting.remove(waiting.size - 1)) }
    active.sort_by(border => (border.side.at(top), border.side.slope))

    bottom = next_change(top, active, waiting) else return
    band.clear()
    add_band(edit band, top, bottom, active)
    visit(bottom, band)
    top = bottom
  }
}

fn border_of(edge: Edge) -> Border? {
  if edge.from.y == edge.to.y { return none }
  is_rising = edge.to.y < edge.from.y
  (upper, lower) = if is_rising { (edge.to, edge.from) } else { (edge.from, edge.to) }
  slope = columns_per_unit * (lower.x - upper.x) / (lower.y - upper.y)
  side = Side { x: columns_per_unit * upper.x, y: upper.y, slope }
  Border { side, bottom: lower.y, winding: if is_rising { 1 } else { -1 } }
}

// The first row below `top` where a border starts, ends or has passed its neighbor.
fn next_change(top: Int, active: [Border], waiting: [Border]) -> Int? {
  next_start = waiting.last()?.side.y
  var row = active.min_by(border => border.bottom)?.bottom else return next_start
  if next_start is some(start) { row = min(row, start) }

  for i in 1..active.size {
    (left, right) = (active[i - 1].side, active[i].side)
    if left.at(row - 1) > right.at(row - 1) {
      row = top + 1 + Int((right.at(top) - left.at(top)) / (left.slope - right.slope))
    }
  }

  row
}

fn add_band(edit pieces: List<Piece>, top: Int, bottom: Int, active: [Border]) {
  var winding = 0, entered = 0
  for i, border in active {
    was_inside = winding > 0
    winding += border.winding
    if not was_inside {
      entered = i
    } else if winding == 0 {
      pieces.push(Piece { top, bottom, left: active[entered].side, right: border.side })
    }
  }
}
