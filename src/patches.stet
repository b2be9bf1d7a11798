// Divides a polygon along some barriers, into the patches that are still joined up. Each barrier is
// given a few nanometers of width, so that it closes against whatever it was rounded away from.
import graph { UnionFind }
import ./coverage { Piece }
import ./geometry { Edge, Point }
import ./slicing { columns_per_unit }

const half_width = 3.0

// The trapezoids go in bands from top to bottom, and from left to right in each. `labels` gives the
// patch of each.
pub type Patches {
  parts: List<Piece>,
  labels: List<Size>,
  double_areas: Map<Size, i128>,
  slack: i128,
}

// The corners run clockwise. The barriers may cross each other, and the outline.
pub fn Patches.of(corners: [Point], barriers: [Edge]) -> Patches {
  holes = barriers.flat_map(barrier => geometry.edges(barrier.thickened(half_width).reversed()))
  parts = slicing.slice_within(geometry.edges(corners) + holes)
  labels = joined(parts).labels(parts.size)
  var double_areas = Map<Size, i128>()
  for i, part in parts {
    double_areas.get_or_insert(labels[i], 0) += double_area_of(part)
  }

  slack = barriers.sum(barrier => i128(geometry.whole(2.0 * (half_width + 1.0) * barrier.length())))
  Patches { parts, labels, double_areas, slack }
}

// The label of the patch that a point is in, unless it's on a barrier or outside.
pub fn Patches.at(self, point: Point) -> Size? {
  (x, y) = (columns_per_unit * point.x, point.y)
  i = @parts.partition_point(part => part.bottom <= y or part.top <= y and part.right.at(y) <= x)
  part = try @parts.get(i)
  if part.top <= y and part.left.at(y) <= x { @labels[i] } else { none }
}

// This gives back all that the barriers' width could have taken, and so a little more.
pub fn Patches.double_area(self, label: Size) -> i128 { @double_areas[label] + @slack }

fn double_area_of(part: Piece) -> i128 {
  widths = [part.top, part.bottom].sum(y => part.right.at(y) - part.left.at(y))
  (widths.floor_div(columns_per_unit) + 1) * (part.bottom - part.top)
}

// Joins each trapezoid to those that it stands on. `upper` trails one band behind `lower`.
fn joined(parts: [Piece]) -> UnionFind {
  var sets = UnionFind(), upper = 0, lower = 0
  while lower < parts.size {
    (above, below) = (parts[upper], parts[lower])
    if above.bottom < below.top {
      upper += 1
    } else if above.bottom > below.top {
      lower += 1
    } else {
      (last, first) = (above.bottom - 1, below.top)
      (upper_end, lower_end) = (above.right.at(last), below.right.at(first))
      if max(above.left.at(last), below.left.at(first)) < min(upper_end, lower_end) {
        _ = sets.union(upper, lower)
      }

      if upper_end < lower_end { upper += 1 } else { lower += 1 }
    }
  }

  sets
}
