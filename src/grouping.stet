// Groups some points in a polygon by whether there's a way between them that crosses no barrier.
// Each barrier is given a few nanometers of width, so that it closes against whatever it was
// rounded away from.
import graph { UnionFind }
import ./coverage { Trapezoid }
import ./geometry { Edge, Point }
import ./slicing { columns_per_unit }

const half_width = 3.0

// Points that can reach each other, by their positions, and twice the area that they can reach.
// That has all that the barriers' width could have taken given back, and so a little more.
pub data Group { double_area: i128, points: List<Size> = [] }

// A point that's on a barrier or outside the polygon is in no group. The corners run clockwise, and
// the barriers may cross each other and the outline.
pub fn groups_of(points: [Point], corners: [Point], barriers: [Edge]) -> List<Group> {
  holes = barriers.flat_map(barrier => geometry.edges(barrier.thickened(half_width).reversed()))
  var waiting = List.filled_by(points.size, i => i).sorted_by(i => -points[i].y)
  var sweep = Sweep {}, found = List<(Size, Size)>()
  slicing.each_band(geometry.edges(corners) + holes, (bottom, band) => {
    sweep.advance(band)
    while waiting.last() is some(i) and points[i].y < bottom {
      if sweep.label_at(points[i]) is some(label) { found.push((i, label)) }
      waiting.truncate(waiting.size - 1)
    }
  })

  slack = geometry.whole(2.0 * (half_width + 1.0) * barriers.sum(barrier => barrier.length()))
  var groups = Map<Size, Group>()
  for (i, label) in found {
    groups.get_or_insert(sweep.joined.find(label), Group { double_area: slack }).points.push(i)
  }

  for label, double_area in sweep.double_areas {
    if edit groups.get(sweep.joined.find(label)) is some(group) { group.double_area += double_area }
  }

  groups.values()
}

// A trapezoid takes the label of one that it stands on, or else a new one.
data Part { trapezoid: Trapezoid, label: Size }

// Only the latest band is kept. Labels are joined once a way between them turns up.
type Sweep { band: List<Part> = [], double_areas: List<i128> = [], joined: UnionFind = UnionFind() }

fn Sweep.advance(edit self, trapezoids: [Trapezoid]) {
  var band = List<Part>(), first = 0
  for trapezoid in trapezoids {
    (row, left, right) =
      (trapezoid.top - 1, trapezoid.left.at(trapezoid.top), trapezoid.right.at(trapezoid.top))
    while first < @band.size and @band[first].trapezoid.right.at(row) <= left { first += 1 }

    var label = @double_areas.size
    for above in @band[first..] {
      if above.trapezoid.left.at(row) >= right { break }
      if label == @double_areas.size { label = above.label }
      _ = @joined.union(label, above.label)
    }

    if label == @double_areas.size { @double_areas.push(0) }
    @double_areas[label] += double_area_of(trapezoid)
    band.push(Part { trapezoid, label })
  }

  @band = band
}

fn Sweep.label_at(self, point: Point) -> Size? {
  (x, y) = (columns_per_unit * point.x, point.y)
  part = try @band.get(@band.partition_point(part => part.trapezoid.right.at(y) <= x))
  if part.trapezoid.top <= y and part.trapezoid.left.at(y) <= x { part.label } else { none }
}

fn double_area_of(trapezoid: Trapezoid) -> i128 {
  widths = [trapezoid.top, trapezoid.bottom].sum(y => trapezoid.right.at(y) - trapezoid.left.at(y))
  (widths.floor_div(columns_per_unit) + 1) * (trapezoid.bottom - trapezoid.top)
}
