// Finds the copies of tiles that are near a spot, or near each of many small regions.
import ./cell { Cell }
import ./geometry { Bounds, Edge, Point }
import ./index { Index }
import ./pattern { Pattern, Tile }

// A tile of the motif, by its index, and the shift that makes this copy of it.
pub data Placed { tile: Size, shift: Point }

pub fn Placed.corners(self, pattern: Pattern) -> List<Point> {
  geometry.shifted(pattern.tiles[@tile].corners, @shift)
}

// All the tiles in the cells around a spot.
pub fn nearest_first(pattern: Pattern, cell: Cell, spot: Point) -> List<Placed> {
  var nearby = List<(F64, Placed)>()
  for index, tile in pattern.tiles {
    each_shift_near(cell, spot, tile.corners, shift => {
      distance = geometry.signed_distance(tile.corners, spot.minus(shift).vector())
      nearby.push((distance, Placed { tile: index, shift }))
    })
  }

  nearby.sorted_by(entry => entry.0).map(entry => entry.1)
}

// Visits the shift of each copy of an outline that reaches the cells around a spot.
pub fn each_shift_near(cell: Cell, spot: Point, outline: [Point], visit: fn(Point)) {
  diagonal = cell.short.plus(cell.long)
  cell.each_shift_onto([spot.minus(diagonal), spot.plus(diagonal)], outline, visit)
}

// Visits each region's index with every edge that touches it, of any copy of a tile, and with some
// that come close. It doesn't try every tile on every region.
pub fn each_edge_near(cell: Cell, tiles: [Tile], regions: [Bounds], visit: fn(Size, Edge)) {
  if regions.is_empty() { return }

  // Subtracting its home brings each region to the first cell.
  homes = regions.map(region => cell.home_of(region.low))
  gathered = List.filled_by(regions.size, i => regions[i].shifted(homes[i].times(-1)))

  nearby = Index.of(gathered)
  reach = cell.stand_in_for(gathered.flat_map(region => region.corners()))
  for tile in tiles {
    (bounds, edges) = (Bounds.around(tile.corners), geometry.edges(tile.corners))
    cell.each_shift_onto(reach, tile.corners, shift => {
      nearby.each_meeting(bounds.shifted(shift), i => {
        for edge in edges {
          moved = edge.shifted(shift.plus(homes[i]))
          if moved.bounds().meets(regions[i]) { visit(i, moved) }
        }
      })
    })
  }
}
