// Finds the tiles near many small regions of the floor, without trying every tile on every region.
import ./cell { Cell }
import ./geometry { Bounds, Edge }
import ./index { Index }
import ./pattern { Tile }

// Visits each region's index with every edge that touches it, of any copy of a tile, and with some
// that come close.
pub fn each_edge_near(cell: Cell, tiles: [Tile], regions: [Bounds], visit: fn(Size, Edge)) {
  if regions.is_empty() { return }

  // Subtracting its home brings each region to the first cell.
  homes = regions.map(region => cell.home_of(region.low))
  gathered = List.filled_by(regions.size, i => regions[i].shifted(homes[i].times(-1)))

  nearby = Index.of(gathered)
  reach = cell.stand_in_for(gathered.flat_map(region => region.corners()))
  for tile in tiles {
    (bounds, edges) = (Bounds.around(tile.corners), geometry.edges(tile.corners))
    cell.each_shift_onto(reach, tile.corners, shift => {
      nearby.each_meeting(bounds.shifted(shift), i => {
        for edge in edges {
          moved = edge.shifted(shift.plus(homes[i]))
          if moved.bounds().meets(regions[i]) { visit(i, moved) }
        }
      })
    })
  }
}
