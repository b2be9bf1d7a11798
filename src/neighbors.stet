// Finds the tiles near many small regions of the floor, without trying every tile on every region.
import ./cell { Cell }
import ./geometry { Bounds, Edge, Point }
import ./pattern { Tile }

// A region by its index, and its bounds after `home` was subtracted to bring it to the first cell.
type Region { index: Size, home: Point, bounds: Bounds }

type Tree = leaf(Region) | branch(Bounds, List<Tree>)

// Visits each region's index with every edge that touches it, of any copy of a tile, and with some
// that come close.
pub fn each_edge_near(cell: Cell, tiles: [Tile], regions: [Bounds], visit: fn(Size, Edge)) {
  if regions.is_empty() { return }
  var gathered = List.filled_by(regions.size, index => {
    home = cell.home_of(regions[index].low)
    Region { index, home, bounds: regions[index].shifted(home.times(-1)) }
  })

  tree = Tree.of(edit gathered)
  reach = cell.stand_in_for(gathered.flat_map(region => region.bounds.corners()))
  for tile in tiles {
    (bounds, edges) = (Bounds.around(tile.corners), geometry.edges(tile.corners))
    cell.each_shift_onto(reach, tile.corners, shift => {
      tree.each_meeting(bounds.shifted(shift), region => {
        for edge in edges {
          moved = edge.shifted(shift.plus(region.home))
          if moved.bounds().meets(regions[region.index]) { visit(region.index, moved) }
        }
      })
    })
  }
}

// Halves the regions again and again, each time across the longer side of their bounds.
fn Tree.of(edit regions: [Region]) -> Tree {
  if regions is [only] { return :leaf(only) }
  bounds = Bounds.around(regions.flat_map(region => [region.bounds.low, region.bounds.high]))
  size = bounds.high.minus(bounds.low)
  regions.sort_by_int(region => if size.x > size.y {
    region.bounds.low.x
  } else {
    region.bounds.low.y
  })

  half = regions.size / 2
  :branch(bounds, [Tree.of(edit regions[..half]), Tree.of(edit regions[half..])])
}

fn Tree.each_meeting(self, target: Bounds, visit: fn(Region)) {
  match self {
    :leaf(region) => if region.bounds.meets(target) { visit(region) }
    :branch(bounds, halves) => if bounds.meets(target) {
      for half in halves { half.each_meeting(target, visit) }
    }
  }
}
