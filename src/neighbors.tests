import colors
import ./helpers { point }

type Small = Int where -12 <= it <= 12
type Few<T> = List<T> where it.size <= 6

fn touches(edge: Edge, region: Bounds) -> Bool {
  Bounds.around([edge.from]).meets(region)
    or geometry.edges(region.corners()).any(side => side.meets(edge))
}

test "every edge that touches a region is found, and none that's far off" (
  triangles: Few<[(Small, Small); 3]>,
  diagonals: Few<[(Small, Small); 2]>,
  stagger: Small,
) {
  (first, second) = (point(11, 1), point(stagger, 12))
  cell = Cell.spanned_by(first, second) else panic("they aren't parallel")
  tiles = triangles.map(corners => {
    Tile {
      line: 1,
      shape: "t",
      corners: corners.map(((x, y)) => point(x, y)),
      color: colors.rgb(0, 0, 0),
    }
  })

  regions = diagonals.map(ends => Bounds.around(ends.map(((x, y)) => point(x, y))))
  var found = Set<(Size, Edge)>()
  each_edge_near(cell, tiles, regions, (index, edge) => { _ = found.add((index, edge)) })

  var close = Set<(Size, Edge)>()
  for across in -7..=7 {
    for down in -3..=3 {
      shift = first.times(across).plus(second.times(down))
      for edge in tiles.flat_map(tile => geometry.edges(geometry.shifted(tile.corners, shift))) {
        for index, region in regions {
          if not edge.bounds().meets(region) { continue }
          close.add((index, edge))
          if touches(edge, region) { expect found.has((index, edge)) }
        }
      }
    }
  }

  expect close.has_all(found)
}
