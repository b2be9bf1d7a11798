// Lays a tile over a floor, and gathers the edges around what it keeps and what it loses. All of
// this is exact, so hairlines still count.
import ./geometry { Edge, Point }
import ./region { Region, Stretch }

// The cuts are the parts of the floor's border that run through the tile. The tile's own sides are
// divided into those that are on the floor and those that are off it.
pub type Overlay {
  pub readonly corners: [Point],
  pub readonly cuts: List<Edge>,
  sides_on: List<Edge>,
  sides_off: List<Edge>,
  tile: Region,
  floor: read Region,
}

// The corners run clockwise. `nearby` has all of the floor's border that might reach the tile.
pub fn Overlay.of(corners: [Point], floor: Region, nearby: [Stretch]) -> Overlay {
  from corners, floor

  tile = Region.of([corners], [])
  var cuts = List<Edge>(), sides_on = List<Edge>(), sides_off = List<Edge>()
  for stretch in nearby { add_rounded(edit cuts, tile.surrounded(stretch)) }
  for edge in geometry.edges(corners) {
    side = floor.divide(edge)
    add_rounded(edit sides_on, side.inside)
    add_rounded(edit sides_off, side.outside)
  }

  Overlay { corners, cuts, sides_on, sides_off, tile, floor }
}

pub fn Overlay.keeps(self, point: Point) -> Bool { @tile.has(point) and @floor.has(point) }
pub fn Overlay.loses(self, point: Point) -> Bool { @tile.has(point) and not @floor.has(point) }

pub fn Overlay.keeps_nothing(self) -> Bool { @sides_on.is_empty() and @cuts.is_empty() }
pub fn Overlay.loses_nothing(self) -> Bool { @sides_off.is_empty() and @cuts.is_empty() }

// Each of these has what it goes around on its inner side.
pub fn Overlay.kept_edges(self) -> List<Edge> { @sides_on + @cuts }
pub fn Overlay.lost_edges(self) -> List<Edge> { @sides_off + @offcut_cuts() }

// The cuts, as edges of what's lost.
pub fn Overlay.offcut_cuts(self) -> List<Edge> { @cuts.map(cut => cut.reversed()) }

pub fn Overlay.kept_double_area(self) -> i128 {
  @kept_edges().sum(edge => edge.from.minus(@corners[0]).cross(edge.to.minus(@corners[0])))
}

pub fn Overlay.is_outline_mostly_kept(self) -> Bool { length_of(@sides_on) > length_of(@sides_off) }

fn add_rounded(edit edges: List<Edge>, stretches: [Stretch]) {
  for stretch in stretches { edges.push(stretch.rounded()) }
}

fn length_of(edges: [Edge]) -> F64 { edges.sum(edge => edge.length()) }
