// The edges around some part of a tile, with a quick way to find those near a place.
import ./geometry { Bounds, Edge }
import ./index { Index }

// The part is on the inner side of each edge. They come in any order, and each has some length.
pub type Border { pub readonly edges: List<Edge>, index: Index }

pub fn Border.of(edges: [Edge]) -> Border {
  real = edges.filter(edge => edge.from != edge.to)
  Border { index: Index.of(real.map(edge => edge.bounds())), edges: real }
}

// Visits every edge within this distance of the bounds, and some that come close.
pub fn Border.each_near(self, bounds: Bounds, distance: F64, visit: fn(Edge)) {
  @index.each_meeting(bounds.widened(geometry.whole(distance)), i => visit(@edges[i]))
}
