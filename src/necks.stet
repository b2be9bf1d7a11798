// A neck is where what's left of a tile narrows to a hairline. It doesn't join two pieces.
import ./border { Border }
import ./geometry { Bounds, Edge, Point }
import ./hairlines { widest_hairline }

// This has to span the mouth of the widest hairline, once its ends have been rounded again.
const longest_seal = widest_hairline + 3.0

// Short edges that close each opening that's no wider than a hairline. The narrowest place between
// two edges is at an end of one.
pub fn seals_between(edges: [Edge]) -> List<Edge> {
  border = Border.of(edges)
  var seals = List<Edge>()
  for end in Set.of(edges.flat_map(edge => [edge.from, edge.to])) {
    border.each_near(Bounds { low: end, high: end }, longest_seal, other => {
      seal = Edge { from: end, to: Point.nearest_to(other.nearest_point(end.vector())) }
      if seal.to != end and seal.length() <= longest_seal { seals.push(seal) }
    })
  }

  seals
}
