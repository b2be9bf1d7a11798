// A crack is a cut that's only a hairline wide. It doesn't split a piece.
import ./border { Border }
import ./geometry { Edge, Point }
import ./hairlines { rounding, widest_hairline }
import ./track { Span, Track, uncovered }

// The cuts, but for the stretches where two of them face each other across a crack. They're edges
// of the offcut's border. A real part of the offcut keeps its edges right to its tip.
pub fn removed_from(cuts: [Edge], offcut: Border, is_inside: fn(Point) -> Bool) -> List<Edge> {
  sides = Border.of(cuts)
  sides.edges.flat_map(edge => {
    track = Track.along(edge)
    var faced = List<Span<F64>>()
    sides.each_near(edge.bounds(), widest_hairline, other => {
      if facing(track, other) is some(span) { faced.push(span) }
    })

    if faced.is_empty() { return [edge] }
    open = uncovered(Span { first: 0.0, last: track.length }, faced, x => x).map(span => {
      Edge { from: track.point_at(span.first, 0.0), to: track.point_at(span.last, 0.0) }
    })

    open + hairlines.runs_along(offcut, edge, is_inside).map(run => run.stretch)
  })
}

// The span of the track that has this edge just a hairline away, running the other way.
fn facing(track: Track, edge: Edge) -> Span<F64>? {
  (left, right) = (track.measure(edge.to), track.measure(edge.from))
  if left.x >= right.x { return none }
  if max(left.y, right.y) < -rounding or min(left.y, right.y) > widest_hairline { return none }
  [first, last] = [left, right].map(end => {
    excess = end.y - end.y.clamp(-rounding, widest_hairline)
    if excess == 0.0 { end.x } else { end.x - excess * (right.x - left.x) / (right.y - left.y) }
  }) else panic("an edge has two ends")

  Span { first, last }
}
