// An area with straight edges, such as a tile, or a room's floor. Edges often lie along each other
// or end on each other, so every question is about the strip just to the inner side of an edge.
// Which edges cross that strip is decided exactly, and only where they do so uses floats.
import ./geometry { Bounds, Edge, Point }
import ./index { Index }

// Each outline around a spot adds 1 to its depth, and each hole takes away as much as all the
// outlines could add. So the depth is positive just in the region. The outlines are the first
// rings. The index is of whole rings, since one that's far from a spot can't change its depth.
pub type Region { rings: List<Ring>, outline_count: Size, index: Index }

// The edges of an outline or of a hole, and how much the depth rises on their inner side.
type Ring { edges: List<Edge>, weight: Size, index: Index }

fn Ring.of(corners: [Point], weight: Size) -> Ring {
  edges = geometry.edges(corners)
  Ring { edges, weight, index: Index.of(edges.map(edge => edge.bounds())) }
}

// A part of an edge, between two shares of its length.
pub data Stretch { edge: Edge, from: F64 = 0.0, to: F64 = 1.0 }

pub data Division { inside: List<Stretch> = [], outside: List<Stretch> = [] }

// A change in depth, at a share of an edge's length.
data Step { at: F64, change: Int }

type Side = inner | outer

// What's inside any outline and outside every hole. They all run clockwise, and may cross each
// other.
pub fn Region.of(outlines: [List<Point>], holes: [List<Point>]) -> Region {
  Region {
    rings: outlines.map(outline => Ring.of(outline, 1))
      + holes.map(hole => Ring.of(hole.reversed(), outlines.size)),
    outline_count: outlines.size,
    index: Index.of((outlines + holes).map(corners => Bounds.around(corners))),
  }
}

// A point on the border may go either way.
pub fn Region.has(self, point: Point) -> Bool {
  probe = Edge { from: point, to: point.plus(Point { x: 1, y: 0 }) }
  @steps_along(probe, 0).sum(step => if step.at <= 0.0 { step.change } else { 0 }) > 0
}

// The parts of the edges that have the region on just their inner side. Where several lie along
// each other, only the first is kept.
pub fn Region.border(self) -> List<Stretch> {
  var border = List<Stretch>()
  for i, ring in @rings {
    // The region can only carry on beyond an outline, and only within another one.
    may_carry_on = i < @outline_count and @outline_count > 1
    for edge in ring.edges {
      stretches = divided(Stretch { edge }, @steps_along(edge, i)).inside
      if may_carry_on {
        beyond = @steps_along(edge, 0, :outer)
        border.append(stretches.flat_map(stretch => divided(stretch, beyond).outside))
      } else {
        border.append(stretches)
      }
    }
  }

  border
}

// Divides an edge by whether the region is on its inner side.
pub fn Region.divide(self, edge: Edge) -> Division {
  divided(Stretch { edge }, @steps_along(edge, 0))
}

// The parts of a stretch that have the region on both sides.
pub fn Region.surrounded(self, stretch: Stretch) -> List<Stretch> {
  divided(stretch, @steps_along(stretch.edge, @rings.size)).inside
}

// Steps that add up to the depth on one side of an edge. Each of the first `rivals` rings also
// takes a hole's worth from it, wherever it runs along the edge in the same direction.
fn Region.steps_along(self, edge: Edge, rivals: Size, side: Side = :inner) -> List<Step> {
  var steps = List<Step>()
  @index.each_meeting(edge.bounds(), i => {
    @rings[i].add_steps(edit steps, edge, side, if i < rivals { @outline_count } else { 0 })
  })

  steps
}

// The steps are along the endless line through the edge.
fn Ring.add_steps(self, edit steps: List<Step>, edge: Edge, side: Side, rivalry: Size) {
  // A corner that's on the line is on the inner side of the outer strip.
  least_inner = if side is :inner { 1 } else { 0 }
  @index.each_where(
    bounds => edge.line_meets_bounds(bounds),
    i => {
      other = @edges[i]
      (from_side, to_side) = (edge.side_of(other.from), edge.side_of(other.to))
      if (from_side >= least_inner) != (to_side >= least_inner) {
        at = F64(other.side_of(edge.from)) / F64(to_side - from_side)
        steps.push(Step { at, change: if from_side > to_side { @weight } else { -@weight } })
      } else if rivalry > 0 and from_side == 0 and to_side == 0 {
        (from, to) = (share_at(edge, other.from), share_at(edge, other.to))
        if from < to {
          steps.extend([Step { at: from, change: -rivalry }, Step { at: to, change: rivalry }])
        }
      }
    },
  )
}

fn share_at(edge: Edge, point: Point) -> F64 {
  direction = edge.direction()
  F64(direction.dot(point.minus(edge.from))) / F64(direction.dot(direction))
}

fn divided(stretch: Stretch, steps: [Step]) -> Division {
  var division = Division {}, from = stretch.from
  var depth = steps.sum(step => if step.at <= stretch.from { step.change } else { 0 })
  within = steps.filter(step => stretch.from < step.at < stretch.to)
  for step in within.sorted_by(step => (step.at, step.change)) {
    if (depth > 0) != (depth + step.change > 0) and step.at > from {
      division.add(depth, Stretch { ..stretch, from, to: step.at })
      from = step.at
    }

    depth += step.change
  }

  division.add(depth, Stretch { ..stretch, from })
  division
}

fn Division.add(edit self, depth: Int, stretch: Stretch) {
  if depth > 0 { @inside.push(stretch) } else { @outside.push(stretch) }
}

// The stretch, with its ends at the nearest whole nanometers.
pub fn Stretch.rounded(self) -> Edge {
  along = @edge.direction().vector()
  Edge {
    from: @edge.from.plus(Point.nearest_to(along.scale(@from))),
    to: @edge.from.plus(Point.nearest_to(along.scale(@to))),
  }
}
