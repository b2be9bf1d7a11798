// An area with straight edges, such as a tile, or a room's floor. Edges often lie along each other
// or end on each other, so every question is about the strip just to the inner side of an edge.
// Which edges cross that strip is decided exactly, and only where they do so uses floats.
import ./geometry { Bounds, Edge, Point }
import ./index { Index }

// Each outline around a spot adds 1 to its depth, and each hole takes away as much as all the
// outlines could add. So the depth is positive just in the region. The outlines are the first
// rings. The index is of whole rings, since one that's far from a spot can't change its depth.
pub type Region { rings: List<Ring>, outline_count: Size, index: Index }

// The edges of an outline or of a hole, and how much the depth rises on their inner side.
type Ring { edges: List<Edge>, weight: Size, index: Index }

fn Ring.of(corners: [Point], weight: Size) -> Ring {
  edges = geometry.edges(corners)
  Ring { edges, weight, index: Index.of(edges.map(edge => edge.bounds())) }
}

// A part of an edge, between two shares of its length.
pub data Stretch { edge: Edge, from: F64 = 0.0, to: F64 = 1.0 }

pub data Division { inside: List<Stretch> = [], outside: List<Stretch> = [] }

// A change in depth, at a share of an edge's length.
data Step { at: F64, change: Int }

// The strip that runs just to one side of an edge.
type Strip = inner | outer

// How a ring's edge meets the endless line through another edge.
type Contact =
  | crossing(Step)  // It crosses the strip beside that line.
  | in_line(Edge)   // It lies along the line.

// What's inside any outline and outside every hole. They all run clockwise, and may cross each
// other.
pub fn Region.of(outlines: [List<Point>], holes: [List<Point>]) -> Region {
  Region {
    rings: outlines.map(outline => Ring.of(outline, 1))
      + holes.map(hole => Ring.of(hole.reversed(), outlines.size)),
    outline_count: outlines.size,
    index: Index.of((outlines + holes).map(corners => Bounds.around(corners))),
  }
}

// A point on the border may go either way.
pub fn Region.has(self, point: Point) -> Bool {
  probe = Edge { from: point, to: point.plus(Point { x: 1, y: 0 }) }
  @depth_beside(probe, :inner).sum(step => if step.at <= 0.0 { step.change } else { 0 }) > 0
}

// The parts of the edges that have the region on just their inner side. Where several lie along
// each other, only the first is kept.
pub fn Region.border(self) -> List<Stretch> {
  var border = List<Stretch>()
  for i, ring in @rings {
    // The region can only carry on beyond an outline, and only within another one.
    may_carry_on = i < @outline_count and @outline_count > 1
    for edge in ring.edges {
      depth = @inner_depth_unless_retraced(edge, other_ring => other_ring < i)
      stretches = divided(Stretch { edge }, depth).inside
      if may_carry_on {
        beyond = @depth_beside(edge, :outer)
        border.append(stretches.flat_map(stretch => divided(stretch, beyond).outside))
      } else {
        border.append(stretches)
      }
    }
  }

  border
}

// Divides an edge by whether the region is on its inner side.
pub fn Region.divide(self, edge: Edge) -> Division {
  divided(Stretch { edge }, @depth_beside(edge, :inner))
}

// The parts of a stretch that have the region on both sides, if it's a single outline such as a
// tile. Where the region is on the inner side, it's on the outer side too, unless it ends right
// there. That's where one of its own edges retraces the stretch.
pub fn Region.surrounded(self, stretch: Stretch) -> List<Stretch> {
  divided(stretch, @inner_depth_unless_retraced(stretch.edge, _ => true)).inside
}

// Steps that add up to the depth in a strip beside an edge.
fn Region.depth_beside(self, edge: Edge, strip: Strip) -> List<Step> {
  var steps = List<Step>()
  @index.each_meeting(edge.bounds(), i => {
    @rings[i].each_contact(edge, strip, contact => {
      if contact is :crossing(step) { steps.push(step) }
    })
  })

  steps
}

// The same for the inner strip, but as if there were a hole wherever one of the chosen rings
// retraces the edge, by running along it in the same direction. They're chosen by their positions.
fn Region.inner_depth_unless_retraced(self, edge: Edge, is_chosen: fn(Size) -> Bool) -> List<Step> {
  var steps = List<Step>()
  @index.each_meeting(edge.bounds(), i => {
    @rings[i].each_contact(edge, :inner, contact => match contact {
      :crossing(step) => steps.push(step)
      :in_line(other) => if is_chosen(i) {
        (from, to) = (share_at(edge, other.from), share_at(edge, other.to))
        if from < to { steps.extend(@hole_between(from, to)) }
      }
    })
  })

  steps
}

fn Region.hole_between(self, from: F64, to: F64) -> [Step; 2] {
  [Step { at: from, change: -@outline_count }, Step { at: to, change: @outline_count }]
}

fn Ring.each_contact(self, edge: Edge, strip: Strip, visit: fn(Contact)) {
  // A corner that's on the line is on the inner side of the outer strip.
  least_inner = if strip is :inner { 1 } else { 0 }
  @index.each_where(
    bounds => edge.line_meets_bounds(bounds),
    i => {
      other = @edges[i]
      (from_side, to_side) = (edge.side_of(other.from), edge.side_of(other.to))
      if (from_side >= least_inner) != (to_side >= least_inner) {
        at = F64(other.side_of(edge.from)) / F64(to_side - from_side)
        visit(:crossing(Step { at, change: if from_side > to_side { @weight } else { -@weight } }))
      } else if from_side == 0 and to_side == 0 {
        visit(:in_line(other))
      }
    },
  )
}

fn share_at(edge: Edge, point: Point) -> F64 {
  direction = edge.direction()
  F64(direction.dot(point.minus(edge.from))) / F64(direction.dot(direction))
}

fn divided(stretch: Stretch, steps: [Step]) -> Division {
  var division = Division {}, from = stretch.from
  var depth = steps.sum(step => if step.at <= stretch.from { step.change } else { 0 })
  within = steps.filter(step => stretch.from < step.at < stretch.to)
  for step in within.sorted_by(step => (step.at, step.change)) {
    if (depth > 0) != (depth + step.change > 0) and step.at > from {
      division.add(depth, Stretch { ..stretch, from, to: step.at })
      from = step.at
    }

    depth += step.change
  }

  division.add(depth, Stretch { ..stretch, from })
  division
}

fn Division.add(edit self, depth: Int, stretch: Stretch) {
  if depth > 0 { @inside.push(stretch) } else { @outside.push(stretch) }
}

// The stretch, with its ends at the nearest whole nanometers.
pub fn Stretch.rounded(self) -> Edge {
  along = @edge.direction().vector()
  Edge {
    from: @edge.from.plus(Point.nearest_to(along.scale(@from))),
    to: @edge.from.plus(Point.nearest_to(along.scale(@to))),
  }
}
