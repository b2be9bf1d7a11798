// Measures the open floor around a spot that's outside some outlines, by casting rays from it.
// There is one outline for each tile of the motif.
import math { tau }
import vectors { vec2 }
import ./cell { Cell }
import ./geometry { Edge, Point, Vector }
import ./neighbors { Placed }

// The tiles in sight are found by looking out in this many directions.
const ray_count = 64

// An edge of an outline, and the copy of a tile that the outline is around.
type Face { owner: Placed, edge: Edge }

// A place, and the faces in the cells around it. Those have the face that's closest to this place,
// and every outline that covers it, but they can't be trusted for any other.
pub type Opening { pub readonly middle: Vector, faces: List<Face> }

// Moves a spot that's outside all the outlines to the middle of its opening. That can lead out
// along a narrow arm, or so far that it passes through faces that weren't known at the start.
pub fn Opening.near(cell: Cell, outlines: [List<Point>], spot: Point) -> Opening {
  found = Opening.at(cell, outlines, spot.vector())
  moved = Opening.at(cell, outlines, centered(found.faces, spot))
  if moved.is_bare() and moved.radius() > found.radius() { moved } else { found }
}

// How far it is from the middle to the closest outline.
pub fn Opening.radius(self) -> F64 { way_out(@faces, @middle).length() }

pub fn Opening.closest_tile(self) -> Placed { closest_face(@faces, @middle).owner }

// A tile is listed once for each ray that hits it.
pub fn Opening.tiles_in_sight(self) -> List<Placed> { seen_from(@faces, @middle) }

// The same, but it only sees the faces that come within this distance of the middle.
pub fn Opening.tiles_in_sight_within(self, distance: F64) -> List<Placed> {
  seen_from(@faces.filter(face => face.edge.distance_to(@middle) <= distance), @middle)
}

fn Opening.at(cell: Cell, outlines: [List<Point>], middle: Vector) -> Opening {
  var faces = List<Face>()
  for tile, outline in outlines {
    edges = geometry.edges(outline)
    neighbors.each_shift_near(cell, Point.nearest_to(middle), outline, shift => {
      for edge in edges {
        faces.push(Face { owner: Placed { tile, shift }, edge: edge.shifted(shift) })
      }
    })
  }

  Opening { middle, faces }
}

// Whether no outline goes around it. One that crosses itself may do so twice.
fn Opening.is_bare(self) -> Bool {
  crossed = @faces.filter(face => face.edge.hit_by(@middle, vec2(1.0, 0.0)) is not none)
  crossed.sum(face => face.edge.direction().y.sign()) <= 0
}

fn first_hit(faces: [Face], start: Vector, heading: Vector) -> (Vector, Placed)? {
  var least = F64.infinity(), owner: Placed? = none
  for face in faces {
    if face.edge.hit_by(start, heading) is some(travel) and travel < least {
      least = travel
      owner = face.owner
    }
  }

  (start + heading.scale(least), try owner)
}

// The ends of the open stretch through a spot, unless it's endless.
fn chord(faces: [Face], spot: Vector, heading: Vector) -> (Vector, Vector)? {
  (from, _) = try first_hit(faces, spot, heading.scale(-1.0))
  (to, _) = try first_hit(faces, spot, heading)
  (from, to)
}

// The search may have stopped in a corner of an opening, where it looks smaller than it is.
fn centered(faces: [Face], spot: Point) -> Vector {
  var middle = spot.vector()
  for heading in [vec2(1.0, 0.0), vec2(0.0, 1.0), vec2(1.0, 0.0)] {
    middle = halfway(faces, middle, heading)
  }

  // Those steps miss in a slanted gap. These back away from the closest face, and it may take
  // several to get out of a bend.
  for _ in 0..4 { middle = halfway(faces, middle, way_out(faces, middle)) }
  middle
}

fn halfway(faces: [Face], spot: Vector, heading: Vector) -> Vector {
  (from, to) = chord(faces, spot, heading) else return spot
  from.mix(to, 0.5)
}

fn closest_face(faces: [Face], spot: Vector) -> Face {
  faces.min_by(face => face.edge.distance_to(spot)) else panic("a pattern has a tile")
}

// The step from a spot to the closest face.
fn way_out(faces: [Face], spot: Vector) -> Vector {
  closest_face(faces, spot).edge.nearest_point(spot) - spot
}

fn seen_from(faces: [Face], spot: Vector) -> List<Placed> {
  // The half step keeps a ray from slipping along the seam between two tiles.
  List
    .filled_by(ray_count, ray => tau * (F64(ray) + 0.5) / F64(ray_count))
    .filter_map(angle => first_hit(faces, spot, vec2(angle.cos(), angle.sin())))
    .map(hit => hit.1)
}
