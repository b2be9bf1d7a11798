// What the tests of several modules share.
import vectors { vec2 }
import ./geometry { Point, Vector }
import ./lengths
import ./pattern
import ./room
import ./syntax { Rejection }
import ./tiling

// In millimeters.
pub fn point(x: Int, y: Int) -> Point { Point { x, y }.times(lengths.millimeter) }

// Each problem that an attempt is rejected for, after its line's number.
fn problems_of(attempt: fn() fails Rejection) -> List<Text> {
  attempt() catch e {
    return e.problems.map(problem => "{problem.line}: {problem.message}")
  }

  []
}

// These two only read a file.
pub fn bad_pattern_lines(source: [u8]) -> List<Text> {
  problems_of(() => { _ = pattern.parse(source) })
}

pub fn bad_room_lines(source: [u8]) -> List<Text> {
  problems_of(() => { _ = room.parse(source) })
}

// This is the whole check, of a pattern whose lines are separated by semicolons.
pub fn complaints(source: Str) -> List<Text> {
  problems_of(() => { _ = tiling.check(pattern.parse(source.replace(";", "\n"))) })
}

// The first word of each complaint.
pub fn flaws(source: Str) -> Text {
  complaints(source).map(text => Text(text.words().list()[1])).join(" ")
}

// What `flaws` should give, from how often a model covers each square of a cell.
pub fn counted_flaws(layers: [Int]) -> Text {
  var found = List<Text>()
  if layers.any(count => count > 1) { found.push("overlap") }
  if layers.has(0) { found.push("gap") }
  found.join(" ")
}

// A 100 mm square on line 4.
pub fn grid(joint: Str, repeat: Str) -> Text {
  "joint {joint}; repeat {repeat}; shape square 0,0 100,0 100,100 0,100; tile square at 0,0 color red"
}

// The same square, with these corners added along its top edge.
pub fn notched(joint: F64, notch: Str) -> Text {
  pitch = 100.0 + joint
  "joint {joint}; repeat {pitch},0 0,{pitch}; shape n 0,0 {notch} 100,0 100,100 0,100"
    + "; tile n at 0,0 color red"
}

// Moves each edge of a clockwise outline inward. This makes a tile from its share of the floor.
pub fn inset(corners: [Vector], distance: F64) -> List<Vector> {
  List.filled_by(corners.size, i => {
    before = (corners[i] - corners[(i - 1).floor_mod(corners.size)]).normalize_or_zero()
    after = (corners[(i + 1) % corners.size] - corners[i]).normalize_or_zero()
    inward = vec2(-before.y - after.y, before.x + after.x)
    corners[i] + inward.scale(2.0 * distance / inward.length_squared())
  })
}

// Writes a pattern, with the whole floor turned. Tile i is named ti, and is on line 2 * i + 4.
pub fn laid(joint: F64, repeat: [Vector], tiles: [List<Vector>], degrees: u8) -> Text {
  var source = "joint {joint}; repeat {written(repeat, degrees)}"
  for i, corners in tiles {
    source += "; shape t{i} {written(corners, degrees)}; tile t{i} at 0,0 color red"
  }

  source
}

fn written(points: [Vector], degrees: u8) -> Text {
  (sin, cos) = (F64(degrees).to_radians().sin(), F64(degrees).to_radians().cos())
  points.map(at => "{at.x * cos - at.y * sin},{at.x * sin + at.y * cos}").join(" ")
}

pub fn number_after(text: Str, label: Str) -> F64 {
  rest = text.cut_text(label).1 else panic("the message has that word")
  rest.split_in(ascii_set(" ,:")).first()?.to_float() else panic("a number follows it")
}

// In millimeters. If the floor was turned, this turns the point back.
pub fn point_after(text: Str, label: Str, degrees: u8 = 0) -> Vector {
  rest = text.cut_text(label).1 else panic("the message has that word")
  place = vec2(number_after(text, label), number_after(rest, ","))
  geometry.rotated(place, -F64(degrees).to_radians())
}
