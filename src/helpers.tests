// What the tests of whole patterns share. The lines of a pattern are separated by semicolons here.
import vectors { vec2 }
import ./geometry { Vector }
import ./pattern
import ./tiling

pub fn complaints(source: Str) -> List<Text> {
  _ = tiling.check(pattern.parse(source.replace(";", "\n"))) catch e {
    return e.problems.map(problem => "{problem.line}: {problem.message}")
  }

  []
}

// The first word of each complaint.
pub fn flaws(source: Str) -> Text {
  complaints(source).map(text => Text(text.words().list()[1])).join(" ")
}

// Moves each edge of a clockwise outline inward. This makes a tile from its share of the floor.
pub fn inset(corners: [Vector], distance: F64) -> List<Vector> {
  List.filled_by(corners.size, i => {
    before = (corners[i] - corners[(i - 1).floor_mod(corners.size)]).normalize_or_zero()
    after = (corners[(i + 1) % corners.size] - corners[i]).normalize_or_zero()
    inward = vec2(-before.y - after.y, before.x + after.x)
    corners[i] + inward.scale(2.0 * distance / inward.length_squared())
  })
}

// Writes a pattern, with the whole floor turned. Tile i is named ti, and is on line 2 * i + 4.
pub fn laid(joint: F64, repeat: [Vector], tiles: [List<Vector>], degrees: u8) -> Text {
  var source = "joint {joint}; repeat {written(repeat, degrees)}"
  for i, corners in tiles {
    source += "; shape t{i} {written(corners, degrees)}; tile t{i} at 0,0 color red"
  }

  source
}

fn written(points: [Vector], degrees: u8) -> Text {
  (sin, cos) = (F64(degrees).to_radians().sin(), F64(degrees).to_radians().cos())
  points.map(at => "{at.x * cos - at.y * sin},{at.x * sin + at.y * cos}").join(" ")
}

pub fn number_after(text: Str, label: Str) -> F64 {
  rest = text.cut_text(label).1 else panic("the message has that word")
  rest.split_in(ascii_set(" ,:")).first()?.to_float() else panic("a number follows it")
}
