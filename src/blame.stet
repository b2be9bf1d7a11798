// Words the message for a flaw that has been measured, and names the tiles at fault.
import ./geometry { Point }
import ./joints
import ./lengths
import ./pattern { Pattern, Tile }
import ./survey { Gap, Overlap, Site }
import ./syntax { Problem }

pub fn overlap(pattern: Pattern, found: Overlap) -> Problem {
  joint = lengths.show(pattern.joint)
  fault = match found.apart {
    some(apart) => "are only {millimeters(apart)} apart, but the joint is {joint} mm"
    none if pattern.joint == 0 => "cover the same floor"
    none => "touch or overlap, which leaves no room for the {joint} mm joint"
  }

  accuse(pattern, found.site, "overlap", names => "{names} {fault}")
}

pub fn gap(pattern: Pattern, found: Gap) -> Problem {
  joint = lengths.show(pattern.joint)
  accuse(pattern, found.site, "gap", names => {
    "the {joint} mm joint leaves about {millimeters(found.width)} of bare floor beside {names}"
  })
}

pub fn hole(pattern: Pattern, site: Site) -> Problem {
  widest = millimeters(joints.widest_pool * F64(pattern.joint))
  accuse(pattern, site, "hole", names => {
    "joints may meet in a pool about {widest} across, but a wider one lies between {names}"
  })
}

fn millimeters(length: F64) -> Text { "{lengths.show(geometry.whole(length))} mm" }

// A flaw recurs in every cell. This reports the one where most of its tiles are as the file puts
// them, and not copies.
fn accuse(pattern: Pattern, site: Site, flaw: Str, explain: fn(Str) -> Text) -> Problem {
  accused =
    Set.of(site.tiles).keys().sorted_by(placed => (placed.tile, placed.shift.y, placed.shift.x))
  home = accused.min_by(placed => -accused.count(other => other.shift == placed.shift))
    else panic("a flaw has a tile beside it")

  names = accused.map(placed => name(pattern.tiles[placed.tile], placed.shift.minus(home.shift)))
  var message = "{flaw} near {site.place.minus(home.shift)}: {explain(listed(names))}"
  if accused.any(placed => placed.shift != home.shift) {
    message += "; the repeat is on line {pattern.repeat.line}"
  }

  Problem { line: pattern.tiles[home.tile].line, message }
}

fn name(tile: Tile, shift: Point) -> Text {
  which = if shift == geometry.origin { "" } else { ", shifted by {shift}" }
  "{tile.shape} (line {tile.line}{which})"
}

fn listed(names: [Text]) -> Text {
  last = names.size - 1
  if last == 0 { names[0] } else { "{names[..last].join(", ")} and {names[last]}" }
}
