// Which of a tile's points are teeth. A side is followed from its point with a step of 1 or -1.
part of joints

// A corner counts as square up to a miter of this many half joints. A true square's is 1.41.
const square_miter = 1.5

// A side never goes on around a bend of 45°.
const widest_bend = pi / 4.0

// A corner along a side, and how far along it is.
type Station { bend: Bend, length: F64 }

// A tooth is a point of any angle whose sides are both too short to face a neighbor's. So is one
// that's sharper than square, if the tile's own half joints bury both of its sides.
fn is_tooth(all: [Bend], point: Bend, joint: Int) -> Bool {
  if point.turn() <= 0.0 { return false }
  half_joint = F64(joint) / 2.0 + margin
  [1, -1].all(step => is_side_short(all, point, step, joint))
    or point.miter_ratio() > square_miter
      and [1, -1].all(step => is_side_buried(all, point.corner, step, half_joint))
}

// Whether a side comes to an inside corner before it can face a neighbor's side across the joint.
fn is_side_short(all: [Bend], point: Bend, step: Int, joint: Int) -> Bool {
  // A blunt point's inside corners are shallow too, so a bend is only slight beside the point's
  // own.
  slight = min(widest_bend, point.turn() / 2.0)
  side = side_from(all, point, step, slight)
  if side.any(station => station.is_too_soon(station.bend.turn(), joint)) { return true }

  // Bends may have made the corner shallower than it would be between straight sides.
  end = side[side.size - 1]
  if end.bend.turn() >= 0.0 { return false }
  next = side_from(all, end.bend, step, slight)
  opposite = next.first_where(station => station.length >= end.length) else next[next.size - 1]
  corner = end.bend.place()
  turn = corner.minus(point.place()).angle_to(opposite.bend.place().minus(corner))
  end.is_too_soon(F64(step) * turn, joint)
}

// The margin keeps rounding from deciding about a side that's just long enough.
fn Station.is_too_soon(self, turn: F64, joint: Int) -> Bool {
  @length + margin < F64(joint) * (-turn / 2.0).tan()
}

// The corners along a side, up to the one where it has turned by more than a slight bend.
fn side_from(all: [Bend], start: Bend, step: Int, slight: F64) -> List<Station> {
  var side = List<Station>(), length = 0.0, turned = 0.0
  for count in 1..all.size {
    bend = all[(start.corner + step * count).floor_mod(all.size)]
    length += (if step > 0 { bend.before } else { bend.after }).length()
    turned += bend.turn()
    side.push(Station { bend, length })
    if max(turned.abs(), bend.turn().abs()) >= slight { break }
  }

  side
}

// Follows a side until it has turned by 45°. It's buried if that
// turn is an inside corner, and the half joint from beyond it reaches the point.
fn is_side_buried(all: [Bend], corner: Size, step: Int, half_joint: F64) -> Bool {
  var length = 0.0, turned = 0.0
  for count in 1..all.size {
    bend = all[(corner + step * count).floor_mod(all.size)]
    length += (if step > 0 { bend.before } else { bend.after }).length()
    turned += bend.turn()
    if turned.abs() >= widest_bend {
      return turned < 0.0 and length < half_joint * max(1.0, (-bend.turn() / 2.0).tan())
    }
  }

  false
}
