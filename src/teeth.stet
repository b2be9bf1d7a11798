// Which of a tile's points are teeth, and the outline that its grout follows past them. A side is
// followed from its point with a step of 1 or -1.
part of joints

// A corner counts as square up to a miter of this many half joints. A true square's is 1.41.
const square_miter = 1.5

// A side never goes on around a bend of 45°.
const widest_bend = pi / 4.0

// A corner along a side, how far along it is, and how far the side has turned once it's past it.
type Station { bend: Bend, length: F64, turned: F64 }

// The outline that a tile's grout follows. It runs straight across the narrow notches beside teeth,
// so that a fine row gets half a joint from the line of its tips.
fn rim(corners: [Point], joint: Int) -> List<Bend> {
  all = with_teeth(bends(corners), joint)
  if all.all(bend => bend.kind is :plain) { return all }
  rejoined(without_notches(all, joint))
}

// Chooses the corners that the rim keeps. Their bends still have the tile's own edges.
fn without_notches(all: [Bend], joint: Int) -> List<Bend> {
  // The leftmost corner can't be in a notch.
  first = all.find_min_by(bend => (bend.place().x, bend.place().y)) else panic("a tile has corners")
  ring = all[first..] + all[..first + 1]
  var kept = List<Bend>(), at = 0
  while at < all.size {
    kept.push(ring[at])
    at += steps_to_next(ring[at..], joint)
  }

  kept
}

// Rebuilds the bends of the corners that were kept, so that each leads straight to the next.
fn rejoined(kept: [Bend]) -> List<Bend> {
  var outline = List<Bend>()
  for i, across in bends(kept.map(bend => bend.place())) {
    own = kept[i]
    if own.kind is :fine_tooth {
      outline.push(Bend { ..own, before: across.before, after: across.after })
      continue
    }

    // Any other corner keeps its own shape, and the rim turns on the spot to come and go.
    onward = own.before.shifted(own.before.direction())
    if across.before != own.before {
      outline.push(Bend { ..own, before: across.before, after: onward })
    }

    outline.push(own)
    if across.after != own.after {
      outline.push(Bend { ..own, before: own.after, after: across.after })
    }
  }

  outline
}

// How far along `ahead` the rim goes from its first corner. That's 1, unless it crosses a notch.
fn steps_to_next(ahead: [Bend], joint: Int) -> Int {
  start = ahead[0].place()
  end = ahead.find_where(bend => {
    bend.kind is not :plain
      and bend.place().minus(start).vector().length() >= 2.0 * half_joint_of(joint)
  }) else ahead.size - 1

  if not ahead[..end].any(bend => bend.kind is not :plain) { return 1 }

  var steps = 1, angle = 0.0, outermost = 0.0
  for count in 2..=end {
    // The angle is added up, or going right around a small tile would look like crossing a notch.
    angle += ahead[count - 1].place().minus(start).angle_to(ahead[count].place().minus(start))
    if angle >= outermost { continue }
    outermost = angle
    if is_bridged(ahead[..count + 1], joint) { steps = count }
  }

  steps
}

// The rim crosses a notch between a tooth and another point if the same notch in a straight edge
// would pass. So it has to be no wider than the joint, and the miters of its two corners have to
// meet over it, or leave a dip that's within the tolerance.
fn is_bridged(notch: [Bend], joint: Int) -> Bool {
  (from, to) = (notch[0], notch[notch.size - 1])
  if min(from.turn(), to.turn()) <= 0.0 or from.kind is :plain and to.kind is :plain {
    return false
  }

  mouth = to.place().minus(from.place())
  turns = [mouth.angle_to(from.after.direction()), to.before.direction().angle_to(mouth)]
  reach = turns.sum(turn => {
    half_joint_of(joint) * (turn / 2.0).tan() + F64(lengths.tolerance) / turn.tan()
  })

  widest = 2.0 * half_joint_of(joint)
  0.0 < mouth.vector().length() < min(reach, widest) and width_of(notch) < widest
}

// Measured across the notch's longest edge.
fn width_of(notch: [Bend]) -> F64 {
  wall = notch[1..].max_by(bend => bend.before.length())?.before else panic("a notch has edges")
  var left = 0.0, right = 0.0
  for bend in notch {
    aside = F64(wall.direction().cross(bend.place().minus(wall.from))) / wall.length()
    (left, right) = (min(left, aside), max(right, aside))
  }

  right - left
}

// Gives each corner its kind. A tooth is fine if another is closer than its square cut is wide.
fn with_teeth(take all: List<Bend>, joint: Int) -> List<Bend> {
  teeth = all.filter(bend => is_tooth(all, bend, joint)).sorted_by(tooth => tooth.place().x)
  for tooth in teeth {
    cut = 2.0 * half_joint_of(joint) * (tooth.turn() / 4.0).tan()
    first = teeth.partition_point(other => F64(tooth.place().x - other.place().x) >= cut)
    end = teeth.partition_point(other => F64(other.place().x - tooth.place().x) < cut)
    is_fine = teeth[first..end].any(other => {
      other.corner != tooth.corner and other.place().minus(tooth.place()).vector().length() < cut
    })

    all[tooth.corner].kind = if is_fine { :fine_tooth } else { :tooth }
  }

  all
}

// A tooth is a point of any angle whose sides are both too short to face a neighbor's. So is one
// that's sharper than square, if the tile's own half joints bury both of its sides.
fn is_tooth(all: [Bend], point: Bend, joint: Int) -> Bool {
  if point.turn() <= 0.0 { return false }
  half_joint = half_joint_of(joint)
  [1, -1].all(step => is_side_short(all, point, step, joint))
    or point.miter_ratio() > square_miter
      and [1, -1].all(step => is_side_buried(all, point, step, half_joint))
}

// Whether a side comes to an inside corner before it can face a neighbor's side across the joint.
fn is_side_short(all: [Bend], point: Bend, step: Int, joint: Int) -> Bool {
  // A blunt point's inside corners are shallow too, so a slight bend has to be less than the point.
  slight = min(widest_bend, 0.75 * point.turn())
  side = nearly_straight_side(all, point, step, slight)
  if side.any(station => station.is_too_soon(station.bend.turn(), joint)) { return true }

  // Bends may have made the corner shallower than it would be between straight sides.
  end = side[side.size - 1]
  if end.bend.turn() >= 0.0 { return false }
  next = nearly_straight_side(all, end.bend, step, slight)
  opposite = next.first_where(station => station.length >= end.length) else next[next.size - 1]
  corner = end.bend.place()
  turn = corner.minus(point.place()).angle_to(opposite.bend.place().minus(corner))
  end.is_too_soon(F64(step) * turn, joint)
}

// The margin keeps rounding from deciding about a side that's just long enough.
fn Station.is_too_soon(self, turn: F64, joint: Int) -> Bool {
  @length + margin < F64(joint) * (-turn / 2.0).tan()
}

// This side ends once it has turned by `slight` in all, or at any one corner that turns as far.
fn nearly_straight_side(all: [Bend], start: Bend, step: Int, slight: F64) -> List<Station> {
  side_from(all, start, step, end => max(end.turned.abs(), end.bend.turn().abs()) >= slight)
}

// This side only ends once it has turned by 45° in all, so it goes on past a sharper corner that
// undoes an earlier bend. It's buried if it ends at an inside corner, and the half joint from
// beyond that reaches the point.
fn is_side_buried(all: [Bend], point: Bend, step: Int, half_joint: F64) -> Bool {
  side = side_from(all, point, step, end => end.turned.abs() >= widest_bend)
  end = side[side.size - 1]
  end.turned <= -widest_bend and end.length < half_joint * max(1.0, (-end.bend.turn() / 2.0).tan())
}

// The corners along a side, up to the one that ends it. If none does, that's all the tile's others.
fn side_from(all: [Bend], start: Bend, step: Int, is_end: fn(Station) -> Bool) -> List<Station> {
  var side = List<Station>(), length = 0.0, turned = 0.0
  for count in 1..all.size {
    bend = all[(start.corner + step * count).floor_mod(all.size)]
    length += (if step > 0 { bend.before } else { bend.after }).length()
    turned += bend.turn()
    station = Station { bend, length, turned }
    side.push(station)
    if is_end(station) { break }
  }

  side
}
