// Searches a grid for a spot that no trapezoid covers, or that two do. It goes by spots and never
// by areas, so nothing can cancel out. The grid is far too fine to visit, so the search splits it
// into zones until the trapezoids in each can be seen to lie in order from left to right.

pub data Spot { x: i128, y: Int }

// A line that passes through x in row y, and moves right by `slope` with each row.
pub data Side { x: i128, y: Int, slope: i128 }

// A trapezoid includes its top row and left side, but not its bottom row or right side.
pub data Trapezoid { top: Int, bottom: Int, left: Side, right: Side }

// A rectangle, which includes the same edges as a trapezoid.
pub data Zone { top: Int, bottom: Int, left: i128, right: i128 } where top < bottom, left < right

pub type Flaw = gap | overlap

pub spec fn column(side: Side, y: Int) -> Int { side.x + side.slope * (y - side.y) }

pub spec fn covers(trapezoid: Trapezoid, spot: Spot) -> Bool {
  trapezoid.top <= spot.y < trapezoid.bottom
    and column(trapezoid.left, spot.y) <= spot.x < column(trapezoid.right, spot.y)
}

pub spec fn holds(zone: Zone, spot: Spot) -> Bool {
  zone.top <= spot.y < zone.bottom and zone.left <= spot.x < zone.right
}

pub spec fn layers(trapezoids: [Trapezoid], spot: Spot) -> Int {
  trapezoids.count(trapezoid => covers(trapezoid, spot))
}

pub spec fn is_flawed(flaw: Flaw, trapezoids: [Trapezoid], spot: Spot) -> Bool {
  match flaw {
    :gap => layers(trapezoids, spot) == 0
    :overlap => layers(trapezoids, spot) >= 2
  }
}

pub fn find(flaw: Flaw, trapezoids: [Trapezoid], zone: Zone) -> Spot? {
  // What it finds is real, and if it finds nothing then there's nothing to find.
  claim if result is some(spot) { holds(zone, spot) and is_flawed(flaw, trapezoids, spot) }
  claim if result is none {
    every spot: Spot {
      if holds(zone, spot) { not is_flawed(flaw, trapezoids, spot) }
    }
  }

  near = touching(trapezoids, zone)
  is_clear = match flaw {
    :gap => is_plainly_covered(near, zone)
    :overlap => are_plainly_apart(near, zone)
  }

  if is_clear { return none }

  center = zone.center()
  if has_flaw_at(flaw, near, center) { return center }
  (first, second) = try split(zone, near)
  find(flaw, near, first) else find(flaw, near, second)
}

fn has_flaw_at(flaw: Flaw, trapezoids: [Trapezoid], spot: Spot) -> Bool {
  claim result == is_flawed(flaw, trapezoids, spot)

  var count = 0
  for trapezoid in trapezoids {
    if trapezoid.has(spot) { count += 1 }
  }

  match flaw {
    :gap => count == 0
    :overlap => count >= 2
  }
}

fn touching(trapezoids: [Trapezoid], zone: Zone) -> List<Trapezoid> {
  claim every spot: Spot {
    if holds(zone, spot) { layers(result, spot) == layers(trapezoids, spot) }
  }

  var near = List<Trapezoid>()
  for trapezoid in trapezoids {
    if trapezoid.may_touch(zone) { near.push(trapezoid) }
  }

  near
}

pub fn Side.at(self, y: Int) -> i128 {
  claim result == column(self, y)

  @x + @slope * (y - @y)
}

fn Side.upright(x: i128) -> Side { Side { x, y: 0, slope: 0 } }

// Sides are straight, so comparing them in the first and last rows settles all the rows between.
fn Side.never_passes(self, other: Side, top: Int, bottom: Int) -> Bool {
  claim if result {
    every y in top..bottom { column(self, y) <= column(other, y) }
  }

  @at(top) <= other.at(top) and @at(bottom - 1) <= other.at(bottom - 1)
}

fn Trapezoid.has(self, spot: Spot) -> Bool {
  claim result == covers(self, spot)

  @top <= spot.y < @bottom and @left.at(spot.y) <= spot.x < @right.at(spot.y)
}

fn Trapezoid.spans(self, zone: Zone) -> Bool { @top <= zone.top and zone.bottom <= @bottom }

fn Trapezoid.may_touch(self, zone: Zone) -> Bool {
  claim every spot: Spot {
    if holds(zone, spot) and covers(self, spot) { result }
  }

  (top, bottom) = (max(@top, zone.top), min(@bottom, zone.bottom))
  top < bottom
    and not @right.never_passes(Side.upright(zone.left), top, bottom)
    and not Side.upright(zone.right).never_passes(@left, top, bottom)
    and not @right.never_passes(@left, top, bottom)
}

fn left_to_right(trapezoids: [Trapezoid], zone: Zone) -> List<Trapezoid> {
  row = zone.center().y
  trapezoids.sorted_by(trapezoid => trapezoid.left.at(row))
}

// Looks for a chain of trapezoids across the zone, in which each starts before the last one ends.
fn is_plainly_covered(trapezoids: [Trapezoid], zone: Zone) -> Bool {
  claim if result {
    every spot: Spot {
      if holds(zone, spot) { layers(trapezoids, spot) >= 1 }
    }
  }

  var reach = Side.upright(zone.left)
  for trapezoid in left_to_right(trapezoids.filter(tall => tall.spans(zone)), zone) {
    invariant every spot: Spot {
      if holds(zone, spot) and spot.x < column(reach, spot.y) { layers(trapezoids, spot) >= 1 }
    }

    if trapezoid.left.never_passes(reach, zone.top, zone.bottom)
        and reach.never_passes(trapezoid.right, zone.top, zone.bottom) {
      reach = trapezoid.right
    }
  }

  Side.upright(zone.right).never_passes(reach, zone.top, zone.bottom)
}

// Checks that each trapezoid starts after all those to its left have ended.
fn are_plainly_apart(trapezoids: [Trapezoid], zone: Zone) -> Bool {
  claim if result {
    every spot: Spot {
      if holds(zone, spot) { layers(trapezoids, spot) <= 1 }
    }
  }

  if trapezoids.size <= 1 { return true }
  if not trapezoids.all(trapezoid => trapezoid.spans(zone)) { return false }

  ordered = left_to_right(trapezoids, zone)
  var reach = ordered[0].left
  for at, trapezoid in ordered {
    invariant every spot: Spot {
      if holds(zone, spot) {
        layers(ordered[..at], spot) <= if spot.x < column(reach, spot.y) { 1 } else { 0 }
      }
    }

    if not reach.never_passes(trapezoid.left, zone.top, zone.bottom) { return false }
    if not reach.never_passes(trapezoid.right, zone.top, zone.bottom) { return false }
    reach = trapezoid.right
  }

  true
}

fn Zone.center(self) -> Spot {
  Spot { x: @left + (@right - @left) / 2, y: @top + (@bottom - @top) / 2 }
}

// Cuts a zone in two, unless it's a single spot. Where it cuts only affects the speed.
fn split(zone: Zone, trapezoids: [Trapezoid]) -> (Zone, Zone)? {
  claim every spot: Spot {
    holds(zone, spot)
      == if result is some((first, second)) {
        holds(first, spot) or holds(second, spot)
      } else {
        spot == zone.center()
      }
  }

  is_one_row = zone.bottom - zone.top == 1
  if zone.right - zone.left > 1 {
    x = zone.center().x
    (west, east) = (Zone { ..zone, right: x }, Zone { ..zone, left: x })
    if is_one_row or thins_out(west, trapezoids) and thins_out(east, trapezoids) {
      return (west, east)
    }
  }

  if is_one_row { return none }
  y = dividing_row(zone, trapezoids)
  (Zone { ..zone, bottom: y }, Zone { ..zone, top: y })
}

// A cut that left most trapezoids on both sides would only double the work.
fn thins_out(half: Zone, trapezoids: [Trapezoid]) -> Bool {
  4 * trapezoids.count(trapezoid => trapezoid.may_touch(half)) < 3 * trapezoids.size
}

// The median of the rows where a trapezoid starts or ends, or the middle row if none does.
fn dividing_row(zone: Zone, trapezoids: [Trapezoid]) -> Int {
  require zone.bottom - zone.top > 1
  claim zone.top < result < zone.bottom

  ends = trapezoids.map(trapezoid => trapezoid.top) + trapezoids.map(trapezoid => trapezoid.bottom)
  rows = ends.filter(y => zone.top < y < zone.bottom).sorted()
  if rows.is_empty() { zone.center().y } else { rows[rows.size / 2] }
}
