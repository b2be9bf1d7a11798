// Searches a grid for a spot that no trapezoid covers, or that two do. It goes by spots and never
// by areas, so nothing can cancel out. The grid is far too fine to visit, so the search splits it
// into zones until the trapezoids in each can be seen to lie in order from left to right.

pub data Spot { x: i128, y: Int }

// A line that passes through x in row y, and moves right by `slope` with each row.
pub data Side { x: i128, y: Int, slope: i128 }

// A trapezoid. It includes its top row and left side, but not its bottom row or right side.
pub data Piece { top: Int, bottom: Int, left: Side, right: Side }

// A rectangle, which includes the same edges as a piece.
pub data Zone { top: Int, bottom: Int, left: i128, right: i128 } where top < bottom, left < right

pub type Flaw = gap | overlap

pub spec fn column(side: Side, y: Int) -> Int { side.x + side.slope * (y - side.y) }

pub spec fn covers(piece: Piece, spot: Spot) -> Bool {
  piece.top <= spot.y < piece.bottom
    and column(piece.left, spot.y) <= spot.x < column(piece.right, spot.y)
}

pub spec fn holds(zone: Zone, spot: Spot) -> Bool {
  zone.top <= spot.y < zone.bottom and zone.left <= spot.x < zone.right
}

pub spec fn layers(pieces: [Piece], spot: Spot) -> Int {
  pieces.count(piece => covers(piece, spot))
}

pub spec fn is_flawed(flaw: Flaw, pieces: [Piece], spot: Spot) -> Bool {
  match flaw {
    :gap => layers(pieces, spot) == 0
    :overlap => layers(pieces, spot) >= 2
  }
}

pub fn find(flaw: Flaw, pieces: [Piece], zone: Zone) -> Spot? {
  // What it finds is real, and if it finds nothing then there's nothing to find.
  claim if result is some(spot) { holds(zone, spot) and is_flawed(flaw, pieces, spot) }
  claim if result is none {
    every spot: Spot {
      if holds(zone, spot) { not is_flawed(flaw, pieces, spot) }
    }
  }

  near = touching(pieces, zone)
  is_clear = match flaw {
    :gap => is_plainly_covered(near, zone)
    :overlap => are_plainly_apart(near, zone)
  }

  if is_clear { return none }

  center = zone.center()
  if has_flaw_at(flaw, near, center) { return center }
  (first, second) = try split(zone, near)
  find(flaw, near, first) else find(flaw, near, second)
}

fn has_flaw_at(flaw: Flaw, pieces: [Piece], spot: Spot) -> Bool {
  claim result == is_flawed(flaw, pieces, spot)

  var count = 0
  for piece in pieces {
    if piece.has(spot) { count += 1 }
  }

  match flaw {
    :gap => count == 0
    :overlap => count >= 2
  }
}

fn touching(pieces: [Piece], zone: Zone) -> List<Piece> {
  claim every spot: Spot {
    if holds(zone, spot) { layers(result, spot) == layers(pieces, spot) }
  }

  var near = List<Piece>()
  for piece in pieces {
    if piece.may_touch(zone) { near.push(piece) }
  }

  near
}

pub fn Side.at(self, y: Int) -> i128 {
  claim result == column(self, y)

  @x + @slope * (y - @y)
}

fn Side.upright(x: i128) -> Side { Side { x, y: 0, slope: 0 } }

// Sides are straight, so comparing them in the first and last rows settles all the rows between.
fn Side.never_passes(self, other: Side, top: Int, bottom: Int) -> Bool {
  claim if result {
    every y in top..bottom { column(self, y) <= column(other, y) }
  }

  @at(top) <= other.at(top) and @at(bottom - 1) <= other.at(bottom - 1)
}

fn Piece.has(self, spot: Spot) -> Bool {
  claim result == covers(self, spot)

  @top <= spot.y < @bottom and @left.at(spot.y) <= spot.x < @right.at(spot.y)
}

fn Piece.spans(self, zone: Zone) -> Bool { @top <= zone.top and zone.bottom <= @bottom }

fn Piece.may_touch(self, zone: Zone) -> Bool {
  claim every spot: Spot {
    if holds(zone, spot) and covers(self, spot) { result }
  }

  (top, bottom) = (max(@top, zone.top), min(@bottom, zone.bottom))
  top < bottom
    and not @right.never_passes(Side.upright(zone.left), top, bottom)
    and not Side.upright(zone.right).never_passes(@left, top, bottom)
    and not @right.never_passes(@left, top, bottom)
}

fn left_to_right(pieces: [Piece], zone: Zone) -> List<Piece> {
  row = zone.center().y
  pieces.sorted_by(piece => piece.left.at(row))
}

// Looks for a chain of pieces across the zone, in which each starts before the last one ends.
fn is_plainly_covered(pieces: [Piece], zone: Zone) -> Bool {
  claim if result {
    every spot: Spot {
      if holds(zone, spot) { layers(pieces, spot) >= 1 }
    }
  }

  var reach = Side.upright(zone.left)
  for piece in left_to_right(pieces.filter(tall => tall.spans(zone)), zone) {
    invariant every spot: Spot {
      if holds(zone, spot) and spot.x < column(reach, spot.y) { layers(pieces, spot) >= 1 }
    }

    if piece.left.never_passes(reach, zone.top, zone.bottom)
        and reach.never_passes(piece.right, zone.top, zone.bottom) {
      reach = piece.right
    }
  }

  Side.upright(zone.right).never_passes(reach, zone.top, zone.bottom)
}

// Checks that each piece starts after all those to its left have ended.
fn are_plainly_apart(pieces: [Piece], zone: Zone) -> Bool {
  claim if result {
    every spot: Spot {
      if holds(zone, spot) { layers(pieces, spot) <= 1 }
    }
  }

  if pieces.size <= 1 { return true }
  if not pieces.all(piece => piece.spans(zone)) { return false }

  ordered = left_to_right(pieces, zone)
  var reach = ordered[0].left
  for at, piece in ordered {
    invariant every spot: Spot {
      if holds(zone, spot) {
        layers(ordered[..at], spot) <= if spot.x < column(reach, spot.y) { 1 } else { 0 }
      }
    }

    if not reach.never_passes(piece.left, zone.top, zone.bottom) { return false }
    if not reach.never_passes(piece.right, zone.top, zone.bottom) { return false }
    reach = piece.right
  }

  true
}

fn Zone.center(self) -> Spot {
  Spot { x: @left + (@right - @left) / 2, y: @top + (@bottom - @top) / 2 }
}

// Cuts a zone in two, unless it's a single spot. Where it cuts only affects the speed.
fn split(zone: Zone, pieces: [Piece]) -> (Zone, Zone)? {
  claim every spot: Spot {
    holds(zone, spot)
      == if result is some((first, second)) {
        holds(first, spot) or holds(second, spot)
      } else {
        spot == zone.center()
      }
  }

  is_one_row = zone.bottom - zone.top == 1
  if zone.right - zone.left > 1 {
    x = zone.center().x
    (west, east) = (Zone { ..zone, right: x }, Zone { ..zone, left: x })
    if is_one_row or thins_out(west, pieces) and thins_out(east, pieces) { return (west, east) }
  }

  if is_one_row { return none }
  y = dividing_row(zone, pieces)
  (Zone { ..zone, bottom: y }, Zone { ..zone, top: y })
}

// A cut that left most pieces on both sides would only double the work.
fn thins_out(half: Zone, pieces: [Piece]) -> Bool {
  4 * pieces.count(piece => piece.may_touch(half)) < 3 * pieces.size
}

// The median of the rows where a piece starts or ends, or the middle row if none does.
fn dividing_row(zone: Zone, pieces: [Piece]) -> Int {
  require zone.bottom - zone.top > 1
  claim zone.top < result < zone.bottom

  ends = pieces.map(piece => piece.top) + pieces.map(piece => piece.bottom)
  rows = ends.filter(y => zone.top < y < zone.bottom).sorted()
  if rows.is_empty() { zone.center().y } else { rows[rows.size / 2] }
}
