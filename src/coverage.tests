const size = 1 << 40
const vast = Zone { top: 0, bottom: size, left: 0, right: size }

fn strip(left: Side, right: Side) -> Piece { Piece { top: 0, bottom: size, left, right } }

// Two pieces that fill the vast zone from each side, up to the given lines.
fn halves(first_end: Side, second_start: Side) -> List<Piece> {
  [strip(Side.upright(0), first_end), strip(second_start, Side.upright(size))]
}

test "pieces that share a slanted side have no flaw" {
  diagonal = Side { x: 0, y: 0, slope: 1 }
  expect find(each(Flaw.all), halves(diagonal, diagonal), vast) is none
}

test "sides that cross leave both a gap and an overlap" {
  pieces = halves(Side { x: 0, y: 0, slope: 1 }, Side.upright(size / 2))
  expect find(:gap, pieces, vast) is some(gap) and gap.y < size / 2
  expect find(:overlap, pieces, vast) is some(overlap) and overlap.y > size / 2
}

test "a single spot is found in a vast zone" {
  (left, right) = (Side.upright(777), Side.upright(778))
  var pieces = halves(left, right)
  pieces.push(Piece { top: 0, bottom: 55, left, right })
  pieces.push(Piece { top: 56, bottom: size, left, right })
  expect find(:gap, pieces, vast) == Spot { x: 777, y: 55 }

  pieces.push(Piece { top: 55, bottom: 57, left, right })
  expect find(:gap, pieces, vast) is none
  expect find(:overlap, pieces, vast) == Spot { x: 777, y: 56 }
}
