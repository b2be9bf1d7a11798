const size = 1 << 40
const vast = Zone { top: 0, bottom: size, left: 0, right: size }

fn strip(left: Side, right: Side) -> Trapezoid { Trapezoid { top: 0, bottom: size, left, right } }

// Two trapezoids that fill the vast zone from each side, up to the given lines.
fn halves(first_end: Side, second_start: Side) -> List<Trapezoid> {
  [strip(Side.upright(0), first_end), strip(second_start, Side.upright(size))]
}

test "trapezoids that share a slanted side have no flaw" {
  diagonal = Side { x: 0, y: 0, slope: 1 }
  expect find(each(Flaw.all), halves(diagonal, diagonal), vast) is none
}

test "sides that cross leave both a gap and an overlap" {
  trapezoids = halves(Side { x: 0, y: 0, slope: 1 }, Side.upright(size / 2))
  expect find(:gap, trapezoids, vast) is some(gap) and gap.y < size / 2
  expect find(:overlap, trapezoids, vast) is some(overlap) and overlap.y > size / 2
}

test "a single spot is found in a vast zone" {
  (left, right) = (Side.upright(777), Side.upright(778))
  var trapezoids = halves(left, right)
  trapezoids.push(Trapezoid { top: 0, bottom: 55, left, right })
  trapezoids.push(Trapezoid { top: 56, bottom: size, left, right })
  expect find(:gap, trapezoids, vast) == Spot { x: 777, y: 55 }

  trapezoids.push(Trapezoid { top: 55, bottom: 57, left, right })
  expect find(:gap, trapezoids, vast) is none
  expect find(:overlap, trapezoids, vast) == Spot { x: 777, y: 56 }
}
