import ./helpers { point }
import ./joints

type Small = Int where -30 <= it <= 30

fn is_made_of(shift: Point, first: Point, second: Point) -> Bool {
  area = first.cross(second)
  shift.cross(first) % area == 0 and shift.cross(second) % area == 0
}

test "the shortest vectors make the same copies" (a: Small, b: Small, c: Small, d: Small) {
  (first, second) = (point(a, b), point(c, d))
  found = Cell.spanned_by(first, second)
  expect (found is none) == (a * d == b * c)

  cell = found else return
  expect [first, second].all(shift => is_made_of(shift, cell.short, cell.long))
  expect [cell.short, cell.long].all(shift => is_made_of(shift, first, second))
  expect 2 * cell.short.dot(cell.long).abs() <= cell.short.dot(cell.short)
}

expect Cell.spanned_by(point(100, 0), point(200, 0).plus(Point { x: 0, y: 1000 })) is none

test "an outline counts wherever it lies" (x: Small, y: Small) {
  cell = Cell.spanned_by(point(4, 0), point(41, 2)) else panic("they aren't parallel")
  width = each(3, 4, 5)
  brick =
    geometry.shifted([point(0, 0), point(width, 0), point(width, 2), point(0, 2)], point(x, y))
  expect (cell.find(:gap, [joints.grouted(brick, 0, Map())]) is not none) == (width < 4)
  expect (cell.find(:overlap, [joints.clearance(brick, 0)]) is not none) == (width > 4)
}
