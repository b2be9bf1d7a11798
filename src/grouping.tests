import ./geometry { Bounds }
import ./helpers { point }
import ./lengths { millimeter }

fn turned_point(x: Int, y: Int, degrees: u8) -> Point { point(x, y).turned(F64(degrees)) }

// Nine cells, each 2 mm square, have twelve sides between them.
fn sides() -> List<(Int, Int)> {
  List.filled_by(6, i => (i / 2 * 3 + i % 2, i / 2 * 3 + i % 2 + 1))
    + List.filled_by(6, i => (i, i + 3))
}

fn barrier_between(first: Int, second: Int, degrees: u8) -> Edge {
  Edge {
    from: turned_point(second % 3 * 2, second / 3 * 2, degrees),
    to: turned_point(first % 3 * 2 + 2, first / 3 * 2 + 2, degrees),
  }
}

test "cells are in one group if there's a way between them" (is_shut: [Bool; 12], degrees: u8) {
  var barriers = List<Edge>(), ways = List<(Int, Int)>()
  for i, (first, second) in sides() {
    if is_shut[i] {
      barriers.push(barrier_between(first, second, degrees))
    } else {
      ways.extend([(first, second), (second, first)])
    }
  }

  square = Bounds { low: geometry.origin, high: point(6, 6) }.corners()
  middles = List.filled_by(9, cell => turned_point(cell % 3 * 2 + 1, cell / 3 * 2 + 1, degrees))
  strays = barriers.map(barrier => barrier.from)
    + [turned_point(7, 3, degrees), turned_point(3, -1, degrees)]
  groups = groups_of(middles + strays, square.map(corner => corner.turned(F64(degrees))), barriers)

  expect groups.flat_map(group => group.points).sorted() == List.filled_by(9, cell => cell)
  for group in groups {
    reached = graph.reachable(
      [Int(group.points[0])],
      from => ways.filter(way => way.0 == from).map(way => way.1),
    )
    expect group.points.size == reached.size and group.points.all(cell => reached.has(cell))
    area = F64(group.double_area) / 2.0 / F64(millimeter).powi(2)
    expect (area - 4.0 * F64(reached.size)).abs() < 0.001
  }
}
