// Folds an endless floor into one cell. For the coverage search, the cell is stretched into a
// square grid, and the floor is some trapezoids that repeat in every cell.
import ./coverage { Flaw, Side, Spot, Trapezoid, Zone, column, covers, holds }
import ./slicing

part proofs/folding

// With this many rows, they're about a nanometer apart in the largest cell.
pub const rows = 1 << 40
pub const columns: i128 = slicing.columns_per_unit * rows
pub const grid = Zone { top: 0, bottom: rows, left: 0, right: columns }

// A trapezoid by its index, moved back by so many whole cells.
data Placing { trapezoid: Size, across: Int, down: Int }

spec fn lies_on(trapezoids: [Trapezoid], placing: Placing, spot: Spot) -> Bool {
  if placing.trapezoid >= trapezoids.size { return false }
  trapezoid = trapezoids[placing.trapezoid]
  (x, y) = (spot.x + placing.across * columns, spot.y + placing.down * rows)
  trapezoid.top <= y < trapezoid.bottom
    and column(trapezoid.left, y) <= x < column(trapezoid.right, y)
}

// Whether no copy of any trapezoid lies on the spot, or two do. Those may be copies of the same
// trapezoid.
pub spec fn has_flaw(flaw: Flaw, trapezoids: [Trapezoid], spot: Spot) -> Bool {
  match flaw {
    :gap => every placing: Placing { not lies_on(trapezoids, placing, spot) }
    :overlap => any first: Placing {
      any second: Placing {
        first != second and lies_on(trapezoids, first, spot) and lies_on(trapezoids, second, spot)
      }
    }
  }
}

// Every cell is alike, so one stands for the whole floor.
pub spec fn is_free_of(flaw: Flaw, trapezoids: [Trapezoid]) -> Bool {
  every spot: Spot {
    if holds(grid, spot) { not has_flaw(flaw, trapezoids, spot) }
  }
}

// Returns the parts that all the copies of the trapezoids put on the grid.
pub fn fold(trapezoids: [Trapezoid]) -> List<Trapezoid> {
  // Folding neither hides a flaw nor makes one.
  claim every flaw: Flaw {
    every spot: Spot {
      if holds(grid, spot) {
        coverage.is_flawed(flaw, result, spot) == has_flaw(flaw, trapezoids, spot)
      }
    }
  }

  placings = placings_on_grid(trapezoids)
  parts =
    placings.map(placing => moved_back(trapezoids[placing.trapezoid], placing.across, placing.down))
  prove every spot: Spot {
    if holds(grid, spot) {
      coverage.is_flawed(:gap, parts, spot) == has_flaw(:gap, trapezoids, spot)
        and coverage.is_flawed(:overlap, parts, spot) == has_flaw(:overlap, trapezoids, spot)
    }
  } by {
    parts_have_the_same_flaws(trapezoids, placings, parts, spot)
  }

  parts
}

spec fn precedes(placing: Placing, trapezoid: Int, down: Int, across: Int) -> Bool {
  placing.trapezoid < trapezoid
    or placing.trapezoid == trapezoid
      and (placing.down < down or placing.down == down and placing.across < across)
}

spec fn are_distinct(placings: [Placing]) -> Bool {
  every j in 0..placings.size {
    every i in 0..j { placings[i] != placings[j] }
  }
}

// Whether the list has each placing that reaches the grid, up to this one, and nothing after that.
spec fn is_complete_before(
  trapezoids: [Trapezoid],
  placings: [Placing],
  trapezoid: Int,
  down: Int,
  across: Int,
) -> Bool {
  (every placing in placings {
    placing.trapezoid < trapezoids.size and precedes(placing, trapezoid, down, across)
  })
    and every placing: Placing {
      every spot: Spot {
        if holds(grid, spot)
            and lies_on(trapezoids, placing, spot)
            and precedes(placing, trapezoid, down, across) {
          placings.has(placing)
        }
      }
    }
}

fn placings_on_grid(trapezoids: [Trapezoid]) -> List<Placing> {
  claim are_distinct(result)
  claim every placing in result { placing.trapezoid < trapezoids.size }
  claim every placing: Placing {
    every spot: Spot {
      if holds(grid, spot) and lies_on(trapezoids, placing, spot) { result.has(placing) }
    }
  }

  var placings = List<Placing>()
  for index, trapezoid in trapezoids {
    // Every trapezoid before this one has all its placings.
    invariant is_complete_before(trapezoids, placings, index, -(1 << 64), 0)

    (first_down, end_down) = (trapezoid.top.floor_div(rows), trapezoid.bottom.ceil_div(rows))
    for down in first_down..end_down {
      invariant are_distinct(placings)
      invariant is_complete_before(trapezoids, placings, index, down, -(1 << 64))

      (first, end) = cells_across(trapezoid, down)
      for across in first..end {
        invariant is_complete_before(trapezoids, placings, index, down, across)

        placings.push(Placing { trapezoid: index, across, down })
      }
    }
  }

  placings
}

// The first cell that a trapezoid may reach in one row of cells, and the one after the last.
fn cells_across(trapezoid: Trapezoid, down: Int) -> (Int, Int) {
  claim every y in max(trapezoid.top, down * rows)..min(trapezoid.bottom, (down + 1) * rows) {
    result.0 * columns <= column(trapezoid.left, y)
      and column(trapezoid.right, y) <= result.1 * columns
  }

  (top, last) = (max(trapezoid.top, down * rows), min(trapezoid.bottom, (down + 1) * rows) - 1)
  leftmost = min(trapezoid.left.at(top), trapezoid.left.at(last))
  rightmost = max(trapezoid.right.at(top), trapezoid.right.at(last))
  (Int(leftmost.floor_div(columns)), Int(rightmost.floor_div(columns)) + 1)
}

// The part of a trapezoid that's in one row of cells, moved back onto the grid.
fn moved_back(trapezoid: Trapezoid, across: Int, down: Int) -> Trapezoid {
  claim every spot: Spot {
    if holds(grid, spot) {
      covers(result, spot) == lies_on([trapezoid], Placing { trapezoid: 0, across, down }, spot)
    }
  }

  (back, up) = (columns * across, rows * down)
  Trapezoid {
    top: max(trapezoid.top - up, 0),
    bottom: min(trapezoid.bottom - up, rows),
    left: Side { ..trapezoid.left, x: trapezoid.left.x - back, y: trapezoid.left.y - up },
    right: Side { ..trapezoid.right, x: trapezoid.right.x - back, y: trapezoid.right.y - up },
  }
}
