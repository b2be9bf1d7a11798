// Folds an endless floor into one cell. For the coverage search, the cell is stretched into a
// square grid, and the floor is some pieces that repeat in every cell.
import ./coverage { Flaw, Piece, Side, Spot, Zone, column, covers, holds }
import ./slicing

part proofs/folding

// With this many rows, they're about a nanometer apart in the largest cell.
pub const rows = 1 << 40
pub const columns: i128 = slicing.columns_per_unit * rows
pub const grid = Zone { top: 0, bottom: rows, left: 0, right: columns }

// A piece by its index, moved back by so many whole cells.
data Placing { piece: Size, across: Int, down: Int }

spec fn lies_on(pieces: [Piece], placing: Placing, spot: Spot) -> Bool {
  if placing.piece >= pieces.size { return false }
  piece = pieces[placing.piece]
  (x, y) = (spot.x + placing.across * columns, spot.y + placing.down * rows)
  piece.top <= y < piece.bottom and column(piece.left, y) <= x < column(piece.right, y)
}

// Whether no copy of any piece lies on the spot, or two do. Those may be copies of the same piece.
pub spec fn has_flaw(flaw: Flaw, pieces: [Piece], spot: Spot) -> Bool {
  match flaw {
    :gap => every placing: Placing { not lies_on(pieces, placing, spot) }
    :overlap => any first: Placing {
      any second: Placing {
        first != second and lies_on(pieces, first, spot) and lies_on(pieces, second, spot)
      }
    }
  }
}

// Every cell is alike, so one stands for the whole floor.
pub spec fn is_free_of(flaw: Flaw, pieces: [Piece]) -> Bool {
  every spot: Spot {
    if holds(grid, spot) { not has_flaw(flaw, pieces, spot) }
  }
}

// Returns the parts that all the copies of the pieces put on the grid.
pub fn fold(pieces: [Piece]) -> List<Piece> {
  // Folding neither hides a flaw nor makes one.
  claim every flaw: Flaw {
    every spot: Spot {
      if holds(grid, spot) {
        coverage.is_flawed(flaw, result, spot) == has_flaw(flaw, pieces, spot)
      }
    }
  }

  placings = placings_on_grid(pieces)
  parts = placings.map(placing => moved_back(pieces[placing.piece], placing.across, placing.down))
  prove every spot: Spot {
    if holds(grid, spot) {
      coverage.is_flawed(:gap, parts, spot) == has_flaw(:gap, pieces, spot)
        and coverage.is_flawed(:overlap, parts, spot) == has_flaw(:overlap, pieces, spot)
    }
  } by {
    parts_have_the_same_flaws(pieces, placings, parts, spot)
  }

  parts
}

spec fn precedes(placing: Placing, piece: Int, down: Int, across: Int) -> Bool {
  placing.piece < piece
    or placing.piece == piece
      and (placing.down < down or placing.down == down and placing.across < across)
}

spec fn are_distinct(placings: [Placing]) -> Bool {
  every j in 0..placings.size {
    every i in 0..j { placings[i] != placings[j] }
  }
}

// Whether the list has each placing that reaches the grid, up to this one, and nothing after that.
spec fn is_complete_before(
  pieces: [Piece],
  placings: [Placing],
  piece: Int,
  down: Int,
  across: Int,
) -> Bool {
  (every placing in placings {
    placing.piece < pieces.size and precedes(placing, piece, down, across)
  })
    and every placing: Placing {
      every spot: Spot {
        if holds(grid, spot)
            and lies_on(pieces, placing, spot)
            and precedes(placing, piece, down, across) {
          placings.has(placing)
        }
      }
    }
}

fn placings_on_grid(pieces: [Piece]) -> List<Placing> {
  claim are_distinct(result)
  claim every placing in result { placing.piece < pieces.size }
  claim every placing: Placing {
    every spot: Spot {
      if holds(grid, spot) and lies_on(pieces, placing, spot) { result.has(placing) }
    }
  }

  var placings = List<Placing>()
  for index, piece in pieces {
    // Every piece before this one has all its placings.
    invariant is_complete_before(pieces, placings, index, -(1 << 64), 0)

    (first_down, end_down) = (piece.top.floor_div(rows), piece.bottom.ceil_div(rows))
    for down in first_down..end_down {
      invariant are_distinct(placings)
      invariant is_complete_before(pieces, placings, index, down, -(1 << 64))

      (first, end) = cells_across(piece, down)
      for across in first..end {
        invariant is_complete_before(pieces, placings, index, down, across)

        placings.push(Placing { piece: index, across, down })
      }
    }
  }

  placings
}

// The first cell that a piece may reach in one row of cells, and the one after the last.
fn cells_across(piece: Piece, down: Int) -> (Int, Int) {
  claim every y in max(piece.top, down * rows)..min(piece.bottom, (down + 1) * rows) {
    result.0 * columns <= column(piece.left, y) and column(piece.right, y) <= result.1 * columns
  }

  (top, last) = (max(piece.top, down * rows), min(piece.bottom, (down + 1) * rows) - 1)
  leftmost = min(piece.left.at(top), piece.left.at(last))
  rightmost = max(piece.right.at(top), piece.right.at(last))
  (Int(leftmost.floor_div(columns)), Int(rightmost.floor_div(columns)) + 1)
}

// The part of a piece that's in one row of cells, moved back onto the grid.
fn moved_back(piece: Piece, across: Int, down: Int) -> Piece {
  claim every spot: Spot {
    if holds(grid, spot) {
      covers(result, spot) == lies_on([piece], Placing { piece: 0, across, down }, spot)
    }
  }

  (back, up) = (columns * across, rows * down)
  Piece {
    top: max(piece.top - up, 0),
    bottom: min(piece.bottom - up, rows),
    left: Side { ..piece.left, x: piece.left.x - back, y: piece.left.y - up },
    right: Side { ..piece.right, x: piece.right.x - back, y: piece.right.y - up },
  }
}
