// The lemmas behind cell.stet's claims.
part of cell

proof fn sliding_keeps_repeats(kept: Point, before: Point, after: Point, steps: Int) {
  require after.x == before.x - steps * kept.x, after.y == before.y - steps * kept.y
  claim every shift: Point {
    is_repeat(kept, after, shift) == is_repeat(kept, before, shift)
  }

  prove every shift: Point {
    every counts: Counts {
      if leads_to(kept, before, counts, shift) { is_repeat(kept, after, shift) }
    }
  } by {
    prove leads_to(
      kept,
      after,
      Counts { ..counts, of_first: counts.of_first + steps * counts.of_second },
      shift,
    )
  }

  prove every shift: Point {
    every counts: Counts {
      if leads_to(kept, after, counts, shift) { is_repeat(kept, before, shift) }
    }
  } by {
    prove leads_to(
      kept,
      before,
      Counts { ..counts, of_first: counts.of_first - steps * counts.of_second },
      shift,
    )
  }
}

proof fn swapping_keeps_repeats(first: Point, second: Point) {
  claim every shift: Point {
    is_repeat(first, second, shift) == is_repeat(second, first, shift)
  }

  prove every shift: Point {
    every counts: Counts {
      leads_to(first, second, counts, shift) == leads_to(
        second,
        first,
        Counts { of_first: counts.of_second, of_second: counts.of_first },
        shift,
      )
    }
  }
}

proof fn flipping_keeps_repeats(kept: Point, before: Point, after: Point) {
  require after.x == -before.x, after.y == -before.y
  claim every shift: Point {
    is_repeat(kept, after, shift) == is_repeat(kept, before, shift)
  }

  prove every shift: Point {
    every counts: Counts {
      leads_to(kept, before, counts, shift)
        == leads_to(kept, after, Counts { ..counts, of_second: -counts.of_second }, shift)
    }
  }
}

// Rounded down.
spec fn is_quotient(quotient: Int, dividend: Int, divisor: Int) -> Bool {
  quotient * divisor <= dividend < (quotient + 1) * divisor
}

proof fn quotient_moves_by(cross: Int, area: Int, from: Int, to: Int, cells: Int) {
  require area > 0, is_quotient(from, cross * rows, area)
  require is_quotient(to, (cross + cells * area) * rows, area)
  claim to == from + cells * rows
}
