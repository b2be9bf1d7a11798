// The lemmas behind folding.stet's claims.
part of folding

proof fn parts_have_the_same_flaws(
  trapezoids: [Trapezoid],
  placings: [Placing],
  parts: [Trapezoid],
  spot: Spot,
) {
  require are_distinct(placings), parts.size == placings.size
  require every placing: Placing {
    if lies_on(trapezoids, placing, spot) { placings.has(placing) }
  }

  require every i in 0..parts.size {
    covers(parts[i], spot) == lies_on(trapezoids, placings[i], spot)
  }

  claim coverage.is_flawed(:gap, parts, spot) == has_flaw(:gap, trapezoids, spot)
  claim coverage.is_flawed(:overlap, parts, spot) == has_flaw(:overlap, trapezoids, spot)

  two_layers_are_two_trapezoids(parts, spot)
}

proof fn two_layers_are_two_trapezoids(parts: [Trapezoid], spot: Spot) {
  claim (coverage.layers(parts, spot) >= 1) == any i in 0..parts.size { covers(parts[i], spot) }
  claim (coverage.layers(parts, spot) >= 2) == any j in 0..parts.size {
    covers(parts[j], spot) and any i in 0..j { covers(parts[i], spot) }
  }

  if parts.size > 0 { two_layers_are_two_trapezoids(parts[..parts.size - 1], spot) }
}
