// The lemmas behind folding.stet's claims.
part of folding

proof fn parts_have_the_same_flaws(
  pieces: [Piece],
  placings: [Placing],
  parts: [Piece],
  spot: Spot,
) {
  require are_distinct(placings), parts.size == placings.size
  require every placing: Placing {
    if lies_on(pieces, placing, spot) { placings.has(placing) }
  }

  require every i in 0..parts.size { covers(parts[i], spot) == lies_on(pieces, placings[i], spot) }
  claim coverage.is_flawed(:gap, parts, spot) == has_flaw(:gap, pieces, spot)
  claim coverage.is_flawed(:overlap, parts, spot) == has_flaw(:overlap, pieces, spot)

  two_layers_are_two_pieces(parts, spot)
}

proof fn two_layers_are_two_pieces(parts: [Piece], spot: Spot) {
  claim (coverage.layers(parts, spot) >= 1) == any i in 0..parts.size { covers(parts[i], spot) }
  claim (coverage.layers(parts, spot) >= 2) == any j in 0..parts.size {
    covers(parts[j], spot) and any i in 0..j { covers(parts[i], spot) }
  }

  if parts.size > 0 { two_layers_are_two_pieces(parts[..parts.size - 1], spot) }
}
