// Lemmas about mending a route one leg at a time.
part of detour

proof fn one_more_leg(atlas: Atlas, pieces: [Piece], legs: [Piece], more: [Piece], leg: Piece) {
  require is_mending_of(atlas, pieces, legs) and stands_for(atlas, more, leg)
  claim is_mending_of(atlas, pieces + more, legs + [leg])
}

proof fn unchanged_is_mending(atlas: Atlas, legs: [Piece]) {
  claim is_mending_of(atlas, legs, legs)

  if legs.size > 0 { unchanged_is_mending(atlas, legs[..legs.size - 1]) }
}
