// Lemmas about mending a route one leg at a time.
part of detour

proof fn one_more_leg(atlas: Atlas, pieces: [Leg], legs: [Leg], more: [Leg], leg: Leg) {
  require is_mending_of(atlas, pieces, legs) and stands_for(atlas, more, leg)
  claim is_mending_of(atlas, pieces + more, legs + [leg])

  prove (pieces + more)[..pieces.size] == pieces and (pieces + more)[pieces.size..] == more
}

proof fn unchanged_is_mending(atlas: Atlas, legs: [Leg]) {
  claim is_mending_of(atlas, legs, legs)

  if legs.last() is some(leg) {
    earlier = legs[..legs.size - 1]
    unchanged_is_mending(atlas, earlier)
    one_more_leg(atlas, earlier, earlier, [leg], leg)
  }
}
