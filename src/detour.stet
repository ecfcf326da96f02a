// The best way to walk a route, round whatever breaks a device knows of.
part proofs/detour

import ./atlas { Atlas, junction_on, pieces_meet }
import ./change { Piece }
import ./directory { Name }
import ./itinerary { uses_removed_ground }
import ./park { Park }
import ./search

// Whether `pieces` lead from the leg's first junction to its last, with no gap or removed ground.
spec fn is_way_round(atlas: Atlas, pieces: [Piece], leg: Piece) -> Bool {
  first = pieces.first() else return false
  last = pieces[pieces.size - 1]
  pieces_meet(atlas.trails, pieces)
    and (every piece in pieces { not uses_removed_ground(atlas, piece) })
    and junction_on(atlas.trails, first.path, first.span.from)
      == junction_on(atlas.trails, leg.path, leg.span.from)
    and junction_on(atlas.trails, last.path, last.span.to)
      == junction_on(atlas.trails, leg.path, leg.span.to)
}

spec fn stands_for(atlas: Atlas, pieces: [Piece], leg: Piece) -> Bool {
  pieces == [leg] or (uses_removed_ground(atlas, leg) and is_way_round(atlas, pieces, leg))
}

// Whether `pieces` are each of `legs` in turn, either as it is or, if it's broken, by a way round.
// So they reach each junction that the legs' hiker named, in order.
pub spec fn is_mending_of(atlas: Atlas, pieces: [Piece], legs: [Piece]) -> Bool {
  leg = legs.last() else return pieces.is_empty()
  any cut in 0..pieces.size {
    is_mending_of(atlas, pieces[..cut], legs[..legs.size - 1])
      and stands_for(atlas, pieces[cut..], leg)
  }
}

// Starts afresh from the route as it was first suggested, and mends each leg by itself.
pub fn walk(atlas: Atlas, route: Name) -> List<Piece> {
  claim pieces_meet(atlas.trails, result)
  claim atlas.routes.get(route) is some(found)
    and is_mending_of(atlas, result, found.suggested)
    and every piece in result {
      found.suggested.has(piece) or not uses_removed_ground(atlas, piece)
    }

  legs = atlas.routes.at(route).suggested
  prove pieces_meet(atlas.trails, legs)
  if legs.all(leg => atlas.is_open(leg)) {
    proof unchanged_is_mending(atlas, legs)
    return legs
  }

  park = Park(atlas)
  var mended = List<Piece>()
  for i, leg in legs {
    invariant pieces_meet(atlas.trails, mended) and is_mending_of(atlas, mended, legs[..i])
    invariant every piece in mended { legs.has(piece) or not uses_removed_ground(atlas, piece) }
    invariant if mended.last() is some(last) {
      i > 0
        and junction_on(atlas.trails, last.path, last.span.to)
          == junction_on(atlas.trails, legs[i - 1].path, legs[i - 1].span.to)
    }

    pieces = mend(atlas, park, leg)
    proof itinerary.joined_pieces_meet(atlas, mended, pieces)
    proof one_more_leg(atlas, mended, legs[..i], pieces, leg)
    mended.append(pieces)
  }

  mended
}

// A leg that's unbroken, or that no detours can clear, stays as it is.
fn mend(atlas: Atlas, park: Park, leg: Piece) -> List<Piece> {
  claim stands_for(atlas, result, leg)

  if atlas.is_open(leg) { return [leg] }
  pieces = search.best_walk(atlas, park, leg) else return [leg]
  if not can_replace(atlas, pieces, leg) { panic("the search finds an open walk with no gap") }
  pieces
}

fn can_replace(atlas: Atlas, pieces: [Piece], leg: Piece) -> Bool {
  claim result == is_way_round(atlas, pieces, leg)

  first = pieces.first() else return false
  last = pieces[pieces.size - 1]
  atlas.can_follow(pieces)
    and pieces.all(piece => atlas.is_open(piece))
    and atlas.junction_at(first.path, first.span.from) == atlas.junction_at(leg.path, leg.span.from)
    and atlas.junction_at(last.path, last.span.to) == atlas.junction_at(leg.path, leg.span.to)
}
