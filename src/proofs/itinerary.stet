// Lemmas about joining one leg's stages to those before it.
part of itinerary

proof fn joined_pieces(pieces: [Leg], legs: [Leg], more: [Leg], leg: Leg) {
  require are_pieces_of(pieces, legs)
  require is_walk_of(more.map(piece => piece.span), leg.span)
    and every piece in more { piece.path == leg.path and piece.is_detour == leg.is_detour }
  claim are_pieces_of(pieces + more, legs + [leg])
  decreases more.size

  last = more[more.size - 1]
  if more.size > 1 {
    rest = Leg { ..leg, span: Span { from: leg.span.from, to: last.span.from } }
    joined_pieces(pieces, legs, more[..more.size - 1], rest)
  }
}

pub proof fn joined_legs_meet(atlas: Atlas, a: [Leg], b: [Leg]) {
  require legs_meet(atlas.trails, a) and legs_meet(atlas.trails, b)
  require if a.last() is some(last) and b.first() is some(next) {
    junction_on(atlas.trails, last.path, last.span.to)
      == junction_on(atlas.trails, next.path, next.span.from)
  }

  claim legs_meet(atlas.trails, a + b)
}

pub proof fn true_before_split(after: Atlas, before: Atlas, place: Place, stage: Stage) {
  require is_true_to(after, stage)
  require is_split_of(
    after.trails.get(stage.path),
    before.trails.get(stage.path),
    stage.path,
    place,
  )
  claim is_true_to(before, stage)
}
