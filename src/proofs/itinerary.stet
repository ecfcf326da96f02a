// Lemmas about joining one piece's stages to those before it.
part of itinerary

proof fn joined_pieces(cuts: [Piece], walk: [Piece], more: [Piece], piece: Piece) {
  require are_pieces_of(cuts, walk)
  require is_walk_of(more.map(cut => cut.span), piece.span)
    and every cut in more { cut.path == piece.path and cut.is_detour == piece.is_detour }
  claim are_pieces_of(cuts + more, walk + [piece])
  decreases more.size

  last = more[more.size - 1]
  if more.size > 1 {
    rest = Piece { ..piece, span: Span { from: piece.span.from, to: last.span.from } }
    joined_pieces(cuts, walk, more[..more.size - 1], rest)
  }
}

pub proof fn joined_pieces_meet(atlas: Atlas, a: [Piece], b: [Piece]) {
  require pieces_meet(atlas.trails, a) and pieces_meet(atlas.trails, b)
  require if a.last() is some(last) and b.first() is some(next) {
    junction_on(atlas.trails, last.path, last.span.to)
      == junction_on(atlas.trails, next.path, next.span.from)
  }

  claim pieces_meet(atlas.trails, a + b)
}

pub proof fn true_before_split(after: Atlas, before: Atlas, place: Place, stage: Stage) {
  require is_true_to(after, stage)
  require is_split_of(
    after.trails.get(stage.path),
    before.trails.get(stage.path),
    stage.path,
    place,
  )
  claim is_true_to(before, stage)
}
