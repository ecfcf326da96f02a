// Lemmas about distances. Most go up the path a thousandth at a time.
part of survey

proof fn climbs_add_up(survey: Survey, pieces: [Span], is_rising: Bool) {
  require pieces.size > 0
  require every i in 1..pieces.size { pieces[i - 1].to == pieces[i].from }
  require every piece in pieces { piece.is_rising() == is_rising }

  spec climb = survey.position(pieces[pieces.size - 1].to) - survey.position(pieces[0].from)
  claim pieces.sum(piece => survey.exact_length(piece)) == if is_rising { climb } else { -climb }

  if pieces.size > 1 { climbs_add_up(survey, pieces[..pieces.size - 1], is_rising) }
}

// The patches outside `first..end` add nothing to the length of a stretch that they aren't on.
proof fn only_overlaps_count(row: [Patch<Drawing>], first: Int, end: Int, stretch: Stretch) {
  require 0 <= first <= end <= row.size
  require every i, patch in row {
    first <= i < end or patch.stretch.high <= stretch.low or stretch.high <= patch.stretch.low
  }

  claim row[first..end].sum(patch => metres_on(patch, stretch))
    == row.sum(patch => metres_before(patch, stretch.high))
      - row.sum(patch => metres_before(patch, stretch.low))

  if row.size > 0 {
    last = row.size - 1
    only_overlaps_count(row[..last], min(first, last), min(end, last), stretch)
  }
}

// What the thousandth above `ground` adds to the distance.
spec fn Drawing.step(self, ground: Point) -> Int {
  if ground < max_metres { @distance_to(ground + 0.001) - @distance_to(ground) } else { 0 }
}

proof fn one_step(survey: Survey, ground: Point) {
  require ground < max_metres
  claim survey.position(ground + 0.001) - survey.position(ground)
    == if survey.drawings.top(ground) is some((_, drawing)) { drawing.step(ground) } else { 0 }

  top_is_its_patch(survey.drawings, ground)
  step_in_row(survey.drawings.patches.items, ground)
}

proof fn step_in_row(row: [Patch<Drawing>], ground: Point) {
  require ground < max_metres and layer.is_row(row)

  spec climb = row.sum(patch => metres_before(patch, ground + 0.001))
    - row.sum(patch => metres_before(patch, ground))
  claim every patch in row {
    if patch.stretch.covers(ground) { climb == patch.value.step(ground) }
  }

  claim if every patch in row { not patch.stretch.covers(ground) } { climb == 0 }

  if row.size > 0 { step_in_row(row[..row.size - 1], ground) }
}

proof fn climb_under_one_drawing(survey: Survey, drawing: Drawing, low: Point, high: Point) {
  require low <= high
  require every ground: Point {
    if low <= ground < high {
      survey.drawings.top(ground) is some((_, top)) and top == drawing
    }
  }

  claim survey.position(high) - survey.position(low)
    == drawing.distance_to(high) - drawing.distance_to(low)
  decreases (high - low).units

  if low < high {
    one_step(survey, low)
    climb_under_one_drawing(survey, drawing, low + 0.001, high)
  }
}

proof fn same_drawings_same_climb(a: Survey, b: Survey, low: Point, high: Point) {
  require low <= high
  require every ground: Point {
    if low <= ground < high { a.drawings.top(ground) == b.drawings.top(ground) }
  }

  claim a.position(high) - a.position(low) == b.position(high) - b.position(low)
  decreases (high - low).units

  if low < high {
    one_step(a, low)
    same_drawings_same_climb(a, b, low + 0.001, high)
  }
}
