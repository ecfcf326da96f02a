// How far apart a path's points are, now that some of its stretches may have been redrawn.
import ./layer { Layer, Patch }
import ./stamp { Stamp }
import ./stretch { Point, Span, Stretch, is_walk_of, max_metres }

pub type Metres = Int where 1 <= it <= max_metres

// A stretch and its length, with its points spread evenly along it.
pub data Drawing { stretch: Stretch, metres: Metres }

// How far along the drawing `point` is, rounded down to a whole metre.
fn Drawing.distance_to(self, point: Point) -> Int {
  @metres * (point - @stretch.low).units / (@stretch.high - @stretch.low).units
}

// A drawing that's partly covered by a later one keeps its own spacing on the rest.
pub type Survey { drawings: Layer<Drawing> }

pub fn Survey.new(stamp: Stamp, drawing: Drawing) -> Survey {
  Survey { drawings: Layer.new(Patch { stretch: drawing.stretch, stamp, value: drawing }) }
}

pub fn Survey.redraw(edit self, stamp: Stamp, drawing: Drawing) {
  @drawings.paint(Patch { stretch: drawing.stretch, stamp, value: drawing })
}

// How many of the patch's metres come before `point`.
fn metres_before(patch: Patch<Drawing>, point: Point) -> Int {
  Stretch { low, high } = patch.stretch
  if point <= low { return 0 }
  patch.value.distance_to(min(point, high)) - patch.value.distance_to(low)
}

// How far `point` is from the path's point 0.
spec fn Survey.position(self, point: Point) -> Int {
  @drawings.patches.sum(patch => metres_before(patch, point))
}

pub spec fn Survey.exact_length(self, span: Span) -> Int {
  climb = @position(span.to) - @position(span.from)
  if span.is_rising() { climb } else { -climb }
}

fn Survey.distance_to(self, point: Point) -> Int {
  claim result == @position(point)

  @drawings.patches.sum(patch => metres_before(patch, point))
}

// Every length is a difference of two distances, and is never rounded by itself. That's why the
// lengths of a span's pieces add up to its own, wherever it's cut.
pub fn Survey.length(self, span: Span) -> Int {
  claim result == @exact_length(span)
  claim result >= 0

  stretch = span.stretch()
  @distance_to(stretch.high) - @distance_to(stretch.low)
}

pub proof fn lengths_add_up(survey: Survey, pieces: [Span], whole: Span) {
  require is_walk_of(pieces, whole)
  claim pieces.sum(piece => survey.exact_length(piece)) == survey.exact_length(whole)

  climbs_add_up(survey, pieces, whole.is_rising())
}

proof fn climbs_add_up(survey: Survey, pieces: [Span], is_rising: Bool) {
  require pieces.size > 0
  require every i in 1..pieces.size { pieces[i - 1].to == pieces[i].from }
  require every piece in pieces { piece.is_rising() == is_rising }

  spec climb = survey.position(pieces[pieces.size - 1].to) - survey.position(pieces[0].from)
  claim pieces.sum(piece => survey.exact_length(piece)) == if is_rising { climb } else { -climb }

  if pieces.size > 1 { climbs_add_up(survey, pieces[..pieces.size - 1], is_rising) }
}
