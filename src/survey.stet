// How far apart a path's points are, now that some of its stretches may have been redrawn.
part proofs/survey

import ./layer { Layer, Patch, repainted, top_is_its_patch }
import ./stamp { Stamp }
import ./stretch { Point, Span, Stretch, is_walk_of, max_metres }

pub type Metres = Int where 1 <= it <= max_metres

// A stretch and its length, with its points spread evenly along it.
pub data Drawing { stretch: Stretch, metres: Metres }

// How far along the drawing `point` is, rounded down to a whole metre.
fn Drawing.distance_to(self, point: Point) -> Int {
  spec width = (@stretch.high - @stretch.low).units
  claim if point >= @stretch.low {
    result * width <= @metres * (point - @stretch.low).units < (result + 1) * width
  }

  @metres * (point - @stretch.low).units / (@stretch.high - @stretch.low).units
}

// A drawing that's partly covered by a later one keeps its own spacing on the rest.
pub type Survey { pub readonly drawings: Layer<Drawing> }

pub fn Survey.new(stamp: Stamp, drawing: Drawing) -> Survey {
  claim result.drawings.spans(drawing.stretch)
  claim result.exact_length(drawing.stretch.toward(true)) == drawing.metres

  Survey { drawings: Layer.new(Patch { stretch: drawing.stretch, stamp, value: drawing }) }
}

// Whether the path has all of this ground, and none of it was drawn later than `stamp`.
pub spec fn Survey.is_older(self, stretch: Stretch, stamp: Stamp) -> Bool {
  every ground: Point {
    if stretch.covers(ground) {
      @drawings.top(ground) is some((drawn, _)) and not drawn > stamp
    }
  }
}

// Whether all of this ground was drawn later than `stamp`, or is outside the redrawn stretch.
pub spec fn Survey.is_spared(self, part: Stretch, stamp: Stamp, redrawn: Stretch) -> Bool {
  every ground: Point {
    if part.covers(ground) and redrawn.covers(ground) {
      @drawings.top(ground) is some((drawn, _)) and drawn > stamp
    }
  }
}

pub fn Survey.redraw(edit self, stamp: Stamp, drawing: Drawing) {
  spec patch = Patch { stretch: drawing.stretch, stamp, value: drawing }
  claim every whole: Stretch { @drawings.spans(whole) == (old @drawings).spans(whole) }
  claim every ground: Point {
    @drawings.top(ground) == repainted((old @drawings).top(ground), patch, ground)
  }

  // The stretch gets its new length, unless a later redraw got there first.
  claim if (old self).is_older(drawing.stretch, stamp) {
    @exact_length(drawing.stretch.toward(true)) == drawing.metres
  }

  // Each part that it wins gets its even share of that length.
  claim every span: Span {
    part = span.stretch()
    if drawing.stretch.includes(part) and (old self).is_older(part, stamp) {
      @exact_length(span) == drawing.distance_to(part.high) - drawing.distance_to(part.low)
    }
  }

  // The rest of the path keeps its own.
  claim every span: Span {
    if (old self).is_spared(span.stretch(), stamp, drawing.stretch) {
      @exact_length(span) == (old self).exact_length(span)
    }
  }

  spec before = self
  @drawings.paint(Patch { stretch: drawing.stretch, stamp, value: drawing })
  prove every span: Span {
    if drawing.stretch.includes(span.stretch()) and before.is_older(span.stretch(), stamp) {
      @exact_length(span)
        == drawing.distance_to(span.stretch().high) - drawing.distance_to(span.stretch().low)
    }
  } by {
    climb_under_one_drawing(self, drawing, span.stretch().low, span.stretch().high)
  }

  prove every span: Span {
    if before.is_spared(span.stretch(), stamp, drawing.stretch) {
      @exact_length(span) == before.exact_length(span)
    }
  } by {
    same_drawings_same_length(self, before, span)
  }
}

// How many of the patch's metres come before `point`.
fn metres_before(patch: Patch<Drawing>, point: Point) -> Int {
  Stretch { low, high } = patch.stretch
  if point <= low { return 0 }
  patch.value.distance_to(min(point, high)) - patch.value.distance_to(low)
}

fn metres_on(patch: Patch<Drawing>, stretch: Stretch) -> Int {
  claim result >= 0

  metres_before(patch, stretch.high) - metres_before(patch, stretch.low)
}

// How far `point` is from the path's point 0.
spec fn Survey.position(self, point: Point) -> Int {
  @drawings.patches.items.sum(patch => metres_before(patch, point))
}

pub spec fn Survey.exact_length(self, span: Span) -> Int {
  climb = @position(span.to) - @position(span.from)
  if span.is_rising() { climb } else { -climb }
}

// Every length is a difference of two distances, and is never rounded by itself. That's why the
// lengths of a span's pieces add up to its own, wherever it's cut.
pub fn Survey.length(self, span: Span) -> Int {
  claim result == @exact_length(span)
  claim result >= 0

  stretch = span.stretch()
  spec overlapping = @drawings.positions(stretch)
  spec first = @drawings.patches.index(overlapping.0) else 0
  spec end = @drawings.patches.index(overlapping.1) else 0
  proof only_overlaps_count(@drawings.patches.items, first, end, stretch)
  @drawings.over(stretch).sum(patch => metres_on(patch, stretch))
}

// How far each of the points is from the start of `span`, which they have to be on. The span is
// measured just once, however many there are.
pub fn Survey.distances(self, span: Span, points: [Point]) -> Map<Point, Int> {
  var distances = Map<Point, Int>(), here = span.from, walked = 0
  for point in points.sorted_by(point => (point - span.from).abs()) {
    if point != here { walked += @length(Span { from: here, to: point }) }
    here = point
    distances[point] = walked
  }

  distances
}

pub proof fn lengths_add_up(survey: Survey, pieces: [Span], whole: Span) {
  require is_walk_of(pieces, whole)
  claim pieces.sum(piece => survey.exact_length(piece)) == survey.exact_length(whole)

  climbs_add_up(survey, pieces, whole.is_rising())
}

// A length depends only on which drawings are on top, and not on how they're cut into patches.
pub proof fn same_drawings_same_length(a: Survey, b: Survey, span: Span) {
  require every ground: Point {
    if span.stretch().covers(ground) { a.drawings.top(ground) == b.drawings.top(ground) }
  }

  claim a.exact_length(span) == b.exact_length(span)

  same_drawings_same_climb(a, b, span.stretch().low, span.stretch().high)
}
