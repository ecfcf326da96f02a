// One path, with every edit that's been made to it. Edits name permanent points and never
// segments, which are worked out afresh whenever someone looks.
part proofs/path

import ./block_list { BlockList }
import ./layer { Layer, Patch, covered, covers_once, repainted, top_is_its_patch }
import ./markings { Markings, Sighting, shows }
import ./stamp { Stamp }
import ./stretch { Offset, Point, Span, Stretch, is_walk_of }
import ./survey { Drawing, Metres, Survey, lengths_add_up }

pub type Path {
  pub readonly whole: Stretch,
  pub readonly splits: BlockList<Point> = BlockList([]),
  pub readonly survey: Survey,
  // Whether each part now runs from its low point to its high one.
  pub readonly runs_upward: Layer<Bool>,
  pub readonly removals: Markings = Markings(),
  pub readonly notes: Markings = Markings(),
}
  claim every j in 0..@splits.items.size {
    every i in 0..j { @splits.items[i] < @splits.items[j] }
  }
  claim @whole.low == 0 and @survey.drawings.spans(@whole) and @runs_upward.spans(@whole)
  // The path changes direction only at its splits, so no segment runs both ways.
  claim every point: Point {
    if @whole.low < point < @whole.high and not @splits.items.has(point) {
      @runs_upward.top(point - 0.001) == @runs_upward.top(point)
    }
  }

// A part of a walk that has no junction inside it.
pub data Segment { span: Span, metres: Int, breaks: List<Sighting>, notes: List<Sighting> }

// Whether the path is just as it was drawn.
pub spec fn Path.is_fresh(self, stamp: Stamp, metres: Metres) -> Bool {
  @whole.high == Offset(metres)
    and @splits.items.is_empty()
    and (every ground: Point {
      if @whole.covers(ground) {
        @survey.drawings.top(ground) == (stamp, Drawing { stretch: @whole, metres })
          and @runs_upward.top(ground) == (stamp, true)
      }
    })
    and every other: Stamp, ground: Point {
      not @removals.knows(other)
        and not @removals.marks(other, ground)
        and not @notes.marks(other, ground)
    }
}

pub fn Path.new(stamp: Stamp, metres: Metres) -> Path {
  claim result.is_fresh(stamp, metres)
  claim result.survey.exact_length(result.whole.toward(true)) == metres

  whole = Stretch { low: 0, high: Offset(metres) }
  Path {
    whole,
    survey: Survey(stamp, Drawing { stretch: whole, metres }),
    runs_upward: Layer.new(Patch { stretch: whole, stamp, value: true }),
  }
}

pub spec fn Path.differs_only_in_splits(self, other: Path) -> Bool {
  @whole == other.whole
    and identical(@survey, other.survey)
    and identical(@runs_upward, other.runs_upward)
    and identical(@removals, other.removals)
    and identical(@notes, other.notes)
}

pub fn Path.split(edit self, point: Point) {
  claim every other: Point {
    @splits.items.has(other) == (other == point or (old @splits.items).has(other))
  }

  claim identical(self, Path { ..old self, splits: @splits })

  at = @splits.partition_point(split => split < point)
  if @splits.get(at) != point { @splits.replace_range(at, at, [point]) }
}

pub fn Path.redraw(edit self, stamp: Stamp, drawing: Drawing) {
  claim every ground: Point {
    given = if drawing.stretch.covers(ground) { some(drawing) } else { none }
    @survey.drawings.top(ground) == covered((old @survey).drawings.top(ground), stamp, given)
  }

  claim identical(self, Path { ..old self, survey: @survey })

  @survey.redraw(stamp, drawing)
}

// Whether `point` is one of the path's ends or splits.
pub fn Path.has_junction(self, point: Point) -> Bool {
  claim result == (point == @whole.low or point == @whole.high or @splits.items.has(point))

  point == @whole.low
    or point == @whole.high
    or @splits.get(@splits.partition_point(split => split < point)) == point
}

// Whether this ground now runs toward the path's higher points. It's none past the path's end.
pub spec fn Path.rises_at(self, ground: Point) -> Bool? { (try @runs_upward.top(ground)).1 }

// Whether all of the span's ground now runs the other way.
pub spec fn Path.runs_against(self, span: Span) -> Bool {
  every ground: Point {
    if span.stretch().covers(ground) { @rises_at(ground) == not span.is_rising() }
  }
}

// Whether the spans are on just the path's ground in `stretch`, and all go against it.
pub spec fn Path.is_reversal(self, spans: [Span], stretch: Stretch) -> Bool {
  (every span in spans { stretch.includes(span.stretch()) and @runs_against(span) })
    and every ground: Point {
      if stretch.covers(ground) and @whole.covers(ground) {
        any span in spans { span.stretch().covers(ground) }
      }
    }
}

// The directions that would reverse each segment of `stretch`. An edit carries these, and not the
// order "turn round", so that two hikers who make the same reversal don't undo each other.
pub fn Path.reversal(self, stretch: Stretch) -> List<Span> {
  claim @is_reversal(result, stretch)
  claim if @has_junction(stretch.low) and @has_junction(stretch.high) {
    every span in result { @has_junction(span.from) and @has_junction(span.to) }
  }

  patches = @runs_upward.over(stretch)
  var spans = List<Span>()
  for i, patch in patches {
    invariant (spans.size == 0) == (i == 0)
    invariant every span in spans { stretch.includes(span.stretch()) and @runs_against(span) }
    invariant if i > 0 {
      spans[spans.size - 1].stretch().high == min(patches[i - 1].stretch.high, stretch.high)
    }

    invariant if i > 0 {
      spans[0].stretch().low == max(patches[0].stretch.low, stretch.low)
    }

    invariant every j in 1..spans.size {
      spans[j - 1].stretch().high == spans[j].stretch().low
        and @has_junction(spans[j].stretch().low)
    }

    part = patch.stretch.overlap(stretch) else panic("only overlapping patches were chosen")
    prove every ground: Point {
      if part.covers(ground) { @rises_at(ground) == patch.value }
    } by {
      top_is_its_patch(@runs_upward, ground)
    }

    if edit spans.last() is some(last) and last.is_rising() != patch.value {
      last = Stretch { low: last.stretch().low, high: part.high }.toward(not patch.value)
    } else {
      prove if i > 0 {
        @rises_at(part.low - 0.001) == not patch.value
          and @rises_at(part.low) == patch.value
          and @has_junction(part.low)
      }

      spans.push(part.toward(not patch.value))
    }
  }

  prove every ground: Point {
    if stretch.covers(ground) and @whole.covers(ground) {
      any span in spans { span.stretch().covers(ground) }
    }
  } by {
    top_is_its_patch(@runs_upward, ground)
    covers_once(@runs_upward, @whole, ground)
    chain_covers(spans, ground)
  }

  spans
}

// Whether the last of the spans that's on this ground rises.
pub spec fn direction_in(spans: [Span], ground: Point) -> Bool? {
  last = try spans.last()
  if last.stretch().covers(ground) {
    last.is_rising()
  } else {
    direction_in(spans[..spans.size - 1], ground)
  }
}

// Makes each span's ground run its way, except where a later reversal got there first.
pub fn Path.orient(edit self, stamp: Stamp, spans: [Span]) {
  claim every ground: Point {
    @runs_upward.top(ground)
      == covered((old @runs_upward).top(ground), stamp, direction_in(spans, ground))
  }

  claim identical(self, Path { ..old self, runs_upward: @runs_upward })

  for span in spans {
    if not (@has_junction(span.from) and @has_junction(span.to)) {
      panic("a reversal arrives after the splits at its ends")
    }

    @runs_upward.paint(Patch { stretch: span.stretch(), stamp, value: span.is_rising() })
  }
}

// Whether a segment's span goes the way that the segment itself now runs.
pub fn Path.is_forward(self, span: Span) -> Bool {
  claim if @whole.includes(span.stretch())
      and every split in @splits.items { not span.passes(split) } {
    every ground: Point {
      if span.stretch().covers(ground) { result == (@rises_at(ground) == span.is_rising()) }
    }
  }

  proof top_is_its_patch(@runs_upward, span.stretch().low)
  prove every ground: Point {
    if @whole.includes(span.stretch())
        and (every split in @splits.items { not span.passes(split) })
        and span.stretch().covers(ground) {
      @rises_at(ground) == @rises_at(span.stretch().low)
    }
  } by {
    runs_one_way(self, span.stretch().low, ground)
  }

  @runs_upward.over(span.stretch())[0].value == span.is_rising()
}

pub fn Path.remove(edit self, stamp: Stamp, stretch: Stretch, reason: Str) {
  @removals.add(stamp, stretch, reason)
}

// Lifts only the removals that the hiker had seen. One that's made meanwhile may be about new
// damage, so it stands.
pub fn Path.restore(edit self, seen: [Stamp], stretch: Stretch) { @removals.erase(seen, stretch) }

pub fn Path.add_note(edit self, stamp: Stamp, stretch: Stretch, text: Str) {
  @notes.add(stamp, stretch, text)
}

// Whether the segment shows each removal and note that's on its ground, just there, and no others.
pub spec fn Path.is_marked_rightly(self, segment: Segment) -> Bool {
  every stamp: Stamp, ground: Point {
    is_walked = segment.span.stretch().covers(ground)
    shows(segment.breaks, stamp, ground) == (is_walked and @removals.marks(stamp, ground))
      and shows(segment.notes, stamp, ground) == (is_walked and @notes.marks(stamp, ground))
  }
}

// Whether any of the span's ground is removed.
pub spec fn Path.has_removal_on(self, span: Span) -> Bool {
  any stamp: Stamp, ground: Point {
    span.stretch().covers(ground) and @removals.marks(stamp, ground)
  }
}

pub fn Path.is_open(self, span: Span) -> Bool {
  claim result == not @has_removal_on(span)

  @removals.along(span).is_empty()
}

fn Path.segment(self, span: Span) -> Segment {
  claim result.span == span and result.metres == @survey.exact_length(span)
  claim @is_marked_rightly(result)

  Segment {
    span,
    metres: @survey.length(span),
    breaks: @removals.along(span),
    notes: @notes.along(span),
  }
}

// The splits that the span passes.
fn Path.splits_on(self, span: Span) -> List<Point> {
  claim result.is_sorted()
  claim every point: Point {
    result.has(point) == (@splits.items.has(point) and span.passes(point))
  }

  Stretch { low, high } = span.stretch()
  start = @splits.partition_point(split => split <= low)
  end = @splits.partition_point(split => split < high)
  @splits.between(start, end).map(split => copy split)
}

// Translates a span into the segments that someone who walks it now would follow.
pub fn Path.walk(self, span: Span) -> List<Segment> {
  claim is_walk_of(result.map(segment => segment.span), span)
  claim every segment in result {
    span.stretch().includes(segment.span.stretch()) and segment.span.is_rising() == span.is_rising()
  }

  claim every segment in result {
    every split in @splits.items { not segment.span.passes(split) }
  }

  claim every segment in result {
    (segment.span.to == span.to or @splits.items.has(segment.span.to))
      and segment.metres == @survey.exact_length(segment.span)
  }

  claim every ground: Point {
    result.count(segment => segment.span.stretch().covers(ground))
      == if span.stretch().covers(ground) { 1 } else { 0 }
  }

  claim result.sum(segment => segment.metres) == @survey.exact_length(span)
  claim every segment in result { @is_marked_rightly(segment) }
  claim result.any(segment => not segment.breaks.is_empty()) == @has_removal_on(span)

  pieces = span.cut(@splits_on(span))
  proof lengths_add_up(@survey, pieces, span)
  var segments = List<Segment>()
  for i, piece in pieces {
    invariant segments.map(segment => segment.span) == pieces[..i]
    invariant segments.sum(segment => segment.metres)
      == pieces[..i].sum(done => @survey.exact_length(done))
    invariant every ground: Point {
      segments.count(segment => segment.span.stretch().covers(ground))
        == pieces[..i].count(done => done.stretch().covers(ground))
    }

    segments.push(@segment(piece))
  }

  proof broken_just_if_removed(self, span, segments)
  segments
}

// All of the path's segments, from its point 0 upward, each in the direction that it now runs.
pub fn Path.segments(self) -> List<Segment> {
  @whole.toward(true)
    .cut(@splits.list())
    .map(span => @segment(span.stretch().toward(@is_forward(span))))
}
