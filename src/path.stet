// One path, with every edit that's been made to it. Edits name permanent points and never
// segments, which are worked out afresh whenever someone looks.
import ./layer { Layer, Patch }
import ./markings { Markings, Sighting, shows }
import ./stamp { Stamp }
import ./stretch { Offset, Point, Span, Stretch, is_walk_of }
import ./survey { Drawing, Metres, Survey, lengths_add_up }

pub type Path {
  pub readonly whole: Stretch,
  pub readonly splits: List<Point> = [],
  pub readonly survey: Survey,
  runs_upward: Layer<Bool>,  // Whether each part now runs from its low point to its high one.
  pub readonly removals: Markings = Markings(),
  pub readonly notes: Markings = Markings(),
}
  claim @splits.is_sorted()

// A part of a walk that has no junction inside it.
pub data Segment { span: Span, metres: Int, breaks: List<Sighting>, notes: List<Sighting> }

pub fn Path.new(stamp: Stamp, metres: Metres) -> Path {
  whole = Stretch { low: 0, high: Offset(metres) }
  Path {
    whole,
    survey: Survey(stamp, Drawing { stretch: whole, metres }),
    runs_upward: Layer.new(Patch { stretch: whole, stamp, value: true }),
  }
}

pub fn Path.split(edit self, point: Point) {
  claim every other: Point {
    @splits.has(other) == (other == point or (old @splits).has(other))
  }

  claim identical(self, Path { ..old self, splits: @splits })

  at = @splits.partition_point(split => split < point)
  if @splits.get(at) != point { @splits.insert(at, point) }
}

pub fn Path.redraw(edit self, stamp: Stamp, drawing: Drawing) { @survey.redraw(stamp, drawing) }

// The directions that would reverse each segment of `stretch`. An edit carries these, and not the
// order "turn round", so that two hikers who make the same reversal don't undo each other.
pub fn Path.reversal(self, stretch: Stretch) -> List<Span> {
  @runs_upward.over(stretch).chunks_by(patch => patch.value).map(run => {
    low = max(run[0].stretch.low, stretch.low)
    high = min(run[run.size - 1].stretch.high, stretch.high)
    Stretch { low, high }.toward(not run[0].value)
  })
}

// The span's ends have to be junctions, so that no segment ever runs both ways.
pub fn Path.orient(edit self, stamp: Stamp, span: Span) {
  @runs_upward.paint(Patch { stretch: span.stretch(), stamp, value: span.is_rising() })
}

// Whether a segment's span goes the way that the segment itself now runs.
pub fn Path.is_forward(self, span: Span) -> Bool {
  @runs_upward.over(span.stretch())[0].value == span.is_rising()
}

pub fn Path.remove(edit self, stamp: Stamp, stretch: Stretch, reason: Str) {
  @removals.add(stamp, stretch, reason)
}

// Lifts only the removals that the hiker had seen. One that's made meanwhile may be about new
// damage, so it stands.
pub fn Path.restore(edit self, seen: [Stamp], stretch: Stretch) { @removals.erase(seen, stretch) }

pub fn Path.add_note(edit self, stamp: Stamp, stretch: Stretch, text: Str) {
  @notes.add(stamp, stretch, text)
}

// Whether the segment shows each removal and note that's on its ground, just there, and no others.
pub spec fn Path.is_marked_rightly(self, segment: Segment) -> Bool {
  every stamp: Stamp, ground: Point {
    is_walked = segment.span.stretch().covers(ground)
    shows(segment.breaks, stamp, ground) == (is_walked and @removals.marks(stamp, ground))
      and shows(segment.notes, stamp, ground) == (is_walked and @notes.marks(stamp, ground))
  }
}

fn Path.segment(self, span: Span) -> Segment {
  claim result.span == span and result.metres == @survey.exact_length(span)
  claim @is_marked_rightly(result)

  Segment {
    span,
    metres: @survey.length(span),
    breaks: @removals.along(span),
    notes: @notes.along(span),
  }
}

// Translates a span into the segments that someone who walks it now would follow.
pub fn Path.walk(self, span: Span) -> List<Segment> {
  claim is_walk_of(result.map(segment => segment.span), span)
  claim every segment in result {
    every split in @splits { not segment.span.passes(split) }
  }

  claim every ground: Point {
    result.count(segment => segment.span.stretch().covers(ground))
      == if span.stretch().covers(ground) { 1 } else { 0 }
  }

  claim result.sum(segment => segment.metres) == @survey.exact_length(span)
  claim every segment in result { @is_marked_rightly(segment) }

  pieces = span.cut(@splits)
  proof lengths_add_up(@survey, pieces, span)
  var segments = List<Segment>()
  for i, piece in pieces {
    invariant segments.map(segment => segment.span) == pieces[..i]
    invariant segments.sum(segment => segment.metres)
      == pieces[..i].sum(done => @survey.exact_length(done))
    invariant every ground: Point {
      segments.count(segment => segment.span.stretch().covers(ground))
        == pieces[..i].count(done => done.stretch().covers(ground))
    }

    segments.push(@segment(piece))
  }

  segments
}

// All of the path's segments, from its point 0 upward, each in the direction that it now runs.
pub fn Path.segments(self) -> List<Segment> {
  @whole.toward(true).cut(@splits).map(span => @segment(span.stretch().toward(@is_forward(span))))
}
