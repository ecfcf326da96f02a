// One path, with every edit that's been made to it. Edits name permanent points and never
// segments, which are worked out afresh whenever someone looks.
import ./stamp { Stamp }
import ./stretch { Offset, Point, Span, Stretch, is_walk_of }
import ./survey { Drawing, Metres, Survey, lengths_add_up }

pub type Path {
  pub readonly whole: Stretch,
  pub readonly splits: List<Point> = [],
  pub readonly survey: Survey,
}
  claim @splits.is_sorted()

// A part of a walk that has no junction inside it.
pub data Segment { span: Span, metres: Int }

pub fn Path.new(stamp: Stamp, metres: Metres) -> Path {
  whole = Stretch { low: 0, high: Offset(metres) }
  Path { whole, survey: Survey(stamp, Drawing { stretch: whole, metres }) }
}

pub fn Path.split(edit self, point: Point) {
  claim every other: Point {
    @splits.has(other) == (other == point or (old @splits).has(other))
  }

  claim identical(self, Path { ..old self, splits: @splits })

  at = @splits.partition_point(split => split < point)
  if @splits.get(at) != point { @splits.insert(at, point) }
}

pub fn Path.redraw(edit self, stamp: Stamp, drawing: Drawing) { @survey.redraw(stamp, drawing) }

// Translates a span into the segments that someone who walks it now would follow.
pub fn Path.walk(self, span: Span) -> List<Segment> {
  claim is_walk_of(result.map(segment => segment.span), span)
  claim every segment in result {
    every split in @splits { not segment.span.passes(split) }
  }

  claim every ground: Point {
    result.count(segment => segment.span.stretch().covers(ground))
      == if span.stretch().covers(ground) { 1 } else { 0 }
  }

  claim result.sum(segment => segment.metres) == @survey.exact_length(span)

  pieces = span.cut(@splits)
  proof lengths_add_up(@survey, pieces, span)
  var segments = List<Segment>()
  for i, piece in pieces {
    invariant segments.map(segment => segment.span) == pieces[..i]
    invariant segments.sum(segment => segment.metres)
      == pieces[..i].sum(done => @survey.exact_length(done))
    invariant every ground: Point {
      segments.count(segment => segment.span.stretch().covers(ground))
        == pieces[..i].count(done => done.stretch().covers(ground))
    }

    segments.push(Segment { span: piece, metres: @survey.length(piece) })
  }

  segments
}
