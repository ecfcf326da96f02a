// The spec's rules about splits, in its own terms. The program never calls these functions. Each
// is proved to return true, whatever it's given.
import ./path { Path }
import ./stretch { Point, Span, is_walk_of }

pub fn split_keeps_length(path: Path, point: Point, leg: Span) -> Bool {
  claim result

  var after = copy path
  after.split(point)
  after.walk(leg).sum(segment => segment.metres) == path.walk(leg).sum(segment => segment.metres)
}

pub fn split_keeps_direction(path: Path, point: Point, leg: Span) -> ProofOnly<Bool> {
  claim result

  var after = copy path
  after.split(point)
  segments = after.walk(leg)
  proof_only(is_walk_of(segments.map(segment => segment.span), leg))
}

pub fn two_splits_both_take_effect(path: Path, first: Point, second: Point, leg: Span) -> Bool {
  claim result

  var after = copy path
  after.split(first)
  after.split(second)
  after.walk(leg).all(segment => not segment.span.passes(first) and not segment.span.passes(second))
}
