// Permanent points along a path, and the parts of a path that they bound.
import bytes { Bytes }

// The way round the Earth. It keeps the product of a length and a point within an Int.
pub const max_metres = 40_000_000

// A point is named by how many metres from the start it was when the path was first drawn, and
// keeps that name through every later edit. The fractions leave room to split a short stretch that
// has been redrawn as a long one.
pub type Point = Offset where 0 <= it <= max_metres
pub type Offset = Decimal(3)

// Some of a path's ground, with no direction.
pub data Stretch { low: Point, high: Point } where low < high

// A stretch that's travelled in one direction.
pub data Span { from: Point, to: Point } where from != to

pub Stretch is Bytes
pub Span is Bytes

// Whether the stretch includes the ground just above `point`. Stretches that only touch have no
// ground in common.
pub fn Stretch.covers(self, point: Point) -> Bool { @low <= point < @high }

pub fn Stretch.width(self) -> Offset { @high - @low }

pub fn Stretch.includes(self, part: Stretch) -> Bool { @low <= part.low and part.high <= @high }

pub fn Span.is_rising(self) -> Bool { @from < @to }

pub fn Span.stretch(self) -> Stretch { Stretch { low: min(@from, @to), high: max(@from, @to) } }

// Whether `point` is on the way, and isn't one of the ends.
pub fn Span.passes(self, point: Point) -> Bool { @from < point < @to or @to < point < @from }

// Whether walking `pieces` in order is the same as walking `whole`: each begins where the one
// before it ends, and none turns back.
pub spec fn is_walk_of(pieces: [Span], whole: Span) -> Bool {
  pieces.size > 0
    and pieces[0].from == whole.from
    and pieces[pieces.size - 1].to == whole.to
    and (every i in 1..pieces.size { pieces[i - 1].to == pieces[i].from })
    and (every piece in pieces { (piece.from < piece.to) == (whole.from < whole.to) })
}

// Cuts the span at each of the points that it passes. The pieces are in the order of travel.
pub fn Span.cut(self, points: [Point]) -> List<Span> {
  proved require points.is_sorted()
  claim is_walk_of(result, self)
  claim every piece in result {
    every point in points { not piece.passes(point) }
  }

  claim every piece in result { @stretch().includes(piece.stretch()) }
  claim every piece in result { piece.to == @to or points.has(piece.to) }
  claim every point: Point {
    result.count(piece => piece.stretch().covers(point))
      == if @stretch().covers(point) { 1 } else { 0 }
  }

  var pieces = List<Span>(), rest = self
  for i in 0..points.size {
    invariant rest.to == @to and rest.is_rising() == @is_rising()
    invariant every piece in pieces {
      every point in points { not piece.passes(point) }
    }

    invariant if @is_rising() {
      every j in 0..i { not rest.passes(points[j]) }
    } else {
      every j in points.size - i..points.size { not rest.passes(points[j]) }
    }

    invariant every ground: Point {
      pieces.count(piece => piece.stretch().covers(ground))
          + (if rest.stretch().covers(ground) { 1 } else { 0 })
        == if @stretch().covers(ground) { 1 } else { 0 }
    }

    point = if @is_rising() { points[i] } else { points[points.size - 1 - i] }
    if rest.passes(point) {
      pieces.push(Span { from: rest.from, to: point })
      rest = Span { from: point, to: @to }
    }
  }

  pieces.push(rest)
  pieces
}

// The ground that two stretches have in common, if any.
pub fn Stretch.overlap(self, other: Stretch) -> Stretch? {
  low = max(@low, other.low)
  high = min(@high, other.high)
  if low < high { Stretch { low, high } } else { none }
}

// The part of this stretch that's below `point`, if any.
pub fn Stretch.below(self, point: Point) -> Stretch? {
  if @low < point { Stretch { low: @low, high: min(@high, point) } } else { none }
}

// The part of this stretch that's above `point`, if any.
pub fn Stretch.above(self, point: Point) -> Stretch? {
  if point < @high { Stretch { low: max(@low, point), high: @high } } else { none }
}

pub fn Stretch.toward(self, is_rising: Bool) -> Span {
  if is_rising { Span { from: @low, to: @high } } else { Span { from: @high, to: @low } }
}

// The part of this span that's on `stretch`, if any, in the same direction.
pub fn Span.within(self, stretch: Stretch) -> Span? {
  (try @stretch().overlap(stretch)).toward(@is_rising())
}

pub fn point_text(point: Point) -> Text { point.text().without_trailing_zeros() }

pub Stretch is Shown {
  fn text(self) -> Text { "{point_text(@low)}..{point_text(@high)}" }
}

pub Span is Shown {
  fn text(self) -> Text { "{point_text(@from)}..{point_text(@to)}" }
}
