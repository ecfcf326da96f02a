import ./helpers/sketch { stamp }

fn Path.lengths(self, from: Point, to: Point) -> List<(Point, Point, Int)> {
  @walk(Span { from, to }).map(segment => (segment.span.from, segment.span.to, segment.metres))
}

test "two splits both take effect, in either order" {
  var path = Path(stamp(1), 1000)
  points: List<Point> = each([700, 400], [400, 700], [400, 700, 400])
  for point in points { path.split(point) }
  expect path.splits.list() == [400, 700]
  expect path.lengths(0, 1000) == [(0, 400, 400), (400, 700, 300), (700, 1000, 300)]
  expect path.lengths(1000, 400) == [(1000, 700, 300), (700, 400, 300)]
}

test "splitting a redrawn path loses no metre to rounding" {
  var path = Path(stamp(1), 3)
  path.redraw(stamp(2), Drawing { stretch: path.whole, metres: 100 })
  path.split(1)
  path.split(2)
  expect path.lengths(0, 3) == [(0, 1, 33), (1, 2, 33), (2, 3, 34)]
  expect path.lengths(3, 0) == [(3, 2, 34), (2, 1, 33), (1, 0, 33)]
}

fn Path.breaks(self, from: Point, to: Point) -> List<List<(Point, Point)>> {
  @walk(Span { from, to })
    .map(segment => segment.breaks.map(seen => (seen.span.from, seen.span.to)))
}

test "a removal that crosses a junction breaks the segments on both sides" {
  var path = Path(stamp(1), 1000)
  path.remove(stamp(2), Stretch { low: 300, high: 500 }, "washed out")
  path.split(400)
  expect path.breaks(1000, 0) == [[(500, 400)], [(400, 300)]]
}

test "a walk that ends where a removal begins isn't broken" {
  var path = Path(stamp(1), 1000)
  path.split(400)
  path.remove(stamp(2), Stretch { low: 400, high: 500 }, "washed out")
  expect path.breaks(0, 400) == [[]]
}

test "a restoration doesn't lift a removal that its hiker hadn't seen" {
  var path = Path(stamp(1), 1000)
  path.remove(stamp(2), Stretch { low: 300, high: 500 }, "washed out")
  path.remove(stamp(3), Stretch { low: 450, high: 460 }, "rockfall")
  path.restore([stamp(2)], path.whole)
  expect path.breaks(0, 1000) == [[(450, 460)]]
}

test "a note follows its ground into the segment that has it" {
  var path = Path(stamp(1), 1000)
  path.add_note(stamp(2), Stretch { low: 700, high: 710 }, "spring")
  path.split(400)
  segments = path.walk(Span { from: 0, to: 1000 })
  expect segments.map(segment => segment.notes.map(note => note.text)) == [[], ["spring"]]
}

fn Path.directions(self) -> List<(Point, Point)> {
  @segments().map(segment => (segment.span.from, segment.span.to))
}

fn Path.reverse(edit self, time: Int, stretch: Stretch) { @orient(stamp(time), @reversal(stretch)) }

test "a reversal turns each of its segments round, and both halves of one that's split later" {
  var path = Path(stamp(1), 1000)
  path.split(400)
  path.reverse(2, Stretch { low: 400, high: 1000 })
  path.split(700)
  expect path.directions() == [(0, 400), (700, 400), (1000, 700)]
  expect path.is_forward(Span { from: 700, to: 400 })
  expect not path.is_forward(Span { from: 400, to: 0 })

  path.reverse(3, path.whole)
  expect path.directions() == [(400, 0), (400, 700), (700, 1000)]
}

test "two hikers who make the same reversal don't undo each other" {
  var path = Path(stamp(1), 1000)
  [span] = path.reversal(path.whole) else panic("an unsplit path runs one way")
  path.orient(stamp(2), [span])
  path.orient(stamp(3), [span])
  expect path.directions() == [(1000, 0)]
}

test "a reversal is one span for each run of segments that go the same way" {
  var path = Path(stamp(1), 1000)
  for point in [Point(200), 400, 700] { path.split(point) }
  path.reverse(2, Stretch { low: 0, high: 200 })
  path.reverse(3, Stretch { low: 200, high: 400 })
  expect path.reversal(path.whole) == [Span { from: 0, to: 400 }, Span { from: 1000, to: 400 }]
  expect path.reversal(Stretch { low: 200, high: 700 })
    == [Span { from: 200, to: 400 }, Span { from: 700, to: 400 }]
}
