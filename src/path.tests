fn stamp(time: Int) -> Stamp { Stamp { time, author: "ann" } }

fn Path.legs(self, from: Point, to: Point) -> List<(Point, Point, Int)> {
  @walk(Span { from, to }).map(segment => (segment.span.from, segment.span.to, segment.metres))
}

test "two splits both take effect, in either order" {
  var path = Path(stamp(1), 1000)
  points: List<Point> = each([700, 400], [400, 700], [400, 700, 400])
  for point in points { path.split(point) }
  expect path.splits == [400, 700]
  expect path.legs(0, 1000) == [(0, 400, 400), (400, 700, 300), (700, 1000, 300)]
  expect path.legs(1000, 400) == [(1000, 700, 300), (700, 400, 300)]
}

test "splitting a redrawn path loses no metre to rounding" {
  var path = Path(stamp(1), 3)
  path.redraw(stamp(2), Drawing { stretch: path.whole, metres: 100 })
  path.split(1)
  path.split(2)
  expect path.legs(0, 3) == [(0, 1, 33), (1, 2, 33), (2, 3, 34)]
  expect path.legs(3, 0) == [(3, 2, 34), (2, 1, 33), (1, 0, 33)]
}
