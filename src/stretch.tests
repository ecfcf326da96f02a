fn cut(from: Point, to: Point, points: [Point]) -> List<(Point, Point)> {
  require from != to, points.is_sorted()

  Span { from, to }.cut(points).map(piece => (piece.from, piece.to))
}

test "a span is cut in its order of travel" {
  expect cut(0, 10, [3, 7]) == [(0, 3), (3, 7), (7, 10)]
  expect cut(10, 0, [3, 7]) == [(10, 7), (7, 3), (3, 0)]
}

test "a point at an end, outside the span or given twice makes no empty piece" {
  expect cut(2, 8, []) == [(2, 8)]
  expect cut(2, 8, [1, 2, 5, 5, 8, 9]) == [(2, 5), (5, 8)]
  expect cut(8, 2, [1, 2, 5, 5, 8, 9]) == [(8, 5), (5, 2)]
}
