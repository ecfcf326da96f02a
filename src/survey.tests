import ./helpers/sketch { stamp }
import ./stretch { Offset }

fn drawing(low: Point, high: Point, metres: Metres) -> Drawing {
  Drawing { stretch: Stretch { low, high }, metres }
}

fn Survey.between(self, from: Point, to: Point) -> Int { @length(Span { from, to }) }

test "a redraw spreads its points evenly, and leaves the rest of the path alone" {
  var survey = Survey(stamp(1), drawing(0, 1000, 1000))
  survey.redraw(stamp(2), drawing(200, 400, 600))
  expect survey.between(0, 200) == 200 and survey.between(400, 1000) == 600
  expect survey.between(200, 250) == 150 and survey.between(250, 200) == 150
  expect survey.between(200, 200.5) == 1
  expect survey.between(1000, 0) == 1400
}

test "where redraws overlap the later one wins, and the earlier keeps the rest" {
  redraws = [(stamp(2), drawing(200, 600, 800)), (stamp(3), drawing(300, 400, 10))]
  var survey = Survey(stamp(1), drawing(0, 1000, 1000))
  for (when, redrawn) in each(redraws.list(), redraws.reversed()) { survey.redraw(when, redrawn) }
  expect survey.between(200, 300) == 200
  expect survey.between(300, 400) == 10
  expect survey.between(400, 600) == 400
}

test "points are measured from the start of a span, whichever way it goes" {
  var survey = Survey(stamp(1), drawing(0, 1000, 1000))
  survey.redraw(stamp(2), drawing(200, 400, 600))
  points: List<Point> = [500, 100, 300, 500]
  up = survey.distances(Span { from: 100, to: 500 }, points)
  down = survey.distances(Span { from: 600, to: 0 }, points)
  expect points.map(point => up[point]) == [800, 0, 400, 800]
  expect points.map(point => down[point]) == [100, 900, 500, 100]
}

test "the longest path can be measured" {
  survey = Survey(stamp(1), drawing(0, max_metres, max_metres))
  expect survey.between(max_metres, 0) == max_metres
}

type Mark = Int where 0 <= it <= 8
data Redraw { low: Mark, high: Mark, metres: Metres } where low < high

test "the order in which redraws arrive doesn't matter" (redraws: List<Redraw>) {
  var forward = Survey(stamp(0), drawing(0, 8, 8)), backward = Survey(stamp(0), drawing(0, 8, 8))
  for i, redraw in redraws {
    forward.redraw(stamp(i + 1), drawing(Offset(redraw.low), Offset(redraw.high), redraw.metres))
  }

  for i, redraw in reverse redraws {
    backward.redraw(stamp(i + 1), drawing(Offset(redraw.low), Offset(redraw.high), redraw.metres))
  }

  expect forward.drawings.patches.list() == backward.drawings.patches.list()
}
