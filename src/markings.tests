import random
import ./helpers/sketch { stamp }
import ./stretch { Offset }

fn Markings.met(self, from: Point, to: Point) -> List<Text> {
  @along(Span { from, to })
    .map(seen => "{seen.text} {seen.span.from.to_int(:down)}-{seen.span.to.to_int(:down)}")
}

fn slide_and_flood() -> Markings {
  var markings = Markings()
  markings.add(stamp(1), Stretch { low: 50, high: 80 }, "flood")
  markings.add(stamp(2), Stretch { low: 10, high: 60 }, "slide")
  markings
}

test "markings are met in the order of travel, and only where they're walked" {
  expect slide_and_flood().met(0, 100) == ["slide 10-60", "flood 50-80"]
  expect slide_and_flood().met(70, 20) == ["flood 70-50", "slide 60-20"]
}

test "a marking that only touches a span isn't on it" {
  expect slide_and_flood().met(0, 10) == [] and slide_and_flood().met(100, 80) == []
}

test "erasing leaves the rest of a marking, and any marking that isn't listed" {
  var markings = slide_and_flood()
  markings.erase([stamp(2)], Stretch { low: 20, high: 55 })
  expect markings.met(0, 100) == ["slide 10-20", "flood 50-80", "slide 55-60"]
}

// A generated script makes too few restorations to fill more than one block.
test "a marking that's erased in many places is met just where it's left" (seed: Int) {
  var rng = random.new(seed), markings = Markings(), is_marked = List.filled(2000, true)
  markings.add(stamp(1), Stretch { low: 0, high: 2000 }, "closed")
  for _ in 0..400 {
    low = rng.below(2000)
    high = min(low + 1 + rng.below(if rng.chance(0.005) { 800 } else { 2 }), 2000)
    markings.erase([stamp(1)], Stretch { low: Offset(low), high: Offset(high) })
    for metre in low..high { is_marked[metre] = false }
  }

  (from, to) = (rng.below(1000), 1000 + rng.below(1001))
  runs = List.filled_by(to - from, i => from + i).chunks_by(metre => is_marked[metre])
  expect markings.met(Offset(from), Offset(to))
    == runs.filter(run => is_marked[run[0]]).map(run => "closed {run[0]}-{run[0] + run.size}")
}
