fn stamp(time: Int) -> Stamp { Stamp { time, author: "ann" } }

fn Markings.met(self, from: Point, to: Point) -> List<Text> {
  @along(Span { from, to })
    .map(seen => "{seen.text} {seen.span.from.to_int(:down)}-{seen.span.to.to_int(:down)}")
}

fn slide_and_flood() -> Markings {
  var markings = Markings()
  markings.add(stamp(1), Stretch { low: 50, high: 80 }, "flood")
  markings.add(stamp(2), Stretch { low: 10, high: 60 }, "slide")
  markings
}

test "markings are met in the order of travel, and only where they're walked" {
  expect slide_and_flood().met(0, 100) == ["slide 10-60", "flood 50-80"]
  expect slide_and_flood().met(70, 20) == ["flood 70-50", "slide 60-20"]
}

test "a marking that only touches a span isn't on it" {
  expect slide_and_flood().met(0, 10) == [] and slide_and_flood().met(100, 80) == []
}

test "erasing leaves the rest of a marking, and any marking that isn't listed" {
  var markings = slide_and_flood()
  markings.erase([stamp(2)], Stretch { low: 20, high: 55 })
  expect markings.met(0, 100) == ["slide 10-20", "flood 50-80", "slide 55-60"]
}
