// Finds the edits that are on some of a path's ground, without looking through all the others.
import sorted { SortedMap }
import ./stamp { Stamp }
import ./stretch { Offset, Point, Stretch, max_metres }

// Edits by the low points of their stretches. Any that reaches a point begins within `widest` of
// it.
type Shelf { starts: SortedMap<(Offset, Stamp), ()> = SortedMap(), widest: Offset = 0 }
  claim @starts.is_valid() and 0 <= @widest <= max_metres

// Stretches of about the same width share a shelf, so a long one doesn't slow the search for the
// short ones.
pub type Locator { shelves: Map<Int, Shelf> = Map() }

spec fn Shelf.lists(self, stamp: Stamp, ground: Point) -> Bool {
  any entry in @starts.entries() {
    entry.key.1 == stamp and ground - @widest < entry.key.0 <= ground
  }
}

// Whether a search on this ground finds the edit with this stamp.
pub spec fn Locator.lists(self, stamp: Stamp, ground: Point) -> Bool {
  any _, shelf in @shelves { shelf.lists(stamp, ground) }
}

pub fn Locator.new() -> Locator { Locator {} }

pub fn Locator.add(edit self, stamp: Stamp, stretch: Stretch) {
  claim every ground: Point {
    if stretch.covers(ground) { @lists(stamp, ground) }
  }

  claim every other: Stamp, ground: Point {
    if (old self).lists(other, ground) { @lists(other, ground) }
  }

  @shelves.get_or_insert(stretch.width().units.leading_zeros(), Shelf {}).add(stamp, stretch)
}

fn Shelf.add(edit self, stamp: Stamp, stretch: Stretch) {
  claim every ground: Point {
    if stretch.covers(ground) { @lists(stamp, ground) }
  }

  claim every other: Stamp, ground: Point {
    if (old self).lists(other, ground) { @lists(other, ground) }
  }

  @widest = max(@widest, stretch.width())
  _ = @starts.put((stretch.low, stamp), ())
}

// The edits that have ground in common with `stretch`, and perhaps some that are close to it.
pub fn Locator.near(self, stretch: Stretch) -> List<Stamp> {
  claim every stamp: Stamp, ground: Point {
    if stretch.covers(ground) and @lists(stamp, ground) { result.has(stamp) }
  }

  var stamps = List<Stamp>()
  for _, shelf in @shelves {
    invariant every size, done in @shelves {
      _rest.has(size) or every stamp: Stamp, ground: Point {
        if stretch.covers(ground) and done.lists(stamp, ground) { stamps.has(stamp) }
      }
    }

    stamps.append(shelf.near(stretch))
  }

  stamps
}

fn Shelf.near(self, stretch: Stretch) -> List<Stamp> {
  claim every stamp: Stamp, ground: Point {
    if stretch.covers(ground) and @lists(stamp, ground) { result.has(stamp) }
  }

  // Any stamp would do here, since an edit that begins just at either bound is off the stretch.
  bound = Stamp { time: 0, author: "" }
  close =
    @starts.iter().greater_than((stretch.low - @widest, bound)).less_than((stretch.high, bound))
  close.map((key, _) => copy key.1)
}

test "a long stretch is found from anywhere on it, and brings no distant short ones with it" {
  var locator = Locator()
  locator.add(Stamp { time: 100, author: "ann" }, Stretch { low: 0, high: 1000 })
  for time in reverse 0..100 {
    low = Offset(time * 10)
    locator.add(Stamp { time, author: "ann" }, Stretch { low, high: low + 10 })
  }

  found = locator.near(Stretch { low: 505, high: 515 })
  expect found.map(stamp => stamp.time).sorted() == [50, 51, 100]
}
