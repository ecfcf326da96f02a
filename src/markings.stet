// Words that are attached to stretches of one path: its notes, or its removals and their reasons.
import ./block_list { BlockList, Position }
import ./locator { Locator }
import ./stamp { Stamp }
import ./stretch { Point, Span, Stretch }

// What's left of one edit's stretch, after any parts of it were erased.
type Marking { text: Text, stretches: BlockList<Stretch> }
  claim every j in 0..@stretches.items.size {
    every i in 0..j { @stretches.items[i].high <= @stretches.items[j].low }
  }

spec fn Marking.covers(self, ground: Point) -> Bool {
  @stretches.items.any(part => part.covers(ground))
}

pub type Markings { by_stamp: Map<Stamp, Marking> = Map(), locator: Locator = Locator() }
  claim every stamp, marking in @by_stamp {
    every ground: Point {
      if marking.covers(ground) { @locator.lists(stamp, ground) }
    }
  }

// A marking as a walker meets it, cut down to the part that they walk.
pub data Sighting { span: Span, stamp: Stamp, text: Text }

pub fn Markings.new() -> Markings {
  claim every stamp: Stamp {
    every ground: Point { not result.marks(stamp, ground) }
  }

  claim every stamp: Stamp { not result.knows(stamp) }

  Markings {}
}

// Whether the edit with this stamp has arrived, even if it's all been erased since.
pub spec fn Markings.knows(self, stamp: Stamp) -> Bool { @by_stamp.has(stamp) }

// Whether the edit with this stamp still marks this ground.
pub spec fn Markings.marks(self, stamp: Stamp, ground: Point) -> Bool {
  @by_stamp.get(stamp) is some(marking) and marking.covers(ground)
}

pub fn Markings.add(edit self, stamp: Stamp, stretch: Stretch, text: Str) {
  claim every other: Stamp {
    every ground: Point {
      @marks(other, ground)
        == if other == stamp { stretch.covers(ground) } else { (old self).marks(other, ground) }
    }
  }

  claim every other: Stamp { @knows(other) == (other == stamp or (old self).knows(other)) }

  @by_stamp[stamp] = Marking { text, stretches: BlockList([stretch]) }
  @locator.add(stamp, stretch)
}

// Takes `stretch` out of the markings that are listed, and leaves the others alone.
pub fn Markings.erase(edit self, stamps: [Stamp], stretch: Stretch) {
  claim every stamp: Stamp {
    every ground: Point {
      @marks(stamp, ground)
        == ((old self).marks(stamp, ground) and not (stamps.has(stamp) and stretch.covers(ground)))
    }
  }

  claim every stamp: Stamp { @knows(stamp) == (old self).knows(stamp) }
  claim every stamp in stamps { @knows(stamp) }

  for stamp in stamps {
    edit marking = @by_stamp.get(stamp) else panic("a marking arrives before what erases it")
    marking.erase(stretch)
  }
}

// The parts that have ground in common with `stretch`, as a range of positions.
fn Marking.positions(self, stretch: Stretch) -> (Position, Position) {
  claim @stretches.index(result.0) is some(first)
    and @stretches.index(result.1) is some(end)
    and first <= end
    and every i, part in @stretches.items {
      (i < first) == (part.high <= stretch.low) and (i < end) == (part.low < stretch.high)
    }

  (
    @stretches.partition_point(part => part.high <= stretch.low),
    @stretches.partition_point(part => part.low < stretch.high),
  )
}

fn Marking.parts_on(self, stretch: Stretch) -> List<read Stretch> {
  claim every ground: Point {
    if stretch.covers(ground) { result.any(part => part.covers(ground)) == @covers(ground) }
  }

  (start, end) = @positions(stretch)
  @stretches.between(start, end)
}

fn Marking.erase(edit self, gap: Stretch) {
  claim every ground: Point {
    @covers(ground) == ((old self).covers(ground) and not gap.covers(ground))
  }

  (start, end) = @positions(gap)
  var left = List<Stretch>()
  if @stretches.get(start)?.below(gap.low) is some(part) { left.push(part) }
  if @stretches.get_before(end)?.above(gap.high) is some(part) { left.push(part) }
  @stretches.replace_range(start, end, left)
}

// Whether one of the sightings shows the edit with this stamp on this ground.
pub spec fn shows(sightings: [Sighting], stamp: Stamp, ground: Point) -> Bool {
  any seen in sightings { seen.stamp == stamp and seen.span.stretch().covers(ground) }
}

fn Marking.add_sightings(self, stamp: Stamp, span: Span, edit sightings: List<Sighting>) {
  claim every other: Stamp, ground: Point {
    shows(sightings, other, ground)
      == (shows(old sightings, other, ground)
        or (other == stamp and span.stretch().covers(ground) and @covers(ground)))
  }

  parts = @parts_on(span.stretch())
  for i, stretch in parts {
    invariant every other: Stamp, ground: Point {
      shows(sightings, other, ground)
        == (shows(old sightings, other, ground)
          or (other == stamp
            and span.stretch().covers(ground)
            and parts[..i].any(done => done.covers(ground))))
    }

    if span.within(stretch) is some(part) {
      sightings.push(Sighting { span: part, stamp, text: @text })
    }
  }
}

// The markings on `span`, in the order that a walker meets them.
pub fn Markings.along(self, span: Span) -> List<Sighting> {
  claim every stamp: Stamp, ground: Point {
    shows(result, stamp, ground) == (span.stretch().covers(ground) and @marks(stamp, ground))
  }

  var sightings = List<Sighting>()
  nearby = @locator.near(span.stretch())
  for i, stamp in nearby {
    invariant every done: Stamp, ground: Point {
      shows(sightings, done, ground)
        == (nearby[..i].has(done) and span.stretch().covers(ground) and @marks(done, ground))
    }

    @by_stamp[stamp].add_sightings(stamp, span, edit sightings)
  }

  sightings.sorted_by(
    seen => (if span.is_rising() { seen.span.from } else { -seen.span.from }, seen.stamp)
  )
}

// The edits that still mark some of `stretch`.
pub fn Markings.stamps_on(self, stretch: Stretch) -> List<Stamp> {
  claim every stamp: Stamp {
    result.has(stamp) == any ground: Point { stretch.covers(ground) and @marks(stamp, ground) }
  }

  sightings = @along(stretch.toward(true))
  Set.of(sightings.map(seen => seen.stamp)).keys()
}
