// Finds the detours that clear one leg's breaks with the least change.
//
// It first works back from the leg's end, to find what it costs to finish from each junction. Then
// it walks forward, and at each junction takes the first way that keeps to that cost.
import ./atlas { Atlas }
import ./change { Piece }
import ./directory { Name }
import ./park { Exit, Park }
import ./stretch { Point, Span }

// A junction on the leg, and how many metres along the leg it is.
data Stop { junction: Int, point: Point, along: Int }

// The leg that's being mended. A stop is given by its position here.
data Course {
  leg: Piece,
  stops: List<Stop>,
  is_open: List<Bool>,     // Whether the leg can be walked from each stop to the next.
  rejoins: Map<Int, Int>,  // The stop at each junction. On a whole ring, the first has the last.
}

// Of two walks with the same change, the one with fewer metres of detour is the shorter.
data Cost { change: Int, detoured: Int }

Cost is Ordered

fn Cost.after_detour(self, metres: Int) -> Cost {
  Cost { change: @change + metres, detoured: @detoured + metres }
}

// The best that can be done from a stop. Its cost counts all of the leg before that stop as
// skipped, so what it costs to rejoin there doesn't depend on where the detour began.
data Finish {
  cost: Cost,
  // The longest first detour that has this cost, or none if staying on the leg has it.
  reach: Int?,
}

// Returns the pieces of the best walk, or none if no detours clear all of the leg's breaks. A piece
// runs on through any split that the walk only passes, so no split changes the pieces.
pub fn best_walk(atlas: Atlas, park: Park, leg: Piece) -> List<Piece>? {
  course = Course(atlas, park, leg)
  finishes = course.finishes(park)
  if finishes[0] is none { return none }

  var pieces = List<Piece>(), at = 0
  while at < course.stops.size - 1 {
    if finishes[at]?.reach is some(reach) {
      for exit in course.first_detour(park, finishes, at, reach) {
        add_to_detour(edit pieces, park.paths[exit.path], exit.span)
        if course.rejoins.get(exit.to) is some(stop) { at = stop }
      }
    } else {
      from = course.stops[at].point
      while at < course.stops.size - 1 and finishes[at]?.reach is none { at += 1 }
      pieces.push(Piece { ..leg, span: Span { from, to: course.stops[at].point } })
    }
  }

  pieces
}

fn add_to_detour(edit pieces: List<Piece>, path: Name, span: Span) {
  if edit pieces.last() is some(last)
      and last.is_detour
      and last.path == path
      and last.span.to == span.from
      and last.span.is_rising() == span.is_rising() {
    last.span = Span { from: last.span.from, to: span.to }
  } else {
    pieces.push(Piece { path, span, is_detour: true })
  }
}

fn Course.new(atlas: Atlas, park: Park, leg: Piece) -> Course {
  start = park.junction_at(atlas, leg.path, leg.span.from)
  var stops: List<Stop> = [Stop { junction: start, point: leg.span.from, along: 0 }], along = 0
  segments = atlas.trails.at(leg.path).path.walk(leg.span)
  for segment in segments {
    along += segment.metres
    point = segment.span.to
    stops.push(Stop { junction: park.junction_at(atlas, leg.path, point), point, along })
  }

  var rejoins = Map<Int, Int>()
  for at, stop in stops { rejoins[stop.junction] = at }
  Course { leg, stops, is_open: segments.map(segment => segment.breaks.is_empty()), rejoins }
}

// Whether the exit is along one of the leg's own segments, which no detour may use.
fn Course.has(self, park: Park, exit: Exit) -> Bool {
  @leg.span.stretch().includes(exit.span.stretch()) and park.paths[exit.path] == @leg.path
}

// Each stop's finish, or none where there's no way to the end. One flood serves all the stops. It
// has only been started from those further along, and it spreads no further than each one needs.
fn Course.finishes(self, park: Park) -> List<Finish?> {
  last = @stops.size - 1
  var finishes = List<Finish?>.filled(@stops.size, none), flood = Flood {}
  finishes[last] = Finish { cost: Cost { change: @stops[last].along, detoured: 0 }, reach: none }
  for at in reverse 0..last {
    (here, next) = (@stops[at], @stops[at + 1])

    // A detour from the start of a whole ring can't rejoin at its end, so that needs a new flood.
    is_ring_start = here.junction == @stops[last].junction
    if is_ring_start { flood = Flood {} }
    for stop in at + 1..(if is_ring_start { last } else { at + 2 }) {
      if finishes[stop] is some(finish) { flood.start(park, self, @stops[stop], finish.cost) }
    }

    if @is_open[at] and finishes[at + 1] is some(finish) {
      cost = Cost { ..finish.cost, change: finish.cost.change - (next.along - here.along) }
      finishes[at] = Finish { cost, reach: none }
    }

    loop {
      if flood.marks.get(here.junction) is some(mark) and is_better(mark, finishes[at]) {
        finishes[at] = Finish { cost: mark.cost, reach: mark.cost.change - mark.source_change }
      }

      if not flood.advance(park, self, up_to: finishes[at]?.cost.change) { break }
    }
  }

  finishes
}

// Staying on the leg wins a tie. A mark only ever improves, so it can replace an earlier mark's.
fn is_better(mark: Mark, best: Finish?) -> Bool {
  finish = best else return true
  finish.reach is not none or mark.cost < finish.cost
}

// The detour from a stop that keeps to its finish's cost, and wins any tie. A search in depth tries
// the exits in their order. It remembers where it's been, since turning back along 0 m costs
// nothing.
fn Course.first_detour(self, park: Park, finishes: [Finish?], from: Int, reach: Int) -> List<Exit> {
  start = @stops[from].junction
  var flood = Flood {}
  flood.start(park, self, @stops[from], Cost { change: 0, detoured: 0 })
  while flood.advance(park, self, up_to: reach) {}

  var trail = List<Exit>(), tried: List<Int> = [0], seen = Set.of([start]), metres = 0
  loop {
    exit = park.exits[trail.last()?.to else start].get(tried[trail.size]) else {
      dead_end = trail.pop() else panic("a finish's cost comes from some detour")
      metres -= dead_end.metres
      tried.truncate(trail.size + 1)
      continue
    }

    tried[trail.size] += 1
    if seen.has(exit.to) or @has(park, exit) { continue }
    if @rejoins.get(exit.to) is some(stop) {
      cost = finishes[stop].map(finish => finish.cost.after_detour(metres + exit.metres))
      if stop > from and cost == finishes[from]?.cost { return trail + [exit] }
    } else if flood.marks.get(exit.to)?.cost.detoured == metres + exit.metres {
      seen.add(exit.to)
      trail.push(exit)
      tried.push(0)
      metres += exit.metres
    }
  }
}

// Dijkstra's search, from stops of the leg. It marks the leg's other stops, but doesn't pass them.
data Flood { marks: Map<Int, Mark> = Map(), queue: Heap<(Mark, Int)> = Heap() }

// The least cost that has reached a junction. On a tie it's the one that has come furthest, which
// is the one whose source had the least change.
data Mark { cost: Cost, source_change: Int }

Mark is Ordered

fn Flood.start(edit self, park: Park, course: Course, stop: Stop, cost: Cost) {
  @spread(park, course, stop.junction, Mark { cost, source_change: cost.change })
}

// Spreads from the nearest junction. Returns false if there's none left within the limit.
fn Flood.advance(edit self, park: Park, course: Course, up_to: Int?) -> Bool {
  (mark, junction) = @queue.peek() else return false
  if up_to is some(limit) and mark.cost.change > limit { return false }
  @queue.pop((a, b) => a < b)
  if @marks[junction] == mark { @spread(park, course, junction, mark) }
  true
}

fn Flood.spread(edit self, park: Park, course: Course, junction: Int, mark: Mark) {
  for exit in park.exits[junction] {
    next = Mark { ..mark, cost: mark.cost.after_detour(exit.metres) }
    if @marks.get(exit.to) is some(known) and known <= next { continue }
    if course.has(park, exit) { continue }
    @marks[exit.to] = next
    if not course.rejoins.has(exit.to) { @queue.push((next, exit.to), (a, b) => a < b) }
  }
}
