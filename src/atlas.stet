// The trail network as one device knows it: its paths, junctions and routes.
part proofs/atlas

import ./change { Change, End, Piece, Place }
import ./directory { Directory, Name }
import ./history { Edit }
import ./junctions { Junctions }
import ./merge { draws, is_kept, is_merge_of, is_step, path_of, reroutes, suggests }
import ./path { Path }
import ./route { Route }
import ./stamp { Stamp }
import ./stretch { Point }

// A path, and the junctions at its first and last points.
pub data Trail { path: Path, start: Place, end: Place }

pub type Atlas {
  pub readonly trails: Directory<Trail> = Directory(),
  pub readonly junctions: Junctions = Junctions(),
  pub readonly routes: Directory<Route> = Directory(),
  pub readonly applied: ProofOnly<List<Edit>> = proof_only([]),
}
  // Each path is what its edits make it, whatever order they came in.
  claim every name: Name {
    if @trails.get(name) is some(trail) {
      is_merge_of(trail.path, name, @applied)
    } else {
      every made in @applied { path_of(made) != name }
    }
  }
  // The paths and routes are just those that were drawn and suggested.
  claim every name: Name {
    if @trails.get(name) is some(trail) {
      any made in @applied { draws(made, name, trail.path.whole, trail.start, trail.end) }
    }
  }
  claim every made in @applied { is_kept(made, @trails, @routes) }
  claim every name: Name {
    if @routes.get(name) is some(route) {
      any made in @applied { suggests(made, name, route.suggested) }
    }
  }
  // A route is moved only by a reroute that was made for it.
  claim every name: Name {
    if @routes.get(name) is some(route) and route.rerouting is some(latest) {
      any made in @applied { reroutes(made, name, latest) }
    }
  }
  // No edit is applied twice.
  claim every j in 0..@applied.size {
    every i in 0..j { @applied[i].stamp != @applied[j].stamp }
  }
  // Every route is continuous, whatever has been done to its paths.
  claim every name: Name {
    if @routes.get(name) is some(route) {
      pieces_meet(@trails, route.suggested) and pieces_meet(@trails, route.walk())
    }
  }

// The junction at a point of a path, if there is one.
pub spec fn junction_on(trails: Directory<Trail>, path: Name, point: Point) -> Place? {
  trail = try trails.get(path)
  if point == trail.path.whole.low { return trail.start }
  if point == trail.path.whole.high { return trail.end }
  if trail.path.splits.items.has(point) { Place { path, point } } else { none }
}

// Whether the piece is on a known path, and runs between two of its junctions.
pub spec fn is_on_network(trails: Directory<Trail>, piece: Piece) -> Bool {
  trails.get(piece.path) is some(trail)
    and trail.path.whole.includes(piece.span.stretch())
    and junction_on(trails, piece.path, piece.span.from) is not none
    and junction_on(trails, piece.path, piece.span.to) is not none
}

// Whether each piece starts at the junction where the one before it ends.
pub spec fn pieces_meet(trails: Directory<Trail>, pieces: [Piece]) -> Bool {
  (every piece in pieces { is_on_network(trails, piece) }) and every i in 1..pieces.size {
    junction_on(trails, pieces[i - 1].path, pieces[i - 1].span.to)
      == junction_on(trails, pieces[i].path, pieces[i].span.from)
  }
}

// Whether the path called `name` is as it was, apart from having a split at `place` if that's on
// it.
pub spec fn is_split_of(after: Trail?, before: Trail?, name: Name, place: Place) -> Bool {
  was = before else return after is none
  now = after else return false
  now.path.differs_only_in_splits(was.path) and every point: Point {
    now.path.splits.items.has(point)
      == (was.path.splits.items.has(point) or place == Place { path: name, point })
  }
}

pub fn Atlas.new() -> Atlas {
  claim result.applied.is_empty()

  Atlas {}
}

// Each change has to be applied once, and after all those that its author had heard of. Any such
// order leaves an atlas that shows the same thing.
pub fn Atlas.apply(edit self, stamp: Stamp, change: Change) {
  proved require every made in @applied { made.stamp != stamp }
  claim @applied == old @applied + [Edit { stamp, change }]

  // No junction is ever moved or lost.
  claim every path: Name, point: Point {
    if junction_on(old @trails, path, point) is some(place) {
      junction_on(@trails, path, point) == place
    }
  }

  // No route is ever lost, and only its own reroute changes it. Even that keeps what was suggested.
  claim every name: Name {
    if (old @routes).get(name) is some(was) {
      @routes.get(name) is some(now)
        and now.suggested == was.suggested
        and (now == was or (change is :reroute(moved, _) and moved == name))
    }
  }

  // A split adds its point to its own path, and changes nothing else about any path.
  claim if change is :split(place, _) {
    every name: Name {
      is_split_of(@trails.get(name), (old @trails).get(name), name, place)
    }
  }

  spec before = @trails
  spec new = Edit { stamp, change }
  prove every name: Name {
    if before.get(name) is some(was) {
      every ground: Point {
        not was.path.removals.marks(stamp, ground) and not was.path.notes.marks(stamp, ground)
      }
    }
  } by {
    if before.get(name) is some(was) { merge.stamp_is_unused(was.path, name, @applied, stamp) }
  }

  match change {
    :draw(word, metres, start, end) => {
      name = Name { word, author: stamp.author }
      path = Path(stamp, metres)
      first = @attach(start, Place { path: name, point: path.whole.low })
      last = @attach(end, Place { path: name, point: path.whole.high })
      @trails.add(name, Trail { path, start: first, end: last })
    }
    :split(place, word) => {
      @junctions.add(Name { word, author: stamp.author }, place)
      @trails.at(place.path).path.split(place.point)
    }
    :redraw(name, drawing) => @trails.at(name).path.redraw(stamp, drawing)
    :orient(name, spans) => @trails.at(name).path.orient(stamp, spans)
    :remove(name, stretch, reason) => @trails.at(name).path.remove(stamp, stretch, reason)
    :restore(name, stretch, seen) => @trails.at(name).path.restore(seen, stretch)
    :note(name, stretch, text) => @trails.at(name).path.add_note(stamp, stretch, text)
    :suggest(word, legs) => {
      if not @can_follow(legs) { panic("a route arrives after its paths and junctions") }
      @routes.add(Name { word, author: stamp.author }, Route { suggested: legs })
    }
    :reroute(name, walk) => {
      if not @can_follow(walk) { panic("a reroute arrives after its paths and junctions") }
      @routes.at(name).reroute(stamp, walk)
    }
  }

  prove every name: Name {
    if before.get(name) is some(was) {
      @trails.get(name) is some(now) and is_step(now.path, was.path, name, new)
    }
  }

  prove every name: Name {
    if @trails.get(name) is some(now) { is_merge_of(now.path, name, @applied + [new]) }
  } by {
    if @trails.get(name) is some(now) {
      if before.get(name) is some(was) {
        merge.step_keeps_merge(now.path, was.path, name, @applied, new)
      } else {
        merge.new_path_is_merge(now.path, name, @applied, new)
      }
    }
  }

  prove every pieces: List<Piece> {
    if pieces_meet(before, pieces) { pieces_meet(@trails, pieces) }
  } by {
    pieces_still_meet(@trails, before, pieces)
  }

  @applied = proof_only(@applied + [new])
}

pub fn Atlas.is_open(self, piece: Piece) -> Bool { @trails.at(piece.path).path.is_open(piece.span) }

pub fn Atlas.can_follow(self, pieces: [Piece]) -> Bool {
  claim result == pieces_meet(@trails, pieces)

  for i, piece in pieces {
    invariant pieces_meet(@trails, pieces[..i])

    if not @trails.at(piece.path).path.whole.includes(piece.span.stretch()) { return false }
    start = @junction_at(piece.path, piece.span.from)
    if start is none or @junction_at(piece.path, piece.span.to) is none { return false }
    if i > 0 and start != @junction_at(pieces[i - 1].path, pieces[i - 1].span.to) { return false }
  }

  true
}

// Returns the junction for a new path's end, which is at `tip`.
fn Atlas.attach(edit self, end: End, tip: Place) -> Place {
  claim result == if end is :junction(place) { place } else { tip }

  match end {
    :junction(place) => place
    :new_junction(word) => {
      @junctions.add(Name { word, author: tip.path.author }, tip)
      tip
    }
  }
}

pub fn Atlas.junction_at(self, path: Name, point: Point) -> Place? {
  claim result == junction_on(@trails, path, point)

  trail = @trails.at(path)
  if point == trail.path.whole.low { return trail.start }
  if point == trail.path.whole.high { return trail.end }
  if trail.path.has_junction(point) { Place { path, point } } else { none }
}

// The points at which a path meets a junction. There are two if it's a ring that starts there.
pub fn Atlas.points_at(self, path: Name, junction: Place) -> List<Point> {
  claim @trails.get(path) is some(trail) and every point: Point {
    result.has(point)
      == (junction_on(@trails, path, point) == junction and point <= trail.path.whole.high)
  }

  whole = @trails.at(path).path.whole
  var points = List<Point>()
  for point in [whole.low, whole.high, junction.point] {
    if point <= whole.high and @junction_at(path, point) == junction { points.push_unique(point) }
  }

  points
}
