// The rules that must always hold, by their numbers in NOTES.md, and the claims that carry each.
// The program never calls anything here. A `fn` tries something on a copy, and is proved to return
// true. A `proof fn` returns nothing, and its claims are the promise.
//
// 1. A split changes no route: `split_keeps_every_route` and `split_keeps_printed_length`.
//    `split_keeps_forward` is about any walk along a path.
// 2. Two splits both take effect: `two_splits_cut_every_route`. That they leave no gap or overlap
//    is a claim of `itinerary.of_route`.
// 3. A break is shown just where ground is removed: the claims of `itinerary.of_route` and
//    `report.route`. `removal_breaks_the_walk` is about any walk along a path.
// 4. Routes and notes stay on their ground: `only_a_reroute_moves_a_route`, `latest_reroute_wins`,
//    `unmoved_until_rerouted`, `reversal_keeps_the_walk`, and for notes, `itinerary.of_route`.
// 5. The order of edits doesn't matter: `same_edits_same_network`.
//
// The claims for rule 6 are in device, history, ledger, journal and durability, and those for rule
// 7 are on `detour.walk` and `Request.to_change`. The later rules are only tested.
import ./atlas { Atlas }
import ./change { Piece, Place }
import ./directory { Name }
import ./history { Edit }
import ./itinerary { are_pieces_of, is_broken, is_true_to }
import ./markings { shows }
import ./merge { are_alike, have_same_edits }
import ./path { Path }
import ./report { rounded_count }
import ./stamp { Stamp }
import ./stretch { Point, Span, Stretch }
import ./units { Units }

// When a split arrives, each route has the length that it had, follows the same pieces the same
// way, and is broken only if it was. Its new segments have the directions, breaks and notes that
// their ground had before.
pub fn split_keeps_every_route(
  atlas: Atlas,
  stamp: Stamp,
  place: Place,
  word: Text,
  route: Name,
) -> ProofOnly<Bool> {
  proved require every made in atlas.applied { made.stamp != stamp }
  claim result

  var after = copy atlas
  after.apply(stamp, :split(place, word))
  were = itinerary.of_route(atlas, route)
  are = itinerary.of_route(after, route)
  walk = atlas.routes.at(route).walk()
  prove every piece in walk {
    itinerary.piece_length(after, piece) == itinerary.piece_length(atlas, piece)
      and itinerary.uses_removed_ground(after, piece) == itinerary.uses_removed_ground(atlas, piece)
  }

  prove walk.sum(piece => itinerary.piece_length(after, piece))
    == walk.sum(piece => itinerary.piece_length(atlas, piece))
  prove every stage in are { is_true_to(atlas, stage) } by {
    itinerary.true_before_split(after, atlas, place, stage)
  }

  proof_only(
    are.sum(stage => stage.segment.metres) == were.sum(stage => stage.segment.metres)
      and are_pieces_of(are.map(stage => stage.piece()), walk)
      and is_broken(are) == is_broken(were)
      and every stage in are { is_true_to(atlas, stage) }
  )
}

// Nor does it change the length that a route's first line gives, in any units.
pub fn split_keeps_printed_length(
  atlas: Atlas,
  stamp: Stamp,
  place: Place,
  word: Text,
  route: Name,
  units: Units,
) -> ProofOnly<Bool> {
  proved require every made in atlas.applied { made.stamp != stamp }
  claim result

  var after = copy atlas
  after.apply(stamp, :split(place, word))
  (were, are) = (atlas.routes.at(route).walk(), after.routes.at(route).walk())
  proof_only(rounded_count(after, are, units) == rounded_count(atlas, were, units))
}

// A segment that was `forward` is still `forward` on both sides of a split, and so for `backward`.
pub fn split_keeps_forward(path: Path, point: Point, span: Span, ground: Point) -> Bool {
  require path.whole.includes(span.stretch()) and span.stretch().covers(ground)
  claim result

  var after = copy path
  after.split(point)
  is_forward_at(after, span, ground) == is_forward_at(path, span, ground)
}

// What the walk's segment on this ground is called.
fn is_forward_at(path: Path, span: Span, ground: Point) -> Bool {
  require path.whole.includes(span.stretch()) and span.stretch().covers(ground)
  claim result == (path.rises_at(ground) == span.is_rising())

  there = path.walk(span).first_where(segment => segment.span.stretch().covers(ground))
    else panic("a walk has no gap")
  path.is_forward(there.span)
}

// After two hikers' splits have arrived, no route's segment runs through either.
pub fn two_splits_cut_every_route(
  atlas: Atlas,
  first: (Stamp, Place, Text),
  second: (Stamp, Place, Text),
  route: Name,
) -> Bool {
  proved require first.0 != second.0
  proved require every made in atlas.applied { made.stamp != first.0 and made.stamp != second.0 }
  claim result

  var after = copy atlas
  after.apply(first.0, :split(first.1, first.2))
  after.apply(second.0, :split(second.1, second.2))
  prove every place in [first.1, second.1] {
    if after.trails.get(place.path) is some(trail) { trail.path.splits.items.has(place.point) }
  }

  itinerary.of_route(after, route).all(stage => {
    [first.1, second.1].all(
      place => stage.path != place.path or not stage.segment.span.passes(place.point)
    )
  })
}

// Nobody is sent over removed ground without a warning, wherever the path is split.
pub fn removal_breaks_the_walk(
  path: Path,
  stamp: Stamp,
  removed: Stretch,
  point: Point,
  span: Span,
  ground: Point,
) -> Bool {
  require removed.covers(ground) and span.stretch().covers(ground)
  claim result

  var after = copy path
  after.remove(stamp, removed, "washed out")
  after.split(point)
  segments = after.walk(span)
  prove segments.count(segment => segment.span.stretch().covers(ground)) == 1
  there = segments.first_where(segment => segment.span.stretch().covers(ground)) else return false
  prove shows(there.breaks, stamp, ground)
  there.breaks.any(seen => seen.span.stretch().covers(ground))
}

// No edit but its own reroute moves a route, or turns it round, or changes which parts are detours.
pub fn only_a_reroute_moves_a_route(atlas: Atlas, new: Edit, route: Name) -> ProofOnly<Bool> {
  proved require every made in atlas.applied { made.stamp != new.stamp }
  require not (new.change is :reroute(moved, _) and moved == route)
  claim result

  walk = atlas.routes.at(route).walk()
  var after = copy atlas
  after.apply(new.stamp, new.change)
  stages = itinerary.of_route(after, route)
  proof_only(are_pieces_of(stages.map(stage => stage.piece()), walk))
}

// A route is the whole walk of its latest reroute, whatever order they came in. It names that
// reroute's hiker just if the walk has a detour.
pub proof fn latest_reroute_wins(atlas: Atlas, name: Name, stamp: Stamp, walk: List<Piece>) {
  require any made in atlas.applied {
    made.stamp == stamp
      and made.change is :reroute(moved, given)
      and moved == name
      and given == walk
  }

  require every made in atlas.applied {
    if made.change is :reroute(moved, _) and moved == name { not made.stamp > stamp }
  }

  claim atlas.routes.get(name) is some(route)
    and route.walk() == walk
    and route.rerouted_by()
      == if any piece in walk { piece.is_detour } { some(stamp.author) } else { none }
}

pub proof fn unmoved_until_rerouted(atlas: Atlas, name: Name) {
  require every made in atlas.applied { not (made.change is :reroute(moved, _) and moved == name) }
  claim if atlas.routes.get(name) is some(route) {
    route.walk() == route.suggested and route.rerouted_by() is none
  }
}

pub fn reversal_keeps_the_walk(path: Path, stamp: Stamp, reversed: [Span], span: Span) -> Bool {
  claim result

  var after = copy path
  after.orient(stamp, reversed)
  after.walk(span) == path.walk(span)
}

// Atlases that have had the same edits, in whatever orders, have the same routes and paths.
pub proof fn same_edits_same_network(a: Atlas, b: Atlas, name: Name) {
  require have_same_edits(a.applied, b.applied)
  claim a.routes.get(name) == b.routes.get(name)
  claim (a.trails.get(name) is none) == (b.trails.get(name) is none)
  claim if a.trails.get(name) is some(ours) and b.trails.get(name) is some(theirs) {
    ours.start == theirs.start and ours.end == theirs.end and are_alike(ours.path, theirs.path)
  }

  if a.trails.get(name) is some(ours) and b.trails.get(name) is some(theirs) {
    merge.merges_are_alike(ours.path, theirs.path, name, a.applied, b.applied)
  }
}
