// What a path has to be once some edits have arrived. Only claims use this module. It asks only
// whether an edit is in the list, and never where, so the order of arrival can't matter.
part proofs/merge

import ./atlas { Trail }
import ./change { End, Piece, Place }
import ./directory { Directory, Name }
import ./history { Edit }
import ./layer { covered }
import ./path { Path, direction_in }
import ./route { Rerouting, Route }
import ./stamp { Stamp }
import ./stretch { Offset, Point, Span, Stretch }
import ./survey { Drawing }

// The path that the edit draws or changes.
pub spec fn path_of(made: Edit) -> Name? {
  match made.change {
    :draw(word, _, _, _) => Name { word, author: made.stamp.author }
    :split(place, _) => place.path
    :redraw(name, _)
      | :orient(name, _)
      | :remove(name, _, _)
      | :restore(name, _, _)
      | :note(name, _, _) => name
    :suggest(_, _) | :reroute(_, _) => none
  }
}

// Whether the edit draws this path, with these points and between these junctions.
pub spec fn draws(made: Edit, name: Name, whole: Stretch, start: Place, end: Place) -> Bool {
  made.change is :draw(_, metres, first, last)
    and path_of(made) == name
    and whole.low == 0
    and whole.high == Offset(metres)
    and start == junction_for(first, Place { path: name, point: whole.low })
    and end == junction_for(last, Place { path: name, point: whole.high })
}

spec fn junction_for(end: End, tip: Place) -> Place {
  if end is :junction(place) { place } else { tip }
}

pub spec fn suggests(made: Edit, name: Name, legs: [Piece]) -> Bool {
  made.change is :suggest(word, given)
    and name == Name { word, author: made.stamp.author }
    and legs == given
}

pub spec fn reroutes(made: Edit, name: Name, rerouting: Rerouting) -> Bool {
  made.stamp == rerouting.stamp
    and made.change is :reroute(route, walk)
    and route == name
    and walk == rerouting.walk
}

// Whether the path or the route that the edit makes, if any, is there as it was made. A reroute
// gives way only to a later one.
pub spec fn is_kept(made: Edit, trails: Directory<Trail>, routes: Directory<Route>) -> Bool {
  match made.change {
    :draw(word, _, _, _) => {
      name = Name { word, author: made.stamp.author }
      trails.get(name) is some(trail)
        and draws(made, name, trail.path.whole, trail.start, trail.end)
    }
    :suggest(word, legs) => routes.get(Name { word, author: made.stamp.author }) is some(route)
      and route.suggested == legs
    :reroute(name, _) => routes.get(name) is some(route)
      and route.rerouting is some(latest)
      and not made.stamp > latest.stamp
    else => true
  }
}

spec fn drawing_given(made: Edit, name: Name, ground: Point) -> Drawing? {
  if path_of(made) != name { return none }
  drawing = match made.change {
    :draw(_, metres, _, _) => Drawing { stretch: Stretch { low: 0, high: Offset(metres) }, metres }
    :redraw(_, redrawn) => redrawn
    else => return none
  }

  if drawing.stretch.covers(ground) { drawing } else { none }
}

spec fn direction_given(made: Edit, name: Name, ground: Point) -> Bool? {
  if path_of(made) != name { return none }
  match made.change {
    :draw(_, _, _, _) => true
    :orient(_, spans) => direction_in(spans, ground)
    else => none
  }
}

spec fn splits(made: Edit, name: Name, point: Point) -> Bool {
  made.change is :split(place, _) and place == Place { path: name, point }
}

spec fn removes(made: Edit, name: Name, stamp: Stamp, ground: Point) -> Bool {
  made.stamp == stamp
    and made.change is :remove(on, stretch, _)
    and on == name
    and stretch.covers(ground)
}

spec fn restores(made: Edit, name: Name, stamp: Stamp, ground: Point) -> Bool {
  made.change is :restore(on, stretch, seen)
    and on == name
    and seen.has(stamp)
    and stretch.covers(ground)
}

spec fn notes(made: Edit, name: Name, stamp: Stamp, ground: Point) -> Bool {
  made.stamp == stamp
    and made.change is :note(on, stretch, _)
    and on == name
    and stretch.covers(ground)
}

// Whether `top` is what the latest of the edits that give a value gave.
spec fn is_latest<T>(top: (Stamp, T)?, edits: [Edit], given: fn(Edit) -> T?) -> Bool {
  (stamp, value) = top else return false
  (any made in edits { made.stamp == stamp and identical(given(made), some(value)) })
    and every made in edits { given(made) is none or not made.stamp > stamp }
}

pub spec fn is_merge_of(path: Path, name: Name, edits: [Edit]) -> Bool {
  opaque
  has_its_splits(path, name, edits)
    and has_its_drawings(path, name, edits)
    and has_its_directions(path, name, edits)
    and has_its_removals(path, name, edits)
    and has_its_notes(path, name, edits)
}

spec fn has_its_splits(path: Path, name: Name, edits: [Edit]) -> Bool {
  every point: Point {
    path.splits.items.has(point) == any made in edits { splits(made, name, point) }
  }
}

spec fn has_its_drawings(path: Path, name: Name, edits: [Edit]) -> Bool {
  every ground: Point {
    if path.whole.covers(ground) {
      is_latest(path.survey.drawings.top(ground), edits, made => drawing_given(made, name, ground))
    }
  }
}

spec fn has_its_directions(path: Path, name: Name, edits: [Edit]) -> Bool {
  every ground: Point {
    if path.whole.covers(ground) {
      is_latest(path.runs_upward.top(ground), edits, made => direction_given(made, name, ground))
    }
  }
}

// A removal stands wherever no restoration that lists it has lifted it.
spec fn has_its_removals(path: Path, name: Name, edits: [Edit]) -> Bool {
  (every stamp: Stamp, ground: Point {
    path.removals.marks(stamp, ground)
      == ((any made in edits { removes(made, name, stamp, ground) })
        and not any made in edits { restores(made, name, stamp, ground) })
  })
    and (every stamp: Stamp {
      if path.removals.knows(stamp) {
        any made in edits { made.stamp == stamp }
      }
    })
    and every made in edits {
      if made.change is :restore(on, _, seen) and on == name {
        every stamp in seen { path.removals.knows(stamp) }
      }
    }
}

spec fn has_its_notes(path: Path, name: Name, edits: [Edit]) -> Bool {
  every stamp: Stamp, ground: Point {
    path.notes.marks(stamp, ground) == any made in edits { notes(made, name, stamp, ground) }
  }
}

pub spec fn have_same_edits(a: [Edit], b: [Edit]) -> Bool {
  (every made in a { b.has(made) }) and every made in b { a.has(made) }
}

// Whether the paths have the same splits, lengths, directions, removals and notes.
pub spec fn are_alike(a: Path, b: Path) -> Bool {
  a.whole == b.whole
    and a.splits.items == b.splits.items
    and (every span: Span { a.survey.exact_length(span) == b.survey.exact_length(span) })
    and (every ground: Point { a.rises_at(ground) == b.rises_at(ground) })
    and every stamp: Stamp, ground: Point {
      a.removals.marks(stamp, ground) == b.removals.marks(stamp, ground)
        and a.notes.marks(stamp, ground) == b.notes.marks(stamp, ground)
    }
}
