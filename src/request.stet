// What a hiker asks of their device, and how the device checks it against the atlas that it has and
// turns it into a change.
import ./atlas { Atlas, is_on_network, junction_on, pieces_meet }
import ./change { Change, End, Piece, Place }
import ./detour { is_mending_of }
import ./directory { Directory, Name }
import ./itinerary { uses_removed_ground }
import ./stamp { Stamp }
import ./stretch { Point, Span, Stretch, point_text }
import ./survey { Drawing, Metres }

pub type Request =
  | draw(path: Text, start: Text, end: Text, metres: Metres)
  | split(path: Text, point: Point, junction: Text)
  | redraw(path: Text, drawing: Drawing)
  | reverse(path: Text, stretch: Stretch?)  // With none, it's the whole path.
  | remove(path: Text, stretch: Stretch, reason: Text)
  | restore(path: Text, stretch: Stretch)
  | note(path: Text, stretch: Stretch, text: Text)
  | suggest(route: Text, start: Text, steps: Steps)
  | reroute(route: Text)

// Follows a path as far as a junction. A ring can be followed either way to or from its first
// junction, and is then followed toward its higher points unless `is_downward`.
pub data Step { path: Text, to: Text, is_downward: Bool = false }
pub type Steps = List<Step> where it.size > 0

pub data Refusal { reason: Text }

fn refusal(reason: Str) -> Refusal { Refusal { reason } }

pub fn Request.to_change(self, atlas: Atlas, author: Str) -> Change {
  claim if succeeds and result is :suggest(_, route) {
    route.size > 0
      and pieces_meet(atlas.trails, route)
      and every part in route { not part.is_detour }
  }

  // A reroute has no gap or break, and keeps to the junctions that were first suggested.
  claim if succeeds and result is :reroute(name, walk) {
    atlas.routes.get(name) is some(route)
      and pieces_meet(atlas.trails, walk)
      and is_mending_of(atlas, walk, route.suggested)
      and every piece in walk { not uses_removed_ground(atlas, piece) }
  }

  // A restoration lists just the removals that the device has on its stretch.
  claim if succeeds and self is :restore(_, stretch) {
    result is :restore(name, lifted, seen)
      and lifted == stretch
      and atlas.trails.get(name) is some(trail)
      and every stamp: Stamp {
        seen.has(stamp) == any ground: Point {
          stretch.covers(ground) and trail.path.removals.marks(stamp, ground)
        }
      }
  }

  // A reversal turns round all of its stretch and nothing else, and only between junctions.
  claim if succeeds and self is :reverse(_, part) {
    result is :orient(name, spans)
      and atlas.trails.get(name) is some(trail)
      and trail.path.is_reversal(spans, part else trail.path.whole)
      and every span in spans {
        trail.path.has_junction(span.from) and trail.path.has_junction(span.to)
      }
  }

  match self {
    :draw(path, start, end, metres) => {
      word = unused(atlas.trails, "path", path)
      first = path_end(atlas, start)
      last = if start == end and first is :new_junction(_) {
        End.junction(Place { path: Name { word, author }, point: 0 })
      } else {
        path_end(atlas, end)
      }

      :draw(word, metres, first, last)
    }
    :split(path, point, junction) => {
      name = path_reaching(atlas, path, point)
      if atlas.junction_at(name, point) is some(there) {
        fail refusal(
          "{path} already has the junction {atlas.junctions.label(there)} at {point_text(point)}"
        )
      }

      :split(Place { path: name, point }, unused(atlas.junctions.places, "junction", junction))
    }
    :redraw(path, drawing) => :redraw(path_reaching(atlas, path, drawing.stretch.high), drawing)
    :reverse(path, stretch) => reversal(atlas, path, stretch)
    :remove(path, stretch, reason) =>
      :remove(path_reaching(atlas, path, stretch.high), stretch, reason)
    :restore(path, stretch) => {
      name = path_reaching(atlas, path, stretch.high)
      seen = atlas.trails.at(name).path.removals.stamps_on(stretch)
      if seen.is_empty() { fail refusal("nothing is removed on {path} {stretch}") }
      :restore(name, stretch, seen)
    }
    :note(path, stretch, text) => :note(path_reaching(atlas, path, stretch.high), stretch, text)
    :suggest(route, start, steps) =>
      :suggest(unused(atlas.routes, "route", route), legs(atlas, start, steps))
    :reroute(route) => rerouting(atlas, route)
  }
}

pub fn route_called(atlas: Atlas, label: Str) -> Name { find(atlas.routes, "route", label) }

fn find<T>(directory: Directory<T>, kind: Str, label: Str) -> Name {
  [name] = directory.matches(label) else fail unclear(directory, kind, label)
  name
}

// Says why a label doesn't pick out one thing.
fn unclear<T>(directory: Directory<T>, kind: Str, label: Str) -> Refusal {
  choices = directory.matches(label).map(name => directory.label(name))
  if choices.is_empty() { return refusal("no {kind} is called {label}") }
  refusal("{label} could be {choices.join(" or ")}")
}

// Checks a new name. The characters that it can't have mean something else in a label or a route.
fn unused<T>(directory: Directory<T>, kind: Str, word: Str) -> Text {
  if word.has('@') or word.has('/') or word.starts_with("-") {
    fail refusal("{word} can't be a new name, since it has @ or / in it or begins with -")
  }

  if not directory.matches(word).is_empty() { fail refusal("a {kind} is already called {word}") }
  word
}

fn path_reaching(atlas: Atlas, label: Str, point: Point) -> Name {
  name = find(atlas.trails, "path", label)
  last = atlas.trails.at(name).path.whole.high
  if point > last { fail refusal("{label} ends at point {point_text(last)}") }
  name
}

fn junction(atlas: Atlas, label: Str) -> Place {
  claim if succeeds { atlas.junctions.meaning(label) == :junction(result) }

  match atlas.junctions.meaning(label) {
    :junction(place) => place
    :unused => fail unclear(atlas.junctions.places, "junction", label)
    :unclear(name) => fail unclear(atlas.junctions.places, "junction", name)
    :has_empty_name => fail refusal("{label} has an empty name in it")
    :different(first, other) => fail refusal("{first} and {other} are different junctions")
  }
}

fn path_end(atlas: Atlas, label: Str) -> End {
  if atlas.junctions.meaning(label) is :unused {
    :new_junction(unused(atlas.junctions.places, "junction", label))
  } else {
    :junction(junction(atlas, label))
  }
}

// Whether the label means the junction at this point of the path.
spec fn is_label_at(atlas: Atlas, label: Str, path: Name, point: Point) -> Bool {
  junction_on(atlas.trails, path, point) is some(place)
    and atlas.junctions.meaning(label) == :junction(place)
}

fn reversal(atlas: Atlas, label: Str, part: Stretch?) -> Change {
  name = find(atlas.trails, "path", label)
  path = atlas.trails.at(name).path
  stretch = part else path.whole
  for point in [stretch.low, stretch.high] {
    if atlas.junction_at(name, point) is none {
      fail refusal("{label} has no junction at {point_text(point)}")
    }
  }

  :orient(name, path.reversal(stretch))
}

// The change carries the walk itself, so that other devices don't choose one by what they know.
fn rerouting(atlas: Atlas, label: Str) -> Change {
  name = route_called(atlas, label)
  walk = detour.walk(atlas, name)
  if not walk.all(piece => atlas.is_open(piece)) {
    fail refusal("no detours clear all of {label}'s breaks")
  }

  :reroute(name, walk)
}

// Each leg starts at the junction where the one before it ends. Junctions are permanent, so the
// legs always meet.
fn legs(atlas: Atlas, start: Str, steps: [Step]) -> List<Piece> {
  claim if succeeds {
    result.size == steps.size
      and pieces_meet(atlas.trails, result)
      and every part in result { not part.is_detour }
  }

  var found = List<Piece>(), from = start
  for step in steps {
    invariant if found.last() is some(last) { is_label_at(atlas, from, last.path, last.span.to) }

    found.push(leg(atlas, from, step))
    from = step.to
  }

  found
}

fn leg(atlas: Atlas, from: Str, step: Step) -> Piece {
  claim if succeeds {
    is_on_network(atlas.trails, result)
      and not result.is_detour
      and is_label_at(atlas, from, result.path, result.span.from)
      and is_label_at(atlas, step.to, result.path, result.span.to)
  }

  path = find(atlas.trails, "path", step.path)
  ends = atlas.points_at(path, junction(atlas, step.to))
  starts = atlas.points_at(path, junction(atlas, from))
  var ways = List<Span>()
  for start in starts {
    invariant every way in ways { starts.has(way.from) and ends.has(way.to) }

    for end in ends {
      invariant every way in ways { starts.has(way.from) and ends.has(way.to) }

      if end < start or (start < end and not step.is_downward) {
        ways.push(Span { from: start, to: end })
      }
    }
  }

  how = if step.is_downward { "down " } else { "" }
  span = ways.max_by(way => way.is_rising())
    else fail refusal("{step.path} doesn't lead {how}from {from} to {step.to}")
  Piece { path, span }
}
