// The part of the model that says what a hiker's words mean, and which of them a device refuses.
import ./bypass
import ./view { Act, Ground, Hiker, Kind, Naming, Spot, Thing, Verb, View, Way, point_text }

pub data Turn { path: Text, is_downward: Bool, to: Text }

pub type Wish =
  | draw(path: Text, start: Text, end: Text, metres: Int)
  | split(path: Text, point: Int, junction: Text)
  | mark(verb: Verb, path: Text, low: Int, high: Int)
  | reverse_all(path: Text)
  | suggest(route: Text, start: Text, turns: List<Turn>)
  | reroute(route: Text)

// The wish as a script has it. A removal or a note has its deed's id as its text.
pub fn Wish.words(self, id: Int) -> Text {
  match self {
    :draw(path, start, end, metres) => "draw {path} {start} {end} {metres}"
    :split(path, point, junction) => "split {path} {point_text(point)} {junction}"
    :mark(verb, path, low, high) => {
      place = "{path} {point_text(low)}..{point_text(high)}"
      match verb {
        :redraw(metres) => "redraw {place} {metres}"
        :reverse => "reverse {place}"
        :remove => "remove {place} t{id}"
        :restore => "restore {place}"
        :note => "note {place} t{id}"
      }
    }
    :reverse_all(path) => "reverse {path}"
    :suggest(route, start, turns) => {
      steps = turns.map(turn => "{if turn.is_downward { "-" } else { "" }}{turn.path} {turn.to}")
      "suggest {route} {start} {steps.join(" ")}"
    }
    :reroute(route) => "reroute {route}"
  }
}

pub data Grant { act: Act, namings: List<Naming> = [] }

// What the wish does if it's the deed `id`, or none if the hiker's device should refuse it.
pub fn Wish.grant(self, view: View, hiker: Hiker, id: Int) -> Grant? {
  match self {
    :draw(word, start, end, metres) => {
      var namings: List<Naming> = [
        Naming { word: try unused(view, :path, word), hiker, thing: :path(id) },
      ]
      var ends = List<Spot>()
      for (label, point) in [(start, 0), (end, metres * 1000)] {
        if ends.size == 1 and start == end {
          ends.push(ends[0])
        } else if unused(view, :junction, label) is some(new) {
          namings.push(Naming { word: new, hiker, thing: :junction(Spot { path: id, point }) })
          ends.push(Spot { path: id, point })
        } else {
          ends.push(try junction_called(view, label))
        }
      }

      Grant { act: :draw(metres, ends[0], ends[1]), namings }
    }
    :split(label, point, junction) => {
      path = try path_called(view, label)
      if point > view.last_point(path) or view.junction_at(path, point) is not none { return none }
      spot = Spot { path, point }
      word = try unused(view, :junction, junction)
      Grant { act: :split(spot), namings: [Naming { word, hiker, thing: :junction(spot) }] }
    }
    :mark(verb, label, low, high) => {
      ground = Ground { path: try path_called(view, label), low, high }
      if allows(view, verb, ground) { Grant { act: :mark(verb, ground) } } else { none }
    }
    :reverse_all(label) => {
      path = try path_called(view, label)
      Grant { act: :mark(:reverse, Ground { path, low: 0, high: view.last_point(path) }) }
    }
    :suggest(route, start, turns) => {
      word = try unused(view, :route, route)
      var ways = List<Way>(), here = try junction_called(view, start)
      for turn in turns {
        there = try junction_called(view, turn.to)
        ways.push(try way(view, try path_called(view, turn.path), here, there, turn.is_downward))
        here = there
      }

      Grant { act: :suggest, namings: [Naming { word, hiker, thing: :route(id, ways) }] }
    }
    :reroute(label) => {
      route = try called(view, :route, label)
      ways = bypass.best_ways(view, route)
      if ways.any(walked => view.measure(walked).1) {
        none
      } else {
        Grant { act: :reroute(route, ways) }
      }
    }
  }
}

fn unused(view: View, kind: Kind, word: Str) -> Text? {
  if word.has('@') or word.has('/') or not view.meanings(kind, word).is_empty() {
    none
  } else {
    word
  }
}

pub fn called(view: View, kind: Kind, label: Str) -> Thing? {
  if view.meanings(kind, label) is [thing] { return thing }
  (try view.namings(kind).first_where(naming => naming.in_full() == label)).thing
}

fn path_called(view: View, label: Str) -> Int? {
  if called(view, :path, label) is some(:path(id)) { id } else { none }
}

// Names that are joined by / mean the one junction that each of them means by itself.
fn junction_called(view: View, label: Str) -> Spot? {
  var meant = List<Thing>()
  for name in label.split('/') { meant.push_unique(try called(view, :junction, name)) }
  if meant is [:junction(spot)] { spot } else { none }
}

fn allows(view: View, verb: Verb, ground: Ground) -> Bool {
  Ground { path, low, high } = ground
  if high > view.last_point(path) { return false }
  match verb {
    :redraw(_) | :remove | :note => true
    :reverse => view.junction_points(path).has(low) and view.junction_points(path).has(high)
    :restore => {
      cells = view.marks(path).filter(mark => low < mark < high) + [low]
      view.deeds.any(deed => cells.any(cell => view.stands(deed, :remove, path, cell)))
    }
  }
}

// Goes up the path if that gets there, unless the hiker asked to go down.
fn way(view: View, path: Int, here: Spot, there: Spot, is_downward: Bool) -> Way? {
  starts = view.marks(path).filter(point => view.junction_at(path, point) == here)
  ends = view.marks(path).filter(point => view.junction_at(path, point) == there)
  up = Way { path, from: try starts.min(), to: try ends.max() }
  down = Way { path, from: try starts.max(), to: try ends.min() }
  if up.from < up.to and not is_downward { up } else if down.from > down.to { down } else { none }
}
