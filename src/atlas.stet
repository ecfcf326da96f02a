// The trail network as one device knows it: its paths, junctions and routes.
import ./change { Change, End, Leg, Place }
import ./directory { Directory, Name }
import ./path { Path }
import ./stamp { Stamp }
import ./stretch { Point }

// A path, and the junctions at its first and last points.
pub data Trail { path: Path, start: Place, end: Place }

pub type Atlas {
  pub readonly trails: Directory<Trail> = Directory(),
  pub readonly junctions: Directory<Place> = Directory(),
  pub readonly routes: Directory<List<Leg>> = Directory(),
  // Hikers who split a path at the same point have made one junction, which has each one's name.
  junction_names: Map<Place, List<Name>> = Map(),
}

pub fn Atlas.new() -> Atlas { Atlas {} }

// Each change has to be applied once, and after all those that its author had heard of. Any such
// order leaves an atlas that shows the same thing.
pub fn Atlas.apply(edit self, stamp: Stamp, change: Change) {
  match change {
    :draw(word, metres, start, end) => {
      name = Name { word, author: stamp.author }
      path = Path(stamp, metres)
      first = @attach(start, Place { path: name, point: path.whole.low })
      last = @attach(end, Place { path: name, point: path.whole.high })
      @trails.add(name, Trail { path, start: first, end: last })
    }
    :split(place, word) => {
      @trails.at(place.path).path.split(place.point)
      @name_junction(Name { word, author: stamp.author }, place)
    }
    :redraw(name, drawing) => @trails.at(name).path.redraw(stamp, drawing)
    :orient(name, spans) => for span in spans { @trails.at(name).path.orient(stamp, span) }
    :remove(name, stretch, reason) => @trails.at(name).path.remove(stamp, stretch, reason)
    :restore(name, stretch, seen) => @trails.at(name).path.restore(seen, stretch)
    :note(name, stretch, text) => @trails.at(name).path.add_note(stamp, stretch, text)
    :suggest(word, legs) => @routes.add(Name { word, author: stamp.author }, legs)
  }
}

// Returns the junction for a new path's end, which is at `tip`.
fn Atlas.attach(edit self, end: End, tip: Place) -> Place {
  match end {
    :junction(place) => place
    :new_junction(word) => {
      @name_junction(Name { word, author: tip.path.author }, tip)
      tip
    }
  }
}

fn Atlas.name_junction(edit self, name: Name, place: Place) {
  @junctions.add(name, place)
  @junction_names.get_or_insert(place, []).push(name)
}

// The junction at a point of a path, if there is one.
pub fn Atlas.junction_at(self, path: Name, point: Point) -> Place? {
  trail = @trails.at(path)
  if point == trail.path.whole.low { return trail.start }
  if point == trail.path.whole.high { return trail.end }
  place = Place { path, point }
  if @junction_names.has(place) { place } else { none }
}

// The points at which a path meets a junction. There are two if it's a ring that starts there.
pub fn Atlas.points_at(self, path: Name, junction: Place) -> List<Point> {
  trail = @trails.at(path)
  var points = List<Point>()
  if trail.start == junction { points.push(trail.path.whole.low) }
  if trail.end == junction { points.push(trail.path.whole.high) }
  if junction.path == path { points.push_unique(junction.point) }
  points
}

// The junction that a label means, if it means just one. Hikers who split a path at the same point
// may well choose the same word for it too, and then that word isn't ambiguous.
pub fn Atlas.junction_called(self, label: Str) -> Place? {
  places = @junctions.matches(label).map(name => @junctions.at(name))
  first = try places.first()
  if places.all(place => place == first) { first } else { none }
}

pub fn Atlas.junction_label(self, junction: Place) -> Text {
  var labels = @junction_names[junction].sorted().map(name => {
    if @junction_called(name.word) == junction { name.word } else { @junctions.label(name) }
  })

  labels.dedup()
  labels.join("/")
}
