// The trail network as a graph to search: its junctions, and the open segments that leave each one.
import ./atlas { Atlas }
import ./change { Place }
import ./directory { Name }
import ./stretch { Point, Span }

// A way to leave a junction, along one segment that has no removed ground.
pub data Exit { path: Int, span: Span, metres: Int, to: Int }

// A path or a junction is given by its position here.
pub type Park {
  pub readonly paths: List<Name>,
  // Each junction's exits are in the order that settles a tie: by path, as `paths` lists them, and
  // then upward before downward.
  pub readonly exits: List<List<Exit>> = [],
  numbers: Map<Place, Int> = Map(),
}

pub fn Park.new(atlas: Atlas) -> Park {
  names = atlas.trails.names()
  var park = Park { paths: names }
  for number, name in names { park.add_path(atlas, number, name) }
  park
}

fn Park.add_path(edit self, atlas: Atlas, number: Int, name: Name) {
  path = atlas.trails.at(name).path
  var downward = List<(Int, Exit)>()
  var low = @add_junction(place_of(atlas, name, path.whole.low))
  for span in path.whole.toward(true).cut(path.splits.list()) {
    high = @add_junction(place_of(atlas, name, span.to))
    if path.is_open(span) {
      up = Exit { path: number, span, metres: path.survey.length(span), to: high }
      @exits[low].push(up)
      downward.push((high, Exit { ..up, span: span.stretch().toward(false), to: low }))
    }

    low = high
  }

  for (junction, exit) in downward { @exits[junction].push(exit) }
}

fn Park.add_junction(edit self, place: Place) -> Int {
  number = @numbers.get_or_insert(place, @exits.size)
  if number == @exits.size { @exits.push([]) }
  number
}

// The atlas has to be the one that the park was made from.
pub fn Park.junction_at(self, atlas: Atlas, path: Name, point: Point) -> Int {
  @numbers[place_of(atlas, path, point)]
}

fn place_of(atlas: Atlas, path: Name, point: Point) -> Place {
  atlas.junction_at(path, point) else panic("a segment ends at junctions")
}
