// Prints routes and paths as ordered segments.
import ./atlas { Atlas }
import ./change { Piece }
import ./detour
import ./directory { Name }
import ./itinerary { Stage, is_broken, piece_length, uses_removed_ground }
import ./markings { Sighting }
import ./stretch { Point }
import ./units { Rounded, Units }

pub fn routes(atlas: Atlas, units: Units = :m) -> Text {
  var out = ""
  for name in atlas.routes.names() { out.add(route(atlas, name, units)) }
  if out.is_empty() { "no routes\n" } else { out }
}

fn route(atlas: Atlas, name: Name, units: Units) -> Text {
  // The first line gives the length of the route's walk, and says BROKEN just if some of that uses
  // removed ground.
  claim atlas.routes.get(name) is some(found) and {
    walk = found.walk()
    total = Rounded { units, count: rounded_count(atlas, walk, units) }
    length = if units is :m { "{total.count} m" } else { "{total.figure()} {units.name}" }
    state = if any piece in walk { uses_removed_ground(atlas, piece) } {
      "BROKEN"
    } else {
      "continuous"
    }

    credit = if found.rerouted_by() is some(hiker) { ", rerouted by {hiker}" } else { "" }
    title = "route {atlas.routes.label(name)} by {name.author}{credit}"
    result.starts_with("{title}: {length}, {state}\n")
  }

  var title = route_title(atlas, name)
  if atlas.routes.at(name).rerouted_by() is some(hiker) { title.add(", rerouted by {hiker}") }
  length = walk_length(atlas, atlas.routes.at(name).walk(), units)
  listing(atlas, title, length, itinerary.of_route(atlas, name))
}

// The best way to walk a route now.
pub fn detoured_route(atlas: Atlas, name: Name, units: Units) -> Text {
  walk = detour.walk(atlas, name)
  length = walk_length(atlas, walk, units)
  listing(atlas, route_title(atlas, name), length, itinerary.of_walk(atlas, walk))
}

// Each piece is rounded whole, since a split would change the sum of its rounded segments. So this
// is the sum of the printed segments unless a piece runs through a split. A leg with detours is
// several pieces, and is rounded in those.
fn walk_length(atlas: Atlas, walk: [Piece], units: Units) -> Rounded {
  claim result.units == units and result.count == rounded_count(atlas, walk, units)

  Rounded { units, count: walk.sum(piece => units.round(itinerary.measure(atlas, piece)).count) }
}

// The count that a walk's rounded length has to have.
pub spec fn rounded_count(atlas: Atlas, walk: [Piece], units: Units) -> Int {
  claim if units is :m { result == walk.sum(piece => piece_length(atlas, piece)) }

  walk.sum(piece => units.nearest_count(piece_length(atlas, piece)))
}

fn route_title(atlas: Atlas, name: Name) -> Text {
  "route {atlas.routes.label(name)} by {name.author}"
}

pub fn paths(atlas: Atlas, units: Units = :m) -> Text {
  var out = ""
  for name in atlas.trails.names() {
    title = "path {atlas.trails.label(name)} by {name.author}"
    stages = itinerary.of_path(atlas, name)
    length = Rounded { units, count: stages.sum(stage => units.round(stage.segment.metres).count) }
    out.add(listing(atlas, title, length, stages))
  }

  if out.is_empty() { "no paths\n" } else { out }
}

fn listing(atlas: Atlas, title: Str, length: Rounded, stages: [Stage]) -> Text {
  units = length.units
  state = if is_broken(stages) { "BROKEN" } else { "continuous" }
  "{title}: {length.figure()} {units.name}, {state}\n{stage_lines(atlas, stages, units)}"
}

fn stage_lines(atlas: Atlas, stages: [Stage], units: Units) -> Text {
  var out = ""
  for index, stage in stages {
    out.add("  {index + 1}. {segment_line(atlas, stage, units)}\n")
    out.add(sighting_lines(atlas, stage, "BREAK", stage.segment.breaks, units))
    out.add(sighting_lines(atlas, stage, "note", stage.segment.notes, units))
  }

  out
}

fn segment_line(atlas: Atlas, stage: Stage, units: Units) -> Text {
  span = stage.segment.span
  from = junction_label(atlas, stage.path, span.from)
  to = junction_label(atlas, stage.path, span.to)
  way = if stage.is_forward { "forward" } else { "backward" }
  mark = if stage.is_detour { " (detour)" } else { "" }
  length = "{units.round(stage.segment.metres).figure()} {units.name}"
  "{from} -> {to}, {length} {way} on {atlas.trails.label(stage.path)} {span}{mark}"
}

// Gives each place twice: as a walker would measure it from the last junction, and by its points.
fn sighting_lines(
  atlas: Atlas,
  stage: Stage,
  kind: Str,
  sightings: [Sighting],
  units: Units,
) -> Text {
  if sightings.is_empty() { return "" }
  ends = sightings.flat_map(seen => [seen.span.from, seen.span.to])
  distances = atlas.trails.at(stage.path).path.survey.distances(stage.segment.span, ends)
  junction = junction_label(atlas, stage.path, stage.segment.span.from)
  var out = ""
  for seen in sightings {
    (near, far) = (units.round(distances[seen.span.from]), units.round(distances[seen.span.to]))
    place = "{near.figure()} to {far.figure()} {units.name} after {junction}"
    out.add("       {kind} {place}, at {seen.span}: {seen.text} ({seen.stamp.author})\n")
  }

  out
}

fn junction_label(atlas: Atlas, path: Name, point: Point) -> Text {
  atlas.junctions.label(atlas.junction_at(path, point) else panic("a segment ends at junctions"))
}
