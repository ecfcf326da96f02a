// Prints routes and paths as ordered segments.
import ./atlas { Atlas }
import ./change { Leg }
import ./detour
import ./directory { Name }
import ./itinerary { Stage, is_broken, leg_length, uses_removed_ground }
import ./markings { Sighting }
import ./stretch { Point }
import ./units { Units }

pub fn routes(atlas: Atlas, units: Units = :m) -> Text {
  var out = ""
  for name in atlas.routes.names() { out.add(route(atlas, name, units)) }
  if out.is_empty() { "no routes\n" } else { out }
}

fn route(atlas: Atlas, name: Name, units: Units) -> Text {
  // The first line gives the length of the route's legs, and says BROKEN just if one of them uses
  // removed ground.
  claim atlas.routes.get(name) is some(found) and {
    legs = found.legs()
    total = rounded_length(atlas, legs, units)
    length = if units is :m { "{total} m" } else { "{units.figure(total)} {units.name}" }
    state = if any leg in legs { uses_removed_ground(atlas, leg) } {
      "BROKEN"
    } else {
      "continuous"
    }

    credit = if found.rerouted_by() is some(hiker) { ", rerouted by {hiker}" } else { "" }
    title = "route {atlas.routes.label(name)} by {name.author}{credit}"
    result.starts_with("{title}: {length}, {state}\n")
  }

  var title = route_title(atlas, name)
  if atlas.routes.at(name).rerouted_by() is some(hiker) { title.add(", rerouted by {hiker}") }
  length = walk_length(atlas, atlas.routes.at(name).legs(), units)
  listing(atlas, title, length, itinerary.of_route(atlas, name), units)
}

// The best way to walk a route now.
pub fn detoured_route(atlas: Atlas, name: Name, units: Units) -> Text {
  legs = detour.walk(atlas, name)
  length = walk_length(atlas, legs, units)
  listing(atlas, route_title(atlas, name), length, itinerary.of_legs(atlas, legs), units)
}

// Each leg is rounded whole, since a split would change the sum of its rounded segments. So this is
// the sum of the printed segments unless a leg runs through a split.
fn walk_length(atlas: Atlas, legs: [Leg], units: Units) -> Int {
  claim result == rounded_length(atlas, legs, units)

  legs.sum(leg => units.round(itinerary.measure(atlas, leg)))
}

pub spec fn rounded_length(atlas: Atlas, legs: [Leg], units: Units) -> Int {
  claim if units is :m { result == legs.sum(leg => leg_length(atlas, leg)) }

  legs.sum(leg => units.nearest(leg_length(atlas, leg)))
}

fn route_title(atlas: Atlas, name: Name) -> Text {
  "route {atlas.routes.label(name)} by {name.author}"
}

pub fn paths(atlas: Atlas, units: Units = :m) -> Text {
  var out = ""
  for name in atlas.trails.names() {
    title = "path {atlas.trails.label(name)} by {name.author}"
    rows = itinerary.of_path(atlas, name)
    length = rows.sum(row => units.round(row.segment.metres))
    out.add(listing(atlas, title, length, rows, units))
  }

  if out.is_empty() { "no paths\n" } else { out }
}

// `length` has been rounded to the units.
fn listing(atlas: Atlas, title: Str, length: Int, rows: [Stage], units: Units) -> Text {
  state = if is_broken(rows) { "BROKEN" } else { "continuous" }
  "{title}: {units.figure(length)} {units.name}, {state}\n{stage_lines(atlas, rows, units)}"
}

fn stage_lines(atlas: Atlas, rows: [Stage], units: Units) -> Text {
  var out = ""
  for index, row in rows {
    out.add("  {index + 1}. {segment_line(atlas, row, units)}\n")
    out.add(sighting_lines(atlas, row, "BREAK", row.segment.breaks, units))
    out.add(sighting_lines(atlas, row, "note", row.segment.notes, units))
  }

  out
}

fn segment_line(atlas: Atlas, row: Stage, units: Units) -> Text {
  span = row.segment.span
  from = junction_label(atlas, row.path, span.from)
  to = junction_label(atlas, row.path, span.to)
  way = if row.is_forward { "forward" } else { "backward" }
  mark = if row.is_detour { " (detour)" } else { "" }
  length = "{units.convert(row.segment.metres)} {units.name}"
  "{from} -> {to}, {length} {way} on {atlas.trails.label(row.path)} {span}{mark}"
}

// Gives each place twice: as a walker would measure it from the last junction, and by its points.
fn sighting_lines(
  atlas: Atlas,
  row: Stage,
  kind: Str,
  sightings: [Sighting],
  units: Units,
) -> Text {
  if sightings.is_empty() { return "" }
  ends = sightings.flat_map(seen => [seen.span.from, seen.span.to])
  distances = atlas.trails.at(row.path).path.survey.distances(row.segment.span, ends)
  junction = junction_label(atlas, row.path, row.segment.span.from)
  var out = ""
  for seen in sightings {
    (near, far) = (units.convert(distances[seen.span.from]), units.convert(distances[seen.span.to]))
    place = "{near} to {far} {units.name} after {junction}"
    out.add("       {kind} {place}, at {seen.span}: {seen.text} ({seen.stamp.author})\n")
  }

  out
}

fn junction_label(atlas: Atlas, path: Name, point: Point) -> Text {
  atlas.junctions.label(atlas.junction_at(path, point) else panic("a segment ends at junctions"))
}
