// Prints routes and paths as ordered segments.
import ./atlas { Atlas }
import ./detour
import ./directory { Name }
import ./itinerary { Stage, is_broken, leg_length, uses_removed_ground }
import ./markings { Sighting }
import ./stretch { Point }

pub fn routes(atlas: Atlas) -> Text {
  var out = ""
  for name in atlas.routes.names() { out.add(route(atlas, name)) }
  if out.is_empty() { "no routes\n" } else { out }
}

fn route(atlas: Atlas, name: Name) -> Text {
  // The first line gives the length of the route's legs, and says BROKEN just if one of them uses
  // removed ground.
  claim atlas.routes.get(name) is some(found) and {
    legs = found.legs()
    metres = legs.sum(leg => leg_length(atlas, leg))
    state = if any leg in legs { uses_removed_ground(atlas, leg) } {
      "BROKEN"
    } else {
      "continuous"
    }

    credit = if found.rerouted_by() is some(hiker) { ", rerouted by {hiker}" } else { "" }
    result.starts_with(
      "route {atlas.routes.label(name)} by {name.author}{credit}: {metres} m, {state}\n"
    )
  }

  var title = route_title(atlas, name)
  if atlas.routes.at(name).rerouted_by() is some(hiker) { title.add(", rerouted by {hiker}") }
  listing(atlas, title, itinerary.of_route(atlas, name))
}

// The best way to walk a route now.
pub fn detoured_route(atlas: Atlas, name: Name) -> Text {
  listing(atlas, route_title(atlas, name), itinerary.of_legs(atlas, detour.walk(atlas, name)))
}

fn route_title(atlas: Atlas, name: Name) -> Text {
  "route {atlas.routes.label(name)} by {name.author}"
}

pub fn paths(atlas: Atlas) -> Text {
  var out = ""
  for name in atlas.trails.names() {
    title = "path {atlas.trails.label(name)} by {name.author}"
    out.add(listing(atlas, title, itinerary.of_path(atlas, name)))
  }

  if out.is_empty() { "no paths\n" } else { out }
}

fn listing(atlas: Atlas, title: Str, rows: [Stage]) -> Text {
  metres = rows.sum(row => row.segment.metres)
  state = if is_broken(rows) { "BROKEN" } else { "continuous" }
  "{title}: {metres} m, {state}\n{stage_lines(atlas, rows)}"
}

fn stage_lines(atlas: Atlas, rows: [Stage]) -> Text {
  var out = ""
  for index, row in rows {
    out.add("  {index + 1}. {segment_line(atlas, row)}\n")
    out.add(sighting_lines(atlas, row, "BREAK", row.segment.breaks))
    out.add(sighting_lines(atlas, row, "note", row.segment.notes))
  }

  out
}

fn segment_line(atlas: Atlas, row: Stage) -> Text {
  span = row.segment.span
  from = junction_label(atlas, row.path, span.from)
  to = junction_label(atlas, row.path, span.to)
  way = if row.is_forward { "forward" } else { "backward" }
  mark = if row.is_detour { " (detour)" } else { "" }
  "{from} -> {to}, {row.segment.metres} m {way} on {atlas.trails.label(row.path)} {span}{mark}"
}

// Gives each place twice: as a walker would measure it from the last junction, and by its points.
fn sighting_lines(atlas: Atlas, row: Stage, kind: Str, sightings: [Sighting]) -> Text {
  if sightings.is_empty() { return "" }
  ends = sightings.flat_map(seen => [seen.span.from, seen.span.to])
  distances = atlas.trails.at(row.path).path.survey.distances(row.segment.span, ends)
  junction = junction_label(atlas, row.path, row.segment.span.from)
  var out = ""
  for seen in sightings {
    place = "{distances[seen.span.from]} to {distances[seen.span.to]} m after {junction}"
    out.add("       {kind} {place}, at {seen.span}: {seen.text} ({seen.stamp.author})\n")
  }

  out
}

fn junction_label(atlas: Atlas, path: Name, point: Point) -> Text {
  atlas.junction_label(atlas.junction_at(path, point) else panic("a segment ends at junctions"))
}
