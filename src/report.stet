// Prints routes and paths as ordered segments.
import ./atlas { Atlas }
import ./change { Leg }
import ./directory { Name }
import ./markings { Sighting }
import ./path { Segment }
import ./stretch { Point, Span }

data PathSegment { path: Name, segment: Segment }

pub fn routes(atlas: Atlas) -> Text {
  var out = ""
  for name in atlas.routes.names() {
    title = "route {atlas.routes.label(name)} by {name.author}"
    add_listing(edit out, atlas, title, itinerary(atlas, atlas.routes.at(name)))
  }

  if out.is_empty() { "no routes\n" } else { out }
}

pub fn paths(atlas: Atlas) -> Text {
  var out = ""
  for path in atlas.trails.names() {
    segments = atlas.trails.at(path).path.segments().map(segment => PathSegment { path, segment })
    add_listing(edit out, atlas, "path {atlas.trails.label(path)} by {path.author}", segments)
  }

  if out.is_empty() { "no paths\n" } else { out }
}

fn itinerary(atlas: Atlas, legs: [Leg]) -> List<PathSegment> {
  legs.flat_map(leg => {
    segments = atlas.trails.at(leg.path).path.walk(leg.span)
    segments.map(segment => PathSegment { path: leg.path, segment })
  })
}

fn add_listing(edit out: Text, atlas: Atlas, title: Str, rows: [PathSegment]) {
  metres = rows.sum(row => row.segment.metres)
  state = if rows.all(row => row.segment.breaks.is_empty()) { "continuous" } else { "BROKEN" }
  out.add("{title}: {metres} m, {state}\n")
  for index, row in rows {
    out.add("  {index + 1}. {segment_line(atlas, row)}\n")
    for seen in row.segment.breaks { out.add("       BREAK {sighting_line(atlas, row, seen)}\n") }
    for seen in row.segment.notes { out.add("       note {sighting_line(atlas, row, seen)}\n") }
  }
}

fn segment_line(atlas: Atlas, row: PathSegment) -> Text {
  span = row.segment.span
  from = junction_label(atlas, row.path, span.from)
  to = junction_label(atlas, row.path, span.to)
  way = if atlas.trails.at(row.path).path.is_forward(span) { "forward" } else { "backward" }
  "{from} -> {to}, {row.segment.metres} m {way} on {atlas.trails.label(row.path)} {span}"
}

// Gives the place twice: as a walker would measure it from the last junction, and by its points.
fn sighting_line(atlas: Atlas, row: PathSegment, seen: Sighting) -> Text {
  survey = atlas.trails.at(row.path).path.survey
  start = row.segment.span.from
  near = if seen.span.from == start {
    0
  } else {
    survey.length(Span { from: start, to: seen.span.from })
  }

  far = near + survey.length(seen.span)
  junction = junction_label(atlas, row.path, start)
  "{near} to {far} m after {junction}, at {seen.span}: {seen.text} ({seen.stamp.author})"
}

fn junction_label(atlas: Atlas, path: Name, point: Point) -> Text {
  atlas.junction_label(atlas.junction_at(path, point) else panic("a segment ends at junctions"))
}
