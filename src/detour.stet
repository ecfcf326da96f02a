// The best way to walk a route, round whatever breaks a device knows of.
import ./atlas { Atlas }
import ./change { Leg }
import ./directory { Name }
import ./park { Park }
import ./search

// Starts afresh from the route as it was first suggested, and mends each leg by itself.
pub fn walk(atlas: Atlas, route: Name) -> List<Leg> {
  legs = atlas.routes.at(route).suggested
  if legs.all(leg => atlas.is_open(leg)) { return legs }

  park = Park(atlas)
  var mended = List<Leg>()
  for leg in legs { mended.append(mend(atlas, park, leg)) }
  mended
}

// A leg that's unbroken, or that no detours can clear, stays as it is.
fn mend(atlas: Atlas, park: Park, leg: Leg) -> List<Leg> {
  if atlas.is_open(leg) { return [leg] }
  pieces = search.best_walk(atlas, park, leg) else return [leg]
  if not can_replace(atlas, pieces, leg) { panic("the search finds an open walk with no gap") }
  pieces
}

fn can_replace(atlas: Atlas, pieces: [Leg], leg: Leg) -> Bool {
  first = pieces.first() else return false
  last = pieces[pieces.size - 1]
  atlas.can_follow(pieces)
    and pieces.all(piece => atlas.is_open(piece))
    and atlas.junction_at(first.path, first.span.from) == atlas.junction_at(leg.path, leg.span.from)
    and atlas.junction_at(last.path, last.span.to) == atlas.junction_at(leg.path, leg.span.to)
}
