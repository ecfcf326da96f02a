// A route, as it was first suggested and as it's walked now.
import ./change { Piece }
import ./stamp { Stamp }

pub data Route {
  suggested: List<Piece>,  // Its legs.
  rerouting: Rerouting? = none,
}

// A reroute that needed no detour is kept too, since it has to beat earlier ones that arrive late.
pub data Rerouting { stamp: Stamp, walk: List<Piece> }

// The later of two reroutes wins whole.
pub fn Route.reroute(edit self, stamp: Stamp, walk: [Piece]) {
  if @rerouting is some(latest) and latest.stamp > stamp { return }
  @rerouting = Rerouting { stamp, walk }
}

// The pieces that are walked now. They're the route's legs until it's rerouted.
pub fn Route.walk(self) -> [Piece] {
  if @rerouting is some(latest) { latest.walk } else { @suggested }
}

// Who chose the route's detours, if it has any.
pub fn Route.rerouted_by(self) -> Text? {
  latest = try @rerouting
  if latest.walk.any(piece => piece.is_detour) { latest.stamp.author } else { none }
}
