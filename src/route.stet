// A route, as it was first suggested and as it's walked now.
import ./change { Leg }
import ./stamp { Stamp }

// A reroute that needed no detour is kept too, since it has to beat earlier ones that arrive late.
pub data Route { suggested: List<Leg>, rerouting: Rerouting? = none }
pub data Rerouting { stamp: Stamp, legs: List<Leg> }

// The later of two reroutes wins whole.
pub fn Route.reroute(edit self, stamp: Stamp, legs: [Leg]) {
  if @rerouting is some(latest) and latest.stamp > stamp { return }
  @rerouting = Rerouting { stamp, legs }
}

pub fn Route.legs(self) -> [Leg] {
  if @rerouting is some(latest) { latest.legs } else { @suggested }
}

// Who chose the route's detours, if it has any.
pub fn Route.rerouted_by(self) -> Text? {
  latest = try @rerouting
  if latest.legs.any(leg => leg.is_detour) { latest.stamp.author } else { none }
}
