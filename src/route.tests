import ./directory { Name }
import ./stretch { Span }

test "the later reroute wins, whichever arrives first" {
  ridge = Piece { path: Name { word: "ridge", author: "ann" }, span: Span { from: 0, to: 9 } }
  road = Piece { ..ridge, path: Name { word: "road", author: "ann" }, is_detour: true }
  (early, late) = (Stamp { time: 5, author: "bo" }, Stamp { time: 5, author: "cy" })
  (loser, winner) = each((ridge, road), (road, ridge))
  var route = Route { suggested: [ridge] }
  arrivals = [(early, loser), (late, winner)]
  for i in each([0, 1], [1, 0]) { route.reroute(arrivals[i].0, [arrivals[i].1]) }
  expect route.walk() == [winner] and route.suggested == [ridge]
  expect route.rerouted_by() == if winner == road { some("cy") } else { none }
}
