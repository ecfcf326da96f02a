import ./helpers/sketch { atlas_of }
import ./stamp { Stamp }

const ridge = Name { word: "ridge", author: "ann" }
const ring = Name { word: "ring", author: "ann" }

// A ridge from the gate to the summit, and a ring round a lake, each with one split.
fn ridge_and_ring() -> Atlas {
  atlas_of([
    "draw ridge gate summit 1000",
    "split ridge 400 saddle",
    "draw ring dock dock 600",
    "split ring 100 beach",
  ])
}

fn why_refused(request: Request) -> Text {
  _ = request.to_change(ridge_and_ring(), "bo") catch Refusal(e) { return e.reason }
  "accepted"
}

fn span_of(from: Str, step: Step) -> Text { "{leg(ridge_and_ring(), from, step).span}" }

test "a route is kept as permanent points" {
  steps = [Step { path: "ridge", to: "saddle" }, Step { path: "ridge", to: "summit" }]
  expect legs(ridge_and_ring(), "summit", steps) == [
    Piece { path: ridge, span: Span { from: 1000, to: 400 } },
    Piece { path: ridge, span: Span { from: 400, to: 1000 } },
  ]
}

test "a ring can be followed either way" {
  expect leg(ridge_and_ring(), "dock", Step { path: "ring", to: "dock" }).path == ring
  expect span_of("dock", Step { path: "ring", to: "dock" }) == "0..600"
  expect span_of("dock", Step { path: "ring", to: "dock", is_downward: true }) == "600..0"
  expect span_of("beach", Step { path: "ring", to: "dock" }) == "100..600"
  expect span_of("beach", Step { path: "ring", to: "dock", is_downward: true }) == "100..0"
}

const beyond = Stretch { low: 900, high: 1000.001 }

test why_refused {
  :draw("ridge", "a", "b", 5)                                 => "a path is already called ridge"
  :draw("spur", "gate@cy", "b", 5)                            => "gate@cy can't be a new name, since it has @ or / in it or begins with -"
  :draw("spur", "saddle/saddle@ann", "b", 5)                  => "accepted"
  :draw("spur", "b", "b/b", 5)                                => "no junction is called b"
  :draw("spur", "/", "b", 5)                                  => "/ has an empty name in it"
  :draw("spur", "b", "gate//gate", 5)                         => "gate//gate has an empty name in it"
  :draw("spur", "b", "gate/gate/dock", 5)                     => "gate and dock are different junctions"
  :draw("spur/gully", "gate", "b", 5)                         => "spur/gully can't be a new name, since it has @ or / in it or begins with -"
  :split("gully", 5, "x")                                     => "no path is called gully"
  :split("ridge", 0, "x")                                     => "ridge already has the junction gate at 0"
  :split("ridge", 400, "x")                                   => "ridge already has the junction saddle at 400"
  :split("ridge", 1001, "x")                                  => "ridge ends at point 1000"
  :split("ridge", 5, "beach")                                 => "a junction is already called beach"
  :redraw("ridge", Drawing { stretch: beyond, metres: 5 })    => "ridge ends at point 1000"
  :remove("ridge", beyond, "")                                => "ridge ends at point 1000"
  :note("ridge", beyond, "")                                  => "ridge ends at point 1000"
  :restore("ridge", Stretch { low: 0, high: 9.5 })            => "nothing is removed on ridge 0..9.5"
  :reverse("ridge", Stretch { low: 0, high: 300 })            => "ridge has no junction at 300"
  :reverse("ridge", Stretch { low: 0, high: 400 })            => "accepted"
  :suggest("r", "gate", [Step { path: "ridge", to: "dock" }]) => "ridge doesn't lead from gate to dock"
  :suggest("r", "gate", [Step { path: "ridge", to: "gate" }]) => "ridge doesn't lead from gate to gate"
  :suggest("r", "gate", [Step { path: "ridge", to: "summit", is_downward: true }]) => "ridge doesn't lead down from gate to summit"
}

test "a name that two hikers have used needs its author" {
  var atlas = ridge_and_ring()
  atlas.apply(Stamp { time: 2, author: "bo" }, :split(Place { path: ridge, point: 700 }, "saddle"))
  expect junction(atlas, "saddle") fails Refusal {
    reason: "saddle could be saddle@ann or saddle@bo",
  }

  expect junction(atlas, "saddle@bo").point == 700
}
