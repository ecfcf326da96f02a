import ./request { Request, Step }
import ./stamp { Stamp }
import ./stretch { Stretch }
import ./survey { Drawing }

fn atlas_after(requests: [Request]) -> Atlas {
  var atlas = Atlas()
  for time, request in requests {
    atlas.apply(Stamp { time, author: "ann" }, request.to_change(atlas, "ann"))
  }

  atlas
}

test "an empty atlas says so" {
  expect routes(Atlas()) == "no routes\n" and paths(Atlas()) == "no paths\n"
}

test "a break and a note are measured from the junction that the walker has just left" {
  atlas = atlas_after([
    :draw("ridge", "gate", "summit", 1000),
    :suggest("down", "summit", [Step { path: "ridge", to: "gate" }]),
    :note("ridge", Stretch { low: 100, high: 110 }, "spring"),
    :remove("ridge", Stretch { low: 500, high: 650 }, "washed out"),
    :split("ridge", 400, "saddle"),
    :reverse("ridge", Stretch { low: 0, high: 400 }),
    :redraw("ridge", Drawing { stretch: Stretch { low: 600, high: 800 }, metres: 400 }),
  ])
  expect routes(atlas) == """
    route down by ann: 1200 m, BROKEN
      1. summit -> saddle, 800 m backward on ridge 1000..400
           BREAK 500 to 700 m after summit, at 650..500: washed out (ann)
      2. saddle -> gate, 400 m forward on ridge 400..0
           note 290 to 300 m after saddle, at 110..100: spring (ann)

    """
  expect paths(atlas) == """
    path ridge by ann: 1200 m, BROKEN
      1. saddle -> gate, 400 m forward on ridge 400..0
           note 290 to 300 m after saddle, at 110..100: spring (ann)
      2. saddle -> summit, 800 m forward on ridge 400..1000
           BREAK 100 to 300 m after saddle, at 500..650: washed out (ann)

    """
}

test "a route is whole again once all of its break is restored" {
  broken: List<Request> = [
    :draw("ridge", "gate", "summit", 1000),
    :suggest("up", "gate", [Step { path: "ridge", to: "summit" }]),
    :remove("ridge", Stretch { low: 0, high: 20 }, "washed out"),
    :restore("ridge", Stretch { low: 0.001, high: 20 }),
  ]
  expect routes(atlas_after(broken)).contains("BREAK 0 to 0 m after gate, at 0..0.001")

  mended = broken + [:restore("ridge", Stretch { low: 0, high: 1 })]
  expect routes(atlas_after(mended)).starts_with("route up by ann: 1000 m, continuous\n")
}
