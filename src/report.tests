import ./helpers/sketch { atlas_of }

test "an empty atlas says so" {
  expect routes(Atlas()) == "no routes\n" and paths(Atlas()) == "no paths\n"
}

test "a break and a note are measured from the junction that the walker has just left" {
  atlas = atlas_of([
    "draw ridge gate summit 1000",
    "suggest down summit ridge gate",
    "note ridge 100..110 spring",
    "remove ridge 500..650 washed out",
    "split ridge 400 saddle",
    "reverse ridge 0..400",
    "redraw ridge 600..800 400",
  ])
  expect routes(atlas) == """
    route down by ann: 1200 m, BROKEN
      1. summit -> saddle, 800 m backward on ridge 1000..400
           BREAK 500 to 700 m after summit, at 650..500: washed out (ann)
      2. saddle -> gate, 400 m forward on ridge 400..0
           note 290 to 300 m after saddle, at 110..100: spring (ann)

    """
  expect paths(atlas) == """
    path ridge by ann: 1200 m, BROKEN
      1. saddle -> gate, 400 m forward on ridge 400..0
           note 290 to 300 m after saddle, at 110..100: spring (ann)
      2. saddle -> summit, 800 m forward on ridge 400..1000
           BREAK 100 to 300 m after saddle, at 500..650: washed out (ann)

    """
}

test "a route is whole again once all of its break is restored" {
  broken: List<Str> = [
    "draw ridge gate summit 1000",
    "suggest up gate ridge summit",
    "remove ridge 0..20 washed out",
    "restore ridge 0.001..20",
  ]
  expect routes(atlas_of(broken)).contains("BREAK 0 to 0 m after gate, at 0..0.001")

  mended = broken + ["restore ridge 0..1"]
  expect routes(atlas_of(mended)).starts_with("route up by ann: 1000 m, continuous\n")
}
