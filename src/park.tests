import ./helpers/sketch { atlas_of }

fn exits_from(atlas: Atlas, label: Str) -> List<Text> {
  park = Park(atlas)
  :junction(place) = atlas.junctions.meaning(label) else panic("the junction is known")
  park.exits[park.junction_at(atlas, place.path, place.point)].map(exit => {
    path = park.paths[exit.path]
    expect exit.to == park.junction_at(atlas, path, exit.span.to)
    "{path.word} {exit.span} {exit.metres} m"
  })
}

test "exits are in order of their paths, and upward first, however the paths now run" {
  atlas = atlas_of([
    "draw ring dock dock 1000",
    "split ring 100 beach",
    "draw lane dock beach 30",
    "reverse ring",
    "redraw ring 0..100 70",
  ])
  expect exits_from(atlas, "dock")
    == ["lane 0..30 30 m", "ring 0..100 70 m", "ring 1000..100 900 m"]
  expect exits_from(atlas, "beach")
    == ["lane 30..0 30 m", "ring 100..1000 900 m", "ring 100..0 70 m"]
}

test "a segment with any removed ground is no exit, but one that only touches it is" {
  atlas =
    atlas_of(["draw ridge gate summit 1000", "split ridge 400 saddle", "remove ridge 400..400.001"])
  expect exits_from(atlas, "saddle") == ["ridge 400..0 400 m"]
  expect exits_from(atlas, "summit") == []
}
