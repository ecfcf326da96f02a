import ./helpers/sketch { atlas_of }

// The best walk for the one leg of the route `up`. A star marks each piece of a detour.
fn best(edits: [Str]) -> Text {
  atlas = atlas_of(edits)
  leg = atlas.routes.at(Name { word: "up", author: "ann" }).suggested[0]
  pieces = best_walk(atlas, Park(atlas), leg) else return "none"
  pieces
    .map(piece => "{if piece.is_detour { "*" } else { "" }}{piece.path.word} {piece.span}")
    .join(", ")
}

// The ridge has a junction every 100 m, from a to f, and is broken between c and d.
fn on_ridge(edits: Str) -> Text {
  best(
    (
      "draw ridge a f 500; suggest up a ridge f; remove ridge 240..250; split ridge 100 b; "
        + "split ridge 200 c; split ridge 300 d; split ridge 400 e; {edits}"
    ).split_text("; ").list()
  )
}

test "the least change wins, and then the shorter walk" {
  expect on_ridge("draw near c d 300; draw road a f 10")
    == "ridge 0..200, *near 0..300, ridge 300..500"
  expect on_ridge("draw near c d 300; draw wide d b 200")
    == "ridge 0..100, *wide 200..0, ridge 300..500"
}

test "a tie goes to the leg, then to the first path, and then upward" {
  expect on_ridge("draw early b d 50; draw late c e 50")
    == "ridge 0..200, *late 0..50, ridge 400..500"
  expect on_ridge("draw y c d 50; draw x c hut 20; draw z hut d 30")
    == "ridge 0..200, *x 0..20, *z 0..30, ridge 300..500"
  expect on_ridge("draw pond c c 60; split pond 30 hut; reverse pond; draw z hut d 5")
    == "ridge 0..200, *pond 0..30, *z 0..5, ridge 300..500"
}

test "one long detour and two short ones can tie" {
  two = "remove ridge 340..350; draw m c d 10; draw n d e 10"
  expect on_ridge("{two}; draw k c hut 15; split k 12 bend; draw o hut e 5")
    == "ridge 0..200, *k 0..15, *o 0..5, ridge 400..500"
  expect on_ridge("{two}; draw p c e 20") == "ridge 0..200, *m 0..10, *n 0..10, ridge 400..500"
}

test "a detour never goes back along the leg, or through it" {
  expect on_ridge("remove ridge 140..150; draw over a c 5; draw back c b 5; draw on b d 900")
    == "ridge 0..100, *on 0..900, ridge 300..500"
  expect on_ridge(
    "remove ridge 40..50; remove ridge 140..150; draw over a c 5; draw back c b 5; draw on b d 5"
  ) == "none"
}

test "a leg isn't mended in part, or over removed ground" {
  expect on_ridge("draw near c d 5; remove ridge 440..450") == "none"
  expect on_ridge("draw near c d 5; remove near 4.999..5") == "none"
}

test "two detours may share ground" {
  spokes = "draw p a hub 1; draw q b hub 1; draw r c hub 1; draw s d hub 1"
  expect on_ridge("remove ridge 40..50; {spokes}")
    == "*p 0..1, *q 1..0, ridge 100..200, *r 0..1, *s 1..0, ridge 300..500"
}

test "segments of 0 m don't lead a detour back on itself, or into a dead end" {
  flat = "draw p c d 1; split p 0.2 x; split p 0.4 y; split p 0.6 z"
  expect on_ridge(flat) == "ridge 0..200, *p 0..1, ridge 300..500"
  expect on_ridge("draw p c d 1; split p 0.5 x; draw g x far 1; split g 0.5 y")
    == "ridge 0..200, *p 0..1, ridge 300..500"
}

test "a piece ends where the walk passes a ring's first junction, but not at a split" {
  ring = "draw ring x x 90; split ring 10 y; split ring 20 z; split ring 80 w; remove ring 40..50"
  expect on_ridge("{ring}; draw p c z 1; draw q w d 1")
    == "ridge 0..200, *p 0..1, *ring 20..0, *ring 90..80, *q 0..1, ridge 300..500"
}

test "a whole ring may be left at its start or rejoined at its end, but not both by one detour" {
  ring: List<Str> = ["draw ring dock dock 900", "suggest up dock ring dock", "remove ring 1..899"]
  spur: List<Str> = ["draw meadow dock dock 8", "draw lane dock hut 3"]
  expect best(ring + spur) == "none"
  expect best(ring + spur + ["split ring 500 beach", "draw sand hut beach 40"])
    == "*lane 0..3, *sand 0..40, *sand 40..0, *lane 3..0"
}
