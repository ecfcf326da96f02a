import ./helpers/sketch { atlas_of }
import ./stretch { Point, Span }

fn along(word: Str, from: Point, to: Point) -> Piece {
  Piece { path: Name { word, author: "ann" }, span: Span { from, to } }
}

test "the check refuses a walk that has a gap or a break, or that starts or ends elsewhere" {
  atlas = atlas_of([
    "draw ridge gate summit 900",
    "split ridge 300 saddle",
    "split ridge 600 cairn",
    "remove ridge 400..410",
    "draw bypass saddle cairn 50",
  ])
  leg = along("ridge", 0, 900)
  (low, bypass, high) = (along("ridge", 0, 300), along("bypass", 0, 50), along("ridge", 600, 900))
  expect can_replace(atlas, [low, bypass, high], leg)

  wrong: List<List<Piece>> = [[], [leg], [low, high], [low, bypass], [bypass, high]]
  for pieces in wrong { expect not can_replace(atlas, pieces, leg) }
}
