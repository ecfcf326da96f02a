import ./helpers/sketch { atlas_of }
import ./stretch { Span }

const ridge = Name { word: "ridge", author: "ann" }
const spur = Name { word: "spur", author: "bo" }

fn atlas_with_ridge() -> Atlas { atlas_of(["draw ridge gate summit 1000"]) }

fn Atlas.split_ridge(edit self, author: Str, point: Point, word: Str) {
  @apply(Stamp { time: 2, author }, :split(Place { path: ridge, point }, word))
}

fn on_ridge(from: Point, to: Point) -> Piece { Piece { path: ridge, span: Span { from, to } } }

fn Atlas.label_at(self, path: Name, point: Point) -> Text? {
  @junctions.label(try @junction_at(path, point))
}

test "a path that starts at a split shares its junction" {
  var atlas = atlas_with_ridge()
  atlas.split_ridge("bo", 400, "saddle")
  saddle = Place { path: ridge, point: 400 }
  atlas.apply(
    Stamp { time: 3, author: "bo" },
    :draw("spur", 50, :junction(saddle), :new_junction("hut")),
  )
  expect atlas.label_at(spur, 0) == "saddle" and atlas.label_at(spur, 50) == "hut"
  expect atlas.label_at(spur, 20) is none
  expect atlas.points_at(spur, saddle) == [0] and atlas.points_at(ridge, saddle) == [400]
  expect atlas.points_at(spur, Place { path: ridge, point: 0 }) == []
}

test "two splits at one point make one junction with both names" {
  var atlas = atlas_with_ridge()
  atlas.split_ridge("cy", 400, "saddle")
  atlas.split_ridge("bo", 400, "gap")
  expect atlas.trails.at(ridge).path.splits.list() == [400]
  expect atlas.label_at(ridge, 400) == "gap/saddle"
}

test "two splits with one name make two junctions" {
  var atlas = atlas_with_ridge()
  atlas.split_ridge("cy", 400, "saddle")
  atlas.split_ridge("bo", 700, "saddle")
  expect atlas.label_at(ridge, 400) == "saddle@cy" and atlas.label_at(ridge, 700) == "saddle@bo"
}

test "two splits with one point and one name make one plain junction" {
  var atlas = atlas_with_ridge()
  atlas.split_ridge("cy", 400, "saddle")
  atlas.split_ridge("bo", 400, "saddle")
  expect atlas.label_at(ridge, 400) == "saddle"
  expect atlas.junctions.meaning("saddle") == :junction(Place { path: ridge, point: 400 })
}

test "only pieces that meet at junctions can be followed" {
  var atlas = atlas_with_ridge()
  atlas.split_ridge("bo", 400, "saddle")
  expect atlas.can_follow([on_ridge(0, 400), on_ridge(400, 1000), on_ridge(1000, 0)])
  expect not atlas.can_follow([on_ridge(0, 400), on_ridge(1000, 0)])
  expect not atlas.can_follow([on_ridge(0, 300), on_ridge(300, 1000)])
}
