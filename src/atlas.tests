import ./helpers/sketch { atlas_of, request_of }
import ./report
import ./stretch { Offset, Span }

const ridge = Name { word: "ridge", author: "ann" }
const spur = Name { word: "spur", author: "bo" }

fn atlas_with_ridge() -> Atlas { atlas_of(["draw ridge gate summit 1000"]) }

fn Atlas.split_ridge(edit self, author: Str, point: Point, word: Str) {
  @apply(Stamp { time: 2, author }, :split(Place { path: ridge, point }, word))
}

fn on_ridge(from: Point, to: Point) -> Leg { Leg { path: ridge, span: Span { from, to } } }

fn Atlas.label_at(self, path: Name, point: Point) -> Text? {
  @junction_label(try @junction_at(path, point))
}

test "a path that starts at a split shares its junction" {
  var atlas = atlas_with_ridge()
  atlas.split_ridge("bo", 400, "saddle")
  saddle = Place { path: ridge, point: 400 }
  atlas.apply(
    Stamp { time: 3, author: "bo" },
    :draw("spur", 50, :junction(saddle), :new_junction("hut")),
  )
  expect atlas.label_at(spur, 0) == "saddle" and atlas.label_at(spur, 50) == "hut"
  expect atlas.label_at(spur, 20) is none
  expect atlas.points_at(spur, saddle) == [0] and atlas.points_at(ridge, saddle) == [400]
  expect atlas.points_at(spur, Place { path: ridge, point: 0 }) == []
}

test "two splits at one point make one junction with both names" {
  var atlas = atlas_with_ridge()
  atlas.split_ridge("cy", 400, "saddle")
  atlas.split_ridge("bo", 400, "gap")
  expect atlas.trails.at(ridge).path.splits.list() == [400]
  expect atlas.label_at(ridge, 400) == "gap/saddle"
}

test "two splits with one name make two junctions" {
  var atlas = atlas_with_ridge()
  atlas.split_ridge("cy", 400, "saddle")
  atlas.split_ridge("bo", 700, "saddle")
  expect atlas.label_at(ridge, 400) == "saddle@cy" and atlas.label_at(ridge, 700) == "saddle@bo"
}

test "two splits with one point and one name make one plain junction" {
  var atlas = atlas_with_ridge()
  atlas.split_ridge("cy", 400, "saddle")
  atlas.split_ridge("bo", 400, "saddle")
  expect atlas.label_at(ridge, 400) == "saddle"
  expect atlas.junction_called("saddle") == Place { path: ridge, point: 400 }
}

test "only legs that meet at junctions can be followed" {
  var atlas = atlas_with_ridge()
  atlas.split_ridge("bo", 400, "saddle")
  expect atlas.can_follow([on_ridge(0, 400), on_ridge(400, 1000), on_ridge(1000, 0)])
  expect not atlas.can_follow([on_ridge(0, 400), on_ridge(1000, 0)])
  expect not atlas.can_follow([on_ridge(0, 300), on_ridge(300, 1000)])
}

// With so few hikers, points and words, they clash in every way. Some look like a script's signs.
const hikers: List<Text> = ["ann", "bo", "-", "é.#"]
const words: List<Text> = ["gap", "gap-", "gate", "#", "|:", "1..2"]
data Split { hiker: u8, point: u8, word: u8 }

fn change_for(atlas: Atlas, line: Str) -> Change { request_of(line).to_change(atlas, "di") }

fn expect_typeable(atlas: Atlas) {
  for line in report.paths(atlas).lines()[1..] {
    [_, from, "->", to_and_comma, _, "m", "forward", "on", "ridge", span] =
      line.words().list() else panic("the ridge has only segments")
    to = to_and_comma.trim_suffix(",")
    points = span.split_text("..").map(end => Point(Offset.read(end) else panic("it's a point")))
    (start, end) =
      (Place { path: ridge, point: points[0] }, Place { path: ridge, point: points[1] })
    expect change_for(atlas, "draw spur {from} {to} 5")
      == :draw("spur", 5, :junction(start), :junction(end))
    expect change_for(atlas, "suggest up {from} ridge {to}") is :suggest(_, [leg])
      and "{leg.span}" == span
  }
}

test "each junction can be typed just as it's printed, whatever has arrived" (splits: List<Split>) {
  var atlas = atlas_of(["draw ridge gate summit 5"]), used = Set.of([(Text("ann"), Text("gate"))])
  for i, split in splits {
    (author, word) = (hikers[split.hiker % hikers.size], words[split.word % words.size])
    if not used.add((author, word)) { continue }  // A device refuses a word that it has used.
    place = Place { path: ridge, point: Offset(1 + split.point % 3) }
    atlas.apply(Stamp { time: 3 + i, author }, :split(place, word))
    expect_typeable(atlas)
  }
}
