import ./atlas { Atlas }
import ./change { Change }
import ./helpers/sketch { atlas_of, request_of }
import ./report
import ./stamp { Stamp }
import ./stretch { Offset, Point }

const ridge = Name { word: "ridge", author: "ann" }
const low = Place { path: ridge, point: 400 }
const high = Place { path: ridge, point: 900 }

fn meaning_among_clashes(label: Str) -> Meaning {
  var junctions = Junctions()
  junctions.add(Name { word: "gap", author: "ann" }, low)
  junctions.add(Name { word: "saddle", author: "bo" }, low)
  junctions.add(Name { word: "saddle", author: "cy" }, low)
  junctions.add(Name { word: "gap", author: "cy" }, high)
  junctions.meaning(label)
}

test meaning_among_clashes {
  "saddle"            => :junction(low)
  "gap@cy"            => :junction(high)
  "saddle/gap@ann"    => :junction(low)
  "col"               => :unused
  "gap@bo"            => :unused
  "gap"               => :unclear("gap")
  "col/col"           => :unclear("col")
  "saddle/gap/"       => :unclear("gap")
  "saddle//gap"       => :has_empty_name
  "saddle/gap@cy/col" => :different("saddle", "gap@cy")
}

// With so few hikers, points and words, they clash in every way. Some look like a script's signs.
const hikers: List<Text> = ["ann", "bo", "-", "é.#"]
const words: List<Text> = ["gap", "gap-", "gate", "#", "|:", "1..2"]
data Split { hiker: u8, point: u8, word: u8 }

fn change_for(atlas: Atlas, line: Str) -> Change { request_of(line).to_change(atlas, "di") }

fn expect_typeable(atlas: Atlas) {
  for line in report.paths(atlas).lines()[1..] {
    [_, from, "->", to_and_comma, _, "m", "forward", "on", "ridge", span] =
      line.words().list() else panic("the ridge has only segments")
    to = to_and_comma.trim_suffix(",")
    points = span.split_text("..").map(end => Point(Offset.read(end) else panic("it's a point")))
    (start, end) =
      (Place { path: ridge, point: points[0] }, Place { path: ridge, point: points[1] })
    expect change_for(atlas, "draw spur {from} {to} 5")
      == :draw("spur", 5, :junction(start), :junction(end))
    expect change_for(atlas, "suggest up {from} ridge {to}") is :suggest(_, [leg])
      and "{leg.span}" == span
  }
}

test "each junction can be typed just as it's printed, whatever has arrived" (splits: List<Split>) {
  var atlas = atlas_of(["draw ridge gate summit 5"]), used = Set.of([(Text("ann"), Text("gate"))])
  for i, split in splits {
    (author, word) = (hikers[split.hiker % hikers.size], words[split.word % words.size])
    if not used.add((author, word)) { continue }  // A device refuses a word that it has used.
    place = Place { path: ridge, point: Offset(1 + split.point % 3) }
    atlas.apply(Stamp { time: 3 + i, author }, :split(place, word))
    expect_typeable(atlas)
  }
}
