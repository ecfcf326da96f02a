// Junctions that have several names, and how a hiker types them.
import server/scenarios
import ./atlas { Atlas }
import ./change { Change, Place }
import ./helpers/running { expect_run }
import ./directory { Name }
import ./report
import ./helpers/sketch { atlas_of, request_of }
import ./stamp { Stamp }
import ./stretch { Offset, Point }

test "a junction's names may be joined in any order, in a route or a drawing" with scenarios {
  input = """
    devices ann bo cy
    ann: draw ridge gate summit 1200
    sync
    ann: split ridge 400 gap
    bo: split ridge 400 saddle
    cy: split ridge 400 col
    sync
    ann: suggest up gate ridge col/gap/saddle
    bo: draw spur saddle/gap hut 300
    bo: suggest tea gate ridge gap@ann/col spur hut
    """
  output = """
    -- routes on every device
    route tea by bo: 700 m, continuous
      1. gate -> col/gap/saddle, 400 m forward on ridge 0..400
      2. col/gap/saddle -> hut, 300 m forward on spur 0..300
    route up by ann: 400 m, continuous
      1. gate -> col/gap/saddle, 400 m forward on ridge 0..400

    """
  expect_run(input, output)
}

test "joined names are refused unless each means the same one junction" with scenarios {
  input = """
    devices ann bo cy
    ann: draw ridge gate summit 1200
    sync
    ann: split ridge 400 gap
    bo: split ridge 400 saddle
    cy: split ridge 900 gap
    ann: suggest early gate ridge gap/saddle
    sync
    ann: suggest vague gate ridge gap/saddle
    ann: suggest two gate ridge gap@cy/saddle
    ann: suggest empty gate ridge saddle/
    ann: draw spur saddle/col hut 300
    ann: split ridge 600 x/y
    ann: suggest up gate ridge gap@ann/saddle
    ann: paths
    """
  output = """
    -- paths on ann's device, at line 15
    path ridge by ann: 1200 m, continuous
      1. gate -> gap@ann/saddle, 400 m forward on ridge 0..400
      2. gap@ann/saddle -> gap@cy, 500 m forward on ridge 400..900
      3. gap@cy -> summit, 300 m forward on ridge 900..1200

    -- routes on every device
    route up by ann: 400 m, continuous
      1. gate -> gap@ann/saddle, 400 m forward on ridge 0..400

    """
  expect_run(input, output, "", [
    "line 7: refused: no junction is called saddle",
    "line 9: refused: gap could be gap@ann or gap@cy",
    "line 10: refused: gap@cy and saddle are different junctions",
    "line 11: refused: saddle/ has an empty name in it",
    "line 12: refused: no junction is called col",
    "line 13: refused: x/y can't be a new name, since it has @ or / in it or begins with -",
  ])
}

// With so few hikers, points and words, they clash in every way. Some look like a script's signs.
const hikers: List<Text> = ["ann", "bo", "-", "é.#"]
const words: List<Text> = ["gap", "gap-", "gate", "#", "|:", "1..2"]
data Split { hiker: u8, point: u8, word: u8 }

fn change_for(atlas: Atlas, line: Str) -> Change { request_of(line).to_change(atlas, "di") }

fn expect_typeable(atlas: Atlas) {
  ridge = Name { word: "ridge", author: "ann" }
  for line in report.paths(atlas).lines()[1..] {
    [_, from, "->", to_and_comma, _, "m", "forward", "on", "ridge", span] =
      line.words().list() else panic("the ridge has only segments")
    to = to_and_comma.trim_suffix(",")
    points = span.split_text("..").map(end => Point(Offset.read(end) else panic("it's a point")))
    (start, end) =
      (Place { path: ridge, point: points[0] }, Place { path: ridge, point: points[1] })
    expect change_for(atlas, "draw spur {from} {to} 5")
      == :draw("spur", 5, :junction(start), :junction(end))
    expect change_for(atlas, "suggest up {from} ridge {to}") is :suggest(_, [leg])
      and "{leg.span}" == span
  }
}

test "each junction can be typed just as it's printed, whatever has arrived" (splits: List<Split>) {
  var atlas = atlas_of(["draw ridge gate summit 5"]), used = Set.of([(Text("ann"), Text("gate"))])
  for i, split in splits {
    (author, word) = (hikers[split.hiker % hikers.size], words[split.word % words.size])
    if not used.add((author, word)) { continue }  // A device refuses a word that it has used.
    place = Place {
      path: Name { word: "ridge", author: "ann" },
      point: Offset(1 + split.point % 3),
    }

    atlas.apply(Stamp { time: 3 + i, author }, :split(place, word))
    expect_typeable(atlas)
  }
}
