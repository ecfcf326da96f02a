// Whole scripts in which names clash or are joined, played by the real main.
import server/scenarios
import ../helpers/running { expect_run }

test "a junction's names may be joined in any order, in a route or a drawing" with scenarios {
  input = """
    devices ann bo cy
    ann: draw ridge gate summit 1200
    sync
    ann: split ridge 400 gap
    bo: split ridge 400 saddle
    cy: split ridge 400 col
    sync
    ann: suggest up gate ridge col/gap/saddle
    bo: draw spur saddle/gap hut 300
    bo: suggest tea gate ridge gap@ann/col spur hut
    """
  output = """
    -- routes on every device
    route tea by bo: 700 m, continuous
      1. gate -> col/gap/saddle, 400 m forward on ridge 0..400
      2. col/gap/saddle -> hut, 300 m forward on spur 0..300
    route up by ann: 400 m, continuous
      1. gate -> col/gap/saddle, 400 m forward on ridge 0..400

    """
  expect_run(input, output)
}

test "joined names are refused unless each means the same one junction" with scenarios {
  input = """
    devices ann bo cy
    ann: draw ridge gate summit 1200
    sync
    ann: split ridge 400 gap
    bo: split ridge 400 saddle
    cy: split ridge 900 gap
    ann: suggest early gate ridge gap/saddle
    sync
    ann: suggest vague gate ridge gap/saddle
    ann: suggest two gate ridge gap@cy/saddle
    ann: suggest empty gate ridge saddle/
    ann: draw spur saddle/col hut 300
    ann: split ridge 600 x/y
    ann: suggest up gate ridge gap@ann/saddle
    ann: paths
    """
  output = """
    -- paths on ann's device, at line 15
    path ridge by ann: 1200 m, continuous
      1. gate -> gap@ann/saddle, 400 m forward on ridge 0..400
      2. gap@ann/saddle -> gap@cy, 500 m forward on ridge 400..900
      3. gap@cy -> summit, 300 m forward on ridge 900..1200

    -- routes on every device
    route up by ann: 400 m, continuous
      1. gate -> gap@ann/saddle, 400 m forward on ridge 0..400

    """
  expect_run(input, output, "", [
    "line 7: refused: no junction is called saddle",
    "line 9: refused: gap could be gap@ann or gap@cy",
    "line 10: refused: gap@cy and saddle are different junctions",
    "line 11: refused: saddle/ has an empty name in it",
    "line 12: refused: no junction is called col",
    "line 13: refused: x/y can't be a new name, since it has @ or / in it or begins with -",
  ])
}

test "paths and junctions that were named alike apart need their authors" with scenarios {
  script = """
    devices ann bo
    ann: draw road gate inn 100
    sync
    ann: draw lake inn tarn 700
    bo: draw lake gate tarn 900
    sync
    ann: split lake 50 reeds
    bo: suggest tour tarn@bo lake@bo gate road inn lake@ann tarn@ann
    """
  output = """
    -- routes on every device
    route tour by bo: 1700 m, continuous
      1. tarn@bo -> gate, 900 m backward on lake@bo 900..0
      2. gate -> inn, 100 m forward on road 0..100
      3. inn -> tarn@ann, 700 m forward on lake@ann 0..700

    """
  expect_run(script, output, refusals: ["line 7: refused: lake could be lake@ann or lake@bo"])
}
