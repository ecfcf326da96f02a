// Whole scripts with `reverse`, played by the real main.
import server/scenarios
import ../helpers/running { expect_run }

test "the same reversal made twice apart counts once, and a reversal ends at junctions"
    with scenarios {
  script = """
    devices ann bo cy
    ann: draw ridge gate summit 1200
    ann: split ridge 400 saddle
    ann: suggest up gate ridge summit
    sync
    ann: reverse ridge 400..1200
    bo: reverse ridge 1200..400
    cy: split ridge 800 cairn
    cy: reverse ridge 0..300
    sync
    cy: paths
    cy: reverse ridge 0..800
    """
  output = """
    -- paths on cy's device, at line 11
    path ridge by ann: 1200 m, continuous
      1. gate -> saddle, 400 m forward on ridge 0..400
      2. cairn -> saddle, 400 m forward on ridge 800..400
      3. summit -> cairn, 400 m forward on ridge 1200..800

    -- routes on every device
    route up by ann: 1200 m, continuous
      1. gate -> saddle, 400 m backward on ridge 0..400
      2. saddle -> cairn, 400 m forward on ridge 400..800
      3. cairn -> summit, 400 m backward on ridge 800..1200

    """
  expect_run(script, output, refusals: ["line 9: refused: ridge has no junction at 300"])
}
