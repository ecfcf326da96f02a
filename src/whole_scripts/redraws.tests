// Whole scripts with `redraw`, played by the real main.
import server/scenarios
import ../helpers/running { expect_run }

test "a path is resurveyed from its far end, and then redrawn across a junction" with scenarios {
  script = """
    devices ann bo cy
    ann: draw p a b 600
    ann: split p 225 hut
    ann: suggest r a p b
    ann: note p 425..475 spring
    sync
    ann: redraw p 500..550 70
    bo: redraw p 400..450 70
    cy: redraw p 300..350 70
    ann: redraw p 200..250 70
    bo: redraw p 100..150 70
    cy: redraw p 0..50 70
    sync
    bo: routes
    bo: redraw p 125..325 100
    """
  output = """
    -- routes on bo's device, at line 14
    route r by ann: 720 m, continuous
      1. a -> hut, 275 m forward on p 0..225
      2. hut -> b, 445 m forward on p 225..600
           note 240 to 300 m after hut, at 425..475: spring (ann)

    -- routes on every device
    route r by ann: 580 m, continuous
      1. a -> hut, 205 m forward on p 0..225
      2. hut -> b, 375 m forward on p 225..600
           note 170 to 230 m after hut, at 425..475: spring (ann)

    """
  expect_run(script, output)
}

test "the later of two overlapping redraws wins, and a whole redraw replaces both" with scenarios {
  script = """
    devices ann bo
    ann: draw ridge gate summit 1200
    ann: split ridge 400 saddle
    ann: suggest up gate ridge summit
    sync
    bo: redraw ridge 400..1200 400
    ann: redraw ridge 0..600 1200
    sync
    ann: routes
    ann: redraw ridge 0..1200 1200
    """
  output = """
    -- routes on ann's device, at line 9
    route up by ann: 1200 m, continuous
      1. gate -> saddle, 800 m forward on ridge 0..400
      2. saddle -> summit, 400 m forward on ridge 400..1200

    -- routes on every device
    route up by ann: 1200 m, continuous
      1. gate -> saddle, 400 m forward on ridge 0..400
      2. saddle -> summit, 800 m forward on ridge 400..1200

    """
  expect_run(script, output)
}
