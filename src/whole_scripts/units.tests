// Whole scripts with `--units`, played by the real main.
import server/scenarios { run_command }
import ../helpers/running { expect_run, with_tool }

const washout = """
  devices ann bo cy
  ann: draw ridge gate summit 1200
  ann: draw valley gate summit 1900
  ann: suggest loop gate ridge summit valley gate
  sync
  bo: split ridge 400 saddle
  bo: reverse valley
  cy: remove ridge 500..650 washed out
  """

test "a route and its break are printed in miles" with scenarios {
  output = """
    -- routes on every device
    route loop by ann: 1.93 mi, BROKEN
      1. gate -> saddle, 0.25 mi forward on ridge 0..400
      2. saddle -> summit, 0.50 mi forward on ridge 400..1200
           BREAK 0.06 to 0.16 mi after saddle, at 500..650: washed out (cy)
      3. summit -> gate, 1.18 mi forward on valley 1900..0

    """
  expect_run(washout, output, "--units mi")
}

test "paths are converted too, but points and the words of notes aren't" with scenarios {
  script = """
    devices ann bo cy
    ann: draw ridge gate summit 1200
    ann: draw valley gate summit 1900
    ann: suggest loop gate ridge summit valley gate
    sync
    bo: split ridge 400 saddle
    bo: reverse valley
    cy: remove ridge 500..650 washed out
    ann: note valley 1000..1255 boggy for 255 m
    ann: redraw ridge 0..400 520
    sync
    bo: paths
    """
  output = """
    -- paths on bo's device, at line 12
    path ridge by ann: 1.32 km, BROKEN
      1. gate -> saddle, 0.52 km forward on ridge 0..400
      2. saddle -> summit, 0.80 km forward on ridge 400..1200
           BREAK 0.10 to 0.25 km after saddle, at 500..650: washed out (cy)
    path valley by ann: 1.90 km, continuous
      1. summit -> gate, 1.90 km forward on valley 1900..0
           note 0.65 to 0.90 km after summit, at 1255..1000: boggy for 255 m (ann)

    -- routes on every device
    route loop by ann: 3.22 km, BROKEN
      1. gate -> saddle, 0.52 km forward on ridge 0..400
      2. saddle -> summit, 0.80 km forward on ridge 400..1200
           BREAK 0.10 to 0.25 km after saddle, at 500..650: washed out (cy)
      3. summit -> gate, 1.90 km forward on valley 1900..0
           note 0.65 to 0.90 km after summit, at 1255..1000: boggy for 255 m (ann)

    """
  expect_run(script, output, "--units km --seed 7 --loss 50")
}

test "detours are still chosen by metres" with scenarios {
  script = """
    devices ann bo
    ann: draw ridge gate summit 1200
    ann: split ridge 400 saddle
    ann: split ridge 800 cairn
    ann: draw east saddle cairn 552
    ann: draw west cairn saddle 549
    ann: suggest up gate ridge summit
    sync
    bo: remove ridge 500..650 slide
    bo: detour up
    bo: reroute up
    """
  output = """
    -- detour on bo's device, at line 10
    route up by ann: 1.35 km, continuous
      1. gate -> saddle, 0.40 km forward on ridge 0..400
      2. saddle -> cairn, 0.55 km backward on west 549..0 (detour)
      3. cairn -> summit, 0.40 km forward on ridge 800..1200

    -- routes on every device
    route up by ann, rerouted by bo: 1.35 km, continuous
      1. gate -> saddle, 0.40 km forward on ridge 0..400
      2. saddle -> cairn, 0.55 km backward on west 549..0 (detour)
      3. cairn -> summit, 0.40 km forward on ridge 800..1200

    """
  expect_run(script, output, "--units km")
}

test "kilometres have two decimals, and what comes to 0.00 is still listed" with scenarios {
  script = """
    devices ann
    ann: draw a j0 j1 4
    ann: draw b j1 j2 5
    ann: draw c j2 j3 994
    ann: draw d j3 j4 995
    ann: draw e j4 j5 1005
    ann: draw f j5 j6 40000000
    ann: remove a 1..2 plank gone
    ann: note e 14.5..15 sign
    ann: paths
    """
  output = """
    -- paths on ann's device, at line 10
    path a by ann: 0.00 km, BROKEN
      1. j0 -> j1, 0.00 km forward on a 0..4
           BREAK 0.00 to 0.00 km after j0, at 1..2: plank gone (ann)
    path b by ann: 0.01 km, continuous
      1. j1 -> j2, 0.01 km forward on b 0..5
    path c by ann: 0.99 km, continuous
      1. j2 -> j3, 0.99 km forward on c 0..994
    path d by ann: 1.00 km, continuous
      1. j3 -> j4, 1.00 km forward on d 0..995
    path e by ann: 1.01 km, continuous
      1. j4 -> j5, 1.01 km forward on e 0..1005
           note 0.01 to 0.02 km after j4, at 14.5..15: sign (ann)
    path f by ann: 40000.00 km, continuous
      1. j5 -> j6, 40000.00 km forward on f 0..40000000

    -- routes on every device
    no routes

    """
  expect_run(script, output, "--units km")
}

test "miles have two decimals, and a half goes up" with scenarios {
  script = """
    devices ann
    ann: draw a j0 j1 8
    ann: draw b j1 j2 9
    ann: draw c j2 j3 25145
    ann: draw d j3 j4 25146
    ann: draw e j4 j5 19312
    ann: draw f j5 j6 40000000
    ann: note d 0..1609 first mile
    ann: suggest back j4 d j3
    ann: paths
    """
  output = """
    -- paths on ann's device, at line 10
    path a by ann: 0.00 mi, continuous
      1. j0 -> j1, 0.00 mi forward on a 0..8
    path b by ann: 0.01 mi, continuous
      1. j1 -> j2, 0.01 mi forward on b 0..9
    path c by ann: 15.62 mi, continuous
      1. j2 -> j3, 15.62 mi forward on c 0..25145
    path d by ann: 15.63 mi, continuous
      1. j3 -> j4, 15.63 mi forward on d 0..25146
           note 0.00 to 1.00 mi after j3, at 0..1609: first mile (ann)
    path e by ann: 12.00 mi, continuous
      1. j4 -> j5, 12.00 mi forward on e 0..19312
    path f by ann: 24854.85 mi, continuous
      1. j5 -> j6, 24854.85 mi forward on f 0..40000000

    -- routes on every device
    route back by ann: 15.63 mi, continuous
      1. j4 -> j3, 15.63 mi backward on d 25146..0
           note 14.63 to 15.63 mi after j4, at 1609..0: first mile (ann)

    """
  expect_run(script, output, "--units mi")
}

test "each device prints its own view in miles, and a refusal keeps its words" with scenarios {
  script = """
    devices ann bo
    ann: draw lake dock dock 3220
    ann: suggest round dock lake dock
    sync
    bo: split lake 3220.5 beyond
    bo: redraw lake 0..1610 3220
    bo: note lake 805..1610 2 km of boardwalk
    bo: routes
    ann: routes
    """
  output = """
    -- routes on bo's device, at line 8
    route round by ann: 3.00 mi, continuous
      1. dock -> dock, 3.00 mi forward on lake 0..3220
           note 1.00 to 2.00 mi after dock, at 805..1610: 2 km of boardwalk (bo)

    -- routes on ann's device, at line 9
    route round by ann: 2.00 mi, continuous
      1. dock -> dock, 2.00 mi forward on lake 0..3220

    -- routes on every device
    route round by ann: 3.00 mi, continuous
      1. dock -> dock, 3.00 mi forward on lake 0..3220
           note 1.00 to 2.00 mi after dock, at 805..1610: 2 km of boardwalk (bo)

    """
  expect_run(script, output, "--units mi", ["line 5: refused: lake ends at point 3220"])
}

test "metres can be asked for" with scenarios {
  output = """
    -- routes on every device
    route loop by ann: 3100 m, BROKEN
      1. gate -> saddle, 400 m forward on ridge 0..400
      2. saddle -> summit, 800 m forward on ridge 400..1200
           BREAK 100 to 250 m after saddle, at 500..650: washed out (cy)
      3. summit -> gate, 1900 m forward on valley 1900..0

    """
  expect_run(washout, output, "--units m")
}

test "a first line adds up the rounded segments, but a split doesn't change a route's"
    with scenarios {
  script = """
    devices ann
    ann: draw ridge gate summit 1010
    ann: suggest whole gate ridge summit
    ann: routes
    ann: split ridge 505 saddle
    ann: suggest halves gate ridge saddle ridge summit
    ann: paths
    """
  output = """
    -- routes on ann's device, at line 4
    route whole by ann: 1.01 km, continuous
      1. gate -> summit, 1.01 km forward on ridge 0..1010

    -- paths on ann's device, at line 7
    path ridge by ann: 1.02 km, continuous
      1. gate -> saddle, 0.51 km forward on ridge 0..505
      2. saddle -> summit, 0.51 km forward on ridge 505..1010

    -- routes on every device
    route halves by ann: 1.02 km, continuous
      1. gate -> saddle, 0.51 km forward on ridge 0..505
      2. saddle -> summit, 0.51 km forward on ridge 505..1010
    route whole by ann: 1.01 km, continuous
      1. gate -> saddle, 0.51 km forward on ridge 0..505
      2. saddle -> summit, 0.51 km forward on ridge 505..1010

    """
  expect_run(script, output, "--units km")
}

test "nor does a split of its detour, before the reroute or after it" with scenarios {
  (split, reroute) = ("ann: split bypass 505 ford", "ann: reroute up")
  script = """
    devices ann
    ann: draw ridge gate summit 900
    ann: suggest up gate ridge summit
    ann: remove ridge 500..650
    ann: draw bypass gate summit 1010
    ann: detour up
    {each("{split}\n{reroute}", "{reroute}\n{split}")}
    ann: detour up
    """
  output = """
    -- detour on ann's device, at line 6
    route up by ann: 1.01 km, continuous
      1. gate -> summit, 1.01 km forward on bypass 0..1010 (detour)

    -- detour on ann's device, at line 9
    route up by ann: 1.01 km, continuous
      1. gate -> ford, 0.51 km forward on bypass 0..505 (detour)
      2. ford -> summit, 0.51 km forward on bypass 505..1010 (detour)

    -- routes on every device
    route up by ann, rerouted by ann: 1.01 km, continuous
      1. gate -> ford, 0.51 km forward on bypass 0..505 (detour)
      2. ford -> summit, 0.51 km forward on bypass 505..1010 (detour)

    """
  expect_run(script, output, "--units km")
}

test "any other units, or none, are a wrong option" with scenarios {
  with_tool(() => {
    options = each("--units yards", "--units KM", "--units k", "--units=", "--units")
    result = run_command(options, input: washout)
    expect result.exit_code == 2 and result.stdout == "" and result.stderr.contains("--units")
  })
}

test "the help describes the option" with scenarios {
  with_tool(() => {
    help = run_command("--help").stdout
    expect help.contains("--units") and help.contains("metres, kilometres or miles")
  })
}

test "a split that arrives from another hiker changes only a path's first line" with scenarios {
  script = """
    devices ann bo
    ann: draw ridge gate summit 1010
    ann: suggest whole gate ridge summit
    sync
    bo: split ridge 505 saddle
    bo: suggest halves gate ridge saddle ridge summit
    bo: paths
    """
  output = """
    -- paths on bo's device, at line 7
    path ridge by ann: 1.02 km, continuous
      1. gate -> saddle, 0.51 km forward on ridge 0..505
      2. saddle -> summit, 0.51 km forward on ridge 505..1010

    -- routes on every device
    route halves by bo: 1.02 km, continuous
      1. gate -> saddle, 0.51 km forward on ridge 0..505
      2. saddle -> summit, 0.51 km forward on ridge 505..1010
    route whole by ann: 1.01 km, continuous
      1. gate -> saddle, 0.51 km forward on ridge 0..505
      2. saddle -> summit, 0.51 km forward on ridge 505..1010

    """
  expect_run(script, output, "--units km")
}
