// Whole scripts with `detour` and `reroute`, played by the real main.
import server/scenarios
import ../helpers/running { expect_run, expect_wrong_script }

test "a detour goes by what its device knows, and changes nothing" with scenarios {
  script = """
    devices ann bo
    ann: draw ridge gate summit 1200
    ann: draw valley gate summit 900
    ann: suggest loop gate ridge summit valley gate
    ann: split ridge 400 saddle
    ann: split ridge 800 cairn
    ann: note ridge 700..720 view
    sync
    bo: remove ridge 500..650 washed out
    bo: draw bypass cairn saddle 550
    bo: note bypass 100..150 ladder
    ann: detour loop
    sync
    ann: detour loop
    """
  output = """
    -- detour on ann's device, at line 12
    route loop by ann: 2100 m, continuous
      1. gate -> saddle, 400 m forward on ridge 0..400
      2. saddle -> cairn, 400 m forward on ridge 400..800
           note 300 to 320 m after saddle, at 700..720: view (ann)
      3. cairn -> summit, 400 m forward on ridge 800..1200
      4. summit -> gate, 900 m backward on valley 900..0

    -- detour on ann's device, at line 14
    route loop by ann: 2250 m, continuous
      1. gate -> saddle, 400 m forward on ridge 0..400
      2. saddle -> cairn, 550 m backward on bypass 550..0 (detour)
           note 400 to 450 m after saddle, at 150..100: ladder (bo)
      3. cairn -> summit, 400 m forward on ridge 800..1200
      4. summit -> gate, 900 m backward on valley 900..0

    -- routes on every device
    route loop by ann: 2100 m, BROKEN
      1. gate -> saddle, 400 m forward on ridge 0..400
      2. saddle -> cairn, 400 m forward on ridge 400..800
           BREAK 100 to 250 m after saddle, at 500..650: washed out (bo)
           note 300 to 320 m after saddle, at 700..720: view (ann)
      3. cairn -> summit, 400 m forward on ridge 800..1200
      4. summit -> gate, 900 m backward on valley 900..0

    """
  expect_run(script, output)
}

test "a reroute keeps to its ground through edits that its hiker hadn't heard of" with scenarios {
  script = """
    devices ann bo cy
    ann: draw ridge gate summit 1200
    ann: draw valley gate summit 900
    ann: suggest loop gate ridge summit valley gate
    ann: split ridge 400 saddle
    ann: split ridge 800 cairn
    ann: remove ridge 500..650 washed out
    ann: draw bypass saddle cairn 550
    sync
    partition ann | bo | cy
    bo: reroute loop
    bo: routes
    cy: split bypass 200 ford
    cy: reverse bypass 200..550
    cy: redraw bypass 0..200 260
    ann: remove bypass 300..320 rockfall
    ann: restore ridge 500..650
    """
  output = """
    -- routes on bo's device, at line 12
    route loop by ann, rerouted by bo: 2250 m, continuous
      1. gate -> saddle, 400 m forward on ridge 0..400
      2. saddle -> cairn, 550 m forward on bypass 0..550 (detour)
      3. cairn -> summit, 400 m forward on ridge 800..1200
      4. summit -> gate, 900 m backward on valley 900..0

    -- routes on every device
    route loop by ann, rerouted by bo: 2310 m, BROKEN
      1. gate -> saddle, 400 m forward on ridge 0..400
      2. saddle -> ford, 260 m forward on bypass 0..200 (detour)
      3. ford -> cairn, 350 m backward on bypass 200..550 (detour)
           BREAK 100 to 120 m after ford, at 300..320: rockfall (ann)
      4. cairn -> summit, 400 m forward on ridge 800..1200
      5. summit -> gate, 900 m backward on valley 900..0

    """
  expect_run(script, output)
}

test "a reroute starts afresh, and one that needs no detour puts the route back" with scenarios {
  script = """
    devices ann bo
    ann: draw ridge gate summit 1200
    ann: draw valley gate summit 900
    ann: suggest loop gate ridge summit valley gate
    ann: split ridge 400 saddle
    ann: split ridge 800 cairn
    ann: remove ridge 500..650 washed out
    ann: draw bypass saddle cairn 550
    ann: reroute loop
    sync
    bo: remove bypass 300..320 rockfall
    bo: detour loop
    bo: reroute loop
    bo: restore ridge 500..650
    sync
    ann: routes
    ann: reroute loop
    """
  output = """
    -- detour on bo's device, at line 12
    route loop by ann: 1800 m, continuous
      1. gate -> summit, 900 m forward on valley 0..900 (detour)
      2. summit -> gate, 900 m backward on valley 900..0

    -- routes on ann's device, at line 16
    route loop by ann, rerouted by bo: 1800 m, continuous
      1. gate -> summit, 900 m forward on valley 0..900 (detour)
      2. summit -> gate, 900 m backward on valley 900..0

    -- routes on every device
    route loop by ann: 2100 m, continuous
      1. gate -> saddle, 400 m forward on ridge 0..400
      2. saddle -> cairn, 400 m forward on ridge 400..800
      3. cairn -> summit, 400 m forward on ridge 800..1200
      4. summit -> gate, 900 m backward on valley 900..0

    """
  expect_run(script, output)
}

test "of two reroutes made apart, the later wins whole" with scenarios {
  script = """
    devices ann bo cy
    ann: draw ridge gate summit 1200
    ann: split ridge 400 saddle
    ann: split ridge 800 cairn
    ann: suggest up gate ridge summit
    ann: remove ridge 500..650 washed out
    sync
    partition ann | bo | cy
    cy: draw scree gate cairn 1000
    cy: reroute up
    bo: draw bypass saddle cairn 550
    bo: reroute up
    bo: routes
    heal
    sync
    ann: detour up
    """
  output = """
    -- routes on bo's device, at line 13
    route up by ann, rerouted by bo: 1350 m, continuous
      1. gate -> saddle, 400 m forward on ridge 0..400
      2. saddle -> cairn, 550 m forward on bypass 0..550 (detour)
      3. cairn -> summit, 400 m forward on ridge 800..1200

    -- detour on ann's device, at line 16
    route up by ann: 1350 m, continuous
      1. gate -> saddle, 400 m forward on ridge 0..400
      2. saddle -> cairn, 550 m forward on bypass 0..550 (detour)
      3. cairn -> summit, 400 m forward on ridge 800..1200

    -- routes on every device
    route up by ann, rerouted by cy: 1400 m, continuous
      1. gate -> cairn, 1000 m forward on scree 0..1000 (detour)
      2. cairn -> summit, 400 m forward on ridge 800..1200

    """
  expect_run(script, output, options: "--seed 7 --loss 60 --repeat 30 --delay 20 --crash 10")
}

test "a leg that can't be mended stays broken, and the reroute is refused" with scenarios {
  script = """
    devices ann bo
    ann: draw ridge gate summit 1200
    ann: draw spur summit hut 300
    ann: draw valley gate summit 900
    ann: draw steps summit hut 280
    ann: suggest trek gate ridge summit spur hut
    bo: draw road camp inn 50
    bo: suggest trek camp road inn
    sync
    bo: remove ridge 500..650 washed out
    bo: remove spur 10..20 slide
    bo: remove steps 279..279.5 rotten
    bo: detour trek
    bo: detour trek@ann
    bo: reroute trek@ann
    bo: reroute nowhere
    """
  output = """
    -- detour on bo's device, at line 14
    route trek@ann by ann: 1200 m, BROKEN
      1. gate -> summit, 900 m forward on valley 0..900 (detour)
      2. summit -> hut, 300 m forward on spur 0..300
           BREAK 10 to 20 m after summit, at 10..20: slide (bo)

    -- routes on every device
    route trek@ann by ann: 1500 m, BROKEN
      1. gate -> summit, 1200 m forward on ridge 0..1200
           BREAK 500 to 650 m after gate, at 500..650: washed out (bo)
      2. summit -> hut, 300 m forward on spur 0..300
           BREAK 10 to 20 m after summit, at 10..20: slide (bo)
    route trek@bo by bo: 50 m, continuous
      1. camp -> inn, 50 m forward on road 0..50

    """
  expect_run(script, output, refusals: [
    "line 13: refused: trek could be trek@ann or trek@bo",
    "line 15: refused: no detours clear all of trek@ann's breaks",
    "line 16: refused: no route is called nowhere",
  ])
}

test "a leg has several detours, and ties are settled" with scenarios {
  script = """
    devices ann
    ann: draw ridge gate summit 1000
    ann: split ridge 200 a
    ann: split ridge 300 b
    ann: split ridge 400 c
    ann: split ridge 700 d
    ann: split ridge 800 e
    ann: suggest up gate ridge summit
    ann: remove ridge 320..330 slide
    ann: remove ridge 750..760 slide
    ann: draw near b c 300
    ann: draw wide a c 200
    ann: draw west d e 150
    ann: draw east e d 150
    ann: split east 50 pine
    ann: reroute up
    """
  output = """
    -- routes on every device
    route up by ann, rerouted by ann: 1050 m, continuous
      1. gate -> a, 200 m forward on ridge 0..200
      2. a -> c, 200 m forward on wide 0..200 (detour)
      3. c -> d, 300 m forward on ridge 400..700
      4. d -> pine, 100 m backward on east 150..50 (detour)
      5. pine -> e, 50 m backward on east 50..0 (detour)
      6. e -> summit, 200 m forward on ridge 800..1000

    """
  expect_run(script, output)
}

test "a detour may use the rest of a ring, but not the leg's own part" with scenarios {
  script = """
    devices ann
    ann: draw ring dock dock 1000
    ann: split ring 100 beach
    ann: split ring 500 hut
    ann: suggest round dock ring dock
    ann: suggest short beach ring hut
    ann: remove ring 200..300 flooded
    ann: draw meadow dock dock 80
    ann: detour round
    ann: detour short
    ann: draw high hut beach 700
    ann: reroute round
    ann: reroute short
    """
  output = """
    -- detour on ann's device, at line 9
    route round by ann: 1000 m, BROKEN
      1. dock -> beach, 100 m forward on ring 0..100
      2. beach -> hut, 400 m forward on ring 100..500
           BREAK 100 to 200 m after beach, at 200..300: flooded (ann)
      3. hut -> dock, 500 m forward on ring 500..1000

    -- detour on ann's device, at line 10
    route short by ann: 600 m, continuous
      1. beach -> dock, 100 m backward on ring 100..0 (detour)
      2. dock -> hut, 500 m backward on ring 1000..500 (detour)

    -- routes on every device
    route round by ann, rerouted by ann: 1300 m, continuous
      1. dock -> beach, 100 m forward on ring 0..100
      2. beach -> hut, 700 m backward on high 700..0 (detour)
      3. hut -> dock, 500 m forward on ring 500..1000
    route short by ann, rerouted by ann: 600 m, continuous
      1. beach -> dock, 100 m backward on ring 100..0 (detour)
      2. dock -> hut, 500 m backward on ring 1000..500 (detour)

    """
  expect_run(script, output)
}

test "an extra word makes the script wrong" with scenarios {
  script = """
    devices ann
    ann: draw ridge gate summit 1200
    ann: suggest up gate ridge summit
    ann: detour up
    ann: reroute up summit
    """
  expect_wrong_script(script, "line 5: expected: reroute ROUTE")
}
