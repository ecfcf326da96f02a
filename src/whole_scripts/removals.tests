// Whole scripts with `remove` and `restore`, played by the real main.
import server/scenarios
import ../helpers/running { expect_run }

test "a path that two hikers closed is reopened in parts, but not past a new slide" with scenarios {
  script = """
    devices ann bo cy
    ann: draw p a b 400
    ann: suggest r a p b
    sync
    ann: remove p 0..400 closed
    bo: remove p 0..400 fire
    sync
    cy: remove p 120..140 slide
    ann: restore p 300..350
    bo: restore p 100..150
    ann: restore p 0..50
    bo: restore p 200..250
    """
  output = """
    -- routes on every device
    route r by ann: 400 m, BROKEN
      1. a -> b, 400 m forward on p 0..400
           BREAK 50 to 100 m after a, at 50..100: closed (ann)
           BREAK 50 to 100 m after a, at 50..100: fire (bo)
           BREAK 120 to 140 m after a, at 120..140: slide (cy)
           BREAK 150 to 200 m after a, at 150..200: closed (ann)
           BREAK 150 to 200 m after a, at 150..200: fire (bo)
           BREAK 250 to 300 m after a, at 250..300: closed (ann)
           BREAK 250 to 300 m after a, at 250..300: fire (bo)
           BREAK 350 to 400 m after a, at 350..400: closed (ann)
           BREAK 350 to 400 m after a, at 350..400: fire (bo)

    """
  expect_run(script, output)
}

test "a ring's breaks are met in the order of travel, and restored only in part" with scenarios {
  script = """
    devices ann
    ann: draw ring dock dock 1000
    ann: split ring 100 beach
    ann: split ring 500 hut
    ann: remove ring 700..500 flooded
    ann: remove ring 50..150 mud
    ann: restore ring 100..150
    ann: remove ring 90..100.5 log
    ann: restore ring 100..100.5
    ann: note ring 450..550 reeds
    ann: suggest back dock -ring dock
    ann: suggest short hut ring beach
    ann: suggest lap beach ring beach
    """
  output = """
    -- routes on every device
    route back by ann: 1000 m, BROKEN
      1. dock -> hut, 500 m backward on ring 1000..500
           BREAK 300 to 500 m after dock, at 700..500: flooded (ann)
           note 450 to 500 m after dock, at 550..500: reeds (ann)
      2. hut -> beach, 400 m backward on ring 500..100
           note 0 to 50 m after hut, at 500..450: reeds (ann)
      3. beach -> dock, 100 m backward on ring 100..0
           BREAK 0 to 50 m after beach, at 100..50: mud (ann)
           BREAK 0 to 10 m after beach, at 100..90: log (ann)
    route short by ann: 400 m, continuous
      1. hut -> beach, 400 m backward on ring 500..100
           note 0 to 50 m after hut, at 500..450: reeds (ann)

    """
  expect_run(script, output, refusals: ["line 13: refused: ring doesn't lead from beach to beach"])
}
