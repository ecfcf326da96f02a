// Whole scripts in which hikers change a path bit by bit, played by the real main.
import server/scenarios
import ./helpers/running { expect_run }

test "a path is resurveyed from its far end, and then redrawn across a junction" with scenarios {
  script = """
    devices ann bo cy
    ann: draw p a b 600
    ann: split p 225 hut
    ann: suggest r a p b
    ann: note p 425..475 spring
    sync
    ann: redraw p 500..550 70
    bo: redraw p 400..450 70
    cy: redraw p 300..350 70
    ann: redraw p 200..250 70
    bo: redraw p 100..150 70
    cy: redraw p 0..50 70
    sync
    bo: routes
    bo: redraw p 125..325 100
    """
  output = """
    -- routes on bo's device, at line 14
    route r by ann: 720 m, continuous
      1. a -> hut, 275 m forward on p 0..225
      2. hut -> b, 445 m forward on p 225..600
           note 240 to 300 m after hut, at 425..475: spring (ann)

    -- routes on every device
    route r by ann: 580 m, continuous
      1. a -> hut, 205 m forward on p 0..225
      2. hut -> b, 375 m forward on p 225..600
           note 170 to 230 m after hut, at 425..475: spring (ann)

    """
  expect_run(script, output)
}

test "a path that two hikers closed is reopened in parts, but not past a new slide" with scenarios {
  script = """
    devices ann bo cy
    ann: draw p a b 400
    ann: suggest r a p b
    sync
    ann: remove p 0..400 closed
    bo: remove p 0..400 fire
    sync
    cy: remove p 120..140 slide
    ann: restore p 300..350
    bo: restore p 100..150
    ann: restore p 0..50
    bo: restore p 200..250
    """
  output = """
    -- routes on every device
    route r by ann: 400 m, BROKEN
      1. a -> b, 400 m forward on p 0..400
           BREAK 50 to 100 m after a, at 50..100: closed (ann)
           BREAK 50 to 100 m after a, at 50..100: fire (bo)
           BREAK 120 to 140 m after a, at 120..140: slide (cy)
           BREAK 150 to 200 m after a, at 150..200: closed (ann)
           BREAK 150 to 200 m after a, at 150..200: fire (bo)
           BREAK 250 to 300 m after a, at 250..300: closed (ann)
           BREAK 250 to 300 m after a, at 250..300: fire (bo)
           BREAK 350 to 400 m after a, at 350..400: closed (ann)
           BREAK 350 to 400 m after a, at 350..400: fire (bo)

    """
  expect_run(script, output)
}
