// Whole scripts with `remove` and `restore`, played by the real main.
import server/scenarios
import ../helpers/running { expect_run }

test "a path that two hikers closed is reopened in parts, but not past a new slide" with scenarios {
  script = """
    devices ann bo cy
    ann: draw p a b 400
    ann: suggest r a p b
    sync
    ann: remove p 0..400 closed
    bo: remove p 0..400 fire
    sync
    cy: remove p 120..140 slide
    ann: restore p 300..350
    bo: restore p 100..150
    ann: restore p 0..50
    bo: restore p 200..250
    """
  output = """
    -- routes on every device
    route r by ann: 400 m, BROKEN
      1. a -> b, 400 m forward on p 0..400
           BREAK 50 to 100 m after a, at 50..100: closed (ann)
           BREAK 50 to 100 m after a, at 50..100: fire (bo)
           BREAK 120 to 140 m after a, at 120..140: slide (cy)
           BREAK 150 to 200 m after a, at 150..200: closed (ann)
           BREAK 150 to 200 m after a, at 150..200: fire (bo)
           BREAK 250 to 300 m after a, at 250..300: closed (ann)
           BREAK 250 to 300 m after a, at 250..300: fire (bo)
           BREAK 350 to 400 m after a, at 350..400: closed (ann)
           BREAK 350 to 400 m after a, at 350..400: fire (bo)

    """
  expect_run(script, output)
}
