// Whole scripts with invisible direction marks in them, played by the real main.
import server/scenarios
import ../helpers/running { expect_run, expect_wrong_script }

const ridge = "devices ann bo\nann: draw ridge gate summit 1200"

test "a note and a reason are printed with their direction marks" with scenarios {
  script = """
    {ridge}
    ann: suggest up gate ridge summit
    sync
    ann: note ridge 100..120 מעיין\u{200f} (2)\u{200e}
    bo: remove ridge 500..650 \u{61c}انهيار صخري\u{200f}
    """
  output = """
    -- routes on every device
    route up by ann: 1200 m, BROKEN
      1. gate -> summit, 1200 m forward on ridge 0..1200
           BREAK 500 to 650 m after gate, at 500..650: \u{61c}انهيار صخري\u{200f} (bo)
           note 100 to 120 m after gate, at 100..120: מעיין\u{200f} (2)\u{200e} (ann)

    """
  expect_run(script, output)
}

test "a mark in a name, or an override in a note, makes the script wrong" with scenarios {
  (lines, number) = each(
    ("ann: split ridge 400 saddle\u{200f}", 3),
    ("ann: note ridge 100..120 \u{200f}spring\nann: note ridge 200..220 \u{202e}spring", 4),
  )
  expect_wrong_script("{ridge}\n{lines}", "line {number}: the line has a control character")
}
