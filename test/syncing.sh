#!/bin/sh
# Five hikers make 10,000 edits to a chain of 500 paths, through the default faults.
. "$(dirname "$0")/timing.inc"

awk 'BEGIN {
  print "devices h0 h1 h2 h3 h4"
  route = "h0: suggest traverse j0"
  for (p = 0; p < 500; p++) {
    print "h0: draw p" p " j" p " j" (p + 1) " 1000"
    route = route " p" p " j" (p + 1)
  }
  print route
  print "sync"
  for (p = 0; p < 500; p++) {
    for (k = 1; k <= 16; k++) print "h" (k % 5) ": split p" p " " (k * 50) " s" p "-" k
    print "h1: reverse p" p
    print "h2: redraw p" p " 0..1000 1234"
    print "h3: remove p" p " 910..920 washed out"
    print "h4: note p" p " 950..960 spring"
    if (p % 50 == 0) print "sync"
  }
}' > script.trails

expect_within "a busy park" 30
expect_lines 1 '^route traverse by h0: 617000 m, BROKEN$'
expect_lines 8500 ' m backward on '
expect_lines 500 'BREAK 135 to 148 m after .* at 910..920: washed out (h3)'
expect_lines 500 'note 185 to 197 m after .* at 950..960: spring (h4)'
exit $status
