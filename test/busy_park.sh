#!/bin/sh
# Five hikers make 10,000 edits to a chain of 500 paths, through the default faults.
set -e

awk 'BEGIN {
  print "devices h0 h1 h2 h3 h4"
  route = "h0: suggest traverse j0"
  for (p = 0; p < 500; p++) {
    print "h0: draw p" p " j" p " j" (p + 1) " 1000"
    route = route " p" p " j" (p + 1)
  }
  print route
  print "sync"
  for (p = 0; p < 500; p++) {
    for (k = 1; k <= 16; k++) print "h" (k % 5) ": split p" p " " (k * 50) " s" p "-" k
    print "h1: reverse p" p
    print "h2: redraw p" p " 0..1000 1234"
    print "h3: remove p" p " 910..920 washed out"
    print "h4: note p" p " 950..960 spring"
    if (p % 50 == 0) print "sync"
  }
}' > park.trails

"$PROGRAM" park.trails > routes.txt

grep -qx 'route traverse by h0: 617000 m, BROKEN' routes.txt
test "$(grep -c ' m backward on ' routes.txt)" -eq 8500
test "$(grep -c 'BREAK 135 to 148 m after .* at 910..920: washed out (h3)' routes.txt)" -eq 500
test "$(grep -c 'note 185 to 197 m after .* at 950..960: spring (h4)' routes.txt)" -eq 500

# Output that can't be written is reported.
if [ -w /dev/full ]; then
  status=0
  echo 'devices ann' | "$PROGRAM" > /dev/full || status=$?
  test "$status" -eq 4
fi
