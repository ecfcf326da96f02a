#!/bin/sh
# 12,000 edits to one long path take seconds, as they do when they're spread over many paths.
set -e
ulimit -t 30

awk 'BEGIN {
  print "devices h0 h1 h2 h3 h4"
  print "h0: draw trail j0 j4000 4000000"
  print "sync"
  for (km = 0; km < 4000; km++) {
    at = km * 1000
    if (km > 0) print "h1: split trail " at " j" km
    print "h2: redraw trail " (at + 100) ".." (at + 200) " 150"
    print "h3: note trail " (at + 300) ".." (at + 310) " spring"
  }
  print "sync"
  for (r = 0; r < 30; r++) print "h4: suggest r" r " j0 trail j4000"
}' > trail.trails

"$PROGRAM" trail.trails > routes.txt

test "$(grep -c '^route r.* by h4: 4200000 m, continuous$' routes.txt)" -eq 30
test "$(grep -c ', 1050 m forward on trail ' routes.txt)" -eq 120000
test "$(grep -c 'note 350 to 360 m after ' routes.txt)" -eq 120000

# Each route is one leg, so it's rounded whole: 4,200 km, and not 4,000 times 0.65 mi.
"$PROGRAM" trail.trails --units mi > routes.txt

test "$(grep -c '^route r.* by h4: 2609.76 mi, continuous$' routes.txt)" -eq 30
test "$(grep -c ', 0.65 mi forward on trail ' routes.txt)" -eq 120000
test "$(grep -c 'note 0.22 to 0.22 mi after ' routes.txt)" -eq 120000
