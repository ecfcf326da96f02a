#!/bin/sh
# Five hikers take turns to redraw the first 50 m of every 100, through the default faults. Those
# 20,000 redraws take about as long on one path, from either end, as they do on 200.
. "$(dirname "$0")/timing"

# Takes the number of paths, and whether the hikers go "up" or "down" them.
resurvey() {
  awk -v paths=$1 -v way=$2 -v n=20000 'BEGIN {
    print "devices h0 h1 h2 h3 h4"
    each = n / paths
    for (p = 0; p < paths; p++) print "h0: draw p" p " j" p " j" (p + 1) " " (each * 100)
    printf "h0: suggest r j0"
    for (p = 0; p < paths; p++) printf " p" p " j" (p + 1)
    print "\nsync"
    for (turn = 0; turn < n; turn++) {
      i = way == "up" ? turn : n - 1 - turn
      at = i % each * 100
      print "h" (turn % 5) ": redraw p" int(i / each) " " at ".." (at + 50) " 70"
    }
  }' > resurvey.trails

  time_of resurvey.trails
}

spread=$(resurvey 200 up)
for way in up down; do
  expect_about_as_fast "redraws $way one path" "$(resurvey 1 $way)" "$spread"
  grep -qx 'route r by h0: 2400000 m, continuous' routes.txt || status=1
done
exit $status
