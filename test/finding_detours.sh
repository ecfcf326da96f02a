#!/bin/sh
# Finds detours in a park of 25,000 paths. Each run takes well under a second. A search of
# the whole park from each junction of a leg, or for each leg of a route, would exceed the limit.
. "$(dirname "$0")/timing.inc"

# A ridge has 5,000 segments of 100 m. A grid of 100 m paths runs beside it, three deep, and a rung
# of 50 m joins it to each of the ridge's junctions. Takes what's removed, whether the route names
# "every" junction or just the "ends", and how long the best walk is.
check() {
  awk -v removed="$1" -v named="$2" 'BEGIN {
    n = 5000
    print "devices ann bo"
    print "ann: draw ridge r0 r" n " " (n * 100)
    for (i = 0; i <= n; i++) {
      if (0 < i && i < n) print "ann: split ridge " (i * 100) " r" i
      print "ann: draw rung" i " r" i " g" i "-0 50"
      print "ann: draw across" i " g" i "-0 g" i "-2 200"
      print "ann: split across" i " 100 g" i "-1"
      for (y = 0; y < 3 && i > 0; y++) print "ann: draw along" i "-" y " g" (i - 1) "-" y " g" i "-" y " 100"
    }
    if (removed == "all") print "ann: remove ridge 0.." (n * 100)
    if (removed == "last") print "ann: remove ridge " (n * 100 - 1) ".." (n * 100)
    for (i = 0; i < n && removed == "half"; i += 2) print "ann: remove ridge " (i * 100) ".." (i * 100 + 1)
    printf "ann: suggest up r0"
    for (i = (named == "every" ? 1 : n); i <= n; i++) printf " ridge r%d", i
    print "\nann: detour up\nann: reroute up"
  }' > script.trails

  expect_within "$1 removed, naming $2" 10 --crash 0
  expect_lines 1 "^route up by ann: $3 m, continuous\$"
  expect_lines 1 "^route up by ann, rerouted by ann: $3 m, continuous\$"
}

check last ends 500100
check half ends 750000
check all ends 500100
check half every 750000
check all every 1000000
exit $status
