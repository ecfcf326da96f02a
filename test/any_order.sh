#!/bin/sh
# Each kind of edit takes about as long on one path, in any order, as it does spread over many. Work
# that grows with the number of a path's earlier edits would exceed the margin.
. "$(dirname "$0")/timing"
n=100000  # How many there are of the kind.

# Takes the kind of edit, the number of paths, and whether the edits go "up" them, "down" them or
# are "scattered". Crashes then make the device apply them all again. Before a "restore", each path
# is closed whole. A "reopen" is the same, on paths that have a junction every 100 m.
edits() {
  awk -v kind=$1 -v paths=$2 -v order=$3 -v n=$n '
    function path(i) { return "p" int(i / each) }
    function stretch(i, width) { return path(i) " " (i % each * 100) ".." (i % each * 100 + width) }
    function cut(i) { if (i % each > 0) print "ann: split " path(i) " " (i % each * 100) " s" i }
    BEGIN {
      print "devices ann"
      each = n / paths
      for (p = 0; p < paths; p++) print "ann: draw p" p " j" p " j" (p + 1) " " (each * 100)
      printf "ann: suggest r j0"
      for (p = 0; p < paths; p++) printf " p" p " j" (p + 1)
      print ""
      for (i = 0; i < n && kind ~ /reverse|reopen/; i++) cut(i)
      for (p = 0; p < paths && kind ~ /restore|reopen/; p++) print "ann: remove p" p " 0.." (each * 100)
      for (turn = 0; turn < n; turn++) {
        i = order == "up" ? turn : order == "down" ? n - 1 - turn : turn * 7919 % n
        if (kind == "split") cut(i)
        if (kind == "reverse") print "ann: reverse " stretch(i, 100)
        if (kind == "redraw") print "ann: redraw " stretch(i, 50) " 70"
        if (kind == "note" || kind == "remove") print "ann: " kind " " stretch(i, 50) " rocks"
        if (kind ~ /restore|reopen/) print "ann: restore " stretch(i, 50)
      }
      for (k = 0; k < 5; k++) print "crash ann\nrestart ann"
    }' > edits.trails

  time_of edits.trails --crash 0
}

for kind in split reverse redraw note remove restore reopen; do
  spread=$(edits $kind 2000 scattered)
  heading=$(sed -n 2p routes.txt)
  for order in up down scattered; do
    expect_about_as_fast "$kind, $order" "$(edits $kind 1 $order)" "$spread"
    if [ "$(sed -n 2p routes.txt)" != "$heading" ]; then
      echo "the route differs: $kind, $order"
      status=1
    fi
  done
done
exit $status
