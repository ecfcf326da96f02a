#!/bin/sh
# Hikers who are apart each split the ridge at the saddle, and suggest a route over it.
set -e
ulimit -t 20

for n in 120 200; do
  awk -v n=$n 'BEGIN {
    printf "devices"
    for (i = 0; i < n; i++) printf " h" i
    print "\nh0: draw ridge gate summit 1200\nsync"
    for (i = 0; i < n; i++) print "h" i ": split ridge 400 saddle\nh" i ": suggest r" i " gate ridge summit"
  }' > crowd.trails

  "$PROGRAM" crowd.trails > routes.txt

  seq 0 $((n - 1)) | LC_ALL=C sort | awk 'BEGIN { print "-- routes on every device" } {
    print "route r" $1 " by h" $1 ": 1200 m, continuous"
    print "  1. gate -> saddle, 400 m forward on ridge 0..400"
    print "  2. saddle -> summit, 800 m forward on ridge 400..1200"
  }' | cmp - routes.txt
done
