#!/bin/sh
# Routes along one long path print quickly, however it's crowded with edits. Work that grows with
# the product of two kinds' numbers would exceed the limits.
. "$(dirname "$0")/timing.inc"
n=100000  # How many there are of each kind.

# One hiker crowds the path, and suggests two routes. Takes the kinds of edit, whether the routes
# name "every" junction or just the "ends", and how many lines each has below its heading. Each run
# takes a second or two.
check() {
  awk -v kinds="$1" -v named="$2" -v n=$n 'BEGIN {
    print "devices ann"
    print "ann: draw p j0 j" n " " (n * 100)
    for (i = 0; i < n; i++) {
      at = i * 100
      if (kinds ~ /split/ && i > 0) print "ann: split p " at " j" i
      if (kinds ~ /reverse/ && i % 2 == 1) print "ann: reverse p " (at - 100) ".." at
      if (kinds ~ /redraw/) print "ann: redraw p " (at + 10) ".." (at + 20) " 10"
      if (kinds ~ /note/) print "ann: note p " (at + 30) ".." (at + 40) " spring"
      if (kinds ~ /remove/) print "ann: remove p " (at + 50) ".." (at + 70)
      if (kinds ~ /restore/) print "ann: restore p " (at + 50) ".." (at + 60)
      if (kinds ~ /wide/) print "ann: note p " at ".." (n * 100) " no water"
    }
    if (kinds ~ /note/) print "ann: note p 0.." (n * 100) " bears"
    for (r = 0; r < 2; r++) {
      printf "ann: suggest r%d j0", r
      for (i = (named == "every" ? 1 : n); i <= n; i++) printf " p j%d", i
      print ""
    }
  }' > script.trails

  expect_within "$1, naming $2" 10 --crash 0
  expect_lines 2 '^route .*: 10000000 m'
  expect_lines $((2 * $3)) '^ '
}

for named in ends every; do
  check "split reverse" $named $n
  check "split redraw" $named $n
  check "split note" $named $((3 * n))
  check "split remove restore" $named $((2 * n))
done

check "redraw note" ends $((n + 2))
check "redraw remove restore" ends $((n + 1))
check "redraw wide" ends $((n + 1))

# Five hikers make 12,000 edits to the path, through the default faults, and suggest 30 routes.
awk 'BEGIN {
  print "devices h0 h1 h2 h3 h4"
  print "h0: draw trail j0 j4000 4000000"
  print "sync"
  for (km = 0; km < 4000; km++) {
    at = km * 1000
    if (km > 0) print "h1: split trail " at " j" km
    print "h2: redraw trail " (at + 100) ".." (at + 200) " 150"
    print "h3: note trail " (at + 300) ".." (at + 310) " spring"
  }
  print "sync"
  for (r = 0; r < 30; r++) print "h4: suggest r" r " j0 trail j4000"
}' > script.trails

expect_within "five hikers' routes" 30
expect_lines 30 '^route r.* by h4: 4200000 m, continuous$'
expect_lines 120000 ', 1050 m forward on trail '
expect_lines 120000 'note 350 to 360 m after '

# Each route is one leg, so it's rounded whole: 4,200 km, and not 4,000 times 0.65 mi.
expect_within "five hikers' routes in miles" 30 --units mi
expect_lines 30 '^route r.* by h4: 2609.76 mi, continuous$'
expect_lines 120000 ', 0.65 mi forward on trail '
expect_lines 120000 'note 0.22 to 0.22 mi after '
exit $status
