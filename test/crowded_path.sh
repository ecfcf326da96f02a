#!/bin/sh
# Crowds one path with a few kinds of edit, and prints two routes along it. Each run takes a second
# or two. Work that grows with the product of two kinds' numbers would exceed the limit.
ulimit -t 10
n=100000  # How many there are of each kind.
status=0

# Takes the kinds of edit, whether the routes name "every" junction or just the "ends", and how many
# lines each route has below its heading.
check() {
  awk -v kinds="$1" -v named="$2" -v n=$n 'BEGIN {
    print "devices ann"
    print "ann: draw p j0 j" n " " (n * 100)
    for (i = 0; i < n; i++) {
      at = i * 100
      if (kinds ~ /split/ && i > 0) print "ann: split p " at " j" i
      if (kinds ~ /reverse/ && i % 2 == 1) print "ann: reverse p " (at - 100) ".." at
      if (kinds ~ /redraw/) print "ann: redraw p " (at + 10) ".." (at + 20) " 10"
      if (kinds ~ /note/) print "ann: note p " (at + 30) ".." (at + 40) " spring"
      if (kinds ~ /remove/) print "ann: remove p " (at + 50) ".." (at + 70)
      if (kinds ~ /restore/) print "ann: restore p " (at + 50) ".." (at + 60)
      if (kinds ~ /wide/) print "ann: note p " at ".." (n * 100) " no water"
    }
    if (kinds ~ /note/) print "ann: note p 0.." (n * 100) " bears"
    for (r = 0; r < 2; r++) {
      printf "ann: suggest r%d j0", r
      for (i = (named == "every" ? 1 : n); i <= n; i++) printf " p j%d", i
      print ""
    }
  }' > crowded.trails

  if ! "$PROGRAM" crowded.trails --crash 0 > routes.txt 2> errors.txt ||
    [ "$(grep -c '^route .*: 10000000 m' routes.txt)" -ne 2 ] ||
    [ "$(grep -c '^ ' routes.txt)" -ne $((2 * $3)) ]; then
    echo "too slow or wrong: $1, naming $2"
    status=1
  fi
}

for named in ends every; do
  check "split reverse" $named $n
  check "split redraw" $named $n
  check "split note" $named $((3 * n))
  check "split remove restore" $named $((2 * n))
done

check "redraw note" ends $((n + 2))
check "redraw remove restore" ends $((n + 1))
check "redraw wide" ends $((n + 1))
exit $status
