#!/bin/sh
# However hikers who are apart share a name, it takes about as long as if each had chosen their own.
. "$(dirname "$0")/timing"

# Takes the number of hikers, what they name, how many places those are at, and whether their names
# are "alike". With 0 places, all but one hiker choose the same. Each then suggests a route.
outing() {
  awk -v n=$1 -v thing=$2 -v places=$3 -v names=$4 'BEGIN {
    printf "devices"
    for (i = 0; i < n; i++) printf " h" i
    print "\nh0: draw ridge gate summit 1200\nsync"
    for (i = 0; i < n; i++) {
      word[i] = names == "alike" ? "hut" : "hut" i
      at = 1 + (places == 0 ? i == n - 1 : i % places)
      if (thing == "split") print "h" i ": split ridge " at " " word[i]
      if (thing == "end") print "h" i ": draw p" i " summit " word[i] " 50"
      if (thing == "path") print "h" i ": draw " word[i] " summit j" i " 50"
    }
    print "sync"
    for (i = 0; i < n; i++) {
      label = word[i] "@h" i
      printf "h" i ": suggest " (thing == "route" ? word[i] : "r" i) " gate ridge summit"
      if (thing == "split") printf " ridge " label " ridge summit"
      for (k = 0; k < 10 && thing == "end"; k++) printf " p" i " " label " p" i " summit"
      for (k = 0; k < 10 && thing == "path"; k++) printf " " label " j" i " " label " summit"
      print ""
    }
  }' > outing.trails

  time_of outing.trails --crash 0
}

check() {
  expect_about_as_fast "$1 hikers name a $2 alike, places: $3" "$(outing "$@" alike)" "$(outing "$@" own)"
}

for places in 0 1 2 10 60; do check 60 split $places; done
for thing in end path route; do check 120 $thing 120; done
exit $status
