#!/bin/sh
# However many hikers choose one name while they're apart, their script stays quick.
. "$(dirname "$0")/timing.inc"

# Writes a script in which each hiker names something, and suggests a route over the ridge. Takes
# these settings, each as NAME=VALUE:
#   hikers  how many there are
#   thing   what each names: a split, a new path's end, a path or the route
#   names   alike, or each hiker's own (alike)
#   places  how many points of the ridge the splits are shared among (1)
#   strays  how many hikers split it at one other point instead (0)
#   routes  apart, if they're suggested before the hikers sync, or else together, and then each goes
#           on to use its hiker's name (together)
write_outing() {
  awk '
    function word(i) { return names == "alike" ? "hut" : "hut" i }
    function route(i) {
      return "h" i ": suggest " (thing == "route" ? word(i) : "r" i) " gate ridge summit"
    }
    END {
      printf "devices"
      for (i = 0; i < hikers; i++) printf " h" i
      print "\nh0: draw ridge gate summit 1200\nsync"
      for (i = 0; i < hikers; i++) {
        at = 400 + (i < hikers - strays ? i % places : places)
        if (thing == "split") print "h" i ": split ridge " at " " word(i)
        if (thing == "end") print "h" i ": draw p" i " summit " word(i) " 50"
        if (thing == "path") print "h" i ": draw " word(i) " summit j" i " 50"
        if (routes == "apart") print route(i)
      }
      if (routes == "apart") exit
      print "sync"
      for (i = 0; i < hikers; i++) {
        label = word(i) "@h" i
        printf "%s", route(i)
        if (thing == "split") printf " ridge " label " ridge summit"
        for (k = 0; k < 10 && thing == "end"; k++) printf " p" i " " label " p" i " summit"
        for (k = 0; k < 10 && thing == "path"; k++) printf " " label " j" i " " label " summit"
        print ""
      }
    }' names=alike places=1 strays=0 routes=together "$@" /dev/null > script.trails
}

time_outing() {
  write_outing "$@"
  time_of --crash 0
}

# A shared name takes about as long as if each hiker had chosen their own.
check() { expect_about_as_fast "$*" "$(time_outing "$@")" "$(time_outing "$@" names=own)"; }

check hikers=60 thing=split strays=1
for places in 1 2 10 60; do check hikers=60 thing=split places=$places; done
for thing in end path route; do check hikers=120 thing=$thing; done

# A crowd makes one junction with one name, through the default faults.
for hikers in 120 200; do
  write_outing hikers=$hikers thing=split routes=apart
  expect_within "$hikers hikers make one junction" 20
  seq 0 $((hikers - 1)) | LC_ALL=C sort | awk 'BEGIN { print "-- routes on every device" } {
    print "route r" $1 " by h" $1 ": 1200 m, continuous"
    print "  1. gate -> hut, 400 m forward on ridge 0..400"
    print "  2. hut -> summit, 800 m forward on ridge 400..1200"
  }' | cmp - routes.txt || report_failure "the routes are wrong"
done
exit $status
