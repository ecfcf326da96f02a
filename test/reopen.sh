#!/bin/sh
# A whole path is closed, and five hikers take turns to restore the first 50 m of every 100, through
# the default faults. That takes about as long as 20,000 notes, which print no more lines.
. "$(dirname "$0")/timing"

# Takes the kind of edit, how many there are, and how many of the hikers report the closure.
turns() {
  awk -v kind=$1 -v n=$2 -v reports=$3 'BEGIN {
    print "devices h0 h1 h2 h3 h4\nh0: draw p a b " (n * 100) "\nh0: suggest r a p b\nsync"
    for (h = 0; h < reports; h++) print "h" h ": remove p 0.." (n * 100) " closed"
    print "sync"
    for (i = 0; i < n; i++) {
      print "h" (i % 5) ": " kind " p " (i * 100) ".." (i * 100 + 50) (kind == "note" ? " open" : "")
    }
  }' > reopen.trails

  time_of reopen.trails
}

check() {
  expect_about_as_fast "$1 restorations, closed by $2" "$(turns restore $1 $2)" "$notes"
  test "$(grep -c 'BREAK [0-9]*50 to [0-9]*00 m after a, .*: closed' routes.txt)" -eq $(($1 * $2)) ||
    status=1
}

notes=$(turns note 20000 0)
check 20000 1
check 10000 5
exit $status
