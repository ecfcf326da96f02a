#!/bin/sh
# Five hikers who take turns to edit one path, through the default faults, aren't slowed by its
# earlier edits either. Each device gets the others' edits out of order, and again after each crash.
. "$(dirname "$0")/timing.inc"
. "$(dirname "$0")/editing.inc"

time_together() {
  write_edits hikers=5 "$@"
  time_of
}

# Redraws take about as long on one path, from either end, as they do on 200.
spread=$(time_together kind=redraw edits=20000 paths=200)
for order in up down; do
  took=$(time_together kind=redraw edits=20000 order=$order)
  expect_about_as_fast "redraws $order one path" "$took" "$spread"
  expect_lines 1 '^route r by h0: 2400000 m, continuous$'
done

# Reopening a closed path bit by bit takes about as long as 20,000 notes. Takes how many
# restorations there are, and how many hikers closed the path.
check_reopening() {
  took=$(time_together kind=restore edits=$1 closures=$2)
  expect_about_as_fast "$1 restorations, closed by $2" "$took" "$notes"
  expect_lines $(($1 * $2)) 'BREAK [0-9]*50 to [0-9]*00 m after j0, .*: closed'
}

notes=$(time_together kind=note edits=20000)
check_reopening 20000 1
check_reopening 10000 5
exit $status
