#!/bin/sh
# Each kind of edit takes about as long on one path, in any order, as it does spread over many. Work
# that grows with the number of a path's earlier edits would exceed the margin.
. "$(dirname "$0")/timing.inc"
. "$(dirname "$0")/editing.inc"

time_alone() {
  write_edits edits=100000 crashes=5 "$@"
  time_of --crash 0
}

check() {
  spread=$(time_alone "$@" paths=2000 order=scattered)
  heading=$(sed -n 2p routes.txt)
  for order in up down scattered; do
    expect_about_as_fast "$* order=$order" "$(time_alone "$@" order=$order)" "$spread"
    expect_lines 1 "^$heading\$"
  done
}

check kind=split
check kind=reverse cut=yes
check kind=redraw
check kind=note
check kind=remove
check kind=restore closures=1
check kind=restore closures=1 cut=yes
exit $status
