# What the speed scripts share. Each writes script.trails, plays it into routes.txt, checks that, and
# ends with `exit $status`. Times are processor time, so a busy machine changes them little.
status=0

report_failure() {
  echo "$1"
  status=1
}

# Takes a limit in seconds and the program's options. Plays the script, and prints how many
# milliseconds that took, or nothing if the run fails or reaches the limit.
time_within() {
  (ulimit -t "$1"; shift; "$PROGRAM" script.trails "$@" > routes.txt 2> errors.txt && times) |
    awk -F '[ms ]' 'NR == 2 { printf "%d", 1000 * ($1 * 60 + $2 + $4 * 60 + $5) }'
}

# The same, for a run that's compared with another. Its limit only stops one that has gone wrong.
time_of() { time_within 30 "$@"; }

# Takes what's run, a limit in seconds and the program's options.
expect_within() {
  what=$1
  shift
  took=$(time_within "$@")
  echo "$what: ${took:-unfinished} ms, against a limit of $1 s"
  [ -n "$took" ] || report_failure "too slow, or failed: $what"
}

# Takes what was run, its time and the time to compare it with. The margin is for noise.
expect_about_as_fast() {
  echo "$1: ${2:-unfinished} ms, against ${3:-unfinished} ms"
  if [ -z "$2" ] || [ -z "$3" ] || [ "$2" -gt $((3 * $3 + 500)) ]; then
    report_failure "too slow, or failed: $1"
  fi
}

# Takes how many lines of the latest run's output should match a pattern, and the pattern.
expect_lines() {
  found=$(grep -c -e "$2" routes.txt)
  [ "$found" -eq "$1" ] || report_failure "$found lines, and not $1, match: $2"
}
