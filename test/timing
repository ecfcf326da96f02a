# Helpers for the scripts that compare the times of two runs. They count processor time, so a slow or
# busy machine affects both runs alike.
status=0

# Plays a script into routes.txt, and prints how many milliseconds that took. It prints nothing if
# the run fails, or is stopped after 30 s.
time_of() {
  (ulimit -t 30; "$PROGRAM" "$@" > routes.txt 2> errors.txt && times) |
    awk -F '[ms ]' 'NR == 2 { printf "%d", 1000 * ($1 * 60 + $2 + $4 * 60 + $5) }'
}

# Takes what was run, its time and the time to compare it with. The margin is for noise.
expect_about_as_fast() {
  echo "$1: ${2:-unfinished} ms, against ${3:-unfinished} ms"
  if [ -z "$2" ] || [ -z "$3" ] || [ "$2" -gt $((3 * $3 + 500)) ]; then
    echo "too slow: $1"
    status=1
  fi
}
