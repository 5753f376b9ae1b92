#!/bin/sh
# Checks that the built program, $PROGRAM, folds districts back when that takes many reports.
set -eu

# Prints 200 requests in the district $2, at $1 seconds.
burst() {
  awk -v at="$1" -v district="$2" \
    'BEGIN { for (id = 0; id < 200; id++) print at, "request", district, at "-" id }'
}

# A cooldown takes 4,000 reports here, and most packets are lost.
burst 0 stadium > events
"$PROGRAM" run events --routers 200 --cooldown 20s --loss 80 --delay 2s --until 10m > out
grep -q withdrew out

# Expects a day's cooldown to end at second $1, with the given options. Each run takes about a
# second, or minutes if its time grows with the square of the cooldown.
check_day() {
  second=$1
  shift
  timeout 30 "$PROGRAM" run events --cooldown 24h "$@" > out
  grep -q "^ *$second\..* withdrew" out
}

# Whatever begins the cooldown again, and however far into it.
for at in 5000 40000 80000; do
  { burst 0 stadium; burst $at stadium; } > events
  check_day $((at + 86401))

  burst 0 stadium > events
  for router in r0 r1; do
    check_day $((at + 86401)) --routers 2 --outage "$router@$at+0.5"
  done
done
