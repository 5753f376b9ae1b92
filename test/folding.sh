#!/bin/sh
# Checks that districts are folded back on time, even after many reports or with a helper down.
set -eu
. "$(dirname "$0")/helpers.sh"

# Prints 200 requests in the district $2, at $1 seconds.
burst() {
  awk -v at="$1" -v district="$2" \
    'BEGIN { for (id = 0; id < 200; id++) print at, "request", district, at "-" id }'
}

# A cooldown takes 4,000 reports here, and most packets are lost.
burst 0 stadium > events
"$PROGRAM" run events --routers 200 --cooldown 20s --loss 80 --delay 2s --until 10m > out
expect "a large, lossy cluster folds its district back" grep -q withdrew out

# Expects a day's cooldown to end at second $1, with the given options. Each run takes about a
# second, or minutes if its time grows with the square of the cooldown.
check_day() {
  second=$1
  shift
  expect "a day's cooldown runs quickly" timeout 30 "$PROGRAM" run events --cooldown 24h "$@" > out
  expect "a day's cooldown ends on time" grep -q "^ *$second\..* withdrew" out
}

# Whatever begins the cooldown again, and however far into it.
for at in 5000 40000 80000; do
  { burst 0 stadium; burst $at stadium; } > events
  check_day $((at + 86401))

  burst 0 stadium > events
  for router in r0 r1; do
    check_day $((at + 86401)) --routers 2 --outage "$router@$at+0.5"
  done
done

# The only helper goes down just before it joins, or just after.
"$PROGRAM" sample > evening
for at in 34 36; do
  run_exact helper_down evening --helpers 1 --outage "w0@$at+600"
  expect "a helper that's down from $at s is withdrawn on time" \
    grep -q '^101\..* withdrew w0$' helper_down
done
