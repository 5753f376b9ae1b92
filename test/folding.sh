#!/bin/sh
# Checks that the built program, $PROGRAM, folds districts back when that takes many reports.
set -eu

# Prints 200 requests in the district $2, at $1 seconds.
burst() {
  awk -v at="$1" -v district="$2" \
    'BEGIN { for (id = 0; id < 200; id++) print at, "request", district, at "-" id }'
}

# A cooldown takes 4,000 reports here, and most packets are lost.
burst 0 stadium > events
"$PROGRAM" run events --routers 200 --cooldown 20s --loss 80 --delay 2s --until 10m > out
grep -q withdrew out

# A day's cooldown begins again near its end. That should take about a second to simulate.
{ burst 0 stadium; burst 80000 stadium; } > events
timeout 30 "$PROGRAM" run events --cooldown 24h > out
grep -q '^166401\..* withdrew' out
