#!/bin/sh
# Checks that --capacity sizes large rushes, and what their helpers hand back.
set -eu
. "$(dirname "$0")/helpers.sh"

"$PROGRAM" sample --fans 60000 > final
run_exact crowded final --workers 16 --capacity 500
expect "a large crowd gets eight helpers" [ "$(helpers_withdrawn crowded)" -eq 8 ]
expect "its helpers keep every worker near its capacity" [ "$(highest_peak crowded)" -le 600 ]

# About 1,100 riders are waiting with those helpers, of the 52,000 that they saw.
merged=$(worker_rows crowded | awk '{ total += $5 } END { print total }')
expect "helpers hand back their waiting riders" [ "$merged" -ge 1050 ]
expect "helpers hand back only their waiting riders" [ "$merged" -le 1150 ]

# These two rushes begin together, and choose the same helpers.
awk 'BEGIN {
  for (id = 0; id < 80000; id++) {
    print int(id / 4) / 1000, "request stadium", id
    print int(id / 4) / 1000, "request arena", id
  }
}' > twins
run_exact shared twins --workers 17 --capacity 520
expect "rushes that share helpers overload none for more than five windows" \
  [ -z "$(worker_rows shared | awk '$6 > 5')" ]
