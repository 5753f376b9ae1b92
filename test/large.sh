#!/bin/sh
# Checks the counts and the loads of half a million events against awk's.
set -eu
. "$(dirname "$0")/helpers.sh"

"$PROGRAM" sample --fans 250000 > events

run_exact restarted events --restarts 10
run_exact sized events --restarts 10 --workers 100 --capacity 500 --timeout 500ms

# With no helpers and no faults, a district's home takes each of its events 1 ms after its time.
run_exact flawless events --helpers 0 --loss 0 --repeats 0 --delay 1ms
district_rows flawless | awk '{ print $1, $3 }' > homes
awk '
  NR == FNR { home[$1] = $2; next }
  {
    worker = home[$3]
    taken[worker]++
    in_window = ++windows[worker, int($1 + 0.0015)]
    if (in_window > peak[worker]) peak[worker] = in_window
  }
  END { for (worker in taken) print worker, taken[worker], peak[worker], 0 }' homes events |
  sort > true_loads
worker_rows flawless | awk '$3 > 0 { print $1, $3, $4, $5 }' > loads
expect "without helpers or faults, the loads follow from the input" diff true_loads loads
