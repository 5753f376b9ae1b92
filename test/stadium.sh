#!/bin/sh
# Plays whole evenings through the built program, $PROGRAM, and checks its counts against awk's.
set -eu

# Counts each district's open requests in the file `events`, up to $1 seconds.
true_counts() {
  awk -v limit="$1" '
    $1 > limit { next }
    { open[$3] += 0 }
    $2 == "request" { asked[$3, $4] = $3 }
    $2 != "request" { ended[$3, $4] = 1 }
    END {
      for (request in asked) if (!(request in ended)) open[asked[request]]++
      for (district in open) print district, open[district]
    }' events | sort
}

# Runs with the given options, and compares the counts with the file `expected`.
check() {
  "$PROGRAM" run events "$@" > out
  sed -n '/^district/,/^$/p' out | awk 'NR > 1 && NF { print $1, $2 }' | sort | diff expected -
}

highest_peak() {
  awk '/^w[0-9]/ && $4 > peak { peak = $4 } END { print peak }' out
}

"$PROGRAM" sample > events
true_counts 180 > expected
[ "$(wc -l < expected)" -eq 12 ]

# Three helpers take more than two thirds off the busiest worker's peak.
check --helpers 0
alone=$(highest_peak)
check
[ $(($(highest_peak) * 3)) -lt "$alone" ]

check --loss 60 --repeats 50 --delay 2s --restarts 100

# Thresholds this tight make every district spread and fold many times.
check --high 6 --low 5 --cooldown 1s --loss 30 --restarts 30
[ "$(grep -c withdrew out)" -gt 100 ]

# The counts are exact in the middle of the rush too.
true_counts 55 > expected
check --until 55s --loss 30 --restarts 20
grep -Eq '^stadium .* \+ w' out

# With a timeout, a helper that's down for 20 s is replaced, and comes back to far fewer events.
true_counts 180 > expected
check --outage w2@45+20
swamped=$(highest_peak)
check --outage w2@45+20 --timeout 500ms
grep -q ' stadium  *added w' out
[ $(($(highest_peak) * 4)) -lt "$swamped" ]

# The only helper is withdrawn on time, whether it goes down before it joins or after.
for at in 34 36; do
  check --helpers 1 --outage "w0@$at+600"
  grep -q '^101\..* withdrew w0$' out
done

# A timeout this short keeps taking healthy workers for silent.
check --workers 16 --helpers 1 --capacity 2 --timeout 1ms \
  --high 6 --low 5 --cooldown 1s --loss 30 --restarts 30
[ "$(grep -c added out)" -gt 50 ]
[ "$(grep -c recruited out)" -eq "$(grep -c withdrew out)" ]

# A larger crowd gets eight helpers, which keep every worker near its capacity.
"$PROGRAM" sample --fans 60000 > events
true_counts 180 > expected
check --workers 16 --capacity 500
[ "$(awk '$3 == "withdrew" { print NF - 3 }' out)" -eq 8 ]
[ "$(highest_peak)" -le 600 ]

# They hand back about 1,100 waiting riders, and not the 52,000 that they saw.
merged=$(awk '/^w[0-9]/ { total += $5 } END { print total }' out)
[ "$merged" -ge 1050 ]
[ "$merged" -le 1150 ]

# Two rushes begin together and choose the same helpers, but the overload ends within five windows.
awk 'BEGIN {
  for (id = 0; id < 80000; id++) {
    print int(id / 4) / 1000, "request stadium", id
    print int(id / 4) / 1000, "request arena", id
  }
}' > events
true_counts 20 > expected
check --workers 17 --capacity 520
awk '/^w[0-9]/ && $6 > 5 { print; exit 1 }' out

# Half a million events.
"$PROGRAM" sample --fans 250000 > events
true_counts 180 > expected
check --restarts 10
check --restarts 10 --workers 100 --capacity 500 --timeout 500ms

# With no helpers and no faults, a district's home takes each of its events 1 ms after its time.
check --helpers 0 --loss 0 --repeats 0 --delay 1ms
sed -n '/^district/,/^$/p' out | awk 'NR > 1 && NF { print $1, $3 }' > homes
awk '
  NR == FNR { home[$1] = $2; next }
  {
    worker = home[$3]
    taken[worker]++
    in_window = ++windows[worker, int($1 + 0.0015)]
    if (in_window > peak[worker]) peak[worker] = in_window
  }
  END { for (worker in taken) print worker, taken[worker], peak[worker], 0 }' homes events |
  sort > loads
awk '/^w[0-9]/ && $3 > 0 { print $1, $3, $4, $5 }' out | diff loads -
