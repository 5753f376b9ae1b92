#!/bin/sh
# Checks what --timeout does for an outage, and tries README.md's advice on choosing one.
set -eu
. "$(dirname "$0")/helpers.sh"

"$PROGRAM" sample > evening

run_exact swamped evening --outage w2@45+20
run_exact relieved evening --outage w2@45+20 --timeout 500ms
expect "a silent helper is replaced" grep -q ' stadium  *added w' relieved
expect "a silent helper comes back to far fewer events" \
  [ $(($(highest_peak relieved) * 4)) -lt "$(highest_peak swamped)" ]

# The advised timeout for a delay of $1 ms and a loss of $2 percent, in milliseconds.
advised() {
  echo $((30 * $1 * 100 * 100 / ((100 - $2) * (100 - $2))))
}

# No worker is down, so the rush should get just its three helpers.
check_advice() {
  delay=$1 loss=$2 routers=$3 seed=$4
  options="--delay ${delay}ms --loss $loss --routers $routers --seed $seed"
  "$PROGRAM" run evening --workers 30 --timeout "$(advised "$delay" "$loss")ms" $options > healthy
  expect "the advised timeout recruits no extra helper with $options" \
    [ "$(helpers_withdrawn healthy)" = 3 ]
}

check_advice 50 50 20 1
for loss in 0 5 20 50 70; do
  for routers in 1 20 100; do
    for delay in 1 50 500; do
      for seed in 2 3; do check_advice $delay $loss $routers $seed; done
    done
  done
done

# The stadium's home is w5.
home_peak() {
  "$PROGRAM" run evening "$@" | awk '$1 == "w5" { print $4 }'
}

expect "far too short a timeout sends much of the rush back to its home" \
  [ "$(home_peak --timeout 1ms)" -gt $((2 * $(home_peak))) ]

run_exact impatient evening --workers 16 --helpers 1 --capacity 2 --timeout 1ms \
  --high 6 --low 5 --cooldown 1s --loss 30 --restarts 30
expect "far too short a timeout keeps adding helpers" [ "$(grep -c added impatient)" -gt 50 ]
expect "every rush ends, though healthy workers are taken for silent" \
  [ "$(grep -c recruited impatient)" -eq "$(grep -c withdrew impatient)" ]
