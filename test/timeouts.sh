#!/bin/sh
# Tries README.md's advice on timeouts with the built program, $PROGRAM.
set -eu

# The advised timeout for a delay of $1 ms and a loss of $2 percent, in milliseconds.
advised() {
  echo $((30 * $1 * 100 * 100 / ((100 - $2) * (100 - $2))))
}

# No worker is down, so the rush should get just its three helpers.
check() {
  delay=$1 loss=$2 routers=$3 seed=$4
  options="--delay ${delay}ms --loss $loss --routers $routers --seed $seed"
  "$PROGRAM" run events --workers 30 --timeout "$(advised "$delay" "$loss")ms" $options > out
  helpers=$(awk '$3 == "withdrew" { print NF - 3 }' out)
  [ "$helpers" = 3 ] || { echo "$options: $helpers helpers"; status=1; }
}

"$PROGRAM" sample > events
status=0
check 50 50 20 1
for loss in 0 5 20 50 70; do
  for routers in 1 20 100; do
    for delay in 1 50 500; do
      for seed in 2 3; do check $delay $loss $routers $seed; done
    done
  done
done

# Far too short a timeout sends much of the rush back to its home, w5.
home_peak() {
  "$PROGRAM" run events "$@" | awk '$1 == "w5" { print $4 }'
}

[ "$(home_peak --timeout 1ms)" -gt $((2 * $(home_peak))) ]
exit $status
