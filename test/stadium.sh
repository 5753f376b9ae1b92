#!/bin/sh
# Plays the sample's evening, and checks its counts against awk's, whatever the faults.
set -eu
. "$(dirname "$0")/helpers.sh"

"$PROGRAM" sample > evening
expect "the sample has twelve districts" [ "$(true_counts evening | wc -l)" -eq 12 ]

run_exact alone evening --helpers 0
run_exact helped evening
expect "three helpers take more than two thirds off the busiest worker's peak" \
  [ $(($(highest_peak helped) * 3)) -lt "$(highest_peak alone)" ]

run_exact faulty evening --loss 60 --repeats 50 --delay 2s --restarts 100

run_exact restless evening --high 6 --low 5 --cooldown 1s --loss 30 --restarts 30
expect "tight thresholds spread and fold districts many times" \
  [ "$(grep -c withdrew restless)" -gt 100 ]

awk '$1 <= 55' evening > played
expect "a run succeeds" "$PROGRAM" run evening --until 55s --loss 30 --restarts 20 > midway
expect "the stadium is spread at 55 s" grep -Eq '^stadium .* \+ w' midway
expect "the counts are exact in the middle of a rush" has_true_counts midway played
