#!/bin/sh
# Checks that an option with nothing to do doesn't slow the built program, $PROGRAM.
set -eu

# Runs the file `events` with the given options, and prints the processor time that it took, in
# milliseconds. That changes less than the time on the clock when other scripts run beside this one.
cost() {
  ("$PROGRAM" run events "$@" > out && times > spent) || exit 1
  awk -F '[ms]' 'NR == 2 { print int(($1 * 60 + $2) * 1000) }' spent
}

# Adding the options in $1 to the rest has to print the same, in under twice the time.
check_free() {
  added=$1
  shift
  without=$(cost "$@")
  mv out expected
  with=$(cost "$@" $added)
  echo "$*: $without ms, and $with ms with $added"
  cmp expected out
  [ "$with" -lt $((2 * without)) ]
}

# Ten seconds of events over many quiet districts.
cells() {
  awk 'BEGIN { for (i = 0; i < 100000; i++) print int(i / 10) / 1000, "request", "d" i % 50000, i }'
}

cells > events
check_free "--timeout 500ms" --routers 150 --workers 100 --window 10s --high 1000 --low 300 \
  --counters 1000 --outage w2@0+10
