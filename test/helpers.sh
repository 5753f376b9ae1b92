# What the scripts share. Each runs the built program, $PROGRAM, in an empty folder of its own.

# expect RULE COMMAND...
# Stops the script, and names the rule, unless the command succeeds.
expect() {
  rule=$1
  shift
  "$@" || { echo "Broken: $rule ($*)" >&2; exit 1; }
}

# Each district's open requests, in the file of events $1.
true_counts() {
  awk '
    { open[$3] += 0 }
    $2 == "request" { asked[$3, $4] = $3 }
    $2 != "request" { ended[$3, $4] = 1 }
    END {
      for (request in asked) if (!(request in ended)) open[asked[request]]++
      for (district in open) print district, open[district]
    }' "$1" | sort
}

# These read the file $1, which has a run's output.
district_rows() { sed -n '/^district/,/^$/p' "$1" | awk 'NR > 1 && NF'; }
worker_rows() { grep '^w[0-9]' "$1"; }
highest_peak() { worker_rows "$1" | awk '$4 > peak { peak = $4 } END { print peak }'; }
helpers_withdrawn() { awk '$3 == "withdrew" { print NF - 3 }' "$1"; }

# has_true_counts OUTPUT EVENTS
has_true_counts() {
  true_counts "$2" > "$1.counts"
  district_rows "$1" | awk '{ print $1, $2 }' | sort | diff "$1.counts" -
}

# run_exact OUTPUT EVENTS OPTION...
# Plays the events into the file OUTPUT, and expects every district's count to be exact.
run_exact() {
  output=$1
  shift
  expect "a run succeeds" "$PROGRAM" run "$@" > "$output"
  expect "the counts of 'run $*' are exact" has_true_counts "$output" "$1"
}
