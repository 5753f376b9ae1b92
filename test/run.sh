#!/bin/sh
# Tests the output and exit codes of the built program, $PROGRAM. It runs in an empty folder.
set -eu

printf '1 cancel docks a\n2 request docks a\n3 request docks b\n' | "$PROGRAM" run > out
grep -Eq '^docks +1 ' out

code=0
echo nonsense | "$PROGRAM" run > out 2> err || code=$?
[ "$code" = 1 ]
grep -q 'line 1' err

"$PROGRAM" run --help | grep -q usage
