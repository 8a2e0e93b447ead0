#!/bin/sh
# Runs the built program, $PROGRAM, on a long queue and with a wide pool, in an empty folder.
set -eu
trap '[ $? = 0 ] || tail log' EXIT

seq 5000 > list
xargs truncate -s 1000 < list
"$PROGRAM" --min 100 --max 300 --window 100ms list echo > out 2> log
sort -n out | cmp - list
if grep warning log; then exit 1; fi

# The first job stops the run, so this only shows that a long list is read in good time.
status=0
seq 2000000 | sh -c 'RUSH=$$ exec "$@"' sh \
  "$PROGRAM" --start 1 - sh -c 'kill $RUSH; sleep 1' 2> log || status=$?
test $status = 143
grep -q 'not launched: line 2 ' log
