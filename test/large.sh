#!/bin/sh
# Runs the built program, $PROGRAM, on a long queue, a wide pool and huge files, in an empty folder.
set -eu
trap '[ $? = 0 ] || tail log' EXIT

seq 5000 > list
xargs truncate -s 1000 < list
"$PROGRAM" --min 100 --max 300 --window 100ms list echo > out 2> log
sort -n out | cmp - list
if grep warning log; then exit 1; fi

# Files of a terabyte count in full. They're sparse, and nothing reads them.
seq 12 > list
xargs truncate -s 1T < list
"$PROGRAM" --max 1 --window 1ms list true 2> log
grep -q 'measured: 1 worker, [0-9.]* TB/s' log

# The first job stops the run, so this only shows that a long list is read in good time.
status=0
seq 2000000 | sh -c 'RUSH=$$ exec "$@"' sh \
  "$PROGRAM" --start 1 - sh -c 'kill $RUSH; sleep 1' 2> log || status=$?
test $status = 143
grep -q 'not launched: line 2 ' log
