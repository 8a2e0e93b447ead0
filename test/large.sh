#!/bin/sh
# Runs rush on a long queue, a wide pool and huge files.
. "$(dirname "$0")/helpers.sh"
trap '[ $? = 0 ] || tail log' EXIT

list_files 5000 1000
run --min 100 --max 300 --window 100ms list echo
sort -n out | cmp - list
if grep warning log; then exit 1; fi

# Files of a terabyte count in full. They're sparse, and nothing reads them.
list_files 12 1T
run --max 1 --window 1ms list true
grep -q 'measured: 1 worker, [0-9.]* TB/s' log

# The first job stops the run, so this only shows that a long list is read in good time.
seq 2000000 | expect_exit 143 sh -c 'RUSH=$$ exec "$@"' sh \
  "$PROGRAM" --start 1 - sh -c 'kill $RUSH; sleep 1' 2> log
grep -q 'not launched: line 2 ' log
