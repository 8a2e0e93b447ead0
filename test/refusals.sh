#!/bin/sh
# Has the system refuse to start jobs for the built program, $PROGRAM. It runs in an empty folder.
set -eu
trap '[ $? = 0 ] || tail log' EXIT

# run_limited DESCRIPTORS ARGUMENT...: leaves the exit code in $status.
run_limited() {
  status=0
  (ulimit -n "$1"; shift; exec "$PROGRAM" "$@") > out 2> log || status=$?
}

seq 30 > list
xargs truncate -s 1000 < list

# There aren't enough descriptors even for the minimum.
run_limited 30 --min 30 --max 30 list sh -c 'sleep .2; echo $1' job
test $status = 0
sort -n out | cmp - list
grep -q "warning: the job for .* couldn't start: too many files are open" log
tail -n 1 log | grep -q 'done: 30 succeeded, 0 failed'

# A job that fails among the refusals is the only failure.
run_limited 30 --start 30 --max 30 list sh -c 'sleep .2; echo $1; [ $1 != 7 ]' job
test $status = 1
sort -n out | cmp - list
tail -n 1 log | grep -q 'done: 29 succeeded, 1 failed'

# The program removes itself, so the second start is refused with no job running.
printf '#!/bin/sh\necho $1\nrm job\n' > job
chmod +x job
printf '1\n\n2\n3\n' > list
run_limited 100 --max 1 list ./job
test $status = 1
[ "$(cat out)" = 1 ]
grep -q "warning: the job for 2 couldn't start" log
grep -q 'done: 1 succeeded, 0 failed' log
grep -q 'not launched: line 3 of the list onward' log
