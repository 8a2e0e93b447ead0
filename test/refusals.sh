#!/bin/sh
# Has the system refuse to start jobs for rush.
. "$(dirname "$0")/helpers.sh"
trap '[ $? = 0 ] || tail log' EXIT

list_files 30 1000

# There aren't enough descriptors even for the minimum.
expect_exit 0 run_with_descriptors 30 --min 30 --max 30 list sh -c 'sleep .2; echo $1' job
sort -n out | cmp - list
grep -q "warning: the job for .* couldn't start: too many files are open" log
tail -n 1 log | grep -q 'done: 30 succeeded, 0 failed'

# A job that fails among the refusals is the only failure.
expect_exit 1 run_with_descriptors 30 --start 30 --max 30 list \
  sh -c 'sleep .2; echo $1; [ $1 != 7 ]' job
sort -n out | cmp - list
tail -n 1 log | grep -q 'done: 29 succeeded, 1 failed'

# The program removes itself, so the second start is refused with no job running.
printf '#!/bin/sh\necho $1\nrm job\n' > job
chmod +x job
printf '1\n\n2\n3\n' > list
expect_exit 1 run_with_descriptors 100 --max 1 list ./job
[ "$(cat out)" = 1 ]
grep -q "warning: the job for 2 couldn't start" log
grep -q 'done: 1 succeeded, 0 failed' log
grep -q 'not launched: line 3 of the list onward' log
