#!/bin/sh
# Has rush tune real jobs that fail.
. "$(dirname "$0")/helpers.sh"
trap '[ $? = 0 ] || grep -v " failed: " log' EXIT

run_from_four() { run --start 4 --min 4 --max-queueing 100000 "$@"; }

list_files 400 100000

# The jobs share four licenses, and a fifth fails at once. That's tried only once. Taking a
# license starts no process, so that failing is far quicker than succeeding even on a busy machine.
cat > job <<'END'
echo $1 >> started
set -o noclobber
for license in a b c d; do
  if true 2> /dev/null > $license; then
    sleep .2
    exec rm $license
  fi
done
exit 1
END
seq 200 > half
expect_exit 1 run_from_four --max 8 --window 2s half sh job
sort -n started | cmp - half
failed=$(grep -c ' failed: ' log)
[ $failed -ge 8 -a $failed -le 20 ]
[ "$(grep -o 'try: .*' log)" = 'try: 5 workers in place of 4' ]
[ "$(grep -o 'abandon: .*' log)" = 'abandon: the trial of 5 had too many jobs fail' ]
[ "$(grep -o 'hold: .*' log | uniq)" = 'hold: 4 workers, as the bounds allow no other size' ]

# Half of these fail at any size, which is no fault of the trial.
expect_exit 1 run_from_four --max 5 --window 500ms --drift 100 list \
  sh -c 'sleep .04; [ $(($1 % 2)) = 0 ]' job
if grep abandon: log; then exit 1; fi
grep -q 'try: 5 workers in place of 4' log
grep -q 'return: 4 workers' log
grep -q 'done: 200 succeeded, 200 failed' log
