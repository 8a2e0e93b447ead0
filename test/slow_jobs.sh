#!/bin/sh
# Runs rush with jobs that take far longer than the others.
. "$(dirname "$0")/helpers.sh"
trap '[ $? = 0 ] || tail log' EXIT

list_files 2 1000

# The last job is named once, with its own pid, while it's still running.
run --max 1 --window 100ms list \
  sh -c '[ $1 = 1 ] || { echo $$ > pid; sleep 3; grep -c slow: log; }' job
[ "$(cat out)" = 1 ]
[ "$(grep -o 'slow: .*' log)" = "slow: the job for 2 (pid $(cat pid)) is still running" ]

# A slow job keeps its worker, and isn't ended.
seq 3 > list
run --max 1 --window 100ms list sh -c '[ $1 != 2 ] || sleep 2; echo $1' job
cmp out list
grep -q 'slow: the job for 2 ' log

# Filling this pool takes far longer than ten windows, and the first job is named meanwhile.
list_files 1000 1000
run --start 1000 --window 1ms list \
  sh -c 'case $1 in 1) sleep 2;; 999) grep -c "slow: the job for 1 " log;; esac' job
[ "$(cat out)" = 1 ]

# The trial's first job is a long one, and the second baseline waits for it.
seq 220 > list
cat > job <<'END'
if grep -q try: log && mkdir once 2> /dev/null; then
  sleep 2.5
  echo 'long job ended' >> log
else
  sleep .03
fi
END
rm log
"$PROGRAM" --min 2 --start 2 --max 3 --max-queueing 1000 --window 400ms list sh job 2>> log
grep -q 'long job ended' log
[ "$(sed '/long job ended/q' log | grep -c measured:)" -le 2 ]
tail -n 1 log | grep -q 'done: 220 succeeded, 0 failed'

# The first job lasts until the last has run. Once it's slow, it doesn't idle the other worker.
seq 150 > list
cat > job <<'END'
if [ $1 = 1 ]; then until [ -e go ]; do sleep .05; done; else sleep .01; fi
[ $1 != 150 ] || touch go
END
run --start 2 --max 2 --window 100ms list sh job
if sed -n '/ slow: /,$p' log | grep try:; then exit 1; fi
[ "$(grep -o 'hold: .*' log | uniq)" = 'hold: 2 workers, as slow jobs would fill a smaller pool' ]
tail -n 1 log | grep -q 'done: 150 succeeded, 0 failed'
