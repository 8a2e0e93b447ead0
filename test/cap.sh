#!/bin/sh
# Caps the built program, $PROGRAM, with real signals. It runs in an empty folder.
set -eu
trap '[ $? = 0 ] || { tail log; kill -9 $rush; }' EXIT

# wait_for_lines FILE PATTERN COUNT: waits up to twenty seconds for that many lines to match.
wait_for_lines() {
  for _ in $(seq 1000); do
    if [ "$(grep -c "$2" "$1")" -ge "$3" ]; then return; fi
    sleep 0.02
  done
  echo "$1 still has fewer than $3 lines with $2"
  exit 1
}

# start COUNT OPTION...: starts a run whose jobs each wait for a file, go1 or go2 and so on, or go.
start() {
  rm -f go*
  : > started
  : > log
  seq "$1" > list
  xargs truncate -s 1 < list
  shift
  "$PROGRAM" "$@" list \
    sh -c 'echo $1 >> started; until [ -e go$1 ] || [ -e go ]; do sleep 0.02; done' job 2>> log &
  rush=$!
}

start 20 --start 8 --max 12
wait_for_lines started . 8
kill -USR1 $rush
wait_for_lines log baseline: 2
touch go1 go2 go3 go4
sleep 0.4
test "$(wc -l < started)" = 8
kill -USR2 $rush
wait_for_lines log lifted 1
touch go5
wait_for_lines started . 9
sleep 0.3
test "$(wc -l < started)" = 9
touch go
wait $rush
sort -n started | cmp - list
cut -d ' ' -f 2- log > lines
printf '%s\n' 'baseline: 8 workers' 'cap: 4 workers' 'baseline: 4 workers' 'cap: lifted' \
  'done: 20 succeeded, 0 failed' | cmp - lines

# Sends both signals without a pause until rush has gone, so that some come while it starts a job
# or writes its journal, and some while it logs its totals and exits. Sets `status`.
flood() {
  (while kill -USR1 $rush && kill -USR2 $rush; do :; done 2> /dev/null) &
  touch go
  status=0
  wait $rush || status=$?
  wait
}

for _ in 1 2 3 4 5; do
  rm -f j
  start 50 --journal j --start 4
  wait_for_lines started . 4
  flood
  test $status = 0
  sort -n started | cmp - list
  grep -q 'journal: 50 succeeded, 0 failed' log

  start 50 --start 4
  wait_for_lines started . 4
  kill -TERM $rush
  wait_for_lines log stopping: 1
  flood
  test $status = 143
  grep -q 'done: 4 succeeded, 0 failed' log
done
