#!/bin/sh
# Caps rush with real signals.
. "$(dirname "$0")/helpers.sh"
trap '[ $? = 0 ] || { tail log; kill -9 $rush; }' EXIT

# start COUNT OPTION...: starts a run whose jobs each wait for a file, go1 or go2 and so on, or go.
start() {
  rm -f go*
  : > started
  : > log
  list_files "$1" 1
  shift
  "$PROGRAM" "$@" list \
    sh -c 'echo $1 >> started; until [ -e go$1 ] || [ -e go ]; do sleep 0.02; done' job 2>> log &
  rush=$!
}

start 20 --start 8 --max 12
wait_for has_lines started . 8
kill -USR1 $rush
wait_for has_lines log baseline: 2
touch go1 go2 go3 go4
sleep 0.4
test "$(wc -l < started)" = 8
kill -USR2 $rush
wait_for has_lines log lifted 1
touch go5
wait_for has_lines started . 9
sleep 0.3
test "$(wc -l < started)" = 9
touch go
wait $rush
sort -n started | cmp - list
cut -d ' ' -f 2- log > lines
printf '%s\n' 'baseline: 8 workers' 'cap: 4 workers' 'baseline: 4 workers' 'cap: lifted' \
  'done: 20 succeeded, 0 failed' | cmp - lines

# flood CODE: sends both signals without a pause until rush has gone, so that some come while it
# starts a job or writes its journal, and some while it logs its totals and exits with that code.
flood() {
  (while kill -USR1 $rush && kill -USR2 $rush; do :; done 2> /dev/null) &
  touch go
  expect_exit "$1" wait $rush
  wait
}

for _ in 1 2 3 4 5; do
  rm -f j
  start 50 --journal j --start 4
  wait_for has_lines started . 4
  flood 0
  sort -n started | cmp - list
  grep -q 'journal: 50 succeeded, 0 failed' log

  start 50 --start 4
  wait_for has_lines started . 4
  kill -TERM $rush
  wait_for has_lines log stopping: 1
  flood 143
  grep -q 'done: 4 succeeded, 0 failed' log
done
