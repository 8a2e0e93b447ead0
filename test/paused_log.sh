#!/bin/sh
# Signals rush while its jobs have filled the pipe that they share with its log.
. "$(dirname "$0")/helpers.sh"

list_files 10 1000
mkfifo pipe

# The reader is paused until there's a file named resume, and the jobs last until one named go.
start() {
  rm -f resume go
  : > started
  : > log
  { wait_for test -e resume; cat > log; } < pipe &
  reader=$!
  "$PROGRAM" --min 4 --max 4 list \
    sh -c 'echo $1 >> started; seq 20000; until [ -e go ]; do sleep 0.05; done' job > pipe 2>&1 &
  rush=$!
  trap 'kill -9 $rush $reader 2> /dev/null || true; grep -a : log' EXIT
  wait_for has_lines started . 4
  sleep 0.5
}

resume_reader() {
  sleep 1
  touch resume
  wait_for grep -q stopping: log
  sleep 0.8
}

# expect_done TOTALS
expect_done() {
  wait_for grep -q done: log
  expect_exit $((128 + signal)) wait $rush
  wait $reader
  grep -q "done: $1" log
  grep -q 'not launched: line 5 of the list onward' log
  trap - EXIT
}

# These are SIGTERM and SIGINT.
for signal in 15 2; do
  # Two quick signals count as one.
  start
  kill -$signal $rush
  sleep 0.1
  kill -$signal $rush
  resume_reader
  touch go
  expect_done '4 succeeded, 0 failed'

  # A later one still aborts.
  start
  kill -$signal $rush
  resume_reader
  kill -$signal $rush
  expect_done '0 succeeded, 4 failed'
done
