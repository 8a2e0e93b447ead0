#!/bin/sh
# Stops rush with real signals.
. "$(dirname "$0")/helpers.sh"

cat > job <<'END'
#!/bin/sh
trap 'touch "$1.aborted"; exit 1' TERM
touch "$1.started"
until [ -e go ]; do sleep 0.05; done
touch "$1.finished"
END
chmod +x job
touch a b c
printf 'a\nb\nc\n' > list

start_and_signal() {
  rm -f go ./*.started ./*.finished
  "$PROGRAM" --start 2 list ./job 2> log &
  rush=$!
  trap 'kill -9 $rush 2> /dev/null || true' EXIT
  wait_for test -e a.started -a -e b.started
  kill -TERM $rush
  wait_for grep -q stopping log
}

expect_stopped() {
  expect_exit 143 wait $rush
  trap - EXIT
  test ! -e c.started
  grep -q 'not launched: line 3' log
}

start_and_signal
touch go
expect_stopped
test -e a.finished -a -e b.finished -a ! -e a.aborted -a ! -e b.aborted

start_and_signal
sleep 0.6
kill -TERM $rush
expect_stopped
test -e a.aborted -a -e b.aborted

# The first job sends the signal, long before a pool this wide is full.
seq 1000 | expect_exit 143 sh -c 'RUSH=$$ exec "$@"' sh \
  "$PROGRAM" --start 1000 - sh -c '[ "$1" != 1 ] || kill $RUSH' job 2> log
grep -q 'not launched: line ' log || { echo 'the signal did not stop the launches'; exit 1; }

# From here on the work is done by a child of the job, as it is under `sh -c`. This one takes a
# while to clean up, and then refuses to end. It holds a lock for as long as it's alive.
cat > worker <<'END'
#!/bin/sh
trap 'sleep 0.5; touch cleaned' TERM
exec 9> alive
flock 9
touch ready
for _ in $(seq 300); do sleep 0.1; done
touch outlived
END
chmod +x worker

# start_worker SHELL_LINE
start_worker() {
  rm -f ready cleaned
  echo a | "$PROGRAM" - sh -c "$1" 2> log &
  rush=$!
  trap 'kill -9 $rush 2> /dev/null || true' EXIT
  wait_for test -e ready
}

expect_worker_killed() {
  wait $rush || true
  trap - EXIT
  wait_for flock -n alive true
  test ! -e outlived
}

# An abort leaves it time to clean up, and then kills it.
start_worker './worker; true'
kill -TERM $rush
wait_for grep -q stopping log
sleep 0.6
kill -TERM $rush
expect_worker_killed
test -e cleaned

# It dies with the runner, even if it has left the job's group or outlived the job's shell.
for line in './worker; true' 'setsid ./worker; true' './worker &'; do
  start_worker "$line"
  kill -KILL $rush
  expect_worker_killed
done
