#!/bin/sh
# Stops the built program, $PROGRAM, with real signals. It runs in an empty folder.
set -eu

# wait_for TEST...: waits up to twenty seconds for the test to pass.
wait_for() {
  for _ in $(seq 200); do
    if "$@"; then return; fi
    sleep 0.1
  done
  echo "still not true: $*"
  exit 1
}

cat > job <<'END'
#!/bin/sh
trap 'touch "$1.aborted"; exit 1' TERM
touch "$1.started"
until [ -e go ]; do sleep 0.05; done
touch "$1.finished"
END
chmod +x job
touch a b c
printf 'a\nb\nc\n' > list

start_and_signal() {
  rm -f go ./*.started ./*.finished
  "$PROGRAM" --start 2 list ./job 2> log &
  rush=$!
  trap 'kill -9 $rush 2> /dev/null || true' EXIT
  wait_for test -e a.started -a -e b.started
  kill -TERM $rush
  wait_for grep -q stopping log
}

expect_stopped() {
  status=0
  wait $rush || status=$?
  trap - EXIT
  test $status = 143
  test ! -e c.started
  grep -q 'not launched: line 3' log
}

start_and_signal
touch go
expect_stopped
test -e a.finished -a -e b.finished -a ! -e a.aborted -a ! -e b.aborted

start_and_signal
sleep 0.6
kill -TERM $rush
expect_stopped
test -e a.aborted -a -e b.aborted
