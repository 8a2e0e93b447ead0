# What the scripts beside this one share. Each runs in an empty folder, and finds the built program
# in $PROGRAM.
set -eu

# list_files COUNT SIZE: makes files of that size, named 1, 2 and so on, and lists them in `list`.
list_files() {
  seq "$1" > list
  xargs truncate -s "$2" < list
}

# run ARGUMENT...: runs rush, and leaves what it prints in the files `out` and `log`.
run() { "$PROGRAM" "$@" > out 2> log; }

# run_with_descriptors COUNT ARGUMENT...: does the same, with a limit on open files.
run_with_descriptors() { (ulimit -n "$1"; shift; exec "$PROGRAM" "$@") > out 2> log; }

# expect_exit CODE COMMAND...
expect_exit() {
  expected_code=$1
  shift
  code=0
  "$@" || code=$?
  [ $code = "$expected_code" ] || { echo "$*: exited with $code, not $expected_code"; exit 1; }
}

# wait_up_to SECONDS COMMAND...: repeats the command until it succeeds.
wait_up_to() {
  tries=$(($1 * 10))
  shift
  for _ in $(seq $tries); do
    if "$@"; then return; fi
    sleep 0.1
  done
  echo "still not true: $*"
  exit 1
}

# wait_for COMMAND...
wait_for() { wait_up_to 20 "$@"; }

# has_lines FILE PATTERN COUNT: whether at least that many lines match.
has_lines() { [ "$(grep -c "$2" "$1")" -ge "$3" ]; }
