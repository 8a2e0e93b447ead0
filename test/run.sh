#!/bin/sh
# Runs rush on awkward names and programs.
. "$(dirname "$0")/helpers.sh"
trap '[ $? = 0 ] || cat log' EXIT

mkdir photos
for name in 'a b' '$(false)' "$(printf 'two\nlines')" "$(printf 'caf\351')"; do
  echo photo > "photos/$name"
done
find photos -type f -print0 > list
expect_exit 0 run --null list sh -c 'echo "$(cat "$1")"' job
[ "$(grep -c photo out)" = 4 ]

# A job gets a path as it's listed, so it can take off the folder that find was given.
mkdir copies
find photos/. -name 'a b' > list
expect_exit 0 run list sh -c 'cp "$1" "copies/${1#photos/./}"' job
test -e 'copies/a b'

# A job can't read the runner's input.
echo 'photos/a b' > list
echo secret | expect_exit 0 run list sh -c cat
[ ! -s out ]

expect_exit 1 run list sh -c 'kill -9 $$'
grep -q 'killed by signal 9' log

# A line that's too long to be an argument fails alone.
{ head -c 3000000 /dev/zero | tr '\0' x; echo; echo 'photos/a b'; } > list
expect_exit 1 run --start 1 list cat
grep -q 'done: 1 succeeded, 1 failed' log

# What a job leaves in the background isn't killed, and keeps its place in the pool.
printf 'a\nb\n' > list
expect_exit 0 run --max 1 list sh -c 'echo "start $1"; { sleep 0.3; echo "end $1"; } &' job
[ "$(xargs < out)" = 'start a end a start b end b' ]

# A job's first process says how it ended, though the job lasts as long as any of them.
cat > job <<'END'
echo $1
case $1 in 1) exit 3;; 2) kill -9 $$;; 3) (sleep .3; echo "3 ends"; exit 1) & ;; 4) cat;; esac
END
list_files 4 1
echo secret | expect_exit 1 run --max 1 list sh job
printf '%s\n' 1 2 3 '3 ends' 4 | cmp - out
cut -d ' ' -f 2- log > lines
printf '%s\n' 'baseline: 1 worker' 'failed: the job for 1 exited with 3' \
  'failed: the job for 2 was killed by signal 9' 'done: 2 succeeded, 2 failed' | cmp - lines

# Jobs stay in the runner's session, so they share its part of the processors.
session='cut -d " " -f 6 /proc/self/stat'
expect_exit 0 run list sh -c "$session"
[ "$(uniq out)" = "$(sh -c "$session")" ]

# Jobs share the runner's error, and one that removes its file has already had it counted.
list_files 12 1000
expect_exit 0 run --max 1 --window 1ms list sh -c 'rm "$1"; echo "removed $1" >&2' job
grep -q '^removed 12$' log
grep -q 'measured: 1 worker, [1-9]' log
if grep 'counting no bytes' log; then exit 1; fi
