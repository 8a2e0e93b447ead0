#!/bin/sh
# Kills and starves rush as it keeps a journal.
. "$(dirname "$0")/helpers.sh"
rush=
trap '[ $? = 0 ] || { tail log; [ -z "$rush" ] || kill -9 $rush; }' EXIT

show() { "$PROGRAM" --journal j --show "$1" list; }

kill_run() {
  kill -9 $rush
  wait $rush 2> /dev/null || true
  rush=
}

# A run is killed during its third job, and its first has failed.
printf 'a\nb\nc\nd\ne\n' > list
"$PROGRAM" --journal j --max 1 list \
  sh -c '[ $1 != c ] || { touch ready; exec sleep 60; }; [ $1 != a ]' job 2> log &
rush=$!
wait_for test -e ready
expect_exit 2 run --journal j list echo
test ! -s out
grep -q 'in use' log
[ "$(show unfinished)" = c ]
kill_run
expect_exit 1 run --journal j --max 1 list echo
test "$(xargs < out)" = 'd e'
grep -q 'journal: 1 succeeded, 1 failed, 1 unfinished, 2 waiting' log
grep -q 'journal: 3 succeeded, 1 failed, 1 unfinished, 0 waiting' log
expect_exit 1 run --journal j --retry-unfinished list echo
test "$(cat out)" = c -a "$(show failed)" = a

# Runs are killed at any point. The last item keeps each one alive until then.
rm j
seq 2000 > list
touch j ran
unfinished=0
for hundredths in 1 2 3 4 5 6 7 8 9; do
  "$PROGRAM" --journal j --max 4 list sh -c 'echo $1; [ $1 != 2000 ] || sleep 60' job >> ran 2> log &
  rush=$!
  sleep 0.0$hundredths
  kill_run
  most=$((unfinished + 4))
  unfinished=$(show unfinished | wc -l)
  test $unfinished -le $most
done
run --journal j list echo || true  # It exits with 1 if any item was left unfinished.
sort ran out > all
[ -z "$(uniq -d all)$(show succeeded | sort | comm -23 - all)" ]
{ show succeeded; show unfinished; } | sort -n | cmp - list

# The journal can't grow past one block. The log goes through a pipe, which has no such limit.
rm j
seq 100 > list
(ulimit -f 1; "$PROGRAM" --journal j --max 4 list echo || echo "exit $?") 2>&1 | cat > log
grep -qx 'exit 1' log
[ "$(grep -c "warning: the journal can't be written: " log)" = 1 ]
grep -x '[0-9]*' log > ran
run --journal j list echo || true  # It exits with 1 if any item was left unfinished.
sort -n ran out | cmp - list

# Records are still written, and taken back, when the descriptors have run out.
rm j
seq 30 > list
run_with_descriptors 30 --journal j --min 30 list sh -c 'sleep .2; echo $1' job
grep -q "couldn't start: too many files are open" log
sort -n out | cmp - list
show succeeded | cmp - list

# Neither a pipe nor a huge file is read to its end.
for make in mkfifo 'truncate -s 1T'; do
  rm j
  $make j
  expect_exit 2 run --journal j list echo
  expect_exit 2 run --journal j --show waiting list
done
