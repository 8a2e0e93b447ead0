#!/bin/sh
# Checks what sampling 300 sleeping jobs costs the built program, $PROGRAM. It runs in an empty
# folder.
set -eu

seq 300 > list
xargs truncate -s 1000 < list
"$PROGRAM" --min 300 --max 300 list sh -c '[ $1 != 300 ] || touch full; sleep 6; :' job 2> log &
rush=$!
trap 'kill -9 $rush 2> /dev/null || true' EXIT
timeout 60 sh -c 'until [ -e full ]; do sleep 0.1; done'

ticks() { awk '{ print $14 + $15 }' /proc/$rush/stat; }
before=$(ticks)
sleep 3
used=$(($(ticks) - before))
wait $rush
trap - EXIT

# 2% is 6 ticks, but one sample of this many jobs can take longer than that.
[ $used -lt 45 ] || { echo "sampling took $used ticks of 300"; exit 1; }
tail -n 1 log | grep -q 'done: 300 succeeded, 0 failed'
