#!/bin/sh
# Checks what sampling 300 sleeping jobs costs rush.
. "$(dirname "$0")/helpers.sh"

list_files 300 1000
"$PROGRAM" --min 300 --max 300 list sh -c '[ $1 != 300 ] || touch full; sleep 6; :' job 2> log &
rush=$!
trap 'kill -9 $rush 2> /dev/null || true' EXIT
wait_up_to 60 test -e full

ticks() { awk '{ print $14 + $15 }' /proc/$rush/stat; }
before=$(ticks)
sleep 3
used=$(($(ticks) - before))
wait $rush
trap - EXIT

# 2% is 6 ticks, but one sample of this many jobs can take longer than that.
[ $used -lt 45 ] || { echo "sampling took $used ticks of 300"; exit 1; }
tail -n 1 log | grep -q 'done: 300 succeeded, 0 failed'
