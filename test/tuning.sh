#!/bin/sh
# Has rush tune real jobs, which keep their own record of when they ran.
. "$(dirname "$0")/helpers.sh"
trap '[ $? = 0 ] || cat log' EXIT

seq 240 > list
while read -r name; do head -c 1000 /dev/zero > "$name"; done < list

# The jobs take turns at one lock, so a pool that's above the minimum gains nothing.
cat > job <<'END'
#!/bin/sh
echo "start $1" >> events
flock lock sleep 0.05
echo "end $1" >> events
END
chmod +x job
run --min 2 --max 4 --start 4 --window 500ms --tolerance 20 --drift 30 list ./job

grep -q 'shrink: 2 workers' log
if grep 'measured: ' log | grep -v 'measured: [234] workers'; then exit 1; fi

# Every job started once and reached its end, and there were never more than four.
for event in start end; do
  sed -n "s/^$event //p" events | sort -n | cmp - list
done
awk '$1 == "start" && ++running > 4 { exit 1 } $1 == "end" { running-- }' events

# These jobs share nothing, so every worker helps.
run --max 3 --start 1 --window 500ms --drift 30 list sh -c 'sleep 0.1'
grep -q 'grow: 3 workers' log

# Four busy jobs on one processor each queue for three quarters of the time. The work is in a child
# of the job, so the sampler has to find that.
processor=$(sed -n 's/^Cpus_allowed_list:\s*\([0-9]*\).*/\1/p' /proc/self/status)
head -n 24 list | run --min 4 --max 8 --start 4 --window 500ms --max-queueing 40 - \
  taskset -c "$processor" sh -c 'timeout 0.5 sh -c "while :; do :; done"; true'
grep -q 'hold: 4 workers, as the processors are too crowded' log

# It finds the work just the same in a background process that has outlived the job's first.
head -n 24 list | run --min 4 --max 8 --start 4 --window 500ms --max-queueing 40 - \
  taskset -c "$processor" sh -c 'timeout 0.5 sh -c "while :; do :; done" &'
grep -q 'hold: 4 workers, as the processors are too crowded' log
if grep try: log; then exit 1; fi
