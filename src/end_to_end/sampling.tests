// The readings from /proc: which go into a measurement, and how often they're taken.
import sim
import server/scenarios { start_command, wait, write_file }
import ./machine {
  first_pid, job_takes, jobs_take, log_of, with_tool, without_times, write_items, write_readings,
}

with scenarios

test "a measurement has the scheduler's readings from its own window, and no others" {
  with_tool(() => {
    write_items(20)
    write_readings(0, 0, "S", 900ms)
    write_readings(1, 8, "D", 100ms)
    write_readings(9, 9, "D", 900ms)
    write_readings(10, 17, "S", 300ms)
    expect log_of("--max 1 --window 8s").filter(line => line.starts_with("measured")) == [
      "measured: 1 worker, 1.00 kB/s over 8 jobs, queueing 10%, storage 100%",
      "measured: 1 worker, 1.00 kB/s over 8 jobs, queueing 30%, storage 0%",
    ]
  })
}

test "a measurement that waited for a slow job has no readings from that wait" {
  with_tool(() => {
    // The trial is planned at 1s, and p0 is slow at 5.25s. By then the jobs up to p94 have ended.
    write_items(130)
    write_readings(11, 94, "D", 0s)
    write_readings(95, 129, "S", 0s)
    jobs_take(100ms)
    job_takes("p0", 6s)
    log = log_of("--start 2 --window 525ms")
    expect log[2..5] == [
      "try: 3 workers in place of 2",
      "slow: the job for p0 (pid {first_pid}) is still running",
      "measured: 3 workers, 20.00 kB/s over 10 jobs, queueing 0%, storage 0%",
    ]
  })
}

test "readings that can't be had are warned of once, and the run goes on without them" {
  with_tool(() => {
    write_items(11)
    for number in 0..11 { write_file("/proc/{first_pid + number}/task/odd/stat", "") }
    log = log_of("--max 1 --window 8s")
    expect log.filter(line => line.starts_with("warning")) == [
      "warning: some scheduler readings will be missing: a file in /proc has an unexpected layout",
    ]
    expect log.has("measured: 1 worker, 1.00 kB/s over 8 jobs, no scheduler readings")
  })
}

// Like `log_of`, but reads of /proc are held up for a time, as when the runner has to queue too.
fn log_with_slow_sample(options: Str, delay: Duration, length: Duration) -> List<Text> {
  sim.set_max_delay(0ms)
  process = start_command("{options} list prepare")
  wait(delay)
  scenarios.set_disk_fault(:stalled("/proc"))
  wait(length)
  scenarios.set_disk_fault(:ok)
  expect process.wait_for_exit(1m) == 0
  without_times(process.stderr())
}

test "a sample that's held up doesn't let a crowded pool grow" {
  with_tool(() => {
    write_items(11)
    write_readings(0, 10, "R", 900ms)
    log = log_with_slow_sample("--start 1 --window 8s", 0s, 500ms)
    expect log[2] == "hold: 1 worker, as the processors are too crowded to try more"
  })
}

test "every measurement has readings, whenever a sample is held up and for however long" {
  (delay, length) = (100ms * each(0, 9, 10, 11, 49, 50, 89, 95), each(100ms, 1s, 20s))
  with_tool(() => {
    write_items(20)
    write_readings(0, 19, "R", 900ms)
    log = log_with_slow_sample("--max 1 --window 8s", delay, length)
    expect log.count(line => line.starts_with("measured")) == 2
    expect log.count(line => line.contains("queueing")) == 2
  })
}

test "a sample is followed by a pause that holds sampling to about 2% of the time" {
  // The simulated disk only ends a stall at certain times, and these are among them.
  length = each(10ms, 150ms, 1270ms)
  sim.set_max_delay(0ms)
  with_tool(() => {
    write_items(1)
    write_readings(0, 0, "S", 0s)
    jobs_take(length * 60)
    scenarios.set_disk_fault(:stalled("/proc"))
    process = start_command("list prepare")
    wait(length)
    scenarios.set_disk_fault(:ok)

    // The next sample gives itself away, by a warning about this file.
    wait(length / 2)
    write_file("/proc/{first_pid}/task/odd/stat", "")
    wait(length * 45)
    expect not process.stderr().contains("warning")
    wait(length * 10)
    expect process.stderr().contains("warning: some scheduler readings")
    expect process.wait_for_exit(1m) == 0
  })
}
