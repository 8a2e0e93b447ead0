// Jobs that run for ten windows or more: how they're logged, and which trials they rule out.
import random
import sim
import server/scenarios { start_command, wait }
import ./machine {
  first_pid, job_takes, jobs_take, kept_size, launches, log_of, planned_size, with_tool,
  without_times, write_items,
}
import ./ticks { TickedRun }

with scenarios

test "a hung job that holds up the queue is named, and left alone" {
  with_tool(() => {
    write_items(6)
    job_takes("p4", 20s)
    expect log_of("--start 1 --window 200ms") == [
      "baseline: 1 worker",
      "slow: the job for p4 (pid {first_pid + 4}) is still running",
      "done: 6 succeeded, 0 failed",
    ]
    expect Exec.signals.is_empty()
  })
}

test "just the jobs that last ten windows are logged as slow, once and on time" (seed: u64) {
  var rng = random.new(seed)
  lengths = List.filled_by(8, _ => 1 + rng.below(20))
  (start, signal_tick) = (1 + rng.below(4), rng.below(60))
  with_tool(() => {
    // Ten windows are ten and a quarter ticks.
    var run = TickedRun.start("--start {start} --window 30750us", 30ms, lengths)
    while run.next_tick() {
      for number, span in run.spans {
        line = "slow: the job for p{number} (pid {first_pid + number}) is still running\n"
        is_slow = lengths[number] > 10 and run.now - span.start >= 10
        expect run.process.stderr().count(line) == if is_slow { 1 } else { 0 }
      }

      if run.now == signal_tick { run.process.signal(:term) }
    }

    expect Exec.signals.is_empty()
    expect run.process.stderr().contains("done: {run.spans.size} succeeded, 0 failed\n")
  })
}

test "a stuck job that fills a smaller pool doesn't hold up the queue, and isn't killed" {
  with_tool(() => {
    write_items(30)
    jobs_take(50ms)
    job_takes("p0", 20s)
    process = start_command("--start 2 --max 2 --window 100ms list prepare")
    wait(15s)
    expect launches().size == 30 and process.stderr().contains("abandon: the trial of 1 ")
    expect process.wait_for_exit(1m) == 0 and Exec.signals.is_empty()
  })
}

test "a hung job idles the other worker only until it's slow, and trials resume once it ends" {
  sim.set_max_delay(0ms)
  with_tool(() => {
    write_items(150)
    jobs_take(10ms)
    job_takes("p0", 2s)
    process = start_command("--max 2 --window 100ms list prepare")
    wait(1995ms)
    log = without_times(process.stderr()).filter(line => not line.starts_with("measured"))
    expect launches().size >= 110
    expect log[1..5] == [
      "try: 1 worker in place of 2",
      "slow: the job for p0 (pid {first_pid}) is still running",
      "abandon: the trial of 1 is taking too long to finish its jobs",
      "baseline: 2 workers",
    ]
    expect log[5..]
      == List<Text>.filled(8, "hold: 2 workers, as slow jobs would fill a smaller pool")
    expect process.wait_for_exit(1m) == 0 and process.stderr().contains("measured: 1 worker")
  })
}

test "whichever jobs hang, a smaller pool is tried only while they leave room in it" (seed: u64) {
  var rng = random.new(seed)
  most = 2 + rng.below(3)
  lengths = List.filled_by(90, _ => if rng.below(12) == 0 { 15 + rng.below(60) } else { 1 })
  with_tool(() => {
    var run = TickedRun.start("--max {most} --window 20ms", 10ms, lengths)
    while run.next_tick() and run.has_waiting() {
      slow = run.spans.count(span => span.start + 20 <= run.now < span.end)
      log = run.log()
      (size, kept) = (planned_size(log), kept_size(log))
      expect size >= kept or slow < size
      expect size <= run.running() <= most
      for line in run.new_lines().filter(line => line.starts_with("hold")) {
        expect line == "hold: {kept} workers, as slow jobs would fill a smaller pool"
        expect slow >= kept - 1
      }
    }

    expect not run.has_waiting()
    expect run.process.wait_for_exit(1m) == 0 and Exec.signals.is_empty()
  })
}
