// The experiments: what's tried, what's kept, and when a trial is abandoned.
import random
import sim
import server/scenarios { run_command, start_command, wait }
import ./machine {
  is_plan, job_takes, jobs_take, launches, log_of, planned_size, send, with_tool, without_times,
  write_items, write_items_of, write_readings,
}
import ./ticks { TickedRun }

with scenarios

test "the pool grows while that helps, and each decision is logged" {
  sim.set_max_delay(0ms)  // The rates below are exact only if launching takes no time.
  with_tool(() => {
    write_items(100)
    result = run_command("--start 2 --max 3 --window 4s list prepare")
    expect without_times(result.stderr).first_items(14) == [
      "baseline: 2 workers",
      "measured: 2 workers, 2.00 kB/s over 8 jobs, no scheduler readings",
      "try: 3 workers in place of 2",
      "measured: 3 workers, 3.00 kB/s over 12 jobs, no scheduler readings",
      "return: 2 workers, to see whether the load has changed",
      "measured: 2 workers, 2.00 kB/s over 8 jobs, no scheduler readings",
      "grow: 3 workers at 3.00 kB/s, the fewest near the best (3 at 3.00 kB/s)",
      "baseline: 3 workers",
      "measured: 3 workers, 3.00 kB/s over 12 jobs, no scheduler readings",
      "try: 2 workers in place of 3",
      "measured: 2 workers, 2.00 kB/s over 8 jobs, no scheduler readings",
      "return: 3 workers, to see whether the load has changed",
      "measured: 3 workers, 3.00 kB/s over 12 jobs, no scheduler readings",
      "keep: 3 workers at 3.00 kB/s, the fewest near the best (3 at 3.00 kB/s)",
    ]
    expect launches() == List.filled_by(100, number => "prepare p{number}")
    expect result.exit_code == 0 and Exec.signals.is_empty()
  })
}

// Returns the log's first eight lines, without their figures. A job's length may depend on the log
// as it was just before the job began.
fn first_decisions(options: Str, job_length: fn([Text]) -> Duration) -> List<Text> {
  sim.set_max_delay(0ms)
  write_items(400)
  jobs_take(100ms)
  process = start_command("{options} --max 3 --window 500ms list prepare")
  var log = List<Text>()
  while log.size < 8 {
    wait(10ms)
    log = without_times(process.stderr())
    jobs_take(job_length(log))
  }

  log.first_items(8).map(line => copy line.cut(',').0.cut_text(" at ").0)
}

test "the pool shrinks if its jobs only take turns" {
  with_tool(() => {
    expect first_decisions("--start 3 --tolerance 25 --drift 50", log => 100ms * planned_size(log))
      == [
        "baseline: 3 workers",
        "measured: 3 workers",
        "try: 2 workers in place of 3",
        "measured: 2 workers",
        "return: 3 workers",
        "measured: 3 workers",
        "shrink: 2 workers",
        "baseline: 2 workers",
      ]
  })
}

test "a larger pool is kept if the load is steady, and tried again if the jobs have slowed" {
  (on_return, verdict, plan) = each(
    (100ms, "grow: 3 workers", "baseline: 3 workers"),
    (300ms, "discard: the trial of 3 workers", "try: 3 workers in place of 2"),
  )
  with_tool(() => {
    log = first_decisions("--min 2 --start 2", so_far => {
      if so_far.any(line => line.starts_with("return")) { on_return } else { 100ms }
    })

    expect log == [
      "baseline: 2 workers",
      "measured: 2 workers",
      "try: 3 workers in place of 2",
      "measured: 3 workers",
      "return: 2 workers",
      "measured: 2 workers",
      copy verdict,
      copy plan,
    ]
  })
}

test "--tolerance decides whether a smaller pool is near enough" {
  (options, verdict) = each(
    ("--tolerance 34 --drift 0", "keep: 2 workers at 2.00 kB/s"),
    ("--tolerance 33 --drift 99", "grow: 3 workers at 3.00 kB/s"),
  )
  with_tool(() => {
    write_items(40)
    expect log_of("{options} --start 2 --window 4s")[6]
      == "{verdict}, the fewest near the best (3 at 3.00 kB/s)"
  })
}

test "--drift decides whether the baselines agree" {
  (options, verdict) = each(
    ("--drift 20 --tolerance 0", "grow: 3 workers at 3.00 kB/s"),
    ("--drift 19 --tolerance 99", "discard: the trial of 3 workers, as the baselines disagree on"),
  )
  with_tool(() => {
    // The first 25 last until the trial has been measured.
    write_items_of(List.filled(25, 1000) + List.filled(15, 800))
    log = log_of("{options} --start 2 --window 4s")
    expect log[5].starts_with("measured: 2 workers, 1.60 kB/s") and log[6].starts_with(verdict)
  })
}

test "--max-queueing decides whether a larger pool is tried" {
  (limit, plan) = each(
    (30, "try: 2 workers in place of 1"),
    (29, "hold: 1 worker, as the processors are too crowded to try more"),
  )
  with_tool(() => {
    write_items(11)
    write_readings(0, 10, "R", 300ms)
    expect log_of("--max-queueing {limit} --start 1 --window 8s")[2] == plan
  })
}

test "nothing is measured or decided once the queue is empty" {
  // The first window would close as the tenth job ends.
  (count, logged) = each((10, 1), (11, 3))
  with_tool(() => {
    write_items(count)
    decisions: List<Text> = [
      "baseline: 2 workers",
      "measured: 2 workers, 2.00 kB/s over 8 jobs, no scheduler readings",
      "try: 3 workers in place of 2",
    ]
    expect log_of("--start 2 --window 4s")
      == decisions[..logged] + ["done: {count} succeeded, 0 failed"]
  })
}

test "late in a run, a trial still has ten times as long as its baseline, and no longer" {
  (stuck, is_abandoned) = each((3200ms, false), (3300ms, true))
  with_tool(() => {
    // Each baseline takes 400ms. The eleventh trial is p201 and eight quick jobs, after 14s.
    write_items(230)
    jobs_take(100ms)
    job_takes("p201", stuck)
    log = log_of("--start 2 --max 2 --window 400ms")
    expect log.count(line => line.starts_with("abandon")) == if is_abandoned { 1 } else { 0 }
    expect log.has("measured: 1 worker, 2.05 kB/s over 8 jobs, no scheduler readings")
      == not is_abandoned
  })
}

test "a failing trial is abandoned at once, and its size is a bound for 100 measurements" {
  with_tool(() => {
    // A measurement takes nine jobs. The eighth failure would also have completed the trial's.
    write_items(920)
    jobs_take(1ms)
    for number in 10..18 { job_takes("p{number}", 1ms, code: 1) }
    log = log_of("--start 1 --window 1ms").filter(line => not line.starts_with("failed"))
    expect log[2..5] == [
      "try: 2 workers in place of 1",
      "abandon: the trial of 2 had too many jobs fail",
      "baseline: 1 worker",
    ]
    expect log[5..].filter(line => is_plan(line))
      == List<Text>.filled(99, "hold: 1 worker, as the bounds allow no other size")
        + ["try: 2 workers in place of 1"]
  })
}

test "whatever limit the jobs share, and through any caps, trials cost few items" (seed: u64) {
  var rng = random.new(seed)
  (count, licenses) = (120, 1 + rng.below(3))
  with_tool(() => {
    var run = TickedRun.start("--start {licenses} --window 100ms", 10ms, List.filled(count, 1))
    while run.next_tick() {
      // Of the jobs that may start on the next tick, those that find no license free will fail.
      free = licenses - run.spans.count(span => span.code == 0 and span.end > run.now + 1)
      for turn in 0..=licenses {
        (code, length) = if turn < free { (0, 1 + rng.below(3)) } else { (1, 1) }
        if run.spans.size + turn < count { run.set_job(run.spans.size + turn, length, code) }
      }

      if rng.below(50) == 0 { send(run.process, [:usr1, :usr2], 1ms) }
    }

    // It takes eight to find the limit. A cap drops that count, and may leave one more to end.
    var failed = 0, is_known = false
    for line in run.log() {
      if line.starts_with("failed") { failed += 1 }
      if line.starts_with("cap") and not is_known { failed = 0 }
      if line == "abandon: the trial of {licenses + 1} had too many jobs fail" { is_known = true }
      expect failed <= 9
    }

    expect launches() == List.filled_by(count, number => "prepare p{number}")
  })
}
