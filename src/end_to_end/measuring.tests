// Throughput: when a measurement begins, and what counts in it.
import random
import sim
import time
import server/scenarios { remove_file, run_command }
import ./machine {
  is_plan, job_takes, jobs_take, log_of, planned_size, with_tool, write_items, write_items_of,
}
import ./ticks { Span, TickedRun }

with scenarios

test "each file counts for its own size" {
  with_tool(() => {
    // The first only opens the window.
    write_items_of([777, 0, 1, 39, 960, 7000, 72_000, 120_000, 200_000, 5, 5])
    expect log_of("--max 1 --window 8s").first_items(3) == [
      "baseline: 1 worker",
      "measured: 1 worker, 50.00 kB/s over 8 jobs, no scheduler readings",
      "hold: 1 worker, as the bounds allow no other size",
    ]
  })
}

test "a file that's missing counts as no bytes" {
  with_tool(() => {
    write_items(11)
    remove_file("p4")
    expect log_of("--max 1 --window 8s")
      .has("measured: 1 worker, 875.00 B/s over 8 jobs, no scheduler readings")
  })
}

test "jobs that fail complete no bytes" {
  with_tool(() => {
    write_items(50)
    jobs_take(1s, code: 1)
    expect run_command("--start 2 --window 1s list prepare").stderr
      .contains("discard: the trial of 3 workers, as a baseline completed no bytes")
  })
}

test "jobs that outlast a measurement count if their files are large, and not if they've stalled" {
  (bytes, rate) = each((40_000, "40.00 kB/s"), (1000, "10.00 kB/s"))
  with_tool(() => {
    write_items_of(List.filled(3, bytes) + List.filled(57, 1000))
    jobs_take(100ms)
    for number in 0..3 { job_takes("p{number}", 4s) }
    expect log_of("--min 4 --max 4 --window 500ms")[1]
      == "measured: 4 workers, {rate} over 8 jobs, no scheduler readings"
  })
}

test "a worker that stalls partway through a trial doesn't make the pool grow" {
  with_tool(() => {
    // p48 starts a second into the trial's window, and ends just after it.
    write_items(150)
    job_takes("p48", 19500ms)
    log = log_of("--start 2 --window 20s")
    expect log[3].starts_with("measured: 3 workers, 2.10 kB/s over 41 jobs")
    expect log[6].starts_with("keep: 2 workers")
  })
}

fn time_of(line: Str) -> Moment {
  time.parse(line.cut(' ').0) else panic("a line has its time")
}

test "with any mix of jobs, a logged throughput is what the jobs got through" (seed: u64) {
  sim.set_max_delay(0ms)
  var rng = random.new(seed)
  (count, size, window) = (120, 2 + rng.below(3), 200ms)
  lengths =
    List.filled_by(count, _ => 10ms * if rng.below(20) == 0 { 1 + rng.below(40) } else { 1 })
  with_tool(() => {
    // At a kilobyte each, a rate in kB/s is a number of jobs a second.
    write_items(count)
    for number, length in lengths { job_takes("p{number}", length) }
    log = run_command("--min {size} --max {size} --window {window} list prepare").stderr.lines()
    expect log[1].contains(" kB/s over ")
    for at, line in log {
      [_, "measured:", _, _, rate, "kB/s", "over", jobs, ..] = line.words().list() else continue
      per_second = rate.to_float() else panic("a rate is a number")
      ended = jobs.to_int() else panic("a count is a number")

      // The window is no longer than its phase, and each worker may have a job across either edge.
      phase = time_of(line) - time_of(log[at - 1])
      expect per_second * F64(window.ms()) <= F64((ended + size) * 1000)
      expect per_second * F64(phase.ms()) >= F64((ended - size) * 1000)
    }
  })
}

test "the last job of a larger pool isn't measured as the smaller one's work" {
  with_tool(() => {
    // The trial begins while p20 to p23 are running, and p23 is the last of them to end.
    write_items_of(List.filled(23, 1000) + [100_000] + List.filled(30, 1000))
    job_takes("p23", 1500ms)
    log = log_of("--start 4 --max 4 --window 4500ms")
    expect log[2] == "try: 3 workers in place of 4"
    expect log[3].starts_with("measured: 3 workers, 3.00 kB/s")
  })
}

test "a slow job that's left from a trial doesn't lower the baseline after it" {
  with_tool(() => {
    // p48 starts a second into the trial's window, and outlasts it by five seconds.
    write_items(150)
    job_takes("p48", 24s)
    log = log_of("--start 2 --window 20s")
    expect log[6].starts_with("keep: 2 workers")
    expect log[5] == log[1]
  })
}

// The tick at which a measurement of this size should begin, given the jobs so far and those that
// were running when it was planned. A job is slow after 40 ticks.
fn opening_tick(spans: [Span], planned_at: Int, size: Int, has_size_changed: Bool) -> Int {
  running = spans.filter(span => span.start < planned_at < span.end)
  ends = spans.map(span => span.end).filter(end => end > planned_at).sorted()
  var opening = ends[max(running.size, size) - 1]
  if has_size_changed {
    for span in running { opening = max(opening, min(span.end, span.start + 40)) }
  }

  opening
}

test "a measurement begins just when the earlier size's jobs have ended or are slow" (seed: u64) {
  var rng = random.new(seed)
  least = 2 + rng.below(3)
  lengths = List.filled_by(90, _ => 1 + rng.below(if rng.below(15) == 0 { 70 } else { 3 }))
  with_tool(() => {
    var run = TickedRun.start("--min {least} --max 4 --window 40ms", 10ms, lengths)
    var size = 4, planned_at = 0, has_size_changed = false
    while run.next_tick() {
      for line in run.new_lines() {
        if line.starts_with("measured") {
          opening = opening_tick(run.spans, planned_at, size, has_size_changed)
          expect run.now >= opening + 4
          expect line.contains(
            " over {run.spans.count(span => opening < span.end <= run.now)} jobs"
          )
        } else if is_plan(line) {
          has_size_changed = planned_size([line]) != size
          size = planned_size([line])
          planned_at = run.now
        }
      }
    }
  })
}
