import random

const usual = Policy { min: 1, max: 100, tolerance: 5, drift: 10, max_queueing: 50 }

fn measured(throughput: Int, waits: Waits? = none) -> Measurement {
  Measurement { throughput, waits, ended: Tally { jobs: 8 }, length: 10s }
}

// Gives it a measurement while no job is slow.
fn Tuner.feed(edit self, latest: Measurement) -> Verdict? { @observe(latest, slow_jobs: 0) }

// A machine on which each worker adds as much as the last, up to `knee`, and then costs a little.
fn throughput_at(size: Int, knee: Int) -> Int { 1000 * min(size, knee) - 5 * max(size - knee, 0) }

fn run_on_machine(edit tuner: Tuner, knee: Int, windows: Int = 150) {
  for _ in 0..windows { _ = tuner.feed(measured(throughput_at(tuner.size(), knee))) }
}

test "it returns to the earlier size before it keeps a better one" {
  var tuner = Tuner(usual, 2), sizes = List<Int>()
  for _ in 0..9 {
    sizes.push(tuner.size())
    run_on_machine(edit tuner, 3, 1)
  }

  expect sizes == [2, 3, 2, 3, 4, 3, 2, 3, 4]
}

test "from any start, it settles on the smallest pool within 5% of the best" {
  (knee, smallest) = each((1, 1), (4, 4), (13, 13), (20, 19), (30, 29))
  var tuner = Tuner(usual, each(1, 7, 100))
  run_on_machine(edit tuner, knee)
  for _ in 0..50 {
    run_on_machine(edit tuner, knee, 1)
    expect tuner.kept == smallest
  }
}

test "it follows the background load as that comes and goes" {
  var tuner = Tuner(usual, 4)
  for knee in [12, 3, 16, 15, 8] {
    run_on_machine(edit tuner, knee, each(60, 61))
    expect tuner.kept == knee
  }
}

test "with measurements that are off by up to 8%, it stays close" {
  var tuner = Tuner(usual, 8), rng = random.new(each(1, 2, 3, 4, 5)), workers = 0, work = 0
  for _ in 0..2000 {
    exact = throughput_at(tuner.size(), 8)
    workers += tuner.size()
    work += exact
    _ = tuner.feed(measured(exact * (92 + rng.below(17)) / 100))
  }

  expect workers <= 2000 * 10 and work >= 2000 * 8000 * 90 / 100
}

test "a gain that came from the load easing is discarded, and the trial is repeated" {
  var tuner = Tuner(usual, 4)
  for throughput in [1000, 2000] { expect tuner.feed(measured(throughput)) is none }
  expect tuner.feed(measured(2000)) is some(:discarded(_, :throughput_moved))
  expect tuner.kept == 4 and tuner.size() == 5
}

test "jobs with many threads are tuned too, though their queueing is in the thousands" {
  var tuner = Tuner(usual, 6)
  for queueing in [2409, 2337, 2176] {
    _ = tuner.feed(measured(7920, Waits { queueing, storage: 0 }))
  }

  expect tuner.kept == 5
}

test "the scheduler's readings choose the first trial" {
  (queueing, storage, size) =
    each((0, 0, 10), (19, 0, 10), (20, 0, 6), (30, 0, 6), (30, 60, 10), (51, 60, 6))
  var tuner = Tuner(usual, 8)
  _ = tuner.feed(measured(1000, Waits { queueing, storage }))
  expect tuner.size() == size
}

test "it holds when there's nothing to try, until there is" {
  var fixed = Tuner(Policy { ..usual, max: 1 }, 1), crowded = Tuner(usual, 1)
  _ = fixed.feed(measured(1000))
  expect fixed.phase == :holding(:bounds)
  _ = crowded.feed(measured(1000, Waits { queueing: 51, storage: 0 }))
  expect crowded.phase == :holding(:queueing)
  _ = crowded.feed(measured(1000, Waits { queueing: 50, storage: 0 }))
  expect crowded.size() == 2
}

test "a trial that doesn't end is abandoned, and the next goes the other way" {
  var tuner = Tuner(usual, 4)
  expect tuner.abandon_if_held_up(1h, slow_jobs: 0) is none
  _ = tuner.feed(measured(1000))
  expect tuner.abandon_if_held_up(100s, slow_jobs: 0) is none
  expect tuner.abandon_if_held_up(101s, slow_jobs: 0) == 5 and tuner.size() == 4
  _ = tuner.feed(measured(1000))
  expect tuner.size() == 3
}

test "while it's crowded, a verdict still goes back to a larger size that was better" {
  var tuner = Tuner(usual, 5)
  (nearly_crowded, crowded) =
    (Waits { queueing: 50, storage: 0 }, Waits { queueing: 65, storage: 0 })
  for throughput in [1000, 960, 1000, 960, 700, 960] {
    _ = tuner.feed(measured(throughput, nearly_crowded))
  }

  expect tuner.kept == 4 and tuner.size() == 5

  // On a second look, 4 workers are more than 5% short of what 5 do.
  for throughput in [1100, 960] { _ = tuner.feed(measured(throughput, crowded)) }
  expect tuner.kept == 5
  for _ in 0..30 {
    _ = tuner.feed(measured(200 * tuner.size(), crowded))
    expect tuner.size() <= 5
  }
}

// Returns the sizes that are tried, from 64, on a machine where only `good` sizes get much done.
fn trials_on(good: [Int], windows: Int) -> List<Int> {
  var tuner = Tuner(usual, 64), sizes = List<Int>()
  for _ in 0..windows {
    _ = tuner.feed(measured(tuner.size() * if good.has(tuner.size()) { 100 } else { 1 }))
    if tuner.phase is :trying(size, _) { sizes.push(size) }
  }

  sizes
}

test "steps of a quarter, an eighth and a sixteenth are tried both ways, anew after a move" {
  expect trials_on([64], 13) == [80, 48, 72, 56, 68, 60, 80]
  expect trials_on([64, 72], 8) == [80, 48, 72, 90]
}

test "a result from before a slowdown doesn't make the pool grow" {
  var tuner = Tuner(usual, 4)
  for throughput in [10_000, 10_200, 10_000] { _ = tuner.feed(measured(throughput)) }
  tuner.phase = :trying(3, measured(9200))
  for throughput in [7000, 9200] { _ = tuner.feed(measured(throughput)) }
  expect tuner.kept == 4
  expect tuner.curve.at(3) == 7000 and tuner.curve.at(4) == 9200 and tuner.curve.at(5) == 9384
}

test "a gradual change of speed that hits every size alike doesn't move the pool" (seed: u64) {
  var rng = random.new(seed)
  knee = 1 + rng.below(16)
  var tuner = Tuner(usual, 1 + rng.below(30)), speed = 1_000_000_000
  run_on_machine(edit tuner, knee)

  // Each window is up to 3% slower than the last, or up to 1% faster.
  thousandths = 970 + rng.below(41)
  for _ in 0..60 {
    speed = speed * thousandths / 1000
    _ = tuner.feed(measured(throughput_at(tuner.size(), knee) * speed / 1_000_000_000))
    expect tuner.kept == knee
  }
}

test "a change is judged before the record is scaled, and a trial is averaged in afterward" {
  (baseline, at_five) = each((11_000, (11_220 + 8000) / 2), (9000, (9180 + 8000) / 2), (8999, 8000))
  var tuner = Tuner(usual, 4)
  for throughput in [10_000, 10_200, 10_000] { _ = tuner.feed(measured(throughput)) }
  tuner.phase = :trying(5, measured(baseline))
  for throughput in [8000, baseline] { _ = tuner.feed(measured(throughput)) }
  expect tuner.curve.at(4) == baseline and tuner.curve.at(5) == at_five
}

test "a cap is half the size that's kept, rounded down, and no less than the minimum" {
  (least, kept, cap) = each((1, 8, 4), (1, 7, 3), (1, 2, 1), (1, 1, 1), (3, 8, 4), (3, 5, 3))
  var tuner = Tuner(Policy { ..usual, min: least }, kept)
  tuner.halve()
  expect tuner.cap == cap and tuner.size() == cap
}

test "a cap drops the trial and the older results, at any point in the cycle" {
  var tuner = Tuner(usual, 8), fresh = Tuner(Policy { ..usual, max: 4 }, 4)
  run_on_machine(edit tuner, 8, each(0..8))
  tuner.halve()

  // From here on it decides just as a new run would, with the cap as its maximum.
  knee = each(2, 4, 20)
  for _ in 0..30 {
    expect tuner.size() == fresh.size()
    latest = measured(throughput_at(tuner.size(), knee))
    expect tuner.feed(latest) == fresh.feed(latest)
  }
}

test "a further cap is half the size that's kept by then, and not half the last cap" {
  var tuner = Tuner(usual, 32)
  tuner.halve()
  run_on_machine(edit tuner, 6)
  tuner.halve()
  expect tuner.cap == 3
}

test "a pool that has shrunk under a cap grows back as far as the cap, and further once it's lifted" {
  var tuner = Tuner(usual, 22)
  tuner.halve()
  run_on_machine(edit tuner, 3)
  expect tuner.kept == 3
  for _ in 0..60 {
    run_on_machine(edit tuner, 16, 1)
    expect tuner.size() <= 11
  }

  expect tuner.kept == 11
  capped = copy tuner
  expect tuner.lift_cap() and tuner == Tuner { ..capped, cap: none }
  expect not tuner.lift_cap()
  run_on_machine(edit tuner, 16)
  expect tuner.kept == 16
}

test "a cap at the minimum holds the pool as a bound does, and not as crowding does" {
  var tuner = Tuner(usual, 2)
  tuner.halve()
  _ = tuner.feed(measured(1000))
  expect tuner.phase == :holding(:bounds)
}

test "a larger trial is abandoned at eight failures, if their share is over 20 points higher" {
  // The baseline is of eight jobs.
  (usually_failed, jobs, failed, is_abandoned) = each(
    (0, 7, 7, false),
    (0, 8, 8, true),
    (0, 39, 8, true),
    (0, 40, 8, false),
    (4, 100, 70, false),
    (4, 100, 71, true),
    (7, 100, 100, false),
  )
  var tuner = Tuner(usual, 4)
  _ = tuner.feed(Measurement { ..measured(1000), ended: Tally { jobs: 8, failed: usually_failed } })

  expect (tuner.abandon_if_failing(Tally { jobs, failed }) == 5) == is_abandoned
  expect tuner.size() == if is_abandoned { 4 } else { 5 }
}

const all_failed = Tally { jobs: 8, failed: 8 }

test "failures end neither a baseline nor a smaller trial" {
  var tuner = Tuner(Policy { ..usual, max: 4 }, 4)
  for _ in 0..3 {
    expect tuner.abandon_if_failing(all_failed) is none
    run_on_machine(edit tuner, 4, 1)
  }
}

test "a failing trial's size and larger ones are forgotten, and a size between is still tried" {
  var tuner = Tuner(usual, 8)
  for size in 7..=11 { tuner.curve.record(size, 1000 * size) }
  run_on_machine(edit tuner, 20, 1)
  expect tuner.abandon_if_failing(all_failed) == 10
  expect tuner.curve.points.map(point => point.size) == [7, 8, 9]
  run_on_machine(edit tuner, 20, 99)
  expect tuner.kept == 9
  run_on_machine(edit tuner, 12)
  expect tuner.kept == 12
}

test "through any caps and further failures, a size that failed waits 100 measurements" (
  seed: u64,
) {
  var rng = random.new(seed), tuner = Tuner(usual, 1 + rng.below(40))
  var failures = List<(Int, Int)>()
  for turn in 0..400 {
    match rng.below(40) {
      0 => tuner.halve()
      1..=4 => _ = tuner.lift_cap()
      5..=8 => if tuner.abandon_if_failing(all_failed) is some(size) { failures.push((turn, size)) }
      else => {}
    }

    for (failed_at, size) in failures {
      expect turn >= failed_at + 100 or max(tuner.size(), tuner.kept) < size
    }

    run_on_machine(edit tuner, 100, 1)
  }
}

test "a smaller trial takes a shorter step if slow jobs would fill it, or else a larger is tried" {
  (slow_jobs, size) = each((5, 6), (6, 7), (7, 10), (9, 10))
  var tuner = Tuner(usual, 8)
  _ = tuner.observe(measured(1000, Waits { queueing: 30, storage: 0 }), slow_jobs)
  expect tuner.size() == size
  expect tuner.abandon_if_held_up(0s, size - 1) is none
  expect (tuner.abandon_if_held_up(0s, size) == size) == (size < 8)
}

test "slow jobs are the reason to hold only if the bounds allow a smaller pool" {
  (least, most, obstacle) = each(
    (1, 2, Obstacle.slow_jobs),
    (1, 3, Obstacle.slow_jobs),
    (2, 2, Obstacle.bounds),
    (2, 3, Obstacle.queueing),
  )
  var tuner = Tuner(Policy { ..usual, min: least, max: most }, 2)
  _ = tuner.observe(measured(1000, Waits { queueing: 51, storage: 0 }), 1)
  expect tuner.phase == :holding(obstacle)
}
