import random

// Has `busy` workers each complete 1,000 bytes every `job_time`, all at the same moments. The
// others are stuck throughout.
fn measure_waves(take meter: Meter, busy: Int, job_time: Duration) -> Measurement {
  var now = Clock.monotonic()
  stuck = List.filled(meter.size - busy, Unfinished { started: now, bytes: 1000 })
  loop {
    now += job_time
    for _ in 0..busy { meter.record(now - job_time, now, :succeeded(1000)) }
    if meter.read(now, stuck) is some(measurement) { return measurement }
  }
}

test "the throughput is exact, however the waves of jobs fit the window" {
  size = each(1, 2, 7, 40)
  job_time = each(30ms, 900ms, 4s, 1h)
  measurement = measure_waves(Meter(size, 0, 10s), size, job_time)
  expect measurement.throughput == size * 1000 * (1h / job_time)
  expect measurement.length >= 10s and measurement.ended.jobs >= max(8, 2 * size)
}

test "a worker that's stuck on one job adds nothing" {
  expect measure_waves(Meter(4, 0, 10s), 3, 1s).throughput == 3 * 1000 * 3600
}

test "the jobs of an earlier, larger pool aren't counted" {
  var meter = Meter(2, 5, 10s)
  now = Clock.monotonic()
  for left in reverse 0..5 {
    meter.record(now - 1m, now - 1s * left, :succeeded(1_000_000))
  }

  expect measure_waves(meter, 2, 1s).throughput == 2 * 1000 * 3600
}

test "a job that began before the window counts for its part inside" {
  var meter = Meter(2, 0, 8s)
  opened = Clock.monotonic()
  for second in -1..=8 {
    meter.record(opened + 1s * (second - 1), opened + 1s * second, :succeeded(1000))
  }

  meter.record(opened - 92s, opened + 8s, :succeeded(100_000))
  expect meter.read(opened + 8s, [])?.throughput == 2 * 1000 * 3600
}

test "a running job counts at the others' pace, and for no more than its file" {
  (bytes, counted) = each((0, 0), (1000, 1000), (3999, 3999), (4001, 4000), (Int.max_value(), 4000))
  var meter = Meter(2, 0, 8s)
  opened = Clock.monotonic()
  for second in -1..=8 {
    meter.record(opened + 1s * (second - 1), opened + 1s * second, :succeeded(1000))
  }

  running = Unfinished { started: opened + 4s, bytes }
  expect meter.read(opened + 8s, [running])?.throughput == (8000 + counted) * 3600 / 8
}

test "a running job from before the window counts until that pace would have finished its file" {
  (bytes, counted) =
    each((0, 0), (3000, 0), (3001, 1), (10_999, 7999), (11_001, 8000), (Int.max_value(), 8000))
  var meter = Meter(2, 0, 8s)
  opened = Clock.monotonic()
  for second in -1..=8 {
    meter.record(opened + 1s * (second - 1), opened + 1s * second, :succeeded(1000))
  }

  running = Unfinished { started: opened - 3s, bytes }
  expect meter.read(opened + 8s, [running])?.throughput == (8000 + counted) * 3600 / 8
}

test "the largest files at the greatest speed don't overflow" {
  var meter = Meter(1, 0, 1us)
  start = Clock.monotonic()
  for tick in 0..9 {
    meter.record(start + 1us * tick, start + 1us * (tick + 1), :succeeded(Int.max_value()))
  }

  expect meter.read(start + 9us, [])?.throughput == i128(Int.max_value()) * 3_600_000_000
}

test "it waits for the surplus and a job for each worker, and then for eight jobs and two each" {
  (size, running, settling, counted) =
    each((1, 0, 1, 8), (3, 2, 3, 8), (5, 5, 5, 10), (6, 9, 9, 12))
  var meter = Meter(size, running, 1us), now = Clock.monotonic()
  for ended in 1..=settling + counted {
    now += 1s
    meter.record(now - 500ms, now, :succeeded(1000))
    expect meter.is_settling() == (ended < settling)
    expect (meter.read(now, []) is not none) == (ended == settling + counted)
  }
}

// Its job takes a millisecond for each byte.
fn Unfinished.end(self) -> MonotonicTime { @started + 1ms * @bytes }

test "workers that keep one pace are measured at that pace, whatever their files" (seed: u64) {
  var rng = random.new(seed), now = Clock.monotonic(), running = List<Unfinished>()
  (size, window) = (1 + rng.below(8), 1ms * (1 + rng.below(500)))
  var meter = Meter(size, 0, window), measurements = 0
  while measurements < 10 {
    while running.size < size {
      bytes = 1 + rng.below(if rng.below(10) == 0 { 5000 } else { 30 })
      running.push(Unfinished { started: now, bytes })
    }

    running.sort_by(job => job.end())
    ended = running.remove(0)
    now = ended.end()
    meter.record(ended.started, now, :succeeded(ended.bytes))
    if meter.read(now, running) is some(measured) {
      expect measured.throughput == size * (1h / 1ms)
      meter = Meter(size, running.size, window)
      measurements += 1
    }
  }
}
