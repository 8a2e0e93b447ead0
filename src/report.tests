import ./scheduler { Waits }
import ./tuner { Policy }

expect rate(0).unquoted() == "0.00 B/s"
expect rate(3600 * 1_250_000).unquoted() == "1.25 MB/s"

// Each reading is bytes a second and queueing, at 4 workers, then 5, and then 4 again.
fn verdict_on(readings: [(Size, Size)]) -> Text {
  var state = Tuner(Policy { min: 1, max: 9, tolerance: 5, drift: 10, max_queueing: 50 }, 4)
  for (per_second, queueing) in readings {
    waits = Waits { queueing, storage: 0 }
    measured = Measurement { throughput: per_second * 3600, waits, jobs: 8, length: 1s }
    if state.observe(measured) is some(decided) { return verdict(decided).unquoted() }
  }

  panic("three readings make a trial")
}

test "a verdict says what was decided, and why" {
  expect verdict_on([(100, 0), (102, 20), (100, 0)])
    == "keep: 4 workers at 100.00 B/s, the fewest near the best (5 at 102.00 B/s)"
      + "; the extra workers queued for processors"
  expect verdict_on([(100, 0), (125, 0), (100, 30)])
    == "discard: the trial of 5 workers, as the baselines disagree on processor queueing"
}
