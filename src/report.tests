import ./curve { Choice, Point }
import ./scheduler { Waits }
import ./tuner { Policy }

expect rate(0).unquoted() == "0.00 B/s"
expect rate(3600 * 1_250_000).unquoted() == "1.25 MB/s"

// Each reading is bytes a second and queueing, at 4 workers, then 5, and then 4 again.
fn verdict_on(readings: [(Size, Size)]) -> Text {
  var state = Tuner(Policy { min: 1, max: 9, tolerance: 5, drift: 10, max_queueing: 50 }, 4)
  for (per_second, queueing) in readings {
    waits = Waits { queueing, storage: 0 }
    measured = Measurement {
      throughput: per_second * 3600,
      waits,
      ended: meter.Tally { jobs: 8 },
      length: 1s,
    }

    if state.observe(measured, slow_jobs: 0) is some(decided) { return verdict(decided).unquoted() }
  }

  panic("three readings make a trial")
}

test "a verdict says what was decided, and why" {
  expect verdict_on([(100, 0), (102, 20), (100, 0)])
    == "keep: 4 workers at 100.00 B/s, the fewest near the best (5 at 102.00 B/s)"
      + "; the extra workers queued for processors"
  expect verdict_on([(100, 0), (125, 0), (100, 30)])
    == "discard: the trial of 5 workers, as the baselines disagree on processor queueing"
}

// A trial of 5 workers in place of 4, in which the fifth only waited on storage.
fn trial_on_storage() -> Trial {
  waits = Waits { queueing: 0, storage: 0 }
  usual = Measurement { throughput: 3600, waits, ended: meter.Tally { jobs: 8 }, length: 1s }
  during = Measurement { ..usual, waits: Waits { ..waits, storage: 20 } }
  Trial { baseline_size: 4, size: 5, opening: usual, during, closing: usual }
}

test "a discarded trial names what its baselines disagree on" {
  (flaw, subject) =
    each((Flaw.throughput_moved, "throughput"), (Flaw.storage_moved, "storage waits"))
  expect verdict(:discarded(trial_on_storage(), flaw)).unquoted()
    == "discard: the trial of 5 workers, as the baselines disagree on {subject}"
}

test "a verdict says if it shrinks the pool, what workers waited for and if results were dropped" {
  kept = Point { size: 3, throughput: 97 * 3600 }
  choice = Choice { kept, best: Point { size: 4, throughput: 100 * 3600 } }
  expect verdict(:accepted(trial_on_storage(), choice, true)).unquoted()
    == "shrink: 3 workers at 97.00 B/s, the fewest near the best (4 at 100.00 B/s)"
      + "; the extra workers waited on storage"
      + "; the load has changed, so older results were dropped"
}
