// The event loop. It keeps the pool at the size that the tuner asks for, and measures it.
// The parts have its steps by subject, and runner/terms defines the words that its claims use.
part runner/launching, runner/signals, runner/terms, runner/tuning

import io
import sockets
import tasks
import unix
import ./jobs { Job, Jobs, Outcome, Recipe }
import ./journal { Journal }
import ./meter { Ending, Meter }
import ./pool { Pool, Workers }
import ./queue { Item }
import ./report { log }
import ./sampling { PacedSampler }
import ./states { State }
import ./stop { Stop }
import ./tuner { Policy, Tuner }

pub data Tuning { policy: Policy, start: Workers, window_length: Duration }

// `resume_at` is the line of the first item that wasn't launched.
pub data Summary {
  succeeded: Int = 0,
  failed: Int = 0,
  resume_at: Int? = none,
  signal: unix.SignalKind? = none,
  has_journal_failed: Bool = false,
}

// A job is logged as slow once it has run for this many times --window.
const slow_job_windows = 10

type Runner {
  items: [Item],
  window_length: Duration,
  pool: Pool,
  jobs: Jobs,
  journal: Journal?,
  tuner: Tuner,
  phase_began: MonotonicTime,
  meter: Meter,
  sampler: PacedSampler = PacedSampler(),
  // Its `resume_at` and `signal` are only filled in at the end.
  summary: Summary = Summary {},
  // Whether a start has been refused since a job last ended.
  is_refused: Bool = false,
  // Whether a refusal has been logged since the last measurement.
  has_logged_refusal: Bool = false,
  // Whether it has stopped launching, and only waits for the jobs that are running.
  is_draining: Bool = false,
  stop: Stop = Stop(),
}
  claim @pool.running <= @pool.capacity == @tuner.policy.max
  claim @pool.total == @items.size
  // A refused item only waits while there's a job to wait for.
  claim if @is_refused { @pool.running > 0 }

// The caller only lends the journal, since it reads the states afterward and keeps the lock until
// rush exits. A record can't edit what it borrows, so Runner takes it and gives it back at the end.
pub fn run(items: [Item], recipe: Recipe, tuning: Tuning, edit journal: Journal?) -> Summary {
  claim (journal is none) == (old journal is none)

  // The whole run launches each item in its turn, and says where it left off.
  claim before Jobs.launch(_, item, _) { items.get(launches()) == item }
  claim result.resume_at == items.get(launches())?.line

  // Only a signal, a job that can't start or a journal that can't be written leaves any out, and
  // only a second signal ends any.
  claim result.resume_at is none or has_cause_to_drain()
  claim before Jobs.abort(_) { Runner.interrupt.calls.size >= 2 }
  claim result.signal is not some(:usr1 | :usr2)

  // Each launch is recorded first, and none follows a write that failed.
  claim before Jobs.launch(_, item, _) { old journal is none or is_recorded(item) }
  claim before Jobs.launch(_, _, _) { not has_write_failed() }

  // It only stops, or changes the cap, for a signal that it has received.
  claim before Runner.interrupt(_, signal, _) { was_just_received(signal) }
  claim before Runner.handle_signal(_, signal, _) { was_just_received(signal) }

  // Only `refill` launches, and only a launch, a refusal and a job's end change the journal.
  claim never uses Jobs.launch except [Runner.launch_next]
  claim never uses Runner.launch_next except [Runner.refill]
  claim never uses Runner.note_refusal except [Runner.launch_next]
  claim never uses Runner.record except [Runner.launch_next, Runner.finish]
  claim never uses Runner.finish except [Runner.finish_ended]

  // Only `tune`, `note_refusal` and `handle_signal` decide anything.
  claim never uses Tuner.observe except [Runner.tune]
  claim never uses Tuner.abandon_if_failing except [Runner.tune]
  claim never uses Tuner.abandon_if_held_up except [Runner.tune]
  claim never uses Tuner.abandon_if_larger except [Runner.note_refusal]
  claim never uses Tuner.halve except [Runner.handle_signal]
  claim never uses Tuner.lift_cap except [Runner.handle_signal]

  var runner = Runner {
    pool: Pool(tuning.policy.max, items.size),
    items,
    window_length: tuning.window_length,
    jobs: Jobs(recipe, tuning.window_length * slow_job_windows),
    journal: journal.take(),
    tuner: Tuner(tuning.policy, tuning.start),
    phase_began: Clock.monotonic(),
    meter: Meter(tuning.start, 0, tuning.window_length),
  }

  // This queue is never read or released. Without it, one of these that came after the last job
  // would end rush, at any time up to its exit.
  _ = Signals.open_queue([:usr1, :usr2]) else panic("they can be caught, and this is main's task")

  sockets.receive_signals([:int, :term, :hup, :usr1, :usr2], signals => {
    // A signal that's sent in answer to this line has to reach the queue that's read.
    log(report.plan(runner.tuner))
    runner.work(signals)
    if runner.stop.must_abort() { runner.abort() }
  })

  journal = runner.journal.take()
  resume_at = runner.items.get(runner.pool.launched)?.line
  Summary { ..runner.summary, resume_at, signal: runner.stop.signal() }
}

// Launches the items and waits for every job, unless the user insists on stopping.
fn Runner.work(edit self, signals: sockets.SignalQueue) {
  claim @stop.must_abort() or (@pool.running == 0 and not @is_launching())
  claim @pool.running == old @pool.running + launches() - Runner.finish.calls.size
  claim Jobs.abort never called
  claim @follows_from(old self)

  // One reading of the clock ends a job and starts the next, so that launching counts as work.
  var now = Clock.monotonic()
  while not @stop.must_abort() {
    invariant @follows_from(old self)

    @refill(signals, now)
    if @pool.running == 0 {
      // Signals may have come during a refused start, and there's no wait left to read them.
      @handle_unread(signals)
      return
    }

    @end_gap_if_due(signals, Clock.monotonic())
    @sampler.sample_if_due(@jobs, @meter.midpoint())
    received = @wait(signals)
    now = Clock.monotonic()
    @finish_ended(now)
    @note_slow_jobs(now)
    if received is some(signal) { @handle_signal(signal, now) }
    if @has_more_to_launch() { @tune(now) }
  }
}

// Waits until a job has ended or become slow, a sample is due, the gap after a signal to stop has
// ended or there's a signal, which it returns. If slow jobs have stalled a trial, it returns at
// once without waiting, so that `tune` can abandon that.
fn Runner.wait(edit self, signals: sockets.SignalQueue) -> unix.SignalKind? {
  proved require @is_filled()

  // No item is left waiting for a smaller trial's slow jobs.
  claim before Jobs.wait(_) {
    old (not @is_launching() or @tuner.size() >= @tuner.kept or @tuner.size() > @jobs.slow_count())
  }

  // `tune` has checked this already, but more jobs may have become slow during the refill.
  if @has_more_to_launch() and @tuner.is_stalled_by(@jobs.slow_count()) { return none }

  next_sample = @sampler.next_due(@meter.midpoint())
  until = min(next_sample, min(@jobs.next_slow_time(), @stop.gap_due()))
  pause = max(until - Clock.monotonic(), 0s)
  (_, received) = tasks.race(() => @jobs.wait(), () => signals.next(wait: pause))
  received
}

fn Runner.has_more_to_launch(self) -> Bool { @pool.has_waiting() and not @is_draining }

fn Runner.abort(edit self) {
  for item in @jobs.running_items() {
    @summary.failed += 1
    log("failed: the job for {item.name} was aborted")
  }

  @jobs.abort()
}
