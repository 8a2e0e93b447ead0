// The event loop. It keeps the pool at the size that the tuner asks for, and measures it.
import io
import sockets
import tasks
import unix
import ./jobs { Job, Jobs, Outcome, Recipe }
import ./journal { Journal }
import ./meter { Meter }
import ./pool { Pool, Workers }
import ./queue { Item }
import ./report { log }
import ./sampling { PacedSampler }
import ./states { State }
import ./stop { Stop }
import ./tuner { Policy, Tuner }

pub data Tuning { policy: Policy, start: Workers, window: Duration }

// `resume_at` is the line of the first item that wasn't launched.
pub data Summary {
  succeeded: Int = 0,
  failed: Int = 0,
  resume_at: Int? = none,
  signal: unix.SignalKind? = none,
  has_journal_failed: Bool = false,
}

// A job is logged as slow once it has run for this many times --window.
const slow_job_windows = 10

type Runner {
  items: List<Item>,
  window: Duration,
  pool: Pool,
  jobs: Jobs,
  journal: Journal?,
  tuner: Tuner,
  phase_began: MonotonicTime,
  meter: Meter,
  sampler: PacedSampler = PacedSampler(),
  summary: Summary = Summary {},
  // Whether a start has been refused since a job last ended.
  is_refused: Bool = false,
  // Whether a refusal has been logged since the last measurement.
  has_logged_refusal: Bool = false,
  // Whether it has stopped launching, and only waits for the jobs that are running.
  is_draining: Bool = false,
  stop: Stop = Stop(),
}
  claim @pool.running <= @pool.capacity == @tuner.policy.max
  claim @pool.total == @items.size
  // A refused item only waits while there's a job to wait for.
  claim if @is_refused { @pool.running > 0 }

// A refused start isn't a launch.
spec fn launches() -> Int {
  Jobs.launch.calls.count(call => call.result is not some(:refused(_)))
}

spec fn has_write_failed() -> Bool { Journal.record failed or Journal.take_back failed }

spec fn is_recorded(item: Item) -> Bool {
  last Journal.record(_, name, state) returned _ and name == item.name and state is :unfinished
}

spec fn was_just_received(signal: unix.SignalKind) -> Bool {
  last sockets.SignalQueue.next returned some(signal)
}

// The only reasons to leave any item out.
spec fn has_cause_to_drain() -> Bool {
  Runner.interrupt called or Jobs.launch returned :refused(_) | :uncertain or has_write_failed()
}

spec fn Runner.keeps_journal(self, earlier: Runner) -> Bool {
  (@journal is none) == (earlier.journal is none)
}

// Each step toward an abort takes a signal of its own.
spec fn Runner.stops_only_as_asked(self, earlier: Runner) -> Bool {
  @stop.signals_needed() <= earlier.stop.signals_needed() + Runner.interrupt.calls.size
}

// What holds across any stretch of the event loop.
spec fn Runner.follows_from(self, earlier: Runner) -> Bool {
  @items == earlier.items
    and @pool.launched == earlier.pool.launched + launches()
    and @pool.launched >= earlier.pool.launched
    and (not @is_draining or earlier.is_draining or has_cause_to_drain())
    and (@is_draining or not has_write_failed())
    and @keeps_journal(earlier)
    and @stops_only_as_asked(earlier)
}

pub fn run(
  take items: List<Item>,
  recipe: Recipe,
  tuning: Tuning,
  edit journal: Journal?,
) -> Summary {
  // The whole run launches each item in its turn, and says where it left off.
  claim before Jobs.launch(_, item, _) { items.get(launches()) == item }
  claim result.resume_at == items.get(launches())?.line

  // Only a signal, a job that can't start or a journal that can't be written leaves any out, and
  // only a second signal ends any.
  claim result.resume_at is none or has_cause_to_drain()
  claim before Jobs.abort(_) { Runner.interrupt.calls.size >= 2 }
  claim result.signal is not some(:usr1 | :usr2)

  // Each launch is recorded first, and none follows a write that failed.
  claim before Jobs.launch(_, item, _) { old journal is none or is_recorded(item) }
  claim before Jobs.launch(_, _, _) { not has_write_failed() }

  // It only stops, or changes the cap, for a signal that it has received.
  claim before Runner.interrupt(_, signal, _) { was_just_received(signal) }
  claim before Runner.handle_signal(_, signal, _) { was_just_received(signal) }

  // Only `refill` launches, and only a launch, a refusal and a job's end change the journal.
  claim never uses Jobs.launch except [Runner.launch_next]
  claim never uses Runner.launch_next except [Runner.refill]
  claim never uses Runner.note_refusal except [Runner.launch_next]
  claim never uses Runner.record except [Runner.launch_next, Runner.finish]
  claim never uses Runner.finish except [Runner.finish_ended]

  // Only `tune`, `note_refusal` and `handle_signal` decide anything.
  claim never uses Tuner.observe except [Runner.tune]
  claim never uses Tuner.abandon_if_failing except [Runner.tune]
  claim never uses Tuner.abandon_if_overdue except [Runner.tune]
  claim never uses Tuner.abandon_if_larger except [Runner.note_refusal]
  claim never uses Tuner.halve except [Runner.handle_signal]
  claim never uses Tuner.lift_cap except [Runner.handle_signal]

  var runner = Runner {
    pool: Pool(tuning.policy.max, items.size),
    items,
    window: tuning.window,
    jobs: Jobs(recipe, tuning.window * slow_job_windows),
    journal: journal.take(),
    tuner: Tuner(tuning.policy, tuning.start),
    phase_began: Clock.monotonic(),
    meter: Meter(tuning.start, 0, tuning.window),
  }

  // This queue is never read or released. Without it, one of these that came after the last job
  // would end rush, at any time up to its exit.
  _ = Signals.open_queue([:usr1, :usr2]) else panic("they can be caught, and this is main's task")

  sockets.receive_signals([:int, :term, :hup, :usr1, :usr2], signals => {
    // A signal that's sent in answer to this line has to reach the queue that's read.
    log(report.plan(runner.tuner))
    runner.work(signals)
    if runner.stop.must_abort() { runner.abort() }
  })

  journal = runner.journal.take()
  resume_at = runner.items.get(runner.pool.launched)?.line
  Summary { ..runner.summary, resume_at, signal: runner.stop.signal() }
}

// Launches the items and waits for every job, unless the user insists on stopping.
fn Runner.work(edit self, signals: sockets.SignalQueue) {
  claim @stop.must_abort() or (@pool.running == 0 and not @is_launching())
  claim @pool.running == old @pool.running + launches() - Runner.finish.calls.size
  claim Jobs.abort never called
  claim @follows_from(old self)

  // One reading of the clock ends a job and starts the next, so that launching counts as work.
  var now = Clock.monotonic()
  while not @stop.must_abort() {
    invariant @follows_from(old self)

    @refill(signals, now)
    if @pool.running == 0 {
      // Signals may have come during a refused start, and there's no wait left to read them.
      @handle_unread(signals)
      return
    }

    @end_gap_if_due(signals, Clock.monotonic())
    @sampler.sample_if_due(@jobs, @meter.midpoint())
    received = @wait(signals)
    now = Clock.monotonic()
    @finish_ended(now)
    @note_slow_jobs(now)
    if received is some(signal) { @handle_signal(signal, now) }
    if @has_more_to_launch() { @tune(now) }
  }
}

// Waits until a job has ended or become slow, a sample is due, the gap after a signal to stop has
// ended or there's a signal, which it returns.
fn Runner.wait(edit self, signals: sockets.SignalQueue) -> unix.SignalKind? {
  proved require @is_filled()

  // No item is left waiting for a smaller trial's slow jobs.
  claim before Jobs.wait(_) {
    old (not @is_launching() or @tuner.size() >= @tuner.kept or @tuner.size() > @jobs.slow_count())
  }

  // Jobs can also become slow during a refill, and then it's time to abandon the trial.
  if @has_more_to_launch() and @tuner.is_stalled_by(@jobs.slow_count()) { return none }

  next_sample = @sampler.next_due(@meter.midpoint())
  until = min(next_sample, min(@jobs.next_slow_time(), @stop.gap_due()))
  pause = max(until - Clock.monotonic(), 0s)
  (_, received) = tasks.race(() => @jobs.wait(), () => signals.next(wait: pause))
  received
}

// Launches items until the pool is full, or something stops that.
fn Runner.refill(edit self, signals: sockets.SignalQueue, now: MonotonicTime) {
  claim @is_filled()
  claim @pool.running == old @pool.running + launches()
  claim @follows_from(old self)

  // A pool that's too large isn't added to, and nor is one that's stopping.
  claim @pool.running <= max(old @pool.running, (old @tuner).size())
  claim if old @is_draining { @is_draining and Jobs.launch never called }

  // A refused start isn't tried again until a job has ended, and only stops the run if none can.
  claim before Jobs.launch(_, _, _) { not old @is_refused and not was_refused() }
  claim if was_refused() { @drains_only_if_stuck() } else { @is_refused == old @is_refused }

  claim before Jobs.launch(_, item, _) {
    (old self).may_launch(item) and has_just_found_no_signal()
  }

  while not @is_draining and not @is_refused {
    // The bound is the size on entry, since a cap may lower it.
    invariant @pool.running <= max(old @pool.running, (old @tuner).size())
    invariant @tuner.size() <= (old @tuner).size()
    invariant not was_refused() and not has_write_failed() and @is_refused == old @is_refused

    // Filling a wide pool can take seconds.
    if signals.next(wait: 0s) is some(signal) {
      @handle_signal(signal, Clock.monotonic())
    } else if not @launch_next(now) {
      return
    }
  }
}

// No item is left waiting while there's room for it, unless its start was refused.
spec fn Runner.is_filled(self) -> Bool {
  not @is_launching() or @is_refused or @pool.running >= @tuner.size() >= @tuner.policy.min
}

spec fn was_refused() -> Bool { Jobs.launch returned :refused(_) }

// After a refusal, the run stops exactly if no job is left to end or the journal can't be written.
spec fn Runner.drains_only_if_stuck(self) -> Bool {
  @is_draining == (@pool.running == 0 or has_write_failed())
}

// It's this item's turn, it has been recorded if there's a journal, and no write has failed.
spec fn Runner.may_launch(self, item: Item) -> Bool {
  @items.get(@pool.launched + launches()) == item
    and (@journal is none or is_recorded(item))
    and not has_write_failed()
}

// Each launch has its own check for a signal, which found none.
spec fn has_just_found_no_signal() -> Bool {
  sockets.SignalQueue.next.calls.size > Jobs.launch.calls.size
    and last sockets.SignalQueue.next returned none
}

// Launches the first item that's waiting, if there's room. Returns whether to go on to another.
fn Runner.launch_next(edit self, now: MonotonicTime) -> Bool {
  proved require not @is_draining and not @is_refused

  claim before Jobs.launch(_, item, _) { (old self).may_launch(item) }

  // No launch takes the count above the size or the cap of that moment.
  claim before Jobs.launch(_, _, _) {
    last Runner.record(runner, _, _) returned true and runner.is_within_size_and_cap()
  }

  // An item is recorded as unfinished, and as nothing else. That's only taken back for a refusal.
  claim before Runner.record(_, _, state) { state is :unfinished }
  claim before Runner.note_refusal(_, _, _, _) { last Jobs.launch returned :refused(_) }

  position = @pool.admit(@tuner.size()) else return false

  // The record comes first, or a kill could leave an item that had run as waiting.
  if not @record(@items[position], :unfinished) {
    @pool.put_back()
    return false
  }

  launch = @jobs.launch(@items[position], now)
  match launch {
    :launched => @note_slow_jobs(Clock.monotonic())
    // Trying again might run it twice, and carrying on might use up the queue with nothing done.
    :uncertain => @is_draining = true
    :refused(reason) => {
      @pool.put_back()
      @note_refusal(@items[position], reason, now)
    }
  }

  launch is :launched
}

spec fn Runner.is_within_size_and_cap(self) -> Bool {
  @pool.running <= @tuner.size()
    and if @tuner.cap is some(cap) { @pool.running <= cap } else { true }
}

fn Runner.note_refusal(edit self, item: Item, reason: LogLine, now: MonotonicTime) {
  proved require @pool.launched < @pool.total and not @is_draining

  claim @drains_only_if_stuck()
  claim @is_refused == (old @is_refused or @pool.running > 0)

  // The record of the launch is taken back.
  claim Journal.take_back.calls.size == if old @journal is none { 0 } else { 1 }
  claim @keeps_journal(old self)

  // No trial of a larger pool goes on, and a change of plan is logged and measured afresh.
  claim @tuner.size() <= @tuner.kept == old @tuner.kept and @tuner.cap == old @tuner.cap
  claim @tuner == old @tuner
    or any report.plan(worded) returned line { worded == @tuner and log(line) called }
  claim if @tuner != old @tuner {
    @has_new_phase(old @meter, now)
  } else {
    @phase_began == old @phase_began and @meter == old @meter
  }

  if edit @journal is some(journal) {
    journal.take_back() catch e { @note_journal_failure(e) }
  }

  if @pool.running == 0 { @is_draining = true } else { @is_refused = true }
  if @pool.running == 0 or not @has_logged_refusal {
    log("warning: the job for {item.name} couldn't start: {reason}")
    @has_logged_refusal = true
  }

  if @tuner.abandon_if_larger() is some(size) {
    log("abandon: the trial of {size} had a start refused")
    @begin_phase(now)
  }
}

fn Runner.finish_ended(edit self, now: MonotonicTime) {
  claim @pool.running == old @pool.running - Runner.finish.calls.size
  claim @is_draining == (old @is_draining or has_write_failed())
  claim @keeps_journal(old self)
  claim before Runner.finish(_, job, outcome, _) {
    last Jobs.next_ended returned some((ended, how)) and ended == job and how == outcome
  }

  while @jobs.next_ended() is some((job, outcome)) {
    invariant @is_draining == (old @is_draining or has_write_failed())

    @finish(job, outcome, now)
  }
}

fn Runner.finish(edit self, job: Job, outcome: Outcome, now: MonotonicTime) {
  // The meter hears of each job once, with its whole time, and its bytes only if it succeeded.
  claim Meter.record.calls.size == 1
  claim before Meter.record(_, started, ended, bytes) {
    started == job.started
      and ended == now
      and if outcome is :succeeded { bytes == job.bytes } else { bytes is none }
  }

  // The journal hears of it too, and is told that it succeeded or failed only if it did.
  claim Runner.record.calls.size == 1
  claim before Runner.record(_, item, state) {
    item == job.item
      and (state is :succeeded) == (outcome is :succeeded)
      and (state is :failed) == (outcome is :failed(_))
      and state is not :waiting
  }

  claim @keeps_journal(old self)
  claim @is_draining == (old @is_draining or has_write_failed())

  // A refused start gets another try.
  claim not @is_refused

  _ = @record(job.item, state_after(outcome))
  @pool.finish()
  @is_refused = false
  @stop_waiting_for(job, now)
  @meter.record(job.started, now, if outcome is :succeeded { job.bytes } else { none })
  match outcome {
    :succeeded => @summary.succeeded += 1
    :failed(how) | :unknown(how) => {
      @summary.failed += 1
      log("failed: the job for {job.item.name} {how}")
    }
  }
}

table state_after(outcome: Outcome) -> State {
  :succeeded  => :succeeded
  :failed(_)  => :failed
  :unknown(_) => :unfinished
}

// Returns false, and stops the launches, if there's a journal and it can't be written.
fn Runner.record(edit self, item: Item, state: State) -> Bool {
  claim before Journal.record(_, name, written) { name == item.name and written == state }
  claim if result and old @journal is not none {
    last Journal.record(_, name, written) returned _ and name == item.name and written == state
  }

  claim @keeps_journal(old self)
  claim result == not has_write_failed()
  claim @is_draining == (old @is_draining or not result)

  edit journal = @journal else return true
  journal.record(item.name, state) catch e {
    @note_journal_failure(e)
    return false
  }

  true
}

fn Runner.note_journal_failure(edit self, cause: io.Error) {
  if not @summary.has_journal_failed {
    log("warning: the journal can't be written: {cause.reason}")
  }

  @summary.has_journal_failed = true
  @is_draining = true
}

fn Runner.note_slow_jobs(edit self, now: MonotonicTime) {
  for (job, pid) in @jobs.newly_slow(now) {
    log("slow: the job for {job.item.name} (pid {pid}) is still running")
    @stop_waiting_for(job, now)
  }
}

fn Runner.stop_waiting_for(edit self, job: Job, now: MonotonicTime) {
  // This job may open the window, and the waits have to be from the same time as the throughput.
  if @meter.is_settling() { @sampler.reset() }
  @meter.release(job.item.line, now)
}

fn Runner.tune(edit self, now: MonotonicTime) {
  // A pool that's running down says nothing about its size.
  proved require @pool.launched < @pool.total and not @is_draining

  // Each phase is timed from its own start, and has a new meter that knows of the running jobs.
  claim before Tuner.abandon_if_overdue(_, elapsed, _) { elapsed == now - old @phase_began }
  claim if Tuner.observe called
      or Tuner.abandon_if_failing returned some(_)
      or Tuner.abandon_if_overdue returned some(_) {
    @has_new_phase(old @meter, now)
  } else {
    @phase_began == old @phase_began and @meter == old @meter
  }

  // A trial is always checked for failures, with all of its jobs, and before it can be measured.
  claim Tuner.abandon_if_failing(_, old @meter.ended) called
  claim before Tuner.observe(_, _, _) { Tuner.abandon_if_failing returned none }

  // No smaller trial begins or goes on if slow jobs alone would fill it.
  claim @tuner.size() >= @tuner.kept or @tuner.size() > @jobs.slow_count()
  claim before Tuner.observe(_, _, slow) { slow == (old @jobs).slow_count() }
  claim before Tuner.abandon_if_overdue(_, _, slow) { slow == (old @jobs).slow_count() }

  // The tuner is given what the meter read, and its verdict and its next step go to the log.
  claim before Tuner.observe(_, measured, _) { last Meter.read returned some(measured) }
  claim after Tuner.observe(_, _, _) returned some(verdict) {
    any report.verdict(worded) returned line { worded == verdict and log(line) called }
  }

  claim @tuner == old @tuner
    or any report.plan(worded) returned line { worded == @tuner and log(line) called }

  if @tuner.abandon_if_failing(@meter.ended) is some(size) {
    log("abandon: the trial of {size} had too many jobs fail")
  } else if @meter.read(now, @jobs.unfinished(), @sampler.waits()) is some(measured) {
    log(report.measurement(@tuner.size(), measured))
    @has_logged_refusal = false
    if @tuner.observe(measured, @jobs.slow_count()) is some(verdict) {
      log(report.verdict(verdict))
    }
  } else if @tuner.abandon_if_overdue(now - @phase_began, @jobs.slow_count()) is some(size) {
    log("abandon: the trial of {size} is taking too long to finish its jobs")
  } else {
    return
  }

  @begin_phase(now)
}

fn Runner.begin_phase(edit self, now: MonotonicTime) {
  log(report.plan(@tuner))

  // If the size is the same, there are only holdovers if a cap has cut short the wait for them.
  holdovers = if @tuner.size() != @meter.size { @jobs.lines_not_slow() } else { @meter.holdovers() }
  @meter = Meter(@tuner.size(), @pool.running, @window, holdovers)
  @phase_began = now
}

spec fn Runner.has_new_phase(self, earlier: Meter, now: MonotonicTime) -> Bool {
  @phase_began == now
    and if @tuner.size() == earlier.size {
      @meter == Meter(@tuner.size(), @pool.running, @window, earlier.holdovers())
    } else {
      @meter == Meter(@tuner.size(), @pool.running, @window, @jobs.lines_not_slow())
    }
}

fn Runner.handle_unread(edit self, signals: sockets.SignalQueue) {
  // No request to stop is left unread behind another signal.
  claim last sockets.SignalQueue.next returned none
  claim @is_draining == old @is_draining or (@is_draining and Runner.interrupt called)
  claim @stops_only_as_asked(old self)

  while signals.next(wait: 0s) is some(signal) { @handle_signal(signal, Clock.monotonic()) }
}

fn Runner.handle_signal(edit self, signal: unix.SignalKind, now: MonotonicTime) {
  // Every signal but these two is a request to stop.
  claim Runner.interrupt.calls.size == if signal is :usr1 | :usr2 { 0 } else { 1 }
  claim before Runner.interrupt(_, passed, _) { passed == signal }
  claim @stops_only_as_asked(old self)
  claim if signal is :usr1 | :usr2 {
    @is_draining == old @is_draining and @summary == old @summary and @stop == old @stop
  } else {
    @is_draining or not old @is_draining
  }

  // No signal makes the pool larger.
  claim @tuner.size() <= (old @tuner).size()

  // The cap is set or lifted exactly when the user asks while there are photos to launch.
  claim if (old self).is_launching() and signal is :usr1 {
    @tuner.size() == max(old @tuner.kept / 2, @tuner.policy.min)
      and @tuner.cap == @tuner.size()
      and @has_new_phase(old @meter, now)
  } else {
    @meter == old @meter
      and @phase_began == old @phase_began
      and if (old self).is_launching() and signal is :usr2 {
        @tuner.cap is none and @tuner.phase == old @tuner.phase and @tuner.kept == old @tuner.kept
      } else {
        @tuner == old @tuner
      }
  }

  match signal {
    :usr1 => if @has_more_to_launch() { @cap_pool(now) }
    :usr2 => if @has_more_to_launch() and @tuner.lift_cap() { log("cap: lifted") }
    else => @interrupt(signal, now)
  }
}

fn Runner.has_more_to_launch(self) -> Bool { @pool.has_waiting() and not @is_draining }

spec fn Runner.is_launching(self) -> Bool { @pool.launched < @pool.total and not @is_draining }

fn Runner.cap_pool(edit self, now: MonotonicTime) {
  claim any report.cap(size) returned line { @tuner.cap == size and log(line) called }
  claim any report.plan(worded) returned line { worded == @tuner and log(line) called }

  @tuner.halve()
  log(report.cap(@tuner.kept))
  @begin_phase(now)
}

fn Runner.interrupt(edit self, signal: unix.SignalKind, now: MonotonicTime) {
  proved require signal is not :usr1 and signal is not :usr2
  claim @stop.has_heard(old @stop, signal, now)

  if not @stop.request(signal, now) { return }
  @is_draining = true
  log("stopping: waiting for {@pool.running} running jobs. Signal again to end them")
}

// A signal doesn't say when it was sent, and rush may have been held up since, as by a full log. So
// one is only known to be later than the gap if the queue has been emptied after that.
fn Runner.end_gap_if_due(edit self, signals: sockets.SignalQueue, now: MonotonicTime) {
  claim if old @stop.stage is :in_gap(first) and now - first.at >= 500ms {
    @stop.stage == :past_gap(first, now) and last sockets.SignalQueue.next returned none
  } else {
    @stop == old @stop and sockets.SignalQueue.next never called
  }

  if not @stop.end_gap_if_due(now) { return }
  while signals.next(wait: 0s) is not none {}
}

fn Runner.abort(edit self) {
  for item in @jobs.running_items() {
    @summary.failed += 1
    log("failed: the job for {item.name} was aborted")
  }

  @jobs.abort()
}
