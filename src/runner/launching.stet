// Starts the jobs and collects those that have ended, with the journal kept in step.
part of runner

// Launches items until the pool is full, or something stops that.
fn Runner.refill(edit self, signals: sockets.SignalQueue, now: MonotonicTime) {
  claim @is_filled()
  claim @pool.running == old @pool.running + launches()
  claim @follows_from(old self)

  // A pool that's too large isn't added to, and nor is one that's stopping.
  claim @pool.running <= max(old @pool.running, (old @tuner).size())
  claim if old @is_draining { @is_draining and Jobs.launch never called }

  // A refused start isn't tried again until a job has ended, and only stops the run if none can.
  claim before Jobs.launch(_, _, _) { not old @is_refused and not was_refused() }
  claim if was_refused() { @drains_only_if_stuck() } else { @is_refused == old @is_refused }

  claim before Jobs.launch(_, item, _) {
    (old self).may_launch(item) and has_just_found_no_signal()
  }

  while not @is_draining and not @is_refused {
    // The bound is the size on entry, since a cap may lower it.
    invariant @pool.running <= max(old @pool.running, (old @tuner).size())
    invariant @tuner.size() <= (old @tuner).size()
    invariant not was_refused() and not has_write_failed() and @is_refused == old @is_refused

    // Filling a wide pool can take seconds.
    if signals.next(wait: 0s) is some(signal) {
      @handle_signal(signal, Clock.monotonic())
    } else if not @launch_next(now) {
      return
    }
  }
}

// Launches the first item that's waiting, if there's room. Returns whether to go on to another.
fn Runner.launch_next(edit self, now: MonotonicTime) -> Bool {
  proved require not @is_draining and not @is_refused

  claim before Jobs.launch(_, item, _) { (old self).may_launch(item) }

  // No launch takes the count above the size or the cap of that moment.
  claim before Jobs.launch(_, _, _) {
    last Runner.record(runner, _, _) returned true and runner.is_within_size_and_cap()
  }

  // An item is recorded as unfinished, and as nothing else. That's only taken back for a refusal.
  claim before Runner.record(_, _, state) { state is :unfinished }
  claim before Runner.note_refusal(_, _, _, _) { last Jobs.launch returned :refused(_) }

  position = @pool.admit(@tuner.size()) else return false

  // The record comes first, or a kill could leave an item that had run as waiting.
  if not @record(@items[position], :unfinished) {
    @pool.put_back()
    return false
  }

  launch = @jobs.launch(@items[position], now)
  match launch {
    :launched => @note_slow_jobs(Clock.monotonic())
    // Trying again might run it twice, and carrying on might use up the queue with nothing done.
    :uncertain => @is_draining = true
    :refused(reason) => {
      @pool.put_back()
      @note_refusal(@items[position], reason, now)
    }
  }

  launch is :launched
}

fn Runner.note_refusal(edit self, item: Item, reason: LogLine, now: MonotonicTime) {
  proved require @pool.launched < @pool.total and not @is_draining

  claim @drains_only_if_stuck()
  claim @is_refused == (old @is_refused or @pool.running > 0)

  // The record of the launch is taken back.
  claim Journal.take_back.calls.size == if old @journal is none { 0 } else { 1 }
  claim @keeps_journal(old self)

  // No trial of a larger pool goes on, and a change of plan is logged and measured afresh.
  claim @tuner.size() <= @tuner.kept == old @tuner.kept and @tuner.cap == old @tuner.cap
  claim @tuner == old @tuner
    or any report.plan(worded) returned line { worded == @tuner and log(line) called }
  claim if @tuner != old @tuner {
    @has_new_phase(old @meter, now)
  } else {
    @phase_began == old @phase_began and @meter == old @meter
  }

  if edit @journal is some(journal) {
    journal.take_back() catch e { @note_journal_failure(e) }
  }

  if @pool.running == 0 { @is_draining = true } else { @is_refused = true }
  if @pool.running == 0 or not @has_logged_refusal {
    log("warning: the job for {item.name} couldn't start: {reason}")
    @has_logged_refusal = true
  }

  if @tuner.abandon_if_larger() is some(size) {
    log("abandon: the trial of {size} had a start refused")
    @begin_phase(now)
  }
}

fn Runner.finish_ended(edit self, now: MonotonicTime) {
  claim @pool.running == old @pool.running - Runner.finish.calls.size
  claim @is_draining == (old @is_draining or has_write_failed())
  claim @keeps_journal(old self)
  claim before Runner.finish(_, job, outcome, _) {
    last Jobs.next_ended returned some((ended, how)) and ended == job and how == outcome
  }

  while @jobs.next_ended() is some((job, outcome)) {
    invariant @is_draining == (old @is_draining or has_write_failed())

    @finish(job, outcome, now)
  }
}

fn Runner.finish(edit self, job: Job, outcome: Outcome, now: MonotonicTime) {
  // The meter hears of each job once, with its whole time, and its bytes only if it succeeded.
  claim Meter.record.calls.size == 1
  claim before Meter.record(_, started, ended, told) {
    started == job.started
      and ended == now
      and if outcome is :succeeded { told == :succeeded(job.bytes) } else { told is :failed }
  }

  // The journal hears of it too, and is told that it succeeded or failed only if it did.
  claim Runner.record.calls.size == 1
  claim before Runner.record(_, item, state) {
    item == job.item
      and (state is :succeeded) == (outcome is :succeeded)
      and (state is :failed) == (outcome is :failed(_))
      and state is not :waiting
  }

  claim @keeps_journal(old self)
  claim @is_draining == (old @is_draining or has_write_failed())

  // A refused start gets another try.
  claim not @is_refused

  _ = @record(job.item, state_after(outcome))
  @pool.finish()
  @is_refused = false
  @stop_waiting_for(job, now)
  ending: Ending = if outcome is :succeeded { :succeeded(job.bytes) } else { :failed }
  @meter.record(job.started, now, ending)
  match outcome {
    :succeeded => @summary.succeeded += 1
    :failed(how) | :unknown(how) => {
      @summary.failed += 1
      log("failed: the job for {job.item.name} {how}")
    }
  }
}

table state_after(outcome: Outcome) -> State {
  :succeeded  => :succeeded
  :failed(_)  => :failed
  :unknown(_) => :unfinished
}

// Returns false, and stops the launches, if there's a journal and it can't be written.
fn Runner.record(edit self, item: Item, state: State) -> Bool {
  claim before Journal.record(_, name, written) { name == item.name and written == state }
  claim if result and old @journal is not none {
    last Journal.record(_, name, written) returned _ and name == item.name and written == state
  }

  claim @keeps_journal(old self)
  claim result == not has_write_failed()
  claim @is_draining == (old @is_draining or not result)

  edit journal = @journal else return true
  journal.record(item.name, state) catch e {
    @note_journal_failure(e)
    return false
  }

  true
}

fn Runner.note_journal_failure(edit self, cause: io.Error) {
  if not @summary.has_journal_failed {
    log("warning: the journal can't be written: {cause.reason}")
  }

  @summary.has_journal_failed = true
  @is_draining = true
}
