// Passes the measurements and the slow jobs to the tuner, and acts on what it decides.
part of runner

fn Runner.note_slow_jobs(edit self, now: MonotonicTime) {
  for (job, pid) in @jobs.newly_slow(now) {
    log("slow: the job for {job.item.name} (pid {pid}) is still running")
    @stop_waiting_for(job, now)
  }
}

fn Runner.stop_waiting_for(edit self, job: Job, now: MonotonicTime) {
  // This job may open the window, and the waits have to be from the same time as the throughput.
  if @meter.is_settling() { @sampler.reset() }
  @meter.release(job.item.line, now)
}

fn Runner.tune(edit self, now: MonotonicTime) {
  // A pool that's running down says nothing about its size.
  proved require @pool.launched < @pool.total and not @is_draining

  // Each phase is timed from its own start, and has a new meter that knows of the running jobs.
  claim before Tuner.abandon_if_held_up(_, elapsed, _) { elapsed == now - old @phase_began }
  claim if Tuner.observe called
      or Tuner.abandon_if_failing returned some(_)
      or Tuner.abandon_if_held_up returned some(_) {
    @has_new_phase(old @meter, now)
  } else {
    @phase_began == old @phase_began and @meter == old @meter
  }

  // A trial is always checked for failures, with all of its jobs, and before it can be measured.
  claim Tuner.abandon_if_failing(_, old @meter.ended) called
  claim before Tuner.observe(_, _, _) { Tuner.abandon_if_failing returned none }

  // No smaller trial begins or goes on if slow jobs alone would fill it.
  claim @tuner.size() >= @tuner.kept or @tuner.size() > @jobs.slow_count()
  claim before Tuner.observe(_, _, slow) { slow == (old @jobs).slow_count() }
  claim before Tuner.abandon_if_held_up(_, _, slow) { slow == (old @jobs).slow_count() }

  // The tuner is given what the meter read, and its verdict and its next step go to the log.
  claim before Tuner.observe(_, measured, _) { last Meter.read returned some(measured) }
  claim after Tuner.observe(_, _, _) returned some(verdict) {
    any report.verdict(worded) returned line { worded == verdict and log(line) called }
  }

  claim @tuner == old @tuner
    or any report.plan(worded) returned line { worded == @tuner and log(line) called }

  if @tuner.abandon_if_failing(@meter.ended) is some(size) {
    log("abandon: the trial of {size} had too many jobs fail")
  } else if @meter.read(now, @jobs.unfinished(), @sampler.waits()) is some(measured) {
    log(report.measurement(@tuner.size(), measured))
    @has_logged_refusal = false
    if @tuner.observe(measured, @jobs.slow_count()) is some(verdict) {
      log(report.verdict(verdict))
    }
  } else if @tuner.abandon_if_held_up(now - @phase_began, @jobs.slow_count()) is some(size) {
    log("abandon: the trial of {size} is taking too long to finish its jobs")
  } else {
    return
  }

  @begin_phase(now)
}

fn Runner.begin_phase(edit self, now: MonotonicTime) {
  log(report.plan(@tuner))

  // If the size is the same, there are only holdovers if a cap has cut short the wait for them.
  holdovers = if @tuner.size() != @meter.size { @jobs.lines_on_time() } else { @meter.holdovers() }
  @meter = Meter(@tuner.size(), @pool.running, @window_length, holdovers)
  @phase_began = now
}
