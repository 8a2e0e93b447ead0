// The event loop, which keeps the pool full until the queue is empty.
import sockets
import tasks
import unix
import ./jobs { Job, Jobs, Outcome, Recipe }
import ./pool { Pool, Workers }
import ./queue { Item }

// `resume_at` is the line of the first item that wasn't launched.
pub data Summary {
  succeeded: Int = 0,
  failed: Int = 0,
  resume_at: Int? = none,
  signal: unix.SignalKind? = none,
}

type Runner {
  items: List<Item>,
  pool: Pool,
  jobs: Jobs,
  summary: Summary = Summary {},
  // Whether it has stopped launching, and only waits for the jobs that are running.
  is_draining: Bool = false,
  must_abort: Bool = false,
}

pub fn run(take items: List<Item>, recipe: Recipe, size: Workers) -> Summary {
  var runner = Runner { pool: Pool(size, items.size), items, jobs: Jobs(recipe) }
  sockets.receive_signals([:int, :term, :hup], signals => {
    runner.work(size, signals)
    if runner.must_abort {
      Log.line("aborting: ending the {runner.pool.running} running jobs")
      runner.jobs.abort()
      runner.summary.failed += runner.pool.running
    }
  })

  Summary { ..runner.summary, resume_at: runner.items.get(runner.pool.launched)?.line }
}

fn Runner.work(edit self, size: Workers, signals: sockets.SignalQueue) {
  while not @must_abort {
    @refill(size)
    if @pool.running == 0 { return }
    (_, received) = tasks.race(() => @jobs.wait(), () => signals.next())
    while @jobs.next_ended() is some((job, outcome)) { @finish(job, outcome) }
    if received is some(signal) { @interrupt(signal) }
  }
}

fn Runner.interrupt(edit self, signal: unix.SignalKind) {
  if @summary.signal is none {
    @summary.signal = signal
    @is_draining = true
    Log.line("stopping: waiting for {@pool.running} running jobs. Signal again to end them")
  } else if signal is not :hup {
    // A terminal that closes may send SIGHUP twice, which isn't the user insisting.
    @must_abort = true
  }
}

fn Runner.refill(edit self, size: Workers) {
  if @is_draining { return }
  while @pool.admit(size) is some(position) { @jobs.launch(@items[position]) }
}

fn Runner.finish(edit self, job: Job, outcome: Outcome) {
  @pool.finish()
  match outcome {
    :succeeded => @summary.succeeded += 1
    :failed(how) => {
      @summary.failed += 1
      Log.line("failed: the job for {job.item.name} {how}")
    }
    :unstarted(why) => {
      // Carrying on would use up the whole queue in seconds, with nothing done.
      @is_draining = true
      @summary.failed += 1
      Log.line("failed: the job for {job.item.name} couldn't start: {why}")
    }
  }
}
