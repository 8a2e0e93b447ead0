// The event loop, which keeps the pool full until the queue is empty.
import ./jobs { Job, Jobs, Outcome, Recipe }
import ./pool { Pool, Workers }
import ./queue { Item }

// `resume_at` is the line of the first item that wasn't launched.
pub data Summary { succeeded: Int = 0, failed: Int = 0, resume_at: Int? = none }

type Runner {
  items: List<Item>,
  pool: Pool,
  jobs: Jobs,
  summary: Summary = Summary {},
  // Whether it has stopped launching, and only waits for the jobs that are running.
  is_draining: Bool = false,
}

pub fn run(take items: List<Item>, recipe: Recipe, size: Workers) -> Summary {
  var runner = Runner { pool: Pool(size, items.size), items, jobs: Jobs(recipe) }
  loop {
    runner.refill(size)
    if runner.pool.running == 0 { break }
    runner.jobs.wait()
    while runner.jobs.next_ended() is some((job, outcome)) { runner.finish(job, outcome) }
  }

  Summary { ..runner.summary, resume_at: runner.items.get(runner.pool.launched)?.line }
}

fn Runner.refill(edit self, size: Workers) {
  if @is_draining { return }
  while @pool.admit(size) is some(position) { @jobs.launch(@items[position]) }
}

fn Runner.finish(edit self, job: Job, outcome: Outcome) {
  @pool.finish()
  match outcome {
    :succeeded => @summary.succeeded += 1
    :failed(how) => {
      @summary.failed += 1
      Log.line("failed: the job for {job.item.name} {how}")
    }
    :unstarted(why) => {
      // Carrying on would use up the whole queue in seconds, with nothing done.
      @is_draining = true
      @summary.failed += 1
      Log.line("failed: the job for {job.item.name} couldn't start: {why}")
    }
  }
}
