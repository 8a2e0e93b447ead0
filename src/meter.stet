// Measures the throughput of a full pool of one size.
//
// Dividing the finished bytes by the window's length would be off by up to a whole wave of jobs,
// which is more than a slightly larger pool gains. So a job that lies across either edge of the
// window counts for its part inside.
import ./pool { Workers }
import ./scheduler { Waits }

// In bytes an hour, so that slow jobs on small files don't round to nothing.
pub type Throughput = i128 where it >= 0

// How a job ended. Only one that succeeded has completed its file's bytes.
pub type Ending = succeeded(bytes: Int) | failed

// How many jobs have ended, and how many of those failed.
pub data Tally { jobs: Size = 0, failed: Size = 0 }

fn Tally.add(edit self, ending: Ending) {
  @jobs += 1
  if ending is :failed { @failed += 1 }
}

pub data Measurement { throughput: Throughput, waits: Waits?, ended: Tally, length: Duration }

// A job that's still running, and the size of its file.
pub data Unfinished { started: MonotonicTime, bytes: Int }

// A window stays open until this many jobs have ended in it, and two for each worker.
const min_jobs = 8

// A measurement that's under way. Its window is the stretch of time that it covers.
type OpenWindow {
  opened: MonotonicTime,
  ended: Tally = Tally {},
  scaled_bytes: i128 = 0,
  worker_time: Duration = 0s,
}

// Bytes times microseconds in an hour, so that a part of a small file isn't rounded away.
fn scaled(bytes: Int) -> i128 { i128(bytes) * 1h.micros() }

// Holdovers are the jobs that were running when the pool's size changed, by their lines in the
// list.
type Stage = settling(jobs_left: Size, holdovers: Set<Int>) | open(OpenWindow)

pub type Meter {
  pub readonly size: Workers,
  // Unlike a measurement's, this includes the jobs that ended before the window opened.
  pub readonly ended: Tally = Tally {},
  min_length: Duration,
  stage: Stage,
}

// The window opens once any surplus among the `running` jobs has ended, and then one more job for
// each worker, since those ran partly in the earlier pool. Quick new jobs can make up that count,
// so it also waits until each holdover has been released.
pub fn Meter.new(
  size: Workers,
  running: Size,
  min_length: Duration,
  take holdovers: Set<Int> = Set(),
) -> Meter {
  Meter { size, min_length, stage: :settling(max(running, size), holdovers) }
}

// Notes that a job has ended.
pub fn Meter.record(edit self, started: MonotonicTime, ended: MonotonicTime, ending: Ending) {
  claim @ended.jobs == old @ended.jobs + 1
  claim @ended.failed == old @ended.failed + if ending is :failed { 1 } else { 0 }

  @ended.add(ending)
  match edit @stage {
    :settling(jobs_left, _) => if jobs_left > 0 { jobs_left -= 1 }
    :open(window) => window.record(started, ended, ending)
  }

  @open_if_settled(ended)
}

// Stops waiting for the job on this line, which has ended or is slow.
pub fn Meter.release(edit self, line: Int, now: MonotonicTime) {
  if edit @stage is :settling(_, holdovers) { holdovers.swap_remove(line) }
  @open_if_settled(now)
}

fn Meter.open_if_settled(edit self, now: MonotonicTime) {
  if @stage is :settling(0, holdovers) and holdovers.is_empty() {
    @stage = :open(OpenWindow { opened: now })
  }
}

fn OpenWindow.record(edit self, started: MonotonicTime, ended: MonotonicTime, ending: Ending) {
  if ended <= @opened { return }
  inside = ended - max(started, @opened)
  var credit = if ending is :succeeded(bytes) { scaled(bytes) } else { 0 }
  if started <= @opened {
    credit = credit.mul_div(inside.micros(), (ended - started).micros(), :half_even)
      else panic("a part is no larger than the whole")
  }

  @ended.add(ending)
  @scaled_bytes += credit
  @worker_time += inside
}

// Estimates the scaled bytes that a running job has got through inside the window.
fn OpenWindow.progress_of(self, job: Unfinished, now: MonotonicTime) -> i128 {
  @progress_by(job, now) - @progress_by(job, @opened)
}

// A job is taken to keep the pace of those that have ended, but only to the end of its file, or a
// stalled worker would look as useful as any other.
fn OpenWindow.progress_by(self, job: Unfinished, time: MonotonicTime) -> i128 {
  if time <= job.started { return 0 }
  at_pace = @scaled_bytes.mul_div((time - job.started).micros(), @worker_time.micros(), :floor)
  if at_pace is some(done) and done < scaled(job.bytes) { done } else { scaled(job.bytes) }
}

pub fn Meter.is_settling(self) -> Bool { @stage is :settling(_, _) }

// The holdovers that it's still waiting for.
pub fn Meter.holdovers(self) -> Set<Int> {
  if @stage is :settling(_, holdovers) { holdovers } else { Set() }
}

// Halfway through the window's least length, once it has opened.
pub fn Meter.midpoint(self) -> MonotonicTime? {
  :open(window) = @stage else return none
  window.opened + @min_length / 2
}

// Returns none until the window has seen enough.
pub fn Meter.read(
  self,
  now: MonotonicTime,
  running: [Unfinished],
  waits: Waits? = none,
) -> Measurement? {
  :open(window) = @stage else return none
  length = now - window.opened
  if length < @min_length or window.ended.jobs < max(min_jobs, 2 * @size) { return none }

  scaled_bytes = window.scaled_bytes + running.sum(job => window.progress_of(job, now))
  throughput = scaled_bytes / length.micros()
  Measurement { throughput, waits, ended: window.ended, length }
}
