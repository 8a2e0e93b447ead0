// Measures the throughput of a full pool of one size.
//
// Dividing the finished bytes by the window's length would be off by up to a whole wave of jobs,
// which is more than a slightly larger pool gains. So this divides them by the worker time that
// they took, and multiplies by the number of workers (Little's law).
import ./pool { Workers }
import ./scheduler { Waits }

// In bytes an hour, so that slow jobs on small files don't round to nothing.
pub type Throughput = i128 where it >= 0

pub data Measurement { throughput: Throughput, waits: Waits?, jobs: Int, length: Duration }

// A window stays open until this many jobs have ended in it, and two for each worker.
const min_jobs = 8

type Window {
  opened: MonotonicTime,
  // How many of the jobs that were running when it opened still are.
  stragglers: Size,
  jobs: Int = 0,
  // Bytes times microseconds in an hour, so that a part of a small file isn't rounded away.
  scaled_bytes: i128 = 0,
  worker_time: Duration = 0s,
}

type Stage = settling(jobs_left: Int) | open(Window)

pub type Meter { size: Workers, min_length: Duration, stage: Stage }

// The window opens once any surplus among the `running` jobs has ended, and then one more job for
// each worker, since those ran partly in the earlier pool.
pub fn Meter.new(size: Workers, running: Size, min_length: Duration) -> Meter {
  Meter { size, min_length, stage: :settling(max(running, size)) }
}

// Notes that a job has ended, having completed `bytes`.
pub fn Meter.record(edit self, started: MonotonicTime, ended: MonotonicTime, bytes: Int) {
  match edit @stage {
    :settling(jobs_left) if jobs_left > 1 => jobs_left -= 1
    :settling(_) => @stage = :open(Window { opened: ended, stragglers: @size })
    :open(window) => window.record(started, ended, bytes)
  }
}

fn Window.record(edit self, started: MonotonicTime, ended: MonotonicTime, bytes: Int) {
  if ended <= @opened { return }
  inside = ended - max(started, @opened)
  var credit = i128(bytes) * 1h.micros()
  if started <= @opened {
    @stragglers -= 1
    credit = credit.mul_div(inside.micros(), (ended - started).micros(), :half_even)
      else panic("a part is no larger than the whole")
  }

  @jobs += 1
  @scaled_bytes += credit
  @worker_time += inside
}

pub fn Meter.is_settling(self) -> Bool { @stage is :settling(_) }

// Returns none until the window has seen enough.
pub fn Meter.read(self, now: MonotonicTime, waits: Waits? = none) -> Measurement? {
  :open(window) = @stage else return none
  length = now - window.opened
  if length < @min_length or window.jobs < max(min_jobs, 2 * @size) { return none }

  // A straggler held a worker throughout, and completed nothing.
  worker_time = window.worker_time + length * window.stragglers
  throughput = window.scaled_bytes * @size / worker_time.micros()
  Measurement { throughput, waits, jobs: window.jobs, length }
}
