// For drawn tests that follow a run step by step. Every job lasts a whole number of ticks, so jobs
// start and end on the ticks, and a test looks at the run halfway between them.
import sim
import server/scenarios { HostProcess, start_command, wait }
import ./machine { job_takes, without_times, write_items }

with scenarios

// The ticks at which a job starts and ends, and its exit code.
pub data Span { start: Int, end: Int, code: Int }

pub type TickedRun {
  pub readonly process: HostProcess,
  // The latest tick.
  pub readonly now: Int = -1,
  // One for each job that has been launched, in order.
  pub readonly spans: List<Span> = [],
  tick: Duration,
  began: MonotonicTime,
  lengths: List<Int>,
  codes: List<Int>,
  lines_read: Size = 0,
}

// Starts a run of p0, p1 and so on, whose jobs last these numbers of ticks. Those that have no exit
// code in `codes` succeed.
pub fn TickedRun.start(
  options: Str,
  tick: Duration,
  take lengths: List<Int>,
  take codes: List<Int> = [],
) -> TickedRun {
  sim.set_max_delay(0ms)  // Jobs only keep to the ticks if launching takes no time.
  write_items(lengths.size)
  codes.grow_to(lengths.size, 0)
  for number, length in lengths { job_takes("p{number}", tick * length, codes[number]) }
  process = start_command("{options} list prepare")
  TickedRun { process, tick, began: Clock.monotonic(), lengths, codes }
}

// Changes a job that hasn't been launched yet.
pub fn TickedRun.set_job(edit self, number: Int, length: Int, code: Int) {
  @lengths[number] = length
  @codes[number] = code
  job_takes("p{number}", @tick * length, code)
}

// Waits until halfway past the next tick, and returns whether rush is still running.
pub fn TickedRun.next_tick(edit self) -> Bool {
  @now += 1
  wait(@began + @tick * @now + @tick / 2 - Clock.monotonic())
  for number in @spans.size..Exec.calls.size {
    @spans.push(Span { start: @now, end: @now + @lengths[number], code: @codes[number] })
  }

  @process.exit_code() is none
}

pub fn TickedRun.running(self) -> Size { @spans.count(span => span.end > @now) }

pub fn TickedRun.has_just_launched(self) -> Bool { @spans.last()?.start == @now }

pub fn TickedRun.has_waiting(self) -> Bool { @spans.size < @lengths.size }

pub fn TickedRun.log(self) -> List<Text> { without_times(@process.stderr()) }

// The lines that have been logged since the last call.
pub fn TickedRun.new_lines(edit self) -> List<Text> {
  lines = copy @log()[@lines_read..]
  @lines_read += lines.size
  lines
}
