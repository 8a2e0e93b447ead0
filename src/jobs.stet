// The child processes that do the work.
import children
import exec
import io
import system
import unix
import ./meter { Unfinished }
import ./queue { Item }
import ./report { log }
import ./scheduler { Root }

// How long an aborted job has between SIGTERM and SIGKILL.
const abort_grace = 3s

// What the user asked to run. An item's path goes after the arguments.
pub data Recipe { program: Text, arguments: List<Text> }

pub data Job { item: Item, bytes: Int, started: MonotonicTime }

pub type Launch =
  | launched          // It has started, or its path is so long that it never could.
  | uncertain         // The start broke off, and the program may have run until then.
  | refused(LogLine)  // Nothing ran, so it's safe to try again.

pub type Outcome =
  | succeeded
  | failed(LogLine)
  | unknown(LogLine)  // Its start broke off.

// `pid` is the user's program, and not its helper.
data Running { pid: Int, pace: Pace }

// A job is on time until `newly_slow` finds that its time is up. It's then slow, unless it has
// ended already and that just hasn't been reported. Such a job is neither on time nor slow.
type Pace = on_time(slow_at: MonotonicTime) | slow | ended

pub type Jobs {
  recipe: Recipe,
  slow_after: Duration,
  processes: children.Children<Job>,
  running: Map<Job, Running> = Map(),
}

pub fn Recipe.check_exists(self) { exec.check_exists(exec.any_program(@program, @arguments)) }

pub fn Jobs.new(recipe: Recipe, slow_after: Duration) -> Jobs {
  Jobs { recipe, slow_after, processes: children.Children<Job>.new(max_queued_bytes: 0) }
}

// Unless it's refused, the job counts as running until `next_ended` reports it.
pub fn Jobs.launch(edit self, item: Item, now: MonotonicTime) -> Launch {
  claim exec.start.calls.size == 1
  claim (result is :launched) == (exec.start returned :started(_) | :failed(:too_large))
  claim children.Children<Job>.add.calls.size == if result is :refused(_) { 0 } else { 1 }
  claim before children.Children<Job>.add(timeout: limit) { limit == forever }

  // The size is taken first, since the job may replace or remove its file. One that can't be
  // found is still launched, since that's for the user's program to judge.
  var size_error: io.Error? = none
  bytes = size_of(system.any_path(item.name)) catch e {
    size_error = e
    0
  }

  job = Job { item, bytes, started: now }
  command = exec.any_program(@recipe.program, @recipe.arguments + [argument_for(item.name)])

  // As a tree, a job doesn't get the terminal's Ctrl-C, and all its processes die with the runner.
  // :tree_until_exit won't do, since it starts a session. Linux may share the processors equally
  // among sessions, whatever their niceness, and the jobs would crowd out the other work.
  options = exec.Start { output: :inherit, error: :inherit, group: :tree(forever) }
  stop = exec.StopOptions { grace: abort_grace }
  FileInfo.forget_causes()
  started = exec.start(command, options)
  launch = launch_of(started)
  if launch is :refused(_) { return launch }
  if size_error is some(e) { log("warning: counting no bytes for {e}") }
  if not @processes.add(job, started, stop: stop) { panic("an item was launched twice") }

  // `now` won't do here, since it's from before the pool was filled, which can take seconds.
  if @processes.child(job) is some(child) {
    pid = Exec.pid(child)
    @running[job] = Running { pid, pace: :on_time(Clock.monotonic() + @slow_after) }
  }

  launch
}

fn launch_of(started: exec.StartResult) -> Launch {
  match started {
    :started(_) | :failed(:too_large) => :launched
    :not_runnable => :refused("it isn't a program")
    :failed(cause) => if may_have_run(cause) { :uncertain } else { :refused("{cause}") }
  }
}

// A start that timed out is :busy, and so is one that Linux refused for lack of processes. Only the
// second has an error from the system behind it.
fn may_have_run(cause: system.FsError) -> Bool {
  cause is :busy | :canceled | :other and FileInfo.take_cause(cause) is none
}

// Like exec.path_argument, but that takes a Path, which would drop each /./ from the name.
fn argument_for(name: Str) -> Text {
  if name.get(0) is some('-' | '+' | '@') { "./{name}" } else { name }
}

fn size_of(path: Path) -> Int { io.stat(path)?.size else fail io.error(path, :missing) }

pub fn Jobs.roots(self) -> List<Root> {
  @running.map((job, process) => Root { pid: process.pid, started: job.started })
}

pub fn Jobs.running_items(self) -> List<Item> { @running.map((job, _) => copy job.item) }

pub fn Jobs.unfinished(self) -> List<Unfinished> {
  @running.map((job, _) => Unfinished { started: job.started, bytes: job.bytes })
}

// Waits until a job has ended. It's safe to cancel.
pub fn Jobs.wait(edit self) { @processes.wait() }

pub fn Jobs.next_ended(edit self) -> (Job, Outcome)? {
  :exited(job, result) = try @processes.next() else panic("jobs have no pipes")
  @running.swap_remove(job)
  (job, outcome_of(result.status))
}

// The lines in the list of the jobs that are on time.
pub fn Jobs.lines_on_time(self) -> Set<Int> {
  var lines = Set<Int>()
  for job, process in @running {
    if process.pace is :on_time(_) { lines.add(job.item.line) }
  }

  lines
}

pub fn Jobs.slow_count(self) -> Size { @running.count((_, process) => process.pace is :slow) }

pub fn Jobs.next_slow_time(self) -> MonotonicTime {
  var next = MonotonicTime.distant_future()
  for _, process in @running {
    if process.pace is :on_time(slow_at) { next = min(next, slow_at) }
  }

  next
}

// Returns the jobs that have become slow since the last call, with their pids.
pub fn Jobs.newly_slow(edit self, now: MonotonicTime) -> List<(Job, Int)> {
  var slow = List<(Job, Int)>()
  for job, edit process in @running {
    if process.pace is :on_time(slow_at) and slow_at <= now {
      // While the pool is being filled, jobs end without being reported.
      is_running = @processes.child(job) is some(child) and not Exec.has_ended(child)
      process.pace = if is_running { :slow } else { :ended }
      if is_running { slow.push((job, process.pid)) }
    }
  }

  slow
}

// Ends every job, finished or not.
pub fn Jobs.abort(edit self) { @processes.stop_all() }

fn outcome_of(status: exec.ExitStatus) -> Outcome {
  match status {
    :exited(0) => :succeeded
    :exited(code) => :failed("exited with {code}")
    :killed(signal) => :failed("was killed by signal {signal}")
    :needs_terminal => :failed("needed the terminal")
    :failed(:too_large) => :failed("has too long a path")
    :failed(cause) => :unknown("may not have started: {cause}")
    :not_runnable => panic("a refused start isn't a job")
    :timed_out | :too_large | :canceled => panic("jobs have no limits, and aren't stopped singly")
  }
}
