// Reads from /proc what the jobs are waiting for.
import io
import unix

// Percentages of the time that jobs were watched. `queueing` adds up all of a job's threads, so it
// can pass 100.
pub data Waits { queueing: Size, storage: Size }

// The first process of a running job.
pub data Root { pid: Int, started: MonotonicTime }

// `queued` is how long the thread has waited for a processor, in all its life.
data Thread { id: Int, parent: Int, state: u8, queued: Duration, children: List<Int> }

type Malformed {}

Malformed is Shown {
  fn text(self) -> LogLine { "a file in /proc has an unexpected layout" }
}

pub type Sampler {
  sampled_at: MonotonicTime = MonotonicTime.distant_past(),
  queued_by_thread: Map<Int, Duration> = Map(),
  totals: Totals = Totals {},
}

data Totals { watched: Duration = 0s, queued: Duration = 0s, on_storage: Duration = 0s }

pub fn Sampler.new() -> Sampler { Sampler {} }

// Looks at every thread of these jobs, and of the processes that they started.
pub fn Sampler.sample(edit self, roots: [Root], now: MonotonicTime) {
  var queued_by_thread = Map<Int, Duration>(), totals = @totals
  for root in roots {
    threads = read_job(root.pid)

    // A helper can take 10 ms to notice that a background process has ended, which isn't work.
    if threads.all(thread => thread.state == 'Z') { continue }
    span = now - max(root.started, @sampled_at)
    totals.watched += span
    if is_waiting_on_storage(threads) { totals.on_storage += span }
    for thread in threads {
      totals.queued += match @queued_by_thread.get(thread.id) {
        some(earlier) if earlier <= thread.queued => thread.queued - earlier
        else => thread.queued  // The thread is new, though its id may have been used before.
      }

      queued_by_thread[thread.id] = thread.queued
    }
  }

  self = Sampler { sampled_at: now, queued_by_thread, totals }
}

// Returns what was seen since the last `reset`, or none if no job was.
pub fn Sampler.waits(self) -> Waits? {
  Totals { watched, queued, on_storage } = @totals
  if watched == 0s { return none }
  Waits { queueing: queued * 100 / watched, storage: on_storage * 100 / watched }
}

pub fn Sampler.reset(edit self) { @totals = Totals {} }

// State D is a wait for storage, but also a shell's wait for a child that it's starting. That child
// is in state R.
fn is_waiting_on_storage(threads: [Thread]) -> Bool {
  threads.any(thread => thread.state == 'D') and not threads.any(thread => thread.state == 'R')
}

// A job's helper adopts each of its processes whose parent has ended. The helper is also the parent
// of the first process, which it keeps as a zombie until the whole job has ended.
fn read_job(root: Int) -> List<Thread> {
  var threads = Map<Int, Thread>()
  read_trees([root], edit threads)
  helper = threads.get(root)?.parent else return threads.values()

  // The helper comes last, and is asked again if it had more, so that a process isn't lost by being
  // adopted while its parent is read.
  known = threads.size
  read_trees(children_of_helper(helper), edit threads)
  if threads.size > known { read_trees(children_of_helper(helper), edit threads) }
  threads.values()
}

fn children_of_helper(pid: Int) -> List<Int> {
  helper = read_thread(pid, pid) else return []

  // If the helper was killed, this is some other process, whose children aren't the job's.
  if helper.parent == Process.pid() { helper.children } else { [] }
}

// Adds the threads of these processes and their descendants, apart from those it already has.
fn read_trees(take pending: List<Int>, edit threads: Map<Int, Thread>) {
  while pending.pop() is some(pid) {
    if threads.has(pid) { continue }
    names = io.list_names("/proc/{pid}/task") catch e {
      if has_ended(pid, pid, e) { continue }
      fail e
    }

    for name in names {
      id = name.to_int() else fail Malformed {}
      thread = read_thread(pid, id) else continue
      pending.extend(thread.children)
      threads[id] = thread
    }
  }
}

// A thread may end at any time. Its files are then missing, but a read of one that was already open
// fails with ESRCH, which has no reason of its own.
fn has_ended(pid: Int, id: Int, failure: io.Error) -> Bool {
  failure.reason is :missing or not io.exists("/proc/{pid}/task/{id}")
}

// Returns none if the thread has ended.
fn read_thread(pid: Int, id: Int) -> Thread? {
  folder: Path = "/proc/{pid}/task/{id}"
  (stat, schedstat, child_list) = (
    io.read("{folder}/stat"),
    io.read("{folder}/schedstat"),
    io.read("{folder}/children"),
  ) catch e {
    if has_ended(pid, id, e) { return none }
    fail e
  }

  parse_thread(id, stat, schedstat, child_list) else fail Malformed {}
}

fn parse_thread(id: Int, stat: [u8], schedstat: [u8], child_list: [u8]) -> Thread? {
  // The state follows the program's name, which is in parentheses and may hold any byte.
  (_, some(fields)) = stat.cut_last(')') else return none
  state = try fields.trim_start().first()
  parent = try fields.words().get(1)?.to_int()
  nanoseconds = try (try schedstat.words().get(1)).to_u64()
  var children = List<Int>()
  for word in child_list.words() { children.push(try word.to_int()) }
  Thread { id, parent, state, queued: Int(nanoseconds / 1000) * 1us, children }
}
