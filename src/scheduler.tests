import random
import system { FakeDisk }

with Fs, Disk, FileInfo, FileControl = FakeDisk.new(), Process = unix.FakeProcess.new()

fn set_thread(
  pid: Int,
  id: Int,
  state: Str,
  queued: Duration,
  children: Str = "",
  parent: Int = 1,
) {
  folder = "/proc/{pid}/task/{id}"
  Fs.files["{folder}/stat"] = concat(["{id} (a) R (b) {state} {parent} 2 3\n"])
  Fs.files["{folder}/schedstat"] = concat(["999 {queued.micros() * 1000} 7\n"])
  Fs.files["{folder}/children"] = children.bytes
}

test "queueing is added up over a job's threads and descendants, since the last reset" {
  root = Root { pid: 10, started: Clock.monotonic() }
  var sampler = Sampler()
  set_thread(10, 10, "S", 100ms, "20 99 ")  // Process 99 has just ended.
  set_thread(20, 20, "R", 200ms)
  set_thread(20, 21, "R", 300ms)
  sampler.sample([root], root.started + 1s)
  expect sampler.waits() == Waits { queueing: 60, storage: 0 }

  sampler.reset()
  set_thread(20, 21, "R", 550ms)
  sampler.sample([root], root.started + 2s)
  expect sampler.waits() == Waits { queueing: 25, storage: 0 }
}

test "a job waits on storage when a thread is blocked and none can run" {
  root = Root { pid: 10, started: Clock.monotonic() }
  var sampler = Sampler()
  for turn, (parent, child) in [("S", "D"), ("D", "R"), ("S", "R"), ("S", "S")] {
    set_thread(10, 10, parent, 0s, "20 ")
    set_thread(20, 20, child, 0s)
    sampler.sample([root], root.started + 1s * (turn + 1))
  }

  expect sampler.waits() == Waits { queueing: 0, storage: 25 }
}

test "there's no reading when no job was seen" {
  var sampler = Sampler()
  sampler.sample([Root { pid: 10, started: Clock.monotonic() }], Clock.monotonic() + 1s)
  expect sampler.waits() is none
}

test "a file with another layout is reported" {
  set_thread(10, 10, "R", 0s)
  Fs.files["/proc/10/task/10/{each("stat", "schedstat", "children")}"] = ['x']
  expect read_job(10) fails Malformed {}
}

test "a read that fails is only excused if its thread has gone" {
  set_thread(10, 10, "R", 0s)
  expect has_ended(10, 11, io.error("stat", :other))
  expect not has_ended(10, 10, io.error("stat", :other))
}

test "each job counts from its start or the last sample, whichever is later" {
  early = Root { pid: 10, started: Clock.monotonic() }
  late = Root { pid: 20, started: early.started + 3s }
  var sampler = Sampler()
  set_thread(10, 10, "S", 0s)
  sampler.sample([early], early.started + 1s)
  set_thread(20, 20, "D", 500ms)
  sampler.sample([early, late], early.started + 4s)
  expect sampler.waits() == Waits { queueing: 10, storage: 20 }
}

test "a new thread that has an old one's id counts in full" {
  root = Root { pid: 10, started: Clock.monotonic() }
  var sampler = Sampler()
  for turn, queued in [500ms, 100ms] {
    set_thread(10, 10, "R", queued)
    sampler.sample([root], root.started + 1s * (turn + 1))
  }

  expect sampler.waits() == Waits { queueing: 30, storage: 0 }
}

test "a thread that ends while it's read is left out, and one that can't be read is reported" {
  set_thread(10, 10, "R", 0s)
  set_thread(10, 11, "R", 0s)
  Fs.files.swap_remove("/proc/10/task/11/children")
  expect read_job(10).map(thread => thread.id) == [10]

  Fs.denied = [each("/proc/10/task", "/proc/10/task/10/stat")]
  expect read_job(10) fails io.Error { reason: :denied, .. }
}

data Listed { pid: Int, parent: Int, state: Text, queued: Duration }

fn set_processes(processes: [Listed]) {
  for process in processes {
    Listed { pid, parent, state, queued } = process
    children = processes.filter(other => other.parent == pid).map(child => "{child.pid} ")
    set_thread(pid, pid, state, queued, children.join(""), parent)
  }
}

test "a job's processes count once each, whichever are orphans, and no others count" (seed: u64) {
  var rng = random.new(seed), job = List<Listed>()
  helper = Listed { pid: 9000, parent: Process.pid(), state: "R", queued: 1s }
  for number in 0..=rng.below(8) {
    // Its parent is an earlier process of the job, or the helper, which adopts those that have
    // none.
    parent = helper.pid + rng.below(number + 1)
    state = ["Z", "S", "S", "D", "D", "R"][rng.below(6)]
    job.push(Listed { pid: 9001 + number, parent, state, queued: 10ms * rng.below(100) })
  }

  // At least one is still alive.
  job.push(Listed { pid: 9100, parent: helper.pid + rng.below(2), state: "S", queued: 0s })
  runner = Listed { ..helper, pid: Process.pid(), parent: 0 }
  set_processes(job + [helper, runner, Listed { ..helper, pid: 9200 }])

  root = Root { pid: 9001, started: Clock.monotonic() }
  var sampler = Sampler()
  sampler.sample([root], root.started + 1s)
  states = job.map(process => copy process.state).join("")
  expect sampler.waits() == Waits {
    queueing: job.sum(process => process.queued / 10ms),
    storage: if states.has('D') and not states.has('R') { 100 } else { 0 },
  }
}

test "a process counts once, though it's adopted between two samples or during one" {
  root = Root { pid: 10, started: Clock.monotonic() }
  var sampler = Sampler()
  for turn, (children, adopted) in [("20 ", ""), ("20 ", each("", "20 ")), ("", "20 ")] {
    set_thread(9, 9, "S", 0s, "10 {adopted}", Process.pid())
    set_thread(10, 10, "S", 0s, children, 9)
    set_thread(20, 20, "D", 300ms * (turn + 1))
    sampler.sample([root], root.started + 1s * (turn + 1))
  }

  expect sampler.waits() == Waits { queueing: 30, storage: 100 }
}

test "if a job's helper is killed, the machine's other work isn't taken for the job's" {
  set_thread(1, 1, "S", 0s, "10 30 ", 0)
  set_thread(10, 10, "R", 0s)
  set_thread(30, 30, "R", 1s)
  expect read_job(10).map(thread => thread.id) == [10]
}

test "a job isn't watched once all of its processes have ended" {
  var sampler = Sampler()
  set_thread(10, 10, "Z", 0s)
  sampler.sample([Root { pid: 10, started: Clock.monotonic() }], Clock.monotonic() + 1s)
  expect sampler.waits() is none
}
