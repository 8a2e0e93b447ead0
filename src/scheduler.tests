import system { FakeDisk }

with Fs, Disk, FileInfo, FileControl = FakeDisk.new()

fn set_thread(pid: Int, id: Int, state: Str, queued: Duration, children: Str = "") {
  folder = "/proc/{pid}/task/{id}"
  Fs.files["{folder}/stat"] = concat(["{id} (a) R (b) {state} 1 2 3\n"])
  Fs.files["{folder}/schedstat"] = concat(["999 {queued.micros() * 1000} 7\n"])
  Fs.files["{folder}/children"] = children.bytes
}

test "queueing is added up over a job's threads and descendants, since the last reset" {
  root = Root { pid: 10, started: Clock.monotonic() }
  var sampler = Sampler()
  set_thread(10, 10, "S", 100ms, "20 99 ")  // Process 99 has just ended.
  set_thread(20, 20, "R", 200ms)
  set_thread(20, 21, "R", 300ms)
  sampler.sample([root], root.started + 1s)
  expect sampler.waits() == Waits { queueing: 60, storage: 0 }

  sampler.reset()
  set_thread(20, 21, "R", 550ms)
  sampler.sample([root], root.started + 2s)
  expect sampler.waits() == Waits { queueing: 25, storage: 0 }
}

test "a job waits on storage when a thread is blocked and none can run" {
  root = Root { pid: 10, started: Clock.monotonic() }
  var sampler = Sampler()
  for turn, (parent, child) in [("S", "D"), ("D", "R"), ("S", "R"), ("S", "S")] {
    set_thread(10, 10, parent, 0s, "20 ")
    set_thread(20, 20, child, 0s)
    sampler.sample([root], root.started + 1s * (turn + 1))
  }

  expect sampler.waits() == Waits { queueing: 0, storage: 25 }
}

test "there's no reading when no job was seen" {
  var sampler = Sampler()
  sampler.sample([Root { pid: 10, started: Clock.monotonic() }], Clock.monotonic() + 1s)
  expect sampler.waits() is none
}

test "a file with another layout is reported" {
  set_thread(10, 10, "R", 0s)
  Fs.files["/proc/10/task/10/{each("stat", "schedstat", "children")}"] = ['x']
  expect read_tree(10) fails Malformed {}
}

test "a read that fails is only excused if its thread has gone" {
  set_thread(10, 10, "R", 0s)
  expect has_ended(10, 11, io.error("stat", :other))
  expect not has_ended(10, 10, io.error("stat", :other))
}

test "each job counts from its start or the last sample, whichever is later" {
  early = Root { pid: 10, started: Clock.monotonic() }
  late = Root { pid: 20, started: early.started + 3s }
  var sampler = Sampler()
  set_thread(10, 10, "S", 0s)
  sampler.sample([early], early.started + 1s)
  set_thread(20, 20, "D", 500ms)
  sampler.sample([early, late], early.started + 4s)
  expect sampler.waits() == Waits { queueing: 10, storage: 20 }
}

test "a new thread that has an old one's id counts in full" {
  root = Root { pid: 10, started: Clock.monotonic() }
  var sampler = Sampler()
  for turn, queued in [500ms, 100ms] {
    set_thread(10, 10, "R", queued)
    sampler.sample([root], root.started + 1s * (turn + 1))
  }

  expect sampler.waits() == Waits { queueing: 30, storage: 0 }
}

test "a thread that ends while it's read is left out, and one that can't be read is reported" {
  set_thread(10, 10, "R", 0s)
  set_thread(10, 11, "R", 0s)
  Fs.files.swap_remove("/proc/10/task/11/children")
  expect read_tree(10).map(thread => thread.id) == [10]

  Fs.denied = [each("/proc/10/task", "/proc/10/task/10/stat")]
  expect read_tree(10) fails io.Error { reason: :denied, .. }
}
