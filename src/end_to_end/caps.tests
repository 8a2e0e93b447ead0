// SIGUSR1, which caps the pool, and SIGUSR2, which lifts the cap.
import random
import sim
import server/scenarios { run_command, start_command, wait }
import ./machine {
  is_plan, job_takes, jobs_take, kept_size, launches, planned_size, send, with_tool, without_times,
  write_items,
}
import ./ticks { TickedRun }

with scenarios

// Has each of the first items take a second longer than the one before it.
fn stagger(count: Int) {
  for number in 0..count { job_takes("p{number}", 1s * (number + 1)) }
}

test "SIGUSR1 halves the pool by letting jobs finish, and each item is still launched once" {
  with_tool(() => {
    write_items(12)
    stagger(8)
    process = start_command("--start 8 --max 12 list prepare")
    send(process, [:usr1], 500ms)
    wait(4s)
    expect launches().size == 8
    wait(1s)
    expect launches().size == 9
    expect process.wait_for_exit(1m) == 0 and Exec.signals.is_empty()
    expect launches() == List.filled_by(12, number => "prepare p{number}")
    expect without_times(process.stderr()) == [
      "baseline: 8 workers",
      "cap: 4 workers",
      "baseline: 4 workers",
      "done: 12 succeeded, 0 failed",
    ]
  })
}

test "each further SIGUSR1 halves the pool again, down to one worker or --min" {
  (least, smallest) = each((1, "1 worker"), (2, "2 workers"))
  with_tool(() => {
    write_items(10)
    process = start_command("--min {least} --start 7 --max 7 list prepare")
    send(process, [:usr1, :usr1, :usr1], 300ms)
    expect process.wait_for_exit(1m) == 0
    expect without_times(process.stderr()) == [
      "baseline: 7 workers",
      "cap: 3 workers",
      "baseline: 3 workers",
      "cap: {smallest}",
      "baseline: {smallest}",
      "cap: {smallest}",
      "baseline: {smallest}",
      "done: 10 succeeded, 0 failed",
    ]
  })
}

test "a cap stops at --min, even where half the pool would be less" {
  with_tool(() => {
    write_items(12)
    process = start_command("--min 3 --start 8 --max 8 list prepare")
    send(process, [:usr1, :usr1, :usr1], 300ms)
    expect process.wait_for_exit(1m) == 0
    expect without_times(process.stderr()).filter(line => not is_plan(line))
      == ["cap: 4 workers", "cap: 3 workers", "cap: 3 workers", "done: 12 succeeded, 0 failed"]
  })
}

test "a cap stops a pool that's still being filled" {
  with_tool(() => {
    write_items(40)
    process = start_command("--start 20 list prepare")
    while launches().is_empty() { wait(1ms) }
    process.signal(:usr1)
    wait(800ms)
    expect launches().size == 10
    expect process.wait_for_exit(1m) == 0
  })
}

test "a cap drops a trial with no verdict, and is half the size that's kept" {
  (delay, plan) = each(
    (3500ms, "try: 10 workers in place of 8"),
    (6500ms, "return: 8 workers, to see whether the load has changed"),
  )
  with_tool(() => {
    write_items(80)
    process = start_command("--start 8 --max 16 --window 1s list prepare")
    send(process, [:usr1], delay)
    send(process, [:term])
    expect process.wait_for_exit(1m) == 143
    log = without_times(process.stderr())
    expect log.last_items(6)[..3] == [copy plan, "cap: 4 workers", "baseline: 4 workers"]
    expect log.last_items(3).map(line => copy line.cut(':').0)
      == ["stopping", "done", "not launched"]
  })
}

test "a cap that leaves the size alone waits for the jobs from when it last changed, and no others" {
  // The pool shrinks to 3 at the first signal. p0 began before that, and p4 after it.
  (lingering, rate) = each(("p0", "3.00 kB/s"), ("p4", "2.00 kB/s"))
  sim.set_max_delay(0ms)
  with_tool(() => {
    write_items(70)
    job_takes(lingering, 15s)
    process = start_command("--min 3 --start 4 --window 4s list prepare")
    send(process, [:usr1, :usr1], 700ms)
    expect process.wait_for_exit(1m) == 0
    log = without_times(process.stderr())
    expect log[3..5] == ["cap: 3 workers", "baseline: 3 workers"]
    expect log[5].starts_with("measured: 3 workers, {rate}")
  })
}

test "SIGUSR2 lifts a cap if there is one, and the pool doesn't jump back" {
  with_tool(() => {
    write_items(10)
    stagger(4)
    process = start_command("--start 4 --max 8 list prepare")
    send(process, [:usr2, :usr1, :usr2, :usr2], 125ms)
    wait(2s)
    expect launches().size == 4
    wait(1s)
    expect launches().size == 5
    expect process.wait_for_exit(1m) == 0
    expect without_times(process.stderr()) == [
      "baseline: 4 workers",
      "cap: 2 workers",
      "baseline: 2 workers",
      "cap: lifted",
      "done: 10 succeeded, 0 failed",
    ]
  })
}

test "nothing above a cap is tried until it's lifted, and the measurement then goes on" {
  sim.set_max_delay(0ms)
  with_tool(() => {
    // The second trial of 1 worker is measured from 22s to 30s.
    write_items(70)
    process = start_command("--start 4 --max 8 --window 4s list prepare")
    send(process, [:usr1], 500ms)
    send(process, [:usr2], 25s)
    wait(5s)
    expect without_times(process.stderr()).last_items(4) == [
      "try: 1 worker in place of 2",
      "cap: lifted",
      "measured: 1 worker, 1.00 kB/s over 8 jobs, no scheduler readings",
      "return: 2 workers, to see whether the load has changed",
    ]
    expect process.wait_for_exit(1m) == 0
    expect without_times(process.stderr()).filter(line => line.starts_with("try")).first_items(3)
      == [
        "try: 1 worker in place of 2",
        "try: 1 worker in place of 2",
        "try: 3 workers in place of 2",
      ]
  })
}

test "a run that's stopping ignores both signals, and the next run has no cap" {
  with_tool(() => {
    write_items(7)
    jobs_take(5s)
    command = "--journal j --start 4 --max 4 list prepare"
    process = start_command(command)
    send(process, [:usr1, :term, :usr1, :usr2], 600ms)
    expect process.wait_for_exit(1m) == 143 and Exec.signals.is_empty()
    expect without_times(process.stderr())[1..] == [
      "baseline: 4 workers",
      "cap: 2 workers",
      "baseline: 2 workers",
      "stopping: waiting for 4 running jobs. Signal again to end them",
      "done: 4 succeeded, 0 failed",
      "journal: 4 succeeded, 0 failed, 0 unfinished, 3 waiting",
      "not launched: line 5 of the list onward",
    ]

    next = run_command(command)
    expect next.exit_code == 0
    expect without_times(next.stderr)[1..3]
      == ["baseline: 4 workers", "done: 3 succeeded, 0 failed"]
  })
}

test "both signals are ignored once the last item has been launched" {
  with_tool(() => {
    // c is launched after a second.
    job_takes("c", 5s)
    process = start_command("--start 2 list prepare")
    send(process, [:usr1, :usr1, :usr2, :usr1], 600ms)
    expect process.wait_for_exit(1m) == 0
    expect without_times(process.stderr()).filter(line => not line.starts_with("warning")) == [
      "baseline: 2 workers",
      "cap: 1 worker",
      "baseline: 1 worker",
      "done: 3 succeeded, 0 failed",
    ]
  })
}

test "through any caps, the pool follows the log, and no launch takes it above one" (seed: u64) {
  var rng = random.new(seed)
  (count, least) = (90, 1 + rng.below(3))
  lengths = List.filled_by(count, _ => 1 + rng.below(4))
  options = "--min {least} --max 10 --start {3 + rng.below(8)} --window 30ms --drift 50"
  with_tool(() => {
    var run = TickedRun.start(options, 10ms, lengths), cap: Int? = none
    while run.next_tick() {
      log = run.log()
      size = planned_size(log)
      expect least <= size <= (cap else 10)
      expect run.running() >= size or not run.has_waiting()
      expect run.running() <= size or not run.has_just_launched()

      var logged = List<Text>()
      if rng.below(8) == 0 {
        is_lift = rng.below(2) == 0
        run.process.signal(if is_lift { :usr2 } else { :usr1 })
        if run.has_waiting() and is_lift {
          if cap.take() is not none { logged = ["cap: lifted"] }
        } else if run.has_waiting() {
          half = max(kept_size(log) / 2, least)
          cap = half
          logged = ["cap", "baseline"].map(word => "{word}: {half.with_noun("worker", "workers")}")
        }
      }

      wait(2ms)
      expect run.log()[log.size..] == logged
    }

    expect run.process.exit_code() == 0 and Exec.signals.is_empty()
    expect launches() == List.filled_by(count, number => "prepare p{number}")
  })
}
