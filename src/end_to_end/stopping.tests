// The signals that stop a run, and those that abort its jobs.
import exec { Script }
import random
import unix
import server/scenarios { main_host, start_command, wait }
import ./machine {
  jobs_take, launches, refuse_once, send, with_tool, without_times, write_items, write_readings,
}

with scenarios

test "a signal lets the running jobs finish, and says where to resume" {
  with_tool(() => {
    process = start_command("--start 2 list prepare")
    wait(500ms)
    process.signal(:term)
    expect process.wait_for_exit(1m) == 143
    expect launches() == ["prepare a", "prepare b"] and Exec.signals.is_empty()
    expect process.stderr().contains("done: 2 succeeded, 0 failed\n")
    expect process.stderr().ends_with("not launched: line 3 of the list onward\n")
  })
}

test "nothing is measured or decided once the run is stopping" {
  with_tool(() => {
    write_items(20)
    process = start_command("--start 2 --window 3s list prepare")
    wait(4500ms)
    process.signal(:term)
    expect process.wait_for_exit(1m) == 143
    expect without_times(process.stderr()) == [
      "baseline: 2 workers",
      "stopping: waiting for 2 running jobs. Signal again to end them",
      "done: 10 succeeded, 0 failed",
      "not launched: line 11 of the list onward",
    ]
  })
}

test "a signal at any time before the last refusal is logged still ends rush by that signal" {
  delay = 1ms * each(1..16)
  with_tool(() => {
    refuse_once("a")
    process = start_command("list prepare")
    wait(delay)
    is_signaled = not process.stderr().contains("couldn't start")
    if is_signaled { process.signal(:term) }
    expect process.wait_for_exit(1m) == if is_signaled { 143 } else { 1 }
  })
}

test "signals that come just before a SIGTERM don't hide it, even at the last refusal" {
  delay = 1ms * each(0..16)
  with_tool(() => {
    refuse_once("a")
    process = start_command("list prepare")
    while not process.stderr().contains("baseline") { wait(1ms) }
    wait(delay)
    is_signaled = not process.stderr().contains("couldn't start")
    if is_signaled {
      for signal in [unix.SignalKind.usr1, :usr2, :term] { process.signal(signal) }
    }

    expect process.wait_for_exit(1m) == if is_signaled { 143 } else { 1 }
  })
}

test "a second signal ends the running jobs, unless it's a hangup or comes with the first" {
  (is_hangup, gap, aborts) =
    each((false, 600ms, true), (true, 600ms, false), (false, 50ms, false), (false, 400ms, false))
  with_tool(() => {
    process = start_command("--start 2 list prepare")
    for pause in [200ms, gap] {
      wait(pause)
      process.signal(if is_hangup { :hup } else { :int })
    }

    expect process.wait_for_exit(1m) == if is_hangup { 129 } else { 130 }
    expect process.stderr().contains("the job for b was aborted") == aborts
    expect process.stderr()
      .contains(if aborts { "0 succeeded, 2 failed" } else { "2 succeeded, 0 failed" })
  })
}

test "a second hangup changes nothing in the log" {
  with_tool(() => {
    write_items(5)
    jobs_take(2s)
    process = start_command("--start 2 list prepare")
    send(process, [:hup, :hup], 800ms)
    expect process.wait_for_exit(1m) == 129
    expect without_times(process.stderr()) == [
      "baseline: 2 workers",
      "stopping: waiting for 2 running jobs. Signal again to end them",
      "done: 2 succeeded, 0 failed",
      "not launched: line 3 of the list onward",
    ]
  })
}

test "however rush is held up, signals within half a second abort nothing" (seed: u64) {
  var rng = random.new(seed)
  kinds: List<unix.SignalKind> = [:int, :term]
  (tick, first) = (50ms, 5)
  signal_ticks = [first, first + 1 + rng.below(9), first + 1 + rng.below(9)]
  (held_at, held_for, is_frozen) = (rng.below(20), 1 + rng.below(20), rng.below(2) == 0)
  with_tool(() => {
    write_readings(0, 1, "S", 0s)
    jobs_take(1m)
    process = start_command("--start 2 list prepare")
    wait(200ms)
    for now in 0..80 {
      if now == held_at and is_frozen { main_host().pause(tick * held_for) }
      if now == held_at and not is_frozen { scenarios.set_disk_fault(:stalled("/proc")) }
      if now == held_at + held_for { scenarios.set_disk_fault(:ok) }
      if signal_ticks.has(now) { process.signal(kinds[rng.below(2)]) }
      wait(tick)
    }

    expect Exec.signals.is_empty() and process.exit_code() is none

    // A later one still does.
    process.signal(kinds[rng.below(2)])
    wait(200ms)
    expect process.stderr().contains("done: 0 succeeded, 2 failed\n")
  })
}

test "an aborted job that ignores SIGTERM is killed three seconds later" {
  with_tool(() => {
    Exec.register("prepare", Script { steps: [:sleep(1h)], ignores_signals: true })
    process = start_command("--start 1 list prepare")
    send(process, [:int, :int], 1s)
    wait(2800ms)
    expect Exec.signals.has(:term) and not Exec.signals.has(:kill) and process.exit_code() is none
    expect process.wait_for_exit(400ms) == 130 and Exec.signals.has(:kill)
  })
}
