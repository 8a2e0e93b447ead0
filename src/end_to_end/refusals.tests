// Starts that the system refuses, or that break off.
import exec { Script }
import random
import system
import unix
import server/scenarios { run_command, start_command, wait }
import ./machine { job_takes, launches, log_of, refuse_once, with_tool, without_times, write_items }

with scenarios

test "a program that can't start doesn't use up the queue" {
  // In the larger pool, b is first refused while a is running.
  (size, attempts) = each((1, 1), (3, 2))
  with_tool(() => {
    Exec.register("prepare", Script { runnable: false }, ["b"])
    result = run_command("--start {size} list prepare")
    expect result.exit_code == 1
      and launches().join(", ") == "prepare a{", prepare b".repeat(attempts)}"
    expect result.stderr.count("warning: the job for b couldn't start: it isn't a program\n")
      == attempts
    expect result.stderr.contains("done: 1 succeeded, 0 failed\n")
    expect result.stderr.ends_with("not launched: line 2 of the list onward\n")
  })
}

test "a start that the system refused is tried again, whatever the reason" {
  (cause, number) =
    each((system.FsError.busy, 11), (system.FsError.other, 12), (system.FsError.too_many, 24))
  with_tool(() => {
    job_takes("b", 2s)
    process = start_command("--start 2 list prepare")
    wait(500ms)
    Exec.spawn.answer_next(:failed(cause))
    FileInfo.take_cause.answer_next(unix.SystemError { number })
    expect process.wait_for_exit(1m) == 0
    expect process.stderr().contains("warning: the job for c couldn't start: {cause}\n")
  })
}

test "a refused start is tried again each time that a job ends, and not before" {
  with_tool(() => {
    job_takes("b", 2s)
    for _ in 0..2 { refuse_once("c") }
    process = start_command("--min 3 list prepare")
    wait(500ms)
    for attempts in 3..=5 {
      expect launches().size == attempts
      wait(1s)
    }

    expect process.wait_for_exit(1m) == 0
    expect process.stderr().count("counting no bytes for \"c\"") == 1
  })
}

test "a refusal ends a trial of a larger pool, and not the run" {
  with_tool(() => {
    // The trial begins by launching p10, p11 and p12.
    write_items(16)
    refuse_once("p12")
    expect log_of("--start 2 --window 4s")[2..] == [
      "try: 3 workers in place of 2",
      "warning: the job for p12 couldn't start: it isn't a program",
      "abandon: the trial of 3 had a start refused",
      "baseline: 2 workers",
      "done: 16 succeeded, 0 failed",
    ]
    expect launches()[11..15] == ["prepare p11", "prepare p12", "prepare p12", "prepare p13"]
  })
}

test "refusals are logged once between measurements, and don't end a smaller pool's trial" {
  with_tool(() => {
    write_items(48)
    for name in ["p3", "p6", "p27", "p31"] { refuse_once(name) }
    expect log_of("--start 4 --max 4 --window 4s").map(line => copy line.cut(':').0)
      == ["baseline", "warning", "measured", "try", "warning", "measured", "return", "done"]
  })
}

test "a start that broke off may have run, so it's neither tried again nor left to resume" {
  with_tool(() => {
    Exec.spawn.answer_next(:timed_out)
    result = run_command("list prepare")
    expect result.exit_code == 1 and launches().is_empty()
    expect without_times(result.stderr).last_items(3) == [
      "failed: the job for a may not have started: it's busy",
      "done: 0 succeeded, 1 failed",
      "not launched: line 2 of the list onward",
    ]
  })
}

// Draws refusals, job lengths, a pool and the time of a signal.
fn check_run_with_refusals(seed: u64) {
  var rng = random.new(seed)
  count = 40
  lengths = List.filled_by(count, _ => 1ms * (10 + rng.below(50)))
  refusals = List.filled_by(count, _ => if rng.below(8) == 0 { 1 + rng.below(3) } else { 0 })
  (start, signal_after) = (1 + rng.below(6), 1ms * (50 + rng.below(1000)))
  with_tool(() => {
    write_items(count)
    for number, length in lengths {
      job_takes("p{number}", length)
      for _ in 0..refusals[number] { refuse_once("p{number}") }
    }

    process = start_command("--start {start} --window 50ms list prepare")
    wait(signal_after)
    is_signaled = process.exit_code() is none
    if is_signaled { process.signal(:term) }
    exit_code = process.wait_for_exit(1m)

    resume_at = process.stderr().cut_text("not launched: line ").1?.words().first()?.to_int()
    done = (resume_at else count + 1) - 1
    for number in 0..count {
      attempts = launches().count(launch => launch == "prepare p{number}")
      expect max(attempts - refusals[number], 0) == if number < done { 1 } else { 0 }
    }

    expect Exec.calls.map(words => words[1][1..].to_int() else panic("it's p1, say")).is_sorted()
    expect process.stderr().contains("done: {done} succeeded, 0 failed\n")
    expect exit_code == if is_signaled { 143 } else if done < count { 1 } else { 0 }
  })
}

test "whatever is refused, items before the resume line start once, and no others" (seed: u64) {
  check_run_with_refusals(seed)
}

test "a drawn signal that came during the last refusal isn't lost" {
  check_run_with_refusals(7628489960734357134)
}
