// Runs that keep a journal: what they launch and record, however they end.
import exec { Script }
import random
import tasks
import server/scenarios {
  CommandResult, main_host, read_file, run_command, start_command, wait, write_file,
}
import /src/records
import /src/states { State }
import ./machine {
  job_fails_at_once, job_takes, launches, refuse_once, saved_states, send, with_tool, without_times,
  write_journal,
}

with scenarios

// The log's lines about the journal and the run as a whole.
fn totals(stderr: Str) -> List<Text> {
  without_times(stderr).filter(line => {
    line.contains("journal") or line.cut(':').0 is "done" | "not launched"
  })
}

fn leave_room(bytes: Int) {
  main_host().edit_disk(disk => { disk.free_bytes = bytes })
}

fn attempts_at(name: Str) -> Int { launches().count(launch => launch == "prepare {name}") }

test "a run with a journal launches only what's waiting, though the list and the program change" {
  with_tool(() => {
    job_fails_at_once("b")
    first = run_command("--journal j list prepare")
    expect first.exit_code == 1 and saved_states() == "succeeded failed succeeded"

    second = run_command("--journal j --max 1 - prepare again", input: "d\nb\n\na\nd\n./a\n")
    expect second.exit_code == 1 and launches()[3..] == ["prepare again d", "prepare again ./a"]
    expect second.stderr.count("counting no bytes") == 2
    expect totals(second.stderr) == [
      "journal: 1 succeeded, 1 failed, 0 unfinished, 2 waiting",
      "done: 2 succeeded, 0 failed",
      "journal: 3 succeeded, 1 failed, 0 unfinished, 0 waiting",
    ]

    expect run_command("--journal j - prepare", input: "c\nd").exit_code == 0
    expect launches().size == 5
  })
}

test "each retry option adds the items that were in its state, once each and in the list's order" {
  (options, launched) = each(
    ("", "p2"),
    ("--retry-failed ", "p1 p2 p4"),
    ("--retry-unfinished ", "p0 p2"),
    ("--retry-unfinished --retry-failed ", "p0 p1 p2 p4"),
  )
  with_tool(() => {
    write_journal([:unfinished, :failed, :waiting, :succeeded, :failed])
    job_fails_at_once("p2")
    expect run_command("--journal j --max 1 {options}list prepare").exit_code == 1
    expect Exec.calls.map(words => copy words[1]).join(" ") == launched
  })
}

test "no file is written but the journal" {
  has_journal = each(true, false)
  with_tool(() => {
    options = if has_journal { "--journal j " } else { "" }
    expect run_command("{options}list prepare").exit_code == 0
    expect main_host().edit_disk(disk => disk.files.keys()).sorted().join(" ")
      == if has_journal { "j list" } else { "list" }
  })
}

test "the jobs that finish after a signal are recorded, and those that are aborted are unfinished" {
  with_tool(() => {
    job_takes("b", 1h)
    process = start_command("--journal j --start 2 list prepare")
    send(process, [:int, :int], 700ms)
    expect process.wait_for_exit(1m) == 130 and saved_states() == "succeeded unfinished waiting"
    expect totals(process.stderr())[1..] == [
      "done: 1 succeeded, 1 failed",
      "journal: 1 succeeded, 0 failed, 1 unfinished, 1 waiting",
      "not launched: line 3 of the list onward",
    ]
  })
}

test "a start that broke off is unfinished, and a path that's too long has failed" {
  has_broken_off = each(true, false)
  with_tool(() => {
    Exec.spawn.answer_next(if has_broken_off { :timed_out } else { :failed(:too_large) })
    result = run_command("--journal j list prepare")
    expect result.exit_code == 1 and totals(result.stderr)[1].ends_with(" 1 failed")
    expect saved_states()
      == if has_broken_off { "unfinished waiting waiting" } else { "failed succeeded succeeded" }
  })
}

test "a refused start leaves its item waiting, and its line is that in the whole list" {
  with_tool(() => {
    write_file("list", "a\n\nb\nc\nd\ne\n")
    _ = run_command("--journal j - prepare", input: "a\nc\ne")
    refuse_once("d")
    result = run_command("--journal j --max 1 list prepare")
    expect result.exit_code == 1
      and totals(result.stderr)[1..] == [
        "done: 1 succeeded, 0 failed",
        "journal: 4 succeeded, 0 failed, 0 unfinished, 1 waiting",
        "not launched: line 5 of the list onward",
      ]
    expect saved_states() == "succeeded succeeded succeeded waiting succeeded"
  })
}

test "a retry that's refused leaves its item's state as it was, even if the disk is then full" {
  state = each(State.failed, State.unfinished)
  with_tool(() => {
    write_journal([state])
    before = read_file("j")
    refuse_once("p0")
    leave_room(records.encode("p0", :unfinished).size)
    command = "--journal j --retry-failed --retry-unfinished list prepare"
    expect run_command(command).exit_code == 1 and launches().size == 1 and read_file("j") == before

    leave_room(1000)
    expect run_command(command).exit_code == 0 and saved_states() == "succeeded"
  })
}

test "a journal that can't be opened or read is refused, and left as it was" {
  (file, message) = each(
    ("list", `list isn't a journal`),
    ("damaged", `damaged is damaged`),
    ("nowhere/j", `"nowhere/j": no such file or folder`),
  )
  with_tool(() => {
    write_file("damaged", "{records.heading}00000000 failed a\u{0}")
    before = read_file(file)
    expect run_command("--journal {file} list prepare")
      == CommandResult { exit_code: 2, stderr: "rush: {message}\n" }
    expect launches().is_empty() and read_file(file) == before
  })
}

test "a journal that has had one byte written over is refused, and left as it was" {
  with_tool(() => {
    expect run_command("--journal j list prepare").exit_code == 0
    var bytes = scenarios.read_file_bytes("j") else panic("the run made it")
    bytes[30] = 'X'
    write_file("j", bytes)
    expect run_command("--journal j list prepare")
      == CommandResult { exit_code: 2, stderr: "rush: j is damaged\n" }
    expect launches().size == 3 and scenarios.read_file_bytes("j") == bytes
  })
}

test "a journal is in use during a run, and not once that's killed" {
  with_tool(() => {
    process = start_command("--journal j --max 1 list prepare")
    wait(1500ms)
    expect run_command("--journal j list prepare")
      == CommandResult { exit_code: 2, stderr: "rush: j is in use by another run\n" }
    process.signal(:kill)
    expect run_command("--journal j list prepare").exit_code == 1
    expect launches() == ["prepare a", "prepare b", "prepare c"]
    expect saved_states() == "succeeded unfinished succeeded"
  })
}

test "runs that start at the same time launch each item once between them" {
  with_tool(() => {
    results =
      simulate(only: [], () => tasks.map_index(3, _ => run_command("--journal j list prepare")))
    expect launches() == ["prepare a", "prepare b", "prepare c"]
    for result in results {
      expect result.exit_code == if result.stderr.contains("in use") { 2 } else { 0 }
    }
  })
}

test "a full disk is logged once and stops the launches, and the running jobs finish" {
  is_freed = each(true, false)
  with_tool(() => {
    job_takes("b", 2s)
    process = start_command("--journal j --start 2 list prepare")
    wait(500ms)
    leave_room(5)
    wait(1s)
    if is_freed { leave_room(1000) }
    expect process.wait_for_exit(1m) == 1 and launches().size == 2 and Exec.signals.is_empty()
    recorded = if is_freed { 1 } else { 0 }
    expect totals(process.stderr())[1..] == [
      "warning: the journal can't be written: the disk is full",
      "done: 2 succeeded, 0 failed",
      "journal: {recorded} succeeded, 0 failed, {2 - recorded} unfinished, 1 waiting",
      "not launched: line 3 of the list onward",
    ]
  })
}

test "an item whose launch can't be recorded isn't launched" {
  with_tool(() => {
    write_file("j", "")
    leave_room(0)
    result = run_command("--journal j list prepare")
    expect result.exit_code == 1 and launches().is_empty()
    expect result.stderr.ends_with("not launched: line 1 of the list onward\n")
  })
}

test "a kill or a disk fault at any file operation launches no item twice" {
  with_tool(() => {
    job_fails_at_once("b")
    command = "--journal j --max 1 list prepare"

    // The journal needn't survive a power cut.
    first = simulate(except: [:power_loss], () => run_command(command))
    expect run_command(command).exit_code == 1

    saved = saved_states()
    expect saved.count("unfinished") <= 1
    for number, state in saved.words().list() {
      name = ["a", "b", "c"][number]
      expect attempts_at(name) <= 1
      if state != "unfinished" {
        // A fault may kill a job or change its exit code, and then it has really failed.
        has_failed = name == "b"
          or ["was killed", "exited with"].any(how => first.stderr.contains("for {name} {how}"))
        expect attempts_at(name) == 1 and state == if has_failed { "failed" } else { "succeeded" }
      }
    }
  })
}

test "however runs end, only due items are launched, and no state is made up" (seed: u64) {
  var rng = random.new(seed)
  count = 12
  names = List.filled_by(count, number => "p{number}")
  with_tool(() => {
    write_journal(List.filled(count, State.waiting))
    for _ in 0..4 {
      // Each item's job succeeds, fails or is always refused, for the whole of this run.
      scripts = names.map(_ => Script {
        code: rng.below(2),
        runnable: rng.below(12) > 0,
        steps: [:sleep(1ms * rng.below(40))],
      })

      for number, name in names { Exec.register("prepare", scripts[number], [name]) }
      retried = ["failed", "unfinished"].filter(_ => rng.below(3) == 0)
      options = retried.map(state => "--retry-{state} ").join("")
      (most, is_short_of_room) = (1 + rng.below(4), rng.below(4) == 0)
      leave_room(if is_short_of_room { rng.below(300) } else { 10_000 })
      (states_before, attempts_before) = (saved_states(), names.map(name => attempts_at(name)))

      process = start_command("--journal j --max {most} {options}list prepare")
      wait(1ms * rng.below(300))
      if process.exit_code() is none {
        process.signal(if rng.below(3) == 0 { :term } else { :kill })
      }

      exit_code = process.wait_for_exit(1m)

      states_after = saved_states()
      (before, after) = (states_before.words().list(), states_after.words().list())
      var newly_unfinished = 0
      for number, script in scripts {
        starts = if script.runnable {
          attempts_at(names[number]) - attempts_before[number]
        } else {
          0
        }

        is_due = before[number] == "waiting" or retried.has(before[number])
        expect starts <= if is_due { 1 } else { 0 }
        if after[number] == "unfinished" and is_due {
          if starts == 1 or before[number] != "unfinished" { newly_unfinished += 1 }
        } else if starts == 1 {
          expect after[number] == if script.code == 0 { "succeeded" } else { "failed" }
        } else {
          expect after[number] == before[number]
        }
      }

      expect newly_unfinished <= if exit_code == 137 or is_short_of_room { most } else { 0 }
      if exit_code is not some(137 | 143) {
        expect exit_code == if after.all(state => state == "succeeded") { 0 } else { 1 }
      }
    }
  })
}
