// These tests run the real main on a simulated machine.
import exec { Script }
import random
import system { FakeEnv }
import tasks
import server/scenarios {
  CommandResult, main_host, read_file, run_command, start_command, wait, write_file,
}
import ./records
import ./end_to_end/machine {
  job_fails_at_once, job_takes, launches, refuse_once, send, with_tool, without_times, write_photos,
}

with scenarios

test "a bad list or a missing program is refused before anything runs" {
  with_tool(() => {
    expect run_command("x prepare")
      == CommandResult { exit_code: 2, stderr: "rush: \"x\": no such file or folder\n" }
    expect run_command("- prepare", input: ['a', 0])
      == CommandResult { exit_code: 2, stderr: "rush: line 1 has a NUL. Is --null missing?\n" }
    expect run_command("list absent")
      == CommandResult { exit_code: 2, stderr: "rush: can't run absent: no such file or folder\n" }
    expect run_command("list").exit_code == 2
    expect launches().is_empty()
  })
}

test "sizes that contradict each other are refused" {
  options =
    each("--min 3 --max 2", "--min 0", "--min 2 --start 1", "--max 2 --start 3", "--window 0s")
  with_tool(() => {
    expect run_command("{options} list prepare").exit_code == 2 and launches().is_empty()
  })
}

fn tuning_of(arguments: [Text], processors: Workers) -> Tuning {
  with Env = FakeEnv { arguments: arguments + ["list", "prepare"] } {
    cli.read<Options>("rush").tuning(processors)
  }
}

test "the defaults are those in README.md, and give way to the sizes that were chosen" {
  policy = Policy { min: 1, max: 24, tolerance: 5, drift: 10, max_queueing: 50 }
  expect tuning_of([], 6) == Tuning { policy, start: 6, window: 10s }
  expect tuning_of(["--max", "2"], 6).start == 2
  expect tuning_of(["--start", "30"], 6).policy.max == 30
  expect tuning_of(["--min", "30"], 6)
    == Tuning { policy: Policy { ..policy, min: 30, max: 30 }, start: 30, window: 10s }
}

// The log's lines about the journal and the run as a whole.
fn totals(stderr: Str) -> List<Text> {
  without_times(stderr).filter(line => {
    line.contains("journal") or line.cut(':').0 is "done" | "not launched"
  })
}

// What the journal j says of each photo in the list, as in "succeeded failed waiting".
fn saved_states() -> Text {
  known = records.parse(scenarios.read_file_bytes("j") else []).states
  list = read_file("list") else panic("there's a list")
  list.words().map(name => known.get(name).name).join(" ")
}

test "a run with a journal launches only what's waiting, though the list and the program change" {
  with_tool(() => {
    job_fails_at_once("b")
    first = run_command("--journal j list prepare")
    expect first.exit_code == 1 and saved_states() == "succeeded failed succeeded"

    second = run_command("--journal j --max 1 - prepare again", input: "d\nb\n\na\nd\n./a\n")
    expect second.exit_code == 1 and launches()[3..] == ["prepare again d", "prepare again ./a"]
    expect second.stderr.count("counting no bytes") == 2
    expect totals(second.stderr) == [
      "journal: 1 succeeded, 1 failed, 0 unfinished, 2 waiting",
      "done: 2 succeeded, 0 failed",
      "journal: 3 succeeded, 1 failed, 0 unfinished, 0 waiting",
    ]

    expect run_command("--journal j - prepare", input: "c\nd").exit_code == 0
    expect launches().size == 5
  })
}

test "a refused start leaves its photo waiting, and its line is that in the whole list" {
  with_tool(() => {
    write_file("list", "a\n\nb\nc\nd\ne\n")
    _ = run_command("--journal j - prepare", input: "a\nc\ne")
    refuse_once("d")
    result = run_command("--journal j --max 1 list prepare")
    expect result.exit_code == 1
      and totals(result.stderr)[1..] == [
        "done: 1 succeeded, 0 failed",
        "journal: 4 succeeded, 0 failed, 0 unfinished, 1 waiting",
        "not launched: line 5 of the list onward",
      ]
    expect saved_states() == "succeeded succeeded succeeded waiting succeeded"
  })
}

test "a start that broke off is unfinished, and a path that's too long has failed" {
  has_broken_off = each(true, false)
  with_tool(() => {
    Exec.spawn.answer_next(if has_broken_off { :timed_out } else { :failed(:too_large) })
    result = run_command("--journal j list prepare")
    expect result.exit_code == 1 and totals(result.stderr)[1].ends_with(" 1 failed")
    expect saved_states()
      == if has_broken_off { "unfinished waiting waiting" } else { "failed succeeded succeeded" }
  })
}

test "the jobs that finish after a signal are recorded, and those that are aborted are unfinished" {
  with_tool(() => {
    job_takes("b", 1h)
    process = start_command("--journal j --start 2 list prepare")
    send(process, [:int, :int], 700ms)
    expect process.wait_for_exit(1m) == 130 and saved_states() == "succeeded unfinished waiting"
    expect totals(process.stderr())[1..] == [
      "done: 1 succeeded, 1 failed",
      "journal: 1 succeeded, 0 failed, 1 unfinished, 1 waiting",
      "not launched: line 3 of the list onward",
    ]
  })
}

test "a journal that can't be opened or read is refused, and left as it was" {
  (file, message) = each(
    ("list", `list isn't a journal`),
    ("damaged", `damaged is damaged`),
    ("nowhere/j", `"nowhere/j": no such file or folder`),
  )
  with_tool(() => {
    write_file("damaged", "{records.heading}00000000 failed a\u{0}")
    before = read_file(file)
    expect run_command("--journal {file} list prepare")
      == CommandResult { exit_code: 2, stderr: "rush: {message}\n" }
    expect launches().is_empty() and read_file(file) == before
  })
}

test "a journal is in use during a run, and not once that's killed" {
  with_tool(() => {
    process = start_command("--journal j --max 1 list prepare")
    wait(1500ms)
    expect run_command("--journal j list prepare")
      == CommandResult { exit_code: 2, stderr: "rush: j is in use by another run\n" }
    process.signal(:kill)
    expect run_command("--journal j list prepare").exit_code == 1
    expect launches() == ["prepare a", "prepare b", "prepare c"]
    expect saved_states() == "succeeded unfinished succeeded"
  })
}

fn leave_room(bytes: Int) {
  main_host().edit_disk(disk => { disk.free_bytes = bytes })
}

test "a full disk is logged once and stops the launches, and the running jobs finish" {
  is_freed = each(true, false)
  with_tool(() => {
    job_takes("b", 2s)
    process = start_command("--journal j --start 2 list prepare")
    wait(500ms)
    leave_room(5)
    wait(1s)
    if is_freed { leave_room(1000) }
    expect process.wait_for_exit(1m) == 1 and launches().size == 2 and Exec.signals.is_empty()
    recorded = if is_freed { 1 } else { 0 }
    expect totals(process.stderr())[1..] == [
      "warning: the journal can't be written: the disk is full",
      "done: 2 succeeded, 0 failed",
      "journal: {recorded} succeeded, 0 failed, {2 - recorded} unfinished, 1 waiting",
      "not launched: line 3 of the list onward",
    ]
  })
}

test "a photo whose launch can't be recorded isn't launched" {
  with_tool(() => {
    write_file("j", "")
    leave_room(0)
    result = run_command("--journal j list prepare")
    expect result.exit_code == 1 and launches().is_empty()
    expect result.stderr.ends_with("not launched: line 1 of the list onward\n")
  })
}

test "no file is written but the journal" {
  has_journal = each(true, false)
  with_tool(() => {
    options = if has_journal { "--journal j " } else { "" }
    expect run_command("{options}list prepare").exit_code == 0
    expect main_host().edit_disk(disk => disk.files.keys()).sorted().join(" ")
      == if has_journal { "j list" } else { "list" }
  })
}

// Lists p0, p1 and so on, and gives them these states in the journal j.
fn write_journal(earlier: [State]) {
  write_photos(earlier.size)
  var bytes = copy records.heading.bytes
  for number, state in earlier {
    if state is not :waiting { bytes.extend(records.encode("p{number}", state)) }
  }

  write_file("j", bytes)
}

test "each retry option adds the photos that were in its state, once each and in the list's order" {
  (options, launched) = each(
    ("", "p2"),
    ("--retry-failed ", "p1 p2 p4"),
    ("--retry-unfinished ", "p0 p2"),
    ("--retry-unfinished --retry-failed ", "p0 p1 p2 p4"),
  )
  with_tool(() => {
    write_journal([:unfinished, :failed, :waiting, :succeeded, :failed])
    job_fails_at_once("p2")
    expect run_command("--journal j --max 1 {options}list prepare").exit_code == 1
    expect Exec.calls.map(words => copy words[1]).join(" ") == launched
  })
}

test "a retry that's refused leaves its photo's state as it was, even if the disk is then full" {
  state = each(State.failed, State.unfinished)
  with_tool(() => {
    write_journal([state])
    before = read_file("j")
    refuse_once("p0")
    leave_room(records.encode("p0", :unfinished).size)
    command = "--journal j --retry-failed --retry-unfinished list prepare"
    expect run_command(command).exit_code == 1 and launches().size == 1 and read_file("j") == before

    leave_room(1000)
    expect run_command(command).exit_code == 0 and saved_states() == "succeeded"
  })
}

test "a retry option is refused without a journal" {
  option = each("--retry-failed", "--retry-unfinished")
  with_tool(() => {
    result = run_command("{option} list prepare")
    expect result.exit_code == 2 and result.stderr.contains("needs --journal")
    expect launches().is_empty()
  })
}

test "--show prints the list's photos in a state, once each and in its order" {
  (state, stdout) =
    each(("succeeded", "p3\np0\n"), ("failed", "p1\n"), ("unfinished", ""), ("waiting", "-x\n"))
  with_tool(() => {
    write_journal([:succeeded, :failed, :unfinished, :succeeded])
    expect run_command("--journal j --show {state} -", input: "-x\np3\n\np1\np0\np3")
      == CommandResult { stdout }
    expect launches().is_empty()
  })
}

test "--show spells each path as the list does, and leaves a record that was cut short" {
  odd = concat(["a\nb\u{0}a\\nb\u{0}caf", [0xe9, 0], "-x\u{0}\u{10fee9}\r\u{0}"])
  with_tool(() => {
    write_file("odd", odd)
    expect run_command("--journal j -0 --max 1 - prepare", input: concat([odd, "z"])).exit_code == 0
    var torn = scenarios.read_file_bytes("j") else panic("the run made it")
    _ = torn.pop()
    write_file("j", torn)
    process = start_command("--journal j --null --show succeeded odd")
    expect process.wait_for_exit(1m) == 0 and process.stdout_bytes() == odd
    expect scenarios.read_file_bytes("j") == torn

    write_file("list", "a\n-x\nz\nb\n")
    expect run_command("--journal j list prepare").exit_code == 1
    expect launches()[6..] == ["prepare a", "prepare b"]
    expect saved_states() == "succeeded succeeded unfinished succeeded"
  })
}

test "--show works during a run, whose running jobs are unfinished" {
  with_tool(() => {
    process = start_command("--journal j --max 1 list prepare")
    wait(1500ms)
    expect run_command("--journal j --show unfinished list") == CommandResult { stdout: "b\n" }
    expect process.wait_for_exit(1m) == 0
  })
}

test "--show is refused unless it has just a journal, a state and a list" {
  arguments = each(
    "--show waiting list",
    "--journal absent --show waiting list",
    "--journal list --show waiting list",
    "--journal . --show waiting list",
    "--journal j --show lost list",
    "--journal j --show waiting list prepare",
    "--journal j --show waiting --retry-failed list",
    "--journal j --show waiting --retry-unfinished list",
  )
  with_tool(() => {
    write_file("j", "")
    result = run_command(arguments)
    expect result.exit_code == 2 and result.stdout == "" and launches().is_empty()
    expect run_command("--journal j --show waiting list") == CommandResult { stdout: "a\nb\nc\n" }
    expect read_file("j") == "" and read_file("absent") is none
  })
}

fn attempts_at(name: Str) -> Int { launches().count(launch => launch == "prepare {name}") }

test "however runs end, only due photos are launched, and no state is made up" (seed: u64) {
  var rng = random.new(seed)
  count = 12
  names = List.filled_by(count, number => "p{number}")
  with_tool(() => {
    write_journal(List.filled(count, State.waiting))
    for _ in 0..4 {
      // Each photo's job succeeds, fails or is always refused, for the whole of this run.
      scripts = names.map(_ => Script {
        code: rng.below(2),
        runnable: rng.below(12) > 0,
        steps: [:sleep(1ms * rng.below(40))],
      })

      for number, name in names { Exec.register("prepare", scripts[number], [name]) }
      retried = ["failed", "unfinished"].filter(_ => rng.below(3) == 0)
      options = retried.map(state => "--retry-{state} ").join("")
      (most, is_short_of_room) = (1 + rng.below(4), rng.below(4) == 0)
      leave_room(if is_short_of_room { rng.below(300) } else { 10_000 })
      (states_before, attempts_before) = (saved_states(), names.map(name => attempts_at(name)))

      process = start_command("--journal j --max {most} {options}list prepare")
      wait(1ms * rng.below(300))
      if process.exit_code() is none {
        process.signal(if rng.below(3) == 0 { :term } else { :kill })
      }

      exit_code = process.wait_for_exit(1m)

      states_after = saved_states()
      (before, after) = (states_before.words().list(), states_after.words().list())
      var newly_unfinished = 0
      for number, script in scripts {
        starts = if script.runnable {
          attempts_at(names[number]) - attempts_before[number]
        } else {
          0
        }

        is_due = before[number] == "waiting" or retried.has(before[number])
        expect starts <= if is_due { 1 } else { 0 }
        if after[number] == "unfinished" and is_due {
          if starts == 1 or before[number] != "unfinished" { newly_unfinished += 1 }
        } else if starts == 1 {
          expect after[number] == if script.code == 0 { "succeeded" } else { "failed" }
        } else {
          expect after[number] == before[number]
        }
      }

      expect newly_unfinished <= if exit_code == 137 or is_short_of_room { most } else { 0 }
      if exit_code is not some(137 | 143) {
        expect exit_code == if after.all(state => state == "succeeded") { 0 } else { 1 }
      }
    }
  })
}

test "a kill or a disk fault at any file operation launches no photo twice" {
  with_tool(() => {
    job_fails_at_once("b")
    command = "--journal j --max 1 list prepare"

    // The journal needn't survive a power cut.
    first = simulate(except: [:power_loss], () => run_command(command))
    expect run_command(command).exit_code == 1

    saved = saved_states()
    expect saved.count("unfinished") <= 1
    for number, state in saved.words().list() {
      name = ["a", "b", "c"][number]
      expect attempts_at(name) <= 1
      if state != "unfinished" {
        // A fault may kill a job or change its exit code, and then it has really failed.
        has_failed = name == "b"
          or ["was killed", "exited with"].any(how => first.stderr.contains("for {name} {how}"))
        expect attempts_at(name) == 1 and state == if has_failed { "failed" } else { "succeeded" }
      }
    }
  })
}

test "runs that start at the same time launch each photo once between them" {
  with_tool(() => {
    results =
      simulate(only: [], () => tasks.map_index(3, _ => run_command("--journal j list prepare")))
    expect launches() == ["prepare a", "prepare b", "prepare c"]
    for result in results {
      expect result.exit_code == if result.stderr.contains("in use") { 2 } else { 0 }
    }
  })
}
