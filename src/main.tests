// These tests run the real main on a simulated machine.
import exec { Script }
import server/scenarios { CommandResult, run_command, start_command, wait }

with scenarios

fn with_tool(scene: fn()) {
  scenarios.run(main, autostart: false, files: [("list", "a\nb\nc\n")], () => {
    Exec.only_scripts = true
    Exec.register("prepare", Script { steps: [:sleep(1s)] })
    scene()
  })
}

fn launches() -> List<Text> { Exec.calls.map(words => words.join(" ")) }

test "each item is launched once, in order, after the program's own arguments" {
  with_tool(() => {
    result = run_command("--start 2 list prepare --start 9")
    expect result.exit_code == 0 and result.stderr.ends_with("done: 3 succeeded, 0 failed\n")
    expect launches() == ["prepare --start 9 a", "prepare --start 9 b", "prepare --start 9 c"]
  })
}

test "the list may come from standard input, and no path passes for an option" {
  with_tool(() => {
    expect run_command("-0 - prepare", input: ['a', 0, '-', 'b', 0, 'a']).exit_code == 0
    expect launches() == ["prepare a", "prepare ./-b"]
  })
}

test "a job that fails is reported, and isn't tried again" {
  with_tool(() => {
    Exec.register("prepare", Script { code: 3 }, ["b"])
    result = run_command("list prepare")
    expect result.exit_code == 1 and launches() == ["prepare a", "prepare b", "prepare c"]
    expect result.stderr.contains("failed: the job for b exited with 3\n")
    expect result.stderr.ends_with("done: 2 succeeded, 1 failed\n")
  })
}

test "a program that can't start doesn't use up the queue" {
  with_tool(() => {
    Exec.register("prepare", Script { runnable: false }, ["b"])
    result = run_command("--start 1 list prepare")
    expect result.exit_code == 1 and launches() == ["prepare a", "prepare b"]
    expect result.stderr.ends_with("not launched: line 3 of the list onward\n")
  })
}

test "a bad list or a missing program is refused before anything runs" {
  with_tool(() => {
    expect run_command("x prepare")
      == CommandResult { exit_code: 2, stderr: "rush: \"x\": no such file or folder\n" }
    expect run_command("- prepare", input: ['a', 0])
      == CommandResult { exit_code: 2, stderr: "rush: line 1 has a NUL. Is --null missing?\n" }
    expect run_command("list absent")
      == CommandResult { exit_code: 2, stderr: "rush: can't run absent: no such file or folder\n" }
    expect run_command("list").exit_code == 2
    expect launches().is_empty()
  })
}

test "a signal lets the running jobs finish, and says where to resume" {
  with_tool(() => {
    process = start_command("--start 2 list prepare")
    wait(500ms)
    process.signal(:term)
    expect process.wait_for_exit(1m) == 143
    expect launches() == ["prepare a", "prepare b"] and Exec.signals.is_empty()
    expect process.stderr().contains("done: 2 succeeded, 0 failed\n")
    expect process.stderr().ends_with("not launched: line 3 of the list onward\n")
  })
}

test "a second signal ends the running jobs, unless it's a hangup" {
  is_hangup = each(false, true)
  with_tool(() => {
    process = start_command("--start 2 list prepare")
    for _ in 0..2 {
      wait(200ms)
      process.signal(if is_hangup { :hup } else { :int })
    }

    expect process.wait_for_exit(1m) == if is_hangup { 129 } else { 130 }
    expect process.stderr()
      .contains(if is_hangup { "2 succeeded, 0 failed" } else { "0 succeeded, 2 failed" })
  })
}
