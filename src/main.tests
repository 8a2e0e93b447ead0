// The options, and what's refused before anything runs. The tests of a whole run are in
// end_to_end/.
import system { FakeEnv }
import server/scenarios { CommandResult, run_command }
import ./end_to_end/machine { launches, with_tool }

with scenarios

test "a bad list or a missing program is refused before anything runs" {
  with_tool(() => {
    expect run_command("x prepare")
      == CommandResult { exit_code: 2, stderr: "rush: \"x\": no such file or folder\n" }
    expect run_command("- prepare", input: ['a', 0])
      == CommandResult { exit_code: 2, stderr: "rush: line 1 has a NUL. Is --null missing?\n" }
    expect run_command("list absent")
      == CommandResult { exit_code: 2, stderr: "rush: can't run absent: no such file or folder\n" }
    expect run_command("list").exit_code == 2
    expect launches().is_empty()
  })
}

test "options that are out of range or contradict each other are refused" {
  options = each(
    "--min 3 --max 2",
    "--min 0",
    "--min 2 --start 1",
    "--max 2 --start 3",
    "--window 0s",
    "--tolerance 101",
  )
  with_tool(() => {
    expect run_command("{options} list prepare").exit_code == 2 and launches().is_empty()
  })
}

fn tuning_of(arguments: [Text], processors: Workers) -> Tuning {
  with Env = FakeEnv { arguments: arguments + ["list", "prepare"] } {
    cli.read<Options>("rush").tuning(processors)
  }
}

test "the defaults are those in README.md, and give way to the sizes that were chosen" {
  policy = Policy { min: 1, max: 24, tolerance: 5, drift: 10, max_queueing: 50 }
  expect tuning_of([], 6) == Tuning { policy, start: 6, window_length: 10s }
  expect tuning_of(["--max", "2"], 6).start == 2
  expect tuning_of(["--start", "30"], 6).policy.max == 30
  expect tuning_of(["--min", "30"], 6)
    == Tuning { policy: Policy { ..policy, min: 30, max: 30 }, start: 30, window_length: 10s }
}

test "a retry option is refused without a journal" {
  option = each("--retry-failed", "--retry-unfinished")
  with_tool(() => {
    result = run_command("{option} list prepare")
    expect result.exit_code == 2 and result.stderr.contains("needs --journal")
    expect launches().is_empty()
  })
}
