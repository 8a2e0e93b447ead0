// These tests run the real main on a simulated machine.
import server/scenarios { CommandResult, run_command }

fn with_tool(scene: fn()) {
  scenarios.run(main, autostart: false, files: [("list", "a\nb\n")], scene)
}

test "the list comes from a file or from standard input" with scenarios {
  with_tool(() => {
    expect run_command("list") == CommandResult { stderr: "2 items\n" }
    expect run_command("-0 -", input: ['a', 0, 'b', 0, 'c'])
      == CommandResult { stderr: "3 items\n" }
  })
}

test "a list that can't be read is refused" with scenarios {
  with_tool(() => {
    expect run_command("x")
      == CommandResult { exit_code: 2, stderr: "rush: \"x\": no such file or folder\n" }
    expect run_command("-", input: ['a', 0])
      == CommandResult { exit_code: 2, stderr: "rush: line 1 has a NUL. Is --null missing?\n" }
  })
}
