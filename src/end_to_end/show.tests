// --show, which prints the items that the journal has in one state.
import server/scenarios { CommandResult, read_file, run_command, start_command, wait, write_file }
import ./machine { launches, saved_states, with_tool, write_journal }

with scenarios

test "--show prints the list's items in a state, once each and in its order" {
  (state, stdout) =
    each(("succeeded", "p3\np0\n"), ("failed", "p1\n"), ("unfinished", ""), ("waiting", "-x\n"))
  with_tool(() => {
    write_journal([:succeeded, :failed, :unfinished, :succeeded])
    expect run_command("--journal j --show {state} -", input: "-x\np3\n\np1\np0\np3")
      == CommandResult { stdout }
    expect launches().is_empty()
  })
}

test "--show spells each path as the list does, and leaves a record that was cut short" {
  odd = concat(["a\nb\u{0}a\\nb\u{0}caf", [0xe9, 0], "-x\u{0}\u{10fee9}\r\u{0}"])
  with_tool(() => {
    write_file("odd", odd)
    expect run_command("--journal j -0 --max 1 - prepare", input: concat([odd, "z"])).exit_code == 0
    var torn = scenarios.read_file_bytes("j") else panic("the run made it")
    _ = torn.pop()
    write_file("j", torn)
    process = start_command("--journal j --null --show succeeded odd")
    expect process.wait_for_exit(1m) == 0 and process.stdout_bytes() == odd
    expect scenarios.read_file_bytes("j") == torn

    write_file("list", "a\n-x\nz\nb\n")
    expect run_command("--journal j list prepare").exit_code == 1
    expect launches()[6..] == ["prepare a", "prepare b"]
    expect saved_states() == "succeeded succeeded unfinished succeeded"
  })
}

test "--show works during a run, whose running jobs are unfinished" {
  with_tool(() => {
    process = start_command("--journal j --max 1 list prepare")
    wait(1500ms)
    expect run_command("--journal j --show unfinished list") == CommandResult { stdout: "b\n" }
    expect process.wait_for_exit(1m) == 0
  })
}

test "--show is refused unless it has just a journal, a state and a list" {
  arguments = each(
    "--show waiting list",
    "--journal absent --show waiting list",
    "--journal list --show waiting list",
    "--journal . --show waiting list",
    "--journal j --show lost list",
    "--journal j --show waiting list prepare",
    "--journal j --show waiting --retry-failed list",
    "--journal j --show waiting --retry-unfinished list",
  )
  with_tool(() => {
    write_file("j", "")
    result = run_command(arguments)
    expect result.exit_code == 2 and result.stdout == "" and launches().is_empty()
    expect run_command("--journal j --show waiting list") == CommandResult { stdout: "a\nb\nc\n" }
    expect read_file("j") == "" and read_file("absent") is none
  })
}
