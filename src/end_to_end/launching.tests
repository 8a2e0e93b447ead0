// Running the list: which jobs are started, with what, and how many at once.
import random
import server/scenarios { run_command }
import ./machine { job_fails_at_once, launches, planned_size, with_tool }
import ./ticks { TickedRun }

with scenarios

test "each item is launched once, in order, after the program's own arguments" {
  with_tool(() => {
    result = run_command("--start 2 list prepare --start 9")
    expect result.exit_code == 0 and result.stderr.ends_with("done: 3 succeeded, 0 failed\n")
    expect launches() == ["prepare --start 9 a", "prepare --start 9 b", "prepare --start 9 c"]
  })
}

test "the list may come from standard input, and no path passes for an option" {
  with_tool(() => {
    expect run_command("-0 - prepare", input: ['a', 0, '-', 'b', 0, 'a']).exit_code == 0
    expect launches() == ["prepare a", "prepare ./-b"]
  })
}

test "only empty lines and exact repeats are skipped" {
  with_tool(() => {
    list = "-x\n+y\n\n@z\na\n./a\na\nd/./e\n b "
    expect run_command("--max 1 - prepare --max", input: list).exit_code == 0
    expect launches()
      == ["./-x", "./+y", "./@z", "a", "./a", "d/./e", " b "].map(path => "prepare --max {path}")
  })
}

test "a job gets its path as it's listed, or with ./ if that's needed" (choices: List<u8>) {
  pieces: List<Text> = ["/", "/.", ".", "a", "-", "+", "@", " ", "\\", ":", "é"]
  name = choices.first_items(12).map(choice => copy pieces[choice % pieces.size]).join("") + "x"
  with_tool(() => {
    expect run_command("- prepare", input: name).exit_code == 0
    is_like_an_option = ["-", "+", "@"].any(sign => name.starts_with(sign))
    expect launches() == [if is_like_an_option { "prepare ./{name}" } else { "prepare {name}" }]
  })
}

test "an item whose file is missing is launched with a warning, and an empty list is no error" {
  with_tool(() => {
    expect run_command("- prepare", input: "gone").stderr
      .contains("warning: counting no bytes for \"gone\": no such file or folder")
    expect run_command("- prepare").exit_code == 0 and launches() == ["prepare gone"]
  })
}

test "a job that fails is reported, and isn't tried again" {
  code = each(1, 2, 3, 255)
  with_tool(() => {
    job_fails_at_once("b", code)
    result = run_command("list prepare")
    expect result.exit_code == 1 and launches() == ["prepare a", "prepare b", "prepare c"]
    expect result.stderr.contains("failed: the job for b exited with {code}\n")
    expect result.stderr.ends_with("done: 2 succeeded, 1 failed\n")
  })
}

test "with any mix of jobs, the pool is refilled to the logged size, and no further" (seed: u64) {
  var rng = random.new(seed)
  count = 90
  lengths = List.filled_by(count, _ => 1 + rng.below(6))
  codes = List.filled_by(count, _ => if rng.below(10) == 0 { 1 } else { 0 })
  options = "--min 2 --max 5 --start {2 + rng.below(4)} --window 50ms --drift 50"
  with_tool(() => {
    var run = TickedRun.start(options, 10ms, lengths, codes)
    while run.next_tick() {
      size = planned_size(run.log())
      expect 2 <= size <= 5 and run.running() <= 5
      expect run.running() >= size or not run.has_waiting()
      expect run.running() <= size or not run.has_just_launched()
    }

    expect run.spans.map(span => span.end).max() == run.now and Exec.signals.is_empty()
    expect launches() == List.filled_by(count, number => "prepare p{number}")
    expect run.process.stderr().contains("return: ")
    expect run.process.stderr().ends_with("{count - codes.sum()} succeeded, {codes.sum()} failed\n")
  })
}
