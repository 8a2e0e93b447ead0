// What the end-to-end tests share. They run the real main on a simulated machine, and each file
// beside this one has the tests of one subject.
import exec { Script }
import sim
import unix
import server/scenarios { HostProcess, read_file, run_command, wait, write_file }
import /src/main
import /src/records
import /src/states { State }

with scenarios

// The machine has a list of a, b and c, and the program `prepare`, whose jobs take a second.
pub fn with_tool(scene: fn()) {
  scenarios.run(main.main, autostart: false, files: [("list", "a\nb\nc\n")], () => {
    Exec.only_scripts = true
    jobs_take(1s)
    scene()
  })
}

// Lists the items p0, p1 and so on, and gives their files these sizes.
pub fn write_items_of(sizes: [Int]) {
  names = List.filled_by(sizes.size, number => "p{number}")
  for number, name in names { write_file(name, "x".repeat(sizes[number])) }
  write_file("list", names.join("\n"))
}

pub fn write_items(count: Size) { write_items_of(List.filled(count, 1000)) }

// This is for every job that isn't given a time of its own.
pub fn jobs_take(length: Duration, code: Int = 0) {
  Exec.register("prepare", Script { code, steps: [:sleep(length)] })
}

pub fn job_takes(name: Str, length: Duration, code: Int = 0) {
  Exec.register("prepare", Script { code, steps: [:sleep(length)] }, [name])
}

pub fn job_fails_at_once(name: Str, code: Int = 1) {
  Exec.register("prepare", Script { code }, [name])
}

// Has the next start of this item's job refused.
pub fn refuse_once(name: Str) {
  Exec.register_once("prepare", Script { runnable: false }, [name])
}

// The command of each start so far, even one that was refused.
pub fn launches() -> List<Text> { Exec.calls.map(words => words.join(" ")) }

// FakeExec numbers its children in order, from here.
pub const first_pid = 4_000_001

// Has /proc show the jobs for items `first` to `last` in this state, each having queued this long.
pub fn write_readings(first: Int, last: Int, state: Str, queued: Duration) {
  for number in first..=last {
    pid = first_pid + number
    folder = "/proc/{pid}/task/{pid}"
    write_file("{folder}/stat", "{pid} (prepare) {state} 1\n")
    write_file("{folder}/schedstat", "0 {queued.micros() * 1000} 0\n")
    write_file("{folder}/children", "")
  }
}

// Lists p0, p1 and so on, and gives them these states in the journal j.
pub fn write_journal(earlier: [State]) {
  write_items(earlier.size)
  var bytes = copy records.heading.bytes
  for number, state in earlier {
    if state is not :waiting { bytes.extend(records.encode("p{number}", state)) }
  }

  write_file("j", bytes)
}

// What the journal j says of each item in the list, as in "succeeded failed waiting".
pub fn saved_states() -> Text {
  known = records.parse(scenarios.read_file_bytes("j") else []).states
  list = read_file("list") else panic("there's a list")
  list.words().map(name => known.get(name).name).join(" ")
}

// Sends each signal after a pause of its own.
pub fn send(process: HostProcess, signals: [unix.SignalKind], pause: Duration = 100ms) {
  for signal in signals {
    wait(pause)
    process.signal(signal)
  }
}

pub fn without_times(stderr: Str) -> List<Text> {
  stderr.lines().map(line => copy (line.cut(' ').1 else panic("a line starts with its time")))
}

// Runs the list with these options, and returns the log.
pub fn log_of(options: Str) -> List<Text> {
  sim.set_max_delay(0ms)  // Rates are exact only if launching takes no time.
  without_times(run_command("{options} list prepare").stderr)
}

pub fn is_plan(line: Str) -> Bool { line.cut(':').0 is "baseline" | "try" | "return" | "hold" }

// The size in the log's latest plan.
pub fn planned_size(log: [Text]) -> Int {
  plan = log.last_where(line => is_plan(line))
  size = plan?.words().get(1)?.to_int()
  size else panic("the log begins with a plan")
}

// The size in the log's latest plan that isn't a trial.
pub fn kept_size(log: [Text]) -> Int {
  planned_size(log.filter(line => not line.starts_with("try")))
}
