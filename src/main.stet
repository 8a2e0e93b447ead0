// rush [OPTION...] LIST PROGRAM [ARGUMENT...]
// rush --journal FILE --show STATE LIST
import children
import cli
import exec
import io
import system
import unix
import ./jobs { Recipe }
import ./journal { Journal, Unusable }
import ./pool { Workers }
import ./queue
import ./report { log }
import ./runner { Summary, Tuning }
import ./states { State }
import ./trial { Percent }
import ./tuner { Policy }

// The runner's claims are about these functions, so nothing else may start or end a job.
claim never uses exec.start except [jobs.Jobs.launch]
claim never uses jobs.Jobs.launch except [runner.run]
claim never uses jobs.Jobs.abort except [runner.run]
claim never uses Exec.signal except [jobs.Jobs.abort, children.Children.wait, children.Children.add]
claim never uses children.Children.set_time_limit

// Jobs aside, only the journal is written, and the runner's claims cover every write to that.
claim never uses files except [
  files.read,
  exec.start,
  Journal.open,
  Journal.record,
  Journal.take_back,
]

claim never uses Journal.record except [runner.Runner.record]
claim never uses Journal.take_back except [runner.Runner.note_refusal]

// Runs PROGRAM once for each file in LIST, with the file's path as its last argument, and finds by
// experiment how many to run at once.
data Options {
  list: cli.FileOrDash,  // a file with one path on each line, or - for standard input
  command: cli.Rest,  // the program and its first arguments
  null: Bool,  // the paths end with NUL, as from find -print0
  min: Workers = 1,  // the fewest workers
  max: Workers?,  // the most workers (default: four for each processor)
  start: Workers?,  // how many workers to start with (default: one for each processor)
  window: WindowLength = 10s,  // the least time that a measurement takes
  tolerance: Percent = 5,  // how far below the best throughput is still near it
  drift: Percent = 10,  // how far a trial's two baselines may differ in throughput
  max_queueing: Size = 50,  // try no larger pool while jobs queue for processors more than this
  journal: cli.File?,  // keep each file's state here, and launch only those that are waiting
  retry_failed: Bool,  // also launch those that the journal has as failed
  retry_unfinished: Bool,  // also launch those that it has as unfinished
  show: State?,  // run nothing, and print the files in LIST that have this state
}
  where journal is not none or not (retry_failed or retry_unfinished),
    "a retry option needs --journal"

Options is cli.Cli {
  list as "LIST"
  command as "PROGRAM"
  null as "-0 --null"
  tolerance as "--tolerance PERCENT"
  drift as "--drift PERCENT"
  max_queueing as "--max-queueing PERCENT"
  journal as "--journal FILE"
  show as "--show STATE"
}

type WindowLength = Duration where it > 0s, "has to be longer than 0s"

// A default gives way to the sizes that the user did choose.
fn Options.tuning(self, processors: Workers) -> Tuning {
  // What the user chose is what's used.
  claim if succeeds {
    result.policy.min == @min
      and result.policy.tolerance == @tolerance
      and result.policy.drift == @drift
      and result.policy.max_queueing == @max_queueing
      and result.window_length == @window
      and (@max is none or @max == result.policy.max)
      and (@start is none or @start == result.start)
  }

  // Sizes are only refused if they contradict each other.
  claim succeeds == (@min <= (@start else @min) <= (@max else @start else @min))

  most = @max else max(4 * processors, max(@min, @start else 1))
  if most < @min { fail cli.invalid("rush", "--min is above --max") }
  policy = Policy {
    min: @min,
    max: most,
    tolerance: @tolerance,
    drift: @drift,
    max_queueing: @max_queueing,
  }

  start = @start else processors.clamp(@min, most)
  if not policy.allows(start) {
    fail cli.invalid("rush", "--start is outside --min and --max")
  }

  Tuning { policy, start, window_length: @window }
}

// The states whose items a run launches.
fn Options.due_states(self) -> List<State> {
  claim every state: State { result.has(state) == @is_due(state) }

  var due: List<State> = [:waiting]
  if @retry_failed { due.push(:failed) }
  if @retry_unfinished { due.push(:unfinished) }
  due
}

spec fn Options.is_due(self, state: State) -> Bool {
  match state {
    :waiting => true
    :succeeded => false
    :failed => @retry_failed
    :unfinished => @retry_unfinished
  }
}

fn Options.separator(self) -> u8 {
  if @null { 0 } else { '\n' }
}

fn Options.open_journal(self) -> Journal? {
  file = try @journal
  Journal.open(file.path())
}

fn read_items(options: Options) -> List<queue.Item> {
  list = io.reader_or_stdin(options.list.path()).read_all()
  queue.parse(list, options.separator())
}

fn main() -> u8 {
  // There's one run, tuned as the options say for this machine. Only a journal keeps any of the
  // list from it.
  claim runner.run.calls.size <= 1
  claim before runner.run(_, _, tuning, _) { Options.tuning returned tuning }
  claim before runner.run(items, _, _, lent) { lent is not none or queue.parse returned items }
  claim before Options.tuning(_, processors) { Process.cpu_count returned processors }

  options = cli.read<Options>("rush") catch e { return cli.report(e) }
  (if options.show is some(state) { show(options, state) } else { run(options) }) catch e {
    match e {
      cli.Error(cause) => cli.report(cause)
      io.Error(cause) => io.report(2, "rush: {cause}")
      queue.NulInPath(bad) => io.report(2, "rush: line {bad.line} has a NUL. Is --null missing?")
      Unusable(file) => io.report(2, "rush: {file.name} {file.problem}")
    }
  }
}

fn show(options: Options, state: State) -> u8 {
  claim never uses programs
  claim never uses files except [files.read]

  file = options.journal else fail cli.invalid("rush", "--show needs --journal")
  if options.retry_failed or options.retry_unfinished or not options.command.texts().is_empty() {
    fail cli.invalid("rush", "--show takes neither a retry option nor a PROGRAM")
  }

  items = read_items(options)
  shown = journal.read_states(file.path()).select(items, [state])
  io.with_stdout(
    add => for item in shown {
      add(system.raw_name_bytes(item.name))
      add([options.separator()])
    }
  ) catch e {
    return io.report(1, "rush: output was lost: {e}")
  }

  0
}

// It only fails before it has launched or recorded anything.
fn run(options: Options) -> u8 {
  // No item that may have run is launched again, unless the user asked to retry its state.
  claim before runner.run(items, _, _, lent) {
    if lent is some(held) {
      every item in items { options.is_due(held.states.get(item.name)) }
    } else {
      options.journal is none
    }
  }

  // The runner gets the journal as it was opened, and just the items that were due then, in order.
  claim before runner.run(given, _, _, lent) {
    if lent is some(held) {
      any Journal.open returned opened { identical(held.states, opened.states) }
        and any queue.parse returned listed {
          given == listed.filter(item => options.is_due(held.states.get(item.name)))
        }
    }
  }

  claim if options.journal is none { Journal.open never called }

  tuning = options.tuning(Process.cpu_count())
  words = options.command.texts()
  program = words.first() else return cli.report(cli.invalid("rush", "PROGRAM is needed"))
  recipe = Recipe { program, arguments: words[1..] }
  recipe.check_exists() catch e { return io.report(2, "rush: can't run {program}: {e}") }
  items = read_items(options)

  var journal = options.open_journal()
  if journal is some(opened) { log(report.journal_totals(opened.states.get_each(items))) }

  // Without a journal, every item is due.
  due = journal?.states.select(items, options.due_states())
  summary = runner.run(due else items, recipe, tuning, edit journal)
  conclude(summary, journal?.states.get_each(items))
}

// Closes the log, and returns the exit code unless a signal stopped the run. With a journal,
// `listed` has the state of each item in the list.
fn conclude(summary: Summary, listed: List<State>?) -> u8 {
  log("done: {summary.succeeded} succeeded, {summary.failed} failed")
  if listed is some(states) { log(report.journal_totals(states)) }
  if summary.resume_at is some(line) { log("not launched: line {line} of the list onward") }
  if summary.signal is some(signal) { Signals.exit_with_signal(signal) }
  is_success = match listed {
    some(states) => states.all(state => state is :succeeded) and not summary.has_journal_failed
    none => summary.failed == 0 and summary.resume_at is none
  }

  if is_success { 0 } else { 1 }
}
