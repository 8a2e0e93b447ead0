// rush [OPTION...] LIST PROGRAM [ARGUMENT...]
import cli
import io
import ./jobs { Recipe }
import ./pool { Workers }
import ./queue
import ./runner

// Runs PROGRAM once for each file in LIST, with the file's path as its last argument.
data Options {
  list: cli.FileOrDash,  // a file with one path on each line, or - for standard input
  command: cli.Rest,     // the program and its first arguments
  null: Bool,            // the paths end with NUL, as from find -print0
  start: Workers = 1,    // how many workers to start with
}

Options is cli.Cli { list as "LIST", command as "PROGRAM", null as "-0 --null" }

fn read_items(options: Options) -> List<queue.Item> {
  list = io.reader_or_stdin(options.list.path()).read_all()
  queue.parse(list, if options.null { 0 } else { '\n' })
}

fn main() -> u8 {
  options = cli.read<Options>("rush") catch e { return cli.report(e) }
  words = options.command.texts()
  program = words.first() else return cli.report(cli.invalid("rush", "PROGRAM is needed"))
  recipe = Recipe { program, arguments: words[1..] }
  recipe.check_exists() catch e { return io.report(2, "rush: can't run {program}: {e}") }
  items = read_items(options) catch e {
    return match e {
      io.Error(cause) => io.report(2, "rush: {cause}")
      queue.NulInPath(bad) => io.report(2, "rush: line {bad.line} has a NUL. Is --null missing?")
    }
  }

  summary = runner.run(items, recipe, options.start)
  Log.line("done: {summary.succeeded} succeeded, {summary.failed} failed")
  if summary.resume_at is some(line) { Log.line("not launched: line {line} of the list onward") }
  if summary.signal is some(signal) { Signals.exit_with_signal(signal) }
  if summary.failed > 0 { 1 } else { 0 }
}
