// rush [OPTION...] LIST
import cli
import io
import ./queue

// Counts the files in LIST.
data Options {
  list: cli.FileOrDash,  // a file with one path on each line, or - for standard input
  null: Bool,            // the paths end with NUL, as from find -print0
}

Options is cli.Cli { list as "LIST", null as "-0 --null" }

fn read_items(options: Options) -> List<queue.Item> {
  list = io.reader_or_stdin(options.list.path()).read_all()
  queue.parse(list, if options.null { 0 } else { '\n' })
}

fn main() -> u8 {
  options = cli.read<Options>("rush") catch e { return cli.report(e) }
  items = read_items(options) catch e {
    return match e {
      io.Error(cause) => io.report(2, "rush: {cause}")
      queue.NulInPath(bad) => io.report(2, "rush: line {bad.line} has a NUL. Is --null missing?")
    }
  }

  Log.line("{items.size} items")
  0
}
