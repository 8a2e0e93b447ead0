// The file that keeps the items' states from one run to the next. Each record is written at once,
// so it survives a kill. None is synced, since that would take longer than a quick job.
import io
import ./records { Contents, Unreadable }
import ./states { State, States }

// If a run is killed as it starts a job, the new process holds the lock until it gets a processor.
// On a crowded machine that takes milliseconds, which is time enough to repeat the command.
const lock_wait = 200ms

// A file that opens, but can't serve as the journal.
pub data Unusable { name: Text, problem: LogLine }

// A run's hold on a journal. The system releases it however the run ends.
pub type Journal {
  appender: io.Appender,
  pub readonly states: States,
  // Any bytes from here on are a record that was cut short.
  end: Size,
  undo: Undo? = none,
}

// How things stood before the latest record.
data Undo { name: Text, state: State, end: Size }

// Creates the file if it's missing, and otherwise leaves it as it is until the first record.
pub fn Journal.open(path: Path) -> Journal {
  appender = io.open_appender(path, wait: lock_wait) catch io.Error { reason: :busy, .. } {
    fail Unusable { name: path.display(), problem: "is in use by another run" }
  }

  Contents { states, end } = read_contents(appender.file)
  Journal { appender, states, end }
}

// It takes no lock, so it works during a run, and never keeps one out.
pub fn read_states(path: Path) -> States { read_contents(io.open(path)).states }

fn read_contents(file: io.File) -> Contents {
  records.parse(read_bytes(file)) catch Unreadable(cause) {
    fail Unusable { name: file.name, problem: cause.message }
  }
}

fn read_bytes(file: io.File) -> List<u8> {
  kind = file.stat().kind
  if kind is not :file {
    fail file.error(if kind is :folder { :is_folder } else { :not_file })
  }

  // A file that was named by mistake may be too large to read.
  if file.read_exact(0, records.heading.size) is some(start) and start != records.heading.bytes {
    fail Unreadable.not_a_journal
  }

  loop {
    // A run may take back a record meanwhile.
    return file.read_all() catch io.Error { reason: :changed, .. } { continue }
  }
}

pub fn Journal.record(edit self, name: Str, state: State) {
  // A state changes only once its record has been written, and no other item's does.
  claim before io.Appender.add(_, bytes) { bytes.ends_with(records.encode(name, state)) }
  claim succeeds == (io.Appender.add returned _)
  claim every other: Text {
    @states.get(other) == if succeeds and other == name { state } else { (old @states).get(other) }
  }

  if @appender.size > @end { @appender.cut_to(@end) }
  record = records.encode(name, state)
  @appender.add(if @end == 0 { concat([records.heading, record]) } else { record })
  @undo = Undo { name, state: @states.get(name), end: @end }
  @states.set(name, state)
  @end = @appender.size
}

// Removes the latest record. Unlike adding another, that works on a full disk.
pub fn Journal.take_back(edit self) {
  undo = @undo.take() else panic("there's no record to take back")
  @appender.cut_to(undo.end)
  @states.set(undo.name, undo.state)
  @end = undo.end
}
