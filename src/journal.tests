import system { FakeDisk }
import tasks

with Fs, Disk, FileInfo, FileControl = FakeDisk.new()

type Step = record(u8, State) | record_and_take_back(u8) | leave_room(u8) | reopen

test "the file and the run agree with a model, however the disk fills" (steps: List<Step>) {
  names: List<Text> = ["a", "b\n", "a much longer name"]
  var journal = Journal.open("j"), model = List.filled(names.size, State.waiting)
  for step in steps {
    match step {
      :record(number, state) => {
        journal.record(names[number % 3], state)
        model[number % 3] = state
      } catch io.Error { reason: :full, .. } {}
      :record_and_take_back(number) => {
        journal.record(names[number % 3], :unfinished) catch io.Error { reason: :full, .. } {
          continue
        }

        Fs.free_bytes = 0
        journal.take_back()
      }
      :leave_room(bytes) => Fs.free_bytes = bytes
      :reopen => {
        _ = take journal
        journal = Journal.open("j")
      }
    }

    expect names.map(name => journal.states.get(name)) == model
    expect names.map(name => read_states("j").get(name)) == model
  }
}

test "a record that was cut short is left alone, until the next one replaces it" {
  first = concat([records.heading, records.encode("a much longer name", :unfinished)])
  torn = first[..each(0..first.size)]
  Fs.files["j"] = torn
  var journal = Journal.open("j")
  expect io.read("j") == torn
  journal.record("b", :failed)
  expect io.read("j") == concat([records.heading, records.encode("b", :failed)])
}

test "a journal is in use for as long as a run has it open" {
  first = Journal.open("j")
  expect Journal.open("./j") fails Unusable { .. }
  _ = take first
  _ = Journal.open("j")
}

test "a lock that outlives its run by a moment doesn't keep the next run out" {
  var lingering: io.Lock? = io.lock("j")
  _ = tasks.all(
    () => {
      _ = tasks.sleep(50ms)
      lingering = none
    },
    () => { _ = Journal.open("j") },
  )
}

test "a journal that has been removed can't be written" {
  var journal = Journal.open("j")
  journal.record("a", :unfinished)
  io.remove("j")
  expect journal.record("b", :unfinished) fails io.Error { reason: :changed, .. }
}
