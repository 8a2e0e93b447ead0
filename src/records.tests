test "a journal that this version wrote is read" {
  contents = parse(concat(["\u{7f}rush journal 1\n1c4d713c failed a b", [0]]))
  expect contents.states.get("a b") == :failed and contents.end == 36
}

test "a journal that's cut anywhere has the states of its whole records" (
  changes: List<(List<u8>, State)>,
  cut: u16,
) {
  var journal = copy heading.bytes, states = States()
  var stages: List<Contents> = [Contents { states, end: 0 }, Contents { states, end: journal.size }]
  for (bytes, state) in changes {
    name = system.decode_file_name(bytes.filter(byte => byte != 0))
    journal.extend(encode(name, state))
    states.set(name, state)
    stages.push(Contents { states, end: journal.size })
  }

  for size in [cut % journal.size, journal.size - 1, journal.size] {
    expect stages.last_where(stage => stage.end <= size) == parse(journal[..size])
  }
}

test "a list isn't a journal, however short it is" {
  expect parse(each("a\nb\n", "r", "\n", "\u{0}", "rush journal 1\n")) fails :not_a_journal
}

test "a wrong byte in a whole record is noticed" {
  var journal = concat([heading, encode("a", :succeeded), encode("b", :failed)])
  at = each(heading.size..journal.size - 1)
  journal[at] ^= each(u8(1), 3, ' ')
  expect parse(journal) fails :damaged
}
