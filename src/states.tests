import ./queue

test "an item is waiting until it's given a state, and is known by its exact spelling" {
  items = queue.parse("a\n./a\n\nb\nc", '\n')
  var states = States()
  for name in ["c", "a", "unlisted"] { states.set(name, :failed) }
  states.set("a", :succeeded)
  expect states.select(items, [:failed, :waiting]).map(item => item.line) == [2, 4, 5]
  expect states.get_each(items) == [:succeeded, :waiting, :waiting, :failed]
}
