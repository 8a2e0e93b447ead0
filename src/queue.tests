test "empty lines and repeats are left out, and the others keep their line numbers" {
  expect parse("b\n\na\nb\n c ", '\n')
    == [Item { line: 1, name: "b" }, Item { line: 3, name: "a" }, Item { line: 5, name: " c " }]
  expect parse("", '\n').is_empty()
}

test "with NULs between them, paths may hold newlines" {
  expect parse(['a', '\n', 'b', 0, 'c', 0], 0).map(item => item.name) == ["a\nb", "c"]
  expect parse(['a', '\n', 'b', 0, 'c', 0], '\n') fails NulInPath { line: 2 }
}

test "a path that isn't UTF-8 keeps its bytes" {
  expect system.raw_name_bytes(parse(['a', 0xff], '\n')[0].name) == ['a', 0xff]
}

test "every path is kept, in the order of its first mention" (numbers: List<u8>) {
  names = numbers.map(number => "photo{number % 8}")
  var expected = List<Text>()
  for name in names { expected.push_unique(name) }
  expect parse(names.join("\n"), '\n').map(item => item.name) == expected
}
