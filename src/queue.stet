// Reads the list of items to work on.
import system

// An item is a path in the list, as it's spelled there. Two may name the same file, and one may
// name none. `line` is its place in the list, counting from 1.
pub data Item { line: Int, name: Text }

// No path can hold a NUL, so the list probably has NULs between its paths.
pub data NulInPath { line: Int }

// Returns the paths in order, without empty lines and without repeats.
pub fn parse(list: [u8], separator: u8) -> List<Item> {
  claim if succeeds {
    every i in 0..result.size {
      every j in 0..i { result[j].name != result[i].name }
    }
  }

  // No path is left out, and each item is the path on its line.
  spec entries = list.split(separator).remaining()
  claim succeeds == every entry in entries { not entry.has(0) }
  claim if succeeds {
    every entry in entries {
      entry.is_empty() or any item in result { item.name == system.escaped_name(entry) }
    }
  }

  claim if succeeds {
    every item in result {
      1 <= item.line <= entries.size and item.name == system.escaped_name(entries[item.line - 1])
    }
  }

  claim if succeeds {
    every i in 1..result.size { result[i - 1].line < result[i].line }
  }

  var items = List<Item>(), seen = Set<Text>(), line = 0
  for entry in list.split(separator) {
    invariant every item in items { seen.has(item.name) }
    invariant 0 <= line <= entries.size and _rest.remaining() == entries[line..]
    invariant every name in seen {
      any item in items { item.name == name }
    }

    invariant every done in entries[..line] {
      done.is_empty() or seen.has(system.escaped_name(done))
    }

    line += 1
    if entry.is_empty() { continue }
    if entry.has(0) { fail NulInPath { line } }
    name = system.decode_file_name(entry)
    if seen.add(name) { items.push(Item { line, name }) }
  }

  items
}
