// The list of files to work on.
import system

// `line` is the item's place in the list, counting from 1.
pub data Item { line: Int, name: Text }

// No path can hold a NUL, so the list probably has NULs between its paths.
pub data NulInPath { line: Int }

// Returns the paths in order, without empty lines and without repeats.
pub fn parse(list: [u8], separator: u8) -> List<Item> {
  claim if succeeds {
    every i in 0..result.size {
      every j in 0..i { result[j].name != result[i].name }
    }
  }

  var items = List<Item>(), seen = Set<Text>(), line = 0
  for entry in list.split(separator) {
    invariant every item in items { seen.has(item.name) }

    line += 1
    if entry.is_empty() { continue }
    if entry.has(0) { fail NulInPath { line } }
    name = system.decode_file_name(entry)
    if seen.add(name) { items.push(Item { line, name }) }
  }

  items
}
