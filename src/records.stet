// The form of a journal. After the heading, each record is a checksum, a space, a state, a space
// and a path's own bytes. It ends with a NUL, which no path can hold, so a record that was cut
// short never passes for a whole one. An item's last record gives its state.
import crc
import system
import ./states { State, States }

// A part of this counts as a journal that was cut short, so it begins as no list would.
pub const heading = "\u{7f}rush journal 1\n"

pub table Unreadable | message: LogLine {
  not_a_journal      | "isn't a journal"
  damaged            | "is damaged"
}

// `end` is where the last whole record ends, or else the heading. It's 0 if that isn't whole.
pub data Contents { states: States, end: Size }

pub fn encode(name: Str, state: State) -> List<u8> {
  body = concat(["{state.name} ", system.raw_name_bytes(name)])
  concat(["{checksum(body)} ", body, [0]])
}

fn checksum(body: [u8]) -> Text { crc.crc32(0, body).hex(8) }

// Takes a record without its NUL.
fn decode(record: [u8]) -> (Text, State)? {
  (sum, some(body)) = record.cut(' ') else return none
  if sum != checksum(body).bytes { return none }
  (word, some(path)) = body.cut(' ') else return none
  (system.decode_file_name(path), try State.from_name(try word.utf8()))
}

pub fn parse(journal: [u8]) -> Contents {
  var states = States()
  if journal.size < heading.size and heading.bytes.starts_with(journal) {
    return Contents { states, end: 0 }
  }

  if not journal.starts_with(heading) { fail Unreadable.not_a_journal }
  var end: Size = heading.size
  while journal[end..].cut(0) is (record, some(_)) {
    (name, state) = decode(record) else fail Unreadable.damaged
    states.set(name, state)
    end += record.size + 1
  }

  Contents { states, end }
}
