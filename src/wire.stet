// Reads and writes the parts that datagrams are made of (PROTOCOL.md).
import cursor { Cursor }
import ./parties { Name, Party }
import ./stand_ins { Serial }

// The most that a UDP datagram can hold over IPv4.
pub const max_datagram_size = 65_507

pub data Malformed {}

// Reads a text that has its length in the byte before it.
fn read_text(edit input: Cursor) -> Text fails Malformed | cursor.Error {
  size = input.u8()
  input.bytes(size).utf8() else fail Malformed {}
}

pub fn read_name(edit input: Cursor) -> Name fails Malformed | cursor.Error {
  Name.of(read_text(edit input)) else fail Malformed {}
}

pub fn read_serial(edit input: Cursor) -> Serial fails Malformed | cursor.Error {
  Serial.of(read_text(edit input)) else fail Malformed {}
}

pub fn read_party(edit input: Cursor) -> Party fails Malformed | cursor.Error {
  match input.u8() {
    1 => :hub(read_name(edit input))
    2 => :homeowner(read_name(edit input))
    3 => :technician(read_name(edit input))
    else => fail Malformed {}
  }
}

pub fn put_text(edit out: List<u8>, text: Str) {
  require text.size <= 255

  out.push(u8(text.size))
  out.extend(text)
}
