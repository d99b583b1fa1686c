// What parties ask of the relay, what it tells them, and how both are written (PROTOCOL.md).
import cursor { Cursor }
import ./parties { Name }
import ./refusal { Refusal }
import ./wire { Malformed }

pub type Request = ping | open_visit(technician: Name) | end_visit(technician: Name) | show_visitors

pub type Notice = done | refused(Refusal) | visitors(List<Name>)

pub fn parse_request(bytes: [u8]) -> Request fails Refusal {
  var input = cursor.new(bytes)
  request = read_request(edit input) catch _ { fail :malformed }
  if not input.is_at_end() { fail :malformed }
  request
}

fn read_request(edit input: Cursor) -> Request fails Malformed | cursor.Error {
  match input.u8() {
    1 => :ping
    2 => :open_visit(wire.read_name(edit input))
    3 => :end_visit(wire.read_name(edit input))
    4 => :show_visitors
    else => fail Malformed {}
  }
}

// `answers` is the number of the frame that asked for this notice, or else 0.
pub fn encode_notice(notice: Notice, answers: u64) -> List<u8> {
  var out = List<u8>()
  out.put_be64(answers)
  match notice {
    :done => out.push(1)
    :refused(reason) => {
      out.push(2)
      wire.put_text(edit out, reason.name)
    }
    :visitors(names) => {
      out.push(3)
      for name in names { wire.put_text(edit out, name) }
    }
  }

  out
}
