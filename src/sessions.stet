// Tells who sent each datagram. Whatever isn't signed by a known party gets no answer.
import cursor
import ./parties { Party }
import ./signing { SigningKey, tag_size }
import ./wire

pub const run_id_size = 16
const nonce_size = 32

// The first byte of a datagram.
table Kind | code: u8 {
  hello    | 1
  welcome  | 2
}

// What the relay knows about one party.
type Line { key: SigningKey, sessions_offered: u64 = 0 }

// `run_id` is random, so that nothing that was signed before a restart is valid after it.
pub type Sessions { run_id: List<u8>, lines: Map<Party, Line> }

pub fn Sessions.new(keys: Map<Party, SigningKey>, take run_id: List<u8>) -> Sessions {
  var lines = Map<Party, Line>()
  for party, key in keys { lines[party] = Line { key } }

  Sessions { run_id, lines }
}

// Answers a hello with the number of a new session. The answer is smaller than the hello, so it's
// no use for flooding a forged sender.
pub fn Sessions.welcome(edit self, datagram: [u8]) -> List<u8>? {
  (party, nonce) = try parse_hello(datagram)
  edit line = try @lines.get(party)
  if not line.key.has_signed(datagram) { return none }
  line.sessions_offered += 1

  offer = concat([[Kind.welcome.code], @run_id, line.sessions_offered.be_bytes()])
  concat([offer, line.key.tag(concat([offer, nonce]))])
}

fn parse_hello(datagram: [u8]) -> (Party, [u8])? {
  var input = cursor.new(datagram)
  {
    if input.u8() != Kind.hello.code { return none }
    party = wire.read_party(edit input)
    if input.remaining() != nonce_size + tag_size { return none }
    (party, input.bytes(nonce_size))
  } catch _ {
    none
  }
}
