// Tells who sent each datagram, and signs the ones that go back. Whatever isn't signed by a known
// party gets no answer.
import cursor
import net
import ./parties { Party }
import ./signing { SigningKey, tag_size }
import ./wire

pub const run_id_size = 16
const nonce_size = 32

// After this long, a party's address may have been given to someone else.
const max_silence = 2m

// The first byte of a datagram. The first kind is never sent, and only goes into a session's key.
table Kind    | code: u8 {
  session_key | 0
  hello       | 1
  welcome     | 2
  to_relay    | 3
  from_relay  | 4
}

// How far a party has got in what it sends.
pub data Position { session: u64, frame: u64 }

fn Position.is_after(self, other: Position) -> Bool {
  @session > other.session or (@session == other.session and @frame > other.frame)
}

// A message from a party, whose signature has been checked.
pub data Frame { from: Party, position: Position, starts_session: Bool, message: [u8] }

pub data Datagram { to: net.Peer, bytes: List<u8> }

type Session { key: SigningKey, peer: net.Peer, last_heard: MonotonicTime, frames_sent: u64 }

// What the relay knows about one party. A hello only counts an offer, and a session begins with its
// first frame, so a hello that's replayed disturbs nothing.
type Line {
  key: SigningKey,
  sessions_offered: u64 = 0,
  position: Position = Position { session: 0, frame: 0 },
  session: Session? = none,
}

pub type Sessions {
  run_id: List<u8>,  // This is random, so no frame from before a restart is valid after it.
  lines: Map<Party, Line>,
  last_heard_at: Map<net.Peer, Party> = Map(),
}

pub fn Sessions.new(keys: Map<Party, SigningKey>, take run_id: List<u8>) -> Sessions {
  var lines = Map<Party, Line>()
  for party, key in keys { lines[party] = Line { key } }

  Sessions { run_id, lines }
}

// Answers a hello with the number of a new session. The answer is smaller than the hello, so it's
// no use for flooding a forged sender.
pub fn Sessions.welcome(edit self, datagram: [u8]) -> List<u8>? {
  (party, nonce) = try (parse_hello(datagram) catch _ { none })
  edit line = try @lines.get(party)
  if not line.key.has_signed(datagram) { return none }
  line.sessions_offered += 1

  offer = concat([[Kind.welcome.code], @run_id, line.sessions_offered.be_bytes()])
  concat([offer, line.key.tag(concat([offer, nonce]))])
}

// Accepts a frame only if it comes after all that its sender has had accepted. So neither a replay
// nor a late datagram can undo a later one, as an "open" would after an "end".
pub fn Sessions.accept(edit self, datagram: [u8], sender: net.Peer, now: MonotonicTime) -> Frame? {
  // **Replays.** Each party's position only moves forward, and only by a frame that's accepted.
  claim if result is some(frame) {
    (old @lines).get(frame.from) is some(before)
      and (frame.position.session, frame.position.frame)
        > (before.position.session, before.position.frame)
  }

  claim every party: Party {
    @lines.get(party)?.position
      == if result is some(frame) and frame.from == party {
        some(frame.position)
      } else {
        (old @lines).get(party)?.position
      }
  }

  (from, position, message) = try (parse_frame(datagram) catch _ { none })
  edit line = try @lines.get(from)
  if not position.is_after(line.position) { return none }
  if not 1 <= position.session <= line.sessions_offered { return none }

  starts_session = position.session != line.position.session
  (key, frames_sent) = match line.session {
    some(session) if not starts_session => (session.key, session.frames_sent)
    else => (session_key(line.key, @run_id, position.session), u64(0))
  }

  if not key.has_signed(datagram) { return none }

  if line.session is some(earlier) and @last_heard_at.get(earlier.peer) == from {
    _ = @last_heard_at.swap_remove(earlier.peer)
  }

  @last_heard_at[sender] = from
  line.position = position
  line.session = Session { key, peer: sender, last_heard: now, frames_sent }
  Frame { from, position, starts_session, message }
}

// Signs a message for a party. Returns none if it has gone silent, or if another party has since
// been heard at its address.
pub fn Sessions.seal(edit self, to: Party, message: [u8], now: MonotonicTime) -> Datagram? {
  edit line = try @lines.get(to)
  edit session = try line.session
  if now - session.last_heard > max_silence or @last_heard_at.get(session.peer) != to {
    return none
  }

  session.frames_sent += 1
  var bytes = concat([[Kind.from_relay.code], session.frames_sent.be_bytes(), message])
  bytes.extend(session.key.tag(bytes))
  Datagram { to: session.peer, bytes }
}

pub fn Sessions.is_current(self, party: Party, session: u64) -> Bool {
  @lines.get(party)?.position.session == session
}

fn session_key(party_key: SigningKey, run_id: [u8], session: u64) -> SigningKey {
  party_key.derive(concat([[Kind.session_key.code], run_id, session.be_bytes()]))
}

fn parse_hello(datagram: [u8]) -> (Party, [u8])? fails wire.Malformed | cursor.Error {
  var input = cursor.new(datagram)
  if input.u8() != Kind.hello.code { return none }
  party = wire.read_party(edit input)
  if input.remaining() != nonce_size + tag_size { return none }
  (party, input.bytes(nonce_size))
}

fn parse_frame(datagram: [u8]) -> (Party, Position, [u8])? fails wire.Malformed | cursor.Error {
  var input = cursor.new(datagram)
  if input.u8() != Kind.to_relay.code { return none }
  party = wire.read_party(edit input)
  position = Position { session: input.be64(), frame: input.be64() }
  (party, position, input.bytes(input.remaining() - tag_size))
}
