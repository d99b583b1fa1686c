// Tells who sent each datagram, and signs the ones that go back. Whatever isn't signed by a known
// party gets no answer.
import cursor
import net
import ./parties { Party }
import ./signing { SigningKey, tag_size }
import ./welcomes { is_in_time, Welcomes }
import ./wire

pub const run_id_size = 16
const nonce_size = 32

// After this long, a party's address may have been given to someone else.
const max_silence = 2m

// The first byte of a datagram. The first kind is never sent, and only goes into a session's key.
table Kind    | code: u8 {
  session_key | 0
  hello       | 1
  welcome     | 2
  to_relay    | 3
  from_relay  | 4
}

pub type RunId = List<u8> where it.size == run_id_size

// How far a party has got in what it sends.
pub data Position { session: u64, frame: u64 }

fn Position.is_after(self, other: Position) -> Bool {
  @session > other.session or (@session == other.session and @frame > other.frame)
}

// A message from a party, whose signature has been checked.
pub data Frame {
  from: Party,
  position: Position,
  starts_session: Bool,
  is_stale: Bool,  // A hub's session never is.
  message: [u8],
}

pub data Datagram { to: net.Peer, bytes: List<u8> }

type Session {
  key: SigningKey,
  peer: net.Peer,
  last_heard: MonotonicTime,
  renewed_at: MonotonicTime?,  // See "Going stale", below.
  frames_sent: u64,
}

// What the relay knows about one party. A hello only counts an offer, and a session begins with its
// first frame, so a hello that's replayed disturbs nothing.
type Line {
  key: SigningKey,
  sessions_offered: u64 = 0,
  position: Position = Position { session: 0, frame: 0 },
  session: Session? = none,
}

pub type Sessions {
  run_id: RunId,  // This is random, so no frame from before a restart is valid after it.
  lines: Map<Party, Line>,
  last_heard_at: Map<net.Peer, Party> = Map(),
  welcomes: Welcomes = Welcomes(),
}
  // The key that's kept for a session is always the one that its party's own key gives.
  claim every _, line in @lines {
    if line.session is some(session) {
      session.key == session_key(line.key, @run_id, line.position.session)
    }
  }
  claim every _, line in @lines { (line.session is none) == (line.position.session == 0) }
  claim every _, line in @lines { line.position.session <= line.sessions_offered }
  claim every method { @has_keys_of(old self) }
  claim every method {
    every party: Party, session: u64 {
      if (old self).was_offered(party, session) { @was_offered(party, session) }
    }
  }
  // Only a frame that's accepted moves a party's position or its socket, or brings it online.
  claim every method except [accept] { @has_places_of(old self) }
  claim every method except [accept, welcome, make_others_stale] { @has_times_of(old self) }

pub fn Sessions.new(keys: Map<Party, SigningKey>, take run_id: RunId) -> Sessions {
  claim every party: Party {
    result.key_of(party) == keys.get(party) and result.socket_of(party) is none
  }

  var lines = Map<Party, Line>()
  for party, key in keys { lines[party] = Line { key } }

  Sessions { run_id, lines }
}

// Answers a hello with the number of a new session. The answer is smaller than the hello, so it's
// no use for flooding a forged sender.
pub fn Sessions.welcome(edit self, datagram: [u8], now: MonotonicTime) -> List<u8>? {
  claim if result is some(bytes) { @is_genuine_hello(datagram) and bytes.first() == 2 }
  claim if result is none { identical(self, old self) }
  claim keeps_time(old self, self, none, ends_visit: false, now)

  (party, nonce) = try (parse_hello(datagram) catch _ { none })
  edit line = try @lines.get(party)
  if not line.key.has_signed(datagram) { return none }
  line.sessions_offered += 1
  if can_go_stale(party) { @welcomes.record(party, now) }

  offer = concat([[Kind.welcome.code], @run_id, line.sessions_offered.be_bytes()])
  concat([offer, line.key.tag(concat([offer, nonce]))])
}

// Accepts a frame only if it comes after all that its sender has had accepted. So neither a replay
// nor a late datagram can undo a later one, as an "open" would after an "end".
pub fn Sessions.accept(edit self, datagram: [u8], sender: net.Peer, now: MonotonicTime) -> Frame? {
  // **Replays.** Each party's position only moves forward, and only by a frame that's accepted.
  claim if result is some(frame) {
    (old @lines).get(frame.from) is some(before)
      and (frame.position.session, frame.position.frame)
        > (before.position.session, before.position.frame)
  }

  claim every party: Party {
    @lines.get(party)?.position
      == if result is some(frame) and frame.from == party {
        some(frame.position)
      } else {
        (old @lines).get(party)?.position
      }
  }

  // **Signatures.** A frame is accepted if it's new and its sender signed it, and not otherwise.
  claim result == (old self).genuine_frame(datagram, now)
  claim if result is none { identical(self, old self) }

  claim keeps_time(old self, self, result, ends_visit: false, now)

  // A party's socket is the one that its latest frame came from.
  claim every party: Party {
    @socket_of(party)
      == if result?.from == party { some(sender) } else { (old self).socket_of(party) }
  }

  (from, position, message) = try (parse_frame(datagram) catch _ { none })
  edit line = try @lines.get(from)
  if not position.is_after(line.position) { return none }
  if not 1 <= position.session <= line.sessions_offered { return none }

  starts_session = position.session != line.position.session
  (key, last_renewed_at, frames_sent) = match line.session {
    some(session) if not starts_session => (session.key, session.renewed_at, session.frames_sent)
    else => (
      session_key(line.key, @run_id, position.session),
      @welcomes.sent_at(from, back: line.sessions_offered - position.session),
      u64(0),
    )
  }

  if not key.has_signed(datagram) { return none }

  is_stale = can_go_stale(from) and not is_in_time(last_renewed_at, now)
  renewed_at = if is_stale { none } else { now }
  if line.session is some(earlier) and @last_heard_at.get(earlier.peer) == from {
    _ = @last_heard_at.swap_remove(earlier.peer)
  }

  @last_heard_at[sender] = from
  line.position = position
  line.session = Session { key, peer: sender, last_heard: now, renewed_at, frames_sent }
  Frame { from, position, starts_session, is_stale, message }
}

// Returns false if the party has gone silent, or if another has since been heard at its address.
pub fn Sessions.can_reach(self, party: Party, now: MonotonicTime) -> Bool {
  claim result == @is_online(party, now)

  session = @lines.get(party)?.session else return false
  now - session.last_heard <= max_silence and @last_heard_at.get(session.peer) == party
}

// Signs a message for a party. Returns none if it can't be reached.
pub fn Sessions.seal(edit self, to: Party, message: [u8], now: MonotonicTime) -> Datagram? {
  claim (result is not none) == (old self).is_online(to, now)
  claim if result is some(out) { @is_sealed_for(to, message, out) }

  if not @can_reach(to, now) { return none }
  edit line = try @lines.get(to)
  edit session = try line.session
  session.frames_sent += 1
  var bytes = concat([[Kind.from_relay.code], session.frames_sent.be_bytes(), message])
  bytes.extend(session.key.tag(bytes))
  Datagram { to: session.peer, bytes }
}

pub fn Sessions.is_current(self, party: Party, session: u64) -> Bool {
  @lines.get(party)?.position.session == session
}

fn session_key(party_key: SigningKey, run_id: RunId, session: u64) -> SigningKey {
  party_key.derive(concat([[Kind.session_key.code], run_id, session.be_bytes()]))
}

fn parse_hello(datagram: [u8]) -> (Party, [u8])? fails wire.Malformed | cursor.Error {
  var input = cursor.new(datagram)
  if input.u8() != Kind.hello.code { return none }
  party = wire.read_party(edit input)
  if input.remaining() != nonce_size + tag_size { return none }
  (party, input.bytes(nonce_size))
}

fn parse_frame(datagram: [u8]) -> (Party, Position, [u8])? fails wire.Malformed | cursor.Error {
  var input = cursor.new(datagram)
  if input.u8() != Kind.to_relay.code { return none }
  party = wire.read_party(edit input)
  position = Position { session: input.be64(), frame: input.be64() }
  (party, position, input.bytes(input.remaining() - tag_size))
}

// ## Going stale
// A session is renewed by its welcome, and then by each frame that's in time. It's stale if that
// last happened too long ago, or if it has no such time at all. `Welcomes` keeps the time until the
// session begins, and `Session.renewed_at` does from then on.

fn can_go_stale(party: Party) -> Bool { party is :homeowner(_) | :technician(_) }

// Each session that the party has been offered so far goes stale, apart from their current one.
pub fn Sessions.make_others_stale(edit self, party: Party) {
  claim @has_made_others_stale(old self, party)

  // This is enough, since no frame of an earlier session is accepted, and a later one hasn't begun,
  // so its welcome is the only time that it has.
  @welcomes.forget(party)
}

// ## Terms for the claims

pub spec fn Sessions.key_of(self, party: Party) -> SigningKey? { @lines.get(party)?.key }

pub spec fn Sessions.position_of(self, party: Party) -> Position? { @lines.get(party)?.position }

pub spec fn Sessions.socket_of(self, party: Party) -> net.Peer? {
  (try @lines.get(party)).session?.peer
}

pub spec fn Sessions.has_keys_of(self, earlier: Sessions) -> Bool {
  @run_id == earlier.run_id and every party: Party { @key_of(party) == earlier.key_of(party) }
}

pub spec fn Sessions.has_places_of(self, earlier: Sessions) -> Bool {
  every party: Party {
    @position_of(party) == earlier.position_of(party)
      and @socket_of(party) == earlier.socket_of(party)
      and every now: MonotonicTime { @is_online(party, now) == earlier.is_online(party, now) }
  }
}

// The party was heard in the last two minutes, and nobody else has been at its socket since.
pub spec fn Sessions.is_online(self, party: Party, now: MonotonicTime) -> Bool {
  @lines.get(party) is some(line)
    and line.session is some(session)
    and now - session.last_heard <= 2m
    and @last_heard_at.get(session.peer) == party
}

// A frame that arrived now in this session would be in time.
pub spec fn Sessions.is_fresh(self, party: Party, session: u64, now: MonotonicTime) -> Bool {
  line = @lines.get(party) else return false
  if session == line.position.session {
    line.session is some(current) and current.renewed_at is some(time) and now - time <= 2m
  } else {
    line.position.session < session <= line.sessions_offered
      and @welcomes.is_recent(party, line.sessions_offered - session, now)
  }
}

pub spec fn Sessions.was_offered(self, party: Party, session: u64) -> Bool {
  @lines.get(party) is some(line) and 1 <= session <= line.sessions_offered
}

pub spec fn Sessions.has_times_of(self, earlier: Sessions) -> Bool {
  every party: Party, session: u64, now: MonotonicTime {
    @was_offered(party, session) == earlier.was_offered(party, session)
      and @is_fresh(party, session, now) == earlier.is_fresh(party, session, now)
  }
}

pub spec fn Sessions.has_made_others_stale(self, earlier: Sessions, party: Party) -> Bool {
  every whose: Party, session: u64, now: MonotonicTime {
    is_spared = whose != party or @position_of(party)?.session == session
    @was_offered(whose, session) == earlier.was_offered(whose, session)
      and @is_fresh(whose, session, now) == (is_spared and earlier.is_fresh(whose, session, now))
  }
}

// A homeowner's or a technician's session is fresh for two minutes after its welcome, and after
// each frame of it that's in time, unless a later session begins or another ends a visit. Nothing
// else makes that any longer or shorter.
pub spec fn keeps_time(
  before: Sessions,
  after: Sessions,
  accepted: Frame?,
  ends_visit: Bool,
  now: MonotonicTime,
) -> Bool {
  every party: Party, session: u64, later: MonotonicTime {
    if later >= now and party is not :hub(_) {
      after.is_fresh(party, session, later)
        == if accepted is some(frame)
            and frame.from == party
            and (ends_visit or frame.position.session >= session) {
              frame.position.session == session
                and before.is_fresh(party, session, now)
                and later - now <= 2m
            } else if before.was_offered(party, session) {
              before.is_fresh(party, session, later)
            } else {
              after.was_offered(party, session) and later - now <= 2m
            }
    }
  }
}

// This works the key out from the party's own, and doesn't trust the one that's kept.
spec fn Sessions.is_signed(self, datagram: [u8], party: Party, session: u64) -> Bool {
  @key_of(party) is some(key) and session_key(key, @run_id, session).is_signer_of(datagram)
}

pub spec fn Sessions.is_genuine_hello(self, datagram: [u8]) -> Bool {
  (party, _) = (parse_hello(datagram) catch _ { none }) else return false
  @key_of(party) is some(key) and key.is_signer_of(datagram)
}

// Returns the frame in a datagram, if it's signed by the party that it names, for a session that
// they were offered, and comes after their last one.
pub spec fn Sessions.genuine_frame(self, datagram: [u8], now: MonotonicTime) -> Frame? {
  (from, position, message) = try (parse_frame(datagram) catch _ { none })
  line = try @lines.get(from)
  is_new = (position.session, position.frame) > (line.position.session, line.position.frame)
  was_offered = 1 <= position.session <= line.sessions_offered
  if not (is_new and was_offered and @is_signed(datagram, from, position.session)) { return none }
  starts_session = position.session > line.position.session
  is_stale = from is not :hub(_) and not @is_fresh(from, position.session, now)
  Frame { from, position, starts_session, is_stale, message }
}

// The datagram goes to this party's socket, where nobody else has been heard since. It's a frame
// that holds just this message, and is signed for the party's current session.
pub spec fn Sessions.is_sealed_for(self, party: Party, message: [u8], out: Datagram) -> Bool {
  @socket_of(party) == out.to
    and @last_heard_at.get(out.to) == party
    and out.bytes.size == 9 + message.size + 32
    and out.bytes[0] == 4
    and out.bytes[9..9 + message.size] == message
    and @position_of(party) is some(position)
    and @is_signed(out.bytes, party, position.session)
}
