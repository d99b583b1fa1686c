import net { fake_sender }
import ./client { hub, Identity }
import ./party_keys { keys_of }

fn new_sessions(run: u8 = 0) -> Sessions {
  Sessions(keys_of([hub("oak"), hub("maple")]), List.filled(run_id_size, run))
}

fn peer(port: u16) -> net.Peer { fake_sender([203, 0, 113, 1], port) }

fn Sessions.dial(edit self, party: Identity) -> client.Session {
  party.session(@welcome(party.hello(), Clock.monotonic()) else panic("the party is known"))
}

fn Sessions.accepts(edit self, datagram: [u8], port: u16 = 1) -> Bool {
  @accept(datagram, peer(port), Clock.monotonic()) is not none
}

fn Sessions.address_of(edit self, home: Str) -> net.Peer? {
  @seal(:hub(home), [], Clock.monotonic())?.to
}

test "a frame that's repeated or overtaken is dropped" {
  var sessions = new_sessions()
  var oak = sessions.dial(hub("oak"))
  (first, second, third) = (oak.frame("a"), oak.frame("b"), oak.frame("c"))
  expect sessions.accepts(first) and sessions.accepts(third)
  expect not sessions.accepts(third, port: 9) and not sessions.accepts(second, port: 9)
  expect sessions.address_of("oak") == peer(1)
}

test "a new session ends the old one with its first frame, and not with its hello" {
  var sessions = new_sessions()
  var earlier = sessions.dial(hub("oak")), later = sessions.dial(hub("oak"))
  expect sessions.accepts(earlier.frame("a"))
  expect sessions.accepts(later.frame("a"))
  expect not sessions.accepts(earlier.frame("b"))
}

test "a frame from before a restart is dropped" {
  var before = new_sessions(run: 1), after = new_sessions(run: 2)
  var oak = before.dial(hub("oak"))
  _ = after.dial(hub("oak"))
  expect not after.accepts(oak.frame("a"))
}

test "a frame with any byte changed or cut off is dropped, and uses up no number" {
  var sessions = new_sessions()
  var oak = sessions.dial(hub("oak"))
  frame = oak.frame("abc")
  for at in 0..frame.size {
    var changed = copy frame
    changed[at] ^= 1
    expect not sessions.accepts(changed) and not sessions.accepts(frame[..at])
  }

  expect sessions.accepts(frame)
}

test "one hub can't sign for another" {
  var sessions = new_sessions()
  _ = sessions.dial(hub("maple"))
  var forged = client.Session { ..sessions.dial(hub("oak")), party: hub("maple") }
  expect not sessions.accepts(forged.frame("a"))
}

test "nothing is sent to an address that another party has taken over" {
  var sessions = new_sessions()
  var oak = sessions.dial(hub("oak")), maple = sessions.dial(hub("maple"))
  expect sessions.accepts(oak.frame("a"), port: 1) and sessions.accepts(maple.frame("a"), port: 1)
  expect sessions.address_of("oak") is none

  expect sessions.accepts(oak.frame("b"), port: 2)
  expect sessions.address_of("oak") == peer(2) and sessions.address_of("maple") == peer(1)
}

test "nothing is sent to a party that has been silent for two minutes" {
  var sessions = new_sessions()
  var oak = sessions.dial(hub("oak"))
  expect sessions.accepts(oak.frame("a"))
  expect sessions.seal(:hub("oak"), [], Clock.monotonic() + 120s) is not none
  expect sessions.seal(:hub("oak"), [], Clock.monotonic() + 121s) is none
}
