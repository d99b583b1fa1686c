// Turns each datagram that arrives into at most one that leaves. Nothing here waits.
import net
import ./messages { Notice }
import ./parties { Party }
import ./sessions { Datagram, Sessions }
import ./signing { SigningKey }

pub type Exchange { sessions: Sessions }

pub fn Exchange.new(keys: Map<Party, SigningKey>, take run_id: List<u8>) -> Exchange {
  Exchange { sessions: Sessions(keys, run_id) }
}

pub fn Exchange.receive(
  edit self,
  datagram: [u8],
  sender: net.Peer,
  now: MonotonicTime,
) -> Datagram? {
  if @sessions.welcome(datagram) is some(bytes) { return Datagram { to: sender, bytes } }
  frame = try @sessions.accept(datagram, sender, now)
  answer = answer_to(frame.message) catch reason { Notice.refused(reason) }
  @sessions.seal(frame.from, messages.encode_notice(answer, frame.position.frame), now)
}

fn answer_to(message: [u8]) -> Notice {
  match messages.parse_request(message) {
    :ping => :done
  }
}
