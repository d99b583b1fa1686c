// Turns each datagram that arrives into at most one that leaves. Nothing here waits.
import net
import ./config { Config }
import ./messages { Notice }
import ./parties { Name }
import ./relay { Relay }
import ./sessions { Datagram, Sessions }
import ./stand_ins { Block }

pub type Exchange { sessions: Sessions, relay: Relay }

pub fn Exchange.new(config: Config, blocks: Map<Name, Block>, take run_id: List<u8>) -> Exchange {
  Exchange { sessions: Sessions(config.keys, run_id), relay: Relay(blocks, config.technicians) }
}

pub fn Exchange.receive(
  edit self,
  datagram: [u8],
  sender: net.Peer,
  now: MonotonicTime,
) -> Datagram? {
  if @sessions.welcome(datagram) is some(bytes) { return Datagram { to: sender, bytes } }
  frame = try @sessions.accept(datagram, sender, now)
  answer = @relay.handle(frame.from, messages.parse_request(frame.message)) catch reason {
    Notice.refused(reason)
  }

  @sessions.seal(frame.from, messages.encode_notice(answer, frame.position.frame), now)
}
