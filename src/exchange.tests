import net { fake_sender }
import ./client { done, hub, Identity, list_devices, ping, refused, Session }
import ./layouts { Layouts }
import ./signing { SigningKey }

fn new_exchange() -> Exchange {
  var keys = Map<Party, SigningKey>(), blocks = Map<Name, Block>()
  for at, home in ["oak", "maple"] {
    keys[:hub(home)] = SigningKey.from_hex(hub(home).hex_key()) else panic("it's a key")
    blocks[home] = Block(at + 1)
  }

  layouts = Layouts([]) catch e { panic("{e}") }
  config = Config { homes: blocks.keys(), technicians: [], keys, layouts }
  Exchange(config, blocks, List.filled(sessions.run_id_size, u8(0)), 49_152)
}

fn Exchange.deliver(edit self, from: Identity, datagram: [u8]) -> List<u8>? {
  @receive(datagram, fake_sender([203, 0, 113, from.name[0]], 1), Clock.monotonic())?.bytes
}

fn Exchange.dial(edit self, party: Identity) -> Session {
  party.session(@deliver(party, party.hello()) else panic("the party is known"))
}

fn Exchange.ask(edit self, edit session: Session, request: [u8]) -> List<u8>? {
  frame = session.frame(request)
  session.notice_in(try @deliver(session.party, frame))
}

// Finishes the next save as the store would, for a home that has no stand-ins yet.
fn Exchange.save_next(edit self, number: stand_ins.BlockNumber) -> Datagram? {
  save = @next_save() else panic("a save is waiting")
  var block = Block(number)
  block.assign(save.serials)
  @finish_save(save, block, Clock.monotonic())
}

test "a hub that sends lists too fast is refused" {
  var exchange = new_exchange()
  var oak = exchange.dial(hub("oak"))
  for _ in 0..19 { expect exchange.ask(edit oak, list_devices([])) == done }
  expect exchange.ask(edit oak, list_devices([])) == refused("too_fast")
}

test "a hub that keeps changing its list has one place in the line for the disk" {
  var exchange = new_exchange()
  var oak = exchange.dial(hub("oak")), maple = exchange.dial(hub("maple"))
  expect exchange.ask(edit oak, list_devices([("a", "192.168.1.20")])) is none
  expect exchange.ask(edit maple, list_devices([("b", "192.168.1.20")])) is none
  expect exchange.ask(edit oak, list_devices([("c", "192.168.1.20")])) is none
  expect exchange.saves.map(save => "{save.home} {save.serials[0]}") == ["oak c", "maple b"]

  answer = exchange.save_next(1) else panic("the hub is answered")
  expect oak.notice_in(answer.bytes) == done
}

test "a list from an earlier session isn't answered in a later one" {
  var exchange = new_exchange()
  var oak = exchange.dial(hub("oak"))
  expect exchange.ask(edit oak, list_devices([("a", "192.168.1.20")])) is none
  oak = exchange.dial(hub("oak"))
  expect exchange.ask(edit oak, ping) == done
  expect exchange.save_next(1) is none
}
