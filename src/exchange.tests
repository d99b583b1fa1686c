import net { fake_sender }
import tasks
import ./client {
  devices, done, end_visit, homeowner, hub, Identity, list_devices, open_visit, ping, refused,
  Session, show_devices, technician,
}
import ./layouts { Layouts }
import ./party_keys { keys_of }

fn new_exchange(technicians: [Name] = ["ann"]) -> Exchange {
  keys =
    keys_of([hub("oak"), homeowner("oak"), hub("maple"), homeowner("maple"), technician("ann")])
  blocks = Map.of_pairs([(Name("oak"), Block(1)), (Name("maple"), Block(2))])
  layouts = Layouts([]) catch e { panic("{e}") }
  config = Config { homes: blocks.keys(), technicians, keys, layouts }
  Exchange(config, blocks, List.filled(sessions.run_id_size, u8(0)), 49_152)
}

fn Exchange.deliver(edit self, from: Identity, datagram: [u8]) -> List<u8>? {
  socket = fake_sender([203, 0, 113, from.name[0]], from.role.code)
  @receive(datagram, socket, Clock.monotonic())?.bytes
}

fn Exchange.dial(edit self, party: Identity) -> Session {
  party.session(@deliver(party, party.hello()) else panic("the party is known"))
}

fn Exchange.ask(edit self, edit session: Session, request: [u8]) -> List<u8>? {
  frame = session.frame(request)
  session.notice_in(try @deliver(session.party, frame))
}

// Finishes the next save as the store would, for a home that has no stand-ins yet.
fn Exchange.save_next(edit self, number: stand_ins.BlockNumber) -> Datagram? {
  save = @next_save() else panic("a save is waiting")
  var block = Block(number)
  block.assign(save.serials)
  @finish_save(save, block, Clock.monotonic())
}

test "a hub that sends lists too fast is refused" {
  var exchange = new_exchange()
  var oak = exchange.dial(hub("oak"))
  for _ in 0..19 { expect exchange.ask(edit oak, list_devices([])) == done }
  expect exchange.ask(edit oak, list_devices([])) == refused("too_fast")
}

// Returns the sessions of oak's hub, which has an empty list in effect, and of its visitor.
fn Exchange.visit_oak(edit self) -> (Session, Session) {
  var oak = @dial(hub("oak")), owner = @dial(homeowner("oak"))
  expect @ask(edit oak, list_devices([])) == done
  expect @ask(edit owner, open_visit("ann")) == done
  (oak, @dial(technician("ann")))
}

test "a list that comes too fast drops the earlier one" {
  var exchange = new_exchange()
  var (oak, ann) = exchange.visit_oak()
  for _ in 0..18 { expect exchange.ask(edit oak, list_devices([])) == done }

  // What's left is too little for a list, and after the pings it's too little for any request.
  for _ in 0..each(0, 981) { expect exchange.ask(edit oak, ping) == done }
  expect exchange.ask(edit ann, show_devices("oak")) == devices([])
  expect exchange.ask(edit oak, list_devices([("lock", "192.168.1.20")])) == refused("too_fast")
  expect exchange.ask(edit ann, show_devices("oak")) == refused("hub_offline")
}

test "showing devices costs as much as listing them, and a large request costs by its size" {
  var exchange = new_exchange()
  var (_, ann) = exchange.visit_oak()
  for _ in 0..19 {
    expect exchange.ask(edit ann, show_devices("oak")) == devices([])
  }

  expect exchange.ask(edit ann, show_devices("oak")) == refused("too_fast")

  // That leaves 980 units, and each of these costs 49.
  large = List.filled(48 * 1024, u8(0))
  for _ in 0..20 { expect exchange.ask(edit ann, large) == refused("malformed") }
  expect exchange.ask(edit ann, ping) == refused("too_fast")
}

test "a homeowner who has used up their allowance can still end a visit" {
  var exchange = new_exchange()
  var (_, ann) = exchange.visit_oak()
  var owner = exchange.dial(homeowner("oak"))
  for _ in 0..19_999 { expect exchange.ask(edit owner, ping) == done }
  expect exchange.ask(edit owner, ping) == refused("too_fast")

  expect exchange.ask(edit owner, end_visit("ann")) == done
  expect exchange.ask(edit ann, show_devices("oak")) == refused("no_visit")

  // That gives nobody else a way around the limit, and no other request.
  expect exchange.ask(edit owner, open_visit("ann")) == refused("too_fast")
  for _ in 0..18_999 { expect exchange.ask(edit ann, ping) == done }
  expect exchange.ask(edit ann, end_visit("ann")) == refused("too_fast")
}

test "stale_session comes after too_fast and malformed, and before the visit's own reasons" {
  names = List.filled_by(9, n => Name("t{n}"))
  var exchange = new_exchange(technicians: names)
  var owner = exchange.dial(homeowner("oak"))
  for name in names[..8] { expect exchange.ask(edit owner, open_visit(name)) == done }
  expect exchange.ask(edit owner, open_visit("t8")) == refused("too_many_visits")

  _ = tasks.sleep(121s)
  for name in ["t0", "t8", "eve"] {
    expect exchange.ask(edit owner, open_visit(name)) == refused("stale_session")
  }

  expect exchange.ask(edit owner, open_visit("")) == refused("malformed")
  for _ in 0..19_996 { expect exchange.ask(edit owner, ping) == done }
  expect exchange.ask(edit owner, open_visit("t0")) == refused("too_fast")
  expect exchange.ask(edit owner, end_visit("t0")) == done
}

test "a refused request keeps a session fresh, and a dropped frame doesn't" {
  var exchange = new_exchange()
  var oak = exchange.dial(homeowner("oak")), maple = exchange.dial(homeowner("maple"))
  first = maple.frame(ping)
  expect exchange.deliver(maple.party, first) is not none

  _ = tasks.sleep(100s)
  expect exchange.ask(edit oak, "") == refused("malformed")
  expect exchange.deliver(maple.party, first) is none

  _ = tasks.sleep(100s)
  expect exchange.ask(edit oak, open_visit("ann")) == done
  expect exchange.ask(edit maple, open_visit("ann")) == refused("stale_session")
}

fn greeting(from: Str = "100.64.0.1:5000", to: Str = "100.64.4.1:80") -> List<u8> {
  client.send_packet(client.udp(from, to, "hi"))
}

test "for a send, only too_fast and a damaged or backward packet come before stale_session" {
  var exchange = new_exchange()
  var (oak, ann) = exchange.visit_oak()
  _ = tasks.sleep(121s)

  // These would otherwise get hub_offline, unknown_device, no_visit and bad_packet.
  expect exchange.ask(edit ann, greeting()) == refused("stale_session")
  expect exchange.ask(edit oak, ping) == done
  for request in [greeting(), greeting(to: "100.64.8.1:80"), greeting(from: "100.64.0.2:5000")] {
    expect exchange.ask(edit ann, request) == refused("stale_session")
  }

  backward = client.send_packet(client.echo_reply("100.64.0.1", "100.64.4.1", 7))
  for request in [backward, greeting() + [0]] {
    expect exchange.ask(edit ann, request) == refused("bad_packet")
  }

  for _ in 0..19_994 { expect exchange.ask(edit ann, ping) == done }
  expect exchange.ask(edit ann, greeting()) == refused("too_fast")
}

test "another role's request gets wrong_role, however long its sender was silent" {
  (party, request) = each(
    (hub("oak"), open_visit("ann")),
    (technician("ann"), open_visit("ann")),
    (hub("oak"), greeting()),
    (homeowner("oak"), greeting()),
  )
  var exchange = new_exchange()
  var session = exchange.dial(party)
  _ = tasks.sleep(121s)
  expect exchange.ask(edit session, request) == refused("wrong_role")
}

test "a list outlasts its hub's other refused requests, and a list from anyone else" {
  var exchange = new_exchange()
  var (oak, ann) = exchange.visit_oak()
  for request in ["", "\u{8}"] {
    expect exchange.ask(edit oak, request) == refused("malformed")
  }

  for party in [homeowner("oak"), hub("maple")] {
    var other = exchange.dial(party)
    expect exchange.ask(edit other, list_devices([("", "192.168.1.20")])) == refused("malformed")
  }

  expect exchange.ask(edit ann, list_devices([])) == refused("wrong_role")
  expect exchange.ask(edit ann, show_devices("oak")) == devices([])
}

test "a hub that keeps changing its list has one place in the line for the disk" {
  var exchange = new_exchange()
  var oak = exchange.dial(hub("oak")), maple = exchange.dial(hub("maple"))
  expect exchange.ask(edit oak, list_devices([("a", "192.168.1.20")])) is none
  expect exchange.ask(edit maple, list_devices([("b", "192.168.1.20")])) is none
  expect exchange.ask(edit oak, list_devices([("c", "192.168.1.20")])) is none
  expect exchange.saves.map(save => "{save.home} {save.serials[0]}") == ["oak c", "maple b"]

  answer = exchange.save_next(1) else panic("the hub is answered")
  expect oak.notice_in(answer.bytes) == done
}

test "a hub is told if its block fills up before each device in its list has a stand-in" {
  var exchange = new_exchange()
  var oak = exchange.dial(hub("oak"))
  expect exchange.ask(edit oak, list_devices([("a", "192.168.1.20"), ("b", "192.168.1.21")]))
    is none
  save = exchange.next_save() else panic("a save is waiting")
  var block = Block(1)
  block.assign(List.filled_by(1021, n => Serial("d{n}")) + save.serials)

  answer = exchange.finish_save(save, block, Clock.monotonic()) else panic("the hub is answered")
  expect oak.notice_in(answer.bytes) == refused("no_stand_ins_left")
}

test "a list from an earlier session isn't answered in a later one" {
  var exchange = new_exchange()
  var oak = exchange.dial(hub("oak"))
  expect exchange.ask(edit oak, list_devices([("a", "192.168.1.20")])) is none
  oak = exchange.dial(hub("oak"))
  expect exchange.ask(edit oak, ping) == done
  expect exchange.save_next(1) is none
}
