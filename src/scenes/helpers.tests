// What the scenes in this folder share. Each runs the real main on a simulated network and clock.
import codec
import server/scenarios { start, udp_connect_to, wait, write_bytes }
import ../client {
  done, endpoint, homeowner, hub, hub_address, hub_port, Identity, ip, list_devices, open_visit,
  ping, refused, reply, reply_address, send_packet, Session, silence, syn, tcp, technician,
  to_device, to_technician, udp,
}
import ../main

// ## Addresses

pub const laptop_address = "100.64.0.1"
pub const laptop = "100.64.0.1:5000"
pub const lamp_address = "192.168.1.20"
pub const lamp_stand_in = "100.64.4.1"  // That's oak's lamp.

pub fn at_laptop(port: Int) -> Text { "{laptop_address}:{port}" }
pub fn at_hub(port: Int) -> Text { "{hub_address}:{port}" }

// ## The relay

pub const address_entry = `{"port": 7, "starts_with": "01", "addresses": [1]}`
pub const any_entry = `{"port": "any", "starts_with": "01", "addresses": [1]}`

pub fn config_file(home_names: [Str], messages: Str) -> Text {
  homes = home_names.map(name => {
    keys = `"hub_key": "HUB", "homeowner_key": "OWNER"`
      .replace("HUB", hub(name).hex_key())
      .replace("OWNER", homeowner(name).hex_key())
    "\"{name}\": \{{keys}}"
  })

  technicians = ["ann", "bob"].map(name => "\"{name}\": \"{technician(name).hex_key()}\"")
  """
    \{
      "homes": \{{homes.join(",")}},
      "technicians": \{{technicians.join(",")}},
      "messages": [{messages}]
    }
    """
}

pub fn options_for(folder: Str) -> List<Text> {
  ["--listen", "127.0.0.1:8090", "--config", "relay.json", "--data", folder]
}

pub fn first_run_in(folder: Str) -> List<Text> { options_for(folder) + ["--first-run"] }

// Oak comes first, so its stand-ins begin at 100.64.4.1, and maple's at 100.64.8.1.
pub fn with_relay(
  homes: [Str] = ["oak", "maple"],
  messages: Str = "",
  autostart: Bool = true,
  scene: fn(),
) {
  scenarios.run(
    main.main,
    autostart,
    settings: first_run_in("data").map(word => word[..]),
    files: [("relay.json", config_file(homes, messages))],
    scene,
  )
}

pub fn restart() { start(options_for("data")) }

// ## Parties

fn socket_of(party: Identity) -> Text { "{party.role.name} {party.name}" }

// Sends a datagram from the named socket, and returns the next one that arrives there, if any.
pub fn send(socket: Str, datagram: [u8]) -> List<u8> {
  udp_connect_to(socket, 8090)
  write_bytes(socket, datagram, 1s).bytes()
}

pub fn dial(party: Identity) -> Session { party.session(send(socket_of(party), party.hello())) }

pub fn exchange_frames(session: Session, frame: [u8]) -> List<u8> {
  datagram = send(socket_of(session.party), frame)
  if datagram.is_empty() { silence } else { session.notice_in(datagram) }
}

pub fn next_notice(session: Session) -> List<u8> { exchange_frames(session, []) }

// Sends a request, and returns the next notice that its sender gets.
pub fn ask(edit session: Session, request: [u8]) -> List<u8> {
  frame = session.frame(request)
  exchange_frames(session, frame)
}

// Sends a packet that's forwarded, so that its sender hears nothing.
pub fn forward(edit session: Session, request: [u8]) {
  expect ask(edit session, request) == silence
}

// Returns the notice that `to` gets for this request. It's quick enough that nobody goes offline
// in some thousands of them.
pub fn pass(edit from: Session, request: [u8], to: Session) -> List<u8> {
  expect write_bytes(socket_of(from.party), from.frame(request), 5ms).bytes().is_empty()
  next_notice(to)
}

// Dials in as a home's hub, and lists its devices.
pub fn hub_with(home: Str, listed: [(Str, Str)]) -> Session {
  var session = dial(hub(home))
  expect ask(edit session, list_devices(listed)) == done
  session
}

// Dials in as a technician, whose visit to each of these homes is open.
pub fn visitor(name: Str, homes: [Str]) -> Session {
  for home in homes {
    var owner = dial(homeowner(home))
    expect ask(edit owner, open_visit(name)) == done
  }

  dial(technician(name))
}

// Lets at least this long pass, while one party pings every 25 seconds.
pub fn wait_pinging(time: Duration, edit session: Session) {
  for _ in 0..time.seconds().ceil_div(25) {
    wait(25s)
    expect ask(edit session, ping) == done
  }
}

// ## Messages

// These are UDP packets to the lamp from a laptop's port, and from the lamp to the hub.
pub fn to_port_7(from: Int, message: [u8]) -> List<u8> {
  udp(at_laptop(from), "{lamp_stand_in}:7", message)
}

pub fn from_port_7(to: Str, message: [u8]) -> List<u8> { udp("{lamp_address}:7", to, message) }

// Returns the bytes of an address, or of an address and a port.
pub fn field_bytes(text: Str) -> List<u8> {
  if not text.has(':') { return copy ip(text).be_bytes()[..] }
  parsed = endpoint(text)
  concat([parsed.address.be_bytes(), parsed.port.be_bytes()])
}

// Returns a message that has one opening byte, and then these addresses or endpoints.
pub fn naming(opening: u8, named: [Text]) -> List<u8> {
  concat([[opening], named.flat_map(text => field_bytes(text))])
}

// ## A visit

// The sessions of oak's hub and homeowner, and of the two technicians.
pub data Visit { oak: Session, owner: Session, ann: Session, bob: Session }

// Oak is the only home. Its hub lists a lamp, and its homeowner has opened a visit for each guest.
// The scene has to read every notice that it causes.
pub fn with_visit(
  messages: Str = any_entry,
  guests: [Str] = ["ann", "bob"],
  scene: fn(edit Visit),
) {
  with_relay(["oak"], messages, () => {
    var visit = Visit {
      oak: hub_with("oak", [("lamp", lamp_address)]),
      owner: dial(homeowner("oak")),
      ann: dial(technician("ann")),
      bob: dial(technician("bob")),
    }

    for name in guests { expect ask(edit visit.owner, open_visit(name)) == done }

    scene(edit visit)
    for session in [visit.oak, visit.owner, visit.ann, visit.bob] {
      expect next_notice(session) == silence
    }
  })
}

// Each of these returns what the other side gets.
pub fn Visit.ann_sends(edit self, packet: [u8]) -> List<u8> {
  pass(edit @ann, send_packet(packet), @oak)
}

pub fn Visit.lamp_sends(edit self, packet: [u8]) -> List<u8> {
  pass(edit @oak, reply("lamp", packet), @ann)
}

pub fn Visit.refuses_ann(edit self, packet: [u8], reason: Str) {
  expect ask(edit @ann, send_packet(packet)) == refused(reason)
}

pub fn Visit.refuses_lamp(edit self, packet: [u8], reason: Str) {
  expect ask(edit @oak, reply("lamp", packet)) == refused(reason)
}

// Expects Ann's "hi" from this port to reach the lamp, and returns where its replies go.
pub fn Visit.ann_greets(edit self, from: Int, lamp: Str = lamp_address) -> Text {
  notice = @ann_sends(to_port_7(from, "hi"))
  expect notice == to_device("lamp", udp(reply_address(notice), "{lamp}:7", "hi"))
  reply_address(notice)
}

// Expects the lamp's "hi" to reach this port of Ann's.
pub fn Visit.lamp_reaches(edit self, port: Int, through: Str, lamp: Str = lamp_address) {
  expect @lamp_sends(udp("{lamp}:7", through, "hi"))
    == to_technician(udp("{lamp_stand_in}:7", at_laptop(port), "hi"))
}

// ## Connections

// Ann's port and the lamp's, with the port that the hub was seen to use.
pub data Connection { port: Int, lamp_port: Int, back: Int = 0, lamp: Text = lamp_address }

pub fn Connection.from_ann(self, flags: u8, payload: [u8] = [], options: [u8] = []) -> List<u8> {
  tcp("{laptop_address}:{@port}", "{lamp_stand_in}:{@lamp_port}", flags, payload, options)
}

pub fn Connection.from_lamp(self, flags: u8, payload: [u8] = []) -> List<u8> {
  tcp("{@lamp}:{@lamp_port}", "{hub_address}:{@back}", flags, payload)
}

pub fn Connection.at_hub(self, flags: u8, payload: [u8] = [], options: [u8] = []) -> List<u8> {
  to_device("lamp", tcp("{hub_address}:{@back}", "{@lamp}:{@lamp_port}", flags, payload, options))
}

// Each of these expects the segment to arrive.
pub fn Visit.connect(edit self, port: Int, lamp_port: Int, options: [u8] = []) -> Connection {
  var connection = Connection { port, lamp_port }
  notice = @ann_sends(connection.from_ann(syn, options: options))
  connection.back = hub_port(notice)
  expect notice == connection.at_hub(syn, options: options) and connection.back >= 49_152
  connection
}

pub fn Visit.ann_says(edit self, connection: Connection, flags: u8, payload: [u8] = []) {
  expect @ann_sends(connection.from_ann(flags, payload)) == connection.at_hub(flags, payload)
}

pub fn Visit.lamp_says(edit self, connection: Connection, flags: u8, payload: [u8] = []) {
  (from, to) = ("{lamp_stand_in}:{connection.lamp_port}", "{laptop_address}:{connection.port}")
  expect @lamp_sends(connection.from_lamp(flags, payload))
    == to_technician(tcp(from, to, flags, payload))
}

// ## Named ports

pub fn hex(text: Str) -> List<u8> { codec.from_hex(text.replace(" ", "")) else panic("it's hex") }

pub fn connect_request(control: Str, tunnel: Str) -> List<u8> {
  start = hex("06 10 02 05 00 1a 08 01")
  concat([start, field_bytes(control), [8, 1], field_bytes(tunnel), [4, 4, 2, 0]])
}

// Returns the hub's address, with the port of the endpoint at this offset in a message for the
// lamp.
pub fn named_at(notice: [u8], offset: Int) -> Text {
  at_hub(notice.be16(2 + "lamp".size + 28 + offset + 4) else panic("it has that field"))
}

// Expects Ann's KNX connect request to arrive, and returns the hub's ports for its control and
// data.
pub fn Visit.ann_asks_to_connect(edit self) -> (Text, Text) {
  notice = @ann_sends(udp(laptop, "{lamp_stand_in}:3671", connect_request(laptop, at_laptop(5001))))
  (control, tunnel) = (reply_address(notice), named_at(notice, 16))
  expect notice
    == to_device("lamp", udp(control, "{lamp_address}:3671", connect_request(control, tunnel)))
  (control, tunnel)
}
