import ./client { endpoint, ip, udp }
import ./layouts { Field, Layout }
import ./listing { Device }

// The lamp is 100.64.4.1. The fan, which is 100.64.4.2, has left, and the bell has no stand-in yet.
fn with_translator(check: fn(Translator)) {
  var block = Block(1)
  block.assign(["lamp", "fan"])
  listed = Listing(ip("192.168.1.2"), [
    Device { serial: "bell", address: ip("192.168.1.30") },
    Device { serial: "lamp", address: ip("192.168.1.20") },
  ])
  ports = [PortPair { technician: 5000, hub: 50_000 }, PortPair { technician: 6000, hub: 50_006 }]
  check(Translator { block, listing: listed, ports })
}

test "a device, the technician and a public address each have a counterpart" {
  (outside, inside) = each(
    ("100.64.4.1:80", "192.168.1.20:80"),
    ("100.64.0.1:5000", "192.168.1.2:50000"),
    ("100.64.0.1:6000", "192.168.1.2:50006"),
    ("0.0.0.0:0", "0.0.0.0:0"),
    ("203.0.113.9:53", "203.0.113.9:53"),
  )
  with_translator(translator => {
    expect translator.endpoint(:into_house, endpoint(outside)) == endpoint(inside)
    expect translator.endpoint(:out_of_house, endpoint(inside)) == endpoint(outside)
  })
}

test "what couldn't be translated back is refused" {
  (direction, text) = each(
    (Direction.into_house, "100.64.8.1:80"),  // another house's device
    (Direction.into_house, "100.64.4.2:80"),  // the fan
    (Direction.into_house, "192.168.1.20:80"),
    (Direction.into_house, "192.168.1.2:50000"),
    (Direction.into_house, "100.64.0.1:5001"),
    (Direction.out_of_house, "100.64.8.1:80"),
    (Direction.out_of_house, "100.64.4.1:80"),
    (Direction.out_of_house, "192.168.1.30:80"),  // the bell
    (Direction.out_of_house, "192.168.1.2:50001"),
  )
  with_translator(translator => {
    expect translator.endpoint(direction, endpoint(text)) is none
  })
}

test "a private address that isn't on the list is refused either way" {
  with_translator(translator => {
    expect translator.endpoint(each(Direction.all), endpoint("192.168.1.1:53")) is none
  })
}

// A message for port 7 that starts with "go" has an address, one other byte and an endpoint.
fn go_layouts(port: layouts.DevicePort = :number(7)) -> Layouts {
  fields: List<Field> = [Field { kind: :address, offset: 2 }, Field { kind: :endpoint, offset: 7 }]
  Layouts([Layout { port, prefix: ['g', 'o'], fields }]) catch e { panic("{e}") }
}

fn go(address: Str, target: Str, rest: [u8] = []) -> List<u8> {
  Endpoint { address: host, port } = endpoint(target)
  concat(["go", ip(address).be_bytes(), "-", host.be_bytes(), port.be_bytes(), rest])
}

fn to_lamp(port: Int, message: [u8]) -> Packet {
  packet.parse(udp("100.64.0.1:5000", "100.64.4.1:{port}", message)) catch e { panic("{e}") }
}

test "only the declared fields of a message are rewritten" {
  lookalike = ip("100.64.4.1").be_bytes()
  message = go("100.64.4.1", "100.64.0.1:5000", lookalike)
  with_translator(translator => {
    expect translator.packet(:into_house, to_lamp(7, message), go_layouts()).payload
      == go("192.168.1.20", "192.168.1.2:50000", lookalike)
    expect translator.packet(:into_house, to_lamp(8, message), go_layouts()).payload == message
  })
}

test "a message is refused if a field is cut off, or names a device in another house" {
  message = go("100.64.4.1", "100.64.8.1:80")
  with_translator(translator => {
    expect translator.packet(:into_house, to_lamp(7, message), go_layouts()) fails :untranslatable
    expect translator.packet(
      :into_house,
      to_lamp(7, message[..12]),
      go_layouts(),
    ) fails :short_message
  })
}

fn Packet.echo(self) -> Packet {
  Packet { ..self, source: @destination, destination: @source }
}

test "a message that a device echoes comes back as it was sent" (rest: List<u8>) {
  address = each("100.64.4.1", "100.64.0.1", "203.0.113.9", "224.0.23.12")
  target = each("100.64.4.1:7", "100.64.0.1:5000", "100.64.0.1:6000", "0.0.0.0:0")
  sent = to_lamp(7, go(address, target, rest))
  with_translator(translator => {
    arrived = translator.packet(:into_house, sent, go_layouts())
    expect translator.packet(:out_of_house, arrived.echo(), go_layouts()) == sent.echo()
  })
}

test "a message that's declared for any port comes back as it was sent, from whichever port" (
  asked_at: u16,
  answered_from: u16,
) {
  declared = go_layouts(:any_port)
  sent = to_lamp(asked_at, go("100.64.4.1", "100.64.0.1:5000"))
  with_translator(translator => {
    var echo = translator.packet(:into_house, sent, declared).echo()
    expect echo.payload == go("192.168.1.20", "192.168.1.2:50000")
    echo.source.port = answered_from
    expect translator.packet(:out_of_house, echo, declared).payload == sent.payload
  })
}
