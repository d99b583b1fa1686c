// Translates addresses between what a technician sees and what a house's devices see.
//
// An address that means nothing to the relay, such as 0.0.0.0 or a time server's, passes unchanged.
// But one that would come back as something else is refused, so translation can always be undone.
// So is a private one, which means another machine on each side.
import ./addresses { Address, Endpoint, is_private, is_in_stand_in_range, technician_address }
import ./conversations { are_distinct, are_one_to_one, PortPair }
import ./layouts { differ_only_in, Field, FieldKind, Layouts, rewriting_keeps_the_layout }
import ./listing { Listing }
import ./packet { Packet, Transport }
import ./refusal { Refusal }
import ./stand_ins { Block }

pub type Direction = into_house | out_of_house

pub fn Direction.opposite(self) -> Direction {
  match self {
    :into_house => :out_of_house
    :out_of_house => :into_house
  }
}

// The translation between one technician and one device. In the house, each of the technician's
// ports appears as a port on the hub.
pub data Translator { block: read Block, listing: read Listing, ports: [PortPair] }

pub fn Translator.address(self, direction: Direction, address: Address) -> Address? {
  // On a technician's side, a private address would mean whatever network they're on.
  claim if result is some(translated) {
    not is_private(if direction is :into_house { address } else { translated })
  }

  match direction {
    :into_house => {
      if address == technician_address { return @listing.hub }
      if is_in_stand_in_range(address) { return @listing.address_of(try @block.serial_at(address)) }
    }
    :out_of_house => {
      if address == @listing.hub { return technician_address }
      if @listing.serial_at(address) is some(serial) { return @block.stand_in_of(serial) }
      if is_in_stand_in_range(address) { return none }
    }
  }

  if is_private(address) { none } else { address }
}

// A port of the technician's or the hub's that isn't in `ports` is refused, since it may be someone
// else's conversation on the far side.
pub fn Translator.endpoint(self, direction: Direction, endpoint: Endpoint) -> Endpoint? {
  port: u16 = match direction {
    :into_house if endpoint.address == technician_address =>
      (try @ports.first_where(pair => pair.technician == endpoint.port)).hub
    :out_of_house if endpoint.address == @listing.hub =>
      (try @ports.first_where(pair => pair.hub == endpoint.port)).technician
    else => endpoint.port
  }

  Endpoint { address: try @address(direction, endpoint.address), port }
}

// Translates a packet's header and its message's declared fields, or refuses the whole packet.
pub fn Translator.packet(self, direction: Direction, packet: Packet, layouts: Layouts) -> Packet
    fails Refusal {
  claim succeeds == @can_translate(direction, packet, layouts)
  claim if succeeds { @is_translation(direction, packet, result, layouts) }

  var payload = packet.payload
  fields = fields_in(layouts, direction, packet)
  for at, field in fields {
    invariant differ_only_in(fields[..at], packet.payload, payload)
    invariant every done in fields[..at] { @is_rewritten(direction, done, packet.payload, payload) }

    if field.end() > payload.size { fail :short_message }
    @rewrite(direction, field.kind, edit payload[field.offset..field.end()])
  }

  Packet {
    handling: packet.handling,
    transport: packet.transport,
    source: @endpoint(direction, packet.source) else fail :untranslatable,
    destination: @endpoint(direction, packet.destination) else fail :untranslatable,
    payload,
  }
}

fn Translator.rewrite(self, direction: Direction, kind: FieldKind, edit field: [u8]) fails Refusal {
  require field.size == kind.size

  address = field.be32(0) else panic("every field starts with an address")
  match kind {
    :address => {
      translated = @address(direction, address) else fail :untranslatable
      field.copy_from(translated.be_bytes())
    }
    :endpoint => {
      port = field.be16(4) else panic("an endpoint ends with a port")
      translated = @endpoint(direction, Endpoint { address, port }) else fail :untranslatable
      field[..4].copy_from(translated.address.be_bytes())
      field[4..].copy_from(translated.port.be_bytes())
    }
  }
}

// Refuses a technician's message just as `packet` would if every port in it had a counterpart.
pub fn Translator.check_fields(self, packet: Packet, layouts: Layouts) fails Refusal {
  for field in fields_in(layouts, :into_house, packet) {
    if field.end() > packet.payload.size { fail :short_message }
    address = packet.payload.be32(field.offset) else panic("every field starts with an address")
    if @address(:into_house, address) is none { fail :untranslatable }
  }
}

// Returns the port at the technician's or the hub's end of a packet, and then each other port of
// that address that a declared endpoint names.
pub fn ports_used(direction: Direction, packet: Packet, layouts: Layouts) -> List<u16> {
  spec near = device_end(direction.opposite(), packet)
  claim are_distinct(result) and (packet.transport is :udp or result.size == 1)
  claim every port: u16 {
    result.has(port)
      == (port == near.port or is_named(layouts, direction, packet, Endpoint { ..near, port }))
  }

  own = match direction {
    :into_house => packet.source
    :out_of_house => packet.destination
  }

  var ports = Set.of([own.port])
  fields = fields_in(layouts, direction, packet)
  for at, field in fields {
    invariant at > 0 or ports.size == 1
    invariant every port: u16 {
      ports.has(port)
        == (port == own.port or holds(fields[..at], packet.payload, Endpoint { ..own, port }))
    }

    if field.kind is :endpoint
        and packet.payload.be32(field.offset) == own.address
        and packet.payload.be16(Int(field.offset) + 4) is some(port) {
      ports.add(port)
    }
  }

  ports.keys()
}

fn fields_in(layouts: Layouts, direction: Direction, packet: Packet) -> [Field] {
  device_port = match direction {
    :into_house => packet.destination.port
    :out_of_house => packet.source.port
  }

  if packet.kind() is :udp { layouts.fields_of(device_port, packet.payload) } else { [] }
}

// ## Terms for the claims

// Only UDP has any.
spec fn declared_fields(layouts: Layouts, direction: Direction, packet: Packet) -> [Field] {
  if packet.transport is not :udp { return [] }
  layouts.fields_of(device_end(direction, packet).port, packet.payload)
}

spec fn device_end(direction: Direction, packet: Packet) -> Endpoint {
  if direction is :into_house { packet.destination } else { packet.source }
}

type FieldValue = address(Address) | endpoint(Endpoint)

// Returns none if the message ends before the field does.
spec fn value_in(message: [u8], field: Field) -> FieldValue? {
  address = try message.be32(field.offset)
  match field.kind {
    :address => :address(address)
    :endpoint => :endpoint(Endpoint { address, port: try message.be16(field.offset + 4) })
  }
}

spec fn holds(fields: [Field], message: [u8], endpoint: Endpoint) -> Bool {
  any field in fields { value_in(message, field) == FieldValue.endpoint(endpoint) }
}

// One of the packet's declared fields holds this endpoint.
pub spec fn is_named(
  layouts: Layouts,
  direction: Direction,
  packet: Packet,
  named: Endpoint,
) -> Bool {
  holds(declared_fields(layouts, direction, packet), packet.payload, named)
}

// One of the declared fields of a packet from a device holds a private address.
pub spec fn shows_private_address(layouts: Layouts, packet: Packet) -> Bool {
  any field in declared_fields(layouts, :out_of_house, packet) {
    packet.payload.be32(field.offset) is some(address) and is_private(address)
  }
}

spec fn Translator.field(self, direction: Direction, message: [u8], field: Field) -> FieldValue? {
  match try value_in(message, field) {
    :address(address) => :address(try @address(direction, address))
    :endpoint(endpoint) => :endpoint(try @endpoint(direction, endpoint))
  }
}

spec fn Translator.is_rewritten(
  self,
  direction: Direction,
  field: Field,
  before: [u8],
  after: [u8],
) -> Bool {
  @field(direction, before, field) is some(value) and value_in(after, field) == value
}

// Both ends of the packet, and all of its declared fields, have counterparts on the other side.
pub spec fn Translator.can_translate(
  self,
  direction: Direction,
  packet: Packet,
  layouts: Layouts,
) -> Bool {
  @endpoint(direction, packet.source) is not none
    and @endpoint(direction, packet.destination) is not none
    and @can_translate_fields(direction, packet, layouts)
}

pub spec fn Translator.can_translate_fields(
  self,
  direction: Direction,
  packet: Packet,
  layouts: Layouts,
) -> Bool {
  every field in declared_fields(layouts, direction, packet) {
    @field(direction, packet.payload, field) is not none
  }
}

// Each declared field of a technician's packet is whole, and its address has a counterpart.
pub spec fn Translator.can_translate_addresses(self, packet: Packet, layouts: Layouts) -> Bool {
  every field in declared_fields(layouts, :into_house, packet) {
    value_in(packet.payload, field) is not none
      and packet.payload.be32(field.offset) is some(address)
      and @address(:into_house, address) is not none
  }
}

// `after` has those counterparts, and is otherwise the same as `before`, byte for byte.
pub spec fn Translator.is_translation(
  self,
  direction: Direction,
  before: Packet,
  after: Packet,
  layouts: Layouts,
) -> Bool {
  fields = declared_fields(layouts, direction, before)
  after.handling == before.handling
    and after.transport == before.transport
    and @endpoint(direction, before.source) == after.source
    and @endpoint(direction, before.destination) == after.destination
    and differ_only_in(fields, before.payload, after.payload)
    and every field in fields {
      @is_rewritten(direction, field, before.payload, after.payload)
    }
}

// ## Knowing only some ports
// The code's translator has just the ports that one packet uses, while the rules speak of one that
// has all of those between the technician and the device.

// A translator that knows more ports translates a packet in the same way.
pub proof fn more_ports_change_nothing(
  translator: Translator,
  ports: [PortPair],
  direction: Direction,
  before: Packet,
  after: Packet,
  layouts: Layouts,
) {
  require translator.is_translation(direction, before, after, layouts)
  require ports.size <= 1 << 32
    and are_one_to_one(ports)
    and every pair in translator.ports { ports.has(pair) }

  claim Translator { ..translator, ports }.is_translation(direction, before, after, layouts)
}

// It only needs the ports that the packet names.
pub proof fn named_ports_suffice_into_house(
  translator: Translator,
  packet: Packet,
  layouts: Layouts,
) {
  require every port: u16 {
    if is_named(layouts, :into_house, packet, Endpoint { address: technician_address, port }) {
      any pair in translator.ports { pair.technician == port }
    }
  }

  claim translator.can_translate_fields(:into_house, packet, layouts)
    == Translator { ..translator, ports: [] }.can_translate_addresses(packet, layouts)

  prove every field in declared_fields(layouts, :into_house, packet) {
    if value_in(packet.payload, field) is some(:endpoint(named))
        and named.address == technician_address {
      is_named(layouts, :into_house, packet, Endpoint {
        address: technician_address,
        port: named.port,
      }) and translator.endpoint(:into_house, named) is not none
    }
  }
}

pub proof fn named_ports_suffice_out_of_house(
  translator: Translator,
  ports: [PortPair],
  packet: Packet,
  layouts: Layouts,
) {
  require ports.size <= 1 << 32 and every pair in ports {
    named = Endpoint { address: translator.listing.hub, port: pair.hub }
    if is_named(layouts, :out_of_house, packet, named) { translator.ports.has(pair) }
  }

  claim if Translator { ..translator, ports }.can_translate_fields(:out_of_house, packet, layouts) {
    translator.can_translate_fields(:out_of_house, packet, layouts)
  }
}

// ## Round trips

// **Round trip.** Whichever way it goes first, an address comes back as it was.
pub proof fn address_round_trips(translator: Translator, direction: Direction, address: Address) {
  claim if translator.address(direction, address) is some(translated) {
    translator.address(direction.opposite(), translated) == address
  }
}

pub proof fn endpoint_round_trips(
  translator: Translator,
  direction: Direction,
  endpoint: Endpoint,
) {
  require are_one_to_one(translator.ports)

  claim if translator.endpoint(direction, endpoint) is some(translated) {
    translator.endpoint(direction.opposite(), translated) == endpoint
  }
}

// The packet that goes back if this one's receiver echoes it.
spec fn echo_of(packet: Packet) -> Packet {
  transport: Transport = match packet.transport {
    :echo_request(sequence) => :echo_reply(sequence)
    else => packet.transport
  }

  Packet { ..packet, transport, source: packet.destination, destination: packet.source }
}

// **Round trip.** A whole packet that's translated either way, and echoed, comes back as it was.
// Its device's port, which selects the layout, has to be the same on both sides. `may_forward` in
// relay_rules.stet says that every forwarded packet meets these conditions.
pub proof fn packet_round_trips(
  translator: Translator,
  direction: Direction,
  sent: Packet,
  arrived: Packet,
  layouts: Layouts,
) {
  require translator.is_translation(direction, sent, arrived, layouts)
  require are_one_to_one(translator.ports)
  require device_end(direction, arrived).port == device_end(direction, sent).port

  claim translator.packet(direction.opposite(), echo_of(arrived), layouts) == echo_of(sent)

  if sent.transport is :udp {
    rewriting_keeps_the_layout(
      layouts,
      device_end(direction, sent).port,
      sent.payload,
      arrived.payload,
    )
  }

  endpoint_round_trips(translator, direction, sent.source)
  endpoint_round_trips(translator, direction, sent.destination)
  prove every field in declared_fields(layouts, direction, sent) {
    translator.field(direction.opposite(), arrived.payload, field) == value_in(sent.payload, field)
  }

  back = translator.packet(direction.opposite(), echo_of(arrived), layouts)
  prove every field in declared_fields(layouts, direction, sent) {
    every at in field.offset..field.end() { back.payload.get(at) == sent.payload.get(at) }
  } by {
    prove value_in(back.payload, field) == value_in(sent.payload, field)
    equal_values_have_equal_bytes(field, back.payload, sent.payload)
  }
}

spec fn with_device_port(direction: Direction, packet: Packet, port: u16) -> Packet {
  match direction {
    :into_house => Packet { ..packet, destination: Endpoint { ..packet.destination, port } }
    :out_of_house => Packet { ..packet, source: Endpoint { ..packet.source, port } }
  }
}

// **Round trip.** A message that's declared for any port comes back as it was, whichever of the
// device's ports the echo uses. In a forwarded packet, the device's end is never the hub's address.
pub proof fn any_port_round_trips(
  translator: Translator,
  direction: Direction,
  sent: Packet,
  arrived: Packet,
  layouts: Layouts,
  port: u16,
) {
  require translator.is_translation(direction, sent, arrived, layouts)
  require are_one_to_one(translator.ports)
  require layouts.matches_on_any_port(sent.payload)
  require device_end(direction, if direction is :into_house { arrived } else { sent }).address
    != translator.listing.hub

  claim translator.packet(
    direction.opposite(),
    echo_of(with_device_port(direction, arrived, port)),
    layouts,
  ) == echo_of(with_device_port(direction, sent, port))

  packet_round_trips(
    translator,
    direction,
    with_device_port(direction, sent, port),
    with_device_port(direction, arrived, port),
    layouts,
  )
}

proof fn equal_values_have_equal_bytes(field: Field, message: [u8], other: [u8]) {
  require value_in(message, field) is some(value) and value_in(other, field) == value

  claim every at in field.offset..field.end() { message.get(at) == other.get(at) }
}

// Refusing every address would pass those. So this says that a listed device that has a
// stand-in is translated, both ways.
pub proof fn devices_are_translated(translator: Translator, device: listing.Device) {
  require translator.listing.devices.has(device)

  claim if translator.block.stand_in_of(device.serial) is some(stand_in) {
    translator.address(:into_house, stand_in) == device.address
      and translator.address(:out_of_house, device.address) == stand_in
  }
}

// So is the technician's end. And what's neither a stand-in nor private is left as it is.
pub proof fn others_are_translated(translator: Translator, direction: Direction, address: Address) {
  claim if are_one_to_one(translator.ports) {
    every pair in translator.ports {
      own = Endpoint { address: technician_address, port: pair.technician }
      translator.endpoint(:into_house, own)
        == Endpoint { address: translator.listing.hub, port: pair.hub }
    }
  }

  claim if not is_in_stand_in_range(address) and not is_private(address) {
    translator.address(direction, address) == address
  }
}
