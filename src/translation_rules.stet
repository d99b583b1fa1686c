// Terms and lemmas for the claims about translation. Nothing here runs.
part of translation

// ## Terms

// Only UDP has any.
spec fn declared_fields(layouts: Layouts, direction: Direction, packet: Packet) -> [Field] {
  if packet.transport is not :udp { return [] }
  layouts.fields_of(device_end(direction, packet).port, packet.payload)
}

spec fn device_end(direction: Direction, packet: Packet) -> Endpoint {
  if direction is :into_house { packet.destination } else { packet.source }
}

type FieldValue = address(Address) | endpoint(Endpoint)

// Returns none if the message ends before the field does.
spec fn value_in(message: [u8], field: Field) -> FieldValue? {
  address = try message.be32(field.offset)
  match field.kind {
    :address => :address(address)
    :endpoint => :endpoint(Endpoint { address, port: try message.be16(field.offset + 4) })
  }
}

spec fn holds(fields: [Field], message: [u8], endpoint: Endpoint) -> Bool {
  any field in fields { value_in(message, field) == FieldValue.endpoint(endpoint) }
}

// One of the packet's declared fields holds this endpoint.
pub spec fn is_named(
  layouts: Layouts,
  direction: Direction,
  packet: Packet,
  named: Endpoint,
) -> Bool {
  holds(declared_fields(layouts, direction, packet), packet.payload, named)
}

// One of the declared fields of a packet from a device holds a private address.
pub spec fn shows_private_address(layouts: Layouts, packet: Packet) -> Bool {
  any field in declared_fields(layouts, :out_of_house, packet) {
    packet.payload.be32(field.offset) is some(address) and is_private(address)
  }
}

spec fn Translator.field(self, direction: Direction, message: [u8], field: Field) -> FieldValue? {
  match try value_in(message, field) {
    :address(address) => :address(try @address(direction, address))
    :endpoint(endpoint) => :endpoint(try @endpoint(direction, endpoint))
  }
}

spec fn Translator.is_rewritten(
  self,
  direction: Direction,
  field: Field,
  before: [u8],
  after: [u8],
) -> Bool {
  @field(direction, before, field) is some(value) and value_in(after, field) == value
}

// Both ends of the packet, and all of its declared fields, have counterparts on the other side.
pub spec fn Translator.can_translate(
  self,
  direction: Direction,
  packet: Packet,
  layouts: Layouts,
) -> Bool {
  @endpoint(direction, packet.source) is not none
    and @endpoint(direction, packet.destination) is not none
    and @can_translate_fields(direction, packet, layouts)
}

pub spec fn Translator.can_translate_fields(
  self,
  direction: Direction,
  packet: Packet,
  layouts: Layouts,
) -> Bool {
  every field in declared_fields(layouts, direction, packet) {
    @field(direction, packet.payload, field) is not none
  }
}

// Each declared field of a technician's packet is whole, and its address has a counterpart.
pub spec fn Translator.can_translate_addresses(self, packet: Packet, layouts: Layouts) -> Bool {
  every field in declared_fields(layouts, :into_house, packet) {
    value_in(packet.payload, field) is not none
      and packet.payload.be32(field.offset) is some(address)
      and @address(:into_house, address) is not none
  }
}

// `after` has those counterparts, and is otherwise the same as `before`, byte for byte.
pub spec fn Translator.is_translation(
  self,
  direction: Direction,
  before: Packet,
  after: Packet,
  layouts: Layouts,
) -> Bool {
  fields = declared_fields(layouts, direction, before)
  after.handling == before.handling
    and after.transport == before.transport
    and @endpoint(direction, before.source) == after.source
    and @endpoint(direction, before.destination) == after.destination
    and differ_only_in(fields, before.payload, after.payload)
    and every field in fields {
      @is_rewritten(direction, field, before.payload, after.payload)
    }
}

// ## Knowing only some ports
// The code's translator has just the ports that one packet uses, while the rules speak of one that
// has all of those between the technician and the device.

// A translator that knows more ports translates a packet in the same way.
pub proof fn more_ports_change_nothing(
  translator: Translator,
  ports: [PortPair],
  direction: Direction,
  before: Packet,
  after: Packet,
  layouts: Layouts,
) {
  require translator.is_translation(direction, before, after, layouts)
  require ports.size <= 1 << 32
    and are_one_to_one(ports)
    and every pair in translator.ports { ports.has(pair) }

  claim Translator { ..translator, ports }.is_translation(direction, before, after, layouts)
}

// It only needs the ports that the packet names.
pub proof fn named_ports_suffice_into_house(
  translator: Translator,
  packet: Packet,
  layouts: Layouts,
) {
  require every port: u16 {
    if is_named(layouts, :into_house, packet, Endpoint { address: technician_address, port }) {
      any pair in translator.ports { pair.technician == port }
    }
  }

  claim translator.can_translate_fields(:into_house, packet, layouts)
    == Translator { ..translator, ports: [] }.can_translate_addresses(packet, layouts)

  prove every field in declared_fields(layouts, :into_house, packet) {
    if value_in(packet.payload, field) is some(:endpoint(named))
        and named.address == technician_address {
      is_named(layouts, :into_house, packet, Endpoint {
        address: technician_address,
        port: named.port,
      }) and translator.endpoint(:into_house, named) is not none
    }
  }
}

pub proof fn named_ports_suffice_out_of_house(
  translator: Translator,
  ports: [PortPair],
  packet: Packet,
  layouts: Layouts,
) {
  require ports.size <= 1 << 32 and every pair in ports {
    named = Endpoint { address: translator.listing.hub, port: pair.hub }
    if is_named(layouts, :out_of_house, packet, named) { translator.ports.has(pair) }
  }

  claim if Translator { ..translator, ports }.can_translate_fields(:out_of_house, packet, layouts) {
    translator.can_translate_fields(:out_of_house, packet, layouts)
  }
}
