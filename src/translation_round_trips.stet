// Proves that translating out and back restores the original. Nothing here runs.
part of translation

// **Round trip.** Whichever way it goes first, an address comes back as it was.
pub proof fn address_round_trips(translator: Translator, direction: Direction, address: Address) {
  claim if translator.address(direction, address) is some(translated) {
    translator.address(direction.opposite(), translated) == address
  }
}

pub proof fn endpoint_round_trips(
  translator: Translator,
  direction: Direction,
  endpoint: Endpoint,
) {
  require are_one_to_one(translator.ports)

  claim if translator.endpoint(direction, endpoint) is some(translated) {
    translator.endpoint(direction.opposite(), translated) == endpoint
  }
}

// The packet that goes back if this one's receiver echoes it.
spec fn echo_of(packet: Packet) -> Packet {
  transport: Transport = match packet.transport {
    :echo_request(sequence) => :echo_reply(sequence)
    else => packet.transport
  }

  Packet { ..packet, transport, source: packet.destination, destination: packet.source }
}

// **Round trip.** A whole packet that's translated either way, and echoed, comes back as it was.
// Its device's port, which selects the layout, has to be the same on both sides. `may_forward` in
// relay_rules.stet says that every forwarded packet meets these conditions.
pub proof fn packet_round_trips(
  translator: Translator,
  direction: Direction,
  sent: Packet,
  arrived: Packet,
  layouts: Layouts,
) {
  require translator.is_translation(direction, sent, arrived, layouts)
  require are_one_to_one(translator.ports)
  require device_end(direction, arrived).port == device_end(direction, sent).port

  claim translator.packet(direction.opposite(), echo_of(arrived), layouts) == echo_of(sent)

  if sent.transport is :udp {
    rewriting_keeps_the_layout(
      layouts,
      device_end(direction, sent).port,
      sent.payload,
      arrived.payload,
    )
  }

  endpoint_round_trips(translator, direction, sent.source)
  endpoint_round_trips(translator, direction, sent.destination)
  prove every field in declared_fields(layouts, direction, sent) {
    translator.field(direction.opposite(), arrived.payload, field) == value_in(sent.payload, field)
  }

  back = translator.packet(direction.opposite(), echo_of(arrived), layouts)
  prove every field in declared_fields(layouts, direction, sent) {
    every at in field.offset..field.end() { back.payload.get(at) == sent.payload.get(at) }
  } by {
    prove value_in(back.payload, field) == value_in(sent.payload, field)
    equal_values_have_equal_bytes(field, back.payload, sent.payload)
  }
}

spec fn with_device_port(direction: Direction, packet: Packet, port: u16) -> Packet {
  match direction {
    :into_house => Packet { ..packet, destination: Endpoint { ..packet.destination, port } }
    :out_of_house => Packet { ..packet, source: Endpoint { ..packet.source, port } }
  }
}

// **Round trip.** A message that's declared for any port comes back as it was, whichever of the
// device's ports the echo uses. In a forwarded packet, the device's end is never the hub's address.
pub proof fn any_port_round_trips(
  translator: Translator,
  direction: Direction,
  sent: Packet,
  arrived: Packet,
  layouts: Layouts,
  port: u16,
) {
  require translator.is_translation(direction, sent, arrived, layouts)
  require are_one_to_one(translator.ports)
  require layouts.matches_on_any_port(sent.payload)
  require device_end(direction, if direction is :into_house { arrived } else { sent }).address
    != translator.listing.hub

  claim translator.packet(
    direction.opposite(),
    echo_of(with_device_port(direction, arrived, port)),
    layouts,
  ) == echo_of(with_device_port(direction, sent, port))

  packet_round_trips(
    translator,
    direction,
    with_device_port(direction, sent, port),
    with_device_port(direction, arrived, port),
    layouts,
  )
}

proof fn equal_values_have_equal_bytes(field: Field, message: [u8], other: [u8]) {
  require value_in(message, field) is some(value) and value_in(other, field) == value

  claim every at in field.offset..field.end() { message.get(at) == other.get(at) }
}

// Refusing every address would pass those. So this says that a listed device that has a
// stand-in is translated, both ways.
pub proof fn devices_are_translated(translator: Translator, device: listing.Device) {
  require translator.listing.devices.has(device)

  claim if translator.block.stand_in_of(device.serial) is some(stand_in) {
    translator.address(:into_house, stand_in) == device.address
      and translator.address(:out_of_house, device.address) == stand_in
  }
}

// So is the technician's end. And what's neither a stand-in nor private is left as it is.
pub proof fn others_are_translated(translator: Translator, direction: Direction, address: Address) {
  claim if are_one_to_one(translator.ports) {
    every pair in translator.ports {
      own = Endpoint { address: technician_address, port: pair.technician }
      translator.endpoint(:into_house, own)
        == Endpoint { address: translator.listing.hub, port: pair.hub }
    }
  }

  claim if not is_in_stand_in_range(address) and not is_private(address) {
    translator.address(direction, address) == address
  }
}
