// Translates addresses between what a technician sees and what a house's devices see.
//
// An address that means nothing to the relay, such as 0.0.0.0 or a time server's, passes unchanged.
// But one that would come back as something else is refused, so translation can always be undone.
// So is a private one, which means another machine on each side.
part translation_rules, translation_round_trips

import ./addresses { Address, Endpoint, is_private, is_in_stand_in_range, technician_address }
import ./conversations { are_distinct, are_one_to_one, PortPair }
import ./layouts { differ_only_in, Field, FieldKind, Layouts, rewriting_keeps_the_layout }
import ./listing { Listing }
import ./packet { Packet, Transport }
import ./refusal { Refusal }
import ./stand_ins { Block }

pub type Direction = into_house | out_of_house

pub fn Direction.opposite(self) -> Direction {
  match self {
    :into_house => :out_of_house
    :out_of_house => :into_house
  }
}

// The translation between one technician and one device. In the house, each of the technician's
// ports appears as a port on the hub.
pub data Translator { block: read Block, listing: read Listing, ports: [PortPair] }

pub fn Translator.address(self, direction: Direction, address: Address) -> Address? {
  // On a technician's side, a private address would mean whatever network they're on.
  claim if result is some(translated) {
    not is_private(if direction is :into_house { address } else { translated })
  }

  match direction {
    :into_house => {
      if address == technician_address { return @listing.hub }
      if is_in_stand_in_range(address) { return @listing.address_of(try @block.serial_at(address)) }
    }
    :out_of_house => {
      if address == @listing.hub { return technician_address }
      if @listing.serial_at(address) is some(serial) { return @block.stand_in_of(serial) }
      if is_in_stand_in_range(address) { return none }
    }
  }

  if is_private(address) { none } else { address }
}

// A port of the technician's or the hub's that isn't in `ports` is refused, since it may be someone
// else's conversation on the far side.
pub fn Translator.endpoint(self, direction: Direction, endpoint: Endpoint) -> Endpoint? {
  port: u16 = match direction {
    :into_house if endpoint.address == technician_address =>
      (try @ports.first_where(pair => pair.technician == endpoint.port)).hub
    :out_of_house if endpoint.address == @listing.hub =>
      (try @ports.first_where(pair => pair.hub == endpoint.port)).technician
    else => endpoint.port
  }

  Endpoint { address: try @address(direction, endpoint.address), port }
}

// Translates a packet's header and its message's declared fields, or refuses the whole packet.
// The first field that's wrong gives the reason, except that a technician's port that was given no
// hub port comes after any other.
pub fn Translator.packet(self, direction: Direction, packet: Packet, layouts: Layouts) -> Packet
    fails Refusal {
  claim succeeds == @can_translate(direction, packet, layouts)
  claim if succeeds { @is_translation(direction, packet, result, layouts) }

  var payload = packet.payload, lacks_hub_port = false
  fields = fields_in(layouts, direction, packet)
  for at, field in fields {
    invariant differ_only_in(fields[..at], packet.payload, payload)
    invariant if lacks_hub_port {
      not @can_translate_fields(direction, packet, layouts)
    } else {
      every done in fields[..at] { @is_rewritten(direction, done, packet.payload, payload) }
    }

    if field.end() > payload.size { fail :short_message }
    if not @rewrite(direction, field.kind, edit payload[field.offset..field.end()]) {
      lacks_hub_port =
        direction is :into_house and packet.payload.be32(field.offset) == technician_address
      if not lacks_hub_port { fail :untranslatable }
    }
  }

  if lacks_hub_port { fail :untranslatable }
  Packet {
    handling: packet.handling,
    transport: packet.transport,
    source: @endpoint(direction, packet.source) else fail :untranslatable,
    destination: @endpoint(direction, packet.destination) else fail :untranslatable,
    payload,
  }
}

// Returns false if what the field holds has no counterpart.
fn Translator.rewrite(self, direction: Direction, kind: FieldKind, edit field: [u8]) -> Bool {
  require field.size == kind.size

  address = field.be32(0) else panic("every field starts with an address")
  match kind {
    :address => {
      translated = @address(direction, address) else return false
      field.copy_from(translated.be_bytes())
    }
    :endpoint => {
      port = field.be16(4) else panic("an endpoint ends with a port")
      translated = @endpoint(direction, Endpoint { address, port }) else return false
      field[..4].copy_from(translated.address.be_bytes())
      field[4..].copy_from(translated.port.be_bytes())
    }
  }

  true
}

// Returns the port at the technician's or the hub's end of a packet, and then each other port of
// that address that a declared endpoint names.
pub fn ports_used(direction: Direction, packet: Packet, layouts: Layouts) -> List<u16> {
  spec near = device_end(direction.opposite(), packet)
  claim are_distinct(result) and (packet.transport is :udp or result.size == 1)
  claim every port: u16 {
    result.has(port)
      == (port == near.port or is_named(layouts, direction, packet, Endpoint { ..near, port }))
  }

  own = match direction {
    :into_house => packet.source
    :out_of_house => packet.destination
  }

  var ports = Set.of([own.port])
  fields = fields_in(layouts, direction, packet)
  for at, field in fields {
    invariant at > 0 or ports.size == 1
    invariant every port: u16 {
      ports.has(port)
        == (port == own.port or holds(fields[..at], packet.payload, Endpoint { ..own, port }))
    }

    if field.kind is :endpoint
        and packet.payload.be32(field.offset) == own.address
        and packet.payload.be16(Int(field.offset) + 4) is some(port) {
      ports.add(port)
    }
  }

  ports.keys()
}

fn fields_in(layouts: Layouts, direction: Direction, packet: Packet) -> [Field] {
  device_port = match direction {
    :into_house => packet.destination.port
    :out_of_house => packet.source.port
  }

  if packet.kind() is :udp { layouts.fields_of(device_port, packet.payload) } else { [] }
}
