// Translates addresses between what a technician sees and what a house's devices see.
//
// An address that means nothing to the relay, such as 0.0.0.0 or a time server's, passes unchanged.
// But one that would come back as something else is refused, so translation can always be undone.
import ./addresses { Address, Endpoint, is_stand_in, technician_address }
import ./layouts { FieldKind, Layouts }
import ./listing { Listing }
import ./packet { Packet }
import ./refusal { Refusal }
import ./stand_ins { Block }

pub type Direction = into_house | out_of_house

pub fn Direction.opposite(self) -> Direction {
  match self {
    :into_house => :out_of_house
    :out_of_house => :into_house
  }
}

// The translation for one conversation. In the house, the technician appears as a port on the hub.
pub data Translator {
  block: read Block,
  listing: read Listing,
  technician_port: u16,
  hub_port: u16,
}

pub fn Translator.address(self, direction: Direction, address: Address) -> Address? {
  match direction {
    :into_house => {
      if address == technician_address { return @listing.hub }
      if is_stand_in(address) { return @listing.address_of(try @block.serial_at(address)) }
      if address == @listing.hub or @listing.serial_at(address) is not none { return none }
    }
    :out_of_house => {
      if address == @listing.hub { return technician_address }
      if @listing.serial_at(address) is some(serial) { return @block.stand_in_of(serial) }
      if is_stand_in(address) { return none }
    }
  }

  address
}

// Any other port of the technician's or the hub's is refused, since it may be someone else's
// conversation on the far side.
pub fn Translator.endpoint(self, direction: Direction, endpoint: Endpoint) -> Endpoint? {
  technician = Endpoint { address: technician_address, port: @technician_port }
  hub = Endpoint { address: @listing.hub, port: @hub_port }
  (near, far) = match direction {
    :into_house => (technician, hub)
    :out_of_house => (hub, technician)
  }

  if endpoint.address == near.address {
    return if endpoint == near { far } else { none }
  }

  Endpoint { address: try @address(direction, endpoint.address), port: endpoint.port }
}

// Translates a packet's header and its message's declared fields, or refuses the whole packet.
pub fn Translator.packet(self, direction: Direction, packet: Packet, layouts: Layouts) -> Packet
    fails Refusal {
  device_port = match direction {
    :into_house => packet.destination.port
    :out_of_house => packet.source.port
  }

  var payload = packet.payload
  for field in layouts.fields_of(device_port, packet.payload) {
    if field.end() > payload.size { fail :short_message }
    @rewrite(direction, field.kind, edit payload[field.offset..field.end()])
  }

  Packet {
    handling: packet.handling,
    source: @endpoint(direction, packet.source) else fail :untranslatable,
    destination: @endpoint(direction, packet.destination) else fail :untranslatable,
    payload,
  }
}

fn Translator.rewrite(self, direction: Direction, kind: FieldKind, edit field: [u8]) fails Refusal {
  require field.size == kind.size

  address = field.be32(0) else panic("every field starts with an address")
  match kind {
    :address => {
      translated = @address(direction, address) else fail :untranslatable
      field.copy_from(translated.be_bytes())
    }
    :endpoint => {
      port = field.be16(4) else panic("an endpoint ends with a port")
      translated = @endpoint(direction, Endpoint { address, port }) else fail :untranslatable
      field[..4].copy_from(translated.address.be_bytes())
      field[4..].copy_from(translated.port.be_bytes())
    }
  }
}

// **Round trip.** Whichever way it goes first, an address comes back as it was.
pub proof fn address_round_trips(translator: Translator, direction: Direction, address: Address) {
  claim if translator.address(direction, address) is some(translated) {
    translator.address(direction.opposite(), translated) == address
  }
}

pub proof fn endpoint_round_trips(
  translator: Translator,
  direction: Direction,
  endpoint: Endpoint,
) {
  claim if translator.endpoint(direction, endpoint) is some(translated) {
    translator.endpoint(direction.opposite(), translated) == endpoint
  }
}

// Refusing every address would pass those two. So this says that a listed device that has a
// stand-in is translated, both ways.
pub proof fn devices_are_translated(translator: Translator, device: listing.Device) {
  require translator.listing.devices.has(device)

  claim if translator.block.stand_in_of(device.serial) is some(stand_in) {
    translator.address(:into_house, stand_in) == device.address
      and translator.address(:out_of_house, device.address) == stand_in
  }
}
