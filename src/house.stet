// One house, and who may reach it.
import ./addresses { Address, technician_address }
import ./conversations { Conversation, Conversations, HubPort, PortPair }
import ./layouts { Layouts }
import ./listing { Device, Listing }
import ./messages { ShownDevice }
import ./packet { Kind, Packet }
import ./parties { Name }
import ./refusal { Refusal }
import ./stand_ins { Block, Serial }
import ./translation { ports_used, Translator }

pub const max_visitors = 8
const max_ports_per_packet = 8  // from a technician, counting the one that it's sent from

pub type House {
  pub readonly block: Block,
  pub readonly listing: Listing? = none,
  pub readonly visitors: List<Name> = [],
  pub readonly conversations: Conversations,
}
  // Only visitors have conversations.
  claim every kind: Kind, port: u16 {
    if @conversations.at(kind, port) is some(conversation) {
      @visitors.has(conversation.technician)
    }
  }
  // Connections, and no others, keep to one of their device's ports.
  claim every kind: Kind, port: u16 {
    if @conversations.at(kind, port) is some(conversation) {
      (conversation.device_port is not none) == (kind is :tcp)
    }
  }

pub fn House.new(take block: Block, starting_port: HubPort) -> House {
  House { block, conversations: Conversations(starting_port) }
}

// ## Visits

// Opening a visit that's open, or ending one that isn't, does nothing, so either can be repeated.
pub fn House.open_visit(edit self, technician: Name) fails Refusal {
  if @visitors.has(technician) { return }
  if @visitors.size >= max_visitors { fail :too_many_visits }
  @visitors.push(technician)
}

pub fn House.end_visit(edit self, technician: Name) {
  // A repeat costs the homeowner nothing, so it mustn't cost a search of the conversations.
  if not @visitors.has(technician) { return }
  @visitors.retain(visitor => visitor != technician)
  @conversations.end_all_of(technician)
}

// ## Devices

// A list that's refused still shows that the earlier one is out of date.
pub fn House.list_devices(edit self, hub: Address, devices: [Device]) fails Refusal {
  @forget_devices()
  @listing = Listing(hub, devices)
}

pub fn House.forget_devices(edit self) { @listing = none }

// Takes up stand-ins that have been saved.
pub fn House.extend_block(edit self, take block: Block) {
  if not block.extends(@block) { panic("the store never takes a stand-in back") }
  @block = block
}

// Returns the listed devices that have a stand-in.
pub fn House.show_devices(self, technician: Name) -> List<ShownDevice> fails Refusal {
  @listing_for(technician).devices.filter_map(device => {
    ShownDevice { stand_in: try @block.stand_in_of(device.serial), device }
  })
}

fn House.listing_for(self, technician: Name) -> read Listing fails Refusal {
  if not @visitors.has(technician) { fail :no_visit }
  @listing else fail :hub_offline
}

// ## Packets

// It knows the ports of each conversation that has this one's technician and device, and no others.
pub spec fn House.translator(self, kind: Kind, conversation: Conversation) -> Translator? {
  Translator {
    block: @block,
    listing: try @listing,
    ports: @conversations.pairs_like(kind, conversation),
  }
}

// The conversation that a technician's packet is sent in, if it's for a stand-in of this house.
spec fn House.conversation_of(self, technician: Name, packet: Packet) -> Conversation? {
  Conversation {
    technician,
    technician_port: packet.source.port,
    device_port: if packet.kind() is :tcp { packet.destination.port } else { none },
    serial: try @block.serial_at(packet.destination.address),
  }
}

spec fn House.must_let_in(self, technician: Name, packet: Packet, layouts: Layouts) -> Bool {
  @visitors.has(technician)
    and packet.source.address == technician_address
    and @conversation_of(technician, packet) is some(asked)
    and @listing is some(listing)
    and listing.address_of(asked.serial) is not none
    and Translator { block: @block, listing, ports: [] }.can_translate_addresses(packet, layouts)
    and ports_used(:into_house, packet, layouts).size <= max_ports_per_packet
    and if packet.transport is :tcp(segment) and not segment.is_opening() {
      any port: u16 { @conversations.at(:tcp, port) == asked }
    }
}

// Translates a technician's packet, and returns it with the serial number of the device it's for.
pub fn House.let_in(
  edit self,
  technician: Name,
  packet: Packet,
  layouts: Layouts,
  now: MonotonicTime,
) -> (Serial, Packet) fails Refusal {
  claim if fails { identical(self, old self) }
  claim if (old self).must_let_in(technician, packet, layouts) { succeeds }
  claim if succeeds {
    @conversation_of(technician, packet) is some(asked)
      and @conversations.at(packet.kind(), result.1.source.port) == asked
      and @translator(packet.kind(), asked) is some(whole)
      and whole.is_translation(:into_house, packet, result.1, layouts)
      and @conversations.has_written(
        old @conversations,
        packet.kind(),
        ports_used(:into_house, packet, layouts),
        asked,
      )
  }

  listing = @listing_for(technician)
  if packet.source.address != technician_address { fail :bad_packet }
  serial = @block.serial_at(packet.destination.address) else fail :unknown_device
  if listing.address_of(serial) is none { fail :unknown_device }

  technician_port = packet.source.port
  device_port = if packet.kind() is :tcp { packet.destination.port } else { none }
  conversation = Conversation { technician, technician_port, device_port, serial }
  ports = @hub_ports_for(conversation, packet, layouts)
  translator = Translator { block: @block, listing, ports }
  proof if not ports.is_empty() {
    translation.named_ports_suffice_into_house(translator, packet, layouts)
  }

  translated = translator.packet(:into_house, packet, layouts)
  if packet.transport is :tcp(segment)
      and not segment.is_opening()
      and @conversations.at(:tcp, translated.source.port) is none {
    fail :no_conversation
  }

  spec partial = translator
  @conversations.record(packet.transport, ports, conversation, now)
  spec known = @conversations.pairs_like(packet.kind(), conversation)
  proof translation.more_ports_change_nothing(
    partial, known, :into_house, packet, translated, layouts,
  )
  (serial, translated)
}

// Pairs each port that a technician's packet uses with a hub port. A packet that uses too many gets
// none, and so is untranslatable. They're counted first, since a message can name more than the hub
// has.
fn House.hub_ports_for(
  self,
  conversation: Conversation,
  packet: Packet,
  layouts: Layouts,
) -> List<PortPair> {
  used = ports_used(:into_house, packet, layouts)
  if used.size > max_ports_per_packet { return [] }
  @conversations.ports_for(packet.kind(), conversation, used)
}

// Returns the conversation that a device's reply is in. `serial` is who the hub says sent it. The
// hub may know of a change before its new list gets here, so that has to agree with both the
// conversation and the list.
fn House.conversation_for(self, serial: Serial, packet: Packet) -> read Conversation fails Refusal {
  asked = @conversations.at(packet.kind(), packet.destination.port) else fail :no_conversation
  listing = @listing_for(asked.technician)
  if serial != asked.serial or packet.destination.address != listing.hub { fail :no_conversation }
  if packet.transport is :tcp(segment)
      and (packet.source.port != asked.device_port or segment.is_bare_syn()) {
    fail :no_conversation
  }

  if listing.address_of(serial) != packet.source.address { fail :unknown_device }
  asked
}

// Translates a device's reply, and returns it with the name of the technician who asked.
pub fn House.translate_reply(
  self,
  serial: Serial,
  packet: Packet,
  layouts: Layouts,
) -> (Name, Packet) fails Refusal {
  claim if succeeds {
    @conversation_for(serial, packet) returns found and result.0 == found.technician
  }

  claim if @conversation_for(serial, packet) returns found
      and @translator(packet.kind(), found) is some(whole) {
    if succeeds {
      whole.is_translation(:out_of_house, packet, result.1, layouts)
    } else {
      not whole.can_translate(:out_of_house, packet, layouts)
    }
  }

  asked = @conversation_for(serial, packet)
  listing = @listing_for(asked.technician)
  ports = @conversations.ports_at(packet.kind(), asked, ports_used(:out_of_house, packet, layouts))
  translator = Translator { block: @block, listing, ports }
  spec known = @conversations.pairs_like(packet.kind(), asked)
  proof translation.named_ports_suffice_out_of_house(translator, known, packet, layouts)
  translated = translator.packet(:out_of_house, packet, layouts)
  proof translation.more_ports_change_nothing(
    translator, known, :out_of_house, packet, translated, layouts,
  )
  (asked.technician, translated)
}

// Notes that a reply is being passed on. Only a segment changes its conversation.
pub fn House.record_reply(edit self, packet: Packet) {
  proved require @conversations.at(packet.kind(), packet.destination.port) is not none

  if packet.transport is :tcp(segment) {
    @conversations.record_answer(HubPort(packet.destination.port), segment)
  }
}
