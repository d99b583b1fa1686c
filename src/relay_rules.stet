// The relay's rules. `Relay.handle` claims them of each request, and `Exchange.receive` claims them
// again of each datagram. Nothing here runs.
part of relay

// ## Terms

pub spec fn Relay.is_visiting(self, technician: Name, home: Name) -> Bool {
  @houses.get(home) is some(house) and house.visitors.has(technician)
}

pub spec fn Relay.knows(self, technician: Name) -> Bool { @technicians.has(technician) }

pub spec fn Relay.has_room(self, home: Name) -> Bool {
  @houses.get(home) is some(house) and house.visitors.size < 8
}

spec fn Relay.stand_in_of(self, home: Name, serial: Serial) -> Address? {
  (try @houses.get(home)).block.stand_in_of(serial)
}

spec fn Relay.conversation_at(self, home: Name, kind: Kind, port: u16) -> Conversation? {
  (try @houses.get(home)).conversations.at(kind, port)
}

// This also has when the conversation was last used, and how far a connection has got.
spec fn Relay.entry_at(self, home: Name, kind: Kind, port: u16) -> Entry? {
  (try @houses.get(home)).conversations.entry_at(kind, port)
}

pub spec fn Relay.listing_of(self, home: Name) -> Listing? { (try @houses.get(home)).listing }

spec fn Relay.is_device(
  self,
  home: Name,
  serial: Serial,
  outside: Endpoint,
  inside: Endpoint,
) -> Bool {
  @stand_in_of(home, serial) == outside.address
    and outside.port == inside.port
    and @listing_of(home) is some(listing)
    and listing.devices.any(device => device.serial == serial and device.address == inside.address)
}

spec fn Relay.translator(self, home: Name, kind: Kind, conversation: Conversation) -> Translator? {
  claim if result is some(translator) { are_one_to_one(translator.ports) }

  (try @houses.get(home)).translator(kind, conversation)
}

// The conversation that a packet between these two ends belongs in.
spec fn conversation_of(
  technician: Name,
  serial: Serial,
  kind: Kind,
  technician_end: Endpoint,
  device_end: Endpoint,
) -> Conversation {
  device_port = if kind is :tcp { device_end.port } else { none }
  Conversation { technician, technician_port: technician_end.port, device_port, serial }
}

// A technician's packet is of this conversation's kind and for its device, and is from its port or
// names it. Only UDP names any.
spec fn Relay.is_write_to(
  self,
  home: Name,
  kind: Kind,
  conversation: Conversation,
  sent: Packet,
) -> Bool {
  own = Endpoint { address: technician_address, port: conversation.technician_port }
  sent.kind() == kind
    and @stand_in_of(home, conversation.serial) == sent.destination.address
    and (own == sent.source or is_named(@layouts, :into_house, sent, own))
    and conversation
      == conversation_of(conversation.technician, conversation.serial, kind, own, sent.destination)
}

// `ports_used` claims to list each port that the packet uses, once.
spec fn Relay.is_within_port_limit(self, sent: Packet) -> Bool {
  ports_used(:into_house, sent, @layouts).size <= 8
}

// Of FIN, SYN, RST and ACK, only SYN is set.
spec fn is_opening(packet: Packet) -> Bool {
  packet.transport is :tcp(segment) and (segment.flags & 0x17) == 0x02
}

// SYN is set, and ACK is clear.
spec fn is_bare_syn(packet: Packet) -> Bool {
  packet.transport is :tcp(segment) and (segment.flags & 0x12) == 0x02
}

// ## Rules

// **The start.** No house has a visit, a list or a conversation.
pub spec fn Relay.is_closed(self) -> Bool {
  every _, house in @houses {
    house.visitors.is_empty()
      and house.listing is none
      and every kind: Kind, port: u16 { house.conversations.at(kind, port) is none }
  }
}

// **Packets.** One is passed on only from a technician to a hub or back, on these terms.
pub spec fn may_forward(
  before: Relay,
  after: Relay,
  from: Party,
  request: Request,
  to: Party,
  notice: Notice,
) -> Bool {
  match (from, request, to, notice) {
    (:technician(technician), :send(sent), :hub(home), :to_device(serial, delivered)) =>
      before.is_visiting(technician, home)
        and before.is_within_port_limit(sent)
        and after.is_device(home, serial, sent.destination, delivered.destination)
        and after.conversation_at(home, sent.kind(), delivered.source.port) is some(asked)
        and asked == conversation_of(technician, serial, sent.kind(), sent.source, sent.destination)
        and after.translator(home, sent.kind(), asked) is some(translator)
        and translator.is_translation(:into_house, sent, delivered, after.layouts)
    (:hub(home), :reply(serial, sent), :technician(technician), :to_technician(delivered)) =>
      before.is_visiting(technician, home)
        and after.is_device(home, serial, delivered.source, sent.source)
        and before.conversation_at(home, sent.kind(), sent.destination.port) is some(asked)
        and asked
          == conversation_of(technician, serial, sent.kind(), delivered.destination, sent.source)
        and not is_bare_syn(sent)
        and before.translator(home, sent.kind(), asked) is some(translator)
        and translator.is_translation(:out_of_house, sent, delivered, after.layouts)
    else => false
  }
}

// **Delivery.** Refusing every packet would meet those terms, so these ones have to be passed on.
pub spec fn Relay.must_forward(self, from: Party, request: Request, to: Party) -> Bool {
  match (from, request, to) {
    (:technician(technician), :send(sent), :hub(home)) => @is_fair_question(technician, home, sent)
    (:hub(home), :reply(serial, sent), :technician(technician)) =>
      @is_fair_reply(technician, home, serial, sent)
    else => false
  }
}

// A visitor writes to a listed device, using at most eight ports, and a segment either opens a
// connection or has one. The hub's ports aren't chosen yet, and make no difference.
spec fn Relay.is_fair_question(self, technician: Name, home: Name, sent: Packet) -> Bool {
  @is_visiting(technician, home)
    and sent.source.address == technician_address
    and @houses.get(home) is some(house)
    and house.listing is some(listing)
    and Translator { block: house.block, listing, ports: [] }.can_translate_addresses(
      sent, @layouts,
    )
    and @is_within_port_limit(sent)
    and any device in listing.devices {
      @stand_in_of(home, device.serial) == sent.destination.address
        and (sent.kind() is not :tcp or is_opening(sent) or any port: u16 {
          @conversation_at(home, :tcp, port)
            == conversation_of(technician, device.serial, :tcp, sent.source, sent.destination)
        })
    }
}

// A device writes from its listed address to the port of its own conversation with a visitor. A
// segment is from the connection's port, and isn't a bare SYN.
spec fn Relay.is_fair_reply(
  self,
  technician: Name,
  home: Name,
  serial: Serial,
  sent: Packet,
) -> Bool {
  @is_visiting(technician, home)
    and @conversation_at(home, sent.kind(), sent.destination.port) is some(asked)
    and (asked.technician, asked.serial) == (technician, serial)
    and (sent.kind() is not :tcp
      or (asked.device_port == sent.source.port and not is_bare_syn(sent)))
    and @stand_in_of(home, serial) is not none
    and @translator(home, sent.kind(), asked) is some(translator)
    and translator.can_translate_fields(:out_of_house, sent, @layouts)
    and translator.listing.hub == sent.destination.address
    and translator.listing.devices.has(Device { serial, address: sent.source.address })
}

// **Answers.** One never holds a packet. Only a homeowner is shown their visitors, and only a
// visitor is shown the devices. A homeowner is never told that a visit has ended when it hasn't.
pub spec fn Relay.may_answer(self, from: Party, request: Request?, notice: Notice) -> Bool {
  match (from, request, notice) {
    (:homeowner(home), some(:end_visit(technician)), :done) =>
      @knows(technician) and @has_left(technician, home)
    (_, _, :done | :refused(_)) => true
    (:homeowner(home), some(:show_visitors), :visitors(names)) =>
      @houses.get(home)?.visitors == names
    (:technician(technician), some(:show_devices(home)), :devices(shown)) =>
      @is_visiting(technician, home) and @are_devices_of(home, shown)
    else => false
  }
}

// These are all of the house's listed devices that have a stand-in, and no others.
spec fn Relay.are_devices_of(self, home: Name, shown: [ShownDevice]) -> Bool {
  held = @listing_of(home) else return false
  every entry: ShownDevice {
    shown.has(entry)
      == (held.devices.has(entry.device)
        and @stand_in_of(home, entry.device.serial) == entry.stand_in)
  }
}

// **Visits.** Only a house's own homeowner opens or ends one.
pub spec fn keeps_visits(before: Relay, after: Relay, from: Party, request: Request?) -> Bool {
  every home: Name, technician: Name {
    match (before.is_visiting(technician, home), after.is_visiting(technician, home)) {
      (false, true) => from == :homeowner(home) and request == Request.open_visit(technician)
      (true, false) => from == :homeowner(home) and request == Request.end_visit(technician)
      else => true
    }
  }
}

// A visit that has ended leaves no conversation behind.
pub spec fn Relay.has_left(self, technician: Name, home: Name) -> Bool {
  not @is_visiting(technician, home)
    and every kind: Kind, port: u16 { @conversation_at(home, kind, port)?.technician != technician }
}

// **Conversations.** One never changes its device or its technician. Only that technician can
// start it, by writing a packet of its kind to that device's stand-in, which is from its port or
// names it. For TCP, that's an opening segment between the connection's two ports.
pub spec fn starts_conversations_only_by_writing(
  before: Relay,
  after: Relay,
  from: Party,
  request: Request?,
) -> Bool {
  every home: Name, kind: Kind, port: u16 {
    if after.conversation_at(home, kind, port) is some(conversation) {
      match before.conversation_at(home, kind, port) {
        some(earlier) => conversation == earlier
        none => from == :technician(conversation.technician)
          and request is some(:send(sent))
          and after.is_write_to(home, kind, conversation, sent)
          and (kind is not :tcp or is_opening(sent))
      }
    }
  }
}

// A conversation lasts until its visit ends, or its own technician's packet of the same kind takes
// its room. That's never a packet that uses it.
pub spec fn keeps_ongoing_conversations(
  before: Relay,
  after: Relay,
  from: Party,
  request: Request?,
) -> Bool {
  every home: Name, kind: Kind, port: u16 {
    if before.conversation_at(home, kind, port) is some(earlier)
        and after.conversation_at(home, kind, port) is none {
      not after.is_visiting(earlier.technician, home)
        or (from == :technician(earlier.technician)
          and request is some(:send(sent))
          and sent.kind() == kind
          and not after.is_write_to(home, kind, earlier, sent))
    }
  }
}

// **Making room.** During their visit, a technician loses a live connection only if each of their
// connections in that house is live.
pub spec fn spares_live_connections(before: Relay, after: Relay) -> Bool {
  every home: Name, port: u16 {
    if before.entry_at(home, :tcp, port) is some(lost)
        and lost.progress.is_live()
        and after.conversation_at(home, :tcp, port) is none
        and after.is_visiting(lost.conversation.technician, home) {
      before.houses.get(home) is some(house)
        and house.conversations.are_all_live(:tcp, lost.conversation.technician)
    }
  }
}

// Only a packet in a conversation counts as using it, or makes it live or closed.
pub spec fn touches_only_its_own(
  before: Relay,
  after: Relay,
  from: Party,
  request: Request?,
) -> Bool {
  every home: Name, kind: Kind, port: u16 {
    if before.entry_at(home, kind, port) is some(earlier)
        and after.entry_at(home, kind, port) is some(later)
        and later != earlier {
      serial = earlier.conversation.serial
      match (from, request) {
        (:technician(technician), some(:send(sent))) => after.is_write_to(
          home, kind, earlier.conversation, sent,
        ) and technician == earlier.conversation.technician
        (:hub(sender), some(:reply(device, sent))) =>
          (sender, device, sent.kind(), sent.destination.port) == (home, serial, kind, port)
        else => false
      }
    }
  }
}

// All of those rules on how visits and conversations may change.
pub spec fn changes_only_what_it_may(
  before: Relay,
  after: Relay,
  from: Party,
  request: Request?,
) -> Bool {
  keeps_visits(before, after, from, request)
    and starts_conversations_only_by_writing(before, after, from, request)
    and keeps_ongoing_conversations(before, after, from, request)
    and spares_live_connections(before, after)
    and touches_only_its_own(before, after, from, request)
}

// **Lists.** The house holds just this list if it's a good one, and otherwise none at all.
pub spec fn Relay.has_taken_list(self, home: Name, hub: Address, devices: [Device]) -> Bool {
  if listing.is_good_list(hub, devices) {
    @listing_of(home) is some(held) and held.hub == hub and held.devices == devices
  } else {
    @listing_of(home) is none
  }
}

// No visit or conversation has changed.
pub spec fn leaves_visits_and_conversations_alone(before: Relay, after: Relay) -> Bool {
  (every home: Name, technician: Name {
    after.is_visiting(technician, home) == before.is_visiting(technician, home)
  })
    and every home: Name, kind: Kind, port: u16 {
      after.entry_at(home, kind, port) == before.entry_at(home, kind, port)
    }
}

pub spec fn leaves_lists_alone(before: Relay, after: Relay) -> Bool {
  every home: Name { after.listing_of(home) == before.listing_of(home) }
}

// **Stand-ins.** A device keeps the one that it has.
pub spec fn keeps_stand_ins(before: Relay, after: Relay) -> Bool {
  every home: Name, serial: Serial {
    if before.stand_in_of(home, serial) is some(stand_in) {
      after.stand_in_of(home, serial) == stand_in
    }
  }
}

// **The right house.** A stand-in belongs to one device, in one house.
pub proof fn stand_ins_are_unique(
  relay: Relay,
  home: Name,
  serial: Serial,
  other_home: Name,
  other_serial: Serial,
) {
  claim if relay.stand_in_of(home, serial) is some(stand_in)
      and relay.stand_in_of(other_home, other_serial) == stand_in {
    home == other_home and serial == other_serial
  }
}

// **Nothing uninvited.** Going only by what arrives at a technician's machine, a segment is from a
// device's port that they had a connection to, at their own end of it, and it can't open another.
pub proof fn segments_are_invited(
  before: Relay,
  after: Relay,
  from: Party,
  request: Request,
  technician: Name,
  arrived: Packet,
) {
  require may_forward(
    before,
    after,
    from,
    request,
    :technician(technician),
    :to_technician(arrived),
  )
  require arrived.kind() is :tcp

  claim not is_bare_syn(arrived)
  claim any home: Name, port: u16 {
    before.is_visiting(technician, home)
      and before.conversation_at(home, :tcp, port) is some(asked)
      and asked.technician == technician
      and asked.technician_port == arrived.destination.port
      and asked.device_port == arrived.source.port
      and after.stand_in_of(home, asked.serial) == arrived.source.address
  }
}

// Likewise, a UDP packet arrives only at a port that has a conversation with its device.
// `starts_conversations_only_by_writing` says what starts one, and `has_left` that none outlasts
// its visit.
pub proof fn messages_are_invited(
  before: Relay,
  after: Relay,
  from: Party,
  request: Request,
  technician: Name,
  arrived: Packet,
) {
  require may_forward(
    before,
    after,
    from,
    request,
    :technician(technician),
    :to_technician(arrived),
  )
  require arrived.kind() is :udp

  claim any home: Name, port: u16 {
    before.is_visiting(technician, home)
      and before.conversation_at(home, :udp, port) is some(asked)
      and asked.technician == technician
      and asked.technician_port == arrived.destination.port
      and after.stand_in_of(home, asked.serial) == arrived.source.address
  }
}

// **No private addresses.** Going only by what arrives at a technician's machine, no declared field
// holds one.
pub proof fn no_private_address_is_shown(
  before: Relay,
  after: Relay,
  from: Party,
  request: Request,
  technician: Name,
  arrived: Packet,
) {
  require may_forward(
    before,
    after,
    from,
    request,
    :technician(technician),
    :to_technician(arrived),
  )

  claim not translation.shows_private_address(after.layouts, arrived)

  if request is :reply(_, sent) and sent.kind() is :udp {
    layouts.rewriting_keeps_the_layout(
      after.layouts, sent.source.port, sent.payload, arrived.payload,
    )
  }
}
