// Decides who may ask for what, and which house each request is about.
import ./addresses { Address, Endpoint }
import ./conversations { Conversation, HubPort }
import ./house { House }
import ./layouts { Layouts }
import ./listing { Device }
import ./messages { Notice, Request }
import ./parties { Name, Party }
import ./refusal { Refusal }
import ./stand_ins { Block, BlockNumber, Serial }

pub type Outcome =
  | answer(Notice)
  | forward(to: Party, notice: Notice)
  | save(home: Name, serials: List<Serial>)  // The answer has to wait for new stand-ins.

pub type Relay {
  houses: Map<Name, House>,
  homes_by_block: Map<BlockNumber, Name>,
  technicians: Set<Name>,
  layouts: Layouts,
}
  // No two houses have the same block.
  claim every home, house in @houses { @homes_by_block.get(house.block.number) == home }

pub fn Relay.new(
  blocks: Map<Name, Block>,
  technicians: [Name],
  take layouts: Layouts,
  first_port: HubPort,
) -> Relay {
  var houses = Map<Name, House>(), homes_by_block = Map<BlockNumber, Name>()
  for home, block in blocks {
    if homes_by_block.has(block.number) { panic("the store gives each home its own block") }
    homes_by_block[block.number] = home
    houses[home] = House(block, first_port)
  }

  Relay { houses, homes_by_block, technicians: Set.of(technicians), layouts }
}

// A hub or a homeowner never names a house, so neither can act on any but their own.
pub fn Relay.handle(edit self, from: Party, request: Request, now: MonotonicTime) -> Outcome
    fails Refusal {
  // **Packets.** One is passed on only from a technician to a hub or back, on these terms.
  claim if succeeds and result is :forward(to, notice) {
    match (from, request, to, notice) {
      (
        :technician(technician),
        :send(sent),
        :hub(home),
        :to_device(serial, delivered),
      ) => (old self).is_visiting(technician, home)
        and @is_device(home, serial, sent.destination, delivered.destination)
        and @conversation_at(home, delivered.source.port)
          == Conversation { technician, technician_port: sent.source.port, serial }
      (
        :hub(home),
        :reply(serial, sent),
        :technician(technician),
        :to_technician(delivered),
      ) => (old self).is_visiting(technician, home)
        and @is_device(home, serial, delivered.source, sent.source)
        and (old self).conversation_at(home, sent.destination.port)
          == Conversation { technician, technician_port: delivered.destination.port, serial }
      else => false
    }
  }

  // **Visits.** Only a house's own homeowner opens one, and one that they end is over.
  claim every home: Name, technician: Name {
    if @is_visiting(technician, home) and not (old self).is_visiting(technician, home) {
      from == :homeowner(home) and request is :open_visit(named) and named == technician
    }
  }

  claim if succeeds and from is :homeowner(home) and request is :end_visit(technician) {
    not @is_visiting(technician, home)
      and every port: u16 { @conversation_at(home, port)?.technician != technician }
  }

  // **Conversations.** One never changes its device or its technician. Only that technician can
  // start it, by writing to that device's stand-in.
  claim every home: Name, port: u16 {
    if @conversation_at(home, port) is some(after) {
      match (old self).conversation_at(home, port) {
        some(before) => after == before
        none => from == :technician(after.technician)
          and request is :send(sent)
          and @stand_in_of(home, after.serial) == sent.destination.address
      }
    }
  }

  match (from, request) {
    (_, :ping) => :answer(:done)
    (:homeowner(home), :open_visit(technician)) => {
      @check_is_known(technician)
      @house_to_edit(home).open_visit(technician)
      :answer(:done)
    }
    (:homeowner(home), :end_visit(technician)) => {
      // A misspelled name mustn't be told that its visit has ended.
      @check_is_known(technician)
      @house_to_edit(home).end_visit(technician)
      :answer(:done)
    }
    (:homeowner(home), :show_visitors) => :answer(:visitors(@house(home).visitors))
    (:hub(home), :list_devices(hub, devices)) => @list_devices(home, hub, devices)
    (:technician(technician), :show_devices(home)) => {
      house = @houses.get(home) else fail :no_visit
      :answer(:devices(house.show_devices(technician)))
    }
    (:technician(technician), :send(packet)) => {
      number = stand_ins.block_of(packet.destination.address) else fail :no_visit
      home = @homes_by_block.get(number) else fail :no_visit
      edit house = @houses.get(home) else panic("every block is a house's")
      (serial, translated) = house.let_in(technician, packet, @layouts, now)
      :forward(:hub(home), :to_device(serial, translated))
    }
    (:hub(home), :reply(serial, packet)) => {
      (technician, translated) = @house(home).let_out(serial, packet, @layouts)
      :forward(:technician(technician), :to_technician(translated))
    }
    else => fail :wrong_role
  }
}

// The list takes effect at once, so a slow or full disk never keeps an old address in use.
fn Relay.list_devices(edit self, home: Name, hub: Address, devices: [Device]) -> Outcome
    fails Refusal {
  edit house = @house_to_edit(home)
  house.list_devices(hub, devices)
  serials = devices.map(device => device.serial)
  if house.block.has_all(serials) { return :answer(:done) }
  if house.block.is_full() { fail :no_stand_ins_left }
  :save(home, serials)
}

pub fn Relay.forget_devices(edit self, home: Name) { @house_to_edit(home).forget_devices() }

pub fn Relay.extend_block(edit self, home: Name, take block: Block) {
  @house_to_edit(home).extend_block(block)
}

fn Relay.check_is_known(self, technician: Name) fails Refusal {
  if not @technicians.has(technician) { fail :unknown_technician }
}

fn Relay.house(self, home: Name) -> read House {
  @houses.get(home) else panic("every hub and homeowner has a house")
}

fn Relay.house_to_edit(edit self, home: Name) -> edit House {
  edit found = @houses.get(home) else panic("every hub and homeowner has a house")
  found
}

// ## Terms for the claims

spec fn Relay.is_visiting(self, technician: Name, home: Name) -> Bool {
  @houses.get(home) is some(house) and house.visitors.has(technician)
}

spec fn Relay.stand_in_of(self, home: Name, serial: Serial) -> Address? {
  (try @houses.get(home)).block.stand_in_of(serial)
}

spec fn Relay.conversation_at(self, home: Name, port: u16) -> Conversation? {
  (try @houses.get(home)).conversations.at(port)
}

spec fn Relay.is_device(
  self,
  home: Name,
  serial: Serial,
  outside: Endpoint,
  inside: Endpoint,
) -> Bool {
  @stand_in_of(home, serial) == outside.address
    and outside.port == inside.port
    and @houses.get(home) is some(house)
    and house.listing is some(listing)
    and listing.devices.any(device => device.serial == serial and device.address == inside.address)
}

// **The right house.** A stand-in belongs to one device, in one house.
pub proof fn stand_ins_are_unique(
  relay: Relay,
  home: Name,
  serial: Serial,
  other_home: Name,
  other_serial: Serial,
) {
  claim if relay.stand_in_of(home, serial) is some(stand_in)
      and relay.stand_in_of(other_home, other_serial) == stand_in {
    home == other_home and serial == other_serial
  }
}
