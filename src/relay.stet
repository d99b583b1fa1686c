// Decides who may ask for what, and which house each request is about.
part relay_rules, relay_privacy

import ./addresses { Address, Endpoint, technician_address }
import ./conversations { are_one_to_one, Conversation, Entry, HubPort }
import ./house { House }
import ./layouts { Layouts }
import ./listing { Device, Listing }
import ./messages { Notice, Request, ShownDevice }
import ./packet { Kind, Packet }
import ./parties { Name, Party }
import ./refusal { Refusal }
import ./stand_ins { Block, BlockNumber, Serial }
import ./translation { is_named, ports_used, Translator }

pub type Outcome =
  | answer(Notice)
  | forward(to: Party, notice: Notice)
  | save(home: Name, serials: List<Serial>)  // The answer has to wait for new stand-ins.

pub type Relay {
  houses: Map<Name, House>,
  homes_by_block: Map<BlockNumber, Name>,
  technicians: Set<Name>,
  layouts: Layouts,
}
  // No two houses have the same block.
  claim every home, house in @houses { @homes_by_block.get(house.block.number) == home }
  claim every number, home in @homes_by_block { @houses.get(home)?.block.number == number }
  claim every pub method { keeps_stand_ins(old self, self) }
  claim every pub method {
    identical(@technicians, old @technicians) and identical(@layouts, old @layouts)
  }

pub fn Relay.new(
  blocks: Map<Name, Block>,
  technicians: [Name],
  take layouts: Layouts,
  starting_port: HubPort,
) -> Relay {
  claim result.is_closed()

  var houses = Map<Name, House>(), homes_by_block = Map<BlockNumber, Name>()
  for home, block in blocks {
    invariant every known, _ in houses { not _rest.has(known) }
    invariant every number, known in homes_by_block { houses.get(known)?.block.number == number }

    if homes_by_block.has(block.number) { panic("the store gives each home its own block") }
    homes_by_block[block.number] = home
    houses[home] = House(block, starting_port)
  }

  Relay { houses, homes_by_block, technicians: Set.of(technicians), layouts }
}

// A hub or a homeowner never names a house, so neither can act on any but their own.
// A packet is only forwarded to a party that's online, so one that can't leave changes nothing.
pub fn Relay.handle(
  edit self,
  from: Party,
  request: Request,
  now: MonotonicTime,
  is_online: fn(Party) -> Bool,
) -> Outcome fails Refusal {
  claim if succeeds and result is :forward(to, notice) {
    may_forward(old self, self, from, request, to, notice) and is_online(to)
  }

  claim every to: Party {
    if (old self).must_forward(from, request, to) and is_online(to) {
      succeeds and result is :forward(chosen, _) and chosen == to
    }
  }

  claim if succeeds and result is :save(home, _) { from == :hub(home) }
  claim if succeeds and result is :answer(notice) { @may_answer(from, request, notice) }
  claim if from is :technician(technician) and request is :show_devices(home) {
    (succeeds and result is :answer(:devices(_)))
      == (@is_visiting(technician, home)
        and @listing_of(home) is not none
        and is_online(:hub(home)))
  }

  claim changes_only_what_it_may(old self, self, from, request)
  claim if from is not :homeowner(_) {
    leaves_visits_and_conversations_alone(old self, self) or (succeeds and result is :forward(_, _))
  }

  // **Homeowners.** They can always end a visit, and open one if the house has room for it.
  claim if from is :homeowner(home) and request is :end_visit(technician) {
    succeeds == @knows(technician) and (fails or @has_left(technician, home))
  }

  claim if from is :homeowner(home) and request is :open_visit(technician) {
    if @knows(technician) and (old self).has_room(home) {
      succeeds and @is_visiting(technician, home)
    }
  }

  // **Lists.** A house holds the latest list from its own hub, or none if that one was bad.
  claim every home: Name {
    if from == :hub(home) and request is :list_devices(hub, devices) {
      @has_taken_list(home, hub, devices)
    } else {
      @listing_of(home) == (old self).listing_of(home)
    }
  }

  match (from, request) {
    (_, :ping) => :answer(:done)
    (:homeowner(home), :open_visit(technician)) => {
      @check_is_known(technician)
      @house_to_edit(home).open_visit(technician)
      :answer(:done)
    }
    (:homeowner(home), :end_visit(technician)) => {
      // A misspelled name mustn't be told that its visit has ended.
      @check_is_known(technician)
      @house_to_edit(home).end_visit(technician)
      :answer(:done)
    }
    (:homeowner(home), :show_visitors) => :answer(:visitors(@house(home).visitors))
    (:hub(home), :list_devices(hub, devices)) => @list_devices(home, hub, devices)
    (:technician(technician), :show_devices(home)) => {
      @check_can_enter(technician, home, is_online)
      :answer(:devices(@house(home).show_devices(technician)))
    }
    (:technician(technician), :send(packet)) => @send(technician, packet, now, is_online)
    (:hub(home), :reply(serial, packet)) => @reply(home, serial, packet, is_online)
    else => fail :wrong_role
  }
}

// Passes a technician's packet into the house that its stand-in belongs to.
fn Relay.send(
  edit self,
  technician: Name,
  packet: Packet,
  now: MonotonicTime,
  is_online: fn(Party) -> Bool,
) -> Outcome fails Refusal {
  spec from = Party.technician(technician)
  spec request = Request.send(packet)
  claim if succeeds {
    result is :forward(to, notice)
      and may_forward(old self, self, from, request, to, notice)
      and is_online(to)
  } else {
    leaves_visits_and_conversations_alone(old self, self)
  }

  claim every to: Party {
    if (old self).must_forward(from, request, to) {
      if is_online(to) {
        succeeds and result is :forward(chosen, _) and chosen == to
      } else {
        fails :hub_offline
      }
    }
  }

  claim changes_only_what_it_may(old self, self, from, request)
  claim leaves_lists_alone(old self, self)

  number = stand_ins.block_of(packet.destination.address) else fail :no_visit
  home = @homes_by_block.get(number) else fail :no_visit
  @check_can_enter(technician, home, is_online)
  edit house = @houses.get(home) else panic("every block is a house's")
  (serial, translated) = house.let_in(technician, packet, @layouts, now)
  :forward(:hub(home), :to_device(serial, translated))
}

// Passes a device's packet to the technician who asked.
fn Relay.reply(
  edit self,
  home: Name,
  serial: Serial,
  packet: Packet,
  is_online: fn(Party) -> Bool,
) -> Outcome fails Refusal {
  spec from = Party.hub(home)
  spec request = Request.reply(serial, packet)
  claim if succeeds {
    result is :forward(to, notice)
      and may_forward(old self, self, from, request, to, notice)
      and is_online(to)
  } else {
    leaves_visits_and_conversations_alone(old self, self)
  }

  claim every to: Party {
    if (old self).must_forward(from, request, to) {
      if is_online(to) {
        succeeds and result is :forward(chosen, _) and chosen == to
      } else {
        fails :technician_offline
      }
    }
  }

  claim changes_only_what_it_may(old self, self, from, request)
  claim leaves_lists_alone(old self, self)

  edit house = @house_to_edit(home)
  (technician, translated) = house.translate_reply(serial, packet, @layouts)
  asker = Party.technician(technician)
  if not is_online(asker) { fail :technician_offline }
  house.record_reply(packet)
  :forward(asker, :to_technician(translated))
}

// Only a visitor may learn that a house exists, or that its hub is offline.
fn Relay.check_can_enter(self, technician: Name, home: Name, is_online: fn(Party) -> Bool)
    fails Refusal {
  house = @houses.get(home) else fail :no_visit
  if not house.visitors.has(technician) { fail :no_visit }
  if not is_online(:hub(home)) { fail :hub_offline }
}

// The list takes effect at once, so a slow or full disk never keeps an old address in use.
fn Relay.list_devices(edit self, home: Name, hub: Address, devices: [Device]) -> Outcome
    fails Refusal {
  edit house = @house_to_edit(home)
  house.list_devices(hub, devices)
  serials = devices.map(device => device.serial)
  if house.block.has_all(serials) { return :answer(:done) }
  if house.block.is_full() { fail :no_stand_ins_left }
  :save(home, serials)
}

pub fn Relay.forget_devices(edit self, home: Name) {
  claim leaves_visits_and_conversations_alone(old self, self)
  claim every other: Name {
    @listing_of(other) == if other == home { none } else { (old self).listing_of(other) }
  }

  @house_to_edit(home).forget_devices()
}

pub fn Relay.extend_block(edit self, home: Name, take block: Block) {
  @house_to_edit(home).extend_block(block)
}

fn Relay.check_is_known(self, technician: Name) fails Refusal {
  if not @technicians.has(technician) { fail :unknown_technician }
}

fn Relay.house(self, home: Name) -> read House {
  @houses.get(home) else panic("every hub and homeowner has a house")
}

fn Relay.house_to_edit(edit self, home: Name) -> edit House {
  edit found = @houses.get(home) else panic("every hub and homeowner has a house")
  found
}
