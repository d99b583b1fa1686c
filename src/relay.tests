// Compares `Relay.handle` alone with a plain model of who gets each UDP packet.
//
// model.tests covers far more of the protocol, but this checks two things that it doesn't:
// - That model predicts each hub port, so it would share a mistake in how they're given out. This
//   one takes whichever port the relay picks, and expects that no other conversation has had it.
// - Every step here is a visit, a list or a UDP packet, and nobody is ever stale or offline. So a
//   run has many more replies that cross a move, an ended visit or another house's port.
import ./client { hub_address, ip }
import ./packet { Handling, Packet }
import ./small_world { at_slot, at_spot, every_spot, Gadget, Home, Person, Spot }

// A reply goes to the port of a question that was asked earlier, in any house.
type Step =
  | open(Home, Person)
  | end(Home, Person)
  | list(Home, lamp: Spot?, lock: Spot?, has_bell: Bool)  // The bell takes a spot that's free.
  | ask(Person, Home, Gadget, from_other_port: Bool)
  | reply(Home, Gadget, Spot, question: u8)

data Question {
  home: Home,
  person: Person,
  gadget: Gadget,
  port: u16,
  hub_port: u16,
  has_ended: Bool = false,
}

type Model {
  visits: Set<(Home, Person)> = Set(),
  spots: Map<(Home, Gadget), Spot> = Map(),
  questions: List<Question> = [],
}

fn at_device(spot: Spot) -> Endpoint { Endpoint { address: ip(at_spot(spot)), port: 80 } }
fn at_hub(port: u16) -> Endpoint { Endpoint { address: ip(hub_address), port } }
fn at_laptop(port: u16) -> Endpoint { Endpoint { address: ip("100.64.0.1"), port } }

fn at_stand_in(home: Home, gadget: Gadget) -> Endpoint {
  Endpoint { address: ip(at_slot(home, Int(gadget))), port: 80 }
}

fn between(source: Endpoint, destination: Endpoint) -> Packet {
  handling = Handling { service_type: 0, id: 1, flags: 0, time_to_live: 64 }
  Packet { handling, transport: :udp, source, destination, payload: [1, 2, 3] }
}

fn new_relay() -> Relay {
  var blocks = Map<Name, Block>()
  for home in Home.all {
    var block = Block(1 + Int(home))
    block.assign(["lamp", "lock", "bell"])
    blocks[home.name] = block
  }

  Relay(blocks, ["ann", "bob"], Layouts([]) catch e { panic("{e}") }, 49_152)
}

// Returns what's passed on to another party, if anything is.
fn Relay.forwarded(edit self, from: Party, request: Request) -> (Party, Notice)? {
  outcome = @handle(from, request, Clock.monotonic(), _ => true) catch _ { return none }
  if outcome is :forward(to, notice) { (to, notice) } else { none }
}

fn Model.take_step(edit self, edit relay: Relay, step: Step) {
  match step {
    :open(home, person) => {
      expect relay.forwarded(:homeowner(home.name), :open_visit(person.name)) is none
      @visits.add((home, person))
    }
    :end(home, person) => {
      expect relay.forwarded(:homeowner(home.name), :end_visit(person.name)) is none
      @visits.swap_remove((home, person))
      for edit question in @questions {
        if (question.home, question.person) == (home, person) { question.has_ended = true }
      }
    }
    :list(home, lamp, lock, has_bell) => @list(edit relay, home, lamp, lock, has_bell)
    :ask(person, home, gadget, from_other_port) =>
      @ask(edit relay, person, home, gadget, if from_other_port { 5001 } else { 5000 })
    :reply(home, gadget, spot, question) => if not @questions.is_empty() {
      @reply(edit relay, home, gadget, spot, @questions[question % @questions.size].hub_port)
    }
  }
}

fn Model.list(edit self, edit relay: Relay, home: Home, lamp: Spot?, lock: Spot?, has_bell: Bool) {
  @spots.retain((key, _) => key.0 != home)
  var devices = List<Device>()
  bell: Spot? = if has_bell {
    every_spot.first_where(spot => spot != lamp and spot != lock)
  } else {
    none
  }

  for (gadget, place) in [(Gadget.lamp, lamp), (Gadget.lock, lock), (Gadget.bell, bell)] {
    spot = place else continue
    devices.push(Device { serial: gadget.name, address: at_device(spot).address })
    if lamp is none or lamp != lock { @spots[(home, gadget)] = spot }
  }

  expect relay.forwarded(:hub(home.name), :list_devices(ip(hub_address), devices)) is none
}

fn Model.ask(edit self, edit relay: Relay, person: Person, home: Home, gadget: Gadget, port: u16) {
  sent = between(at_laptop(port), at_stand_in(home, gadget))
  got = relay.forwarded(:technician(person.name), :send(sent))
  expect (got is not none) == (@visits.has((home, person)) and @spots.has((home, gadget)))
  (to, notice) = got else return
  :to_device(serial, delivered) = notice else panic("a hub gets a packet for a device")
  hub_port = delivered.source.port
  expect to == :hub(home.name) and serial == gadget.name
  expect delivered == between(at_hub(hub_port), at_device(@spots[(home, gadget)]))

  // It shares a port with an earlier question just when it continues the same conversation.
  for earlier in @questions.filter(question => question.home == home) {
    is_same = (earlier.person, earlier.gadget, earlier.port) == (person, gadget, port)
    expect (earlier.hub_port == hub_port) == (is_same and not earlier.has_ended)
  }

  @questions.push(Question { home, person, gadget, port, hub_port })
}

fn Model.reply(self, edit relay: Relay, home: Home, gadget: Gadget, spot: Spot, hub_port: u16) {
  sent = between(at_device(spot), at_hub(hub_port))
  got = relay.forwarded(:hub(home.name), :reply(gadget.name, sent))
  asked = @questions.first_where(question => {
    not question.has_ended
      and (question.home, question.gadget, question.hub_port) == (home, gadget, hub_port)
  })

  if asked is some(question) and @spots.get((home, gadget)) == spot {
    expected = between(at_stand_in(home, gadget), at_laptop(question.port))
    expect got == (Party.technician(question.person.name), Notice.to_technician(expected))
  } else {
    expect got is none
  }
}

test "the relay forwards just what a plain model does" (is_busy: Bool, steps: List<Step>) {
  var relay = new_relay(), model = Model {}

  // Random steps seldom get as far as a reply, so half of the runs start in mid-conversation.
  if is_busy {
    for home in Home.all {
      model.take_step(edit relay, :list(home, 0, 1, true))
      for person in Person.all {
        model.take_step(edit relay, :open(home, person))
        for gadget in Gadget.all {
          model.take_step(edit relay, :ask(person, home, gadget, false))
        }
      }
    }
  }

  for step in steps { model.take_step(edit relay, step) }

  // Then each device tries each port from each address.
  for question in model.questions {
    for gadget in Gadget.all {
      for spot in every_spot {
        model.reply(edit relay, question.home, gadget, spot, question.hub_port)
      }
    }
  }
}

test "a packet has to be from the technician's address, or to the hub's" {
  var relay = new_relay(), model = Model {}
  for step in [Step.list(:oak, 0, 1, true), :open(:oak, :ann), :ask(:ann, :oak, :lamp, false)] {
    model.take_step(edit relay, step)
  }

  now = Clock.monotonic()
  posing_as_lock = between(at_stand_in(:oak, :lock), at_stand_in(:oak, :lamp))
  expect relay.handle(:technician("ann"), :send(posing_as_lock), now, _ => true) fails :bad_packet
  unwrapped = between(at_laptop(5000), at_device(0))
  expect relay.handle(:technician("ann"), :send(unwrapped), now, _ => true) fails :no_visit
  to_lock = between(at_device(0), Endpoint { ..at_device(1), port: model.questions[0].hub_port })
  expect relay.handle(:hub("oak"), :reply("lamp", to_lock), now, _ => true) fails :no_conversation
}

test "a reply to an earlier visitor doesn't reach one who has since made many conversations" {
  var relay = new_relay(), model = Model {}
  steps: List<Step> = [
    :list(:oak, 0, 1, true),
    :open(:oak, :ann),
    :ask(:ann, :oak, :lamp, false),
    :end(:oak, :ann),
    :open(:oak, :bob),
  ]

  for step in steps { model.take_step(edit relay, step) }

  for port in 1..=16_384 {
    question = between(at_laptop(u16(port)), at_stand_in(:oak, :lamp))
    expect relay.forwarded(:technician("bob"), :send(question)) is not none
  }

  for_ann = between(at_device(0), at_hub(model.questions[0].hub_port))
  expect relay.forwarded(:hub("oak"), :reply("lamp", for_ann)) is none
}
