// Compares every datagram that the exchange sends with a plain model of PROTOCOL.md and NOTES.md,
// which says who gets it, at which socket, under which key and with which bytes.
import net { fake_sender }
import ./client { done, endpoint, hub_address, Identity, ip, refused, Session, tcp, udp }
import ./config { Config }
import ./exchange { Exchange }
import ./layouts { Field, Layout, Layouts }
import ./parties { Name }
import ./party_keys { keys_of }
import ./sessions { Datagram }
import ./small_world { at_slot, at_spot, every_spot, Gadget, Home, Person, Spot }
import ./stand_ins { Block }

// ## What can happen

type Who = hub(Home) | homeowner(Home) | technician(Person)
type Human = homeowner(Home) | technician(Person)  // Their sessions go stale.
type Slot = u8 where it < 3                        // A place in a home's block.
type Socket = u8 where it < 9
type Listed = List<(Gadget, Spot)> where it.size <= 3
type LaptopPort = u8 where it < 3  // A laptop uses 5000 to 5002, and never sends from the last.
type Turn = u8 where it < 5        // A place in a range of the hub's ports.

// What a declared field holds. The `sender` is the conversation's port on the laptop or the hub.
type Mention =
  | sender
  | stand_in(Home, Slot)
  | spot(Spot)
  | laptop(LaptopPort)
  | hub
  | hub_port(is_second_range: Bool, Turn)
  | elsewhere

// A message that starts with "hi" has two fields at any port. One that starts with "go" has them at
// the declared port, and only seems to at any other. That's in UDP, and no other kind has any.
type Opening = go | hi

table Flags | bits: u8 {
  syn       | 0x02
  syn_ack   | 0x12
  syn_fin   | 0x03
  syn_rst   | 0x06
  ack       | 0x10
  fin_ack   | 0x11
  rst       | 0x04
}

// A ping is a request from a technician and a reply from a device, unless it's backward.
type Form = udp | tcp(Flags) | ping(is_backward: Bool)

data Message {
  form: Form = :udp,
  opening: Opening = :go,
  is_at_declared_port: Bool = true,
  address: Mention = :sender,
  target: Mention = :sender,
}

type Step =
  | open(Home, Person)
  | end(Home, Person)
  | list(Home, Listed)
  | garbled_list(Home)
  | save(works: Bool)
  | show(Person, Home)
  | ask(Person, Home, Slot, from_other_port: Bool, Message)
  | reply(Home, Gadget, Spot, conversation: u8, Message)
  | dial(Who, Socket)
  | hello(Human)               // It's their own, or a copy of it.
  | take_up(Human, offer: u8)  // Their next frame is their first in that session.
  | ping(Human)
  | replay(frame: u8)
  | wait

const everyone: List<Who> = [
  :hub(:oak),
  :hub(:maple),
  :homeowner(:oak),
  :homeowner(:maple),
  :technician(:ann),
  :technician(:bob),
]

const first_forms: List<Form> = [:udp, :tcp(:syn), :ping(false)]
const later_forms: List<Form> = [:udp, :tcp(:ack), :ping(false)]
const multicast = "224.0.23.12"
const laptop = "100.64.0.1"
const declared_port = 3671
const starting_port = 49_152

fn peer(socket: Socket) -> net.Peer { fake_sender([203, 0, 113, 1], 1000 + u16(socket)) }

fn Human.who(self) -> Who {
  match self {
    :homeowner(home) => :homeowner(home)
    :technician(person) => :technician(person)
  }
}

fn Who.identity(self) -> Identity {
  match self {
    :hub(home) => client.hub(home.name)
    :homeowner(home) => client.homeowner(home.name)
    :technician(person) => client.technician(person.name)
  }
}

data Place { address: Text, port: Int }

fn Place.text(self) -> Text { "{@address}:{@port}" }

fn mentioned(address: Str) -> Place { Place { address, port: 9 } }

fn Mention.place(self, sender: Place) -> Place {
  match self {
    :sender => sender
    :stand_in(home, slot) => mentioned(at_slot(home, slot))
    :spot(spot) => mentioned(at_spot(spot))
    :laptop(n) => Place { address: laptop, port: 5000 + n }
    :hub => mentioned(hub_address)
    :hub_port(is_second_range, turn) => Place {
      address: hub_address,
      port: starting_port + (if is_second_range { 2048 } else { 0 }) + turn,
    }
    :elsewhere => mentioned(multicast)
  }
}

fn Message.port(self) -> Int {
  if @is_at_declared_port { declared_port } else { 80 }
}

fn Message.kind(self) -> Text {
  match @form {
    :udp => "udp"
    :tcp(_) => "tcp"
    :ping(_) => "ping"
  }
}

fn Message.packet(self, from: Place, to: Place, bytes: [u8], is_reply: Bool) -> List<u8> {
  match @form {
    :udp => udp(from.text(), to.text(), bytes)
    :tcp(flags) => tcp(from.text(), to.text(), flags.bits, bytes)
    :ping(is_backward) => {
      identifier = if is_reply { to.port } else { from.port }
      if is_reply == is_backward {
        client.echo_request(from.address, to.address, identifier, bytes)
      } else {
        client.echo_reply(from.address, to.address, identifier, bytes)
      }
    }
  }
}

// It ends with two addresses that aren't declared, and so mustn't change.
fn payload(opening: Opening, first: Place, second: Place) -> List<u8> {
  fields = [first.address, second.address].flat_map(address => copy ip(address).be_bytes()[..])
  lookalikes = concat([ip(laptop).be_bytes(), ip(hub_address).be_bytes()])
  concat([opening.name, fields, u16(second.port).be_bytes(), lookalikes])
}

// ## The model

data Conversation {
  kind: Text,
  person: Person,
  port: Int,
  gadget: Gadget,
  device_port: Int?,
  has_ended: Bool = false,
}

type House {
  visitors: List<Person> = [],
  listed: Listed? = none,
  slots: List<Gadget> = [],
  conversations: List<Conversation> = [],  // A conversation's turn is its position here.
}

data Line {
  session: Session,
  socket: Socket,
  times: List<MonotonicTime>,  // when the session's welcome was sent, and then each of its frames
  frames_received: u64 = 0,
  missed_an_end: Bool = false,  // Since its welcome, another session has ended a visit.
}

fn Line.is_stale(self) -> Bool {
  for at in 1..@times.size {
    if @times[at] - @times[at - 1] > 2m { return true }
  }

  @missed_an_end
}

data WaitingList { home: Home, listed: Listed, sent_in: Session }

type Model {
  exchange: Exchange,
  disk: Map<Name, Block>,
  now: MonotonicTime,
  houses: [House; 2] = [House {}, House {}],
  lines: Map<Who, Line> = Map(),
  offers: List<Line> = [],
  taken_up: Map<Who, Line> = Map(),
  last_heard_at: Map<Socket, Who> = Map(),
  waiting: List<WaitingList> = [],
  frames: List<List<u8>> = [],
}

fn Model.new() -> Model {
  var disk = Map<Name, Block>()
  for home in Home.all { disk[home.name] = Block(1 + Int(home)) }

  fields: List<Field> = [Field { kind: :endpoint, offset: 6 }, Field { kind: :address, offset: 2 }]
  declared = Layouts([
    Layout { port: :number(declared_port), prefix: ['g', 'o'], fields },
    Layout { port: :any_port, prefix: ['h', 'i'], fields },
  ])
  settings = Config {
    homes: ["oak", "maple"],
    technicians: ["ann", "bob"],
    keys: keys_of(everyone.map(who => who.identity())),
    layouts: declared,
  }

  real = Exchange(settings, disk, List.filled(16, u8(0)), starting_port)

  var model = Model { exchange: real, disk, now: Clock.monotonic() }
  for socket, who in everyone { model.dial(who, Socket(socket)) }

  model
}

fn Model.house(self, home: Home) -> edit House { @houses[Int(home)] }

fn House.spot_of(self, gadget: Gadget) -> Spot? {
  (try @listed).first_where(entry => entry.0 == gadget)?.1
}

// People take ranges in the order that they first talk, and each kind takes its range's ports in
// order.
fn House.hub_port(self, person: Person, kind: Str, turn: Int) -> Int {
  earlier = @conversations[..turn]
  is_first = earlier.is_empty() or earlier[0].person == person
  starting_port
    + (if is_first { 0 } else { 2048 })
    + earlier.count(other => other.person == person and other.kind == kind)
}

fn House.conversation_at(self, kind: Str, port: Int) -> Conversation? {
  for turn, one in @conversations {
    if one.kind == kind and @hub_port(one.person, kind, turn) == port { return one }
  }

  none
}

// Returns each listed device that has a stand-in, with its address and its stand-in.
fn House.reachable(self, home: Home) -> List<(Text, Text, Text)> {
  listed = @listed else return []
  listed.filter_map(((gadget, spot)) => {
    (Text(gadget.name), at_spot(spot), at_slot(home, try @slots.find(gadget)))
  })
}

// Returns how the technician and the house see the technician's end of a conversation.
fn House.ends_of(self, one: Conversation) -> (Place, Place) {
  turn = @conversations.find(one) else panic("it has been started")
  hub_port = @hub_port(one.person, one.kind, turn)
  (Place { address: laptop, port: one.port }, Place { address: hub_address, port: hub_port })
}

// The table under "Translation" in PROTOCOL.md. Each row is what the technician sees, and what the
// house sees.
fn House.counterparts(self, home: Home, ends: [(Place, Place)]) -> List<(Place, Place)> {
  var pairs = @reachable(home).map(((_, address, stand_in)) => (stand_in, address))
  pairs.push((multicast, multicast))
  rows = pairs.map(((outside, inside)) => (mentioned(outside), mentioned(inside)))
  rows + ends
}

fn Message.as_sent(self, sender: Place) -> List<u8> {
  payload(@opening, @address.place(sender), @target.place(sender))
}

fn Message.has_fields(self) -> Bool { @form is :udp and (@opening is :hi or @is_at_declared_port) }

// Returns none if a declared field isn't on the left of any row.
fn Message.as_delivered(self, sender: Place, rows: [(Place, Place)]) -> List<u8>? {
  if not @has_fields() { return @as_sent(sender) }
  first = try rows.first_where(row => row.0.address == @address.place(sender).address)
  second = try rows.first_where(row => row.0 == @target.place(sender))
  payload(@opening, first.1, second.1)
}

// ## Datagrams

fn Model.send(edit self, from: Who, request: [u8]) -> Datagram? {
  if @taken_up.swap_remove(from) is some(offer) { @lines[from] = offer }
  edit line = @lines.get(from) else panic("everyone has dialed in")
  frame = line.session.frame(request)
  line.times.push(@now)
  @last_heard_at[line.socket] = from
  @frames.push(frame)
  @exchange.receive(frame, peer(line.socket), @now)
}

fn Model.expect_notice(edit self, got: Datagram?, to: Who, answers: u64, notice: [u8]) {
  edit line = @lines[to]
  line.frames_received += 1
  out = got else panic("{to} was sent nothing")
  expect out.to == peer(line.socket)
  expect out.bytes.be64(1) == line.frames_received
  expect out.bytes.be64(9) == answers
  expect Session { ..line.session, frames_sent: answers }.notice_in(out.bytes) == notice
}

fn Model.expect_answer(edit self, got: Datagram?, to: Who, notice: [u8]) {
  @expect_notice(got, to, @lines[to].session.frames_sent, notice)
}

fn Model.expect_refusal(edit self, got: Datagram?, to: Who, reason: Str) {
  @expect_answer(got, to, refused(reason))
}

fn Model.is_online(self, who: Who) -> Bool {
  line = @lines[who]
  line.times.any(time => @now - time <= 2m) and @last_heard_at[line.socket] == who
}

// ## Steps

// At the usual pace, nobody is too fast.
fn Model.take_step(edit self, step: Step, after: Duration = 100ms) {
  @now += after
  match step {
    :open(home, person) => @open(home, person)
    :end(home, person) => {
      @tell(:homeowner(home), client.end_visit(person.name))
      @house(home).visitors.retain(visitor => visitor != person)
      for edit conversation in @house(home).conversations {
        if conversation.person == person { conversation.has_ended = true }
      }

      for edit offer in @offers {
        if offer.session.party == client.homeowner(home.name) { offer.missed_an_end = true }
      }
    }
    :list(home, listed) => @list(home, listed)
    :garbled_list(home) => {
      got = @send(:hub(home), client.list_devices([("", at_spot(0))]))
      @expect_answer(got, :hub(home), refused("malformed"))
      @house(home).listed = none
    }
    :save(works) => @save(works)
    :show(person, home) => @show(person, home)
    :ask(person, home, slot, from_other_port, message) =>
      @ask(person, home, slot, if from_other_port { 5001 } else { 5000 }, message)
    :reply(home, gadget, spot, conversation, message) =>
      @reply(home, gadget, spot, conversation % (@house(home).conversations.size + 1), message)
    :dial(who, socket) => @dial(who, socket)
    :hello(human) => {
      offer = @greet(human.who(), @lines[human.who()].socket)
      @offers.push(offer)
    }
    :take_up(human, offer) => {
      current = @lines[human.who()].session
      later = @offers.filter(line => {
        line.session.party == current.party and line.session.number > current.number
      })

      if not later.is_empty() { @taken_up[human.who()] = later[offer % later.size] }
    }
    :ping(human) => @tell(human.who(), client.ping)
    :replay(frame) => {
      expect @exchange.receive(@frames[@frames.size - 1 - frame % @frames.size], peer(0), @now)
        is none
    }
    :wait => @now += 70s
  }
}

fn Model.tell(edit self, from: Who, request: [u8]) {
  got = @send(from, request)
  @expect_answer(got, from, done)
}

fn Model.greet(edit self, who: Who, socket: Socket) -> Line {
  welcome = @exchange.receive(who.identity().hello(), peer(socket), @now) else panic("it's known")
  expect welcome.to == peer(socket)
  Line { session: who.identity().session(welcome.bytes), socket, times: [@now] }
}

fn Model.dial(edit self, who: Who, socket: Socket) {
  line = @greet(who, socket)
  @taken_up[who] = line
  @tell(who, client.ping)
  if who is :hub(home) { @house(home).listed = none }
}

fn Model.open(edit self, home: Home, person: Person) {
  from = Who.homeowner(home)
  got = @send(from, client.open_visit(person.name))
  if @lines[from].is_stale() { return @expect_refusal(got, from, "stale_session") }
  @expect_answer(got, from, done)
  _ = @house(home).visitors.push_unique(person)
}

fn Model.list(edit self, home: Home, listed: Listed) {
  entries = listed.map(((gadget, spot)) => (gadget.name, at_spot(spot)))
  got = @send(:hub(home), client.list_devices(entries.map(entry => (entry.0, entry.1[..]))))
  if listed.any(a => listed.count(b => a.0 == b.0 or a.1 == b.1) > 1) {
    @house(home).listed = none
    return @expect_answer(got, :hub(home), refused("bad_list"))
  }

  @house(home).listed = listed
  if listed.all(entry => @house(home).slots.has(entry.0)) {
    return @expect_answer(got, :hub(home), done)
  }

  expect got is none
  waiting = WaitingList { home, listed, sent_in: @lines[:hub(home)].session }
  match @waiting.find_where(earlier => earlier.home == home) {
    some(at) => @waiting[at] = waiting
    none => @waiting.push(waiting)
  }
}

fn Model.save(edit self, works: Bool) {
  next = @exchange.next_save()
  expect (next is none) == @waiting.is_empty()
  save = next else return
  if works { @disk[save.home].assign(save.serials) }
  block = if works { @disk.get(save.home) } else { none }
  got = @exchange.finish_save(save, block, @now)

  WaitingList { home, listed, sent_in } = @waiting.remove(0)
  if works {
    for (gadget, _) in listed { _ = @house(home).slots.push_unique(gadget) }
  }

  if @is_online(:hub(home)) and @lines[:hub(home)].session.number == sent_in.number {
    @expect_notice(
      got,
      :hub(home),
      sent_in.frames_sent,
      if works { done } else { refused("not_saved") },
    )
  } else {
    expect got is none
  }
}

fn Model.show(edit self, person: Person, home: Home) {
  got = @send(:technician(person), client.show_devices(home.name))
  house = @house(home)
  shown = house.reachable(home)
  notice = if not house.visitors.has(person) {
    refused("no_visit")
  } else if house.listed is none or not @is_online(:hub(home)) {
    refused("hub_offline")
  } else {
    client.devices(shown.map(entry => (entry.0[..], entry.1[..], entry.2[..])))
  }

  @expect_answer(got, :technician(person), notice)
}

fn Model.ask(edit self, person: Person, home: Home, slot: Slot, port: Int, message: Message) {
  from = Who.technician(person)
  technician = Place { address: laptop, port }
  stand_in = Place { address: at_slot(home, slot), port: message.port() }
  sent = message.packet(technician, stand_in, message.as_sent(technician), is_reply: false)
  got = @send(from, client.send_packet(sent))
  if message.form is :ping(true) { return @expect_refusal(got, from, "bad_packet") }
  if @lines[from].is_stale() { return @expect_refusal(got, from, "stale_session") }

  house = @house(home)
  if not house.visitors.has(person) { return @expect_refusal(got, from, "no_visit") }
  if house.listed is none or not @is_online(:hub(home)) {
    return @expect_refusal(got, from, "hub_offline")
  }

  gadget = house.slots.get(slot) else return @expect_refusal(got, from, "unknown_device")
  spot = house.spot_of(gadget) else return @expect_refusal(got, from, "unknown_device")

  device_port = if message.form is :tcp(_) { message.port() } else { none }
  conversation = Conversation { kind: message.kind(), person, port, gadget, device_port }
  if message.form is :tcp(flags)
      and flags is not :syn
      and not house.conversations.has(conversation) {
    return @expect_refusal(got, from, "no_conversation")
  }

  var used: List<Conversation> = [conversation], changed = copy house
  named = message.target.place(technician)
  if message.has_fields() and named.address == laptop {
    used.push(Conversation { ..conversation, port: named.port })
  }

  for one in used { _ = changed.conversations.push_unique(one) }

  rows = changed.counterparts(home, used.map(one => changed.ends_of(one)))
  bytes =
    message.as_delivered(technician, rows) else return @expect_refusal(got, from, "untranslatable")
  (_, hub) = changed.ends_of(conversation)
  @houses[Int(home)] = changed

  device = Place { address: at_spot(spot), port: message.port() }
  delivered = message.packet(hub, device, bytes, is_reply: false)
  @expect_notice(got, :hub(home), 0, client.to_device(gadget.name, delivered))
}

// The reply goes to the port of the conversation whose turn this is, which may be of another kind.
fn Model.reply(edit self, home: Home, gadget: Gadget, spot: Spot, turn: Int, message: Message) {
  from = Who.hub(home)
  person = @house(home).conversations.get(turn)?.person else Person.ann
  kind = @house(home).conversations.get(turn)?.kind else message.kind()
  hub = Place { address: hub_address, port: @house(home).hub_port(person, kind, turn) }
  device = Place { address: at_spot(spot), port: message.port() }
  sent = message.packet(device, hub, message.as_sent(hub), is_reply: true)
  got = @send(from, client.reply(gadget.name, sent))
  if message.form is :ping(true) { return @expect_refusal(got, from, "bad_packet") }

  house = @house(home)
  asked = house.conversation_at(message.kind(), hub.port)
    else return @expect_refusal(got, from, "no_conversation")
  if asked.has_ended { return @expect_refusal(got, from, "no_conversation") }
  if house.listed is none { return @expect_refusal(got, from, "hub_offline") }
  if asked.gadget != gadget { return @expect_refusal(got, from, "no_conversation") }
  if message.form is :tcp(flags)
      and (asked.device_port != device.port or flags is :syn | :syn_fin | :syn_rst) {
    return @expect_refusal(got, from, "no_conversation")
  }

  if house.spot_of(gadget) != spot { return @expect_refusal(got, from, "unknown_device") }

  technician = Place { address: laptop, port: asked.port }
  theirs = house.conversations.filter(one => one == Conversation { ..asked, port: one.port })
  ends = theirs.map(one => house.ends_of(one))
  rows = house.counterparts(home, ends).map(((outside, inside)) => (inside, outside))
  bytes = message.as_delivered(hub, rows) else return @expect_refusal(got, from, "untranslatable")

  to = Who.technician(asked.person)
  if not @is_online(to) { return @expect_refusal(got, from, "technician_offline") }
  slot = house.slots.find(gadget) else panic("it was asked at its stand-in")
  stand_in = Place { address: at_slot(home, slot), port: message.port() }
  delivered = message.packet(stand_in, technician, bytes, is_reply: true)
  @expect_notice(got, to, 0, client.to_technician(delivered))
}

// Each technician tries each stand-in, and each device tries each port from each address, in
// each kind of packet.
fn Model.try_everything(edit self, home: Home) {
  for person in Person.all {
    @show(person, home)
    line = @lines[:technician(person)]
    if line.is_stale() {
      @ask(person, home, 0, 5000, Message {})
      @dial(:technician(person), line.socket)
    }

    for slot in 0..3 {
      for form in later_forms { @ask(person, home, Slot(slot), 5000, Message { form }) }
    }
  }

  for turn in 0..@house(home).conversations.size {
    for gadget in Gadget.all {
      for spot in every_spot {
        for form in later_forms { @reply(home, gadget, spot, turn, Message { form }) }
      }
    }
  }
}

// Both technicians are talking to a lamp and a lock in both houses, and to the lamp in every
// kind of packet. No bell has been seen yet.
fn busy_model() -> Model {
  var model = Model()
  for home in Home.all {
    model.list(home, [(:lamp, 0), (:lock, 1)])
    model.save(works: true)
    for person in Person.all {
      model.take_step(:open(home, person))
      for form in first_forms { model.ask(person, home, 0, 5000, Message { form }) }
      model.ask(person, home, 1, 5000, Message {})
    }
  }

  model
}

// Random steps seldom get as far as a reply, so half of the runs start in mid-conversation.
test "the exchange sends just what a plain model does" (is_busy: Bool, steps: List<Step>) {
  var model = if is_busy { busy_model() } else { Model() }
  for step in steps { model.take_step(step) }

  for home in Home.all { model.try_everything(home) }
}

// Two minutes is in time, and a microsecond more isn't, whether that's one pause or several.
table Pause | length: Duration {
  no_time   | 0s
  instant   | 1us
  minute    | 1m
  limit     | 2m
}

type Move = hello | take_up(offer: u8) | ping | act | end

// To `act` is to do what a stale session can't.
fn Human.step(self, move: Move) -> Step {
  match (move, self) {
    (:hello, _) => :hello(self)
    (:take_up(offer), _) => :take_up(self, offer)
    (:ping, _) => :ping(self)
    (:act, :homeowner(home)) => :open(home, :ann)
    (:act, :technician(person)) => :ask(person, :oak, 0, false, Message {})
    (:end, :homeowner(home)) => :end(home, :ann)
    (:end, :technician(person)) => :end(:oak, person)
  }
}

test "the exchange matches the model however a homeowner's hellos and frames are spaced" (
  moves: List<(Pause, Home, Move)>,
) {
  var model = Model()
  for (pause, home, move) in moves {
    model.take_step(Human.homeowner(home).step(move), after: pause.length)
  }

  for home in Home.all {
    model.open(home, :bob)
    for person in Person.all { model.show(person, home) }
  }
}

test "the exchange matches the model however a technician's hellos and frames are spaced" (
  moves: List<(Pause, Person, Move)>,
) {
  var model = busy_model()
  for (pause, person, move) in moves {
    model.take_step(Human.technician(person).step(move), after: pause.length)
    model.tell(:hub(:oak), client.ping)
  }

  model.reply(:oak, :lamp, 0, 0, Message {})
  for person in Person.all { model.ask(person, :oak, 0, 5000, Message {}) }
}

test "the exchange matches the model however three welcomes and a first frame are spaced" {
  human = each(Human.homeowner(:oak), Human.technician(:ann))
  var model = Model()
  for _ in 0..3 {
    model.take_step(:hello(human), after: each(Pause.all).length)
  }

  model.take_step(:take_up(human, each(0, 1, 2)), after: each(Pause.all).length)
  model.take_step(human.step(:act), after: 0s)
  model.show(:ann, :oak)
}

test "the exchange matches the model in every order of events as a new device takes over an address" {
  events: List<Step> = [
    :list(:oak, [(:bell, 0), (:lamp, 2)]),
    :garbled_list(:oak),
    :save(true),
    :save(false),
    :dial(:hub(:oak), 8),
  ]

  var model = busy_model()
  for _ in 0..3 { model.take_step(each(events)) }

  model.try_everything(:oak)
}

test "the exchange matches the model for whatever a message's fields hold" {
  var model = busy_model()
  model.list(:oak, [(:lamp, 0), (:bell, 1)])  // The lock has left, and the bell has no stand-in.
  var mentions: List<Mention> = [:sender, :hub, :elsewhere, :stand_in(:maple, 0)]
  for n in every_spot { mentions.extend([:spot(n), :stand_in(:oak, n), :laptop(n)]) }
  for n in 0..5 {
    mentions.extend([:hub_port(false, Turn(n)), :hub_port(true, Turn(n))])
  }

  (opening, is_at_declared_port) = (each(Opening.all), each(true, false))
  for address in mentions {
    for target in mentions {
      message = Message { opening, is_at_declared_port, address, target }
      model.ask(:ann, :oak, 0, 5000, message)
      model.reply(:oak, :lamp, 0, 0, message)
    }
  }
}

test "the exchange matches the model for any two forms of packet, at one device port or two" {
  forms = Flags.all.map(flags => Form.tcp(flags)) + [:udp, :ping(false), :ping(true)]
  var model = busy_model()
  model.ask(:ann, :oak, 1, 5001, Message { form: each(forms) })
  message = Message { form: each(forms), is_at_declared_port: each(true, false), opening: :hi }
  for turn in 0..=model.house(:oak).conversations.size {
    model.reply(:oak, :lock, 1, turn, message)
  }

  model.ask(:ann, :oak, 1, 5001, message)
}
