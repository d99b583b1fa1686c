// A house's conversations. Each has its own port on the hub among those of its kind, so that a
// reply's kind and destination say who asked.
import ./packet { Kind, Transport }
import ./parties { Name }
import ./stand_ins { Serial }
import ./tcp { Progress, Segment }

const lowest_hub_port = 49_152
const port_count = 16_384

// There's a range for each of `house.max_visitors`, and half of its ports are always free for each
// kind.
const range_size = 2048
const max_per_technician = 1024  // of each kind
const kind_count = 3

pub type HubPort = u16 where it >= lowest_hub_port

// A conversation is with a serial number, and never with an address. So it follows a device that
// moves, and is no use to another that takes its place.
pub data Conversation {
  technician_port: u16,
  device_port: u16?,  // Only a TCP connection keeps to one.
  serial: Serial,
  technician: Name,
}

// Returns the conversation that another of the technician's ports would have with the same device.
pub fn Conversation.with_port(self, technician_port: u16) -> Conversation {
  Conversation { ..self, technician_port }
}

// The two ports that one conversation has.
pub data PortPair { technician: u16, hub: HubPort }

pub spec fn are_distinct(ports: [u16]) -> Bool {
  every i in 0..ports.size {
    every j in 0..i { ports[i] != ports[j] }
  }
}

pub spec fn are_one_to_one(pairs: [PortPair]) -> Bool {
  every one in pairs {
    every other in pairs {
      (one.technician == other.technician) == (one.hub == other.hub)
    }
  }
}

// `last_used` is when the technician last wrote. Only TCP makes progress, so no other kind is live.
pub data Entry { conversation: Conversation, last_used: MonotonicTime, progress: Progress }

// A device may go on sending to a port after its conversation has ended. So each technician has a
// range of their own, which they keep between visits, and each kind takes its ports in turn.
data PortRange { next_ports: [HubPort; kind_count], holder: Name? = none, is_in_use: Bool = false }

pub type Conversations {
  by_kind: [Map<HubPort, Entry>; kind_count] = [Map(), Map(), Map()],
  ranges: List<PortRange>,  // Of those that aren't in use, the first has rested longest.
}
  // No conversation has two ports.
  claim every kind: Kind, port: u16, other: u16 {
    if @at(kind, port) is some(conversation) and @at(kind, other) == conversation { port == other }
  }

// The first technician's first conversation gets `starting_port`.
pub fn Conversations.new(starting_port: HubPort) -> Conversations {
  ranges = List.filled_by(port_count / range_size, n => {
    PortRange {
      next_ports: [HubPort(
        lowest_hub_port + (starting_port + n * range_size) % port_count
      ); kind_count],
    }
  })

  Conversations { ranges }
}

// Each run starts at a random port, since devices may remember the ones from before a restart.
pub fn random_port() -> HubPort { HubPort(lowest_hub_port + Random.below(port_count)) }

// Goes round within the port's own range.
fn following(port: HubPort) -> HubPort {
  if port % range_size == range_size - 1 { port - (range_size - 1) } else { port + 1 }
}

// Returns the position of the range that this technician has, or else the one that they would get.
fn Conversations.range_for(self, technician: Name) -> Size {
  @ranges.find_where(range => range.holder == technician)
    else @ranges.find_where(range => not range.is_in_use)
    else panic("only visitors have conversations, and there's a range for each")
}

fn Conversations.by_port(self, kind: Kind) -> edit Map<HubPort, Entry> { @by_kind[Int(kind)] }

pub fn Conversations.at(self, kind: Kind, port: u16) -> read Conversation? {
  @by_port(kind).get(try HubPort.of(port))?.conversation
}

pub spec fn Conversations.entry_at(self, kind: Kind, port: u16) -> Entry? {
  @by_port(kind).get(try HubPort.of(port))
}

// The ports of every conversation that differs from this one only in the technician's port.
pub spec fn Conversations.pairs_like(self, kind: Kind, conversation: Conversation) -> [PortPair] {
  opaque

  claim every pair: PortPair {
    result.has(pair) == (@at(kind, pair.hub) == conversation.with_port(pair.technician))
  }

  claim are_one_to_one(result) and result.size <= @by_port(kind).size

  @by_port(kind).entry_list().filter_map(held => {
    port = held.value.conversation.technician_port
    if held.value.conversation != conversation.with_port(port) { return none }
    PortPair { technician: port, hub: held.key }
  })
}

pub spec fn Conversations.are_all_live(self, kind: Kind, technician: Name) -> Bool {
  every port: u16 {
    if @entry_at(kind, port) is some(entry) and entry.conversation.technician == technician {
      entry.progress.is_live()
    }
  }
}

// The conversation has this port, or it has none and this one is free.
spec fn Conversations.is_place_for(
  self,
  kind: Kind,
  port: u16,
  conversation: Conversation,
) -> Bool {
  @at(kind, port) == conversation
    or (@at(kind, port) is none and every other: u16 { @at(kind, other) != conversation })
}

// Pairs each of these ports of the technician's with the hub port that it has, or would get, for
// talking to this conversation's device.
pub fn Conversations.ports_for(
  self,
  kind: Kind,
  conversation: Conversation,
  technician_ports: [u16],
) -> List<PortPair> {
  proved require are_distinct(technician_ports)

  claim result.size == technician_ports.size and are_one_to_one(result)
  claim every at, pair in result {
    pair.technician == technician_ports[at]
      and @is_place_for(kind, pair.hub, conversation.with_port(pair.technician))
  }

  var pairs = List<PortPair>()
  for done, port in technician_ports {
    invariant pairs.size == done and are_one_to_one(pairs)
    invariant every at, pair in pairs {
      pair.technician == technician_ports[at]
        and @is_place_for(kind, pair.hub, conversation.with_port(pair.technician))
    }

    hub = @port_for(kind, conversation.with_port(port), taken: pairs)
    pairs.push(PortPair { technician: port, hub })
  }

  pairs
}

// Returns the port that this conversation has, or else the one that it would get.
fn Conversations.port_for(
  self,
  kind: Kind,
  conversation: Conversation,
  taken: [PortPair],
) -> HubPort {
  claim @is_place_for(kind, result, conversation)
  claim @at(kind, result) == conversation or every pair in taken { pair.hub != result }

  for port, entry in @by_port(kind) {
    if entry.conversation == conversation { return port }
  }

  var port = @ranges[@range_for(conversation.technician)].next_ports[Int(kind)]
  while @by_port(kind).has(port) or taken.any(pair => pair.hub == port) { port = following(port) }

  port
}

// Pairs each of these hub ports with the technician's port of its conversation, but only if that
// has this one's technician and device. Any other would be translated back as a different hub port.
pub fn Conversations.ports_at(
  self,
  kind: Kind,
  conversation: Conversation,
  hub_ports: [u16],
) -> List<PortPair> {
  claim every pair: PortPair {
    result.has(pair)
      == (hub_ports.has(pair.hub)
        and @at(kind, pair.hub) == conversation.with_port(pair.technician))
  }

  hub_ports.filter_map(port => {
    found = try @at(kind, port)
    if found != conversation.with_port(found.technician_port) { return none }
    PortPair { technician: found.technician_port, hub: HubPort(port) }
  })
}

pub spec fn Conversations.could_drop(self, kind: Kind, port: u16, technician: Name) -> Bool {
  @entry_at(kind, port) is some(entry)
    and entry.conversation.technician == technician
    and (kind is not :tcp or not entry.progress.is_live() or @are_all_live(kind, technician))
}

// Each pair has its conversation. Any other is as it was, unless it's one of the same technician's
// and kind that has made room.
spec fn Conversations.has_recorded(
  self,
  before: Conversations,
  kind: Kind,
  ports: [PortPair],
  conversation: Conversation,
) -> Bool {
  (every pair in ports {
    @at(kind, pair.hub) == conversation.with_port(pair.technician)
  })
    and every other_kind: Kind, other: u16 {
      @entry_at(other_kind, other) == before.entry_at(other_kind, other)
        or (other_kind == kind and any pair in ports { pair.hub == other })
        or (other_kind == kind
          and @at(kind, other) is none
          and before.could_drop(kind, other, conversation.technician))
    }
}

// The same, in terms of the technician's ports alone.
pub spec fn Conversations.has_written(
  self,
  before: Conversations,
  kind: Kind,
  ports: [u16],
  conversation: Conversation,
) -> Bool {
  every other_kind: Kind, port: u16 {
    if @entry_at(other_kind, port) != before.entry_at(other_kind, port) {
      other_kind == kind and match (before.at(kind, port), @at(kind, port)) {
        (some(lost), none) => before.could_drop(kind, port, conversation.technician)
          and not lost.is_among(conversation, ports)
        (earlier, some(written)) =>
          written.is_among(conversation, ports) and (earlier is none or earlier == written)
        else => false
      }
    }
  }
}

spec fn Conversation.is_among(self, like: Conversation, ports: [u16]) -> Bool {
  self == like.with_port(@technician_port) and ports.has(@technician_port)
}

// Starts or continues each conversation that a packet uses, at the ports that `ports_for` gave.
pub fn Conversations.record(
  edit self,
  sent: Transport,
  ports: [PortPair],
  conversation: Conversation,
  now: MonotonicTime,
) {
  proved require are_one_to_one(ports) and (sent is :udp or ports.size == 1)
  proved require every pair in ports {
    @is_place_for(sent.kind(), pair.hub, conversation.with_port(pair.technician))
  }

  claim @has_recorded(old self, sent.kind(), ports, conversation)

  for done, pair in ports {
    invariant @has_recorded(old self, sent.kind(), ports[..done], conversation)
    invariant done > 0 or identical(self, old self)
    invariant every one in ports {
      @is_place_for(sent.kind(), one.hub, conversation.with_port(one.technician))
    }

    @record_one(sent, pair.hub, conversation.with_port(pair.technician), spared: ports, now)
  }
}

fn Conversations.record_one(
  edit self,
  sent: Transport,
  port: HubPort,
  conversation: Conversation,
  spared: [PortPair],
  now: MonotonicTime,
) {
  proved require @is_place_for(sent.kind(), port, conversation)
  proved require sent is :udp or every pair in spared { pair.hub == port }

  // It can only take the room of one of the same technician's, of the same kind, and of a live
  // one only if they have no other.
  claim @at(sent.kind(), port) == conversation
  claim every other_kind: Kind, other: u16 {
    (other_kind == sent.kind() and other == port)
      or @entry_at(other_kind, other) == (old self).entry_at(other_kind, other)
      or (other_kind == sent.kind()
        and @at(other_kind, other) is none
        and (old self).could_drop(other_kind, other, conversation.technician)
        and every pair in spared { pair.hub != other })
  }

  kind = sent.kind()
  if not @by_port(kind).has(port) {
    @make_room_for(kind, conversation.technician, spared)
    edit range = @ranges[@range_for(conversation.technician)]
    range.next_ports[Int(kind)] = following(port)
    range.holder = conversation.technician
    range.is_in_use = true
  }

  var progress = @by_port(kind).get(port)?.progress else Progress {}
  if sent is :tcp(segment) { progress = progress.after_technician(segment) }
  @by_port(kind)[port] = Entry { conversation, last_used: now, progress }
}

// Notes that the device's segment has passed in the connection at this port.
pub fn Conversations.record_answer(edit self, port: HubPort, segment: Segment) {
  proved require @at(:tcp, port) is not none

  claim @at(:tcp, port) == (old self).at(:tcp, port)
  claim every kind: Kind, other: u16 {
    (kind is :tcp and other == port) or @entry_at(kind, other) == (old self).entry_at(kind, other)
  }

  edit entry = @by_port(:tcp)[port]
  entry.progress = entry.progress.after_device(segment)
}

// A technician who has too many of a kind loses the one that they used least recently, but a live
// one only if they have no other. Those that are spared count, but are never lost.
fn Conversations.make_room_for(edit self, kind: Kind, technician: Name, spared: [PortPair]) {
  proved require kind is :udp or every pair in spared { @at(kind, pair.hub) is none }

  claim every other_kind: Kind, other: u16 {
    @entry_at(other_kind, other) == (old self).entry_at(other_kind, other)
      or (other_kind == kind
        and @at(kind, other) is none
        and (old self).could_drop(kind, other, technician)
        and every pair in spared { pair.hub != other })
  }

  theirs = @by_port(kind).filter_map((port, entry) => {
    if entry.conversation.technician != technician { return none }
    is_spared = spared.any(pair => pair.hub == port)
    (is_spared, entry.progress.is_live(), entry.last_used, port)
  })

  if theirs.size >= max_per_technician and theirs.min() is some((false, _, _, port)) {
    _ = @by_port(kind).swap_remove(port)
  }
}

pub fn Conversations.end_all_of(edit self, technician: Name) {
  for edit entries in @by_kind {
    entries.retain((_, entry) => entry.conversation.technician != technician)
  }

  at = @ranges.find_where(range => range.is_in_use and range.holder == technician) else return
  freed = @ranges.remove(at)
  @ranges.push(PortRange { ..freed, is_in_use: false })
}
