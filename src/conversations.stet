// A house's conversations. Each has its own port on the hub, so that a reply's destination says
// who asked.
import ./parties { Name }
import ./stand_ins { Serial }

const first_port = 49_152
const port_count = 16_384

// With `house.max_visitors`, this leaves half of the ports free.
const max_per_technician = 1024

pub type HubPort = u16 where it >= first_port

// A conversation is with a serial number, and never with an address. So it follows a device that
// moves, and is no use to another that takes its place.
pub data Conversation { technician_port: u16, serial: Serial, technician: Name }

data Entry { conversation: Conversation, last_used: MonotonicTime }

// Ports are taken in turn, so that one rests for as long as it can before it's used again. A device
// may still be sending to it.
pub type Conversations { by_port: Map<HubPort, Entry> = Map(), next_port: HubPort }

pub fn Conversations.new(next_port: HubPort) -> Conversations { Conversations { next_port } }

// Each run starts at a random port, since devices may remember the ones from before a restart.
pub fn random_port() -> HubPort { HubPort(first_port + Random.below(port_count)) }

fn following(port: HubPort) -> HubPort {
  if port == 65_535 { first_port } else { port + 1 }
}

pub fn Conversations.at(self, port: u16) -> read Conversation? {
  @by_port.get(try HubPort.of(port))?.conversation
}

// Returns the port that this conversation has, or else the one that it would get.
pub fn Conversations.port_for(self, conversation: Conversation) -> HubPort {
  claim @at(result) is none or @at(result) == conversation

  for port, entry in @by_port {
    if entry.conversation == conversation { return port }
  }

  var port = @next_port
  while @by_port.has(port) { port = following(port) }

  port
}

// Starts or continues a conversation, at the port that `port_for` gave.
pub fn Conversations.record(
  edit self,
  port: HubPort,
  conversation: Conversation,
  now: MonotonicTime,
) {
  proved require @at(port) is none or @at(port) == conversation

  // It can only take the room of one of the same technician's.
  claim @at(port) == conversation
  claim every other: u16 {
    other == port
      or @at(other) == (old self).at(other)
      or (@at(other) is none and (old self).at(other)?.technician == conversation.technician)
  }

  if not @by_port.has(port) {
    @make_room_for(conversation.technician)
    @next_port = following(port)
  }

  @by_port[port] = Entry { conversation, last_used: now }
}

// A technician who has too many loses the one that they used least recently.
fn Conversations.make_room_for(edit self, technician: Name) {
  theirs = @by_port.filter_map((port, entry) => {
    if entry.conversation.technician == technician { (entry.last_used, port) } else { none }
  })

  if theirs.size >= max_per_technician and theirs.min() is some((_, port)) {
    _ = @by_port.swap_remove(port)
  }
}

pub fn Conversations.end_all_of(edit self, technician: Name) {
  @by_port.retain((_, entry) => entry.conversation.technician != technician)
}
