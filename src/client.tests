// A client for the tests, which is written from PROTOCOL.md and uses none of the relay's code.
import addr
import codec
import sha256
import ./addresses { Endpoint }

pub table Role | code: u8 {
  hub          | 1
  homeowner    | 2
  technician   | 3
}

// A party that has been renamed keeps the key of its former name.
pub data Identity { role: Role, name: Text, former_name: Text? = none }

pub fn hub(name: Str) -> Identity { Identity { role: :hub, name } }
pub fn homeowner(name: Str) -> Identity { Identity { role: :homeowner, name } }
pub fn technician(name: Str) -> Identity { Identity { role: :technician, name } }

pub fn Identity.key(self) -> [u8; 32] { sha256.sha256("{@role.name} {@former_name else @name}") }
pub fn Identity.hex_key(self) -> Text { codec.hex(@key()) }

pub fn ip(text: Str) -> u32 {
  :v4(address) = addr.parse(text) else panic("{text} isn't an IPv4 address")
  address
}

pub fn endpoint(text: Str) -> Endpoint {
  parsed = addr.parse_endpoint(text) else panic("{text} isn't an address and a port")
  Endpoint { address: ip("{parsed.address}"), port: parsed.port }
}

pub fn short_text(text: Str) -> List<u8> { concat([[u8(text.size)], text]) }

pub fn signed(key: [u8], bytes: [u8]) -> List<u8> {
  concat([bytes, sha256.hmac(key, bytes).to_send()])
}

pub const nonce = [u8(7); 32]

pub fn Identity.hello(self) -> List<u8> {
  signed(@key(), concat([[1, @role.code], short_text(@name), nonce]))
}

pub fn Identity.is_welcome(self, datagram: [u8]) -> Bool {
  datagram.size == 57
    and datagram[0] == 2
    and sha256.verify(@key(), concat([datagram[..25], nonce]), datagram[25..])
}

pub data Session { party: Identity, number: u64, key: [u8; 32], frames_sent: u64 = 0 }

pub fn Identity.session(self, welcome: [u8]) -> Session {
  expect @is_welcome(welcome)
  Session {
    party: self,
    number: welcome.be64(17) else panic("a welcome has a session"),
    key: sha256.hmac(@key(), concat([[0], welcome[1..25]])).to_send(),
  }
}

pub fn Session.frame(edit self, request: [u8]) -> List<u8> {
  @frames_sent += 1
  header = concat([[3, @party.role.code], short_text(@party.name), @number.be_bytes()])
  signed(@key, concat([header, @frames_sent.be_bytes(), request]))
}

// Returns the notice in a frame from the relay, which has to be signed for this session.
pub fn Session.notice_in(self, datagram: [u8]) -> List<u8> {
  end = datagram.size - 32
  expect datagram[0] == 4 and sha256.verify(@key, datagram[..end], datagram[end..])
  answers = datagram.be64(9)
  expect answers == @frames_sent or answers == 0
  copy datagram[17..end]
}

// ## Requests

pub const ping: List<u8> = [1]
pub const show_visitors: List<u8> = [4]

pub fn open_visit(name: Str) -> List<u8> { concat([[2], short_text(name)]) }
pub fn end_visit(name: Str) -> List<u8> { concat([[3], short_text(name)]) }
pub fn show_devices(home: Str) -> List<u8> { concat([[6], short_text(home)]) }

pub const hub_address = "192.168.1.2"

// Each device is a serial number and an address.
pub fn list_devices(devices: [(Str, Str)], own_address: Str = hub_address) -> List<u8> {
  entries =
    devices.flat_map(((serial, address)) => concat([ip(address).be_bytes(), short_text(serial)]))
  concat([[5], ip(own_address).be_bytes(), entries])
}

pub fn send_packet(packet: [u8]) -> List<u8> { concat([[7], packet]) }
pub fn reply(serial: Str, packet: [u8]) -> List<u8> { concat([[8], short_text(serial), packet]) }

// ## Notices

pub const silence: List<u8> = []
pub const done: List<u8> = [1]

pub fn refused(reason: Str) -> List<u8> { concat([[2], short_text(reason)]) }

pub fn visitors(names: [Str]) -> List<u8> {
  concat([[3], names.flat_map(name => short_text(name))])
}

// Each device is a serial number, an address in the house and a stand-in.
pub fn devices(shown: [(Str, Str, Str)]) -> List<u8> {
  entries = shown.flat_map(((serial, address, stand_in)) => {
    concat([ip(stand_in).be_bytes(), ip(address).be_bytes(), short_text(serial)])
  })

  concat([[4], entries])
}

pub fn to_device(serial: Str, packet: [u8]) -> List<u8> {
  concat([[5], short_text(serial), packet])
}

pub fn to_technician(packet: [u8]) -> List<u8> { concat([[6], packet]) }

// Returns the source port of the packet in a `to_device` notice, or a ping's identifier.
pub fn hub_port(notice: [u8]) -> u16 {
  packet = notice[2 + notice[1]..]
  packet.be16(if packet[9] == 1 { 24 } else { 20 }) else panic("it has a packet")
}

// Returns the source of the packet in a `to_device` notice, which is where its replies go.
pub fn reply_address(notice: [u8]) -> Text { "{hub_address}:{hub_port(notice)}" }

// ## Packets

fn checksum(bytes: [u8]) -> [u8; 2] {
  var sum = 0
  for at in 0..bytes.size by 2 { sum += Int(bytes[at]) * 256 + (bytes.get(at + 1) else 0) }
  while sum > 0xffff { sum = (sum & 0xffff) + (sum >> 16) }
  u16(0xffff - sum).be_bytes()
}

fn addresses(from: Str, to: Str) -> List<u8> { concat([ip(from).be_bytes(), ip(to).be_bytes()]) }

pub fn in_ip(protocol: u8, both: [u8], body: [u8]) -> List<u8> {
  start = concat([[0x45, 0], u16(20 + body.size).be_bytes(), [0, 9, 0x40, 0, 64, protocol]])
  concat([start, checksum(concat([start, both])), both, body])
}

// Returns the same packet with these in its IP header.
pub fn with_handling(packet: [u8], service_type: u8, id: u16, time_to_live: u8) -> List<u8> {
  start = concat([
    [0x45, service_type],
    packet[2..4],
    id.be_bytes(),
    packet[6..8],
    [time_to_live, packet[9]],
  ])
  concat([start, checksum(concat([start, packet[12..20]])), packet[12..]])
}

pub fn udp(from: Str, to: Str, payload: [u8]) -> List<u8> {
  (source, destination) = (endpoint(from), endpoint(to))
  both = concat([source.address.be_bytes(), destination.address.be_bytes()])
  size = u16(8 + payload.size).be_bytes()
  udp_start = concat([source.port.be_bytes(), destination.port.be_bytes(), size])
  sum = checksum(concat([both, [0, 17], size, udp_start, payload]))
  udp_sum = if sum == [0, 0] { [u8(255), 255] } else { sum }
  in_ip(17, both, concat([udp_start, udp_sum, payload]))
}

pub const fin: u8 = 1
pub const syn: u8 = 2
pub const rst: u8 = 4
pub const ack: u8 = 16

// `words` is the size that the header gives for itself, if that isn't its true one.
pub fn tcp(
  from: Str,
  to: Str,
  flags: u8,
  payload: [u8] = [],
  options: [u8] = [],
  words: Int? = none,
) -> List<u8> {
  (source, destination) = (endpoint(from), endpoint(to))
  both = concat([source.address.be_bytes(), destination.address.be_bytes()])
  ports = concat([source.port.be_bytes(), destination.port.be_bytes()])
  offset = u8(16 * (words else (5 + options.size / 4)))
  start = concat([ports, [1, 2, 3, 4], [5, 6, 7, 8], [offset, flags], [9, 10]])
  rest = concat([[11, 12], options, payload])
  sum = checksum(concat([both, [0, 6], u16(18 + rest.size).be_bytes(), start, rest]))
  in_ip(6, both, concat([start, sum, rest]))
}

pub fn icmp(from: Str, to: Str, icmp_type: u8, code: u8, rest: [u8]) -> List<u8> {
  sum = checksum(concat([[icmp_type, code], rest]))
  in_ip(1, addresses(from, to), concat([[icmp_type, code], sum, rest]))
}

// Each has the sequence number 1.
pub fn echo_request(from: Str, to: Str, identifier: Int, payload: [u8] = "hi") -> List<u8> {
  icmp(from, to, 8, 0, concat([u16(identifier).be_bytes(), [0, 1], payload]))
}

pub fn echo_reply(from: Str, to: Str, identifier: Int, payload: [u8] = "hi") -> List<u8> {
  icmp(from, to, 0, 0, concat([u16(identifier).be_bytes(), [0, 1], payload]))
}
