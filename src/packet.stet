// The packets that the tunnel wraps, which are UDP (RFC 768), TCP (RFC 9293) or ICMP echoes
// (RFC 792) in IPv4 (RFC 791).
import cursor { Cursor }
import ./addresses { Endpoint }
import ./refusal { Refusal }
import ./tcp { Segment }

const max_ip_size = 65_535
const ip_header_size = 20
const version_and_header_size: u8 = 0x45
const fragment_bits: u16 = 0x3fff  // The offset, and the flag for more fragments.

// An echo's type, and then its code.
const echo_request_code: u16 = 0x0800
const echo_reply_code: u16 = 0x0000

// TCP's header size leaves out its options. A checksum's place is counted from the packet's start.
pub table Kind | protocol: u8 | header_size: Size | checksum_at: Size {
  udp          | 17           | 8                 | 26
  tcp          | 6            | 20                | 36
  ping         | 1            | 8                 | 22
}

// A packet this large still fits in a datagram once it's wrapped.
const max_packet_size = 65_000
const max_payload_size = max_packet_size - ip_header_size - Kind.udp.header_size

// TCP's options count as payload, since they too are passed on unread.
pub type Payload = List<u8> where it.size <= max_payload_size

// The parts of the IP header that are passed on as they came.
pub data Handling { service_type: u8, id: u16, flags: u16, time_to_live: u8 }

// The parts of the next header that are passed on as they came.
pub type Transport = udp | tcp(Segment) | echo_request(sequence: u16) | echo_reply(sequence: u16)

// A ping's identifier is the port at the end that asks. The other end's port is 0, and isn't sent.
pub data Packet {
  handling: Handling,
  transport: Transport,
  source: Endpoint,
  destination: Endpoint,
  payload: Payload,
}

pub fn Transport.kind(self) -> Kind {
  match self {
    :udp => :udp
    :tcp(_) => :tcp
    :echo_request(_) | :echo_reply(_) => :ping
  }
}

pub fn Packet.kind(self) -> Kind { @transport.kind() }

// The bytes spell this packet. That settles each of them but the two checksums.
spec fn spells(bytes: [u8], packet: Packet) -> Bool {
  payload_at = if packet.transport is :tcp(_) { 40 } else { 28 }
  bytes.size == payload_at + packet.payload.size
    and bytes[0] == 0x45
    and bytes[1] == packet.handling.service_type
    and bytes.be16(2) == u16(bytes.size)
    and bytes.be16(4) == packet.handling.id
    and bytes.be16(6) == packet.handling.flags
    and bytes[8] == packet.handling.time_to_live
    and bytes.be32(12) == packet.source.address
    and bytes.be32(16) == packet.destination.address
    and bytes[payload_at..] == packet.payload
    and match packet.transport {
      :udp => bytes[9] == 17
        and bytes.be16(20) == packet.source.port
        and bytes.be16(22) == packet.destination.port
        and bytes.be16(24) == u16(bytes.size - 20)
      :tcp(segment) => bytes[9] == 6
        and bytes.be16(20) == packet.source.port
        and bytes.be16(22) == packet.destination.port
        and bytes.be32(24) == segment.sequence
        and bytes.be32(28) == segment.acknowledgment
        and bytes[32] == segment.offset
        and bytes[33] == segment.flags
        and bytes.be16(34) == segment.window
        and bytes.be16(38) == segment.urgent
      :echo_request(sequence) => spells_echo(bytes, 8, packet.source.port, sequence)
      :echo_reply(sequence) => spells_echo(bytes, 0, packet.destination.port, sequence)
    }
}

spec fn spells_echo(bytes: [u8], icmp_type: u8, identifier: u16, sequence: u16) -> Bool {
  bytes.get(9) == 1
    and bytes.get(20) == icmp_type
    and bytes.get(21) == 0
    and bytes.be16(24) == identifier
    and bytes.be16(26) == sequence
}

// Checksums are tested here, since `encode` would otherwise put good ones on a damaged packet.
pub fn parse(bytes: [u8]) -> Packet fails Refusal {
  claim if succeeds { spells(bytes, result) }

  packet = read_packet(bytes) catch _ { none }
  packet else fail :bad_packet
}

fn read_packet(bytes: [u8]) -> Packet? fails cursor.Error {
  var input = cursor.new(bytes)
  if bytes.size > max_packet_size or input.u8() != version_and_header_size { return none }
  service_type = input.u8()
  if input.be16() != bytes.size { return none }
  handling = Handling {
    service_type,
    id: input.be16(),
    flags: input.be16(),
    time_to_live: input.u8(),
  }

  if (handling.flags & fragment_bits) != 0 { return none }
  protocol = input.u8()
  _ = input.be16()
  (from, to) = (input.be32(), input.be32())

  Header { transport, from_port, to_port } = try read_header(protocol, edit input)
  source = Endpoint { address: from, port: from_port }
  destination = Endpoint { address: to, port: to_port }
  payload = try Payload.of(copy input.rest)

  kind = transport.kind()
  is_unchecked = kind is :udp and bytes.be16(kind.checksum_at) == 0
  if ip_checksum(bytes) != 0 or not (is_unchecked or checksum(kind, bytes) == 0) { return none }
  Packet { handling, transport, source, destination, payload }
}

// The header that follows IP's.
data Header { transport: Transport, from_port: u16, to_port: u16 }

fn read_header(protocol: u8, edit input: Cursor) -> Header? fails cursor.Error {
  if protocol == Kind.udp.protocol { return read_udp_header(edit input) }
  if protocol == Kind.tcp.protocol { return read_tcp_header(edit input) }
  if protocol == Kind.ping.protocol { return read_echo_header(edit input) }
  none
}

fn read_udp_header(edit input: Cursor) -> Header? fails cursor.Error {
  size = input.remaining()
  (from_port, to_port) = (input.be16(), input.be16())
  if input.be16() != size { return none }
  _ = input.be16()
  Header { transport: :udp, from_port, to_port }
}

fn read_tcp_header(edit input: Cursor) -> Header? fails cursor.Error {
  size = input.remaining()
  (from_port, to_port) = (input.be16(), input.be16())
  (sequence, acknowledgment) = (input.be32(), input.be32())
  (offset, flags, window) = (input.u8(), input.u8(), input.be16())
  _ = input.be16()
  segment = Segment { sequence, acknowledgment, offset, flags, window, urgent: input.be16() }
  if not (Kind.tcp.header_size <= segment.header_size() <= size) { return none }
  Header { transport: :tcp(segment), from_port, to_port }
}

fn read_echo_header(edit input: Cursor) -> Header? fails cursor.Error {
  code = input.be16()
  _ = input.be16()
  (identifier, sequence) = (input.be16(), input.be16())
  match code {
    packet.echo_request_code => Header {
      transport: :echo_request(sequence),
      from_port: identifier,
      to_port: 0,
    }
    packet.echo_reply_code => Header {
      transport: :echo_reply(sequence),
      from_port: 0,
      to_port: identifier,
    }
    else => none
  }
}

pub fn Packet.encode(self) -> List<u8> {
  claim spells(result, self)

  kind = @kind()
  var out = @without_checksums()
  set_be16(edit out, 10, ip_checksum(out))

  // UDP takes 0 to mean that there's no checksum, so it's written the other way, as all ones.
  sum = checksum(kind, out)
  set_be16(edit out, kind.checksum_at, if kind is :udp and sum == 0 { 0xffff } else { sum })
  out
}

fn Packet.without_checksums(self) -> List<u8> {
  claim spells(result, self)

  var out: List<u8> = [version_and_header_size, @handling.service_type]
  out.put_be16(u16(ip_header_size + @kind().header_size + @payload.size))
  out.put_be16(@handling.id)
  out.put_be16(@handling.flags)
  out.extend([@handling.time_to_live, @kind().protocol, 0, 0])
  out.put_be32(@source.address)
  out.put_be32(@destination.address)

  match @transport {
    :udp => {
      out.put_be16(@source.port)
      out.put_be16(@destination.port)
      out.put_be16(u16(Kind.udp.header_size + @payload.size))
      out.put_be16(0)
    }
    :tcp(segment) => {
      out.put_be16(@source.port)
      out.put_be16(@destination.port)
      out.put_be32(segment.sequence)
      out.put_be32(segment.acknowledgment)
      out.extend([segment.offset, segment.flags])
      out.put_be16(segment.window)
      out.put_be16(0)
      out.put_be16(segment.urgent)
    }
    :echo_request(sequence) => put_echo_header(edit out, echo_request_code, @source.port, sequence)
    :echo_reply(sequence) => put_echo_header(edit out, echo_reply_code, @destination.port, sequence)
  }

  out.extend(@payload)
  out
}

fn put_echo_header(edit out: List<u8>, code: u16, identifier: u16, sequence: u16) {
  out.put_be16(code)
  out.put_be16(0)
  out.put_be16(identifier)
  out.put_be16(sequence)
}

fn set_be16(edit bytes: [u8], at: Size, value: u16) {
  require at + 2 <= bytes.size

  bytes[at] = u8(value >> 8)
  bytes[at + 1] = u8(value & 0xff)
}

// ## Checksums
// Each takes a whole packet, and returns 0 if the checksum that's in it is right.

fn ip_checksum(packet: [u8]) -> u16 {
  require packet.size >= ip_header_size

  complement(sum_words(packet[..ip_header_size]))
}

// Except for a ping, this also covers the two addresses, which end the IP header, and the protocol
// and the length of what follows that header.
fn checksum(kind: Kind, packet: [u8]) -> u16 {
  require ip_header_size <= packet.size <= max_ip_size

  if kind is :ping { return complement(sum_words(packet[ip_header_size..])) }
  complement(sum_words(packet[ip_header_size - 8..]) + kind.protocol + packet.size - ip_header_size)
}

fn sum_words(bytes: [u8]) -> Int {
  require bytes.size <= max_ip_size
  claim 0 <= result <= bytes.size * 0xffff

  var sum = 0
  for at, byte in bytes {
    sum += if at % 2 == 0 { Int(byte) * 256 } else { Int(byte) }
  }

  sum
}

// Adding each carry back in, as RFC 1071 does, is the same as working modulo 65,535, except that
// only zeros add up to 0. An echo reply can be all zeros.
fn complement(sum: Size) -> u16 {
  if sum == 0 { 0xffff } else { u16((-sum).floor_mod(0xffff)) }
}
