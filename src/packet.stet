// The packets that the tunnel wraps, which are UDP (RFC 768) in IPv4 (RFC 791).
import cursor
import ./addresses { Endpoint }
import ./refusal { Refusal }

const ip_header_size = 20
const udp_header_size = 8
const version_and_header_size: u8 = 0x45
const udp_protocol: u8 = 17
const fragment_bits: u16 = 0x3fff  // The offset, and the flag for more fragments.

// A packet this large still fits in a datagram once it's wrapped.
const max_packet_size = 65_000
const max_payload_size = max_packet_size - ip_header_size - udp_header_size

pub type Payload = List<u8> where it.size <= max_payload_size

// The parts of the IP header that are passed on as they came.
pub data Handling { service_type: u8, id: u16, flags: u16, time_to_live: u8 }

pub data Packet { handling: Handling, source: Endpoint, destination: Endpoint, payload: Payload }

pub type Kind = udp | tcp | ping

pub fn Packet.kind(self) -> Kind { :udp }

// The bytes spell this packet. That settles each of them but the two checksums.
spec fn spells(bytes: [u8], packet: Packet) -> Bool {
  bytes.size == 28 + packet.payload.size
    and bytes[0] == 0x45
    and bytes[1] == packet.handling.service_type
    and bytes.be16(2) == u16(bytes.size)
    and bytes.be16(4) == packet.handling.id
    and bytes.be16(6) == packet.handling.flags
    and bytes[8] == packet.handling.time_to_live
    and bytes[9] == 17
    and bytes.be32(12) == packet.source.address
    and bytes.be32(16) == packet.destination.address
    and bytes.be16(20) == packet.source.port
    and bytes.be16(22) == packet.destination.port
    and bytes.be16(24) == u16(bytes.size - 20)
    and bytes[28..] == packet.payload
}

// Checksums are tested here, since `encode` would otherwise put good ones on a damaged packet.
pub fn parse(bytes: [u8]) -> Packet fails Refusal {
  claim if succeeds { spells(bytes, result) }

  packet = read_packet(bytes) catch _ { none }
  packet else fail :bad_packet
}

fn read_packet(bytes: [u8]) -> Packet? fails cursor.Error {
  var input = cursor.new(bytes)
  if input.u8() != version_and_header_size { return none }
  service_type = input.u8()
  if input.be16() != bytes.size { return none }
  handling = Handling {
    service_type,
    id: input.be16(),
    flags: input.be16(),
    time_to_live: input.u8(),
  }

  if (handling.flags & fragment_bits) != 0 or input.u8() != udp_protocol { return none }
  _ = input.be16()
  (from, to) = (input.be32(), input.be32())

  source = Endpoint { address: from, port: input.be16() }
  destination = Endpoint { address: to, port: input.be16() }
  if input.be16() != bytes.size - ip_header_size { return none }
  has_udp_checksum = input.be16() != 0
  payload = try Payload.of(copy input.rest)

  if ip_checksum(bytes) != 0 or (has_udp_checksum and udp_checksum(bytes) != 0) { return none }
  Packet { handling, source, destination, payload }
}

pub fn Packet.encode(self) -> List<u8> {
  claim spells(result, self)

  udp_size = udp_header_size + @payload.size
  var out: List<u8> = [version_and_header_size, @handling.service_type]
  out.put_be16(u16(ip_header_size + udp_size))
  out.put_be16(@handling.id)
  out.put_be16(@handling.flags)
  out.extend([@handling.time_to_live, udp_protocol, 0, 0])
  out.put_be32(@source.address)
  out.put_be32(@destination.address)

  out.put_be16(@source.port)
  out.put_be16(@destination.port)
  out.put_be16(u16(udp_size))
  out.put_be16(0)
  out.extend(@payload)

  set_be16(edit out, 10, ip_checksum(out))

  // UDP takes 0 to mean that there's no checksum, so it's written the other way, as all ones.
  checksum = udp_checksum(out)
  set_be16(edit out, 26, if checksum == 0 { 0xffff } else { checksum })
  out
}

fn set_be16(edit bytes: [u8], at: Size, value: u16) {
  require at + 2 <= bytes.size

  bytes[at] = u8(value >> 8)
  bytes[at + 1] = u8(value & 0xff)
}

// ## Checksums
// Each takes a whole packet, and returns 0 if the checksum that's in it is right.

fn ip_checksum(packet: [u8]) -> u16 {
  require packet.size >= ip_header_size

  complement(sum_words(packet[..ip_header_size]))
}

// This also covers the two addresses, which end the IP header, and the protocol and UDP's length.
fn udp_checksum(packet: [u8]) -> u16 {
  require ip_header_size <= packet.size <= max_packet_size

  complement(sum_words(packet[ip_header_size - 8..]) + udp_protocol + packet.size - ip_header_size)
}

fn sum_words(bytes: [u8]) -> Int {
  require bytes.size <= max_packet_size
  claim 0 <= result <= bytes.size * 0xffff

  var sum = 0
  for at, byte in bytes {
    sum += if at % 2 == 0 { Int(byte) * 256 } else { Int(byte) }
  }

  sum
}

// Adding each carry back in, as RFC 1071 does, is the same as working modulo 65,535.
fn complement(sum: Size) -> u16 { u16((-sum).floor_mod(0xffff)) }
