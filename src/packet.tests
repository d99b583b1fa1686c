import codec
import ./client { echo_reply, echo_request, endpoint, icmp, syn }

const here = "192.168.0.1"
const there = "192.168.0.199"

// Its checksums were worked out by another program.
fn sample() -> List<u8> {
  headers = codec.from_hex("45000073000040004011b861c0a80001c0a800c713880e57005fa6fb")
  concat([headers else panic("it's hex"), "x".repeat(87)])
}

fn segment_with(payload: [u8], words: Int? = none) -> List<u8> {
  client.tcp("{here}:5000", "{there}:80", syn, payload, options: [2, 4, 5, 0xb4], words)
}

test "a real packet is read, and written back as it was" {
  packet = parse(sample())
  expect packet.source == endpoint("192.168.0.1:5000")
  expect packet.destination == endpoint("192.168.0.199:3671")
  expect packet.payload == "x".repeat(87).bytes
  expect packet.encode() == sample()
}

test "a packet with any byte changed, cut off or added is refused" {
  sound =
    each(sample(), segment_with("data"), echo_request(here, there, 7), echo_reply(here, there, 7))
  for at in 0..sound.size {
    var changed = copy sound
    changed[at] ^= 4
    expect parse(changed) fails :bad_packet
    expect parse(sound[..at]) fails :bad_packet
  }

  expect parse(concat([sound, [0]])) fails :bad_packet
}

test "options, fragments and other protocols are refused, even with a good checksum" {
  (at, value) = each((0, 0x4600), (6, 0x2000), (6, 0x0001), (8, 0x4006), (8, 0x4084))
  var bytes = sample()
  set_be16(edit bytes, at, u16(value))
  set_be16(edit bytes, 10, 0)
  set_be16(edit bytes, 10, ip_checksum(bytes))
  expect parse(bytes) fails :bad_packet
}

test "a packet with no UDP checksum is given one" {
  var bytes = sample()
  set_be16(edit bytes, 26, 0)
  expect parse(bytes).encode() == sample()
}

test "a UDP checksum that comes to zero is written as all ones" {
  var packet = Packet { ..parse(sample()), payload: [0, 0] }
  packet.payload = copy packet.encode()[26..28]
  expect packet.encode().be16(26) == 0xffff
  expect parse(packet.encode()) == packet
}

test "a ping's identifier is the port of the end that asks" {
  (request, reply) = (echo_request(here, there, 7), echo_reply(there, here, 7))
  (asker, device) = (endpoint("{here}:7"), endpoint("{there}:0"))
  expect (parse(request).source, parse(request).destination) == (asker, device)
  expect (parse(reply).source, parse(reply).destination) == (device, asker)
  expect parse(request).encode() == request and parse(reply).encode() == reply
}

test "other ICMP, and an echo whose header is cut short, are refused with a good checksum" {
  for icmp_type in 0..=255 {
    for code in [u8(0), 1, 3, 8] {
      bytes = icmp(here, there, u8(icmp_type), code, [0, 7, 0, 1])
      if icmp_type is 0 | 8 and code == 0 {
        _ = parse(bytes)
      } else {
        expect parse(bytes) fails :bad_packet
      }
    }
  }

  for size in 0..4 {
    expect parse(icmp(here, there, 8, 0, List.filled(size, u8(1)))) fails :bad_packet
  }
}

test "an echo reply that's all zeros has a checksum of all ones, and 0 is wrong" {
  var bytes = icmp(here, there, 0, 0, [0, 0, 0, 0])
  expect bytes.be16(22) == 0xffff and parse(bytes).encode() == bytes
  set_be16(edit bytes, 22, 0)
  expect parse(bytes) fails :bad_packet
}

test "a segment is read only if its header is at least 20 bytes, and ends within the packet" {
  for words in 0..16 {
    bytes = segment_with("12345678", words)
    if 5 <= words <= 8 {
      expect parse(bytes).encode() == bytes
    } else {
      expect parse(bytes) fails :bad_packet
    }
  }

  whole = segment_with("", words: 5)
  for size in 0..20 {
    expect parse(client.in_ip(6, whole[12..20], whole[20..20 + size])) fails :bad_packet
  }
}

test "a TCP checksum of 0 excuses nothing, and is written as 0 when it's right" {
  var bytes = segment_with([0, 0])
  comes_to_zero = segment_with(bytes[36..38])
  expect comes_to_zero.be16(36) == 0 and parse(comes_to_zero).encode() == comes_to_zero
  set_be16(edit bytes, 36, 0)
  expect parse(bytes) fails :bad_packet
}

test "a packet of any kind may have 65,000 bytes, and no more" {
  kind = each(Kind.all)
  for size in [65_000, 65_001] {
    bytes = match kind {
      :udp => client.udp("{here}:1", "{there}:1", List.filled(size - 28, u8(0xff)))
      :tcp => segment_with(List.filled(size - 44, u8(0xff)))
      :ping => echo_request(here, there, 7, List.filled(size - 28, u8(0xff)))
    }

    if size == 65_000 {
      expect parse(bytes).encode() == bytes
    } else {
      expect parse(bytes) fails :bad_packet
    }
  }
}

test "any packet reads back as it was written, unless it's a fragment" (drawn: Packet) {
  var packet = drawn
  if packet.transport is :echo_request(_) { packet.destination.port = 0 }
  if packet.transport is :echo_reply(_) { packet.source.port = 0 }
  if edit packet.transport is :tcp(segment) {
    segment.offset = u8(16 * (5 + min(packet.payload.size / 4, 10))) + segment.offset % 16
  }

  if packet.handling.flags % 0x4000 == 0 {
    expect parse(packet.encode()) == packet
  } else {
    expect parse(packet.encode()) fails :bad_packet
  }
}
