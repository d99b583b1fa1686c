import codec
import ./client { endpoint }

// Its checksums were worked out by another program.
fn sample() -> List<u8> {
  headers = codec.from_hex("45000073000040004011b861c0a80001c0a800c713880e57005fa6fb")
  concat([headers else panic("it's hex"), "x".repeat(87)])
}

test "a real packet is read, and written back as it was" {
  packet = parse(sample())
  expect packet.source == endpoint("192.168.0.1:5000")
  expect packet.destination == endpoint("192.168.0.199:3671")
  expect packet.payload == "x".repeat(87).bytes
  expect packet.encode() == sample()
}

test "a packet with any byte changed, cut off or added is refused" {
  for at in 0..sample().size {
    var changed = sample()
    changed[at] ^= 4
    expect parse(changed) fails :bad_packet
    expect parse(sample()[..at]) fails :bad_packet
  }

  expect parse(concat([sample(), [0]])) fails :bad_packet
}

test "options, fragments and other protocols are refused, even with a good checksum" {
  (at, value) = each((0, 0x4600), (6, 0x2000), (6, 0x0001), (8, 0x4006))
  var bytes = sample()
  set_be16(edit bytes, at, u16(value))
  set_be16(edit bytes, 10, 0)
  set_be16(edit bytes, 10, ip_checksum(bytes))
  expect parse(bytes) fails :bad_packet
}

test "a packet with no UDP checksum is given one" {
  var bytes = sample()
  set_be16(edit bytes, 26, 0)
  expect parse(bytes).encode() == sample()
}

test "a UDP checksum that comes to zero is written as all ones" {
  var packet = Packet { ..parse(sample()), payload: [0, 0] }
  packet.payload = copy packet.encode()[26..28]
  expect packet.encode().be16(26) == 0xffff
  expect parse(packet.encode()) == packet
}

test "any packet reads back as it was written, unless it's a fragment" (packet: Packet) {
  if packet.handling.flags % 0x4000 == 0 {
    expect parse(packet.encode()) == packet
  } else {
    expect parse(packet.encode()) fails :bad_packet
  }
}
