import ./client

test "any bytes are read as a request or refused" (kind: u8, rest: List<u8>) {
  _ = parse_request(concat([[kind % 10], rest])) catch reason {
    expect reason is :malformed | :bad_packet
    return
  }
}

test "a serial number is 1 to 64 printable characters" {
  serial = each("", "a".repeat(65), "a\n", "é")
  expect parse_request(client.list_devices([(serial, "192.168.1.20")])) fails :malformed
}
