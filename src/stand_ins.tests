import ./client { ip }

test "devices take a block's addresses in the order that they're first seen" {
  var block = Block(1)
  block.assign(["lamp", "lock"])
  block.assign(["bell", "lamp"])
  expect block.stand_in_of("lamp") == ip("100.64.4.1")
  expect block.stand_in_of("bell") == ip("100.64.4.3")
  expect block.stand_in_of("fan") is none
  expect block.serial_at(ip("100.64.4.2")) == "lock"
  for other in ["100.64.4.0", "100.64.4.4", "100.64.8.1", "0.0.0.0"] {
    expect block.serial_at(ip(other)) is none
  }
}

test "a full block gives out no more" {
  var block = Block(4095)
  block.assign(List.filled_by(1023, n => Serial("d{n}")))
  expect block.stand_in_of("d1021") == ip("100.127.255.254")
  expect block.stand_in_of("d1022") is none
}

expect block_of(ip("100.64.3.255")) is none
expect block_of(ip("100.64.4.0")) == 1
expect block_of(ip("100.127.255.255")) == 4095
expect block_of(ip("100.128.0.0")) is none
