import ./client { ip }

fn accepts(hub: Str, devices: [(Str, Str)]) -> Bool {
  listed = devices.map(((serial, address)) => Device { serial, address: ip(address) })
  _ = Listing(ip(hub), listed) catch _ { return false }
  true
}

test "a list can't have an address or a serial number twice" {
  expect accepts("192.168.1.2", [("lamp", "192.168.1.20"), ("lock", "192.168.1.21")])
  expect not accepts("192.168.1.2", [("lamp", "192.168.1.20"), ("lock", "192.168.1.20")])
  expect not accepts("192.168.1.2", [("lamp", "192.168.1.20"), ("lamp", "192.168.1.21")])
  expect not accepts("192.168.1.2", [("lamp", "192.168.1.2")])
}

test "a list can have only private addresses" {
  for address in [
    "10.0.0.0", "10.255.255.255", "172.16.0.0", "172.31.255.255", "192.168.0.0", "192.168.255.255",
  ] {
    expect accepts("192.168.1.2", [("lamp", address)]) and accepts(address, [])
  }

  for address in [
    "9.255.255.255", "192.167.255.255", "11.0.0.0", "172.15.255.255", "172.32.0.0", "192.169.0.0",
    "100.64.4.1",
  ] {
    expect not accepts("192.168.1.2", [("lamp", address)]) and not accepts(address, [])
  }
}

test "a list can have 512 devices" {
  devices = List.filled_by(513, n => Device { serial: "d{n}", address: ip("10.1.0.0") + u32(n) })
  expect Listing(ip("10.0.0.1"), devices[..512]).devices.size == 512
  expect Listing(ip("10.0.0.1"), devices) fails :bad_list
}
