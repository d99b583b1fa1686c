import ./client { endpoint, ip }
import ./listing { Device }

// The lamp is 100.64.4.1. The fan, which is 100.64.4.2, has left, and the bell has no stand-in yet.
fn with_translator(check: fn(Translator)) {
  var block = Block(1)
  block.assign(["lamp", "fan"])
  listed = Listing(ip("192.168.1.2"), [
    Device { serial: "bell", address: ip("192.168.1.30") },
    Device { serial: "lamp", address: ip("192.168.1.20") },
  ])
  check(Translator { block, listing: listed, technician_port: 5000, hub_port: 50_000 })
}

test "a device, the technician and an unknown address each have a counterpart" {
  (outside, inside) = each(
    ("100.64.4.1:80", "192.168.1.20:80"),
    ("100.64.0.1:5000", "192.168.1.2:50000"),
    ("0.0.0.0:0", "0.0.0.0:0"),
    ("192.168.1.1:53", "192.168.1.1:53"),
  )
  with_translator(translator => {
    expect translator.endpoint(:into_house, endpoint(outside)) == endpoint(inside)
    expect translator.endpoint(:out_of_house, endpoint(inside)) == endpoint(outside)
  })
}

test "what couldn't be translated back is refused" {
  (direction, text) = each(
    (Direction.into_house, "100.64.8.1:80"),  // another house's device
    (Direction.into_house, "100.64.4.2:80"),  // the fan
    (Direction.into_house, "192.168.1.20:80"),
    (Direction.into_house, "192.168.1.2:50000"),
    (Direction.into_house, "100.64.0.1:5001"),
    (Direction.out_of_house, "100.64.8.1:80"),
    (Direction.out_of_house, "100.64.4.1:80"),
    (Direction.out_of_house, "192.168.1.30:80"),  // the bell
    (Direction.out_of_house, "192.168.1.2:50001"),
  )
  with_translator(translator => {
    expect translator.endpoint(direction, endpoint(text)) is none
  })
}
