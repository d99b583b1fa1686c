// Addresses inside messages, and the entries of `messages` that declare them.
import server/scenarios { checkpoint, start }
import ../client {
  done, list_devices, ping, refused, reply, reply_address, send_packet, silence, technician,
  to_device, to_technician, udp,
}
import ./helpers {
  address_entry, any_entry, ask, dial, first_run_in, forward, from_port_7, hex, hub_with,
  lamp_address, lamp_stand_in, laptop, naming, next_notice, to_port_7, visitor, with_relay,
  with_visit,
}

with scenarios

test "the fields that the configuration declares are rewritten both ways" {
  entry = `{"port": 7, "starts_with": "01", "addresses": [1], "endpoints": [5]}`
  with_visit(entry, (edit visit) => {
    both = list_devices([("lamp", lamp_address), ("switch", "192.168.1.21")])
    expect ask(edit visit.oak, both) == done
    outside = naming(1, ["100.64.4.2", laptop])
    notice = visit.ann_sends(to_port_7(5000, outside))
    back = reply_address(notice)
    inside = naming(1, ["192.168.1.21", back])
    expect notice == to_device("lamp", udp(back, "{lamp_address}:7", inside))

    expect visit.lamp_sends(from_port_7(back, inside))
      == to_technician(udp("{lamp_stand_in}:7", laptop, outside))
  })
}

test "a stand-in that's sent back after its device has moved arrives as the new address" {
  with_visit(address_entry, guests: ["ann"], (edit visit) => {
    back = visit.ann_greets(5000)
    heard = hex("01 64 40 04 01")
    expect visit.lamp_sends(from_port_7(back, hex("01 c0 a8 01 14")))
      == to_technician(udp("{lamp_stand_in}:7", laptop, heard))

    moved = list_devices([("lamp", "192.168.1.77"), ("lock", lamp_address)])
    expect ask(edit visit.oak, moved) == done
    expect visit.ann_sends(to_port_7(5000, heard))
      == to_device("lamp", udp(back, "192.168.1.77:7", hex("01 c0 a8 01 4d")))
  })
}

// ## Entries for any port

test "a reply from another port is translated if its entry is for any port, and not otherwise" {
  outside: List<u8> = [0x01, 0x64, 0x40, 0x04, 0x01]
  inside: List<u8> = [0x01, 0xc0, 0xa8, 0x01, 0x14]
  undeclared: List<u8> = [0x02, 0xc0, 0xa8, 0x01, 0x14]
  is_any = each(true, false)
  entry = any_entry.replace(`"any"`, if is_any { `"any"` } else { "4000" })
  with_relay(["oak"], entry, () => {
    var oak = hub_with("oak", [("lamp", "192.168.1.20")]), ann = visitor("ann", ["oak"])
    forward(edit ann, send_packet(udp(laptop, "100.64.4.1:4000", outside)))
    notice = next_notice(oak)
    back = reply_address(notice)
    expect notice == to_device("lamp", udp(back, "192.168.1.20:4000", inside))

    for (said, heard) in [
      (inside, if is_any { outside } else { inside }),
      (undeclared, undeclared),
    ] {
      forward(edit oak, reply("lamp", udp("192.168.1.20:50123", back, said)))
      expect next_notice(ann) == to_technician(udp("100.64.4.1:50123", laptop, heard))
    }

    cut_off = reply("lamp", udp("192.168.1.20:50123", back, [0x01, 0xc0]))
    expect ask(edit oak, cut_off) == if is_any { refused("short_message") } else { silence }
  })
}

test "the relay exits with 2 for a bad port, or an entry for any port that's too wide" {
  longer = `{"port": 4000, "starts_with": "0102", "addresses": [2]}`
  bare = `{"port": 4000, "addresses": [0]}`
  messages = each(
    Text(`{"port": "any", "addresses": [1]}`),
    `{"port": "any", "starts_with": "", "addresses": [1]}`,
    any_entry.replace(`"any"`, `"all"`),
    any_entry.replace(`"any"`, `"Any"`),
    any_entry.replace(`"any"`, `"4000"`),
    any_entry.replace(`"any"`, "65536"),
    any_entry.replace(`"any"`, "null"),
    "{any_entry}, {longer}",
    "{longer}, {any_entry}",
    "{any_entry}, {bare}",
    "{bare}, {any_entry}",
    "{any_entry}, {any_entry}",
  )
  with_relay(["oak"], messages, autostart: false, () => {
    since = checkpoint()
    start(first_run_in("data"))
    expect since.exit_codes() == [2]
  })
}

test "the relay starts with an entry for any port beside one that begins differently" {
  other = `{"port": 4000, "starts_with": "02", "addresses": [1]}`
  with_relay(["oak"], "{any_entry}, {other}", () => {
    var ann = dial(technician("ann"))
    expect ask(edit ann, ping) == done
  })
}

// ## Private addresses

test "a message that names a device is refused once that device is off the list" {
  with_visit(address_entry, (edit visit) => {
    both = list_devices([("lamp", lamp_address), ("lock", "192.168.1.21")])
    expect ask(edit visit.oak, both) == done
    message = from_port_7(visit.ann_greets(5000), naming(1, ["192.168.1.21"]))
    expect visit.lamp_sends(message)
      == to_technician(udp("100.64.4.1:7", laptop, naming(1, ["100.64.4.2"])))

    expect ask(edit visit.oak, list_devices([("lamp", lamp_address)])) == done
    visit.refuses_lamp(message, "untranslatable")
  })
}

test "an address that isn't listed is refused either way if it's private and declared" {
  with_visit(address_entry, (edit visit) => {
    back = visit.ann_greets(5000)
    for address in ["10.0.0.1", "172.16.0.1", "172.31.255.255", "192.168.1.21"] {
      visit.refuses_lamp(from_port_7(back, naming(1, [address])), "untranslatable")
      visit.refuses_ann(to_port_7(5000, naming(1, [address])), "untranslatable")
    }

    others = ["0.0.0.0", "172.32.0.1", "224.0.23.12", "203.0.113.9"].map(one => naming(1, [one]))
    for message in others + [naming(2, ["192.168.1.21"])] {
      expect visit.lamp_sends(from_port_7(back, message))
        == to_technician(udp("100.64.4.1:7", laptop, message))
      expect visit.ann_sends(to_port_7(5000, message))
        == to_device("lamp", udp(back, "{lamp_address}:7", message))
    }
  })
}
