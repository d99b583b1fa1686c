// Requests whose hub or technician has gone silent.
import server/scenarios { wait }
import ../client {
  ack, devices, done, echo_reply, echo_request, hub_address, hub_port, ping, refused, send_packet,
  show_devices, syn, technician, udp,
}
import ./helpers {
  address_entry, ask, Connection, dial, from_port_7, hex, lamp_address, lamp_stand_in, laptop,
  laptop_address, to_port_7, wait_pinging, with_visit,
}

with scenarios

test "a packet for a hub or a technician that has gone silent is refused" {
  with_visit((edit visit) => {
    answer = from_port_7(visit.ann_greets(5000), "hi")
    wait(3m)
    visit.ann = dial(technician("ann"))
    visit.refuses_ann(to_port_7(5000, "hi"), "hub_offline")
    wait(3m)
    visit.refuses_lamp(answer, "technician_offline")
  })
}

test "a packet that's refused for a silent hub neither starts a conversation nor ends one" {
  with_visit((edit visit) => {
    back = visit.ann_greets(5000)
    wait(3m)
    visit.ann = dial(technician("ann"))
    for port in 1..=1024 { visit.refuses_ann(to_port_7(port, "hi"), "hub_offline") }

    visit.lamp_reaches(5000, through: back)
  })
}

test "a silent hub's list isn't shown until it's heard again, and only a visitor is told why" {
  with_visit(guests: ["ann"], (edit visit) => {
    wait(3m)
    expect ask(edit visit.ann, show_devices("oak")) == refused("hub_offline")
    visit.bob = dial(technician("bob"))
    for request in [show_devices("oak"), send_packet(to_port_7(5000, "hi"))] {
      expect ask(edit visit.bob, request) == refused("no_visit")
    }

    expect ask(edit visit.oak, ping) == done
    expect ask(edit visit.ann, show_devices("oak"))
      == devices([("lamp", lamp_address, lamp_stand_in)])
  })
}

test "hub_offline comes before any reason that's about a visitor's addresses" {
  with_visit(address_entry, (edit visit) => {
    wait_pinging(125s, edit visit.ann)
    for packet in [
      udp("100.64.0.2:5000", "{lamp_stand_in}:7", "hi"),
      udp(laptop, "100.64.4.2:7", "hi"),
      to_port_7(5000, hex("01 c0")),
      to_port_7(5000, hex("01 0a 00 00 01")),
    ] {
      visit.refuses_ann(packet, "hub_offline")
    }
  })
}

test "a reply of any kind gets technician_offline only if no other reason applies" {
  with_visit(address_entry, guests: ["ann"], (edit visit) => {
    back = visit.ann_greets(5000)
    web = visit.connect(40_000, 80)
    identifier = hub_port(visit.ann_sends(echo_request(laptop_address, lamp_stand_in, 7)))
    wait_pinging(125s, edit visit.oak)

    visit.refuses_lamp(from_port_7(back, hex("01 c0")), "short_message")
    visit.refuses_lamp(from_port_7(back, hex("01 0a 00 00 01")), "untranslatable")
    for (lamp, reason) in [
      (lamp_address, "technician_offline"),
      ("192.168.1.21", "unknown_device"),
    ] {
      visit.refuses_lamp(udp("{lamp}:7", back, "hi"), reason)
      visit.refuses_lamp(Connection { ..web, lamp }.from_lamp(syn | ack), reason)
      visit.refuses_lamp(echo_reply(lamp, hub_address, identifier), reason)
    }
  })
}
