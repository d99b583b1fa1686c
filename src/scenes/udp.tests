// Where a UDP packet goes, and who gets its reply.
import tasks
import server/scenarios { power_loss }
import ../client {
  done, endpoint, list_devices, refused, reply, reply_address, send_packet, silence, to_device,
  to_technician, udp, with_handling,
}
import ./helpers {
  address_entry, ask, forward, from_port_7, hex, hub_with, lamp_address, lamp_stand_in, laptop,
  next_notice, pass, restart, to_port_7, visitor, with_relay, with_visit,
}

with scenarios

test "a packet reaches only the house that its stand-in is in, and the reply comes back" {
  (home, lamp, other) = each(("oak", "100.64.4.1:80", "maple"), ("maple", "100.64.8.1:80", "oak"))
  with_relay(() => {
    other_hub = hub_with(other, [("lamp", lamp_address)])
    var own_hub = hub_with(home, [("lamp", lamp_address)]), ann = visitor("ann", [other, home])
    notice = pass(edit ann, send_packet(udp(laptop, lamp, "on?")), own_hub)
    back = reply_address(notice)
    expect notice == to_device("lamp", udp(back, "{lamp_address}:80", "on?"))
    expect next_notice(other_hub) == silence

    forward(edit own_hub, reply("lamp", udp("{lamp_address}:80", back, "yes")))
    expect next_notice(ann) == to_technician(udp(lamp, laptop, "yes"))
  })
}

test "a conversation follows its device, and not the one that takes over its address" {
  with_visit((edit visit) => {
    back = visit.ann_greets(5000)
    from_old_address = from_port_7(back, "locked")

    // The hub has noticed the lock, but its new list hasn't arrived yet.
    expect ask(edit visit.oak, reply("lock", from_old_address)) == refused("no_conversation")
    expect ask(edit visit.oak, list_devices([("lock", lamp_address)])) == done
    expect ask(edit visit.oak, reply("lock", from_old_address)) == refused("no_conversation")
    visit.refuses_lamp(from_old_address, "unknown_device")
    visit.refuses_ann(to_port_7(5000, "hi"), "unknown_device")

    moved = list_devices([("lock", lamp_address), ("lamp", "192.168.1.77")])
    expect ask(edit visit.oak, moved) == done
    expect visit.ann_greets(5000, lamp: "192.168.1.77") == back
    visit.lamp_reaches(5000, through: back, lamp: "192.168.1.77")
  })
}

test "a conversation follows its hub to a new address, and keeps its port" {
  with_visit(address_entry, guests: ["ann"], (edit visit) => {
    before = visit.ann_greets(5000)
    moved = list_devices([("lamp", lamp_address)], own_address: "192.168.1.3")
    expect ask(edit visit.oak, moved) == done
    visit.refuses_lamp(from_port_7(before, "hi"), "no_conversation")

    back = "192.168.1.3:{endpoint(before).port}"
    expect visit.lamp_sends(from_port_7(back, hex("01 c0 a8 01 03")))
      == to_technician(udp("{lamp_stand_in}:7", laptop, hex("01 64 40 00 01")))
    visit.refuses_lamp(from_port_7(back, hex("01 c0 a8 01 02")), "untranslatable")
    expect visit.ann_sends(to_port_7(5000, "hi"))
      == to_device("lamp", udp(back, "{lamp_address}:7", "hi"))
  })
}

fn marked(packet: [u8], time_to_live: u8) -> List<u8> {
  with_handling(packet, service_type: 0xb8, id: 0x1234, time_to_live)
}

test "a packet keeps its service type, its id and its time to live, even if that has run out" {
  time_to_live = each(u8(1), 0)
  with_visit(address_entry, guests: ["ann"], (edit visit) => {
    back = visit.ann_greets(5000)
    expect visit.ann_sends(marked(to_port_7(5000, "hi"), time_to_live))
      == to_device("lamp", marked(udp(back, "{lamp_address}:7", "hi"), time_to_live))
    expect visit.lamp_sends(marked(from_port_7(back, "hi"), time_to_live))
      == to_technician(marked(udp("{lamp_stand_in}:7", laptop, "hi"), time_to_live))
  })
}

test "a hub's ports don't start from the same one after each restart" {
  with_visit((edit visit) => {
    var starting_ports = Set<Text>()
    for _ in 0..3 {
      starting_ports.add(visit.ann_greets(5000))
      power_loss()
      restart()
      visit.oak = hub_with("oak", [("lamp", lamp_address)])
      visit.ann = visitor("ann", ["oak"])
    }

    expect starting_ports.size > 1
  })
}

test "technicians who ask one device at the same time each get their own reply" {
  with_relay(() => {
    var oak = hub_with("oak", [("lamp", "192.168.1.20")])
    visitors_now = ["ann", "bob"].map(name => visitor(name, ["oak"]))
    _ = simulate(only: [], () => tasks.map(visitors_now, session => {
      var sender = copy session
      forward(edit sender, send_packet(udp(laptop, "100.64.4.1:80", sender.party.name)))
    }))

    // The lamp echoes each name, in the other order.
    (first, second) = (next_notice(oak), next_notice(oak))
    for notice in [second, first] {
      echo = udp("192.168.1.20:80", reply_address(notice), notice.last_items(3))
      forward(edit oak, reply("lamp", echo))
    }

    for session in visitors_now {
      expect next_notice(session) == to_technician(udp("100.64.4.1:80", laptop, session.party.name))
    }
  })
}
