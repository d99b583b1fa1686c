// Messages whose declared endpoints name other ports than the one that they're sent from.
import tasks
import server/scenarios
import ../client {
  done, end_visit, list_devices, open_visit, refused, reply, reply_address, send_packet, to_device,
  to_technician, udp,
}
import ./helpers {
  ask, at_hub, at_laptop, forward, from_port_7, lamp_address, laptop, named_at, naming, next_notice,
  pass, to_port_7, Visit, with_visit,
}

with scenarios

const naming_entries = """
  \{"port": 3671, "starts_with": "06100205", "endpoints": [8, 16]},
  \{"port": 7, "starts_with": "01", "endpoints": [1, 7]},
  \{"port": 7, "starts_with": "02", "endpoints": [1, 7, 13, 19, 25, 31, 37, 43]},
  \{"port": 7, "starts_with": "03", "endpoints": [1, 7, 13, 19, 25, 31, 37, 43, 49, 55]}
  """

fn laptop_ports(first: Int, count: Size) -> List<Text> {
  List.filled_by(count, n => at_laptop(first + n))
}

// Expects Ann's message to arrive, and returns the hub's ports that it came from and that it named.
fn Visit.ann_names(edit self, from: Int, opening: u8, named: [Text]) -> (Text, List<Text>) {
  notice = @ann_sends(to_port_7(from, naming(opening, named)))
  (back, seen) =
    (reply_address(notice), List.filled_by(named.size, n => named_at(notice, 1 + 6 * n)))
  expect notice == to_device("lamp", udp(back, "{lamp_address}:7", naming(opening, seen)))
  (back, seen)
}

// ## A technician's message

test "a connect request starts a conversation for its second port, where the device may write at once" {
  with_visit(naming_entries, (edit visit) => {
    (control, tunnel) = visit.ann_asks_to_connect()
    expect tunnel != control
    expect client.endpoint(tunnel).port / 2048 == client.endpoint(control).port / 2048
    visit.lamp_reaches(5001, through: tunnel)
    expect visit.ann_greets(5001) == tunnel
    expect visit.ann_asks_to_connect() == (control, tunnel)
  })
}

test "a port that's named keeps the conversation that it has, however often it's named" {
  port = each(5001, 0, 65_535)
  with_visit(naming_entries, (edit visit) => {
    earlier = visit.ann_greets(port)
    (back, seen) = visit.ann_names(5000, 1, [at_laptop(port), at_laptop(port)])
    expect back != earlier and seen == [earlier, earlier]
  })
}

test "a message that's refused starts no conversation for the ports that it names" {
  with_visit(naming_entries, (edit visit) => {
    foreign = naming(1, [at_laptop(5001), "100.64.8.1:3671"])
    visit.refuses_ann(to_port_7(5000, foreign), "untranslatable")
    visit.refuses_ann(to_port_7(5000, naming(1, [at_laptop(5001)])), "short_message")
    visit.refuses_ann(to_port_7(5000, naming(2, laptop_ports(5001, 8))), "untranslatable")
    for port in 49_152..=65_535 {
      visit.refuses_lamp(from_port_7(at_hub(port), "hi"), "no_conversation")
    }
  })
}

test "named ports count toward the 1,024 and as written to, unless their packet is refused" {
  with_visit(naming_entries, (edit visit) => {
    earlier = List.filled_by(1024, n => visit.ann_greets(1 + n))
    visit.refuses_ann(to_port_7(2, naming(1, [at_laptop(3)])), "short_message")
    visit.refuses_ann(to_port_7(2, naming(2, laptop_ports(3000, 8))), "untranslatable")

    (back, seen) = visit.ann_names(2000, 1, [at_laptop(2001), at_laptop(1)])
    expect seen[1] == earlier[0]
    for (port, through) in [(1, earlier[0]), (4, earlier[3]), (2000, back), (2001, seen[0])] {
      visit.lamp_reaches(port, through)
    }

    for lost in earlier[1..3] {
      visit.refuses_lamp(from_port_7(lost, "hi"), "no_conversation")
    }

    _ = visit.ann_greets(2002)
    visit.lamp_reaches(1, through: earlier[0])
    visit.refuses_lamp(from_port_7(earlier[3], "hi"), "no_conversation")
  })
}

test "a named port's conversation follows its device, and ends with the visit" {
  with_visit(naming_entries, (edit visit) => {
    (_, tunnel) = visit.ann_asks_to_connect()
    moved = list_devices([("lamp", "192.168.1.77"), ("lock", lamp_address)])
    expect ask(edit visit.oak, moved) == done
    greeting = udp("192.168.1.77:7", tunnel, "hi")
    expect visit.lamp_sends(greeting) == to_technician(udp("100.64.4.1:7", at_laptop(5001), "hi"))
    expect ask(edit visit.oak, reply("lock", from_port_7(tunnel, "hi")))
      == refused("no_conversation")

    for request in [end_visit("ann"), open_visit("ann")] {
      expect ask(edit visit.owner, request) == done
    }

    visit.refuses_lamp(greeting, "no_conversation")
  })
}

test "technicians who name the same port at the same time are each reached at their own" {
  with_visit(naming_entries, (edit visit) => {
    _ = simulate(only: [], () => tasks.map([visit.ann, visit.bob], session => {
      var sender = copy session
      message = concat([naming(1, laptop_ports(5000, 2)), sender.party.name])
      forward(edit sender, send_packet(to_port_7(5000, message)))
    }))

    // The lamp echoes each name to the second port, in the other order.
    (first, second) = (next_notice(visit.oak), next_notice(visit.oak))
    for notice in [second, first] {
      forward(edit visit.oak, reply("lamp", from_port_7(named_at(notice, 7), notice.last_items(3))))
    }

    for session in [visit.ann, visit.bob] {
      expect next_notice(session)
        == to_technician(udp("100.64.4.1:7", at_laptop(5001), session.party.name))
    }
  })
}

// ## The limit of eight

test "a packet may use eight different ports, counting the one that it's from" {
  with_visit(naming_entries, (edit visit) => {
    (back, seen) = visit.ann_names(5000, 2, laptop_ports(5000, 8))
    expect Set.of(seen).size == 8 and back == seen[0]
    visit.refuses_ann(to_port_7(5000, naming(2, laptop_ports(5001, 8))), "untranslatable")

    repeated = laptop_ports(5000, 8) + laptop_ports(5000, 2)
    expect visit.ann_names(5000, 3, repeated) == (back, seen + seen[..2])
  })
}

test "any other reason comes before that of too many ports" {
  with_visit(naming_entries, (edit visit) => {
    visit.refuses_ann(to_port_7(5000, naming(3, laptop_ports(5001, 9))), "short_message")
    visit.refuses_ann(
      udp(laptop, "100.64.4.2:7", naming(2, laptop_ports(5001, 8))),
      "unknown_device",
    )

    // Of two fields that are wrong, the first gives the reason.
    foreign = naming(3, laptop_ports(5001, 8) + ["100.64.8.1:7"])
    visit.refuses_ann(to_port_7(5000, foreign), "untranslatable")
  })
}

// ## A device's message

test "a device may name the hub ports of its conversations, and no port that has none" {
  with_visit(naming_entries, (edit visit) => {
    (control, tunnel) = visit.ann_asks_to_connect()
    expect visit.lamp_sends(from_port_7(control, naming(1, [tunnel, control])))
      == to_technician(udp("100.64.4.1:7", laptop, naming(1, [at_laptop(5001), laptop])))
    visit.refuses_lamp(from_port_7(control, naming(1, [tunnel, at_hub(80)])), "untranslatable")
  })
}

test "a device may not name the hub port of another technician, another device or another kind" {
  with_visit(naming_entries, (edit visit) => {
    both = list_devices([("lamp", lamp_address), ("lock", "192.168.1.21")])
    expect ask(edit visit.oak, both) == done
    back = visit.ann_greets(5000)
    bobs = reply_address(pass(edit visit.bob, send_packet(to_port_7(5000, "hi")), visit.oak))
    locks = reply_address(visit.ann_sends(udp(laptop, "100.64.4.2:7", "hi")))

    // The third connection's number serves no UDP conversation.
    connections = List.filled_by(3, n => visit.connect(5000, 80 + n))
    for other in [bobs, locks, at_hub(connections[2].back)] {
      visit.refuses_lamp(from_port_7(back, naming(1, [back, other])), "untranslatable")
    }
  })
}

test "a device may name more than eight ports, and renews none of them" {
  with_visit(naming_entries, (edit visit) => {
    earlier = List.filled_by(1024, n => visit.ann_greets(1 + n))
    expect visit.lamp_sends(from_port_7(earlier[9], naming(3, earlier[..10])))
      == to_technician(udp("100.64.4.1:7", at_laptop(10), naming(3, laptop_ports(1, 10))))

    _ = visit.ann_greets(2000)
    visit.refuses_lamp(from_port_7(earlier[1], naming(1, earlier[..2])), "untranslatable")
  })
}

test "in a device's message, a wrong port comes before a later field that's cut off" {
  with_visit(naming_entries, (edit visit) => {
    back = visit.ann_greets(5000)
    visit.refuses_lamp(from_port_7(back, naming(1, [back])), "short_message")
    for wrong in [at_hub(80), at_laptop(80)] {
      visit.refuses_lamp(from_port_7(back, naming(1, [wrong])), "untranslatable")
    }
  })
}
