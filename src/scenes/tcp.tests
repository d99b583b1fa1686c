// TCP connections.
import tasks
import server/scenarios { wait }
import ../client {
  ack, done, echo_reply, echo_request, end_visit, fin, hub_address, hub_port, list_devices,
  open_visit, refused, reply, reply_address, rst, send_packet, syn, tcp, technician, to_technician,
  udp,
}
import ./helpers {
  ask, Connection, dial, forward, hub_with, lamp_address, lamp_stand_in, laptop, laptop_address,
  next_notice, Visit, with_visit,
}

with scenarios

// ## What gets into a connection

test "a connection carries options and data unchanged, and keeps its port after it closes" {
  with_visit((edit visit) => {
    web = visit.connect(40_000, 80, options: [2, 4, 5, 0xb4])
    visit.lamp_says(web, syn | ack)
    visit.ann_says(web, ack, [1, 0x64, 0x40, 4, 1])
    visit.lamp_says(web, ack, [1, 0xc0, 0xa8, 1, 0x14])
    visit.ann_says(web, fin | ack)
    visit.lamp_says(web, fin | ack)
    visit.ann_says(web, ack)

    expect visit.connect(40_000, 80).back == web.back
    expect visit.connect(40_000, 443).back != web.back
  })
}

test "only a sound opening segment starts a connection" {
  with_visit((edit visit) => {
    web = Connection { port: 40_000, lamp_port: 80 }
    for flags in [ack, syn | fin] { visit.refuses_ann(web.from_ann(flags), "no_conversation") }

    var flipped = web.from_ann(syn)
    flipped[37] ^= 1
    visit.refuses_ann(flipped, "bad_packet")
    visit.refuses_ann(tcp("100.64.0.1:40000", "100.64.4.1:80", syn, words: 4), "bad_packet")
    visit.refuses_ann(web.from_ann(ack), "no_conversation")

    // Any other reason comes first.
    visit.refuses_ann(tcp("100.64.0.1:40000", "100.64.4.2:80", ack), "unknown_device")
    visit.refuses_ann(tcp("100.64.0.2:40000", "100.64.4.1:80", ack), "bad_packet")
  })
}

test "only an answer by TCP from the connection's own port gets into it" {
  with_visit((edit visit) => {
    web = visit.connect(40_000, 80)
    for packet in [
      Connection { ..web, lamp_port: 81 }.from_lamp(syn | ack),
      web.from_lamp(syn),
      udp("{lamp_address}:80", "{hub_address}:{web.back}", "hi"),
      echo_reply(lamp_address, hub_address, web.back),
    ] {
      visit.refuses_lamp(packet, "no_conversation")
    }

    visit.lamp_says(web, syn | ack)
  })
}

test "a connection follows its device, survives dialing in again, and ends with the visit" {
  with_visit((edit visit) => {
    var web = visit.connect(40_000, 80)
    visit.lamp_says(web, syn | ack)
    at_old_address = web.from_lamp(ack)
    moved: List<(Str, Str)> = [("lamp", "192.168.1.77"), ("lock", lamp_address)]
    expect ask(edit visit.oak, list_devices(moved)) == done
    web.lamp = "192.168.1.77"
    visit.ann_says(web, ack)
    expect ask(edit visit.oak, reply("lock", at_old_address)) == refused("no_conversation")

    visit.oak = hub_with("oak", moved)
    visit.ann = dial(technician("ann"))
    visit.ann_says(web, ack)
    visit.lamp_says(web, ack)

    expect ask(edit visit.owner, end_visit("ann")) == done
    visit.refuses_ann(web.from_ann(ack), "no_visit")
    expect ask(edit visit.owner, open_visit("ann")) == done
    visit.refuses_ann(web.from_ann(ack), "no_conversation")
    visit.refuses_lamp(web.from_lamp(ack), "no_conversation")
  })
}

test "technicians who connect from the same port at the same time each get their own answer" {
  with_visit((edit visit) => {
    web = Connection { port: 40_000, lamp_port: 80 }
    _ = simulate(only: [], () => tasks.map([visit.ann, visit.bob], session => {
      var sender = copy session
      forward(edit sender, send_packet(web.from_ann(syn, sender.party.name)))
    }))

    // The lamp echoes each name, in the other order.
    (first, second) = (next_notice(visit.oak), next_notice(visit.oak))
    for notice in [second, first] {
      echo = Connection { ..web, back: hub_port(notice) }.from_lamp(syn | ack, notice.last_items(3))
      forward(edit visit.oak, reply("lamp", echo))
    }

    for session in [visit.ann, visit.bob] {
      expect next_notice(session)
        == to_technician(tcp("100.64.4.1:80", "100.64.0.1:40000", syn | ack, session.party.name))
    }
  })
}

// ## Making room

test "pings and a port scan cut off neither a UDP conversation nor a quiet terminal" {
  with_visit((edit visit) => {
    back = reply_address(visit.ann_sends(udp(laptop, "{lamp_stand_in}:80", "on?")))
    terminal = visit.connect(40_000, 22)
    visit.lamp_says(terminal, syn | ack)
    for identifier in 1..=2000 {
      expect not visit.ann_sends(echo_request(laptop_address, lamp_stand_in, identifier)).is_empty()
    }

    scan = List.filled_by(2000, n => visit.connect(41_000, 1001 + n))
    expect visit.lamp_sends(udp("{lamp_address}:80", back, "yes"))
      == to_technician(udp("{lamp_stand_in}:80", laptop, "yes"))
    visit.lamp_says(terminal, ack)
    visit.lamp_says(scan[1978 - 1001], syn | ack)
    visit.refuses_lamp(scan[1977 - 1001].from_lamp(syn | ack), "no_conversation")
  })
}

// Returns live connections to the lamp's port 80, from Ann's ports 1 to 1,024 in order.
fn Visit.fill_with_live(edit self) -> List<Connection> {
  List.filled_by(1024, n => {
    connection = @connect(1 + n, 80)
    @lamp_says(connection, syn | ack)
    connection
  })
}

test "a connection that was reset makes room first, and a live one only when all are live" {
  with_visit((edit visit) => {
    live = visit.fill_with_live()
    visit.lamp_says(live[499], rst)
    newest = visit.connect(2000, 80)
    visit.refuses_ann(live[499].from_ann(ack), "no_conversation")

    visit.lamp_says(newest, syn | ack)
    _ = visit.connect(2001, 80)
    visit.refuses_ann(live[0].from_ann(ack), "no_conversation")
    visit.ann_says(live[1], ack)
  })
}

test "a reset that's refused because either side is offline doesn't close its connection" {
  with_visit((edit visit) => {
    live = visit.fill_with_live()
    wait(3m)
    visit.ann = dial(technician("ann"))
    visit.refuses_ann(live[499].from_ann(rst), "hub_offline")
    wait(3m)
    visit.refuses_lamp(live[499].from_lamp(rst), "technician_offline")
    visit.refuses_lamp(live[499].from_lamp(syn), "no_conversation")

    visit.ann = dial(technician("ann"))
    _ = visit.connect(2000, 80)
    visit.refuses_ann(live[0].from_ann(ack), "no_conversation")
    visit.ann_says(live[499], ack)
  })
}
