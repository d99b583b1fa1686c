// Echo requests and their replies.
import server/scenarios
import ../client {
  echo_reply, echo_request, hub_address, hub_port, icmp, send_packet, to_device, to_technician, udp,
}
import ./helpers { lamp_address, lamp_stand_in, laptop_address, pass, with_visit }

with scenarios

test "two technicians ping with one identifier, and the reply reaches only the one who asked" {
  with_visit((edit visit) => {
    question = echo_request(laptop_address, lamp_stand_in, 7)
    notices = [visit.ann_sends(question), pass(edit visit.bob, send_packet(question), visit.oak)]
    for notice in notices {
      expect notice == to_device("lamp", echo_request(hub_address, lamp_address, hub_port(notice)))
      expect hub_port(notice) >= 49_152
    }

    anns = hub_port(notices[0])
    expect anns != hub_port(notices[1])
    expect visit.lamp_sends(echo_reply(lamp_address, hub_address, anns))
      == to_technician(echo_reply(lamp_stand_in, laptop_address, 7))

    visit.refuses_lamp(echo_request(lamp_address, hub_address, anns), "bad_packet")
    visit.refuses_ann(echo_reply(laptop_address, lamp_stand_in, 7), "bad_packet")
    quoted = concat([[0, 0, 0, 0], udp("{hub_address}:{anns}", "{lamp_address}:80", "")])
    visit.refuses_lamp(icmp(lamp_address, hub_address, 3, 3, quoted), "bad_packet")
  })
}

test "a ping's data has no declared fields, even if it starts as an entry for any port does" {
  with_visit((edit visit) => {
    for said in [[u8(1), 0x64, 0x40, 4, 1][..], [1, 0xc0, 0xa8, 1, 0x14], [1]] {
      notice = visit.ann_sends(echo_request(laptop_address, lamp_stand_in, 0, said))
      port = hub_port(notice)
      expect notice == to_device("lamp", echo_request(hub_address, lamp_address, port, said))
      expect visit.lamp_sends(echo_reply(lamp_address, hub_address, port, said))
        == to_technician(echo_reply(lamp_stand_in, laptop_address, 0, said))
    }
  })
}
