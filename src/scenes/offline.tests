// Requests whose hub or technician has gone silent.
import server/scenarios { wait }
import ../client { devices, done, ping, refused, send_packet, show_devices, technician }
import ./helpers { ask, dial, from_port_7, lamp_address, lamp_stand_in, to_port_7, with_visit }

with scenarios

test "a packet for a hub or a technician that has gone silent is refused" {
  with_visit((edit visit) => {
    answer = from_port_7(visit.ann_greets(5000), "hi")
    wait(3m)
    visit.ann = dial(technician("ann"))
    visit.refuses_ann(to_port_7(5000, "hi"), "hub_offline")
    wait(3m)
    visit.refuses_lamp(answer, "technician_offline")
  })
}

test "a packet that's refused for a silent hub neither starts a conversation nor ends one" {
  with_visit((edit visit) => {
    back = visit.ann_greets(5000)
    wait(3m)
    visit.ann = dial(technician("ann"))
    for port in 1..=1024 { visit.refuses_ann(to_port_7(port, "hi"), "hub_offline") }

    visit.lamp_reaches(5000, through: back)
  })
}

test "a silent hub's list isn't shown until it's heard again, and only a visitor is told why" {
  with_visit(guests: ["ann"], (edit visit) => {
    wait(3m)
    expect ask(edit visit.ann, show_devices("oak")) == refused("hub_offline")
    visit.bob = dial(technician("bob"))
    for request in [show_devices("oak"), send_packet(to_port_7(5000, "hi"))] {
      expect ask(edit visit.bob, request) == refused("no_visit")
    }

    expect ask(edit visit.oak, ping) == done
    expect ask(edit visit.ann, show_devices("oak"))
      == devices([("lamp", lamp_address, lamp_stand_in)])
  })
}
