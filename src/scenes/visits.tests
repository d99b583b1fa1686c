// Who opens and ends a visit, and what a technician can do without one.
import server/scenarios { power_loss }
import ../client {
  done, end_visit, homeowner, hub, open_visit, refused, send_packet, show_devices, show_visitors,
  silence, technician, visitors,
}
import ./helpers {
  ask, dial, exchange_frames, from_port_7, hub_with, lamp_address, next_notice, restart, send,
  to_port_7, visitor, with_relay, with_visit,
}

with scenarios

// ## Opening and ending

test "homeowners open and end the visits to their own houses" {
  with_relay(() => {
    var oak = dial(homeowner("oak")), maple = dial(homeowner("maple"))
    for name in ["ann", "bob", "ann"] { expect ask(edit oak, open_visit(name)) == done }
    expect ask(edit maple, end_visit("ann")) == done
    expect ask(edit maple, show_visitors) == visitors([])
    expect ask(edit oak, show_visitors) == visitors(["ann", "bob"])

    expect ask(edit oak, end_visit("ann")) == done
    expect ask(edit oak, end_visit("bobb")) == refused("unknown_technician")
    expect ask(edit oak, open_visit("eve")) == refused("unknown_technician")
    expect ask(edit oak, show_visitors) == visitors(["bob"])
  })
}

test "neither a hub nor a technician can open a visit" {
  with_relay(() => {
    for party in [hub("oak"), technician("ann")] {
      var session = dial(party)
      expect ask(edit session, open_visit("ann")) == refused("wrong_role")
    }
  })
}

test "a visit that has ended isn't opened again by a replayed or a late request" {
  with_relay(() => {
    var oak = dial(homeowner("oak"))
    first = oak.frame(open_visit("ann"))
    expect exchange_frames(oak, first) == done
    delayed = oak.frame(open_visit("ann"))
    expect ask(edit oak, end_visit("ann")) == done

    for frame in [first, delayed] { expect exchange_frames(oak, frame) == silence }
    expect ask(edit oak, show_visitors) == visitors([])
  })
}

test "a visit isn't opened by replaying a homeowner's hello and request after a restart" {
  with_relay(() => {
    var oak = dial(homeowner("oak"))
    recorded = oak.frame(open_visit("ann"))
    expect exchange_frames(oak, recorded) == done
    power_loss()
    restart()

    expect not send("eve", homeowner("oak").hello()).is_empty()
    expect send("eve", recorded).is_empty()
    oak = dial(homeowner("oak"))
    expect ask(edit oak, show_visitors) == visitors([])
  })
}

// ## Without a visit

test "without a visit, a technician can't see a home's devices, or tell that it exists" {
  with_relay(() => {
    _ = hub_with("oak", [("lamp", "192.168.1.20")])
    _ = visitor("ann", ["oak"])
    var bob = visitor("bob", ["maple"])
    for home in ["oak", "elm"] {
      expect ask(edit bob, show_devices(home)) == refused("no_visit")
    }
  })
}

test "a visit to one house lets no packet into another" {
  with_relay(() => {
    oak = hub_with("oak", [("lamp", lamp_address)])
    var ann = visitor("ann", ["maple"])
    expect ask(edit ann, send_packet(to_port_7(5000, "hi"))) == refused("no_visit")
    expect next_notice(oak) == silence
  })
}

test "no packet passes before or after a visit, and a later visit doesn't revive a conversation" {
  with_visit(guests: [], (edit visit) => {
    visit.refuses_ann(to_port_7(5000, "hi"), "no_visit")

    expect ask(edit visit.owner, open_visit("ann")) == done
    answer = from_port_7(visit.ann_greets(5000), "hi")
    expect ask(edit visit.owner, end_visit("ann")) == done
    visit.refuses_ann(to_port_7(5000, "hi"), "no_visit")
    visit.refuses_lamp(answer, "no_conversation")

    expect ask(edit visit.owner, open_visit("ann")) == done
    visit.refuses_lamp(answer, "no_conversation")
  })
}
