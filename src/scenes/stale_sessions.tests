// When a session goes stale, and what it can't do then.
import server/scenarios { wait }
import ../client {
  devices, done, end_visit, homeowner, open_visit, ping, refused, send_packet, Session,
  show_devices, show_visitors, silence, technician, udp, visitors,
}
import ./helpers {
  ask, dial, exchange_frames, hub_with, lamp_address, lamp_stand_in, laptop, next_notice, send,
  to_port_7, wait_pinging, with_relay, with_visit,
}

with scenarios

// ## A silent homeowner

test "after two silent minutes, a homeowner opens no visit until they dial in again" {
  with_relay(() => {
    var maple = dial(homeowner("maple"))
    expect ask(edit maple, ping) == done
    wait(125s)
    expect ask(edit maple, open_visit("ann")) == refused("stale_session")
    expect ask(edit maple, ping) == done
    for name in ["ann", "eve"] {
      expect ask(edit maple, open_visit(name)) == refused("stale_session")
    }

    expect ask(edit maple, show_visitors) == visitors([])
    maple = dial(homeowner("maple"))
    expect ask(edit maple, open_visit("ann")) == done
  })
}

test "a first frame is timed from its own welcome, and not from a copy of the hello" {
  (copied_at, asked_at, answer) = each((100s, 125s, refused("stale_session")), (1s, 2s, done))
  with_relay(() => {
    var maple = dial(homeowner("maple"))
    wait(copied_at)
    expect maple.party.is_welcome(send("eve", maple.party.hello()))
    wait(asked_at - copied_at)
    expect ask(edit maple, open_visit("ann")) == answer
  })
}

test "a homeowner who keeps pinging can open a visit ten minutes later" {
  with_relay(() => {
    var maple = dial(homeowner("maple"))
    for _ in 0..24 {
      expect ask(edit maple, ping) == done
      wait(25s)
    }

    expect ask(edit maple, open_visit("ann")) == done
  })
}

test "a visit stays open while its homeowner is silent, and their stale session can end it" {
  with_visit(guests: ["ann"], (edit visit) => {
    for _ in 0..5 {
      wait(25s)
      expect ask(edit visit.oak, ping) == done and ask(edit visit.ann, ping) == done
    }

    _ = visit.ann_greets(5000)
    for name in ["bob", "ann"] {
      expect ask(edit visit.owner, open_visit(name)) == refused("stale_session")
    }

    expect ask(edit visit.owner, show_visitors) == visitors(["ann"])
    expect ask(edit visit.owner, end_visit("ann")) == done
    visit.refuses_ann(to_port_7(5000, "hi"), "no_visit")
  })
}

// ## A homeowner's two phones

// Sends a frame from the socket of a homeowner's second phone, and returns its answer.
fn from_second_phone(session: Session, frame: [u8]) -> List<u8> {
  session.notice_in(send("second phone", frame))
}

test "a visit that one phone has ended isn't opened by another phone's late request" {
  with_relay(() => {
    _ = hub_with("oak", [("lamp", "192.168.1.20")])
    var first = dial(homeowner("oak")), ann = dial(technician("ann"))
    expect ask(edit first, ping) == done
    var second = first.party.session(send("second phone", first.party.hello()))
    held = second.frame(open_visit("ann"))
    wait(1s)
    expect ask(edit first, end_visit("ann")) == done

    expect from_second_phone(second, held) == refused("stale_session")
    expect ask(edit second, show_visitors) == visitors([])
    expect ask(edit second, open_visit("ann")) == refused("stale_session")
    expect ask(edit ann, send_packet(udp(laptop, "100.64.4.1:80", "on?"))) == refused("no_visit")

    var third = dial(homeowner("oak"))
    expect ask(edit third, open_visit("ann")) == done
  })
}

test "an end that's done, whoever it names, is what makes its homeowner's other sessions stale" {
  (home, request, answer, late_answer) = each(
    ("oak", end_visit("bob"), done, refused("stale_session")),
    ("oak", ping, done, done),
    ("oak", end_visit("eve"), refused("unknown_technician"), done),
    ("oak", end_visit(""), refused("malformed"), done),
    ("maple", end_visit("ann"), done, done),
  )
  with_relay(() => {
    var first = dial(homeowner(home))
    expect ask(edit first, ping) == done
    var second = homeowner("oak").session(send("second phone", homeowner("oak").hello()))
    held = second.frame(open_visit("ann"))
    wait(1s)
    expect ask(edit first, request) == answer
    expect from_second_phone(second, held) == late_answer
  })
}

test "the session that ends a visit stays as fresh or as stale as it was" {
  with_relay(() => {
    var oak = dial(homeowner("oak"))
    for request in [open_visit("ann"), end_visit("ann"), open_visit("ann")] {
      expect ask(edit oak, request) == done
    }

    wait(125s)
    expect ask(edit oak, end_visit("ann")) == done
    expect ask(edit oak, open_visit("ann")) == refused("stale_session")
  })
}

// ## A silent technician

test "a packet that's held up for over two minutes doesn't arrive in the next visit" {
  with_visit(guests: ["ann"], (edit visit) => {
    expect ask(edit visit.ann, ping) == done
    held = visit.ann.frame(send_packet(to_port_7(5000, "unlock")))
    expect ask(edit visit.owner, end_visit("ann")) == done
    wait_pinging(125s, edit visit.oak)
    wait(5s)
    visit.owner = dial(homeowner("oak"))
    expect ask(edit visit.owner, open_visit("ann")) == done

    expect exchange_frames(visit.ann, held) == refused("stale_session")
    expect ask(edit visit.ann, ping) == done
    expect ask(edit visit.ann, show_devices("oak"))
      == devices([("lamp", lamp_address, lamp_stand_in)])
    visit.refuses_ann(to_port_7(5000, "hi"), "stale_session")
    expect next_notice(visit.oak) == silence

    visit.ann = dial(technician("ann"))
    _ = visit.ann_greets(5000)
  })
}

test "a silent technician sends nothing until they dial in again, but keeps their conversations" {
  with_visit(guests: ["ann"], (edit visit) => {
    back = visit.ann_greets(5000)
    wait_pinging(125s, edit visit.oak)
    expect ask(edit visit.bob, send_packet(to_port_7(5000, "hi"))) == refused("stale_session")
    expect ask(edit visit.bob, open_visit("bob")) == refused("wrong_role")

    visit.refuses_ann(to_port_7(5000, "hi"), "stale_session")
    visit.lamp_reaches(5000, through: back)
    visit.ann = dial(technician("ann"))
    expect visit.ann_greets(5000) == back
  })
}

test "a technician who keeps pinging can still send in the same session" {
  with_visit((edit visit) => {
    back = visit.ann_greets(5000)
    wait_pinging(125s, edit visit.ann)
    expect ask(edit visit.oak, ping) == done
    expect visit.ann_greets(5000) == back
  })
}
