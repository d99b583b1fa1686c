// A hub's list of devices, and the stand-ins that they get.
import tasks
import server/scenarios { power_loss, send_sigterm, set_disk_fault, wait }
import ../client {
  devices, done, end_visit, homeowner, hub, Identity, list_devices, open_visit, ping, refused,
  reply, show_devices, silence, technician, udp,
}
import ./helpers {
  address_entry, ask, config_file, dial, from_port_7, hub_with, lamp_address, next_notice, restart,
  to_port_7, visitor, with_relay, with_visit,
}

with scenarios

// ## Lists

test "a hub's list is forgotten when it dials in again, or sends one that's refused" {
  with_relay(() => {
    var ann = visitor("ann", ["oak"]), oak = hub_with("oak", [("lamp", "192.168.1.20")])
    clash = list_devices([("lamp", "192.168.1.20"), ("lock", "192.168.1.20")])
    expect ask(edit oak, clash) == refused("bad_list")
    expect ask(edit ann, show_devices("oak")) == refused("hub_offline")

    _ = hub_with("oak", [("lamp", "192.168.1.20")])
    oak = dial(hub("oak"))
    expect ask(edit oak, ping) == done
    expect ask(edit ann, show_devices("oak")) == refused("hub_offline")
  })
}

test "after a list that can't be read, no packet goes to an address from the earlier one" {
  with_visit((edit visit) => {
    swapped = list_devices([("lock", lamp_address), ("", "192.168.1.21")])
    for size in [swapped.size, swapped.size - 2, 1] {
      visit.oak = hub_with("oak", [("lamp", lamp_address)])
      answer = from_port_7(visit.ann_greets(5000), "hi")
      expect ask(edit visit.oak, swapped[..size]) == refused("malformed")
      visit.refuses_ann(to_port_7(5000, "hi"), "hub_offline")
      visit.refuses_lamp(answer, "hub_offline")
    }
  })
}

// ## Stand-ins

test "devices with the same address and serial number in two houses get different stand-ins" {
  with_relay(() => {
    for home in ["maple", "oak"] { _ = hub_with(home, [("lamp", "192.168.1.20")]) }
    var ann = visitor("ann", ["maple", "oak"])
    expect ask(edit ann, show_devices("maple")) == devices([("lamp", "192.168.1.20", "100.64.8.1")])
    expect ask(edit ann, show_devices("oak")) == devices([("lamp", "192.168.1.20", "100.64.4.1")])
  })
}

test "serial numbers that differ only in case are different devices" {
  with_visit(address_entry, guests: ["ann"], (edit visit) => {
    back = visit.ann_greets(5000)
    both = list_devices([("lamp", lamp_address), ("Lamp", "192.168.1.21")])
    expect ask(edit visit.oak, both) == done
    expect ask(edit visit.ann, show_devices("oak"))
      == devices([("lamp", lamp_address, "100.64.4.1"), ("Lamp", "192.168.1.21", "100.64.4.2")])
    expect ask(edit visit.oak, reply("Lamp", udp("192.168.1.21:7", back, "hi")))
      == refused("no_conversation")
  })
}

test "a home that's renamed gets new stand-ins, and its old ones again with its old name" {
  with_relay(["oak"], address_entry, () => {
    _ = hub_with("oak", [("lamp", lamp_address)])
    for (name, lock, lamp) in [
      ("ash", "100.64.8.1", "100.64.8.2"),
      ("oak", "100.64.4.2", "100.64.4.1"),
    ] {
      send_sigterm()
      scenarios.write_file("relay.json", config_file(["oak"], address_entry).replace("oak", name))
      restart()

      var own_hub = dial(Identity { role: :hub, name, former_name: "oak" })
      var owner = dial(Identity { role: :homeowner, name, former_name: "oak" })
      var ann = dial(technician("ann"))
      both = list_devices([("lock", "192.168.1.21"), ("lamp", lamp_address)])
      expect ask(edit own_hub, both) == done and ask(edit owner, open_visit("ann")) == done
      expect ask(edit ann, show_devices(name))
        == devices([("lock", "192.168.1.21", lock), ("lamp", lamp_address, lamp)])
    }
  })
}

test "a power failure keeps the stand-ins, and ends the sessions and the visits" {
  with_relay(() => {
    _ = hub_with("oak", [("lamp", "192.168.1.20"), ("lock", "192.168.1.21")])
    var ann = visitor("ann", ["oak"])
    power_loss()
    restart()
    expect ask(edit ann, ping) == silence
    _ = hub_with("oak", [("bell", "192.168.1.21"), ("lock", "192.168.1.20")])
    ann = dial(technician("ann"))
    expect ask(edit ann, show_devices("oak")) == refused("no_visit")

    ann = visitor("ann", ["oak"])
    expect ask(edit ann, show_devices("oak"))
      == devices([("bell", "192.168.1.21", "100.64.4.3"), ("lock", "192.168.1.20", "100.64.4.2")])
  })
}

// ## A failing disk

test "with a full disk, known devices are still followed and visits still end" {
  with_relay(() => {
    var ann = visitor("ann", ["oak"]), oak = hub_with("oak", [("lamp", "192.168.1.20")])
    set_disk_fault(:full)
    moved = list_devices([("lamp", "192.168.1.21"), ("bell", "192.168.1.20")])
    expect ask(edit oak, moved) == refused("not_saved")
    expect ask(edit ann, show_devices("oak")) == devices([("lamp", "192.168.1.21", "100.64.4.1")])
    var owner = dial(homeowner("oak"))
    expect ask(edit owner, end_visit("ann")) == done
    expect ask(edit ann, show_devices("oak")) == refused("no_visit")

    set_disk_fault(:ok)
    expect ask(edit oak, moved) == done
  })
}

test "a slow disk holds up no packet" {
  with_visit((edit visit) => {
    set_disk_fault(:slow(4s))
    moved = list_devices([("lamp", "192.168.1.21"), ("lock", lamp_address)])
    expect ask(edit visit.oak, moved) == silence
    _ = visit.ann_greets(5000, lamp: "192.168.1.21")
    wait(10s)
    expect next_notice(visit.oak) == done
  })
}

test "whatever fails while two hubs list new devices, a confirmed stand-in is kept" {
  with_relay(() => {
    restart()  // After a crash it gets the same options, which mustn't have --first-run.
    homes = ["oak", "maple"]
    hubs = homes.map(home => hub_with(home, [("lamp", "192.168.1.20")]))
    answers = simulate(() => tasks.map(hubs, session => {
      var sender = copy session
      ask(edit sender, list_devices([("lock", "192.168.1.21")]))
    }))

    // If the lock's stand-in was lost, the bell takes it.
    power_loss()
    restart()
    var ann = visitor("ann", homes)
    for at, home in homes {
      _ = hub_with(home, [("bell", "192.168.1.22"), ("lamp", "192.168.1.20")])
      shown = ask(edit ann, show_devices(home))
      block = "100.64.{4 + 4 * at}"
      lamp: (Str, Str, Str) = ("lamp", "192.168.1.20", "{block}.1")
      was_kept = shown == devices([("bell", "192.168.1.22", "{block}.3"), lamp])
      was_lost = shown == devices([("bell", "192.168.1.22", "{block}.2"), lamp])
      expect was_kept or (was_lost and answers[at] != done)
    }
  })
}
