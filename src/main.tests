// These tests run the real main on a simulated network and clock.
import server/scenarios { checkpoint, power_loss, send_sigterm, start }
import ./client {
  devices, done, list_devices, ping, refused, reply, reply_address, send_packet, show_devices,
  silence, technician, to_device, to_technician, udp,
}
import ./scenes/helpers {
  address_entry, any_entry, ask, config_file, connect_request, dial, field_bytes, first_run_in,
  forward, from_port_7, hex, hub_with, lamp_address, lamp_stand_in, laptop, naming, next_notice,
  options_for, restart, to_port_7, Visit, visitor, with_relay, with_visit,
}

with scenarios

test "the fields that the configuration declares are rewritten both ways" {
  entry = `{"port": 7, "starts_with": "01", "addresses": [1], "endpoints": [5]}`
  with_visit(entry, (edit visit) => {
    both = list_devices([("lamp", lamp_address), ("switch", "192.168.1.21")])
    expect ask(edit visit.oak, both) == done
    outside = naming(1, ["100.64.4.2", laptop])
    notice = visit.ann_sends(to_port_7(5000, outside))
    back = reply_address(notice)
    inside = naming(1, ["192.168.1.21", back])
    expect notice == to_device("lamp", udp(back, "{lamp_address}:7", inside))

    expect visit.lamp_sends(from_port_7(back, inside))
      == to_technician(udp("{lamp_stand_in}:7", laptop, outside))
  })
}

test "a reply from another port is translated if its entry is for any port, and not otherwise" {
  outside: List<u8> = [0x01, 0x64, 0x40, 0x04, 0x01]
  inside: List<u8> = [0x01, 0xc0, 0xa8, 0x01, 0x14]
  undeclared: List<u8> = [0x02, 0xc0, 0xa8, 0x01, 0x14]
  is_any = each(true, false)
  entry = any_entry.replace(`"any"`, if is_any { `"any"` } else { "4000" })
  with_relay(["oak"], entry, () => {
    var oak = hub_with("oak", [("lamp", "192.168.1.20")]), ann = visitor("ann", ["oak"])
    forward(edit ann, send_packet(udp(laptop, "100.64.4.1:4000", outside)))
    notice = next_notice(oak)
    back = reply_address(notice)
    expect notice == to_device("lamp", udp(back, "192.168.1.20:4000", inside))

    for (said, heard) in [
      (inside, if is_any { outside } else { inside }),
      (undeclared, undeclared),
    ] {
      forward(edit oak, reply("lamp", udp("192.168.1.20:50123", back, said)))
      expect next_notice(ann) == to_technician(udp("100.64.4.1:50123", laptop, heard))
    }

    cut_off = reply("lamp", udp("192.168.1.20:50123", back, [0x01, 0xc0]))
    expect ask(edit oak, cut_off) == if is_any { refused("short_message") } else { silence }
  })
}

test "the relay exits with 2 for a bad port, or an entry for any port that's too wide" {
  longer = `{"port": 4000, "starts_with": "0102", "addresses": [2]}`
  bare = `{"port": 4000, "addresses": [0]}`
  messages = each(
    Text(`{"port": "any", "addresses": [1]}`),
    `{"port": "any", "starts_with": "", "addresses": [1]}`,
    any_entry.replace(`"any"`, `"all"`),
    any_entry.replace(`"any"`, `"Any"`),
    any_entry.replace(`"any"`, `"4000"`),
    any_entry.replace(`"any"`, "65536"),
    any_entry.replace(`"any"`, "null"),
    "{any_entry}, {longer}",
    "{longer}, {any_entry}",
    "{any_entry}, {bare}",
    "{bare}, {any_entry}",
    "{any_entry}, {any_entry}",
  )
  with_relay(["oak"], messages, autostart: false, () => {
    since = checkpoint()
    start(first_run_in("data"))
    expect since.exit_codes() == [2]
  })
}

test "the relay starts with an entry for any port beside one that begins differently" {
  other = `{"port": 4000, "starts_with": "02", "addresses": [1]}`
  with_relay(["oak"], "{any_entry}, {other}", () => {
    var ann = dial(technician("ann"))
    expect ask(edit ann, ping) == done
  })
}

// ## The data folder

// Oak's lamp has been given 100.64.4.1, the relay has stopped, and elm has been added above oak.
fn with_elm_added(scene: fn()) {
  with_relay(["oak"], () => {
    _ = hub_with("oak", [("lamp", "192.168.1.20")])
    send_sigterm()
    scenarios.write_file("relay.json", config_file(["elm", "oak"], ""))
    scene()
  })
}

fn expect_lamp_kept_its_stand_in() {
  _ = hub_with("elm", [("lock", "192.168.1.20")])
  _ = hub_with("oak", [("lamp", "192.168.1.20")])
  var ann = visitor("ann", ["elm", "oak"])
  expect ask(edit ann, show_devices("oak")) == devices([("lamp", "192.168.1.20", "100.64.4.1")])
  expect ask(edit ann, show_devices("elm")) == devices([("lock", "192.168.1.20", "100.64.8.1")])
}

fn whole_disk() -> (Map<Text, List<u8>>, Map<Text, Bool>) {
  scenarios.main_host().edit_disk(disk => (copy disk.files, copy disk.folders))
}

// Expects the relay to exit with 2, log each of these words, and leave the disk as it was.
fn expect_no_start(options: [Text], words: [Str]) {
  (before, since) = (whole_disk(), checkpoint())
  start(options)
  expect since.exit_codes() == [2]
  for word in words { expect since.was_logged(word) }
  expect whole_disk() == before
}

test "the relay doesn't start with a mistyped or an empty data folder" {
  with_elm_added(() => {
    scenarios.main_host().edit_disk(disk => { disk.folders["empty"] = true })
    scenarios.write_file("other/state.json", "\{}")
    for folder in ["dta", "data/data", "empty", "other", "relay.json"] {
      expect_no_start(options_for(folder), [folder, "--first-run"])
    }

    restart()
    expect_lamp_kept_its_stand_in()
  })
}

test "--first-run is refused in a folder that has the relay's data, or only part of it" {
  with_elm_added(() => {
    expect_no_start(first_run_in("data"), ["data already"])
    restart()
    expect_lamp_kept_its_stand_in()

    power_loss()
    expect_no_start(first_run_in("data"), ["data already"])
    scenarios.remove_file("data/state.0")
    expect_no_start(first_run_in("data"), ["data already"])
  })
}

test "--first-run starts afresh in a folder that only has other files" {
  with_elm_added(() => {
    scenarios.write_file("other/state.json", "\{}")
    start(first_run_in("other"))
    _ = hub_with("elm", [("lock", "192.168.1.20")])
    var ann = visitor("ann", ["elm"])
    expect ask(edit ann, show_devices("elm")) == devices([("lock", "192.168.1.20", "100.64.4.1")])
  })
}

test "DATA_THERE=1 refuses missing data even on a first run" {
  with_elm_added(() => {
    expect_no_start(first_run_in("dta") + ["DATA_THERE=1"], ["DATA_THERE"])
    restart()
    expect_lamp_kept_its_stand_in()
  })
}

type Fate = kept | emptied | lost

test "whichever of its files are lost or emptied, a relay that starts has its old stand-ins" {
  with_elm_added(() => {
    var is_whole = true
    for path in whole_disk().0.keys().filter(name => name.starts_with("data/")) {
      match each(Fate.all) {
        :kept => continue
        :emptied => scenarios.write_file(path, [])
        :lost => scenarios.remove_file(path)
      }

      is_whole = false
    }

    since = checkpoint()
    restart()
    match since.exit_codes() {
      [] => expect_lamp_kept_its_stand_in()
      codes => expect codes is [2] | [4] and not is_whole  // The data is missing, or damaged.
    }
  })
}

// ## Private addresses

test "a message that names a device is refused once that device is off the list" {
  with_visit(address_entry, (edit visit) => {
    both = list_devices([("lamp", lamp_address), ("lock", "192.168.1.21")])
    expect ask(edit visit.oak, both) == done
    message = from_port_7(visit.ann_greets(5000), naming(1, ["192.168.1.21"]))
    expect visit.lamp_sends(message)
      == to_technician(udp("100.64.4.1:7", laptop, naming(1, ["100.64.4.2"])))

    expect ask(edit visit.oak, list_devices([("lamp", lamp_address)])) == done
    visit.refuses_lamp(message, "untranslatable")
  })
}

test "an address that isn't listed is refused either way if it's private and declared" {
  with_visit(address_entry, (edit visit) => {
    back = visit.ann_greets(5000)
    for address in ["10.0.0.1", "172.16.0.1", "172.31.255.255", "192.168.1.21"] {
      visit.refuses_lamp(from_port_7(back, naming(1, [address])), "untranslatable")
      visit.refuses_ann(to_port_7(5000, naming(1, [address])), "untranslatable")
    }

    others = ["0.0.0.0", "172.32.0.1", "224.0.23.12", "203.0.113.9"].map(one => naming(1, [one]))
    for message in others + [naming(2, ["192.168.1.21"])] {
      expect visit.lamp_sends(from_port_7(back, message))
        == to_technician(udp("100.64.4.1:7", laptop, message))
      expect visit.ann_sends(to_port_7(5000, message))
        == to_device("lamp", udp(back, "{lamp_address}:7", message))
    }
  })
}

// ## README.md's KNX example

const readme: [u8] = embed "../README.md"

fn readme_entries() -> Text {
  text = readme.utf8() else panic("it's text")
  rest = text.cut_text(`"messages": [`).1 else panic("README.md has an example")
  rest.cut_text("END").0.cut_last(']').0
}

fn Visit.ann_tells_gateway(edit self, from: Str, said: [u8], heard: [u8]) {
  expect @ann_sends(udp(laptop, "{lamp_stand_in}:3671", said))
    == to_device("lamp", udp(from, "{lamp_address}:3671", heard))
}

fn Visit.gateway_tells_ann(edit self, through: Str, said: [u8], heard: [u8]) {
  expect @lamp_sends(udp("{lamp_address}:3671", through, said))
    == to_technician(udp("{lamp_stand_in}:3671", laptop, heard))
}

test "README.md's example gets through a job, from connecting to disconnecting" {
  with_visit(readme_entries(), (edit visit) => {
    (control, tunnel) = visit.ann_asks_to_connect()
    expect tunnel != control
    elsewhere = connect_request(laptop, "192.168.0.50:5001")
    visit.refuses_ann(udp(laptop, "{lamp_stand_in}:3671", elsewhere), "untranslatable")

    visit.gateway_tells_ann(
      control,
      hex("06 10 02 06 00 14 15 00 08 01 c0 a8 01 14 0e 57 04 04 11 ff"),
      hex("06 10 02 06 00 14 15 00 08 01 64 40 04 01 0e 57 04 04 11 ff"),
    )
    error = hex("06 10 02 06 00 08 00 24")
    visit.gateway_tells_ann(control, error, error)

    for service in ["07", "09"] {
      opening = hex("06 10 02 {service} 00 10 15 00 08 01")
      said = opening + hex("64 40 00 01 13 88")
      visit.ann_tells_gateway(control, said, opening + field_bytes(control))
    }

    visit.gateway_tells_ann(
      control,
      hex("06 10 02 09 00 10 15 00 08 01 c0 a8 01 14 0e 57"),
      hex("06 10 02 09 00 10 15 00 08 01 64 40 04 01 0e 57"),
    )
  })
}

type Telegram = List<u8> where it.size <= 255

// A connection is a tunnel to the bus, or else one for managing the gateway itself.
data KnxJob { is_tunnel: Bool, channel: u8, status: u8, telegram: Telegram }

fn knx(service: u16, body: [u8]) -> List<u8> {
  concat([[6, 16], service.be_bytes(), u16(6 + body.size).be_bytes(), body])
}

// Returns each kind of message in a connection, as it's written by whoever is at this endpoint.
fn KnxJob.messages_from(self, sender: Str) -> List<List<u8>> {
  own = concat([[8, 1], field_bytes(sender)])
  details = hex(if @is_tunnel { "04 04 02 00" } else { "02 03" })
  data_service: u16 = if @is_tunnel { 0x0420 } else { 0x0310 }
  [
    knx(0x0205, concat([own, own, details])),  // connect
    knx(0x0206, concat([[@channel, 0], own, details])),
    knx(0x0206, [0, @status]),
    knx(data_service, concat([[4, @channel, 0, 0], @telegram])),
    knx(data_service + 1, [4, @channel, 0, @status]),
    knx(0x0207, concat([[@channel, 0], own])),  // heartbeat
    knx(0x0208, [@channel, @status]),
    knx(0x0209, concat([[@channel, 0], own])),  // disconnect
    knx(0x020a, [@channel, @status]),
  ]
}

test "with it, each message of any KNX connection names its sender as its receiver sees them" (
  job: KnxJob,
) {
  with_visit(readme_entries(), (edit visit) => {
    (control, _) = visit.ann_asks_to_connect()
    for at, said in job.messages_from(laptop) {
      visit.ann_tells_gateway(control, said, job.messages_from(control)[at])
    }

    for at, said in job.messages_from("{lamp_address}:3671") {
      visit.gateway_tells_ann(control, said, job.messages_from("{lamp_stand_in}:3671")[at])
    }
  })
}

// ## Several things at once

test "the relay stops cleanly when it's told to" {
  with_relay(() => {
    since = checkpoint()
    send_sigterm()
    expect since.exit_codes() == [0]
  })
}
