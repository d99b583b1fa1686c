// Starting and stopping. The scenes on what a running relay does are in scenes/, by topic.
import server/scenarios { checkpoint, power_loss, send_sigterm, start }
import ./client { devices, show_devices }
import ./scenes/helpers {
  ask, config_file, first_run_in, hub_with, lamp_address, options_for, restart, visitor, with_relay,
}

with scenarios

test "the relay stops cleanly when it's told to" {
  with_relay(() => {
    since = checkpoint()
    send_sigterm()
    expect since.exit_codes() == [0]
  })
}

// ## The data folder

// Oak's lamp has been given 100.64.4.1, the relay has stopped, and elm has been added above oak.
fn with_elm_added(scene: fn()) {
  with_relay(["oak"], () => {
    _ = hub_with("oak", [("lamp", "192.168.1.20")])
    send_sigterm()
    scenarios.write_file("relay.json", config_file(["elm", "oak"], ""))
    scene()
  })
}

fn expect_lamp_kept_its_stand_in() {
  _ = hub_with("elm", [("lock", "192.168.1.20")])
  _ = hub_with("oak", [("lamp", "192.168.1.20")])
  var ann = visitor("ann", ["elm", "oak"])
  expect ask(edit ann, show_devices("oak")) == devices([("lamp", "192.168.1.20", "100.64.4.1")])
  expect ask(edit ann, show_devices("elm")) == devices([("lock", "192.168.1.20", "100.64.8.1")])
}

fn whole_disk() -> (Map<Text, List<u8>>, Map<Text, Bool>) {
  scenarios.main_host().edit_disk(disk => (copy disk.files, copy disk.folders))
}

// Expects the relay to exit with 2, log each of these words, and leave the disk as it was.
fn expect_no_start(options: [Text], words: [Str]) {
  (before, since) = (whole_disk(), checkpoint())
  start(options)
  expect since.exit_codes() == [2]
  for word in words { expect since.was_logged(word) }
  expect whole_disk() == before
}

test "the relay doesn't start with a mistyped or an empty data folder" {
  with_elm_added(() => {
    scenarios.main_host().edit_disk(disk => { disk.folders["empty"] = true })
    scenarios.write_file("other/state.json", "\{}")
    for folder in ["dta", "data/data", "empty", "other", "relay.json"] {
      expect_no_start(options_for(folder), [folder, "--first-run"])
    }

    restart()
    expect_lamp_kept_its_stand_in()
  })
}

test "--first-run is refused in a folder that has the relay's data, or only part of it" {
  with_elm_added(() => {
    expect_no_start(first_run_in("data"), ["data already"])
    restart()
    expect_lamp_kept_its_stand_in()

    power_loss()
    expect_no_start(first_run_in("data"), ["data already"])
    scenarios.remove_file("data/state.0")
    expect_no_start(first_run_in("data"), ["data already"])
  })
}

test "--first-run starts afresh in a folder that only has other files" {
  with_elm_added(() => {
    scenarios.write_file("other/state.json", "\{}")
    start(first_run_in("other"))
    _ = hub_with("elm", [("lock", "192.168.1.20")])
    var ann = visitor("ann", ["elm"])
    expect ask(edit ann, show_devices("elm")) == devices([("lock", "192.168.1.20", "100.64.4.1")])
  })
}

test "a first run whose port is taken has still created its data" {
  with_relay(["oak"], autostart: false, () => {
    scenarios.udp_listen_at("another program", 8090)
    since = checkpoint()
    start(first_run_in("data"))
    expect since.exit_codes() == [1]

    scenarios.close("another program")
    expect_no_start(first_run_in("data"), ["data already"])
    restart()
    _ = hub_with("oak", [("lamp", lamp_address)])
  })
}

test "DATA_THERE=1 refuses missing data even on a first run" {
  with_elm_added(() => {
    expect_no_start(first_run_in("dta") + ["DATA_THERE=1"], ["DATA_THERE"])
    restart()
    expect_lamp_kept_its_stand_in()
  })
}

type Fate = kept | emptied | lost

test "whichever of its files are lost or emptied, a relay that starts has its old stand-ins" {
  with_elm_added(() => {
    var is_whole = true
    for path in whole_disk().0.keys().filter(name => name.starts_with("data/")) {
      match each(Fate.all) {
        :kept => continue
        :emptied => scenarios.write_file(path, [])
        :lost => scenarios.remove_file(path)
      }

      is_whole = false
    }

    since = checkpoint()
    restart()
    match since.exit_codes() {
      [] => expect_lamp_kept_its_stand_in()
      codes => expect codes is [2] | [4] and not is_whole  // The data is missing, or damaged.
    }
  })
}
