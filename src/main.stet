// relay --listen HOST:PORT --config FILE --data FOLDER [--first-run]
//
// A UDP tunnel relay between an installer's technicians and the hubs in its customers' homes.
// PROTOCOL.md describes what they send.
must only panic explicitly

import cli
import io
import net
import serving
import system
import tasks
import server/rules
import server/saved_state
import ./config { Config }
import ./conversations
import ./data_folder
import ./exchange { Exchange, Save }
import ./sessions { Datagram }
import ./stand_ins { Block }
import ./state { database }
import ./wire

data Options is cli.Cli {
  listen: net.Address,  // where hubs, homeowners and technicians dial in
  config: cli.File,     // the JSON file that lists them
  data: cli.File,       // the folder that holds the stand-in addresses
  first_run: Bool,      // start with no data, in a folder that has none yet
}

shared port SharedExchange = Exchange { receive, next_save, finish_save }

// Only these two functions send, and each sends just what the exchange last gave it.
claim never uses Udp except [net.listen_udp, Udp.receive, Udp.reply, Udp.close]
claim never uses Udp.reply_all
claim never uses Udp.reply except [receive_datagrams, save_and_answer]

spec fn is_datagram(datagram: Datagram?, to: net.Peer, bytes: [u8]) -> Bool {
  datagram is some(out) and out.to == to and out.bytes == bytes
}

// Like any datagram, one that can't be sent is lost, and its sender has to ask again.
fn send_if_any(socket: net.Socket, datagram: Datagram?) {
  if datagram is some(out) { _ = Udp.reply(socket, out.to, out.bytes) }
}

// Handles datagrams in the order that they arrive. Returns true if it was canceled, and false if
// the socket failed.
fn receive_datagrams(socket: net.Socket) -> Bool {
  claim before SharedExchange.receive(_, from, _) {
    last Udp.receive returned :ok(_, peer) and peer == from
  }

  claim before Udp.reply(_, to, bytes) {
    last SharedExchange.receive returned out and is_datagram(out, to, bytes)
  }

  var datagram = List<u8>()
  loop {
    datagram.clear()
    match Udp.receive(socket, edit datagram, wire.max_datagram_size) {
      :ok(_, sender) =>
        send_if_any(socket, SharedExchange.receive(datagram, sender, Clock.monotonic()))
      :refused | :timed_out => {}
      :closed | :canceled | :malformed => return tasks.is_canceled()
    }
  }
}

// Saves new stand-ins in a task of its own, so that no packet waits for the disk. It makes one save
// at a time, so a home's blocks come back in order.
fn save_stand_ins(socket: net.Socket) {
  tasks.workers<Save>(
    max_tasks: 1,
    () => exchange.save_added.wait_for_item(() => SharedExchange.next_save()),
    save => save_and_answer(socket, save),
  )
}

fn save_and_answer(socket: net.Socket, save: Save) {
  claim before Udp.reply(_, to, bytes) {
    last SharedExchange.finish_save returned out and is_datagram(out, to, bytes)
  }

  block = try_to_save(save)
  send_if_any(socket, SharedExchange.finish_save(save, block, Clock.monotonic()))
}

fn try_to_save(save: Save) -> Block? {
  database.change(rules.no_caller(), (saved, _) => saved.assign(save.home, save.serials)) catch e {
    Log.line("can't save the stand-ins of {save.home}: {e}")
    none
  }
}

fn serve(address: net.Address, configuration: Config) -> u8 {
  blocks = database.change(rules.no_caller(), (saved, _) => saved.blocks_for(configuration.homes))
  _serving = serving.begin()
  socket = net.listen_udp(address.host, address.port)
  Console.line("listening on {address}")
  run_id = Random.bytes(sessions.run_id_size)
  with SharedExchange = Exchange(configuration, blocks, run_id, conversations.random_port()) {
    was_told_to_stop = tasks.cancel_when(
      () => tasks.cancel_when(() => receive_datagrams(socket), () => save_stand_ins(socket)),
      () => { _ = Signal.wait_for_term() },
    )
    if was_told_to_stop { 0 } else { io.report(1, "relay: the socket failed") }
  }
}

// The exit code is 2 for a bad option or configuration or missing data, 3 if the data is in use, 4
// if it's damaged, and 1 for any other failure.
pub fn main() -> u8 {
  system.private_file_modes()
  options = cli.read<Options>("relay")
  configuration = config.load(options.config.path())
  if data_folder.objection_to(options.data.path(), options.first_run) is some((code, reason)) {
    return io.report(code, "relay: {reason}")
  }

  with saved_state.Store = database.open_in(options.data.path()) {
    database.upkeep().run(() => serve(options.listen, configuration))
  }
}
