// relay --listen HOST:PORT --config FILE --data FOLDER
//
// A UDP tunnel relay between an installer's technicians and the hubs in its customers' homes.
// PROTOCOL.md describes what they send.
must only panic explicitly

import cli
import io
import net
import serving
import system
import tasks
import server/rules
import server/saved_state
import ./config { Config }
import ./exchange { Exchange }
import ./sessions
import ./state { database }
import ./wire

data Options is cli.Cli {
  listen: net.Address,  // where hubs, homeowners and technicians dial in
  config: cli.File,     // the JSON file that lists them
  data: cli.File,       // the folder that holds the stand-in addresses
}

// Handles datagrams in the order that they arrive, until it's canceled or the socket fails.
fn receive_datagrams(socket: net.Socket, take exchange: Exchange) {
  var datagram = List<u8>()
  loop {
    datagram.clear()
    match Udp.receive(socket, edit datagram, wire.max_datagram_size) {
      :ok(_, sender) => if exchange.receive(datagram, sender, Clock.monotonic()) is some(out) {
        _ = Udp.reply(socket, out.to, out.bytes)
      }
      :refused | :timed_out => {}
      :closed | :canceled | :malformed => return
    }
  }
}

fn serve(address: net.Address, configuration: Config) -> u8 {
  blocks = database.change(rules.no_caller(), (saved, _) => saved.blocks_for(configuration.homes))
  _serving = serving.begin()
  socket = net.listen_udp(address.host, address.port)
  Console.line("listening on {address}")
  was_told_to_stop = tasks.cancel_when(
    () => {
      receive_datagrams(socket, Exchange(configuration, blocks, Random.bytes(sessions.run_id_size)))
      tasks.is_canceled()
    },
    () => { _ = Signal.wait_for_term() },
  )
  if was_told_to_stop { 0 } else { io.report(1, "relay: the socket failed") }
}

// The exit code is 2 for a bad option or configuration, 3 if the data is in use, 4 if it's damaged,
// and 1 for any other failure.
fn main() -> u8 {
  system.private_file_modes()
  options = cli.read<Options>("relay")
  configuration = config.load(options.config.path())
  with saved_state.Store = database.open_in(options.data.path()) {
    database.upkeep().run(() => serve(options.listen, configuration))
  }
}
