// relay --listen HOST:PORT --config FILE
//
// A UDP tunnel relay between an installer's technicians and the hubs in its customers' homes.
// PROTOCOL.md describes what they send.
must only panic explicitly

import cli
import io
import net
import serving
import tasks
import ./config
import ./exchange { Exchange }
import ./sessions
import ./wire

data Options is cli.Cli {
  listen: net.Address,  // where hubs, homeowners and technicians dial in
  config: cli.File,     // the JSON file that lists them
}

// Handles datagrams in the order that they arrive, until it's canceled or the socket fails.
fn serve(socket: net.Socket, take exchange: Exchange) {
  var datagram = List<u8>()
  loop {
    datagram.clear()
    match Udp.receive(socket, edit datagram, wire.max_datagram_size) {
      :ok(_, sender) => if exchange.receive(datagram, sender, Clock.monotonic()) is some(out) {
        _ = Udp.reply(socket, out.to, out.bytes)
      }
      :refused | :timed_out => {}
      :closed | :canceled | :malformed => return
    }
  }
}

// The exit code is 2 for a bad option or configuration, and 1 for any other failure.
fn main() -> u8 {
  options = cli.read<Options>("relay")
  configuration = config.load(options.config.path())
  _serving = serving.begin()
  socket = net.listen_udp(options.listen.host, options.listen.port)
  Console.line("listening on {options.listen}")
  was_told_to_stop = tasks.cancel_when(
    () => {
      serve(socket, Exchange(configuration, Random.bytes(sessions.run_id_size)))
      tasks.is_canceled()
    },
    () => { _ = Signal.wait_for_term() },
  )
  if was_told_to_stop { 0 } else { io.report(1, "relay: the socket failed") }
}
