// Starts the introducer on its UDP ports, and runs it until it's told to stop.

import cli
import io
import net
import serving
import tasks
import ./router
import ./server
import ./state { Shared }

// Introduces callers to each other over UDP, and relays for those that can't connect directly.
data Options is cli.Cli {
  host: net.Host,  // the address to listen on
  port: net.Port,  // the first of the four UDP ports in a row to listen on
} where 1 <= port.number() <= 65_536 - router.port_count, "--port has to be from 1 to 65532"

// The exit code is 2 for a bad option, and 1 for any other failure.
fn main() -> u8 {
  Options { host, port: first } = cli.read<Options>("introducer") catch e { return cli.report(e) }
  _serving = serving.begin()
  var sockets = List<net.Socket>()
  for position in 0..router.port_count {
    port = net.Port.of(first.number() + position) else panic("Options leaves room for every port")
    sockets.push(net.listen_udp(host, port) catch e { return io.report(1, "introducer: {e}") })
  }

  Console.line("ready")
  with Shared = state.new() {
    was_told_to_stop =
      tasks.cancel_when(() => server.serve(sockets), () => { _ = Signal.wait_for_term() })
    if was_told_to_stop { 0 } else { io.report(1, "introducer: a socket failed") }
  }
}
