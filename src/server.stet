// Reads datagrams from the sockets, and sends the replies.

import net
import tasks
import ./router { Position, Probe }
import ./stamp { Stamper }
import ./wire

// Only a send to a full socket waits, so more tasks than this would just hold more datagrams.
const tasks_per_socket = 64

data Datagram { sender: net.Peer, bytes: List<u8> }

// One of the server's ports.
type Listener { socket: read net.Socket, position: Position, stamper: read Stamper }

// Returns true if it was canceled, and false if a socket failed.
pub fn serve(sockets: [net.Socket]) -> Bool {
  require sockets.size == router.port_count

  stamper = Stamper.new(Clock.monotonic())
  _ = tasks.map_index(sockets.size, position => {
    Listener { socket: sockets[position], position, stamper }.serve()
    tasks.cancel_siblings()
  })

  tasks.is_canceled()
}

// Each datagram is a unit of work, so a panic loses only that one.
fn Listener.serve(self) {
  tasks.workers<Datagram>(
    max_tasks: tasks_per_socket,
    limits: tasks.request_limits,
    () => next_datagram(@socket),
    datagram => @handle(datagram) catch _ {},
  )
}

fn next_datagram(socket: net.Socket) -> tasks.Next<Datagram> {
  var bytes = List<u8>()

  // A longer datagram is dropped.
  match Udp.receive(socket, edit bytes, wire.max_datagram_size) {
    :ok(_, sender) => :ok(Datagram { sender, bytes })
    :refused | :timed_out => :not_yet
    :closed | :canceled | :malformed => :done
  }
}

// Fails only if the key can't be used in time, as during a shutdown. The datagram is then lost.
fn Listener.handle(self, datagram: Datagram) {
  request = wire.parse(datagram.bytes) else return
  outside = datagram.sender.endpoint() else panic("a UDP sender has an address")
  reply: wire.Reply = match request.command {
    :probe => {
      probe = Probe { position: @position, outside }
      :seen(outside, @stamper.issue(request.id, probe, Clock.monotonic()))
    }
    :malformed => :bad
  }

  reply_to_stranger(@socket, datagram, wire.encode(request.id, reply))
}

// Replies to a sender whose address may be forged. A reply that's no longer than its request is of
// no use for flooding that address.
fn reply_to_stranger(socket: net.Socket, request: Datagram, reply: [u8]) {
  claim before Udp.reply(_, to, bytes) { to == request.sender and bytes.size <= request.bytes.size }

  // A send that fails is one more lost datagram, and the caller will try again.
  if reply.size <= request.bytes.size { _ = Udp.reply(socket, request.sender, reply) }
}
