// Reads datagrams from the sockets, and sends the replies.

import net
import shared_state
import tasks
import ./plan { Profile }
import ./router { Position, Probe }
import ./stamp { Stamper }
import ./state { Caller, Message, Shared, State }
import ./wire { Ask, Command, Refusal, Reply, Request }

// The other ports only answer probes. Many routers let in nothing but replies from the port that a
// caller wrote to, so one port carries all the rest.
const main_position = 0

// Only a send to a full socket waits, so more tasks than this would just hold more datagrams.
const tasks_per_socket = 64

const timer_interval = 100ms

data Datagram { sender: net.Peer, bytes: List<u8> }

// One of the server's ports.
type Listener { socket: read net.Socket, position: Position, stamper: read Stamper }

// Returns true if it was canceled, and false if a socket failed.
pub fn serve(sockets: [net.Socket]) -> Bool {
  require sockets.size == router.port_count

  claim never uses Udp.reply except [send_to_callers, reply_to_stranger]

  stamper = Stamper.new(Clock.monotonic())
  tasks.cancel_when(() => serve_ports(sockets, stamper), () => keep_time(sockets[main_position]))
  tasks.is_canceled()
}

fn serve_ports(sockets: [net.Socket], stamper: Stamper) {
  _ = tasks.map_index(sockets.size, position => {
    Listener { socket: sockets[position], position, stamper }.serve()
    tasks.cancel_siblings()
  })
}

// A panic here ends the process. The timer that caused it would stay first in line, so to carry on
// would leave a server that answers but never meets a deadline.
fn keep_time(socket: net.Socket) {
  while tasks.sleep(timer_interval) is :woke { run_timers(socket) }
}

fn run_timers(socket: net.Socket) {
  while tasks.yield_now() {
    messages = change((edit state, now) => state.run_next_timer(now))
    send_to_callers(socket, messages else return)
  }
}

// Each datagram is a unit of work, so a panic loses only that one.
fn Listener.serve(self) {
  tasks.workers<Datagram>(
    max_tasks: tasks_per_socket,
    limits: tasks.request_limits,
    () => next_datagram(@socket),
    datagram => @handle(datagram) catch _ {},
  )
}

fn next_datagram(socket: net.Socket) -> tasks.Next<Datagram> {
  var bytes = List<u8>()

  // A longer datagram is dropped.
  match Udp.receive(socket, edit bytes, wire.max_datagram_size) {
    :ok(_, sender) => :ok(Datagram { sender, bytes })
    :refused | :timed_out => :not_yet
    :closed | :canceled | :malformed => :done
  }
}

// Fails only if the key can't be used in time, as during a shutdown. The datagram is then lost.
fn Listener.handle(self, datagram: Datagram) {
  Request { id, command } = wire.parse(datagram.bytes) else return
  caller = Caller { address: datagram.sender, id }
  if command is :probe {
    return reply_to_stranger(@socket, datagram, wire.encode(id, @answer_probe(caller)))
  }

  messages = @run(caller, command) catch Refusal(reason) {
    return reply_to_stranger(@socket, datagram, wire.encode(id, :refused(reason)))
  }

  send_to_callers(@socket, messages)
}

fn Listener.answer_probe(self, caller: Caller) -> Reply {
  probe = Probe { position: @position, outside: caller.outside() }
  :seen(probe.outside, @stamper.issue(caller.id, probe, Clock.monotonic()))
}

fn Listener.run(self, caller: Caller, command: Command) -> List<Message> {
  if @position != main_position { fail Refusal.bad }
  match command {
    :ask(ask) => {
      profile = @verify(caller, ask)
      change((edit state, now) => state.ask(caller, ask.names, profile, now))
    }
    :poll => change((edit state, now) => state.poll(caller, now))
    :report(findings) => change((edit state, now) => state.report(caller, findings, now))
    :send(payload) => change((edit state, now) => state.send(caller, payload, now))
    :probe | :malformed => fail Refusal.bad
  }
}

// The clock is read inside the change, so the state's queues get their times in order.
fn change<R: Owned, E>(rule: pure fn(edit State, MonotonicTime) -> R fails E) -> R fails E {
  shared_state.change(Shared, (state, _) => rule(edit state, Clock.monotonic()))
}

// Returns none unless every stamp is good, and one shows that the caller receives what this port
// sends to its address.
fn Listener.verify(self, caller: Caller, ask: Ask) -> Profile? {
  var probes = List<Probe>()
  for stamp in ask.stamps {
    probes.push(try @stamper.check(caller.id, stamp, Clock.monotonic()))
  }

  outside = caller.outside()
  if not probes.has(Probe { position: @position, outside }) { return none }
  Profile { outside, local: ask.local, router: router.classify(probes) }
}

// The state only has messages for callers whose addresses were verified. A send that fails is one
// more lost datagram, which the protocol allows for.
fn send_to_callers(socket: net.Socket, messages: [Message]) {
  for Message { to, reply } in messages {
    _ = Udp.reply(socket, to.address, wire.encode(to.id, reply))
  }
}

// Replies to a sender whose address may be forged. A reply that's no longer than its request is of
// no use for flooding that address.
fn reply_to_stranger(socket: net.Socket, request: Datagram, reply: [u8]) {
  claim before Udp.reply(_, to, bytes) { to == request.sender and bytes.size <= request.bytes.size }

  if reply.size <= request.bytes.size { _ = Udp.reply(socket, request.sender, reply) }
}
