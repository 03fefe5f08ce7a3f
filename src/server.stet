// Reads datagrams from the sockets, and sends the replies.

import addr { Endpoint }
import net
import serving
import shared_state
import tasks
import ./plan { Profile }
import ./router { Position, Probe }
import ./session { Finding }
import ./stamp { Stamper }
import ./state { Caller, Message, Shared, State, is_at }
import ./wire { Command, Id, Names, Refusal, Reply, Request }

// The other ports only answer probes. Many routers let in nothing but replies from the port that a
// caller wrote to, so one port carries all the rest.
const main_position = 0

// Only a send to a full socket waits, so more tasks than this would just hold more datagrams.
const tasks_per_socket = 64

const timer_interval = 100ms

// New callers are refused once those that are in could take this much of the process's memory
// limit. Past 75% the shared state's changes begin to panic, and the gap leaves room for its tables
// to double.
const max_memory_percent = 65

const page_size = 4096

data Datagram { sender: net.Peer, bytes: List<u8> }

// A command, with what its stamps showed in their place. A profile or a former caller is none if
// the stamps for it won't do.
type Checked =
  | ask(names: Names, profile: Profile?, has_memory: Bool)
  | move(former: Caller?, profile: Profile?)
  | poll(is_verified: Bool)
  | leave(is_verified: Bool)
  | report(findings: [Finding])
  | send(payload: [u8])
  | malformed

// One of the server's ports.
type Listener { socket: read net.Socket, position: Position, stamper: read Stamper }

// Returns true if it was canceled, and false if a socket failed.
pub fn serve(sockets: [net.Socket]) -> Bool {
  require sockets.size == router.port_count

  claim never uses Udp.reply except [send_to_callers, reply_to_stranger]
  claim never uses send_to_callers except [Listener.handle, run_timers]

  // A request only reaches the state by way of the checks on its sender, its port and its stamps.
  claim never uses Listener.run except [Listener.handle]
  claim never uses apply except [Listener.run]
  claim never uses State.ask except [apply]
  claim never uses State.poll except [apply]
  claim never uses State.leave except [apply]
  claim never uses State.move except [apply]
  claim never uses State.report except [apply]
  claim never uses State.send except [apply]

  // A deadline's news comes from the main port too, or many routers wouldn't let it in.
  claim before keep_time(socket) { identical(socket, sockets[main_position]) }

  stamper = Stamper.new(Clock.monotonic())
  tasks.cancel_when(() => serve_ports(sockets, stamper), () => keep_time(sockets[main_position]))
  tasks.is_canceled()
}

fn serve_ports(sockets: [net.Socket], stamper: Stamper) {
  _ = tasks.map_index(sockets.size, position => {
    Listener { socket: sockets[position], position, stamper }.serve()
    tasks.cancel_siblings()
  })
}

// A panic here ends the process. The timer that caused it would stay first in line, so to carry on
// would leave a server that answers but never meets a deadline.
fn keep_time(socket: net.Socket) {
  while tasks.sleep(timer_interval) is :woke { run_timers(socket) }
}

fn run_timers(socket: net.Socket) {
  claim before send_to_callers(_, messages) {
    last State.run_next_timer returned some(due) and due == messages
  }

  while tasks.yield_now() {
    messages = change((edit state, now) => state.run_next_timer(now))
    send_to_callers(socket, messages else return)
  }
}

// Each datagram is a unit of work, so a panic loses only that one.
fn Listener.serve(self) {
  tasks.workers<Datagram>(
    max_tasks: tasks_per_socket,
    limits: tasks.request_limits,
    () => next_datagram(@socket),
    datagram => @handle(datagram) catch _ {},
  )
}

fn next_datagram(socket: net.Socket) -> tasks.Next<Datagram> {
  var bytes = List<u8>()

  // A longer datagram is dropped.
  match Udp.receive(socket, edit bytes, wire.max_datagram_size) {
    :ok(_, sender) => :ok(Datagram { sender, bytes })
    :refused | :timed_out => :not_yet
    :closed | :canceled | :malformed => :done
  }
}

// Fails only if the key can't be used in time, as during a shutdown. The datagram is then lost.
fn Listener.handle(self, datagram: Datagram) {
  // Every command is run, as its sender's.
  claim if wire.parse(datagram.bytes) is some(request) and request.command is not :probe {
    Listener.run called
  }

  claim before Listener.run(_, caller, route, command) {
    route == datagram.sender
      and route.endpoint() == caller.outside
      and wire.parse(datagram.bytes) == Request { id: caller.id, command }
  }

  claim before Listener.answer_probe(_, caller) { datagram.sender.endpoint() == caller.outside }

  // All that the state answers is sent, except that a report's or a send's own status has to fit.
  claim before send_to_callers(_, messages) {
    last Listener.run returned answer and answer == messages
  }

  claim after Listener.run returned _ { send_to_callers called or reply_to_stranger called }
  claim before reply_to_stranger(_, _, reply) {
    if last Listener.run(_, caller, _, command) returned answer {
      command is :report(_) | :send(_)
        and answer.size == 1
        and answer[0].to == caller
        and reply == wire.encode(caller.id, answer[0].reply)
    }
  }

  // Unless the request has a good stamp, all that's sent unmeasured is a payload on its way to the
  // peer, or a new path, which is the only status that goes to two callers.
  claim before send_to_callers(_, messages) {
    (last Listener.run(_, caller) returned _ and had_good_stamp(caller))
      or is_payload_or_new_path(messages)
  }

  // Anything else is one reply at most, which is measured against the datagram that it answers.
  claim before reply_to_stranger(_, request, _) { request == datagram }
  claim reply_to_stranger.calls.size + send_to_callers.calls.size <= 1

  Request { id, command } = wire.parse(datagram.bytes) else return
  outside = datagram.sender.endpoint() else panic("a UDP sender has an address")
  caller = Caller { outside, id }
  if command is :probe {
    return reply_to_stranger(@socket, datagram, wire.encode(id, @answer_probe(caller)))
  }

  messages = @run(caller, datagram.sender, command) catch Refusal(reason) {
    return reply_to_stranger(@socket, datagram, wire.encode(id, :refused(reason)))
  }

  // These two carry no stamp, so whoever has the address now may not be their sender.
  if command is :report(_) | :send(_) and messages[..] is [status] and status.to == caller {
    return reply_to_stranger(@socket, datagram, wire.encode(id, status.reply))
  }

  send_to_callers(@socket, messages)
}

// Whether the stamps that were last checked show that the caller is at its address.
spec fn had_good_stamp(caller: Caller) -> Bool {
  last Listener.verify returned some(_)
    or (not Listener.verify called and last Listener.holder_of returned holder and holder == caller)
}

spec fn is_payload_or_new_path(messages: [Message]) -> Bool {
  (messages.size == 1 and messages[0].reply is :relayed(_))
    or (messages.size == 2 and every message in messages { message.reply is :confirmed(_) })
}

spec fn is_answer_without_stamp(messages: [Message], caller: Caller) -> Bool {
  (messages.size == 1 and messages[0].to == caller) or is_payload_or_new_path(messages)
}

fn Listener.answer_probe(self, caller: Caller) -> Reply {
  // A stamp is for the port that the probe reached, and the address that it came from.
  claim before Stamper.issue(_, id, probe, _) {
    id == caller.id and probe.position == @position and probe.outside == caller.outside
  }

  probe = Probe { position: @position, outside: caller.outside }
  :seen(probe.outside, @stamper.issue(caller.id, probe, Clock.monotonic()))
}

fn Listener.run(self, caller: Caller, route: net.Peer, command: Command) -> List<Message> {
  proved require route.endpoint() == caller.outside

  // Only the main port takes commands, and each brings what its own stamps gave.
  claim before apply(_, asker, _, checked, _) {
    @position == main_position and asker == caller and is_checked_from(checked, caller, command)
  }

  // It leaves every refusal at that port to `apply`.
  claim if @position == main_position {
    apply called or Listener.verify failed or Listener.holder_of failed
  }

  claim if succeeds { last apply returned answer and identical(answer, result) }
  claim if succeeds {
    had_good_stamp(caller)
      or (command is :report(_) | :send(_) and is_answer_without_stamp(result, caller))
  }

  if @position != main_position { fail Refusal.bad }
  checked: Checked = match command {
    :ask(ask) => :ask(ask.names, @verify(caller, ask.stamps, ask.local), has_memory_for_caller())
    :move(move) =>
      :move(@holder_of(move.old_id, move.old_stamp), @verify(caller, move.stamps, move.local))
    :poll(stamp) => :poll(is_verified: @holder_of(caller.id, stamp) == caller)
    :leave(stamp) => :leave(is_verified: @holder_of(caller.id, stamp) == caller)
    :report(findings) => :report(findings)
    :send(payload) => :send(payload)
    :probe | :malformed => :malformed
  }

  change((edit state, now) => apply(edit state, caller, route, checked, now))
}

spec fn is_checked_from(checked: Checked, caller: Caller, command: Command) -> Bool {
  match (command, checked) {
    (:ask(ask), :ask(names, profile, _)) =>
      names == ask.names and stamps_gave(caller, ask.stamps, ask.local, profile)
    (:move(move), :move(former, profile)) => stamps_gave(caller, move.stamps, move.local, profile)
      and last Listener.holder_of(_, id, shown) returned holder
      and (id, holder) == (move.old_id, former)
      and shown == move.old_stamp
    (:poll(stamp), :poll(is_verified)) | (:leave(stamp), :leave(is_verified)) =>
      last Listener.holder_of(_, id, shown) returned holder
        and (id, is_verified) == (caller.id, holder == caller)
        and shown == stamp
    (:report(findings), :report(given)) => given == findings
    (:send(payload), :send(given)) => given == payload
    (:probe | :malformed, :malformed) => true
    else => false
  }
}

spec fn stamps_gave(caller: Caller, stamps: [Text], local: Endpoint?, profile: Profile?) -> Bool {
  last Listener.verify(_, verified, shown, given_local) returned found
    and (verified, given_local, found) == (caller, local, profile)
    and shown == stamps
}

fn has_memory_for_caller() -> Bool {
  promised = shared_state.read(Shared, state => state.promised_bytes())
  not serving.lasts_past(max_memory_percent, pages: promised.ceil_div(page_size))
}

fn apply(
  edit state: State,
  caller: Caller,
  route: net.Peer,
  command: Checked,
  now: MonotonicTime,
) -> List<Message> fails Refusal {
  proved require route.endpoint() == caller.outside
  proved require if command is :ask(_, profile, _) | :move(_, profile) {
    is_at(caller, route, profile)
  }

  // Only a report or a send is accepted without a good stamp.
  claim if succeeds {
    match command {
      :ask(_, profile, _) | :move(_, profile) => profile is not none
      :poll(is_verified) | :leave(is_verified) => is_verified
      else => is_answer_without_stamp(result, caller)
    }
  }

  // A command makes one ask, leave, move or report at most, and is refused only if its own rule
  // refuses it.
  claim State.ask.calls.size
      + State.leave.calls.size
      + State.move.calls.size
      + State.report.calls.size
    <= 1
  claim fails == match command {
    :ask(_, _, _) => State.ask failed
    :move(_, _) => State.move failed
    :poll(_) => State.poll failed
    :leave(_) => State.leave failed
    :report(_) => State.report failed
    :send(_) => State.send failed
    :malformed => true
  }

  // Otherwise it gets the answer of that rule, as this caller's.
  claim if succeeds {
    match command {
      :ask(names, profile, has_memory) => last State.ask(
        _, asker, _, asked, given, can_grow, at,
      ) returned answer
        and (asker, asked, given, can_grow, at) == (caller, names, profile, has_memory, now)
        and identical(answer, result)
      :move(former, profile) => last State.move(_, from, to, _, given, at) returned answer
        and (from, to, given, at) == (former, caller, profile, now)
        and identical(answer, result)
      :poll(is_verified) => last State.poll(_, asker, given, at) returned answer
        and (asker, given, at) == (caller, is_verified, now)
        and identical(answer, result)
      :leave(is_verified) => last State.leave(_, leaver, given) returned answer
        and (leaver, given) == (caller, is_verified)
        and identical(answer, result)
      :report(findings) => last State.report(_, asker, given) returned answer
        and asker == caller
        and given == findings
        and identical(answer, result)
      :send(payload) => last State.send(_, asker, given) returned answer
        and asker == caller
        and given == payload
        and identical(answer, result)
      :malformed => false
    }
  }

  match command {
    :ask(names, profile, has_memory) => state.ask(caller, route, names, profile, has_memory, now)
    :move(former, profile) => state.move(former, caller, route, profile, now)
    :poll(is_verified) => state.poll(caller, is_verified, now)
    :leave(is_verified) => state.leave(caller, is_verified)
    :report(findings) => state.report(caller, findings)
    :send(payload) => state.send(caller, payload)
    :malformed => fail :bad
  }
}

// The clock is read inside the change, so the state's queues get their times in order.
fn change<R: Owned, E>(rule: pure fn(edit State, MonotonicTime) -> R fails E) -> R fails E {
  shared_state.change(Shared, (state, _) => rule(edit state, Clock.monotonic()))
}

// Returns none unless every stamp is good, and one shows that the caller receives what this port
// sends to its address.
fn Listener.verify(self, caller: Caller, stamps: [Text], local: Endpoint?) -> Profile? {
  claim if succeeds {
    last Stamper.check_all(_, id, shown, _) returned checked
      and id == caller.id
      and shown == stamps
      and if checked is some(probes)
          and probes.has(Probe { position: @position, outside: caller.outside }) {
            result == Profile { outside: caller.outside, local, router: router.classify(probes) }
          } else {
            result is none
          }
  }

  probes = try @stamper.check_all(caller.id, stamps, Clock.monotonic())
  outside = caller.outside
  if not probes.has(Probe { position: @position, outside }) { return none }
  Profile { outside, local, router: router.classify(probes) }
}

// Returns the caller that the stamp was issued to, if it's a good one of this port's for this id.
fn Listener.holder_of(self, id: Id, stamp: Str) -> Caller? {
  claim if succeeds {
    last Stamper.check(_, checked_id, shown, _) returned checked
      and checked_id == id
      and shown == stamp
      and if checked is some(probe) and probe.position == @position {
        result == Caller { outside: probe.outside, id }
      } else {
        result is none
      }
  }

  probe = try @stamper.check(id, stamp, Clock.monotonic())
  if probe.position != @position { return none }
  Caller { outside: probe.outside, id }
}

// The state only has messages for callers whose addresses were verified. A send that fails is one
// more lost datagram, which the protocol allows for.
fn send_to_callers(socket: net.Socket, messages: [Message]) {
  // Each message goes to its own caller's address, with that caller's id.
  claim before Udp.reply(_, to, bytes) {
    messages.get(Udp.reply.calls.size) is some(message)
      and to == message.route
      and to.endpoint() == message.to.outside
      and bytes == wire.encode(message.to.id, message.reply)
  }

  claim Udp.reply.calls.size == messages.size

  for Message { to, route, reply } in messages {
    _ = Udp.reply(socket, route, wire.encode(to.id, reply))
  }
}

// Replies to a sender whose address may be forged. A reply that's no longer than its request is of
// no use for flooding that address.
fn reply_to_stranger(socket: net.Socket, request: Datagram, reply: [u8]) {
  claim before Udp.reply(_, to, bytes) {
    to == request.sender and bytes == reply and bytes.size <= request.bytes.size
  }

  claim Udp.reply.calls.size == if reply.size <= request.bytes.size { 1 } else { 0 }

  if reply.size <= request.bytes.size { _ = Udp.reply(socket, request.sender, reply) }
}
