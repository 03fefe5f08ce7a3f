// These tests run the real main on a simulated network and clock. This file has the helpers that
// they share, and the tests of starting, stopping and probing. Each other topic has a main_*.tests.
import codec
import server/scenarios {
  checkpoint, close, run_command, send_sigterm, udp_connect_to, udp_listen_at, wait, write_bytes,
}
import ./wire

with scenarios

const ports: [net.Port; 4] = [8090, 8091, 8092, 8093]

pub fn with_server(scenario: fn()) {
  scenarios.run(main, settings: ["--host", "127.0.0.1", "--port", "8090"], scenario)
}

// Sends a datagram from the named socket to one of the server's ports, unless it's empty. Returns
// the next one that arrives, or "" if none does.
pub fn send(socket: Str, text: Str, position: Int = 0) -> Text {
  udp_connect_to(socket, ports[position])
  write_bytes(socket, text, 100ms).bytes().utf8_lossy()
}

pub fn id_of(name: Str) -> Text { codec.hex(name).pad_start(32, '0') }

pub fn probe(socket: Str, id: Str, position: Int) -> Text {
  send(socket, "probe {id}".pad_end(wire.min_probe_size), position)
}

pub fn receive(socket: Str) -> Text { send(socket, "") }

// Probes as if from behind a router, which gives the server's ports these outside ports in turn.
// The caller's own name then stands for the first of them. Returns the stamps.
pub fn probe_from(name: Str, outside_ports: [Int]) -> Text {
  var stamps = List<Text>()
  for position, port in outside_ports {
    socket = if port == outside_ports[0] { copy name } else { "{name}-{port}" }
    if position == 0 or socket != name {
      udp_listen_at(socket, net.Port.of(port) else panic("no port"))
    }

    stamps.push(probe(socket, id_of(name), position).words().last() else panic("no stamp"))
  }

  stamps.join(" ")
}

// Sends a request with the named caller's id, and returns the reply without that id.
pub fn call(name: Str, verb: Str, arguments: Str = "") -> Text {
  without_id(name, send(name, "{verb} {id_of(name)} {arguments}"))
}

// Pads a report or a send, so that its sender's status fits unless that's a long plan.
pub fn call_padded(name: Str, verb: Str, arguments: Str) -> Text {
  call(name, verb, arguments.pad_end(256))
}

pub fn next_for(name: Str) -> Text { without_id(name, receive(name)) }

pub fn without_id(name: Str, reply: Str) -> Text {
  expect reply == "" or reply.words().get(1) == id_of(name)
  reply.replace(" {id_of(name)}", "")
}

// Probes the first port from the socket, with the named caller's id. Nothing may be left unread.
pub fn new_stamp(socket: Str, name: Str) -> Text {
  seen = probe(socket, id_of(name), 0)
  expect seen.starts_with("seen ")
  seen.words().last() else panic("no stamp")
}

// Keeps in touch, and returns the reply.
pub fn poll(name: Str) -> Text { call(name, "poll", new_stamp(name, name)) }

pub fn leave(name: Str) -> Text { call(name, "leave", new_stamp(name, name)) }

// Waits until this many seconds after `start`, which is a checkpoint's time.
pub fn wait_until(start: Int, seconds: Int) {
  left = start + 1000 * seconds - checkpoint().at
  expect left >= 0
  wait(Duration.from_ms(left))
}

pub fn discard_unread(name: Str) {
  while receive(name) != "" {}
}

// Probes from behind a fixed router, and asks.
pub fn ask(name: Str, peer: Str, port: Int) -> Text {
  call(name, "ask", "{name} {peer} - {probe_from(name, [port; 4])}")
}

pub fn climbing_from(port: Int) -> List<Int> { List.filled_by(4, position => port + position) }

// A move's arguments, with a new stamp for `former`, and probes from these ports as `name`.
pub fn move_from(former: Str, name: Str, outside_ports: [Int], local: Str = "-") -> Text {
  "{id_of(former)} {new_stamp(former, former)} {local} {probe_from(name, outside_ports)}"
}

// Gives ann and bob a plan of two attempts, between their local and their outside addresses.
pub fn introduce_neighbors() {
  _ = call("ann", "ask", "ann bob 10.0.0.2:7 {probe_from("ann", [4000; 4])}")
  expect call("bob", "ask", "bob ann 10.0.0.3:7 {probe_from("bob", [5000; 4])}").starts_with("plan")
  expect next_for("ann").starts_with("plan")
}

pub fn relay_neighbors() {
  introduce_neighbors()
  expect call("bob", "report", "1=failed 2=failed") == "relay" and next_for("ann") == "relay"
}

// Gives ann, whose router steps, and bob a plan of eleven attempts. Returns ann's.
pub fn introduce_with_long_plan() -> Text {
  _ = call("ann", "ask", "ann bob - {probe_from("ann", [20_000, 20_001, 20_002, 20_003])}")
  expect ask("bob", "ann", 30_000).starts_with("plan")
  anns_plan = next_for("ann")
  expect anns_plan.starts_with("plan stepping+1 fixed ") and anns_plan.count(",") == 11
  anns_plan
}

// How far ann has got with bob.
pub type Progress = waiting | refresh | found | trying | direct | relay

pub fn bring_ann_to(progress: Progress) {
  if progress is :waiting {
    _ = ask("ann", "bob", 20_000)
    return
  }

  if progress is :refresh | :found {
    (first, second) = if progress is :refresh { ("ann", "bob") } else { ("bob", "ann") }
    (firsts_port, seconds_port) = if progress is :refresh {
      (20_000, 30_000)
    } else {
      (30_000, 20_000)
    }

    _ = call(first, "ask", "{first} {second} - {probe_from(first, climbing_from(firsts_port))}")
    wait(1100ms)
    expect ask(second, first, seconds_port) == "found" and next_for(first) == "refresh"
    return
  }

  _ = introduce_with_long_plan()
  if progress is :direct {
    _ = call("ann", "report", "1=30000")
    _ = call("bob", "report", "1=20004")
  }

  if progress is :relay { wait(11s) }
  discard_unread("ann")
}

// Ann asks from behind a stepping router, and keeps in touch. Returns when she asked.
pub fn keep_ann_waiting(seconds: Int) -> Int {
  _ = call("ann", "ask", "ann bob - {probe_from("ann", climbing_from(20_000))}")
  start = checkpoint().at
  for second in 0..seconds by 5 {
    wait_until(start, second + 1)
    expect poll("ann") == "waiting stepping+1"
  }

  wait_until(start, seconds)
  start
}

// Ann's plan and bob's, if her probes were seen from this port up.
pub fn plans_from(port: Int) -> (Text, Text) {
  tried = List.filled_by(10, n => port + 4 + n) + [port]
  anns_pairs = tried.map(anns => "127.0.0.1:{anns},127.0.0.1:30000")
  bobs_pairs = tried.map(anns => "127.0.0.1:30000,127.0.0.1:{anns}")
  ("plan stepping+1 fixed {anns_pairs.join(" ")}", "plan fixed stepping+1 {bobs_pairs.join(" ")}")
}

test "each port tells a caller the address that it sees" {
  with_server(() => {
    udp_listen_at("ann", 4000)
    id = id_of("ann")
    for position in 0..4 {
      expect probe("ann", id, position).starts_with("seen {id} 127.0.0.1:4000 {position},")
    }
  })
}

test "a probe that's too short to cover its reply is refused" {
  with_server(() => {
    id = id_of("ann")
    expect send("ann", "probe {id}".pad_end(255)) == "bad {id}"
  })
}

test "a datagram that isn't a request gets no reply" {
  with_server(() => {
    id = id_of("ann")
    for text in ["hello", "probe", "probe 12", "bad {id}", "seen {id} 127.0.0.1:4000"] {
      expect send("ann", text.pad_end(300)) == ""
    }
  })
}

test "the first port has to leave room for the others" {
  scenarios.run(main, autostart: false, () => {
    result = run_command("--host 127.0.0.1 --port 65533")
    expect result.exit_code == 2 and result.stderr.contains("--port has to be from 1 to 65532")
  })
}

test "a shutdown is prompt and clean" {
  with_server(() => {
    since = checkpoint()
    send_sigterm()
    expect since.exit_codes() == [0] and checkpoint().at - since.at < 1000
  })
}
