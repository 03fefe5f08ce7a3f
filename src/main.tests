// These tests run the real main on a simulated network and clock.
import codec
import server/scenarios {
  checkpoint, close, run_command, send_sigterm, udp_connect_to, udp_listen_at, wait, write_bytes,
}
import ./wire

with scenarios

const ports: [net.Port; 4] = [8090, 8091, 8092, 8093]

pub fn with_server(scenario: fn()) {
  scenarios.run(main, settings: ["--host", "127.0.0.1", "--port", "8090"], scenario)
}

// Sends a datagram from the named socket to one of the server's ports, unless it's empty. Returns
// the next one that arrives, or "" if none does.
pub fn send(socket: Str, text: Str, position: Int = 0) -> Text {
  udp_connect_to(socket, ports[position])
  write_bytes(socket, text, 100ms).bytes().utf8_lossy()
}

pub fn id_of(name: Str) -> Text { codec.hex(name).pad_start(32, '0') }

pub fn probe(socket: Str, id: Str, position: Int) -> Text {
  send(socket, "probe {id}".pad_end(wire.min_probe_size), position)
}

pub fn receive(socket: Str) -> Text { send(socket, "") }

// Probes as if from behind a router, which gives the server's ports these outside ports in turn.
// The caller's own name then stands for the first of them. Returns the stamps.
pub fn probe_from(name: Str, outside_ports: [Int]) -> Text {
  var stamps = List<Text>()
  for position, port in outside_ports {
    socket = if port == outside_ports[0] { copy name } else { "{name}-{port}" }
    if position == 0 or socket != name {
      udp_listen_at(socket, net.Port.of(port) else panic("no port"))
    }

    stamps.push(probe(socket, id_of(name), position).words().last() else panic("no stamp"))
  }

  stamps.join(" ")
}

// Sends a request with the named caller's id, and returns the reply without that id.
pub fn call(name: Str, verb: Str, arguments: Str = "") -> Text {
  without_id(name, send(name, "{verb} {id_of(name)} {arguments}"))
}

// Pads a report or a send, so that its sender's status fits unless that's a long plan.
pub fn call_padded(name: Str, verb: Str, arguments: Str) -> Text {
  call(name, verb, arguments.pad_end(256))
}

pub fn next_for(name: Str) -> Text { without_id(name, receive(name)) }

pub fn without_id(name: Str, reply: Str) -> Text {
  expect reply == "" or reply.words().get(1) == id_of(name)
  reply.replace(" {id_of(name)}", "")
}

// Probes the first port from the socket, with the named caller's id. Nothing may be left unread.
pub fn new_stamp(socket: Str, name: Str) -> Text {
  seen = probe(socket, id_of(name), 0)
  expect seen.starts_with("seen ")
  seen.words().last() else panic("no stamp")
}

// Keeps in touch, and returns the reply.
pub fn poll(name: Str) -> Text { call(name, "poll", new_stamp(name, name)) }

pub fn leave(name: Str) -> Text { call(name, "leave", new_stamp(name, name)) }

// Waits until this many seconds after `start`, which is a checkpoint's time.
pub fn wait_until(start: Int, seconds: Int) {
  left = start + 1000 * seconds - checkpoint().at
  expect left >= 0
  wait(Duration.from_ms(left))
}

pub fn discard_unread(name: Str) {
  while receive(name) != "" {}
}

// Probes from behind a fixed router, and asks.
pub fn ask(name: Str, peer: Str, port: Int) -> Text {
  call(name, "ask", "{name} {peer} - {probe_from(name, [port; 4])}")
}

pub fn climbing_from(port: Int) -> List<Int> { List.filled_by(4, position => port + position) }

// A move's arguments, with a new stamp for `former`, and probes from these ports as `name`.
pub fn move_from(former: Str, name: Str, outside_ports: [Int], local: Str = "-") -> Text {
  "{id_of(former)} {new_stamp(former, former)} {local} {probe_from(name, outside_ports)}"
}

// Gives ann and bob a plan of two attempts, between their local and their outside addresses.
pub fn introduce_neighbors() {
  _ = call("ann", "ask", "ann bob 10.0.0.2:7 {probe_from("ann", [4000; 4])}")
  expect call("bob", "ask", "bob ann 10.0.0.3:7 {probe_from("bob", [5000; 4])}").starts_with("plan")
  expect next_for("ann").starts_with("plan")
}

pub fn relay_neighbors() {
  introduce_neighbors()
  expect call("bob", "report", "1=failed 2=failed") == "relay" and next_for("ann") == "relay"
}

// Gives ann, whose router steps, and bob a plan of eleven attempts. Returns ann's.
pub fn introduce_with_long_plan() -> Text {
  _ = call("ann", "ask", "ann bob - {probe_from("ann", [20_000, 20_001, 20_002, 20_003])}")
  expect ask("bob", "ann", 30_000).starts_with("plan")
  anns_plan = next_for("ann")
  expect anns_plan.starts_with("plan stepping+1 fixed ") and anns_plan.count(",") == 11
  anns_plan
}

// How far ann has got with bob.
pub type Progress = waiting | refresh | found | trying | direct | relay

pub fn bring_ann_to(progress: Progress) {
  if progress is :waiting {
    _ = ask("ann", "bob", 20_000)
    return
  }

  if progress is :refresh | :found {
    (first, second) = if progress is :refresh { ("ann", "bob") } else { ("bob", "ann") }
    (firsts_port, seconds_port) = if progress is :refresh {
      (20_000, 30_000)
    } else {
      (30_000, 20_000)
    }

    _ = call(first, "ask", "{first} {second} - {probe_from(first, climbing_from(firsts_port))}")
    wait(1100ms)
    expect ask(second, first, seconds_port) == "found" and next_for(first) == "refresh"
    return
  }

  _ = introduce_with_long_plan()
  if progress is :direct {
    _ = call("ann", "report", "1=30000")
    _ = call("bob", "report", "1=20004")
  }

  if progress is :relay { wait(11s) }
  discard_unread("ann")
}

// Ann asks from behind a stepping router, and keeps in touch. Returns when she asked.
pub fn keep_ann_waiting(seconds: Int) -> Int {
  _ = call("ann", "ask", "ann bob - {probe_from("ann", climbing_from(20_000))}")
  start = checkpoint().at
  for second in 0..seconds by 5 {
    wait_until(start, second + 1)
    expect poll("ann") == "waiting stepping+1"
  }

  wait_until(start, seconds)
  start
}

// Ann's plan and bob's, if her probes were seen from this port up.
pub fn plans_from(port: Int) -> (Text, Text) {
  tried = List.filled_by(10, n => port + 4 + n) + [port]
  anns_pairs = tried.map(anns => "127.0.0.1:{anns},127.0.0.1:30000")
  bobs_pairs = tried.map(anns => "127.0.0.1:30000,127.0.0.1:{anns}")
  ("plan stepping+1 fixed {anns_pairs.join(" ")}", "plan fixed stepping+1 {bobs_pairs.join(" ")}")
}

test "each port tells a caller the address that it sees" {
  with_server(() => {
    udp_listen_at("ann", 4000)
    id = id_of("ann")
    for position in 0..4 {
      expect probe("ann", id, position).starts_with("seen {id} 127.0.0.1:4000 {position},")
    }
  })
}

test "a probe that's too short to cover its reply is refused" {
  with_server(() => {
    id = id_of("ann")
    expect send("ann", "probe {id}".pad_end(255)) == "bad {id}"
  })
}

test "a datagram that isn't a request gets no reply" {
  with_server(() => {
    id = id_of("ann")
    for text in ["hello", "probe", "probe 12", "bad {id}", "seen {id} 127.0.0.1:4000"] {
      expect send("ann", text.pad_end(300)) == ""
    }
  })
}

test "a caller that asks first waits, and is told its router's type" {
  with_server(() => {
    callers: List<(Text, List<Int>, Text)> = [
      ("ann", [4000, 4000, 4000, 4000], "fixed"),
      ("bob", [5000, 5002, 5004, 5006], "stepping+2"),
      ("cy", [6000, 31_000, 2000, 45_000], "random"),
      ("di", [7000, 7001], "unknown"),
    ]
    for (name, outside_ports, router) in callers {
      stamps = probe_from(name, outside_ports)
      expect call(name, "ask", "{name} zed - {stamps}") == "waiting {router}"
      expect poll(name) == "waiting {router}"
    }
  })
}

test "two callers that ask for each other get mirrored plans, and can ask for them again" {
  with_server(() => {
    anns_ask = "ann bob 192.168.0.2:7 {probe_from("ann", [4000; 4])}"
    bobs_ask = "bob ann 192.168.0.3:7 {probe_from("bob", [5000, 5001])}"
    anns_plan = "plan fixed unknown 192.168.0.2:7,192.168.0.3:7 127.0.0.1:4000,127.0.0.1:5000"
    bobs_plan = "plan unknown fixed 192.168.0.3:7,192.168.0.2:7 127.0.0.1:5000,127.0.0.1:4000"
    expect call("ann", "ask", anns_ask) == "waiting fixed"
    expect call("bob", "ask", bobs_ask) == bobs_plan
    expect next_for("ann") == anns_plan

    expect poll("ann") == anns_plan
    expect call("bob", "ask", bobs_ask) == bobs_plan
    expect next_for("ann") == ""
  })
}

test "a stepping router's next ports are in both plans, whichever caller asks first" {
  is_ann_first = each(true, false)
  with_server(() => {
    anns_ask = "ann bob - {probe_from("ann", [4000, 4002, 4004, 4006])}"
    tried = [4008, 4010, 4012, 4014, 4016, 4018, 4020, 4022, 4024, 4026, 4000]
    if is_ann_first { _ = call("ann", "ask", anns_ask) }
    bobs_answer = ask("bob", "ann", 5000)
    anns_plan = if is_ann_first { next_for("ann") } else { call("ann", "ask", anns_ask) }
    bobs_plan = if is_ann_first { bobs_answer } else { next_for("bob") }
    anns_pairs = tried.map(port => "127.0.0.1:{port},127.0.0.1:5000")
    bobs_pairs = tried.map(port => "127.0.0.1:5000,127.0.0.1:{port}")
    expect anns_plan == "plan stepping+2 fixed {anns_pairs.join(" ")}"
    expect bobs_plan == "plan fixed stepping+2 {bobs_pairs.join(" ")}" and poll("bob") == bobs_plan
  })
}

test "two ports' stamps get no prediction, even if they're repeated, or more come later" {
  with_server(() => {
    stamps = probe_from("ann", [4000, 4001, 4002, 4003])
    two = stamps.words().list()[..2].join(" ")
    expect call("ann", "ask", "ann bob - {two} {two}") == "waiting unknown"
    expect call("ann", "ask", "ann bob - {stamps}") == "waiting unknown"
    expect ask("bob", "ann", 5000) == "plan fixed unknown 127.0.0.1:5000,127.0.0.1:4000"
    expect next_for("ann") == "plan unknown fixed 127.0.0.1:4000,127.0.0.1:5000"
  })
}

test "a waiting caller keeps its place, and its id keeps its names" {
  with_server(() => {
    stamps = probe_from("ann", [4000; 4])
    expect call("ann", "ask", "ann bob - {stamps}") == "waiting fixed"
    expect call("eve", "ask", "ann bob - {probe_from("eve", [6000; 4])}") == "refused taken"
    expect call("ann", "ask", "ann cy - {stamps}") == "refused id_in_use"
    expect ask("bob", "ann", 5000) == "plan fixed fixed 127.0.0.1:5000,127.0.0.1:4000"
  })
}

test "an ask needs fresh stamps of its own, with one from its address at the main port" {
  with_server(() => {
    stamps = probe_from("ann", [4000; 4])
    id = id_of("ann")
    expect send("eve", "ask {id} ann bob - {stamps}") == "refused {id} unverified"
    expect call("ann", "ask", "ann bob - {stamps} x") == "refused unverified"
    expect call("ann", "ask", "ann bob - {stamps.words().list()[1..].join(" ")}")
      == "refused unverified"
    expect send("ann", "ask {id} ann bob - {stamps}", position: 1) == "bad {id}"
    wait(20s)
    expect call("ann", "ask", "ann bob - {stamps}") == "refused unverified"
    expect poll("ann") == "gone"
  })
}

test "a poll needs one stamp, which lasts 20 seconds" {
  with_server(() => {
    start = checkpoint().at
    stamps = probe_from("ann", [4000; 4])
    [first, second, ..] = stamps.words().list()[..] else panic("too few stamps")
    expect call("ann", "ask", "ann bob - {stamps}") == "waiting fixed"
    expect call("ann", "poll") == "bad" and call("ann", "poll", "{first} {second}") == "bad"
    wait_until(start, 19)
    expect call("ann", "poll", first) == "waiting fixed"
    wait_until(start, 21)
    expect call("ann", "poll", first) == "refused unverified"
    expect poll("ann") == "waiting fixed"
  })
}

test "a poll's stamp has to be the first port's, for its own id and outside port" {
  with_server(() => {
    stamps = probe_from("ann", [4000; 4])
    [first, second, ..] = stamps.words().list()[..] else panic("too few stamps")
    expect call("ann", "ask", "ann bob - {stamps}") == "waiting fixed"
    udp_listen_at("eve", 4001)
    for stamp in [copy second, new_stamp("ann", "amy"), new_stamp("eve", "ann")] {
      expect call("ann", "poll", stamp) == "refused unverified"
    }

    expect send("eve", "poll {id_of("ann")} {first}") == "gone {id_of("ann")}"
  })
}

test "a repeated ask needs a good stamp too, and keeps the first one's type and local address" {
  with_server(() => {
    start = checkpoint().at
    stamps = probe_from("ann", [4000, 4001, 4002, 4003])
    expect call("ann", "ask", "ann bob 10.0.0.2:7 {stamps}") == "waiting stepping+1"
    wait_until(start, 21)
    expect call("ann", "ask", "ann bob 10.0.0.2:7 {stamps}") == "refused unverified"
    expect call("ann", "ask", "ann cy 10.0.0.2:7 {stamps}") == "refused id_in_use"

    fresh = new_stamp("ann", "ann")
    expect call("ann", "ask", "ann bob - {fresh} {stamps}") == "refused unverified"
    expect call("ann", "ask", "ann bob 10.0.0.9:7 {fresh}") == "waiting stepping+1"
    expect call("bob", "ask", "bob ann 10.0.0.3:7 {probe_from("bob", [5000; 4])}") == "found"
    wait(3100ms)
    expect next_for("bob").starts_with("plan fixed stepping+1 10.0.0.3:7,10.0.0.2:7 ")
  })
}

test "both callers are told the path, and no later report undoes it" {
  with_server(() => {
    introduce_neighbors()
    anns_path = "direct 2 127.0.0.1:4000,127.0.0.1:5000"
    bobs_path = "direct 2 127.0.0.1:5000,127.0.0.1:4000"
    expect call_padded("ann", "report", "2=5000").starts_with("plan")
    expect call("bob", "report", "2=4000 1=failed") == bobs_path
    expect next_for("ann") == anns_path

    for report in ["1=7", "2=failed", "2=5000", "1=7 2=failed"] {
      expect call_padded("ann", "report", report) == anns_path
      expect call_padded("bob", "report", report) == bobs_path
    }

    wait(15s)
    expect next_for("ann") == "" and poll("bob") == bobs_path
  })
}

test "late copies of its requests can't give a caller a second meeting, or another path" {
  with_server(() => {
    anns_ask = "ann bob - {probe_from("ann", [4000; 4])}"
    anns_path = "direct 1 127.0.0.1:4000,127.0.0.1:5000"
    _ = call("ann", "ask", anns_ask)
    expect ask("bob", "ann", 5000).starts_with("plan") and next_for("ann").starts_with("plan")
    _ = call("bob", "report", "1=4000")
    expect call("ann", "report", "1=5000") == anns_path

    // The names are free again, and someone else is waiting with bob's.
    expect call("eve", "ask", "bob ann - {probe_from("eve", [6000; 4])}") == "waiting fixed"
    expect call("ann", "ask", anns_ask) == anns_path
    wait(20s)
    expect call("ann", "ask", anns_ask) == "refused unverified"
    expect poll("ann") == anns_path and poll("eve") == "waiting fixed"

    // Bob has gone quiet, which ends the meeting.
    wait(11s)
    expect call("ann", "ask", anns_ask) == "refused unverified"
    expect call("ann", "report", "1=failed") == "gone"
    expect next_for("eve") == "" and poll("eve") == "waiting fixed"
  })
}

test "a refused request doesn't count as keeping in touch" {
  with_server(() => {
    introduce_neighbors()
    wait(25s)
    expect next_for("ann") == "relay" and next_for("bob") == "relay"
    expect poll("bob") == "relay"
    expect call("ann", "report", "3=failed") == "bad"
    expect call("ann", "ask", "ann cy - {probe_from("ann", [4000])}") == "refused id_in_use"
    wait(6s)
    expect poll("ann") == "gone"
  })
}

test "callers that stay silent are given the relay after ten seconds" {
  with_server(() => {
    introduce_neighbors()
    wait(9s)
    expect next_for("ann") == ""
    wait(1s)
    expect next_for("ann") == "relay" and next_for("bob") == "relay"
    expect call("ann", "report", "1=7") == "relay" and call("bob", "report", "1=7") == "relay"
  })
}

test "many meetings that reach their deadline together are all told on time" {
  with_server(() => {
    for n in 0..20 {
      _ = ask("a{n}", "b{n}", 4000 + n)
      expect ask("b{n}", "a{n}", 5000 + n).starts_with("plan")
    }

    // The meeting that began last is the last in line.
    wait(10_100ms)
    for n in reverse 0..20 { expect next_for("b{n}") == "relay" }
  })
}

test "a report needs an attempt to be about" {
  with_server(() => {
    expect call("cy", "report", "1=7") == "gone"
    _ = ask("cy", "di", 6000)
    expect call("cy", "report", "1=7") == "bad"
    introduce_neighbors()
    expect call("ann", "report", "1=failed 2=failed 3=failed") == "bad"
    expect poll("ann").starts_with("plan")
  })
}

test "packets are relayed only once every attempt has failed, and only to the peer" {
  with_server(() => {
    expect ask("eve", "ann", 6000) == "waiting fixed"
    introduce_neighbors()
    expect call_padded("ann", "report", "1=failed").starts_with("plan")
    expect call_padded("ann", "send", "too soon").starts_with("plan")
    expect next_for("bob") == ""

    expect call("bob", "report", "2=failed") == "relay" and next_for("ann") == "relay"
    expect call("ann", "send", " hello\n") == "" and next_for("bob") == "data  hello\n"
    expect call("bob", "send", "hi") == "" and next_for("ann") == "data hi"

    expect call_padded("eve", "send", "psst") == "waiting fixed"
    expect send("eve", "send {id_of("ann")} psst") == "gone {id_of("ann")}"
    expect next_for("ann") == "" and next_for("bob") == ""
  })
}

test "nothing is relayed for callers with a direct path" {
  with_server(() => {
    introduce_neighbors()
    _ = call("ann", "report", "1=7")
    _ = call("bob", "report", "1=7")
    expect next_for("ann").starts_with("direct 1")
    expect call_padded("bob", "send", "hi").starts_with("direct 1") and next_for("ann") == ""
  })
}

test "a payload can have up to 1,400 bytes" {
  with_server(() => {
    relay_neighbors()
    for size in [0, 1400] {
      _ = call("ann", "send", "x".repeat(size))
      expect next_for("bob") == "data {"x".repeat(size)}"
    }

    expect call("ann", "send", "x".repeat(1401)) == "" and next_for("bob") == ""
  })
}

test "a caller can wait for as long as it keeps asking, and its names are free once it stops" {
  with_server(() => {
    var request = "ann bob - {probe_from("ann", [4000; 4])}"
    expect call("ann", "ask", request) == "waiting fixed"
    for _ in 0..3 {
      request = "ann bob - {new_stamp("ann", "ann")}"
      expect call("ann", "ask", request) == "waiting fixed"
      wait(29s)
    }

    wait(2s)
    expect poll("ann") == "gone"
    expect call("ann", "ask", request) == "refused unverified"
    expect call("amy", "ask", "ann bob - {probe_from("amy", [6000; 4])}") == "waiting fixed"
  })
}

test "a caller that was about to be forgotten gets the whole time for its attempts" {
  with_server(() => {
    _ = ask("ann", "bob", 4000)
    wait(28s)
    expect ask("bob", "ann", 5000).starts_with("plan") and next_for("ann").starts_with("plan")
    wait(9s)
    expect poll("ann").starts_with("plan")
  })
}

test "the relay lasts while both callers keep in touch, and ends when either goes quiet" {
  with_server(() => {
    relay_neighbors()
    for _ in 0..3 {
      wait(25s)
      expect poll("ann") == "relay" and poll("bob") == "relay"
      expect call("ann", "send", "hi") == "" and next_for("bob") == "data hi"
    }

    wait(25s)
    expect poll("ann") == "relay"
    expect call("ann", "send", "hi") == "" and next_for("bob") == "data hi"
    wait(5s)
    expect call("ann", "send", "hi") == "gone" and next_for("bob") == ""
    expect poll("bob") == "gone"
  })
}

test "sending doesn't keep a caller in touch" {
  with_server(() => {
    stamps = (probe_from("ann", [4000; 4]), probe_from("bob", [5000; 4]))
    _ = call("ann", "ask", "ann bob - {stamps.0}")
    start = checkpoint().at
    expect call("bob", "ask", "bob ann - {stamps.1}").starts_with("plan")
    expect next_for("ann").starts_with("plan")
    wait_until(start, 1)
    expect call("bob", "report", "1=failed") == "relay" and next_for("ann") == "relay"
    for second in 2..=29 {
      wait_until(start, second)
      expect call("ann", "send", "hi") == "" and next_for("bob") == "data hi"
      if second % 5 == 0 { expect poll("bob") == "relay" }
    }

    wait_until(start, 31)
    expect call("ann", "send", "hi") == "gone" and poll("bob") == "gone"
  })
}

test "the first port has to leave room for the others" {
  scenarios.run(main, autostart: false, () => {
    result = run_command("--host 127.0.0.1 --port 65533")
    expect result.exit_code == 2 and result.stderr.contains("--port has to be from 1 to 65532")
  })
}

test "a shutdown is prompt and clean" {
  with_server(() => {
    since = checkpoint()
    send_sigterm()
    expect since.exit_codes() == [0] and checkpoint().at - since.at < 1000
  })
}
