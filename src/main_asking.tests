// Asking for a peer, and the plans that two callers get.
import server/scenarios { checkpoint, wait }
import ./main {
  ask, call, id_of, new_stamp, next_for, poll, probe_from, send, wait_until, with_server,
}

with scenarios

test "a caller that asks first waits, and is told its router's type" {
  with_server(() => {
    callers: List<(Text, List<Int>, Text)> = [
      ("ann", [4000, 4000, 4000, 4000], "fixed"),
      ("bob", [5000, 5002, 5004, 5006], "stepping+2"),
      ("cy", [6000, 31_000, 2000, 45_000], "random"),
      ("di", [7000, 7001], "unknown"),
    ]
    for (name, outside_ports, router) in callers {
      stamps = probe_from(name, outside_ports)
      expect call(name, "ask", "{name} zed - {stamps}") == "waiting {router}"
      expect poll(name) == "waiting {router}"
    }
  })
}

test "two callers that ask for each other get mirrored plans, and can ask for them again" {
  with_server(() => {
    anns_ask = "ann bob 192.168.0.2:7 {probe_from("ann", [4000; 4])}"
    bobs_ask = "bob ann 192.168.0.3:7 {probe_from("bob", [5000, 5001])}"
    anns_plan = "plan fixed unknown 192.168.0.2:7,192.168.0.3:7 127.0.0.1:4000,127.0.0.1:5000"
    bobs_plan = "plan unknown fixed 192.168.0.3:7,192.168.0.2:7 127.0.0.1:5000,127.0.0.1:4000"
    expect call("ann", "ask", anns_ask) == "waiting fixed"
    expect call("bob", "ask", bobs_ask) == bobs_plan
    expect next_for("ann") == anns_plan

    expect poll("ann") == anns_plan
    expect call("bob", "ask", bobs_ask) == bobs_plan
    expect next_for("ann") == ""
  })
}

test "a stepping router's next ports are in both plans, whichever caller asks first" {
  is_ann_first = each(true, false)
  with_server(() => {
    anns_ask = "ann bob - {probe_from("ann", [4000, 4002, 4004, 4006])}"
    tried = [4008, 4010, 4012, 4014, 4016, 4018, 4020, 4022, 4024, 4026, 4000]
    if is_ann_first { _ = call("ann", "ask", anns_ask) }
    bobs_answer = ask("bob", "ann", 5000)
    anns_plan = if is_ann_first { next_for("ann") } else { call("ann", "ask", anns_ask) }
    bobs_plan = if is_ann_first { bobs_answer } else { next_for("bob") }
    anns_pairs = tried.map(port => "127.0.0.1:{port},127.0.0.1:5000")
    bobs_pairs = tried.map(port => "127.0.0.1:5000,127.0.0.1:{port}")
    expect anns_plan == "plan stepping+2 fixed {anns_pairs.join(" ")}"
    expect bobs_plan == "plan fixed stepping+2 {bobs_pairs.join(" ")}" and poll("bob") == bobs_plan
  })
}

test "two ports' stamps get no prediction, even if they're repeated, or more come later" {
  with_server(() => {
    stamps = probe_from("ann", [4000, 4001, 4002, 4003])
    two = stamps.words().list()[..2].join(" ")
    expect call("ann", "ask", "ann bob - {two} {two}") == "waiting unknown"
    expect call("ann", "ask", "ann bob - {stamps}") == "waiting unknown"
    expect ask("bob", "ann", 5000) == "plan fixed unknown 127.0.0.1:5000,127.0.0.1:4000"
    expect next_for("ann") == "plan unknown fixed 127.0.0.1:4000,127.0.0.1:5000"
  })
}

test "a waiting caller keeps its place, and its id keeps its names" {
  with_server(() => {
    stamps = probe_from("ann", [4000; 4])
    expect call("ann", "ask", "ann bob - {stamps}") == "waiting fixed"
    expect call("eve", "ask", "ann bob - {probe_from("eve", [6000; 4])}") == "refused taken"
    expect call("ann", "ask", "ann cy - {stamps}") == "refused id_in_use"
    expect ask("bob", "ann", 5000) == "plan fixed fixed 127.0.0.1:5000,127.0.0.1:4000"
  })
}

test "an ask needs fresh stamps of its own, with one from its address at the main port" {
  with_server(() => {
    stamps = probe_from("ann", [4000; 4])
    id = id_of("ann")
    expect send("eve", "ask {id} ann bob - {stamps}") == "refused {id} unverified"
    expect call("ann", "ask", "ann bob - {stamps} x") == "refused unverified"
    expect call("ann", "ask", "ann bob - {stamps.words().list()[1..].join(" ")}")
      == "refused unverified"
    expect send("ann", "ask {id} ann bob - {stamps}", position: 1) == "bad {id}"
    wait(20s)
    expect call("ann", "ask", "ann bob - {stamps}") == "refused unverified"
    expect poll("ann") == "gone"
  })
}

test "a repeated ask needs a good stamp too, and keeps the first one's type and local address" {
  with_server(() => {
    start = checkpoint().at
    stamps = probe_from("ann", [4000, 4001, 4002, 4003])
    expect call("ann", "ask", "ann bob 10.0.0.2:7 {stamps}") == "waiting stepping+1"
    wait_until(start, 21)
    expect call("ann", "ask", "ann bob 10.0.0.2:7 {stamps}") == "refused unverified"
    expect call("ann", "ask", "ann cy 10.0.0.2:7 {stamps}") == "refused id_in_use"

    fresh = new_stamp("ann", "ann")
    expect call("ann", "ask", "ann bob - {fresh} {stamps}") == "refused unverified"
    expect call("ann", "ask", "ann bob 10.0.0.9:7 {fresh}") == "waiting stepping+1"
    expect call("bob", "ask", "bob ann 10.0.0.3:7 {probe_from("bob", [5000; 4])}") == "found"
    wait(3100ms)
    expect next_for("bob").starts_with("plan fixed stepping+1 10.0.0.3:7,10.0.0.2:7 ")
  })
}
