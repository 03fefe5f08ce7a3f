// Reports, the path that they confirm, and the relay.
import server/scenarios { wait }
import ./main {
  ask, call, call_padded, id_of, introduce_neighbors, next_for, poll, probe_from, relay_neighbors,
  send, with_server,
}

with scenarios

test "a report needs an attempt to be about" {
  with_server(() => {
    expect call("cy", "report", "1=7") == "gone"
    _ = ask("cy", "di", 6000)
    expect call("cy", "report", "1=7") == "bad"
    introduce_neighbors()
    expect call("ann", "report", "1=failed 2=failed 3=failed") == "bad"
    expect poll("ann").starts_with("plan")
  })
}

test "both callers are told the path, and no later report undoes it" {
  with_server(() => {
    introduce_neighbors()
    anns_path = "direct 2 127.0.0.1:4000,127.0.0.1:5000"
    bobs_path = "direct 2 127.0.0.1:5000,127.0.0.1:4000"
    expect call_padded("ann", "report", "2=5000").starts_with("plan")
    expect call("bob", "report", "2=4000 1=failed") == bobs_path
    expect next_for("ann") == anns_path

    for report in ["1=7", "2=failed", "2=5000", "1=7 2=failed"] {
      expect call_padded("ann", "report", report) == anns_path
      expect call_padded("bob", "report", report) == bobs_path
    }

    wait(15s)
    expect next_for("ann") == "" and poll("bob") == bobs_path
  })
}

test "late copies of its requests can't give a caller a second meeting, or another path" {
  with_server(() => {
    anns_ask = "ann bob - {probe_from("ann", [4000; 4])}"
    anns_path = "direct 1 127.0.0.1:4000,127.0.0.1:5000"
    _ = call("ann", "ask", anns_ask)
    expect ask("bob", "ann", 5000).starts_with("plan") and next_for("ann").starts_with("plan")
    _ = call("bob", "report", "1=4000")
    expect call("ann", "report", "1=5000") == anns_path

    // The names are free again, and someone else is waiting with bob's.
    expect call("eve", "ask", "bob ann - {probe_from("eve", [6000; 4])}") == "waiting fixed"
    expect call("ann", "ask", anns_ask) == anns_path
    wait(20s)
    expect call("ann", "ask", anns_ask) == "refused unverified"
    expect poll("ann") == anns_path and poll("eve") == "waiting fixed"

    // Bob has gone quiet, which ends the meeting.
    wait(11s)
    expect call("ann", "ask", anns_ask) == "refused unverified"
    expect call("ann", "report", "1=failed") == "gone"
    expect next_for("eve") == "" and poll("eve") == "waiting fixed"
  })
}

test "callers that stay silent are given the relay after ten seconds" {
  with_server(() => {
    introduce_neighbors()
    wait(9s)
    expect next_for("ann") == ""
    wait(1s)
    expect next_for("ann") == "relay" and next_for("bob") == "relay"
    expect call("ann", "report", "1=7") == "relay" and call("bob", "report", "1=7") == "relay"
  })
}

test "many meetings that reach their deadline together are all told on time" {
  with_server(() => {
    for n in 0..20 {
      _ = ask("a{n}", "b{n}", 4000 + n)
      expect ask("b{n}", "a{n}", 5000 + n).starts_with("plan")
    }

    // The meeting that began last is the last in line.
    wait(10_100ms)
    for n in reverse 0..20 { expect next_for("b{n}") == "relay" }
  })
}

test "packets are relayed only once every attempt has failed, and only to the peer" {
  with_server(() => {
    expect ask("eve", "ann", 6000) == "waiting fixed"
    introduce_neighbors()
    expect call_padded("ann", "report", "1=failed").starts_with("plan")
    expect call_padded("ann", "send", "too soon").starts_with("plan")
    expect next_for("bob") == ""

    expect call("bob", "report", "2=failed") == "relay" and next_for("ann") == "relay"
    expect call("ann", "send", " hello\n") == "" and next_for("bob") == "data  hello\n"
    expect call("bob", "send", "hi") == "" and next_for("ann") == "data hi"

    expect call_padded("eve", "send", "psst") == "waiting fixed"
    expect send("eve", "send {id_of("ann")} psst") == "gone {id_of("ann")}"
    expect next_for("ann") == "" and next_for("bob") == ""
  })
}

test "nothing is relayed for callers with a direct path" {
  with_server(() => {
    introduce_neighbors()
    _ = call("ann", "report", "1=7")
    _ = call("bob", "report", "1=7")
    expect next_for("ann").starts_with("direct 1")
    expect call_padded("bob", "send", "hi").starts_with("direct 1") and next_for("ann") == ""
  })
}

test "a payload can have up to 1,400 bytes" {
  with_server(() => {
    relay_neighbors()
    for size in [0, 1400] {
      _ = call("ann", "send", "x".repeat(size))
      expect next_for("bob") == "data {"x".repeat(size)}"
    }

    expect call("ann", "send", "x".repeat(1401)) == "" and next_for("bob") == ""
  })
}
