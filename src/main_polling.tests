// What keeps a caller in touch, and when it's forgotten.
import server/scenarios { checkpoint, udp_listen_at, wait }
import ./main {
  ask, call, id_of, introduce_neighbors, new_stamp, next_for, poll, probe_from, relay_neighbors,
  send, wait_until, with_server,
}

with scenarios

test "a poll needs one stamp, which lasts 20 seconds" {
  with_server(() => {
    start = checkpoint().at
    stamps = probe_from("ann", [4000; 4])
    [first, second, ..] = stamps.words().list()[..] else panic("too few stamps")
    expect call("ann", "ask", "ann bob - {stamps}") == "waiting fixed"
    expect call("ann", "poll") == "bad" and call("ann", "poll", "{first} {second}") == "bad"
    wait_until(start, 19)
    expect call("ann", "poll", first) == "waiting fixed"
    wait_until(start, 21)
    expect call("ann", "poll", first) == "refused unverified"
    expect poll("ann") == "waiting fixed"
  })
}

test "a poll's stamp has to be the first port's, for its own id and outside port" {
  with_server(() => {
    stamps = probe_from("ann", [4000; 4])
    [first, second, ..] = stamps.words().list()[..] else panic("too few stamps")
    expect call("ann", "ask", "ann bob - {stamps}") == "waiting fixed"
    udp_listen_at("eve", 4001)
    for stamp in [copy second, new_stamp("ann", "amy"), new_stamp("eve", "ann")] {
      expect call("ann", "poll", stamp) == "refused unverified"
    }

    expect send("eve", "poll {id_of("ann")} {first}") == "gone {id_of("ann")}"
  })
}

test "a refused request doesn't count as keeping in touch" {
  with_server(() => {
    introduce_neighbors()
    wait(25s)
    expect next_for("ann") == "relay" and next_for("bob") == "relay"
    expect poll("bob") == "relay"
    expect call("ann", "report", "3=failed") == "bad"
    expect call("ann", "ask", "ann cy - {probe_from("ann", [4000])}") == "refused id_in_use"
    wait(6s)
    expect poll("ann") == "gone"
  })
}

test "sending doesn't keep a caller in touch" {
  with_server(() => {
    stamps = (probe_from("ann", [4000; 4]), probe_from("bob", [5000; 4]))
    _ = call("ann", "ask", "ann bob - {stamps.0}")
    start = checkpoint().at
    expect call("bob", "ask", "bob ann - {stamps.1}").starts_with("plan")
    expect next_for("ann").starts_with("plan")
    wait_until(start, 1)
    expect call("bob", "report", "1=failed") == "relay" and next_for("ann") == "relay"
    for second in 2..=29 {
      wait_until(start, second)
      expect call("ann", "send", "hi") == "" and next_for("bob") == "data hi"
      if second % 5 == 0 { expect poll("bob") == "relay" }
    }

    wait_until(start, 31)
    expect call("ann", "send", "hi") == "gone" and poll("bob") == "gone"
  })
}

test "a caller can wait for as long as it keeps asking, and its names are free once it stops" {
  with_server(() => {
    var request = "ann bob - {probe_from("ann", [4000; 4])}"
    expect call("ann", "ask", request) == "waiting fixed"
    for _ in 0..3 {
      request = "ann bob - {new_stamp("ann", "ann")}"
      expect call("ann", "ask", request) == "waiting fixed"
      wait(29s)
    }

    wait(2s)
    expect poll("ann") == "gone"
    expect call("ann", "ask", request) == "refused unverified"
    expect call("amy", "ask", "ann bob - {probe_from("amy", [6000; 4])}") == "waiting fixed"
  })
}

test "a caller that was about to be forgotten gets the whole time for its attempts" {
  with_server(() => {
    _ = ask("ann", "bob", 4000)
    wait(28s)
    expect ask("bob", "ann", 5000).starts_with("plan") and next_for("ann").starts_with("plan")
    wait(9s)
    expect poll("ann").starts_with("plan")
  })
}

test "the relay lasts while both callers keep in touch, and ends when either goes quiet" {
  with_server(() => {
    relay_neighbors()
    for _ in 0..3 {
      wait(25s)
      expect poll("ann") == "relay" and poll("bob") == "relay"
      expect call("ann", "send", "hi") == "" and next_for("bob") == "data hi"
    }

    wait(25s)
    expect poll("ann") == "relay"
    expect call("ann", "send", "hi") == "" and next_for("bob") == "data hi"
    wait(5s)
    expect call("ann", "send", "hi") == "gone" and next_for("bob") == ""
    expect poll("bob") == "gone"
  })
}
