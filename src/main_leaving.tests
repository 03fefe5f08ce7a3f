// Who can leave, and what a leave does to the peer.
import server/scenarios { udp_listen_at, wait }
import ./main {
  Progress, ask, bring_ann_to, call, call_padded, climbing_from, discard_unread, id_of,
  introduce_neighbors, leave, move_from, new_stamp, next_for, poll, probe, probe_from,
  relay_neighbors, send, with_server, without_id,
}

with scenarios

test "a waiting caller that leaves frees its names at once, and a late copy does no harm" {
  with_server(() => {
    expect ask("ann", "bob", 4000) == "waiting fixed"
    stamp = new_stamp("ann", "ann")
    for verb in ["leave", "leave", "poll"] { expect call("ann", verb, stamp) == "gone" }
    expect call("new", "ask", "ann bob - {probe_from("new", [7000; 4])}") == "waiting fixed"
    expect call("ann", "leave", stamp) == "gone" and poll("new") == "waiting fixed"
    expect ask("bob", "ann", 5000) == "plan fixed fixed 127.0.0.1:5000,127.0.0.1:7000"
    expect next_for("ann") == ""
  })
}

test "a leave is checked as a poll is, and a refused one changes nothing" {
  with_server(() => {
    expect ask("ann", "bob", 4000) == "waiting fixed"
    (id, stale) = (id_of("ann"), new_stamp("ann", "ann"))
    wait(21s)
    fresh = new_stamp("ann", "ann")
    of_second_port = probe("ann", id, 1).words().last() else panic("no stamp")
    udp_listen_at("eve", 4001)
    leaves: List<(Text, Int, Text, Text)> = [
      ("ann", 0, "", "bad"),
      ("ann", 0, "{fresh} {fresh}", "bad"),
      ("ann", 1, fresh, "bad"),
      ("ann", 1, of_second_port, "bad"),
      ("ann", 0, stale, "refused unverified"),
      ("ann", 0, of_second_port, "refused unverified"),
      ("ann", 0, new_stamp("ann", "amy"), "refused unverified"),
      ("ann", 0, new_stamp("eve", "ann"), "refused unverified"),
      ("eve", 0, fresh, "gone"),
      ("eve", 0, new_stamp("eve", "ann"), "gone"),
    ]
    for (socket, position, stamps, reply) in leaves {
      expect without_id("ann", send(socket, "leave {id} {stamps}", position)) == reply
      expect poll("ann") == "waiting fixed"
    }
  })
}

test "a leave ends the attempts, and spares a third caller that's waiting with the same names" {
  with_server(() => {
    introduce_neighbors()
    expect call("eve", "ask", "ann bob - {probe_from("eve", [6000; 4])}") == "waiting fixed"
    expect leave("ann") == "gone" and next_for("bob") == "gone"
    expect call("bob", "report", "1=7") == "gone"
    wait(11s)
    for name in ["ann", "bob", "eve"] { expect next_for(name) == "" }
    expect call("bob2", "ask", "bob ann - {probe_from("bob2", [7000; 4])}")
      == "plan fixed fixed 127.0.0.1:7000,127.0.0.1:6000"
    expect next_for("eve") == "plan fixed fixed 127.0.0.1:6000,127.0.0.1:7000"
  })
}

test "either caller's leave ends a pause, attempts or a relay, and each gets just one `gone`" {
  progress = each(Progress.refresh, :trying, :relay)
  (leaver, peer) = each(("ann", "bob"), ("bob", "ann"))
  with_server(() => {
    bring_ann_to(progress)
    discard_unread("bob")
    expect leave(leaver) == "gone" and next_for(peer) == "gone"
    expect leave(leaver) == "gone"
    expect call("new", "move", move_from("ann", "new", climbing_from(20_100))) == "gone"
    wait(40s)
    for name in ["ann", "bob", "new"] { expect next_for(name) == "" and poll(name) == "gone" }
  })
}

test "after a move, only the new id can leave, or is told that its peer has left" {
  with_server(() => {
    relay_neighbors()
    expect call("new", "move", move_from("ann", "new", [7000])) == "relay"
    expect leave("ann") == "gone"
    expect call("new", "send", "hi") == "" and next_for("bob") == "data hi"
    expect call("bob", "send", "ho") == "" and next_for("new") == "data ho"

    expect leave("bob") == "gone" and next_for("new") == "gone" and next_for("ann") == ""
    expect call("new", "send", "hi") == "gone" and next_for("bob") == ""
  })
}

test "a caller that missed its direct path can still learn of it after its peer has left" {
  (leaver, peer, path) = each(
    ("ann", "bob", "direct 1 127.0.0.1:30000,127.0.0.1:20004"),
    ("bob", "ann", "direct 1 127.0.0.1:20004,127.0.0.1:30000"),
  )
  with_server(() => {
    bring_ann_to(:direct)
    expect leave(leaver) == "gone" and next_for(peer) == "" and poll(leaver) == "gone"
    expect poll(peer) == path
    expect call_padded(peer, "report", "1=failed") == path
      and call_padded(peer, "send", "hi") == path
    wait(each(0s, 11s))
    expect poll(peer) == path and leave(peer) == "gone" and poll(peer) == "gone"
    wait(40s)
    expect next_for(leaver) == "" and poll(peer) == "gone"
  })
}
