// Moving a place to a new socket, and the pause in which a stepping router's caller refreshes.
import server/scenarios { checkpoint, wait }
import ./main {
  Progress, ask, bring_ann_to, call, call_padded, climbing_from, discard_unread, id_of,
  keep_ann_waiting, move_from, new_stamp, next_for, plans_from, poll, probe, probe_from,
  relay_neighbors, send, wait_until, with_server, without_id,
}

with scenarios

test "a waiting caller moves with its names, and the rest comes from its latest move alone" {
  with_server(() => {
    start = checkpoint().at
    expect call("ann", "ask", "ann bob 10.0.0.1:7 {probe_from("ann", [4000])}") == "waiting unknown"
    wait_until(start, 1)
    first_move = move_from("ann", "ann2", [4100; 4])
    for _ in 0..2 { expect call("ann2", "move", first_move) == "waiting fixed" }
    expect poll("ann") == "gone"
    expect call("eve", "ask", "ann bob - {probe_from("eve", [6000; 4])}") == "refused taken"

    wait_until(start, 2)
    expect call("ann3", "move", move_from("ann2", "ann3", [4200], "10.0.0.3:7"))
      == "waiting unknown"
    wait_until(start, 3)
    expect call("ann2", "move", first_move) == "gone"
    expect call("bob", "ask", "bob ann 10.0.0.9:7 {probe_from("bob", [5000; 4])}")
      == "plan fixed unknown 10.0.0.9:7,10.0.0.3:7 127.0.0.1:5000,127.0.0.1:4200"
    expect next_for("ann3").starts_with("plan") and next_for("ann") == "" and next_for("ann2") == ""
  })
}

test "a relay carries on through a move, which keeps its caller in touch" {
  with_server(() => {
    start = checkpoint().at
    relay_neighbors()
    (mover, peer) = each(("ann", "bob"), ("bob", "ann"))
    wait_until(start, 10)
    old_stamp = new_stamp(mover, mover)
    expect call(mover, "poll", old_stamp) == "relay" and poll(peer) == "relay"

    wait_until(start, 25)
    expect call("new", "move", "{id_of(mover)} {old_stamp} - {probe_from("new", [7000])}")
      == "relay"
    expect next_for(peer) == ""
    expect call("new", "send", "hi") == "" and next_for(peer) == "data hi"
    expect call(peer, "send", "ho") == "" and next_for("new") == "data ho" and next_for(mover) == ""
    expect call(mover, "send", "hi") == "gone"

    wait_until(start, 35)
    expect poll(peer) == "relay"
    wait_until(start, 54)
    expect call(peer, "send", "ho") == "" and next_for("new") == "data ho"
    wait_until(start, 56)
    expect call(peer, "send", "ho") == "gone"
  })
}

test "a move needs a fresh stamp of the first port's for each of its ids and addresses" {
  with_server(() => {
    start = checkpoint().at
    _ = call("ann", "ask", "ann bob - {probe_from("ann", [20_000, 20_001, 20_002, 20_003])}")
    (old_id, stale) = (id_of("ann"), new_stamp("ann", "ann"))
    wait_until(start, 21)
    (fresh, stamps) = (new_stamp("ann", "ann"), probe_from("new", [7000; 4]))
    of_second_port = probe("ann", old_id, 1).words().last() else panic("no stamp")
    moves: List<(Text, Text)> = [
      ("{old_id} {stale} - {stamps}", "refused unverified"),
      ("{old_id} {of_second_port} - {stamps}", "refused unverified"),
      ("{old_id} {new_stamp("ann", "amy")} - {stamps}", "refused unverified"),
      ("{old_id} {fresh} - {stamps.words().list()[1..].join(" ")}", "refused unverified"),
      ("{old_id} {fresh} - {stamps} x", "refused unverified"),
      ("{old_id} {fresh} - {new_stamp("ann", "new")}", "refused unverified"),
      ("{old_id} {new_stamp("new", "ann")} - {stamps}", "gone"),
      ("{id_of("new")} {fresh} - {stamps}", "bad"),
    ]
    for (arguments, reply) in moves {
      expect call("new", "move", arguments) == reply
      expect poll("ann") == "waiting stepping+1" and poll("new") == "gone"
    }

    good = "{old_id} {fresh} - {stamps}"
    expect without_id("new", send("new", "move {id_of("new")} {good}", position: 1)) == "bad"
    expect call("new", "move", good) == "waiting fixed"

    // A repeat needs good stamps too, and its probes don't count.
    expect call("new", "move", "{old_id} {stale} - {stamps}") == "refused unverified"
    expect call("new", "move", "{old_id} {fresh} - {new_stamp("new", "new")}") == "waiting fixed"
  })
}

test "a move under an id that has a place is only a poll, whoever its old stamp names" {
  with_server(() => {
    expect ask("ann", "bob", 4000) == "waiting fixed" and ask("cy", "di", 6000) == "waiting fixed"
    expect call("cy", "move", "{id_of("ann")} {new_stamp("ann", "ann")} - {new_stamp("cy", "cy")}")
      == "waiting fixed"
    expect ask("bob", "ann", 5000) == "plan fixed fixed 127.0.0.1:5000,127.0.0.1:4000"
    expect next_for("ann") == "plan fixed fixed 127.0.0.1:4000,127.0.0.1:5000"
    expect poll("cy") == "waiting fixed"
  })
}

test "a caller with a plan or a direct path can't move" {
  with_server(() => {
    bring_ann_to(each(Progress.trying, :direct))
    status = poll("ann")
    expect call("new", "move", move_from("ann", "new", [7000; 4])) == "refused pinned"
    expect poll("ann") == status and poll("new") == "gone"
  })
}

test "an ask under the id that a move left behind is a first ask" {
  with_server(() => {
    anns_ask = "ann bob - {probe_from("ann", [4000; 4])}"
    expect call("ann", "ask", anns_ask) == "waiting fixed"
    expect call("new", "move", move_from("ann", "new", [7000; 4])) == "waiting fixed"
    expect call("ann", "ask", anns_ask) == "refused taken"
    expect ask("bob", "ann", 5000) == "plan fixed fixed 127.0.0.1:5000,127.0.0.1:7000"
    expect call("ann", "ask", anns_ask) == "waiting fixed"
  })
}

test "a caller that refreshes is planned for from its new probes" {
  with_server(() => {
    start = keep_ann_waiting(40)
    expect ask("bob", "ann", 30_000) == "found" and next_for("ann") == "refresh"
    expect poll("ann") == "refresh" and poll("bob") == "found"
    expect call("bob", "report", "1=failed") == "bad"
    expect call_padded("bob", "send", "hi") == "found" and next_for("ann") == ""

    wait_until(start, 41)
    (anns_plan, bobs_plan) = plans_from(20_100)
    move = move_from("ann", "new", climbing_from(20_100))
    expect call("new", "move", move) == anns_plan and next_for("bob") == bobs_plan
    expect call("new", "move", move) == anns_plan and next_for("bob") == ""

    wait_until(start, 50)
    wait(700ms)
    expect next_for("bob") == ""
    wait(400ms)
    expect next_for("new") == "relay" and next_for("bob") == "relay" and next_for("ann") == ""
  })
}

test "a caller that doesn't refresh in three seconds is planned for from its old probes" {
  with_server(() => {
    start = keep_ann_waiting(40)
    expect ask("bob", "ann", 30_000) == "found" and next_for("ann") == "refresh"
    wait_until(start, 41)
    expect call("bob2", "move", move_from("bob", "bob2", [31_000; 4])) == "refused pinned"
    expect call("eve", "ask", "ann bob - {probe_from("eve", [6000; 4])}") == "waiting fixed"

    wait_until(start, 42)
    wait(800ms)
    expect poll("ann") == "refresh" and poll("bob") == "found"
    wait(400ms)
    (anns_plan, bobs_plan) = plans_from(20_000)
    expect next_for("ann") == anns_plan and next_for("bob") == bobs_plan

    wait_until(start, 44)
    expect call("new", "move", move_from("ann", "new", climbing_from(20_100))) == "refused pinned"
    expect poll("ann") == anns_plan

    wait_until(start, 52)
    wait(700ms)
    expect next_for("bob") == ""
    wait(500ms)
    expect next_for("ann") == "relay" and next_for("bob") == "relay" and next_for("new") == ""
  })
}

test "a recent move spares a caller the pause, and a repeated ask doesn't" {
  with_server(() => {
    start = keep_ann_waiting(39)
    wait(500ms)
    has_moved = each(true, false)
    status = if has_moved {
      call("new", "move", move_from("ann", "new", climbing_from(20_100)))
    } else {
      call("ann", "ask", "ann bob - {new_stamp("ann", "ann")}")
    }

    expect status == "waiting stepping+1"
    wait_until(start, 40)
    bobs_status = ask("bob", "ann", 30_000)
    if has_moved {
      expect (next_for("new"), bobs_status) == plans_from(20_100)
    } else {
      expect next_for("ann") == "refresh" and bobs_status == "found"
    }
  })
}

test "a repeated move doesn't spare a caller the pause" {
  with_server(() => {
    _ = keep_ann_waiting(5)
    move = move_from("ann", "new", climbing_from(20_100))
    expect call("new", "move", move) == "waiting stepping+1"
    wait(2s)
    expect call("new", "move", move) == "waiting stepping+1"
    expect ask("bob", "ann", 30_000) == "found" and next_for("new") == "refresh"
  })
}

test "a pause starts the waiting caller's 30 seconds again, and its end doesn't" {
  with_server(() => {
    start = keep_ann_waiting(0)
    wait_until(start, 29)
    expect ask("bob", "ann", 30_000) == "found"
    wait_until(start, 58)
    discard_unread("bob")
    expect poll("bob") == "relay"
    wait_until(start, 60)
    expect poll("bob") == "gone"
  })
}
