// Callers that act at the same time. Just the order of the tasks changes from run to run.
import tasks
import server/scenarios
import ./main {
  Progress, ask, bring_ann_to, call, climbing_from, discard_unread, keep_ann_waiting, move_from,
  new_stamp, plans_from, poll, probe_from, with_server,
}

with scenarios

// Each request is a caller's name, a verb and its arguments. Their replies are thrown away.
fn race(requests: [(Text, Text, Text)]) {
  simulate(only: [], () => {
    _ = tasks.map(requests, ((name, verb, arguments)) => call(name, verb, arguments))
  })

  for (name, _, _) in requests { discard_unread(name) }
}

test "callers that ask and report at the same time settle on one path" {
  with_server(() => {
    names: [Str; 3] = ["ann", "bob", "eve"]
    asks = [
      "ann bob - {probe_from("ann", [4000; 4])}",
      "bob ann - {probe_from("bob", [5000; 4])}",
      "eve ann - {probe_from("eve", [6000; 4])}",
    ]
    simulate(only: [], () => {
      _ = tasks.map_index(3, i => call(names[i], "ask", asks[i]))
      _ = tasks.map_index(3, i => {
        _ = call(names[i], "report", "1={if i == 0 { 5000 } else { 4000 }}")
        _ = call(names[i], "report", "1=failed")
      })
    })

    for name in names { discard_unread(name) }
    expect poll("ann") == "direct 1 127.0.0.1:4000,127.0.0.1:5000"
    expect poll("bob") == "direct 1 127.0.0.1:5000,127.0.0.1:4000"
    expect poll("eve") == "waiting fixed"
  })
}

test "of two moves that race each other and an introduction, one gets the place" {
  with_server(() => {
    _ = keep_ann_waiting(5)
    race([
      ("ann2", "move", move_from("ann", "ann2", climbing_from(20_100))),
      ("ann3", "move", move_from("ann", "ann3", climbing_from(20_200))),
      ("bob", "ask", "bob ann - {probe_from("bob", [30_000; 4])}"),
    ])
    discard_unread("ann")
    (winner, loser, port) = if poll("ann2") == "gone" {
      ("ann3", "ann2", 20_200)
    } else {
      ("ann2", "ann3", 20_100)
    }

    expect (poll(winner), poll("bob")) == plans_from(port)
    expect poll(loser) == "gone" and poll("ann") == "gone"
  })
}

test "a leave that races an introduction never leaves the peer with a plan for nobody" {
  with_server(() => {
    _ = ask("ann", "bob", 4000)
    bobs_ask = "bob ann - {probe_from("bob", [5000; 4])}"
    race([("ann", "leave", new_stamp("ann", "ann")), ("bob", "ask", bobs_ask)])
    expect poll("ann") == "gone" and call("bob", "ask", bobs_ask) == "waiting fixed"
  })
}

test "two callers that leave at the same time are both forgotten" {
  with_server(() => {
    bring_ann_to(each(Progress.refresh, :trying, :direct, :relay))
    discard_unread("bob")
    race([("ann", "leave", new_stamp("ann", "ann")), ("bob", "leave", new_stamp("bob", "bob"))])
    expect poll("ann") == "gone" and poll("bob") == "gone"
  })
}
