// What a shortage of memory changes, and what it doesn't.
import runtime
import server/scenarios { wait }
import ./main {
  Progress, bring_ann_to, call, climbing_from, leave, move_from, new_stamp, next_for, plans_from,
  poll, probe_from, with_server,
}

with scenarios

test "a shortage of memory turns new callers away, and changes no other answer" {
  with_server(() => {
    anns_ask = "ann bob - {probe_from("ann", [4000; 4])}"
    bobs_ask = "bob ann - {probe_from("bob", [5000; 4])}"
    requests: List<(Text, Text)> = [
      ("poll", new_stamp("ann", "ann")),
      ("ask", anns_ask),
      ("send", "too soon".pad_end(256)),
    ]
    anns_plan = "plan fixed fixed 127.0.0.1:4000,127.0.0.1:5000"

    runtime.simulate_memory_shortage(true)
    expect call("ann", "ask", anns_ask) == "refused full" and poll("ann") == "gone"
    runtime.simulate_memory_shortage(false)
    expect call("ann", "ask", anns_ask) == "waiting fixed"

    runtime.simulate_memory_shortage(true)
    for (verb, arguments) in requests { expect call("ann", verb, arguments) == "waiting fixed" }
    expect call("bob", "ask", bobs_ask) == "refused full" and next_for("ann") == ""
    runtime.simulate_memory_shortage(false)
    expect call("bob", "ask", bobs_ask).starts_with("plan") and next_for("ann") == anns_plan

    runtime.simulate_memory_shortage(true)
    for (verb, arguments) in requests { expect call("ann", verb, arguments) == anns_plan }
    if each(true, false) {
      expect call("ann", "report", "1=failed") == "relay"
    } else {
      wait(10s)
      expect next_for("ann") == "relay"
    }

    expect next_for("bob") == "relay"
    expect call("ann", "send", "hi") == "" and next_for("bob") == "data hi"
    wait(31s)
    expect poll("ann") == "gone"
  })
}

test "a shortage of memory doesn't stop a move" {
  (progress, status) = each((Progress.waiting, "waiting fixed"), (:relay, "relay"))
  with_server(() => {
    bring_ann_to(progress)
    runtime.simulate_memory_shortage(true)
    expect call("new", "move", move_from("ann", "new", [7000; 4])) == status
  })
}

test "a shortage of memory doesn't stop a pause from ending, by a move or at its deadline" {
  with_server(() => {
    bring_ann_to(:refresh)
    runtime.simulate_memory_shortage(true)
    if each(true, false) {
      moved = call("new", "move", move_from("ann", "new", climbing_from(20_100)))
      expect (moved, next_for("bob")) == plans_from(20_100)
    } else {
      wait(3100ms)
      expect (next_for("ann"), next_for("bob")) == plans_from(20_000)
    }
  })
}

test "a shortage of memory doesn't stop a leave" {
  with_server(() => {
    bring_ann_to(each(Progress.all))
    runtime.simulate_memory_shortage(true)
    expect leave("ann") == "gone" and poll("ann") == "gone"
  })
}
