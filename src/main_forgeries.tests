// What a forger or a stranger can make the server send, and what it can learn.
import server/scenarios { checkpoint, close, udp_listen_at, wait }
import ./main {
  Progress, ask, bring_ann_to, call, call_padded, discard_unread, id_of, introduce_with_long_plan,
  leave, new_stamp, next_for, poll, probe, probe_from, receive, send, wait_until, with_server,
  without_id,
}
import ./wire

with scenarios

// What a forger can send in ann's name, if it has all that ann was sent before she left.
type Forgery =
  | poll(Shown)
  | leave(Shown)
  | ask(Shown)
  | move(Shown)
  | report(has_worked: Bool)
  | send

type Shown = nothing | junk | anns_old | from_elsewhere | bobs
type Forgeries = List<Forgery> where it.size <= 4
type SecondsLate = Int where 0 <= it <= 50
type Padding = Int where 0 <= it <= 600

// A deadline's notice may come at any time, so this reads past any status to the probe's reply.
fn bobs_stamp() -> Text {
  var reply = probe("bob", id_of("bob"), 0)
  while not reply.starts_with("seen ") {
    expect reply != ""
    reply = receive("bob")
  }

  reply.words().last() else panic("no stamp")
}

fn stamp_to_show(shown: Shown, anns_old: Str) -> Text {
  match shown {
    :nothing => ""
    :junk => "x"
    :anns_old => anns_old
    :from_elsewhere => new_stamp("eve", "ann")
    :bobs => bobs_stamp()
  }
}

fn forge(forgery: Forgery, anns_old: Str) -> Text {
  id = id_of("ann")
  match forgery {
    :poll(shown) => "poll {id} {stamp_to_show(shown, anns_old)}"
    :leave(shown) => "leave {id} {stamp_to_show(shown, anns_old)}"
    :ask(shown) => "ask {id} ann bob - {stamp_to_show(shown, anns_old)}"
    :move(shown) =>
      "move {id} {id_of("eve")} {new_stamp("eve", "eve")} - {stamp_to_show(shown, anns_old)}"
    :report(has_worked) => "report {id} 1={if has_worked { "5000" } else { "failed" }}"
    :send => "send {id} x"
  }
}

// Eve tries ann's name, and even her id. Returns all that eve is sent.
fn pry(eves_ask: Str) -> List<Text> {
  id = id_of("ann")
  var replies: List<Text> = [
    call("eve", "ask", eves_ask),
    poll("eve"),
    call_padded("eve", "send", "psst"),
  ]
  polling = "poll {id} {new_stamp("eve", "ann")}"
  for request in [polling, "report {id} 1=failed", "send {id} psst", "ask {id} {eves_ask}"] {
    replies.push(without_id("ann", send("eve", request)))
  }

  replies + [next_for("eve")]
}

test "a forged request brings its victim one reply at most, and no more bytes than it had" {
  with_server(() => {
    // The forger has good stamps for this id, but only from its own address.
    (id, stamps) = (id_of("eve"), probe_from("eve", [6000; 4]))
    expect call("eve", "ask", "eve bob - {stamps}") == "waiting fixed"
    expect ask("bob", "eve", 5000).starts_with("plan")
    requests: List<(Text, Text)> = [
      ("probe {id}", "bad {id}"),
      ("poll {id}", "bad {id}"),
      ("poll {id} x", "gone {id}"),
      ("leave {id}", "bad {id}"),
      ("leave {id} x", "gone {id}"),
      ("send {id} ", "gone {id}"),
      ("report {id} 1=7", "gone {id}"),
      ("ask {id}", "bad {id}"),
      ("ask {id} a b - x", ""),
      ("ask {id} bob eve - {stamps}", "refused {id} unverified"),
      ("move {id}", "bad {id}"),
      ("move {id} {id_of("bob")} {new_stamp("bob", "bob")} - {stamps}", "refused {id} unverified"),
    ]
    for (request, reply) in requests {
      expect send("ann", request) == reply and reply.size <= request.size
    }

    expect probe("ann", id, 0).size <= wire.min_probe_size

    // Nothing follows later, at the meeting's deadline or its end.
    wait(40s)
    expect receive("ann") == ""
  })
}

test "a short report or send isn't answered with a longer status, but a new path is told" {
  with_server(() => {
    anns_plan = introduce_with_long_plan()
    expect call("ann", "send", "x") == "" and call("ann", "report", "1=failed") == ""
    expect poll("ann") == anns_plan
    expect call("ann", "report", "2=30000") == ""

    bobs_path = "direct 2 127.0.0.1:30000,127.0.0.1:20005"
    expect call("bob", "report", "2=20005") == bobs_path
    expect next_for("ann") == "direct 2 127.0.0.1:20005,127.0.0.1:30000"
    expect call("bob", "report", "2=20005") == ""
    expect without_id("bob", send("bob", "report {id_of("bob")} 2=20005".pad_end(256))) == bobs_path
  })
}

// None of these forgeries can confirm a path, since bob reports nothing more.
test "a request without a good stamp is only sent what fits in its own length" (
  progress: Progress,
  forgery: Forgery,
  padding: Padding,
) {
  with_server(() => {
    udp_listen_at("ann", 20_000)
    stale = new_stamp("ann", "ann")
    close("ann")
    wait(20s)
    bring_ann_to(progress)
    id = id_of("ann")
    status = send("ann", "poll {id} {new_stamp("ann", "ann")}")
    answer = match (forgery, progress) {
      (:poll(:nothing) | :leave(:nothing) | :ask(:nothing) | :move(:nothing), _)
        | (:report(_), :waiting | :refresh | :found) => "bad {id}"
      (:poll(_) | :leave(_) | :ask(_) | :move(_), _) => "refused {id} unverified"
      (:send, :relay) => ""
      else => status
    }

    forged = forge(forgery, anns_old: stale)
    for size in [padding, answer.size - 1, answer.size] {
      request = forged.pad_end(size)
      expect send("ann", request) == if answer.size <= request.size { answer[..] } else { "" }
      expect receive("ann") == ""
    }
  })
}

test "forged requests don't keep a caller at an address that it has left" {
  (verb, arguments) = each(("poll", ""), ("poll", "x"), ("send", ""), ("ask", "ann bob - x"))
  with_server(() => {
    expect ask("ann", "bob", 4000) == "waiting fixed"
    for _ in 0..9 {
      wait(10s)
      _ = call("ann", verb, arguments)
    }

    expect ask("bob", "ann", 5000) == "waiting fixed" and next_for("ann") == ""
  })
}

// Bob is in league with the forger. He comes when he likes, and does all he can to stay.
test "whatever is forged, a caller is forgotten within 80 seconds of its latest stamp" (
  forgeries: Forgeries,
  bobs_delay: SecondsLate,
) {
  with_server(() => {
    udp_listen_at("bob", 5000)
    issued = checkpoint().at
    stamp = probe_from("ann", [4000])
    expect call("ann", "ask", "ann bob - {stamp}") == "waiting unknown"
    while checkpoint().at - issued < 80_200 {
      for forgery in forgeries { _ = send("ann", forge(forgery, stamp)) }
      if checkpoint().at - issued >= 1000 * bobs_delay {
        _ = call("bob", "ask", "bob ann - {bobs_stamp()}")
      }

      wait(3s)
    }

    discard_unread("ann")
    _ = call("bob", "send", "flood")
    expect next_for("ann") == "" and call("ann", "report", "1=failed") == "gone"
  })
}

test "one stamp, and a peer that comes at the last moment, keep a caller for under 80 seconds" {
  with_server(() => {
    start = checkpoint().at
    stamp = probe_from("ann", [4000])
    expect call("ann", "ask", "ann bob - {stamp}") == "waiting unknown"
    wait_until(start, 19)
    expect call("ann", "poll", stamp) == "waiting unknown"
    for second in 21..=77 {
      wait_until(start, second)
      if second == 48 {
        expect call("bob", "ask", "bob ann - {probe_from("bob", [5000])}").starts_with("plan")
        expect next_for("ann").starts_with("plan")
      }

      if second == 59 {
        expect next_for("ann") == "relay" and next_for("bob") == "relay"
      }

      if second == 55 { expect poll("bob").starts_with("plan") }
      if second >= 60 and second % 5 == 0 { expect poll("bob") == "relay" }
      if second == 77 {
        expect call("bob", "send", "hi") == "" and next_for("ann") == "data hi"
      }

      // At 58, the notice of the relay may come before the refusal.
      if second != 58 { expect call("ann", "poll", stamp) == "refused unverified" }
    }

    wait_until(start, 79)
    expect call("bob", "send", "hi") == "gone" and next_for("ann") == ""
  })
}

test "an id is no use from another address" {
  with_server(() => {
    _ = ask("ann", "bob", 4000)
    expect send("eve", "poll {id_of("ann")} {new_stamp("eve", "ann")}") == "gone {id_of("ann")}"
  })
}

test "asking for someone isn't enough, unless they ask back" {
  with_server(() => {
    expect ask("ann", "bob", 4000) == "waiting fixed"
    expect ask("eve", "ann", 6000) == "waiting fixed"
    expect next_for("ann") == ""
  })
}

test "a stranger is sent the same wherever ann is, and whatever she has reached" {
  anns_ports = each([4000; 4], [4100, 4101, 4102, 4103], [4200, 31_000, 2000, 45_000])
  anns_local = each("-", "10.0.0.2:7")
  with_server(() => {
    eves_ask = "eve ann 10.0.0.9:7 {probe_from("eve", [6000; 4])}"
    nothing_of_ann: List<Text> = [
      "waiting fixed", "waiting fixed", "waiting fixed", "gone", "gone", "gone",
      "refused unverified", "",
    ]
    expect pry(eves_ask) == nothing_of_ann

    anns_ask = "ann bob {anns_local} {probe_from("ann", anns_ports)}"
    expect call("ann", "ask", anns_ask).starts_with("waiting")
    expect pry(eves_ask) == nothing_of_ann

    expect ask("bob", "ann", 5000).starts_with("plan") and next_for("ann").starts_with("plan")
    expect pry(eves_ask) == nothing_of_ann

    wait(10s)
    expect next_for("ann") == "relay" and next_for("bob") == "relay"
    expect call("ann", "send", "hi") == "" and next_for("bob") == "data hi"
    expect pry(eves_ask) == nothing_of_ann
    expect next_for("ann") == "" and next_for("bob") == ""
  })
}
