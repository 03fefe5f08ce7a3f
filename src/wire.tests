const id: Id = "0123456789abcdef0123456789abcdef"

fn command_of(verb: Str, rest: [u8]) -> Command? { parse(concat([verb, " {id}", rest]))?.command }

test "an ask has two names, a local address or a dash, and stamps" {
  names = Names { own: "ann", peer: "bob" }
  expect command_of("ask", " ann bob - a b\n")
    == :ask(Ask { names, local: none, stamps: ["a", "b"] })

  local = addr.parse_endpoint("10.0.0.2:7")
  expect command_of("ask", " ann bob {each("10.0.0.2:7", "[::ffff:10.0.0.2]:7")} a")
    == :ask(Ask { names, local, stamps: ["a"] })
  expect command_of("ask", " {"a".repeat(64)} bob - a") is some(:ask(_))
}

test "a move has another id and its stamp, a local address or a dash, and stamps" {
  old_id: Id = "f".repeat(32)
  expect command_of("move", " {old_id} a - b c\n")
    == :move(Move { old_id, old_stamp: "a", local: none, stamps: ["b", "c"] })

  local = addr.parse_endpoint("10.0.0.2:7")
  expect command_of("move", " {old_id} a 10.0.0.2:7 b")
    == :move(Move { old_id, old_stamp: "a", local, stamps: ["b"] })
  for rest in ["", " {old_id} a -", " {old_id} a here b", " {old_id}f a - b", " {id} a - b"] {
    expect command_of("move", rest) == :malformed
  }
}

test "a poll has one stamp, which needn't be text" {
  expect command_of("poll", "  a  ") == :poll("a")
  expect command_of("poll", [' ', 0xff]) is some(:poll(_))
}

test "a leave has one stamp, as a poll does" {
  expect command_of("leave", "  a  ") == :leave("a")
  expect command_of("leave", [' ', 0xff]) is some(:leave(_))
  expect command_of("leave", each("", " ", " a b")) == :malformed
}

test "a report has a port or a failure for each attempt that it names" {
  expect command_of("report", " 2=failed 1=65535") == :report([
    Finding { number: 2, outcome: :failed },
    Finding { number: 1, outcome: :heard(65_535) },
  ])
  for rest in ["", " 1", " 1=", " 1=0", " 1=65536", " -1=5", " 1=5 2=ok", " {"9".repeat(30)}=5"] {
    expect command_of("report", rest) == :malformed
  }
}

test "a payload is any bytes after one space" (payload: List<u8>) {
  expect command_of("send", concat([" ", payload])) == :send(payload)
  expect encode(id, :relayed(payload)) == concat(["data {id} ", payload])
}

test "a request with the wrong arguments is malformed" {
  for rest in [
    "",
    " ann bob -",
    " ann ann - a",
    " é bob - a",
    " ann bob here a",
    " ann bob 10.0.0.2:0 a",
  ] {
    expect command_of("ask", rest) == :malformed
  }

  expect command_of("ask", " {"a".repeat(65)} bob - a") == :malformed
  expect command_of("send", "") == :malformed
  expect command_of("poll", each("", " ", " a b")) == :malformed
}

test "an id is exactly 32 lower-case hex digits" {
  expect parse("poll {id} a\n") == Request { id, command: :poll("a") }
  for wrong in ["{id}0", copy id[1..], id.upper_ascii()] { expect parse("poll {wrong} a") is none }
}

test "any bytes can be parsed, and the request is long enough to be refused" (rest: List<u8>) {
  datagram =
    concat([each("probe", "ask", "poll", "leave", "move", "report", "send"), " {id}", rest])
  command = parse(datagram)?.command else return
  refusal: Refusal = if command is :malformed { :bad } else { :gone }
  expect encode(id, :refused(refusal)).size <= datagram.size
}

test "no reply can be taken for a request" (reply: Reply) {
  expect parse(encode(id, reply)) is none
}

test "the longest plan fits in any IPv6 network's packet" {
  end = Endpoint { address: :v6(u64.max_value(), u64.max_value()), port: 65_535 }
  router = Router.stepping(256, 1)
  attempts = List.filled(plan.max_attempts, Pair { own: end, peer: end })
  expect encode(id, :plan(router, router, attempts)).size <= 1280 - 48
}
