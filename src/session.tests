import random

fn pair(own_port: u16, peer_port: u16) -> Pair {
  Pair {
    own: Endpoint { address: :v4(1), port: own_port },
    peer: Endpoint { address: :v4(2), port: peer_port },
  }
}

fn three_attempts() -> Session { Session.new([pair(11, 21), pair(12, 22), pair(13, 23)]) }

fn Session.tell(edit self, side: Side, number: Int, outcome: Outcome) {
  @report(side, [Finding { number, outcome }])
}

// Both callers report that the attempt worked as it was planned.
fn Session.succeed(edit self, number: Int) {
  @tell(:first, number, :heard(u16(20 + number)))
  @tell(:second, number, :heard(u16(10 + number)))
}

test "a path needs both callers to have heard each other, and has the ports that they heard" {
  var session = three_attempts()
  session.tell(:first, 1, :heard(99))
  expect not session.is_settled()
  session.tell(:second, 1, :heard(11))
  expect session.status(:first) == :settled(:direct(1, pair(11, 99)))
  expect session.status(:second) == :settled(:direct(1, pair(11, 99).mirrored()))
}

test "a worse attempt waits for the better ones to fail" {
  var session = three_attempts()
  session.succeed(3)
  session.tell(:first, 1, :failed)
  expect not session.is_settled()
  session.tell(:second, 2, :failed)
  expect session.path == :direct(3, pair(13, 23))
}

test "the relay is chosen once every attempt has failed for someone" {
  var session = three_attempts()
  session.tell(:first, 1, :heard(21))
  session.tell(:second, 1, :failed)
  session.tell(:first, 2, :failed)
  expect not session.is_settled()
  session.tell(:first, 3, :failed)
  expect session.path == :relay
  expect Session.new([]).path == :relay
}

test "at the deadline, the best attempt that worked is chosen, or else the relay" {
  var session = three_attempts(), silent = three_attempts()
  session.succeed(3)
  session.succeed(2)
  session.pass_deadline()
  expect session.path == :direct(2, pair(12, 22))

  silent.tell(:first, 1, :heard(21))
  silent.pass_deadline()
  expect silent.path == :relay
}

test "having heard outweighs having failed, in either order" {
  var session = three_attempts()
  session.tell(:first, 1, :failed)
  session.tell(:first, 1, :heard(21))
  session.tell(:first, 1, :failed)
  session.tell(:first, 1, :heard(99))
  session.tell(:second, 1, :heard(11))
  expect session.path == :direct(1, pair(11, 21))
}

test "a report that names no attempt of the plan is refused whole" {
  var session = three_attempts()
  findings = [1, each(0, 4)].map(number => Finding { number, outcome: :failed })
  expect session.report(:first, findings) fails NoSuchAttempt {}
  expect session == three_attempts()
}

type Number = Int where 1 <= it <= 3
type Event = report(Side, Number, Outcome) | deadline

test "nothing undoes a confirmed path" (events: List<Event>) {
  var session = three_attempts(), confirmed: Path? = none
  for event in events {
    match event {
      :report(side, number, outcome) => session.tell(side, number, outcome)
      :deadline => session.pass_deadline()
    }

    expect confirmed is none or session.path == confirmed
    confirmed = session.path
  }
}

test "the same reports give the same path, however they're repeated and reordered" (
  was_heard: [(Bool, Bool); 3],
  seed: u64,
) {
  var reports = List<(Side, Int, Outcome)>(), rng = random.new(seed)
  for index, (by_first, by_second) in was_heard {
    reports.push((:first, index + 1, if by_first { :heard(2) } else { :failed }))
    reports.push((:second, index + 1, if by_second { :heard(1) } else { :failed }))
  }

  var session = three_attempts(), twice = reports + reports
  rng.shuffle(edit twice)
  for (side, number, outcome) in twice { session.tell(side, number, outcome) }
  match was_heard.find((true, true)) {
    some(index) => expect session.path == :direct(index + 1, pair(1, 2))
    none => expect session.path == :relay
  }
}
