import net { fake_sender }
import ./stamp

expect time_for_attempts < max_silence and stamp.lifetime < max_silence

fn caller_at(text: Str) -> Caller {
  Endpoint { address, port } = addr.parse_endpoint(text) else panic("bad address: {text}")
  Caller { address: fake_sender(address.bytes(), port), id: "0123456789abcdef0123456789abcdef" }
}

fn fixed_profile(caller: Caller) -> Profile {
  Profile { outside: caller.outside(), local: none, router: :fixed }
}

// Returns whether a new caller at this address gets a place to wait.
fn State.lets_in(edit self, address: Str, now: MonotonicTime) -> Bool {
  caller = caller_at(address)
  names = Names { own: address, peer: "nobody" }
  _ = @ask(caller, names, fixed_profile(caller), now) catch :full { return false }
  true
}

fn State.run_timers(edit self, now: MonotonicTime) -> List<Message> {
  var messages = List<Message>()
  while @run_next_timer(now) is some(more) { messages.extend(more) }
  messages
}

test "one network can't take every place, and a place is free again once its caller is forgotten" {
  now = Clock.monotonic()
  var state = State { limits: Limits { callers: 3, callers_per_network: 2 } }
  expect state.lets_in("1.1.1.1:1", now) and state.lets_in("1.1.1.1:2", now + 1s)
  expect not state.lets_in("1.1.1.1:3", now + 1s)
  expect state.lets_in("1.1.1.2:1", now + 1s)
  expect not state.lets_in("1.1.1.3:1", now + 1s)

  // A caller that has a place isn't turned away.
  expect state.lets_in("1.1.1.1:2", now + 1s)

  _ = state.run_timers(now + 30s)
  expect state.lets_in("1.1.1.1:3", now + 30s)
  expect not state.lets_in("1.1.1.1:4", now + 30s)
}

test "IPv6 addresses share a quota across their /48" {
  now = Clock.monotonic()
  var state = State { limits: Limits { callers_per_network: 1 } }
  expect state.lets_in("[2001:db8:1:1::1]:1", now)
  expect not state.lets_in("[2001:db8:1:2::2]:1", now)
  expect state.lets_in("[2001:db8:2:1::1]:1", now)
}
