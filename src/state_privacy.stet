// Proves that what a caller is answered doesn't depend on anyone but itself and its peer, so it
// can't give away anyone else's address. Nothing calls these functions.

part of state

pub type Answer = sent(List<Message>) | refused(Refusal)

fn answer_of(request: fn() -> List<Message> fails Refusal) -> Answer {
  :sent(request() catch reason { return :refused(reason) })
}

// Each of these makes one request of two states that have the same record of the caller and of its
// meeting. Everyone else may be at any address in either, or not there at all.

pub fn poll_hides_others(
  edit a: State,
  edit b: State,
  caller: Caller,
  is_verified: Bool,
  now: MonotonicTime,
) -> Bool fails nothing {
  proved require is_same_for(a, b, caller)

  claim result

  answer_of(() => a.poll(caller, is_verified, now))
    == answer_of(() => b.poll(caller, is_verified, now))
}

pub fn leave_hides_others(edit a: State, edit b: State, caller: Caller, is_verified: Bool) -> Bool
    fails nothing {
  proved require is_same_for(a, b, caller)

  claim result

  answer_of(() => a.leave(caller, is_verified)) == answer_of(() => b.leave(caller, is_verified))
}

pub fn report_hides_others(
  edit a: State,
  edit b: State,
  caller: Caller,
  findings: [Finding],
) -> Bool fails nothing {
  proved require is_same_for(a, b, caller)

  claim result

  answer_of(() => a.report(caller, findings)) == answer_of(() => b.report(caller, findings))
}

pub fn send_hides_others(a: State, b: State, caller: Caller, payload: [u8]) -> Bool fails nothing {
  proved require is_same_for(a, b, caller)

  claim result

  answer_of(() => a.send(caller, payload)) == answer_of(() => b.send(caller, payload))
}

// Two states that agree on a caller's place give it, and any peer, the same statuses.
proof fn same_place_same_news(
  a: State,
  b: State,
  caller: Caller,
  from_a: [Message],
  from_b: [Message],
) {
  require a.seat_of(caller) == b.seat_of(caller)
  require a.status_of(caller) == b.status_of(caller) and a.route_to(caller) == b.route_to(caller)

  claim if a.tells_only(caller, from_a) and b.tells_only(caller, from_b) { from_a == from_b }
  claim if a.tells_both(caller, from_a) and b.tells_both(caller, from_b) { from_a == from_b }

  prove if a.peer_of(caller) is some(peer) {
    a.seat_of(peer) == b.seat_of(peer) and a.status_of(peer) == b.status_of(peer)
  }
}

// An ask also shows whether its names are taken, whether there's room, and who asked back.
pub fn ask_hides_others(
  edit a: State,
  edit b: State,
  caller: Caller,
  route: net.Peer,
  names: Names,
  profile: Profile?,
  has_memory: Bool,
  now: MonotonicTime,
) -> Bool fails nothing {
  proved require is_at(caller, route, profile)
  proved require is_same_for(a, b, caller)
  proved require a.waiting.has(names) == b.waiting.has(names)
  proved require a.waiting_for(names) == b.waiting_for(names)
  proved require if a.waiting_for(names) is some(peer) { is_same_for(a, b, peer) }

  claim result

  is_awaited = a.waiting.has(Names { own: names.peer, peer: names.own })
  if a.has_room_for(caller, is_awaited) != b.has_room_for(caller, is_awaited) { return true }
  in_a = answer_of(() => a.ask(caller, route, names, profile, has_memory, now))
  in_b = answer_of(() => b.ask(caller, route, names, profile, has_memory, now))

  // An accepted ask leaves the caller and any peer with the same status in both states.
  prove (in_a is :sent(_)) == (in_b is :sent(_))
  if in_a is :sent(from_a) and in_b is :sent(from_b) {
    prove (a.tells_only(caller, from_a) and b.tells_only(caller, from_b))
      or (a.tells_both(caller, from_a) and b.tells_both(caller, from_b))
    prove a.seat_of(caller) == b.seat_of(caller)
    prove a.status_of(caller) == b.status_of(caller)
    prove a.route_to(caller) == b.route_to(caller)
    proof same_place_same_news(a, b, caller, from_a, from_b)
  }

  in_a == in_b
}

// A move also shows the place that its old stamp names, and whether there's room.
pub fn move_hides_others(
  edit a: State,
  edit b: State,
  former: Caller?,
  caller: Caller,
  route: net.Peer,
  profile: Profile?,
  now: MonotonicTime,
) -> Bool fails nothing {
  proved require is_at(caller, route, profile)
  proved require is_same_for(a, b, caller)
  proved require if former is some(mover) { is_same_for(a, b, mover) }

  claim result

  if former is some(mover)
      and a.has_room_to_move(mover, caller) != b.has_room_to_move(mover, caller) {
    return true
  }

  in_a = answer_of(() => a.move(former, caller, route, profile, now))
  in_b = answer_of(() => b.move(former, caller, route, profile, now))

  // An accepted move leaves the caller and any peer with the same status in both states.
  prove (in_a is :sent(_)) == (in_b is :sent(_))
  if in_a is :sent(from_a) and in_b is :sent(from_b) {
    prove a.seat_of(caller) == b.seat_of(caller)
    proof same_place_same_news(a, b, caller, from_a, from_b)
  }

  in_a == in_b
}
