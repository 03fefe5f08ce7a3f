// The terms that the state's claims are written in, and what follows from those claims. None of
// this runs, and it's kept apart from the code's own helpers so that one slip can't change both.

part of state

spec fn ask_for_each_other(a: Names, b: Names) -> Bool { a.own == b.peer and a.peer == b.own }

// Whether the route, and any profile, are those of the caller's own address.
pub spec fn is_at(caller: Caller, route: net.Peer, profile: Profile?) -> Bool {
  route.endpoint() == caller.outside and if profile is some(own) { own.outside == caller.outside }
}

spec fn is_party(party: Party, caller: Caller, arrival: Arrival) -> Bool {
  party.caller == caller and party.route == arrival.route and party.router == arrival.profile.router
}

spec fn party_on(meeting: Meeting, side: Side) -> Party {
  if side is :first { meeting.first } else { meeting.second }
}

spec fn party_opposite(meeting: Meeting, side: Side) -> Party {
  if side is :first { meeting.second } else { meeting.first }
}

// The caller's meeting and its side of it, if it has been introduced.
spec fn State.seat_of(self, caller: Caller) -> (Meeting, Side)? {
  :introduced(id, side) = (try @visits.get(caller)).place else return none
  (try @meetings.get(id), side)
}

// A caller that has left is no longer the other's peer, even if it asks again under the same id.
spec fn State.peer_of(self, caller: Caller) -> Caller? {
  (meeting, side) = try @seat_of(caller)
  if meeting.vacated is none { party_opposite(meeting, side).caller } else { none }
}

spec fn path_in(meeting: Meeting) -> session.Path? {
  if meeting.stage is :planned(planned) { planned.path } else { none }
}

spec fn State.is_paused(self, caller: Caller) -> Bool {
  @seat_of(caller) is some((meeting, _)) and meeting.stage is :paused(_, _)
}

spec fn State.has_path(self, caller: Caller) -> Bool {
  @seat_of(caller) is some((meeting, _)) and path_in(meeting) is not none
}

// The caller's peer, if their confirmed path is the relay.
spec fn State.relay_peer(self, caller: Caller) -> Caller? {
  (meeting, side) = try @seat_of(caller)
  if path_in(meeting) is some(:relay) { party_opposite(meeting, side).caller } else { none }
}

// What the caller is to be told, or none if it isn't known.
spec fn State.status_of(self, caller: Caller) -> Reply? {
  if (try @visits.get(caller)).place is :waiting(arrival) {
    return :waiting(arrival.profile.router)
  }

  (meeting, side) = try @seat_of(caller)
  status_in(meeting, side)
}

spec fn status_in(meeting: Meeting, side: Side) -> Reply {
  opaque

  claim if meeting.stage is :paused(_, _) {
    if side is :first { result is :refresh } else { result is :found }
  } else {
    result is :plan(_, _, _) | :confirmed(_)
  }

  claim (result is :confirmed(_)) == (path_in(meeting) is not none)
  claim (result is :confirmed(:relay)) == (path_in(meeting) is some(:relay))

  :planned(planned) = meeting.stage else return if side is :first { :refresh } else { :found }
  match planned.status(side) {
    :trying(pairs) =>
      :plan(party_on(meeting, side).router, party_opposite(meeting, side).router, pairs)
    :settled(path) => :confirmed(path)
  }
}

spec fn is_status_in(message: Message, meeting: Meeting, side: Side) -> Bool {
  message.to == party_on(meeting, side).caller
    and message.route == party_on(meeting, side).route
    and message.reply == status_in(meeting, side)
}

spec fn State.waiting_for(self, names: Names) -> Caller? {
  @waiting.get(Names { own: names.peer, peer: names.own })
}

// How many count towards the quota of the caller's network.
spec fn State.count_at(self, caller: Caller) -> Int {
  @callers_by_network.get(caller.network()) else 0
}

// Whether the caller is new, and someone else is waiting for it.
spec fn State.is_awaited(self, caller: Caller, names: Names) -> Bool {
  not @visits.has(caller) and names.own != names.peer and @waiting_for(names) is not none
}

spec fn State.refusal_of_ask(
  self,
  caller: Caller,
  names: Names,
  profile: Profile?,
  has_memory: Bool,
) -> Refusal? {
  if @visits.get(caller) is some(visit) {
    if visit.names != names { return :id_in_use }
    return if profile is none { :unverified } else { none }
  }

  if profile is none { return :unverified }
  if @waiting.has(names) { return :taken }
  is_awaited = @waiting_for(names) is not none
  if has_memory and @has_room_for(caller, is_awaited) { none } else { :full }
}

spec fn State.is_pinned(self, caller: Caller) -> Bool {
  @status_of(caller) is some(:found | :plan(_, _, _) | :confirmed(:direct(_, _)))
}

spec fn State.refusal_of_move(
  self,
  former: Caller?,
  caller: Caller,
  profile: Profile?,
) -> Refusal? {
  mover = former else return :unverified
  if profile is none { return :unverified }
  if @visits.has(caller) { return none }
  if not @visits.has(mover) { return :gone }
  if @is_pinned(mover) { return :pinned }
  if @has_room_to_move(mover, caller) { none } else { :full }
}

spec fn State.route_to(self, caller: Caller) -> net.Peer? {
  if (try @visits.get(caller)).place is :waiting(arrival) { return arrival.route }
  (meeting, side) = try @seat_of(caller)
  party_on(meeting, side).route
}

// Whether the message gives a known caller its own status.
spec fn State.is_status(self, message: Message) -> Bool {
  @status_of(message.to) == message.reply and @route_to(message.to) == message.route
}

// Whether the messages give the caller its status, and nothing else to anyone.
spec fn State.tells_only(self, caller: Caller, messages: [Message]) -> Bool {
  messages.size == 1 and messages[0].to == caller and @is_status(messages[0])
}

// Whether the messages give the caller and its peer each its own status, and nothing else.
spec fn State.tells_both(self, caller: Caller, messages: [Message]) -> Bool {
  @seat_of(caller) is some((meeting, _))
    and meeting.vacated is none
    and messages.size == 2
    and messages[0].to == meeting.first.caller
    and messages[1].to == meeting.second.caller
    and @is_status(messages[0])
    and @is_status(messages[1])
}

spec fn State.tells_gone(self, caller: Caller, message: Message) -> Bool {
  message.to == caller and @route_to(caller) == message.route and message.reply is :refused(:gone)
}

// The caller's peer, if they're in a pause, attempts or a relay.
spec fn State.stranded_by(self, caller: Caller) -> Caller? {
  match try @status_of(caller) {
    :refresh | :found | :plan(_, _, _) | :confirmed(:relay) => @peer_of(caller)
    else => none
  }
}

// Whether the leaver's network counts one less, or just as many if its peer got in past a quota.
spec fn frees_place_unless_past_quota(earlier: State, later: State, leaver: Caller) -> Bool {
  if earlier.peer_of(leaver) is some(peer) and earlier.visits.get(peer) is some(visit) {
    later.count_at(leaver) == earlier.count_at(leaver) - if visit.is_past_quota { 0 } else { 1 }
  }
}

// Whether two states have the same record of the caller, and of its meeting.
spec fn is_same_for(a: State, b: State, caller: Caller) -> Bool {
  identical(a.visits.get(caller), b.visits.get(caller))
    and identical(a.seat_of(caller), b.seat_of(caller))
}

// Whether the only change to any caller or meeting is that this caller was last heard `now`.
spec fn only_hears_from(earlier: State, later: State, caller: Caller, now: MonotonicTime) -> Bool {
  identical(later.meetings, earlier.meetings)
    and identical(later.waiting, earlier.waiting)
    and (every other: Caller {
      other == caller or identical(later.visits.get(other), earlier.visits.get(other))
    })
    and match earlier.visits.get(caller) {
      some(visit) => later.visits.get(caller) == Visit { ..visit, last_heard: now }
      none => not later.visits.has(caller)
    }
}

// Whether the meeting has a plan from these profiles, whose ten seconds begin `now`.
spec fn is_planned_from(
  meeting: Meeting,
  first: Profile,
  second: Profile,
  now: MonotonicTime,
) -> Bool {
  meeting.stage == :planned(Session.new(plan.attempts(first, second)))
    and meeting.deadline == now + 10s
}

// A meeting begins with a pause if the waiting caller's router steps, it arrived over a second ago
// and there's something to try. Otherwise it begins with its plan.
spec fn is_new_meeting(
  meeting: Meeting,
  first: Caller,
  first_arrival: Arrival,
  second: Caller,
  second_arrival: Arrival,
  now: MonotonicTime,
) -> Bool {
  (waited, came) = (first_arrival.profile, second_arrival.profile)
  pauses = waited.router is :stepping(_, _)
    and now - first_arrival.at > 1s
    and (waited.outside.address is :v4(_)) == (came.outside.address is :v4(_))
  is_party(meeting.first, first, first_arrival)
    and is_party(meeting.second, second, second_arrival)
    and if pauses {
      meeting.stage == :paused(waited, came) and meeting.deadline == now + 3s
    } else {
      is_planned_from(meeting, waited, came, now)
    }
}

spec fn ends_pause(before: Meeting, after: Meeting, now: MonotonicTime) -> Bool {
  before.stage is :paused(first, second)
    and is_planned_from(after, first, second, now)
    and after.first == before.first
    and after.second == before.second
}

// Whether the only change is a new meeting, from what `first` was waiting with and what `second`
// brings.
spec fn introduces(
  earlier: State,
  later: State,
  first: Caller,
  second: Caller,
  names: Names,
  arrival: Arrival,
  now: MonotonicTime,
) -> Bool {
  earlier.visits.get(first)?.place is some(:waiting(first_arrival))
    and later.seat_of(second) is some((meeting, :second))
    and is_new_meeting(meeting, first, first_arrival, second, arrival, now)
    and later.visits.get(second)?.names == names
    and later.visits.get(second)?.is_past_quota
      == (earlier.count_at(second) >= earlier.limits.callers_per_network)
    and later.visits.get(first)?.last_heard == now
    and later.visits.get(second)?.last_heard == now
    and every other: Caller {
      other == first or other == second or is_same_for(earlier, later, other)
    }
}

// Whether `former` is forgotten, and `caller` is in touch with its names and its place. Nobody else
// is affected, except that a peer's meeting now has `caller` on the other side.
spec fn hands_over(
  earlier: State,
  later: State,
  former: Caller,
  caller: Caller,
  arrival: Arrival,
) -> Bool {
  earlier.visits.get(former) is some(before)
    and later.visits.get(caller) is some(after)
    and not later.visits.has(former)
    and after.names == before.names
    and after.last_heard == arrival.at
    and after.place == (if before.place is :waiting(_) { :waiting(arrival) } else { before.place })
    and later.route_to(caller) == arrival.route
    and (if earlier.seat_of(former) is some((meeting, side)) {
      later.seat_of(caller) is some((moved, _))
        and party_opposite(moved, side) == party_opposite(meeting, side)
    })
    and every other: Caller {
      if earlier.peer_of(former) == other {
        identical(later.visits.get(other), earlier.visits.get(other))
      } else {
        other == former or other == caller or is_same_for(earlier, later, other)
      }
    }
}

// Returns none if there's no plan yet, or the session refuses the report.
fn after_report(stage: Stage, side: Side, findings: [Finding]) -> Session? {
  :planned(session) = stage else return none
  var after = session
  after.report(side, findings) catch _ { return none }
  after
}

fn after_deadline(session: Session) -> Session {
  var after = session
  after.pass_deadline()
  after
}

// Whether the only change is that the deadline of the caller's meeting has passed.
spec fn passes_deadline(earlier: State, later: State, caller: Caller, now: MonotonicTime) -> Bool {
  earlier.seat_of(caller) is some((meeting, side))
    and meeting.deadline <= now
    and later.seat_of(caller) is some((after, same_side))
    and same_side == side
    and match meeting.stage {
      :paused(_, _) => ends_pause(meeting, after, now)
      :planned(session) => after == Meeting { ..meeting, stage: :planned(after_deadline(session)) }
    }
    and every other: Caller {
      other == caller or earlier.peer_of(caller) == other or is_same_for(earlier, later, other)
    }
}

spec fn State.may_forget(self, caller: Caller, now: MonotonicTime) -> Bool {
  @is_silent(caller, now) or (@peer_of(caller) is some(peer) and @is_silent(peer, now))
}

spec fn State.is_silent(self, caller: Caller, now: MonotonicTime) -> Bool {
  @visits.get(caller) is some(visit) and now - visit.last_heard >= 30s
}

// Each caller that's still known was last heard from at the same time.
spec fn keeps_silences(earlier: State, later: State) -> Bool {
  every caller: Caller {
    if earlier.visits.get(caller) is some(before) and later.visits.get(caller) is some(after) {
      after.last_heard == before.last_heard
    }
  }
}

// Each caller that's still known has the same names, and the same record of how it got in. It's
// waiting with the same profile, or has just been introduced, or is in the same meeting on the same
// side.
spec fn keeps_places(earlier: State, later: State) -> Bool {
  every caller: Caller {
    if earlier.visits.get(caller) is some(before) and later.visits.get(caller) is some(after) {
      after.names == before.names
        and after.is_past_quota == before.is_past_quota
        and (after.place == before.place
          or (before.place is :waiting(_) and after.place is :introduced(_, _)))
    }
  }
}

spec fn keeps_meetings(earlier: State, later: State) -> Bool {
  every id: MeetingId {
    if earlier.meetings.get(id) is some(before) and later.meetings.get(id) is some(after) {
      keeps_meeting(before, after)
    }
  }
}

spec fn keeps_parties(earlier: State, later: State) -> Bool {
  every id: MeetingId {
    if earlier.meetings.get(id) is some(before) and later.meetings.get(id) is some(after) {
      after.first == before.first and after.second == before.second
    }
  }
}

spec fn keeps_vacancies(earlier: State, later: State) -> Bool {
  every id: MeetingId {
    if earlier.meetings.get(id) is some(before) and later.meetings.get(id) is some(after) {
      after.vacated == before.vacated
    }
  }
}

// A meeting that had a plan has the same routers, deadline and plan, and any path that it had.
spec fn keeps_meeting(before: Meeting, after: Meeting) -> Bool {
  :planned(earlier) = before.stage else return true
  after.stage is :planned(later)
    and after.first.router == before.first.router
    and after.second.router == before.second.router
    and after.deadline == before.deadline
    and later.planned() == earlier.planned()
    and (earlier.path is none or later.path == earlier.path)
}

// Every method of the state meets these conditions. So none changes the plan or the path that a
// caller has been told, except that a plan gives way to a path. Only a move changes its peer's id,
// and only a leave takes its peer away.
pub proof fn nothing_told_is_revised(earlier: State, later: State, caller: Caller) {
  require keeps_places(earlier, later) and keeps_meetings(earlier, later)
  require earlier.seat_of(caller) is not none and later.visits.has(caller)

  claim if keeps_parties(earlier, later) and keeps_vacancies(earlier, later) {
    later.peer_of(caller) == earlier.peer_of(caller)
  }

  claim later.status_of(caller) == earlier.status_of(caller)
    or earlier.status_of(caller) is some(:refresh | :found)
    or (earlier.status_of(caller) is some(:plan(_, _, _))
      and later.status_of(caller) is some(:confirmed(_)))
}

spec fn are_mirrored(a: Pair, b: Pair) -> Bool { a.own == b.peer and a.peer == b.own }

// In any state, a caller and its peer asked for each other, and have the same attempts in the same
// order, or the same path, with the ends swapped. Or else neither has a plan yet.
pub proof fn peers_agree(state: State, caller: Caller, peer: Caller) {
  require state.peer_of(caller) == peer

  claim peer != caller and state.peer_of(peer) == caller
  claim state.visits.get(caller) is some(a)
    and state.visits.get(peer) is some(b)
    and ask_for_each_other(a.names, b.names)
  claim match (state.status_of(caller), state.status_of(peer)) {
    (some(:plan(a_own, a_peer, a)), some(:plan(b_own, b_peer, b))) => a_own == b_peer
      and a_peer == b_own
      and a.size == b.size
      and every i in 0..a.size { are_mirrored(a[i], b[i]) }
    (some(:confirmed(:direct(m, a))), some(:confirmed(:direct(n, b)))) =>
      m == n and are_mirrored(a, b)
    (some(:confirmed(:relay)), some(:confirmed(:relay))) => true
    (some(:refresh), some(:found)) | (some(:found), some(:refresh)) => true
    else => false
  }
}
