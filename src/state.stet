// Who is waiting for whom, and who has been introduced. Each rule returns the messages to send.
// This file has the state itself, and every request but a leave.

part state_meeting, state_quotas, state_timers, state_leaving, state_terms, state_privacy

import addr { Endpoint }
import net
import shared_state { KeyQueue, SharedState, Table, Visitor }
import ./plan { Pair, Profile }
import ./router { Router }
import ./session { Finding, Session, Side }
import ./wire { Id, Names, Refusal, Reply }

pub shared port Shared = SharedState<State>

// An id only counts from the address that it was verified at, so the two are one key.
pub data Caller { outside: Endpoint, id: Id }

// A socket can only send to a sender that it has heard, and not to any address. `route` is that
// sender, from the ask or the move that put the caller where it is.
pub type Message {
  pub readonly to: Caller,
  pub readonly route: net.Peer,
  pub readonly reply: Reply,
}
  claim @route.endpoint() == @to.outside

type MeetingId = distinct Int

// What a caller showed of itself in its first ask, or its latest move.
type Arrival { route: net.Peer, profile: Profile, at: MonotonicTime }
  claim @route.endpoint() == @profile.outside

type Place = waiting(Arrival) | introduced(meeting: MeetingId, side: Side)

data Visit {
  names: Names,
  place: Place,
  last_heard: MonotonicTime,
  is_past_quota: Bool = false,  // whether its network was already full when it got in
}

pub type State {
  limits: Limits = Limits {},
  visits: Table<Caller, Visit> = Table(),
  by_last_heard: KeyQueue<Caller> = KeyQueue(),        // earliest first
  callers_by_network: Table<addr.Net, Int> = Table(),  // with some leavers: see leaver_counted_for
  waiting: Table<Names, Caller> = Table(),
  meetings: Table<MeetingId, Meeting> = Table(),
  meetings_begun: Int = 0,
  by_pause_end: KeyQueue<MeetingId> = KeyQueue(),  // paused meetings, earliest first
  by_deadline: KeyQueue<MeetingId> = KeyQueue(),   // planned meetings, earliest first
}
  // Nobody holds the id that the next meeting will get.
  claim every id: MeetingId {
    if @meetings.has(id) { Int(id) < @meetings_begun }
  }

  // Each caller is where its visit says: listed as waiting with its own names and address, or on
  // its own side of a meeting.
  claim every caller: Caller {
    if @visits.get(caller) is some(visit) {
      match visit.place {
        :waiting(arrival) =>
          @waiting.get(visit.names) == caller and caller.outside == arrival.profile.outside
        :introduced(id, side) => @meetings.get(id) is some(meeting)
          and party_on(meeting, side).caller == caller
          and meeting.vacated != side
      }
    }
  }

  // Whoever is listed as waiting asked with those names, and hasn't been introduced or forgotten.
  claim every names: Names {
    if @waiting.get(names) is some(caller) {
      @visits.get(caller) is some(visit) and visit.names == names and visit.place is :waiting(_)
    }
  }

  // Two callers are never left waiting for each other.
  claim every names: Names {
    if @waiting.has(names) and names.own != names.peer { @waiting_for(names) is none }
  }

  // Until one leaves, a meeting's two callers are both in it, and each asked for the other's name.
  claim every id: MeetingId {
    if @meetings.get(id) is some(meeting) and meeting.vacated is none {
      @visits.get(meeting.first.caller) is some(first)
        and @visits.get(meeting.second.caller) is some(second)
        and first.place == :introduced(id, :first)
        and second.place == :introduced(id, :second)
        and ask_for_each_other(first.names, second.names)
    }
  }

  // A meeting that one caller has left has a direct path, and the other is still in it.
  claim every id: MeetingId {
    if @meetings.get(id) is some(meeting) and meeting.vacated is some(side) {
      path_in(meeting) is some(:direct(_, _))
        and @visits.get(party_opposite(meeting, side).caller) is some(visit)
        and visit.place == :introduced(id, side.other())
    }
  }

  // Only an ask or a move gives a place, so every caller that's written to has had its address
  // verified.
  claim every method except [ask, introduce, move, transfer] {
    every caller: Caller {
      if @visits.has(caller) { (old @visits).has(caller) }
    }
  }

  // Nothing but an ask, a poll or a move puts off forgetting a caller.
  claim every method except [ask, poll, move, introduce, hear_from] {
    keeps_silences(old self, self)
  }

  // Only the timer or a leave forgets a caller, except that a move forgets its old id.
  claim every method except [run_next_timer, leave, vacate, end_visit, move, transfer] {
    every caller: Caller {
      if (old @visits).has(caller) { @visits.has(caller) }
    }
  }

  // A caller keeps its place, and a meeting its plan and its confirmed path.
  claim every method { keeps_places(old self, self) }
  claim every method { keeps_meetings(old self, self) }

  // Only a move changes the id or the address of a meeting's caller.
  claim every method except [move, transfer] { keeps_parties(old self, self) }

  // Only a leave parts a caller from its peer.
  claim every method except [leave, vacate] { keeps_vacancies(old self, self) }

fn State.visit_tables(edit self, edit visitor: Visitor) {
  @visits.visit(edit visitor)
  @by_last_heard.visit(edit visitor)
  @callers_by_network.visit(edit visitor)
  @waiting.visit(edit visitor)
  @meetings.visit(edit visitor)
  @by_pause_end.visit(edit visitor)
  @by_deadline.visit(edit visitor)
}

pub fn new() -> SharedState<State> { shared_state.new(State {}, State.visit_tables) }

// `profile` is none if the caller's stamps don't prove its address. `has_memory` is whether the
// process can hold another caller.
pub fn State.ask(
  edit self,
  caller: Caller,
  route: net.Peer,
  names: Names,
  profile: Profile?,
  has_memory: Bool,
  now: MonotonicTime,
) -> List<Message> fails Refusal {
  proved require is_at(caller, route, profile)

  // A sender that may be forged can neither add a caller nor keep one.
  claim if profile is none { fails and identical(self, old self) }

  // However many neighbors a caller has, they can't keep it from a peer that's waiting for it.
  claim if (old self).is_awaited(caller, names) and profile is not none {
    succeeds == (has_memory and (old @visits).size() < @limits.callers)
  }

  claim match (old self).refusal_of_ask(caller, names, profile, has_memory) {
    some(reason) => fails reason
    none => succeeds
  }

  // A repeated ask is a poll. A new caller is introduced to the one that's waiting with its two
  // names the other way round, or else waits, and nobody else is affected.
  claim if succeeds {
    match ((old @visits).has(caller), profile, (old self).waiting_for(names)) {
      (true, some(_), _) =>
        @tells_only(caller, result) and only_hears_from(old self, self, caller, now)
      (false, some(own), some(peer)) => @tells_both(caller, result)
        and introduces(
          old self,
          self,
          peer,
          caller,
          names,
          Arrival { route, profile: own, at: now },
          now,
        )
      (false, some(own), none) => @tells_only(caller, result)
        and @visits.get(caller) == Visit {
          names,
          place: :waiting(Arrival { route, profile: own, at: now }),
          last_heard: now,
        }
        and every other: Caller { other == caller or is_same_for(old self, self, other) }
      (_, none, _) => false
    }
  }

  if @visits.get(caller) is some(visit) {
    if visit.names != names { fail :id_in_use }
    return @poll(caller, is_verified: profile is not none, now)
  }

  arrival = Arrival { route, profile: profile else fail :unverified, at: now }
  if @waiting.has(names) { fail :taken }
  awaiting = @waiting.get(Names { own: names.peer, peer: names.own })
  if not (has_memory and @has_room_for(caller, is_awaited: awaiting is not none)) { fail :full }
  if awaiting is some(peer) { return @introduce(peer, caller, names, arrival, now) }

  @waiting.put(names, caller)
  @visits.put(caller, Visit { names, place: :waiting(arrival), last_heard: now })
  @start_tracking(caller)
  [@status(caller, :waiting(arrival))]
}

fn State.introduce(
  edit self,
  first: Caller,
  second: Caller,
  names: Names,
  arrival: Arrival,
  now: MonotonicTime,
) -> List<Message> {
  proved require @waiting_for(names) == first
  proved require not @visits.has(second) and second.outside == arrival.profile.outside

  claim succeeds and @tells_both(second, result)
  claim introduces(old self, self, first, second, names, arrival, now)

  :waiting(first_arrival) = @place_of(first) else panic("the waiting list has only waiting callers")
  is_past_quota = not @has_room_in(second.network())

  // The first caller's time starts again, so that the meeting lasts past its deadline.
  @hear_from(first, now)
  id = MeetingId(@meetings_begun)
  @meetings_begun += 1
  edit first_visit = @visits.at_to_edit(first)
  first_visit.place = :introduced(id, :first)
  @waiting.remove(first_visit.names)
  @visits.put(second, Visit {
    names,
    place: :introduced(id, :second),
    last_heard: now,
    is_past_quota,
  })

  meeting = Meeting.new(first, first_arrival, second, arrival, now)
  @meetings.put(id, meeting)
  if meeting.is_paused() { @by_pause_end.push_back(id) } else { @by_deadline.push_back(id) }
  @start_tracking(second)
  meeting.tell_both()
}

// Gives `caller` the place that `former` has. `former` is none if the old stamp won't do, and
// `profile` is none if the new ones won't.
pub fn State.move(
  edit self,
  former: Caller?,
  caller: Caller,
  route: net.Peer,
  profile: Profile?,
  now: MonotonicTime,
) -> List<Message> fails Refusal {
  proved require is_at(caller, route, profile)

  claim match (old self).refusal_of_move(former, caller, profile) {
    some(reason) => fails reason and identical(self, old self)
    none => succeeds
  }

  // A repeated move is a poll. Otherwise the peer is only told anything if the move ends a pause.
  claim if succeeds and former is some(left) and profile is some(own) {
    if (old @visits).has(caller) {
      @tells_only(caller, result) and only_hears_from(old self, self, caller, now)
    } else {
      hands_over(old self, self, left, caller, Arrival { route, profile: own, at: now })
        and if (old self).is_paused(left) {
          @tells_both(caller, result)
        } else {
          @tells_only(caller, result)
        }
    }
  }

  // A pause ends with a plan from the move's probes, and a relay carries on as it was.
  claim if succeeds
      and not (old @visits).has(caller)
      and former is some(left)
      and profile is some(own) {
    if (old self).seat_of(left) is some((before, _)) {
      @seat_of(caller) is some((after, _)) and match before.stage {
        :paused(_, peers) =>
          is_planned_from(after, own, peers, now) and after.first.router == own.router
        :planned(_) => after.stage == before.stage and keeps_meeting(before, after)
      }
    }
  }

  // Nobody loses a place but the caller that the old stamp names, and that keeps its peer and
  // relay.
  claim every other: Caller {
    if (old @visits).has(other) and not @visits.has(other) {
      former == other
        and @peer_of(caller) == (old self).peer_of(other)
        and if (old self).has_path(other) { @relay_peer(caller) is not none }
    }
  }

  mover = former else fail :unverified
  arrival = Arrival { route, profile: profile else fail :unverified, at: now }
  if @visits.has(caller) { return @poll(caller, is_verified: true, now) }
  place = @place_of(mover)
  if place is :introduced(id, side) and not @meetings.at(id).lets_move(side) { fail :pinned }
  if not @has_room_to_move(mover, caller) { fail :full }

  @transfer(mover, caller, arrival)
  if place is :introduced(id, _) and @meetings.at(id).is_paused() { return @end_pause(id, now) }
  [@status(caller, @visits.at(caller).place)]
}

fn State.transfer(edit self, former: Caller, caller: Caller, arrival: Arrival) {
  proved require @visits.has(former)
  proved require not @is_pinned(former)
  proved require not @visits.has(caller) and caller.outside == arrival.profile.outside

  claim hands_over(old self, self, former, caller, arrival)
  claim if (old self).seat_of(former) is some((before, _)) {
    @seat_of(caller) is some((after, _)) and match before.stage {
      :paused(_, peers) =>
        after.stage == :paused(arrival.profile, peers) and is_party(after.first, caller, arrival)
      :planned(_) => after.stage == before.stage
    }
  }

  var visit = Visit { ..@visits.at(former), last_heard: arrival.at }
  match visit.place {
    :waiting(_) => {
      visit.place = :waiting(arrival)
      @waiting.put(visit.names, caller)
    }
    :introduced(id, side) => @meetings.at_to_edit(id).move(side, caller, arrival)
  }

  @visits.remove(former)
  @visits.put(caller, visit)
  @stop_tracking(former)
  @start_tracking(caller)
}

// Keeps the caller in touch, and repeats whatever it last needed to hear, in case that was lost.
// `is_verified` is whether it has shown that it still receives at its address.
pub fn State.poll(edit self, caller: Caller, is_verified: Bool, now: MonotonicTime) -> List<Message>
    fails Refusal {
  claim match ((old @visits).has(caller), is_verified) {
    (false, _) => fails :gone
    (true, false) => fails :unverified
    (true, true) => succeeds and @tells_only(caller, result)
  }

  claim if succeeds { only_hears_from(old self, self, caller, now) }
  claim if fails { identical(self, old self) }

  place = @place_of(caller)
  if not is_verified { fail :unverified }
  @hear_from(caller, now)
  [@status(caller, place)]
}

// Both callers hear of a path as soon as it's confirmed. Otherwise a report is answered with its
// sender's status.
pub fn State.report(edit self, caller: Caller, findings: [Finding]) -> List<Message> fails Refusal {
  // The findings go to the caller's own side of its own meeting.
  claim match (old self).seat_of(caller) {
    some((meeting, side)) => match after_report(meeting.stage, side, findings) {
      some(session) =>
        succeeds and @seat_of(caller) == (Meeting { ..meeting, stage: :planned(session) }, side)
      none => fails :bad
    }
    none => if (old @visits).has(caller) { fails :bad } else { fails :gone }
  }

  claim if succeeds {
    if (old self).has_path(caller) == @has_path(caller) {
      @tells_only(caller, result)
    } else {
      @tells_both(caller, result)
    }
  }

  claim every other: Caller {
    other == caller or (old self).peer_of(caller) == other or is_same_for(old self, self, other)
  }

  :introduced(id, side) = @place_of(caller) else fail :bad
  @meetings.at_to_edit(id).report(side, findings)
}

// Carries a payload to the caller's peer. Unless their path is the relay, it's dropped, and the
// caller is answered with its status.
pub fn State.send(self, caller: Caller, payload: [u8]) -> List<Message> fails Refusal {
  claim match @relay_peer(caller) {
    some(peer) => succeeds
      and result.size == 1
      and result[0].to == peer
      and result[0].reply is :relayed(sent)
      and sent == payload
    none => if @visits.has(caller) { succeeds and @tells_only(caller, result) } else { fails :gone }
  }

  place = @place_of(caller)
  if place is :introduced(id, side) and @meetings.at(id).is_relaying() {
    return [@meetings.at(id).party(side.other()).message(:relayed(payload))]
  }

  [@status(caller, place)]
}

fn State.place_of(self, caller: Caller) -> Place fails Refusal {
  visit = @visits.get(caller) else fail :gone
  visit.place
}

fn State.status(self, caller: Caller, place: Place) -> Message {
  proved require @visits.get(caller)?.place == place

  claim result.to == caller and @is_status(result)

  match place {
    :waiting(Arrival { route, profile, .. }) => Message {
      to: caller,
      route,
      reply: :waiting(profile.router),
    }
    :introduced(id, side) => @meetings.at(id).tell(side)
  }
}

// Counts the caller towards its network's quota, and begins to time its silence.
fn State.start_tracking(edit self, caller: Caller) {
  @start_counting(caller)
  @by_last_heard.push_back(caller)
}

fn State.stop_tracking(edit self, caller: Caller) {
  @by_last_heard.remove(caller)
  @stop_counting(caller)
}
