// Who is waiting for whom, and who has been introduced. Each rule returns the messages to send.

part state_terms, state_privacy

import addr { Endpoint }
import net
import shared_state { KeyQueue, SharedState, Table, Visitor }
import ./plan { Pair, Profile }
import ./router { Router }
import ./session { Finding, Session, Side }
import ./wire { Id, Names, Refusal, Reply }

// An attempt that both callers haven't reported on by then has failed.
const time_for_attempts = 10s

// Other traffic uses up a stepping router's predicted ports, so older probes are asked for again.
const max_arrival_age = 1s

// A caller that hasn't brought new probes by then is planned for from its old ones.
const time_to_refresh = 3s

// A caller is forgotten this long after it was last in touch. That's longer than a stamp lasts, so
// a late copy of an ask from before a meeting can't begin a second one, to which the first one's
// late reports would then apply. A move or a leave has an id forgotten at once, though.
const max_silence = 30s

// The most memory that a plan takes with its deadline, and a network with its count. Each is a
// little over what was measured.
const bytes_per_plan = 64 * plan.max_attempts
const bytes_per_network = 100

data Limits { callers: Int = 100_000, callers_per_network: Int = 1000 }

pub shared port Shared = SharedState<State>

// An id only counts from the address that it was verified at, so the two are one key.
pub data Caller { outside: Endpoint, id: Id }

// One customer has one IPv4 address, but may have a whole /48 of IPv6 addresses.
fn Caller.network(self) -> addr.Net {
  address = @outside.address
  addr.Net.new(address, if address is :v4(_) { 32 } else { 48 }) else panic("the prefix fits")
}

// A socket can only send to a sender that it has heard, and not to any address. `route` is that
// sender, from the ask or the move that put the caller where it is.
pub type Message {
  pub readonly to: Caller,
  pub readonly route: net.Peer,
  pub readonly reply: Reply,
}
  claim @route.endpoint() == @to.outside

type MeetingId = distinct Int

// What a caller showed of itself in its first ask, or its latest move.
type Arrival { route: net.Peer, profile: Profile, at: MonotonicTime }
  claim @route.endpoint() == @profile.outside

type Place = waiting(Arrival) | introduced(meeting: MeetingId, side: Side)

data Visit {
  names: Names,
  place: Place,
  last_heard: MonotonicTime,
  is_past_quota: Bool = false,  // whether its network was already full when it got in
}

type Party { caller: Caller, route: net.Peer, router: Router }
  claim @route.endpoint() == @caller.outside

type Stage = paused(first: Profile, second: Profile) | planned(Session)

// The first party is the one that was waiting. The deadline ends the pause, or else the attempts.
data Meeting {
  first: Party,
  second: Party,
  stage: Stage,
  deadline: MonotonicTime,
  vacated: Side? = none,  // the side whose caller has left, which only a direct path outlasts
}

pub type State {
  limits: Limits = Limits {},
  visits: Table<Caller, Visit> = Table(),
  by_last_heard: KeyQueue<Caller> = KeyQueue(),        // earliest first
  callers_by_network: Table<addr.Net, Int> = Table(),  // with the leavers that still count
  waiting: Table<Names, Caller> = Table(),
  meetings: Table<MeetingId, Meeting> = Table(),
  meetings_begun: Int = 0,
  by_pause_end: KeyQueue<MeetingId> = KeyQueue(),  // paused meetings, earliest first
  by_deadline: KeyQueue<MeetingId> = KeyQueue(),   // planned meetings, earliest first
}
  // Nobody holds the id that the next meeting will get.
  claim every id: MeetingId {
    if @meetings.has(id) { Int(id) < @meetings_begun }
  }

  // Each caller is where its visit says: listed as waiting with its own names and address, or on
  // its own side of a meeting.
  claim every caller: Caller {
    if @visits.get(caller) is some(visit) {
      match visit.place {
        :waiting(arrival) =>
          @waiting.get(visit.names) == caller and caller.outside == arrival.profile.outside
        :introduced(id, side) => @meetings.get(id) is some(meeting)
          and party_on(meeting, side).caller == caller
          and meeting.vacated != side
      }
    }
  }

  // Whoever is listed as waiting asked with those names, and hasn't been introduced or forgotten.
  claim every names: Names {
    if @waiting.get(names) is some(caller) {
      @visits.get(caller) is some(visit) and visit.names == names and visit.place is :waiting(_)
    }
  }

  // Two callers are never left waiting for each other.
  claim every names: Names {
    if @waiting.has(names) and names.own != names.peer { @waiting_for(names) is none }
  }

  // Until one leaves, a meeting's two callers are both in it, and each asked for the other's name.
  claim every id: MeetingId {
    if @meetings.get(id) is some(meeting) and meeting.vacated is none {
      @visits.get(meeting.first.caller) is some(first)
        and @visits.get(meeting.second.caller) is some(second)
        and first.place == :introduced(id, :first)
        and second.place == :introduced(id, :second)
        and ask_for_each_other(first.names, second.names)
    }
  }

  // A meeting that one caller has left has a direct path, and the other is still in it.
  claim every id: MeetingId {
    if @meetings.get(id) is some(meeting) and meeting.vacated is some(side) {
      path_in(meeting) is some(:direct(_, _))
        and @visits.get(party_opposite(meeting, side).caller) is some(visit)
        and visit.place == :introduced(id, side.other())
    }
  }

  // Only an ask or a move gives a place, so every caller that's written to has had its address
  // verified.
  claim every method except [ask, introduce, move, transfer] {
    every caller: Caller {
      if @visits.has(caller) { (old @visits).has(caller) }
    }
  }

  // Nothing but an ask, a poll or a move puts off forgetting a caller.
  claim every method except [ask, poll, move, introduce, hear_from] {
    keeps_silences(old self, self)
  }

  // Only the timer or a leave forgets a caller, except that a move forgets its old id.
  claim every method except [run_next_timer, leave, end_visit, move, transfer] {
    every caller: Caller {
      if (old @visits).has(caller) { @visits.has(caller) }
    }
  }

  // A caller keeps its place, and a meeting its plan and its confirmed path.
  claim every method { keeps_places(old self, self) }
  claim every method { keeps_meetings(old self, self) }

  // Only a move changes the id or the address of a meeting's caller.
  claim every method except [move, transfer] { keeps_parties(old self, self) }

  // Only a leave parts a caller from its peer.
  claim every method except [leave] { keeps_vacancies(old self, self) }

fn State.visit_tables(edit self, edit visitor: Visitor) {
  @visits.visit(edit visitor)
  @by_last_heard.visit(edit visitor)
  @callers_by_network.visit(edit visitor)
  @waiting.visit(edit visitor)
  @meetings.visit(edit visitor)
  @by_pause_end.visit(edit visitor)
  @by_deadline.visit(edit visitor)
}

pub fn new() -> SharedState<State> { shared_state.new(State {}, State.visit_tables) }

// How much more memory the state may take with no new caller. Each pause ends in a plan, and each
// caller may move to a network of its own. Nothing else makes it grow.
pub fn State.promised_bytes(self) -> Int {
  @by_pause_end.size() * bytes_per_plan + @visits.size() * bytes_per_network
}

// `profile` is none if the caller's stamps don't prove its address. `has_memory` is whether the
// process can hold another caller.
pub fn State.ask(
  edit self,
  caller: Caller,
  route: net.Peer,
  names: Names,
  profile: Profile?,
  has_memory: Bool,
  now: MonotonicTime,
) -> List<Message> fails Refusal {
  proved require is_at(caller, route, profile)

  // A sender that may be forged can neither add a caller nor keep one.
  claim if profile is none { fails and identical(self, old self) }

  // However many neighbors a caller has, they can't keep it from a peer that's waiting for it.
  claim if (old self).is_awaited(caller, names) and profile is not none {
    succeeds == (has_memory and (old @visits).size() < @limits.callers)
  }

  claim match (old self).refusal_of_ask(caller, names, profile, has_memory) {
    some(reason) => fails reason
    none => succeeds
  }

  // A repeated ask is a poll. A new caller is introduced to the one that's waiting with its two
  // names the other way round, or else waits, and nobody else is affected.
  claim if succeeds {
    match ((old @visits).has(caller), profile, (old self).waiting_for(names)) {
      (true, some(_), _) =>
        @tells_only(caller, result) and only_hears_from(old self, self, caller, now)
      (false, some(own), some(peer)) => @tells_both(caller, result)
        and introduces(
          old self,
          self,
          peer,
          caller,
          names,
          Arrival { route, profile: own, at: now },
          now,
        )
      (false, some(own), none) => @tells_only(caller, result)
        and @visits.get(caller) == Visit {
          names,
          place: :waiting(Arrival { route, profile: own, at: now }),
          last_heard: now,
        }
        and every other: Caller { other == caller or is_same_for(old self, self, other) }
      (_, none, _) => false
    }
  }

  if @visits.get(caller) is some(visit) {
    if visit.names != names { fail :id_in_use }
    return @poll(caller, is_verified: profile is not none, now)
  }

  arrival = Arrival { route, profile: profile else fail :unverified, at: now }
  if @waiting.has(names) { fail :taken }
  awaiting = @waiting.get(Names { own: names.peer, peer: names.own })
  if not (has_memory and @has_room_for(caller, is_awaited: awaiting is not none)) { fail :full }
  if awaiting is some(peer) { return @introduce(peer, caller, names, arrival, now) }

  @waiting.put(names, caller)
  @visits.put(caller, Visit { names, place: :waiting(arrival), last_heard: now })
  @start_tracking(caller)
  [@status(caller, :waiting(arrival))]
}

fn State.introduce(
  edit self,
  first: Caller,
  second: Caller,
  names: Names,
  arrival: Arrival,
  now: MonotonicTime,
) -> List<Message> {
  proved require @waiting_for(names) == first
  proved require not @visits.has(second) and second.outside == arrival.profile.outside

  claim succeeds and @tells_both(second, result)
  claim introduces(old self, self, first, second, names, arrival, now)

  :waiting(first_arrival) = @place_of(first) else panic("the waiting list has only waiting callers")
  is_past_quota = not @has_room_in(second.network())

  // The first caller's time starts again, so that the meeting lasts past its deadline.
  @hear_from(first, now)
  id = MeetingId(@meetings_begun)
  @meetings_begun += 1
  edit first_visit = @visits.at_to_edit(first)
  first_visit.place = :introduced(id, :first)
  @waiting.remove(first_visit.names)
  @visits.put(second, Visit {
    names,
    place: :introduced(id, :second),
    last_heard: now,
    is_past_quota,
  })

  meeting = Meeting.new(first, first_arrival, second, arrival, now)
  @meetings.put(id, meeting)
  if meeting.is_paused() { @by_pause_end.push_back(id) } else { @by_deadline.push_back(id) }
  @start_tracking(second)
  meeting.tell_both()
}

// Gives `caller` the place that `former` has. `former` is none if the old stamp won't do, and
// `profile` is none if the new ones won't.
pub fn State.move(
  edit self,
  former: Caller?,
  caller: Caller,
  route: net.Peer,
  profile: Profile?,
  now: MonotonicTime,
) -> List<Message> fails Refusal {
  proved require is_at(caller, route, profile)

  claim match (old self).refusal_of_move(former, caller, profile) {
    some(reason) => fails reason and identical(self, old self)
    none => succeeds
  }

  // A repeated move is a poll. Otherwise the peer is only told anything if the move ends a pause.
  claim if succeeds and former is some(left) and profile is some(own) {
    if (old @visits).has(caller) {
      @tells_only(caller, result) and only_hears_from(old self, self, caller, now)
    } else {
      hands_over(old self, self, left, caller, Arrival { route, profile: own, at: now })
        and if (old self).is_paused(left) {
          @tells_both(caller, result)
        } else {
          @tells_only(caller, result)
        }
    }
  }

  // A pause ends with a plan from the move's probes, and a relay carries on as it was.
  claim if succeeds
      and not (old @visits).has(caller)
      and former is some(left)
      and profile is some(own) {
    if (old self).seat_of(left) is some((before, _)) {
      @seat_of(caller) is some((after, _)) and match before.stage {
        :paused(_, peers) =>
          is_planned_from(after, own, peers, now) and after.first.router == own.router
        :planned(_) => after.stage == before.stage and keeps_meeting(before, after)
      }
    }
  }

  // Nobody loses a place but the caller that the old stamp names, and that keeps its peer and
  // relay.
  claim every other: Caller {
    if (old @visits).has(other) and not @visits.has(other) {
      former == other
        and @peer_of(caller) == (old self).peer_of(other)
        and if (old self).has_path(other) { @relay_peer(caller) is not none }
    }
  }

  mover = former else fail :unverified
  arrival = Arrival { route, profile: profile else fail :unverified, at: now }
  if @visits.has(caller) { return @poll(caller, is_verified: true, now) }
  place = @place_of(mover)
  if place is :introduced(id, side) and not @meetings.at(id).lets_move(side) { fail :pinned }
  if not @has_room_to_move(mover, caller) { fail :full }

  @transfer(mover, caller, arrival)
  if place is :introduced(id, _) and @meetings.at(id).is_paused() { return @end_pause(id, now) }
  [@status(caller, @visits.at(caller).place)]
}

fn State.transfer(edit self, former: Caller, caller: Caller, arrival: Arrival) {
  proved require @visits.has(former)
  proved require not @is_pinned(former)
  proved require not @visits.has(caller) and caller.outside == arrival.profile.outside

  claim hands_over(old self, self, former, caller, arrival)
  claim if (old self).seat_of(former) is some((before, _)) {
    @seat_of(caller) is some((after, _)) and match before.stage {
      :paused(_, peers) =>
        after.stage == :paused(arrival.profile, peers) and is_party(after.first, caller, arrival)
      :planned(_) => after.stage == before.stage
    }
  }

  var visit = Visit { ..@visits.at(former), last_heard: arrival.at }
  match visit.place {
    :waiting(_) => {
      visit.place = :waiting(arrival)
      @waiting.put(visit.names, caller)
    }
    :introduced(id, side) => @meetings.at_to_edit(id).move(side, caller, arrival)
  }

  @visits.remove(former)
  @visits.put(caller, visit)
  @stop_tracking(former)
  @start_tracking(caller)
}

fn State.end_pause(edit self, id: MeetingId, now: MonotonicTime) -> List<Message> {
  claim identical(@visits, old @visits)
  claim every other: MeetingId {
    other == id or identical(@meetings.get(other), (old @meetings).get(other))
  }

  claim (old @meetings).get(id) is some(before)
    and @meetings.get(id) is some(after)
    and ends_pause(before, after, now)
    and @tells_both(after.first.caller, result)

  @by_pause_end.remove(id)
  @by_deadline.push_back(id)
  edit meeting = @meetings.at_to_edit(id)
  meeting.make_plan(now)
  meeting.tell_both()
}

// Keeps the caller in touch, and repeats whatever it last needed to hear, in case that was lost.
// `is_verified` is whether it has shown that it still receives at its address.
pub fn State.poll(edit self, caller: Caller, is_verified: Bool, now: MonotonicTime) -> List<Message>
    fails Refusal {
  claim match ((old @visits).has(caller), is_verified) {
    (false, _) => fails :gone
    (true, false) => fails :unverified
    (true, true) => succeeds and @tells_only(caller, result)
  }

  claim if succeeds { only_hears_from(old self, self, caller, now) }
  claim if fails { identical(self, old self) }

  place = @place_of(caller)
  if not is_verified { fail :unverified }
  @hear_from(caller, now)
  [@status(caller, place)]
}

// Forgets the caller at once. That ends a pause, attempts or a relay, but a peer keeps a direct
// path, since it may have yet to hear of it. `is_verified` is as for a poll.
pub fn State.leave(edit self, caller: Caller, is_verified: Bool) -> List<Message> fails Refusal {
  claim match ((old @visits).has(caller), is_verified) {
    (false, _) => fails :gone
    (true, false) => fails :unverified
    (true, true) => succeeds
  }

  claim if fails { identical(self, old self) }

  // The caller has no place left, and holds no names.
  claim if succeeds {
    not @visits.has(caller) and every names: Names { @waiting.get(names) != caller }
  }

  // It's answered with `gone`. Only a peer whose meeting can't go on is told too, and forgotten.
  claim if succeeds {
    match (old self).stranded_by(caller) {
      some(peer) => result.size == 2
        and (old self).tells_gone(caller, result[0])
        and (old self).tells_gone(peer, result[1])
        and not @visits.has(peer)
      none => result.size == 1 and (old self).tells_gone(caller, result[0])
    }
  }

  claim every other: Caller {
    other == caller or (old self).peer_of(caller) == other or is_same_for(old self, self, other)
  }

  // A caller that leaves a direct path counts on only if its peer got in past a quota.
  claim if succeeds
      and (old self).status_of(caller) is some(:confirmed(:direct(_, _)))
      and (old self).peer_of(caller) is some(peer)
      and (old @visits).get(peer) is some(peers_visit) {
    @count_at(caller) == (old self).count_at(caller) - if peers_visit.is_past_quota { 0 } else { 1 }
  }

  // Nobody else loses a direct path.
  claim every other: Caller {
    if other != caller and (old self).status_of(other) is some(:confirmed(:direct(_, _))) {
      @status_of(other) == (old self).status_of(other)
    }
  }

  place = @place_of(caller)
  if not is_verified { fail :unverified }
  gone = Reply.refused(:gone)
  match place {
    :waiting(arrival) => {
      @end_visit(caller)
      [Message { to: caller, route: arrival.route, reply: gone }]
    }
    :introduced(id, side) => {
      answer = @meetings.at(id).party(side).message(gone)
      if not @meetings.at(id).is_direct() {
        notice = @meetings.at(id).party(side.other()).message(gone)
        @end_visit(caller)
        return [answer, notice]
      }

      if @meetings.at(id).vacated is none {
        @meetings.at_to_edit(id).vacated = side
        @visits.remove(caller)
        @by_last_heard.remove(caller)

        // Otherwise the same place could bring in one peer after another.
        peer = @meetings.at(id).party(side.other()).caller
        if not @visits.at(peer).is_past_quota { @stop_counting(caller) }
      } else {
        @end_visit(caller)
      }

      [answer]
    }
  }
}

fn State.place_of(self, caller: Caller) -> Place fails Refusal {
  visit = @visits.get(caller) else fail :gone
  visit.place
}

fn State.status(self, caller: Caller, place: Place) -> Message {
  proved require @visits.get(caller)?.place == place

  claim result.to == caller and @is_status(result)

  match place {
    :waiting(Arrival { route, profile, .. }) => Message {
      to: caller,
      route,
      reply: :waiting(profile.router),
    }
    :introduced(id, side) => @meetings.at(id).tell(side)
  }
}

// Puts off forgetting the caller.
fn State.hear_from(edit self, caller: Caller, now: MonotonicTime) {
  proved require @visits.has(caller)

  claim only_hears_from(old self, self, caller, now)

  @visits.at_to_edit(caller).last_heard = now
  @by_last_heard.remove(caller)
  @by_last_heard.push_back(caller)
}

// Both callers hear of a path as soon as it's confirmed. Otherwise a report is answered with its
// sender's status.
pub fn State.report(edit self, caller: Caller, findings: [Finding]) -> List<Message> fails Refusal {
  // The findings go to the caller's own side of its own meeting.
  claim match (old self).seat_of(caller) {
    some((meeting, side)) => match after_report(meeting.stage, side, findings) {
      some(session) =>
        succeeds and @seat_of(caller) == (Meeting { ..meeting, stage: :planned(session) }, side)
      none => fails :bad
    }
    none => if (old @visits).has(caller) { fails :bad } else { fails :gone }
  }

  claim if succeeds {
    if (old self).has_path(caller) == @has_path(caller) {
      @tells_only(caller, result)
    } else {
      @tells_both(caller, result)
    }
  }

  claim every other: Caller {
    other == caller or (old self).peer_of(caller) == other or is_same_for(old self, self, other)
  }

  :introduced(id, side) = @place_of(caller) else fail :bad
  @meetings.at_to_edit(id).report(side, findings)
}

// Carries a payload to the caller's peer. Unless their path is the relay, it's dropped, and the
// caller is answered with its status.
pub fn State.send(self, caller: Caller, payload: [u8]) -> List<Message> fails Refusal {
  claim match @relay_peer(caller) {
    some(peer) => succeeds
      and result.size == 1
      and result[0].to == peer
      and result[0].reply is :relayed(sent)
      and sent == payload
    none => if @visits.has(caller) { succeeds and @tells_only(caller, result) } else { fails :gone }
  }

  place = @place_of(caller)
  if place is :introduced(id, side) and @meetings.at(id).is_relaying() {
    return [@meetings.at(id).party(side.other()).message(:relayed(payload))]
  }

  [@status(caller, place)]
}

// Does one thing whose time has come, or returns none if there's nothing to do yet.
pub fn State.run_next_timer(edit self, now: MonotonicTime) -> List<Message>? {
  // Both callers are told of a plan or a path that a deadline brings, and nobody else is affected.
  // Otherwise callers are only forgotten, after a silence of theirs or their peer's.
  claim if result is some(messages) and messages.first() is some(Message { to, .. }) {
    @tells_both(to, messages)
      and not (old self).has_path(to)
      and ((old self).is_paused(to) or @has_path(to))
      and passes_deadline(old self, self, to, now)
  } else {
    every caller: Caller {
      is_same_for(old self, self, caller)
        or (not @visits.has(caller) and (old self).may_forget(caller, now))
    }
  }

  // Pauses go first, so that a meeting is never forgotten while it's still paused.
  if @by_pause_end.first() is some(id) and @meetings.at(id).deadline <= now {
    return @end_pause(id, now)
  }

  if @by_deadline.first() is some(id) and @meetings.at(id).deadline <= now {
    _ = @by_deadline.pop_front()
    return @meetings.at_to_edit(id).pass_deadline()
  }

  quietest = try @by_last_heard.first()
  if now - @visits.at(quietest).last_heard < max_silence { return none }
  @end_visit(quietest)
  []
}

// Forgets the caller with its meeting, and any peer that's still in that, so nothing is relayed to
// an address that has left.
fn State.end_visit(edit self, caller: Caller) {
  claim every other: Caller {
    if other == caller or (old self).peer_of(other) == caller {
      not @visits.has(other)
    } else {
      is_same_for(old self, self, other)
    }
  }

  visit = copy @visits.at(caller)
  @visits.remove(caller)
  match visit.place {
    :waiting(_) => @waiting.remove(visit.names)
    :introduced(id, side) => {
      peer = @meetings.at(id).party(side.other()).caller
      has_peer_left = @meetings.at(id).vacated is not none
      @meetings.remove(id)
      @by_pause_end.remove(id)
      @by_deadline.remove(id)

      // A peer that has left may have a new place under the same id.
      if not has_peer_left {
        @visits.remove(peer)
        @stop_tracking(peer)
      } else if visit.is_past_quota {
        @stop_counting(peer)
      }
    }
  }

  @stop_tracking(caller)
}

// A network's quota only turns away a new caller that would have to wait. Each that's let in past
// it joins one that was within its own network's quota, and that counts there for as long as this
// one stays, even if it leaves. So each place within a quota brings in one more at most.
fn State.has_room_for(self, caller: Caller, is_awaited: Bool) -> Bool {
  @visits.size() < @limits.callers and (is_awaited or @has_room_in(caller.network()))
}

// A move adds no caller, so only the quota of a network that it enters can stop it.
fn State.has_room_to_move(self, former: Caller, caller: Caller) -> Bool {
  caller.network() == former.network() or @has_room_in(caller.network())
}

fn State.has_room_in(self, network: addr.Net) -> Bool {
  (@callers_by_network.get(network) else 0) < @limits.callers_per_network
}

// Counts the caller towards its network's quota, and begins to time its silence.
fn State.start_tracking(edit self, caller: Caller) {
  @callers_by_network.get_or_insert(caller.network(), 0) += 1
  @by_last_heard.push_back(caller)
}

fn State.stop_tracking(edit self, caller: Caller) {
  @by_last_heard.remove(caller)
  @stop_counting(caller)
}

fn State.stop_counting(edit self, caller: Caller) {
  network = caller.network()
  edit count = @callers_by_network.at_to_edit(network)
  count -= 1
  if count == 0 { @callers_by_network.remove(network) }
}

fn Arrival.is_stale(self, now: MonotonicTime) -> Bool {
  @profile.router is :stepping(_, _) and now - @at > max_arrival_age
}

fn Party.new(caller: Caller, arrival: Arrival) -> Party {
  proved require caller.outside == arrival.profile.outside

  Party { caller, route: arrival.route, router: arrival.profile.router }
}

fn Party.message(self, take reply: Reply) -> Message {
  Message { to: @caller, route: @route, reply }
}

fn Meeting.new(
  first: Caller,
  first_arrival: Arrival,
  second: Caller,
  second_arrival: Arrival,
  now: MonotonicTime,
) -> Meeting {
  proved require first.outside == first_arrival.profile.outside
  proved require second.outside == second_arrival.profile.outside

  claim is_new_meeting(result, first, first_arrival, second, second_arrival, now)

  var meeting = Meeting {
    first: Party.new(first, first_arrival),
    second: Party.new(second, second_arrival),
    stage: :paused(first_arrival.profile, second_arrival.profile),
    deadline: now + time_to_refresh,
  }

  is_worth_pausing =
    first_arrival.is_stale(now) and plan.has_attempts(first_arrival.profile, second_arrival.profile)
  if not is_worth_pausing { meeting.make_plan(now) }
  meeting
}

fn Meeting.make_plan(edit self, now: MonotonicTime) {
  claim ends_pause(old self, self, now)

  :paused(first, second) = @stage else panic("a meeting is only planned once")
  @stage = :planned(Session.new(plan.attempts(first, second)))
  @deadline = now + time_for_attempts
}

fn Meeting.is_paused(self) -> Bool { @stage is :paused(_, _) }

fn Meeting.is_relaying(self) -> Bool {
  @stage is :planned(session) and session.path is some(:relay)
}

fn Meeting.is_direct(self) -> Bool {
  @stage is :planned(session) and session.path is some(:direct(_, _))
}

fn Meeting.lets_move(self, side: Side) -> Bool {
  @is_relaying() or (@is_paused() and side is :first)
}

fn Meeting.move(edit self, side: Side, caller: Caller, arrival: Arrival) {
  proved require @lets_move(side) and caller.outside == arrival.profile.outside

  if @stage is :paused(_, second) {
    @stage = :paused(arrival.profile, second)
    @first = Party.new(caller, arrival)
  } else {
    party = Party { ..@party(side), caller, route: arrival.route }
    if side is :first { @first = party } else { @second = party }
  }
}

fn Meeting.report(edit self, side: Side, findings: [Finding]) -> List<Message> fails Refusal {
  claim match after_report(old @stage, side, findings) {
    some(session) => succeeds and self == Meeting { ..old self, stage: :planned(session) }
    none => fails :bad and self == old self
  }

  claim keeps_meeting(old self, self)
  claim if succeeds {
    if path_in(self) == path_in(old self) {
      result.size == 1 and is_status_in(result[0], self, side)
    } else {
      result.size == 2
        and is_status_in(result[0], self, :first)
        and is_status_in(result[1], self, :second)
    }
  }

  :planned(session) = edit @stage else fail :bad
  was_settled = session.is_settled()
  session.report(side, findings) catch _ { fail :bad }
  if session.is_settled() and not was_settled { @tell_both() } else { [@tell(side)] }
}

fn Meeting.pass_deadline(edit self) -> List<Message> {
  :planned(session) = edit @stage else panic("the time for attempts starts with the plan")
  if session.is_settled() { return [] }
  session.pass_deadline()
  @tell_both()
}

fn Meeting.party(self, side: Side) -> read Party {
  if side is :first { @first } else { @second }
}

fn Meeting.tell(self, side: Side) -> Message {
  claim is_status_in(result, self, side)

  reply: Reply = match @stage {
    :paused(_, _) => if side is :first { :refresh } else { :found }
    :planned(session) => match session.status(side) {
      :trying(pairs) => :plan(@party(side).router, @party(side.other()).router, pairs)
      :settled(path) => :confirmed(path)
    }
  }

  @party(side).message(reply)
}

fn Meeting.tell_both(self) -> List<Message> { [@tell(:first), @tell(:second)] }
