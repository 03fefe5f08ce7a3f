// Who is waiting for whom, and who has been introduced. Each rule returns the messages to send.

import net
import shared_state { Queue, SharedState, Table, Visitor }
import ./plan { Profile }
import ./router { Router }
import ./session { Finding, Session, Side }
import ./wire { Id, Names, Refusal, Reply }

// An attempt that both callers haven't reported on by then has failed.
const time_for_attempts = 10s

pub shared port Shared = SharedState<State>

// An id only counts from the address that it was verified at, so the two are one key.
pub data Caller { address: net.Peer, id: Id }

pub data Message { to: Caller, reply: Reply }

type MeetingId = distinct Int

type Place = waiting(Profile) | introduced(meeting: MeetingId, side: Side)

data Visit { names: Names, place: Place }

data Party { caller: Caller, router: Router }

// The first party is the one that was waiting.
data Meeting { first: Party, second: Party, session: Session }

pub type State {
  visits: Table<Caller, Visit> = Table(),
  waiting: Table<Names, Caller> = Table(),
  meetings: Table<MeetingId, Meeting> = Table(),
  meetings_begun: Int = 0,
  deadlines: Queue<(MonotonicTime, MeetingId)> = Queue(),  // earliest first
}

fn State.visit_tables(edit self, edit visitor: Visitor) {
  @visits.visit(edit visitor)
  @waiting.visit(edit visitor)
  @meetings.visit(edit visitor)
  @deadlines.visit(edit visitor)
}

pub fn new() -> SharedState<State> { shared_state.new(State {}, State.visit_tables) }

// `profile` is none if the caller's stamps don't prove its address. A repeated ask doesn't need
// them, since they may have gone stale while it waited.
pub fn State.ask(
  edit self,
  caller: Caller,
  names: Names,
  profile: Profile?,
  now: MonotonicTime,
) -> List<Message> fails Refusal {
  if @visits.get(caller) is some(visit) {
    if visit.names != names { fail :id_in_use }
    return @poll(caller)
  }

  verified = profile else fail :unverified
  if @waiting.has(names) { fail :taken }
  if @waiting.get(Names { own: names.peer, peer: names.own }) is some(peer) {
    return @introduce(peer, caller, names, verified, now)
  }

  @waiting.put(names, caller)
  @visits.put(caller, Visit { names, place: :waiting(verified) })
  @poll(caller)
}

fn State.introduce(
  edit self,
  first: Caller,
  second: Caller,
  names: Names,
  profile: Profile,
  now: MonotonicTime,
) -> List<Message> {
  id = MeetingId(@meetings_begun)
  @meetings_begun += 1
  edit first_visit = @visits.at_to_edit(first)
  :waiting(first_profile) = replace(edit first_visit.place, :introduced(id, :first))
    else panic("a caller on the waiting list is waiting")
  @waiting.remove(first_visit.names)
  @visits.put(second, Visit { names, place: :introduced(id, :second) })

  meeting = Meeting {
    first: Party { caller: first, router: first_profile.router },
    second: Party { caller: second, router: profile.router },
    session: Session.new(plan.attempts(first_profile, profile)),
  }

  @meetings.put(id, meeting)
  @deadlines.push_back((now + time_for_attempts, id))
  meeting.tell_both()
}

// Repeats whatever the caller last needed to hear, in case that was lost.
pub fn State.poll(edit self, caller: Caller) -> List<Message> fails Refusal {
  visit = @visits.get(caller) else fail :gone
  match visit.place {
    :waiting(profile) => [Message { to: caller, reply: :waiting(profile.router) }]
    :introduced(id, side) => [@meetings.at(id).tell(side)]
  }
}

// Both callers hear of a path as soon as it's confirmed. Otherwise a report is answered like a
// poll.
pub fn State.report(edit self, caller: Caller, findings: [Finding]) -> List<Message> fails Refusal {
  visit = @visits.get(caller) else fail :gone
  :introduced(id, side) = visit.place else fail :bad
  edit meeting = @meetings.at_to_edit(id)
  was_settled = meeting.session.is_settled()
  meeting.session.report(side, findings) catch _ { fail :bad }
  if meeting.session.is_settled() and not was_settled {
    meeting.tell_both()
  } else {
    [meeting.tell(side)]
  }
}

// Carries a payload to the caller's peer. Unless their path is the relay, it's dropped, and the
// caller is answered as for a poll.
pub fn State.send(edit self, caller: Caller, payload: [u8]) -> List<Message> fails Refusal {
  visit = @visits.get(caller) else fail :gone
  if visit.place is :introduced(id, side)
      and @meetings.at(id).session.status(side) is :settled(:relay) {
    return [Message { to: @meetings.at(id).party(side.other()).caller, reply: :relayed(payload) }]
  }

  @poll(caller)
}

// Does one thing whose time has come, or returns none if there's nothing to do yet.
pub fn State.run_next_timer(edit self, now: MonotonicTime) -> List<Message>? {
  (deadline, id) = try @deadlines.first()
  if now < deadline { return none }
  _ = @deadlines.pop_front()
  edit meeting = @meetings.at_to_edit(id)
  if meeting.session.is_settled() { return [] }
  meeting.session.pass_deadline()
  meeting.tell_both()
}

fn Meeting.party(self, side: Side) -> read Party {
  if side is :first { @first } else { @second }
}

fn Meeting.tell(self, side: Side) -> Message {
  reply: Reply = match @session.status(side) {
    :trying(pairs) => :plan(@party(side).router, @party(side.other()).router, pairs)
    :settled(path) => :confirmed(path)
  }

  Message { to: @party(side).caller, reply }
}

fn Meeting.tell_both(self) -> List<Message> { [@tell(:first), @tell(:second)] }
