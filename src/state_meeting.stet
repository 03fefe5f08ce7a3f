// The stages of a meeting between two callers: perhaps a pause, and then a plan and a path.

part of state

// Other traffic uses up a stepping router's predicted ports, so older probes are asked for again.
const max_arrival_age = 1s

// A caller that hasn't brought new probes by then is planned for from its old ones.
const time_to_refresh = 3s

// An attempt that both callers haven't reported on by then has failed.
const time_for_attempts = 10s

type Party { caller: Caller, route: net.Peer, router: Router }
  claim @route.endpoint() == @caller.outside

type Stage = paused(first: Profile, second: Profile) | planned(Session)

// The first party is the one that was waiting. The deadline ends the pause, or else the attempts.
data Meeting {
  first: Party,
  second: Party,
  stage: Stage,
  deadline: MonotonicTime,
  vacated: Side? = none,  // the side whose caller has left, which only a direct path outlasts
}

fn Party.new(caller: Caller, arrival: Arrival) -> Party {
  proved require caller.outside == arrival.profile.outside

  Party { caller, route: arrival.route, router: arrival.profile.router }
}

fn Party.message(self, take reply: Reply) -> Message {
  Message { to: @caller, route: @route, reply }
}

fn Meeting.new(
  first: Caller,
  first_arrival: Arrival,
  second: Caller,
  second_arrival: Arrival,
  now: MonotonicTime,
) -> Meeting {
  proved require first.outside == first_arrival.profile.outside
  proved require second.outside == second_arrival.profile.outside

  claim is_new_meeting(result, first, first_arrival, second, second_arrival, now)

  var meeting = Meeting {
    first: Party.new(first, first_arrival),
    second: Party.new(second, second_arrival),
    stage: :paused(first_arrival.profile, second_arrival.profile),
    deadline: now + time_to_refresh,
  }

  is_worth_pausing =
    first_arrival.is_stale(now) and plan.has_attempts(first_arrival.profile, second_arrival.profile)
  if not is_worth_pausing { meeting.make_plan(now) }
  meeting
}

fn Arrival.is_stale(self, now: MonotonicTime) -> Bool {
  @profile.router is :stepping(_, _) and now - @at > max_arrival_age
}

fn Meeting.make_plan(edit self, now: MonotonicTime) {
  claim ends_pause(old self, self, now)

  :paused(first, second) = @stage else panic("a meeting is only planned once")
  @stage = :planned(Session.new(plan.attempts(first, second)))
  @deadline = now + time_for_attempts
}

fn Meeting.report(edit self, side: Side, findings: [Finding]) -> List<Message> fails Refusal {
  claim match after_report(old @stage, side, findings) {
    some(session) => succeeds and self == Meeting { ..old self, stage: :planned(session) }
    none => fails :bad and self == old self
  }

  claim keeps_meeting(old self, self)
  claim if succeeds {
    if path_in(self) == path_in(old self) {
      result.size == 1 and is_status_in(result[0], self, side)
    } else {
      result.size == 2
        and is_status_in(result[0], self, :first)
        and is_status_in(result[1], self, :second)
    }
  }

  :planned(session) = edit @stage else fail :bad
  was_settled = session.is_settled()
  session.report(side, findings) catch _ { fail :bad }
  if session.is_settled() and not was_settled { @tell_both() } else { [@tell(side)] }
}

fn Meeting.pass_deadline(edit self) -> List<Message> {
  :planned(session) = edit @stage else panic("the time for attempts starts with the plan")
  if session.is_settled() { return [] }
  session.pass_deadline()
  @tell_both()
}

fn Meeting.lets_move(self, side: Side) -> Bool {
  @is_relaying() or (@is_paused() and side is :first)
}

fn Meeting.move(edit self, side: Side, caller: Caller, arrival: Arrival) {
  proved require @lets_move(side) and caller.outside == arrival.profile.outside

  if @stage is :paused(_, second) {
    @stage = :paused(arrival.profile, second)
    @first = Party.new(caller, arrival)
  } else {
    party = Party { ..@party(side), caller, route: arrival.route }
    if side is :first { @first = party } else { @second = party }
  }
}

fn Meeting.is_paused(self) -> Bool { @stage is :paused(_, _) }

fn Meeting.is_relaying(self) -> Bool {
  @stage is :planned(session) and session.path is some(:relay)
}

fn Meeting.is_direct(self) -> Bool {
  @stage is :planned(session) and session.path is some(:direct(_, _))
}

fn Meeting.party(self, side: Side) -> read Party {
  if side is :first { @first } else { @second }
}

fn Meeting.tell(self, side: Side) -> Message {
  claim is_status_in(result, self, side)

  reply: Reply = match @stage {
    :paused(_, _) => if side is :first { :refresh } else { :found }
    :planned(session) => match session.status(side) {
      :trying(pairs) => :plan(@party(side).router, @party(side.other()).router, pairs)
      :settled(path) => :confirmed(path)
    }
  }

  @party(side).message(reply)
}

fn Meeting.tell_both(self) -> List<Message> { [@tell(:first), @tell(:second)] }
