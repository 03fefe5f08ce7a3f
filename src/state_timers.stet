// What the passing of time brings: the end of a pause or of the attempts, or forgetting a caller.

part of state

// A caller is forgotten this long after it was last in touch. That's longer than a stamp lasts, so
// a late copy of an ask from before a meeting can't begin a second one, to which the first one's
// late reports would then apply. A move or a leave has an id forgotten at once, though.
const max_silence = 30s

// Does one thing whose time has come, or returns none if there's nothing to do yet.
pub fn State.run_next_timer(edit self, now: MonotonicTime) -> List<Message>? {
  // Both callers are told of a plan or a path that a deadline brings, and nobody else is affected.
  // Otherwise callers are only forgotten, after a silence of theirs or their peer's.
  claim if result is some(messages) and messages.first() is some(Message { to, .. }) {
    @tells_both(to, messages)
      and not (old self).has_path(to)
      and ((old self).is_paused(to) or @has_path(to))
      and passes_deadline(old self, self, to, now)
  } else {
    every caller: Caller {
      is_same_for(old self, self, caller)
        or (not @visits.has(caller) and (old self).may_forget(caller, now))
    }
  }

  // Pauses go first, so that a meeting is never forgotten while it's still paused.
  if @by_pause_end.first() is some(id) and @meetings.at(id).deadline <= now {
    return @end_pause(id, now)
  }

  if @by_deadline.first() is some(id) and @meetings.at(id).deadline <= now {
    _ = @by_deadline.pop_front()
    return @meetings.at_to_edit(id).pass_deadline()
  }

  quietest = try @by_last_heard.first()
  if now - @visits.at(quietest).last_heard < max_silence { return none }
  @end_visit(quietest)
  []
}

fn State.end_pause(edit self, id: MeetingId, now: MonotonicTime) -> List<Message> {
  claim identical(@visits, old @visits)
  claim every other: MeetingId {
    other == id or identical(@meetings.get(other), (old @meetings).get(other))
  }

  claim (old @meetings).get(id) is some(before)
    and @meetings.get(id) is some(after)
    and ends_pause(before, after, now)
    and @tells_both(after.first.caller, result)

  @by_pause_end.remove(id)
  @by_deadline.push_back(id)
  edit meeting = @meetings.at_to_edit(id)
  meeting.make_plan(now)
  meeting.tell_both()
}

// Puts off forgetting the caller.
fn State.hear_from(edit self, caller: Caller, now: MonotonicTime) {
  proved require @visits.has(caller)

  claim only_hears_from(old self, self, caller, now)

  @visits.at_to_edit(caller).last_heard = now
  @by_last_heard.remove(caller)
  @by_last_heard.push_back(caller)
}
