// How a caller's place ends, by a leave or by a silence.

part of state

// A caller stops counting towards its network when it's forgotten, with one exception. If it leaves
// a direct path, and its peer got in past a quota, it counts for as long as that peer stays.
// Otherwise one place could bring in one such peer after another.
//
// Returns the leaver that still counts because of this visit. `vacate` begins that count, and
// `end_visit` ends it.
fn State.leaver_counted_for(self, visit: Visit) -> Caller? {
  :introduced(id, side) = visit.place else return none
  if not visit.is_past_quota or @meetings.at(id).vacated is none { return none }
  @meetings.at(id).party(side.other()).caller
}

// Forgets the caller at once. That ends a pause, attempts or a relay, but a peer keeps a direct
// path, since it may have yet to hear of it. `is_verified` is as for a poll.
pub fn State.leave(edit self, caller: Caller, is_verified: Bool) -> List<Message> fails Refusal {
  claim match ((old @visits).has(caller), is_verified) {
    (false, _) => fails :gone
    (true, false) => fails :unverified
    (true, true) => succeeds
  }

  claim if fails { identical(self, old self) }

  // The caller has no place left, and holds no names.
  claim if succeeds {
    not @visits.has(caller) and every names: Names { @waiting.get(names) != caller }
  }

  // It's answered with `gone`. Only a peer whose meeting can't go on is told too, and forgotten.
  claim if succeeds {
    match (old self).stranded_by(caller) {
      some(peer) => result.size == 2
        and (old self).tells_gone(caller, result[0])
        and (old self).tells_gone(peer, result[1])
        and not @visits.has(peer)
      none => result.size == 1 and (old self).tells_gone(caller, result[0])
    }
  }

  claim every other: Caller {
    other == caller or (old self).peer_of(caller) == other or is_same_for(old self, self, other)
  }

  // A caller that leaves a direct path counts on only if its peer got in past a quota.
  claim if succeeds and (old self).status_of(caller) is some(:confirmed(:direct(_, _))) {
    frees_place_unless_past_quota(old self, self, caller)
  }

  // Nobody else loses a direct path.
  claim every other: Caller {
    if other != caller and (old self).status_of(other) is some(:confirmed(:direct(_, _))) {
      @status_of(other) == (old self).status_of(other)
    }
  }

  place = @place_of(caller)
  if not is_verified { fail :unverified }
  farewells: List<Message> = match place {
    :waiting(arrival) => [Message { to: caller, route: arrival.route, reply: :refused(:gone) }]
    :introduced(id, side) => @meetings.at(id).farewells(side)
  }

  if place is :introduced(id, side) and @meetings.at(id).outlasts_leave() {
    @vacate(caller, id, side)
  } else {
    @end_visit(caller)
  }

  farewells
}

// The leaver is answered with `gone`. So is its peer, unless they have a direct path.
fn Meeting.farewells(self, leaver: Side) -> List<Message> {
  answer = @party(leaver).message(:refused(:gone))
  if @is_direct() { [answer] } else { [answer, @party(leaver.other()).message(:refused(:gone))] }
}

fn Meeting.outlasts_leave(self) -> Bool { @is_direct() and @vacated is none }

// Forgets the caller, and keeps its meeting for its peer.
fn State.vacate(edit self, caller: Caller, id: MeetingId, side: Side) {
  proved require @visits.get(caller)?.place == :introduced(id, side)
  proved require @meetings.get(id) is some(meeting) and meeting.outlasts_leave()

  claim not @visits.has(caller)
  claim every other: Caller {
    if (old self).peer_of(caller) == other {
      @status_of(other) == (old self).status_of(other)
    } else {
      other == caller or is_same_for(old self, self, other)
    }
  }

  claim frees_place_unless_past_quota(old self, self, caller)

  @meetings.at_to_edit(id).vacated = side
  @visits.remove(caller)
  peer = @meetings.at(id).party(side.other()).caller
  if @leaver_counted_for(@visits.at(peer)) is some(leaver) { @start_counting(leaver) }
  @stop_tracking(caller)
}

// Forgets the caller with its meeting, and any peer that's still in that, so nothing is relayed to
// an address that has left.
fn State.end_visit(edit self, caller: Caller) {
  claim every other: Caller {
    if other == caller or (old self).peer_of(other) == caller {
      not @visits.has(other)
    } else {
      is_same_for(old self, self, other)
    }
  }

  visit = copy @visits.at(caller)
  if @leaver_counted_for(visit) is some(leaver) { @stop_counting(leaver) }
  @visits.remove(caller)
  match visit.place {
    :waiting(_) => @waiting.remove(visit.names)
    :introduced(id, side) => {
      peer = @meetings.at(id).party(side.other()).caller
      has_peer_left = @meetings.at(id).vacated is not none
      @meetings.remove(id)
      @by_pause_end.remove(id)
      @by_deadline.remove(id)

      // A peer that has left may have a new place under the same id.
      if not has_peer_left {
        @visits.remove(peer)
        @stop_tracking(peer)
      }
    }
  }

  @stop_tracking(caller)
}
