// How a caller's place ends, by a leave or by a silence.

part of state

// Forgets the caller at once. That ends a pause, attempts or a relay, but a peer keeps a direct
// path, since it may have yet to hear of it. `is_verified` is as for a poll.
pub fn State.leave(edit self, caller: Caller, is_verified: Bool) -> List<Message> fails Refusal {
  claim match ((old @visits).has(caller), is_verified) {
    (false, _) => fails :gone
    (true, false) => fails :unverified
    (true, true) => succeeds
  }

  claim if fails { identical(self, old self) }

  // The caller has no place left, and holds no names.
  claim if succeeds {
    not @visits.has(caller) and every names: Names { @waiting.get(names) != caller }
  }

  // It's answered with `gone`. Only a peer whose meeting can't go on is told too, and forgotten.
  claim if succeeds {
    match (old self).stranded_by(caller) {
      some(peer) => result.size == 2
        and (old self).tells_gone(caller, result[0])
        and (old self).tells_gone(peer, result[1])
        and not @visits.has(peer)
      none => result.size == 1 and (old self).tells_gone(caller, result[0])
    }
  }

  claim every other: Caller {
    other == caller or (old self).peer_of(caller) == other or is_same_for(old self, self, other)
  }

  // A caller that leaves a direct path counts on only if its peer got in past a quota.
  claim if succeeds
      and (old self).status_of(caller) is some(:confirmed(:direct(_, _)))
      and (old self).peer_of(caller) is some(peer)
      and (old @visits).get(peer) is some(peers_visit) {
    @count_at(caller) == (old self).count_at(caller) - if peers_visit.is_past_quota { 0 } else { 1 }
  }

  // Nobody else loses a direct path.
  claim every other: Caller {
    if other != caller and (old self).status_of(other) is some(:confirmed(:direct(_, _))) {
      @status_of(other) == (old self).status_of(other)
    }
  }

  place = @place_of(caller)
  if not is_verified { fail :unverified }
  gone = Reply.refused(:gone)
  match place {
    :waiting(arrival) => {
      @end_visit(caller)
      [Message { to: caller, route: arrival.route, reply: gone }]
    }
    :introduced(id, side) => {
      answer = @meetings.at(id).party(side).message(gone)
      if not @meetings.at(id).is_direct() {
        notice = @meetings.at(id).party(side.other()).message(gone)
        @end_visit(caller)
        return [answer, notice]
      }

      if @meetings.at(id).vacated is none {
        @meetings.at_to_edit(id).vacated = side
        @visits.remove(caller)
        @by_last_heard.remove(caller)

        // Otherwise the same place could bring in one peer after another.
        peer = @meetings.at(id).party(side.other()).caller
        if not @visits.at(peer).is_past_quota { @stop_counting(caller) }
      } else {
        @end_visit(caller)
      }

      [answer]
    }
  }
}

// Forgets the caller with its meeting, and any peer that's still in that, so nothing is relayed to
// an address that has left.
fn State.end_visit(edit self, caller: Caller) {
  claim every other: Caller {
    if other == caller or (old self).peer_of(other) == caller {
      not @visits.has(other)
    } else {
      is_same_for(old self, self, other)
    }
  }

  visit = copy @visits.at(caller)
  @visits.remove(caller)
  match visit.place {
    :waiting(_) => @waiting.remove(visit.names)
    :introduced(id, side) => {
      peer = @meetings.at(id).party(side.other()).caller
      has_peer_left = @meetings.at(id).vacated is not none
      @meetings.remove(id)
      @by_pause_end.remove(id)
      @by_deadline.remove(id)

      // A peer that has left may have a new place under the same id.
      if not has_peer_left {
        @visits.remove(peer)
        @stop_tracking(peer)
      } else if visit.is_past_quota {
        @stop_counting(peer)
      }
    }
  }

  @stop_tracking(caller)
}
