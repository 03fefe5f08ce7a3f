// Plans the direct connection attempts between two callers.

import addr { Addr, Endpoint }
import ./router { Router }

// Other traffic may move a stepping router on before the attempts begin. That's its drift, in
// steps. If both routers step, the plan covers this many drifts for each, in every combination.
const drifts_each = 3
const max_predictions = drifts_each * drifts_each

// The local addresses, the predicted ones, and those that the server saw.
pub const max_attempts = 1 + max_predictions + 1

// What the server knows about a caller. `outside` is the address that it's seen at, and `local` is
// the one that it says it has behind its router.
pub data Profile { outside: Endpoint, local: Endpoint?, router: Router }

// Two addresses that are to send to each other, as one of their owners sees them.
pub data Pair { own: Endpoint, peer: Endpoint }

pub fn Pair.mirrored(self) -> Pair { Pair { own: @peer, peer: @own } }

// Whether the plan may tell `other` to reach `caller` at `endpoint`. It's never a guess, unless the
// router was seen to step, and only a caller behind the same router learns a local address.
spec fn may_offer(caller: Profile, other: Profile, endpoint: Endpoint) -> Bool {
  endpoint == caller.outside
    or (caller.local == endpoint and caller.outside.address == other.outside.address)
    or (caller.router is :stepping(_, _) and endpoint.address == caller.outside.address)
}

// Returns the attempts as `own` sees them, best first.
pub fn attempts(own: Profile, peer: Profile) -> List<Pair> {
  claim result.size <= max_attempts
  claim every pair in result {
    may_offer(own, peer, pair.own) and may_offer(peer, own, pair.peer)
  }

  // There's always something to try, unless one caller has IPv4 and the other has IPv6.
  claim result.is_empty() == (is_v4(own.outside.address) != is_v4(peer.outside.address))

  if is_v4(own.outside.address) != is_v4(peer.outside.address) { return [] }
  var pairs = List<Pair>()
  if local_pair(own, peer) is some(pair) { pairs.push(pair) }

  // Each prediction counts on those before it having been tried, so none can be skipped.
  for index in 0..max_predictions { pairs.push(predicted_pair(own, peer, index) else break) }

  pairs.push_unique(Pair { own: own.outside, peer: peer.outside })
  pairs
}

fn is_v4(address: Addr) -> Bool { address is :v4(_) }

// Many routers can't loop a packet back to their own network, so neighbors try that network first.
// A local address is only the caller's word, so one that isn't private is never passed on.
fn local_pair(own: Profile, peer: Profile) -> Pair? {
  pair = Pair { own: try own.local, peer: try peer.local }
  is_usable = own.outside.address == peer.outside.address
    and pair.own != pair.peer
    and is_v4(pair.own.address) == is_v4(pair.peer.address)
    and pair.own.address.scope() is :private
    and pair.peer.address.scope() is :private
  if is_usable { pair } else { none }
}

// Returns none if neither router steps, or one would run out of ports.
fn predicted_pair(own: Profile, peer: Profile, index: Int) -> Pair? {
  next = index + 1
  (own_steps, peer_steps) = match (own.router, peer.router) {
    // Each attempt has a new destination, so it takes both routers one step on, and can try another
    // pair of drifts. That only holds if no port comes up twice, which is so in this order.
    (:stepping(_, _), :stepping(_, _)) => (next + index / drifts_each, next + index % drifts_each)

    // The stepping router has one destination and so opens one port, which these search for.
    (:stepping(_, _), _) | (_, :stepping(_, _)) => (next, next)
    else => return none
  }

  Pair { own: try own.endpoint_after(own_steps), peer: try peer.endpoint_after(peer_steps) }
}

// Where a router goes after the highest port varies, so that returns none.
fn Profile.endpoint_after(self, steps: Int) -> Endpoint? {
  match @router {
    :stepping(step, last_port) => Endpoint {
      ..@outside,
      port: try u16.of(last_port + steps * step),
    }
    :unknown | :fixed | :random => @outside
  }
}
