// Plans the direct connection attempts between two callers.

import addr { Addr, Endpoint }
import ./router { Probe, Router }

// Other traffic may move a stepping router on before the attempts begin. That's its drift, in
// steps. If both routers step, the plan covers this many drifts for each, in every combination.
const drifts_each = 3

// If one steps, it covers up to eight steps of other traffic, and one more that a lost last probe
// may have taken. A longer plan wouldn't fit in an IPv6 packet.
const max_predictions = 10

// The local addresses, the predicted ones, and those that the server saw.
pub const max_attempts = 1 + max_predictions + 1

// What the server knows about a caller. `outside` is the address that it's seen at, and `local` is
// the one that it says it has behind its router.
pub data Profile { outside: Endpoint, local: Endpoint?, router: Router }

// Two addresses that are to send to each other, as one of their owners sees them.
pub data Pair { own: Endpoint, peer: Endpoint }

pub fn Pair.mirrored(self) -> Pair { Pair { own: @peer, peer: @own } }

// Whether the plan may tell `other` to reach `caller` at `endpoint`. It's never a guess, unless the
// router was seen to step, and only a caller behind the same router learns a local address.
spec fn may_offer(caller: Profile, other: Profile, endpoint: Endpoint) -> Bool {
  endpoint == caller.outside
    or (caller.local == endpoint and caller.outside.address == other.outside.address)
    or (caller.router is :stepping(_, _) and endpoint.address == caller.outside.address)
}

// Whether two callers are behind one router, and have local addresses that could reach each other.
spec fn are_neighbors(own: Profile, peer: Profile) -> Bool {
  own.outside.address == peer.outside.address
    and own.local is some(a)
    and peer.local is some(b)
    and a != b
    and (a.address is :v4(_)) == (b.address is :v4(_))
    and a.address.scope() is :private
    and b.address.scope() is :private
}

// For each prediction in turn, how many steps each router has taken since its last stamp.
spec fn steps_to_try(own: Router, peer: Router) -> [(Int, Int)] {
  match (own is :stepping(_, _), peer is :stepping(_, _)) {
    (true, true) => [(1, 1), (2, 3), (3, 5), (5, 4), (6, 6), (7, 8), (9, 7), (10, 9), (11, 11)]
    (true, false) => range_list(1, 11).map(steps => (steps, 0))
    (false, true) => range_list(1, 11).map(steps => (0, steps))
    (false, false) => []
  }
}

spec fn port_after(caller: Profile, steps: Int) -> Int {
  if caller.router is :stepping(step, last) { last + steps * step } else { caller.outside.port }
}

spec fn is_after(pair: Pair, own: Profile, peer: Profile, steps: (Int, Int)) -> Bool {
  pair.own.address == own.outside.address
    and pair.own.port == port_after(own, steps.0)
    and pair.peer.address == peer.outside.address
    and pair.peer.port == port_after(peer, steps.1)
}

// Whether `pairs` are the predictions in their order, as far as both routers have ports.
spec fn are_predictions(pairs: [Pair], own: Profile, peer: Profile) -> Bool {
  steps = steps_to_try(own.router, peer.router)
  pairs.size <= steps.size
    and (every i in 0..pairs.size { is_after(pairs[i], own, peer, steps[i]) })
    and if steps.get(pairs.size) is some(next) {
      port_after(own, next.0) > 65_535 or port_after(peer, next.1) > 65_535
    }
}

// Returns the attempts as `own` sees them, best first.
pub fn attempts(own: Profile, peer: Profile) -> List<Pair> {
  claim result.size <= max_attempts
  claim every pair in result {
    may_offer(own, peer, pair.own) and may_offer(peer, own, pair.peer)
  }

  // There's always something to try, unless one caller has IPv4 and the other has IPv6.
  claim result.is_empty() == (is_v4(own.outside.address) != is_v4(peer.outside.address))

  // The local addresses come first, then the predictions, and then the addresses that were seen,
  // unless they've come up already.
  claim if not result.is_empty() {
    local = if are_neighbors(own, peer) and own.local is some(a) and peer.local is some(b) {
      [Pair { own: a, peer: b }]
    } else {
      []
    }

    earlier = local + predictions(own, peer)
    seen = Pair { own: own.outside, peer: peer.outside }
    result == if earlier.has(seen) { earlier } else { earlier + [seen] }
  }

  if not has_attempts(own, peer) { return [] }
  var pairs = List<Pair>()
  if local_pair(own, peer) is some(pair) { pairs.push(pair) }
  pairs.append(predictions(own, peer))
  pairs.push_unique(Pair { own: own.outside, peer: peer.outside })
  pairs
}

pub fn has_attempts(own: Profile, peer: Profile) -> Bool {
  is_v4(own.outside.address) == is_v4(peer.outside.address)
}

// Each prediction counts on those before it having been tried, so none can be skipped.
fn predictions(own: Profile, peer: Profile) -> List<Pair> {
  claim are_predictions(result, own, peer)

  var pairs = List<Pair>()
  for index in 0..max_predictions { pairs.push(predicted_pair(own, peer, index) else break) }
  pairs
}

// A caller whose router was classified from too few probes is only tried at addresses of its own,
// whichever side of the plan it's on.
pub proof fn too_few_probes_mean_no_guess(probes: [Probe], caller: Profile, other: Profile) {
  require caller.router == router.classify(probes) and not router.has_three_ports(probes)

  claim caller.router is :unknown
  claim every pair in attempts(caller, other) {
    pair.own == caller.outside or caller.local == pair.own
  }

  claim every pair in attempts(other, caller) {
    pair.peer == caller.outside or caller.local == pair.peer
  }
}

// The next three say that the predictions can get through, whatever their ports and order are. A
// router has taken `drift` steps since the last probe that the server has a stamp for.

// A router that steps opens one port towards a peer that doesn't, and the plan has that port.
pub proof fn one_stepping_router_is_found(stepping: Profile, other: Profile, drift: Int) {
  require stepping.router is :stepping(_, _) and other.router is not :stepping(_, _)
  require (stepping.outside.address is :v4(_)) == (other.outside.address is :v4(_))
  require 0 <= drift <= 9 and port_after(stepping, drift + 1) <= 65_535

  claim any pair in attempts(stepping, other) { is_after(pair, stepping, other, (drift + 1, 0)) }
  claim any pair in attempts(other, stepping) { is_after(pair, other, stepping, (0, drift + 1)) }
}

// The same from the caller's side, whichever stamp it lost. Its router gave the four probes ports
// from `caller.outside` up, and then other traffic took `traffic` steps.
pub proof fn lost_probe_costs_no_steps(
  probes: [Probe],
  step: Int,
  caller: Profile,
  other: Profile,
  traffic: Int,
) {
  require 1 <= step <= 256 and router.has_three_ports(probes)
  require every probe in probes {
    probe.outside.address == caller.outside.address
      and probe.outside.port == caller.outside.port + probe.position * step
  }

  require caller.router == router.classify(probes) and other.router is not :stepping(_, _)
  require (caller.outside.address is :v4(_)) == (other.outside.address is :v4(_))
  require 0 <= traffic <= 8 and caller.outside.port + (4 + traffic) * step <= 65_535

  spec opened = caller.outside.port + (4 + traffic) * step
  claim any pair in attempts(caller, other) { joins(pair, caller, opened, other) }
  claim any pair in attempts(other, caller) { joins(pair.mirrored(), caller, opened, other) }

  router.steady_step_is_found(probes, caller.outside, step)

  // To the server, the step of a lost last probe is one more of drift.
  spec drift = if any probe in probes { probe.position == 3 } { traffic } else { traffic + 1 }
  prove port_after(caller, drift + 1) == opened
  one_stepping_router_is_found(caller, other, drift)
}

spec fn joins(pair: Pair, caller: Profile, port: Int, other: Profile) -> Bool {
  pair.own.address == caller.outside.address
    and pair.own.port == port
    and pair.peer == other.outside
}

// Two routers that step each open a port for every prediction, since no destination comes twice.
// One prediction has the very ports that they open for it.
pub proof fn two_stepping_routers_meet(own: Profile, peer: Profile, drifts: (Int, Int)) {
  require own.router is :stepping(_, _) and peer.router is :stepping(_, _)
  require 0 <= drifts.0 <= 2 and 0 <= drifts.1 <= 2
  require port_after(own, 11) <= 65_535 and port_after(peer, 11) <= 65_535

  spec pairs = predictions(own, peer)
  claim every i in 0..pairs.size {
    every j in 0..i {
      pairs[i].own != pairs[j].own and pairs[i].peer != pairs[j].peer
    }
  }

  claim any i in 0..pairs.size {
    is_after(pairs[i], own, peer, (drifts.0 + i + 1, drifts.1 + i + 1))
  }
}

fn is_v4(address: Addr) -> Bool { address is :v4(_) }

// Many routers can't loop a packet back to their own network, so neighbors try that network first.
// A local address is only the caller's word, so one that isn't private is never passed on.
fn local_pair(own: Profile, peer: Profile) -> Pair? {
  pair = Pair { own: try own.local, peer: try peer.local }
  is_usable = own.outside.address == peer.outside.address
    and pair.own != pair.peer
    and is_v4(pair.own.address) == is_v4(pair.peer.address)
    and pair.own.address.scope() is :private
    and pair.peer.address.scope() is :private
  if is_usable { pair } else { none }
}

// Returns none if there's no more to predict, or a router would run out of ports.
fn predicted_pair(own: Profile, peer: Profile, index: Int) -> Pair? {
  next = index + 1
  (own_steps, peer_steps) = match (own.router, peer.router) {
    // Each attempt has a new destination, so it takes both routers one step on, and can try another
    // pair of drifts. That only holds if no port comes up twice, which is so in this order.
    (:stepping(_, _), :stepping(_, _)) => {
      if index >= drifts_each * drifts_each { return none }
      (next + index / drifts_each, next + index % drifts_each)
    }

    // The stepping router has one destination and so opens one port, which these search for.
    (:stepping(_, _), _) | (_, :stepping(_, _)) => (next, next)
    else => return none
  }

  Pair { own: try own.endpoint_after(own_steps), peer: try peer.endpoint_after(peer_steps) }
}

// Where a router goes after the highest port varies, so that returns none.
fn Profile.endpoint_after(self, steps: Int) -> Endpoint? {
  match @router {
    :stepping(step, last_port) => Endpoint {
      ..@outside,
      port: try u16.of(last_port + steps * step),
    }
    :unknown | :fixed | :random => @outside
  }
}
