// Puts two callers behind simulated routers, and has them probe, try their plan and report as
// README.md says. That shows whether the plans get through, which no claim about a plan does.
import addr { Endpoint }
import random
import ./plan { Pair, Profile }
import ./router { Probe }
import ./session { Finding, Outcome, Path, Session, Side }

type Ports = fixed | stepping(Int) | random

// Who may send in through a port: anyone, the hosts that it has sent to, or just the ports there.
type Filter = open | by_host | by_port

// A pong repeats the port that its ping was sent to.
type Verb = ping | pong(pinged: u16) | use

data Packet { from: Endpoint, to: Endpoint, number: Int, verb: Verb }

type Home {
  host: u32,
  ports: Ports,
  filter: Filter,
  rng: random.Rng,
  lost_probe: Int? = none,  // This one gets past the router, but its stamp never arrives.
  last_port: Int = 20_000,
  port_for: Map<Endpoint, u16> = Map(),
  targets: List<Endpoint> = [],  // where each attempt's pings go
  is_leader: Bool = false,
  heard: Map<Int, u16> = Map(),  // the peer's port for each attempt that has worked
}

fn home(host: u32, ports: Ports, filter: Filter = :by_port) -> Home {
  Home { host, ports, filter, rng: random.new(host) }
}

// Returns the outside address that a packet for `to` leaves from.
fn Home.open(edit self, to: Endpoint) -> Endpoint {
  if not @port_for.has(to) {
    match @ports {
      :fixed => {}
      :stepping(step) => @last_port += step
      :random => @last_port = 1024 + @rng.below(60_000)
    }

    @port_for[to] = u16(@last_port)
  }

  Endpoint { address: :v4(@host), port: @port_for[to] }
}

fn Home.lets_in(self, from: Endpoint, to: Endpoint) -> Bool {
  to.address == :v4(@host)
    and @port_for.any(
      (remote, port) => port == to.port and match @filter {
        :open => true
        :by_host => remote.address == from.address
        :by_port => remote == from
      }
    )
}

// After the probes, other traffic takes `drift` of the router's ports.
fn Home.probe(edit self, drift: Int) -> Profile {
  var probes = List<Probe>()
  for position in 0..4 {
    outside = @open(Endpoint { address: :v4(9), port: u16(position) })
    if @lost_probe != position { probes.push(Probe { position, outside }) }
  }

  for port in 0..drift { _ = @open(Endpoint { address: :v4(8), port: u16(port) }) }
  Profile { outside: probes[0].outside, local: none, router: router.classify(probes) }
}

fn Home.ping_all(edit self) -> List<Packet> {
  var pings = List<Packet>()
  for index, to in copy @targets {
    verb: Verb = if @is_leader and @heard.has(index + 1) { :use } else { :ping }
    pings.push(Packet { from: @open(to), to, number: index + 1, verb })
  }

  pings
}

// Returns the pong, if the packet was a leader's ping that got in.
fn Home.receive(edit self, packet: Packet) -> Packet? {
  Packet { from, to, number, verb } = packet
  if not @lets_in(from, to) { return none }
  if not @is_leader {
    if verb is :ping {
      return Packet { from: @open(from), to: from, number, verb: :pong(to.port) }
    }

    @heard[number] = from.port
  } else if not @heard.has(number) {
    has_worked = verb == :pong(from.port)
    if verb is :ping or has_worked { @targets[number - 1] = from }
    if has_worked { @heard[number] = from.port }
  }

  none
}

fn Home.findings(self) -> List<Finding> {
  var findings = List<Finding>()
  for number in 1..=@targets.size {
    if @heard.get(number) is some(port) {
      findings.push(Finding { number, outcome: :heard(port) })
    } else if @is_leader {
      findings.push(Finding { number, outcome: :failed })
    }
  }

  findings
}

fn targets_of(session: Session, side: Side) -> List<Endpoint> {
  :trying(pairs) = session.status(side) else panic("there's something to try")
  pairs.map(pair => pair.peer)
}

// Runs ten rounds of pings. Packets arrive in any order, and in the first six rounds they may be
// held up or lost.
fn exchange_pings(edit ann: Home, edit bob: Home, seed: u64) {
  var rng = random.new(seed), in_flight = List<Packet>()
  for round in 0..10 {
    is_rough = round < 6
    in_flight += ann.ping_all() + bob.ping_all()
    held_up = if is_rough { rng.below(in_flight.size + 1) } else { 0 }
    while in_flight.size > held_up {
      packet = in_flight.swap_remove(rng.below(in_flight.size))
      if is_rough and rng.below(4) == 0 { continue }
      edit receiver = if packet.to.address == :v4(ann.host) { ann } else { bob }
      if receiver.receive(packet) is some(pong) { in_flight.push(pong) }
    }
  }
}

// Returns whether the callers get a direct path, which mustn't depend on which of them leads.
fn connects(first: Home, second: Home, drifts: (Int, Int) = (0, 0), seed: u64 = 0) -> Bool {
  is_direct = meet(Home { ..first, is_leader: true }, second, drifts, seed)
  expect meet(first, Home { ..second, is_leader: true }, drifts, seed) == is_direct
  is_direct
}

// Returns whether the path is direct. If so, what each caller sends on it has to get in, and to
// come from the address that the other was told.
fn meet(take first: Home, take second: Home, drifts: (Int, Int), seed: u64) -> Bool {
  var ann = first, bob = second
  var session = Session.new(plan.attempts(ann.probe(drifts.0), bob.probe(drifts.1)))
  ann.targets = targets_of(session, :first)
  bob.targets = targets_of(session, :second)
  exchange_pings(edit ann, edit bob, seed)
  session.report(:first, ann.findings())
  session.report(:second, bob.findings())
  match session.path else panic("every attempt was reported") {
    :direct(_, Pair { own, peer }) => {
      expect ann.open(peer) == own and bob.open(own) == peer
      expect bob.lets_in(own, peer) and ann.lets_in(peer, own)
      true
    }
    :relay => false
  }
}

test "two fixed routers always connect" {
  expect connects(home(1, :fixed, each(Filter.all)), home(2, :fixed, each(Filter.all)))
}

test "a stepping router reaches a fixed one after up to nine steps of other traffic" {
  (step, drift) = (each(1, 2, 100), each(0..=10))
  expect connects(home(1, :stepping(step)), home(2, :fixed), (drift, 0)) == (drift <= 9)
  expect connects(home(1, :fixed), home(2, :stepping(step)), (0, drift)) == (drift <= 9)
}

test "a stepping router whose last probe was lost is still allowed eight steps" {
  expect connects(Home { ..home(1, :stepping(1)), lost_probe: 3 }, home(2, :fixed), (8, 0))
}

test "two stepping routers connect after up to two steps of other traffic each" {
  drifts = (each(0..=2), each(0..=2))
  expect connects(home(1, :stepping(1)), home(2, :stepping(each(1, 4))), drifts)
}

test "if both routers step, a lost last probe takes one of the four steps that they have in all" {
  drifts = (each(0..=2), each(0..=2))
  for lost in [[1, 2], [3, 1], [2, 3], [3, 3]] {
    ann = Home { ..home(1, :stepping(1)), lost_probe: lost[0] }
    bob = Home { ..home(2, :stepping(4)), lost_probe: lost[1] }
    steps = drifts.0 + drifts.1 + lost.count(position => position == 3)
    expect connects(ann, bob, drifts) == (steps <= 4)
  }
}

test "a random router reaches a fixed one, unless that filters by port" {
  filter = each(Filter.all)
  expect connects(home(1, :random), home(2, :fixed, filter)) == (filter is not :by_port)
}

test "strict routers get the relay if one is random" {
  expect not connects(home(1, :random), home(2, each(Ports.random, :stepping(1))))
}

test "whatever the routers are, a direct path works as it was confirmed" {
  first = home(1, each(Ports.fixed, :stepping(1), :random), each(Filter.all))
  second = home(2, each(Ports.fixed, :stepping(1), :random), each(Filter.all))
  for drift in 0..16 { _ = connects(first, second, (drift / 4, drift % 4)) }
}

type Drift = Int where 0 <= it <= 4

test "a direct path works as it was confirmed, however the pings are held up or lost" (
  filters: (Filter, Filter),
  drifts: (Drift, Drift),
  seed: u64,
) {
  for anns in [Ports.fixed, :stepping(1), :random] {
    for bobs in [Ports.fixed, :stepping(1), :random] {
      _ = connects(home(1, anns, filters.0), home(2, bobs, filters.1), drifts, seed)
    }
  }
}

test "whatever the filters, callers connect unless a random router has no fixed one to let it in" (
  filters: (Filter, Filter),
  seed: u64,
) {
  (anns, bobs) = filters
  for drift in 0..9 {
    for ports in [Ports.fixed, :stepping(1)] {
      expect connects(
        home(1, :stepping(1), anns),
        home(2, ports, bobs),
        (drift / 3, drift % 3),
        seed,
      )
    }
  }

  expect connects(home(1, :random, anns), home(2, :fixed, bobs), seed: seed)
    == (bobs is not :by_port)
}
