import codec
import net { fake_sender }
import random
import ./stamp
import ./state_model {
  Action, Model, Pause, Places, Step, Who, is_stepping, local_of, names_of, outside_of,
  shared_label,
}

expect time_to_refresh + time_for_attempts < max_silence and stamp.lifetime < max_silence

// Follows callers at any addresses through time. Each of its requests returns a line for every
// message that's sent, or else the reason for a refusal.
type Story { state: State, start: MonotonicTime, now: MonotonicTime }

fn Story.new(limits: Limits = Limits {}) -> Story {
  Story { state: State { limits }, start: Clock.monotonic(), now: Clock.monotonic() }
}

// A caller is known by a label, which stands for its id.
fn labeled(label: Str, address: Str) -> Caller {
  outside = addr.parse_endpoint(address) else panic("bad address: {address}")
  Caller { outside, id: codec.hex(label.pad_end(16)) }
}

fn Caller.route(self) -> net.Peer { fake_sender(@outside.address.bytes(), @outside.port) }

fn lines_of(request: fn() -> List<Message> fails Refusal) -> List<Text> {
  messages = request() catch reason { return [reason.name] }
  messages.map(message => {
    label = (codec.from_hex(message.to.id) else panic("an id is hex")).utf8_lossy()
    text = wire.encode(message.to.id, message.reply).utf8_lossy().replace(" {message.to.id}", "")
    "{label.trim()} at {message.route.endpoint() else panic("no address")}: {text}"
  })
}

fn Story.ask(
  edit self,
  caller: Caller,
  own: Str,
  peer: Str,
  router: Router = :fixed,
  local: Endpoint? = none,
  is_verified: Bool = true,
) -> List<Text> {
  profile = if is_verified { Profile { outside: caller.outside, local, router } } else { none }
  names = Names { own, peer }
  lines_of(() => @state.ask(caller, caller.route(), names, profile, has_memory: true, @now))
}

fn Story.move(
  edit self,
  former: Caller?,
  caller: Caller,
  router: Router = :fixed,
  local: Endpoint? = none,
  is_verified: Bool = true,
) -> List<Text> {
  profile = if is_verified { Profile { outside: caller.outside, local, router } } else { none }
  lines_of(() => @state.move(former, caller, caller.route(), profile, @now))
}

fn Story.poll(edit self, caller: Caller, is_verified: Bool = true) -> List<Text> {
  lines_of(() => @state.poll(caller, is_verified, @now))
}

fn Story.leave(edit self, caller: Caller, is_verified: Bool = true) -> List<Text> {
  lines_of(() => @state.leave(caller, is_verified))
}

fn Story.report(edit self, caller: Caller, findings: [Finding]) -> List<Text> {
  lines_of(() => @state.report(caller, findings))
}

fn Story.send(self, caller: Caller, payload: Str = "hi") -> List<Text> {
  lines_of(() => @state.send(caller, payload))
}

// Runs the timers, at this time since the story's start.
fn Story.wait_until(edit self, time: Duration) -> List<Text> {
  @now = @start + time
  var messages = List<Message>()
  while @state.run_next_timer(@now) is some(more) { messages.extend(more) }
  lines_of(() => messages)
}

// Returns whether a new caller at this address gets a place to wait.
fn Story.lets_in(edit self, address: Str) -> Bool {
  lines = @ask(labeled("new", address), address, "nobody")
  expect lines == ["new at {address}: waiting fixed"] or lines == ["full"]
  lines != ["full"]
}

// Has this many new callers wait at the host, from its ports 1001 and up.
fn Story.fill(edit self, host: Str, count: Int) {
  for port in 1001..1001 + count { expect @lets_in("{host}:{port}") }
}

fn are_plans(lines: [Text]) -> Bool {
  lines.size == 2 and lines.all(line => line.contains(": plan "))
}

fn caller_of(who: Who) -> Caller { labeled(shared_label, outside_of(who)) }

// `peer` is only used to say which port a report heard from.
fn Story.act(edit self, who: Who, action: Action, peer: Who) -> List<Text> {
  (caller, (own, wanted)) = (caller_of(who), names_of[who])
  router: Router = if is_stepping(who) { :stepping(1, 65_535) } else { :fixed }
  local = addr.parse_endpoint(local_of(who))
  match action {
    :ask(is_verified) => @ask(caller, own, wanted, router, local, is_verified)
    :move(from, is_verified) => @move(from.map(caller_of), caller, router, local, is_verified)
    :poll(is_verified) => @poll(caller, is_verified)
    :leave(is_verified) => @leave(caller, is_verified)
    :send => @send(caller, "from {who}")
    :report(first, second) => {
      var findings = List<Finding>()
      for i, said in [first, second] {
        was_heard = said else continue
        outcome: session.Outcome = if was_heard { :heard(u16(peer + 1)) } else { :failed }
        findings.push(Finding { number: i + 1, outcome })
      }

      @report(caller, findings)
    }
  }
}

fn compare_with_model(steps: [Step], in_all: Places, in_network: Places) {
  var story = Story(Limits { callers: in_all, callers_per_network: in_network })
  var model = Model(in_all, in_network)
  for step in steps {
    match step {
      :call(who, action) => {
        lines = story.act(who, action, peer: model.peer_of(who) else who)
        expect lines.sorted() == model.call(who, action).sorted()
      }
      :wait(seconds) => {
        expected = model.wait(seconds)
        expect story.wait_until(1s * model.now).sorted() == expected.sorted()
      }
    }
  }

  // Nothing is left once everyone has gone quiet.
  _ = story.wait_until(1s * model.now + 30s)
  state = story.state
  expect state.visits.is_empty() and state.by_last_heard.is_empty() and state.waiting.is_empty()
  expect state.meetings.is_empty()
    and state.by_pause_end.is_empty()
    and state.by_deadline.is_empty()
  expect state.callers_by_network.is_empty()
}

test "the state agrees with the model" (steps: List<Step>) { compare_with_model(steps, 8, 8) }

test "the state agrees with the model when places are short" (
  steps: List<Step>,
  in_all: Places,
  in_network: Places,
) {
  compare_with_model(steps, in_all, in_network)
}

// Generated lists are seldom long enough to take several meetings from start to end.
test "the state agrees with the model through a long run" {
  var rng = random.new(1), steps = List<Step>()
  said: [Bool?; 3] = [none, true, false]

  // Leaves cut meetings short, so there's also a run without any.
  kinds = each(14, 15)
  for _ in 0..10_000 {
    who = rng.below(8)
    steps.push(match rng.below(kinds) {
      0 => :wait(1 + rng.below(20))
      1 | 2 | 3 => :call(who, :ask(rng.below(4) > 0))
      4 => :call(who, :poll(rng.below(4) > 0))
      5 => :call(who, :send)
      6 | 7 | 8 => :call(who, :move(Who.of(rng.below(9)), rng.below(8) > 0))
      9 => :wait(1 + rng.below(2))
      14 => :call(who, :leave(rng.below(4) > 0))
      else => :call(who, :report(said[rng.below(3)], said[rng.below(3)]))
    })
  }

  (in_all, in_network) = each((8, 8), (8, 1), (8, 3), (3, 2))
  compare_with_model(steps, in_all, in_network)
}

test "one network can't take every place, and a place is free again once its caller is forgotten" {
  var story = Story(Limits { callers: 3, callers_per_network: 2 })
  expect story.lets_in("1.1.1.1:1")
  _ = story.wait_until(1s)
  expect story.lets_in("1.1.1.1:2") and not story.lets_in("1.1.1.1:3")
  expect story.lets_in("1.1.1.2:1") and not story.lets_in("1.1.1.3:1")

  // A caller that has a place isn't turned away.
  expect story.lets_in("1.1.1.1:2")

  _ = story.wait_until(30s)
  expect story.lets_in("1.1.1.1:3") and not story.lets_in("1.1.1.1:4")
}

test "IPv6 addresses share a quota across their /48" {
  var story = Story(Limits { callers_per_network: 1 })
  expect story.lets_in("[2001:db8:1:1::1]:1")
  expect not story.lets_in("[2001:db8:1:2::2]:1")
  expect not story.lets_in("[2001:db8:1:ffff::2]:1")
  expect story.lets_in("[2001:db8:0:1::1]:1")
  expect story.lets_in("[2001:db8:2:1::1]:1")
}

test "a caller that's waited for gets in, though its network's places are all taken" {
  var story = Story()
  for n in 0..1000 {
    expect story.ask(labeled("w{n}", "1.1.1.1:1"), "w{n}", "p{n}")
      == ["w{n} at 1.1.1.1:1: waiting fixed"]
  }

  for n in 0..1000 {
    expect are_plans(story.ask(labeled("p{n}", "1.1.1.1:1"), "p{n}", "w{n}"))
  }

  (near, far) = (labeled("near", "1.1.1.1:1"), labeled("far", "2.2.2.2:1"))
  expect story.ask(near, "near", "far") == ["full"]
  expect story.ask(far, "far", "near") == ["far at 2.2.2.2:1: waiting fixed"]
  expect are_plans(story.ask(near, "near", "far"))
}

test "a caller that moves twice is planned for at its third address alone" {
  var story = Story()
  first = labeled("ann", "198.51.100.1:20000")
  (second, third) = (labeled("ann2", "192.0.2.2:2"), labeled("ann3", "192.0.2.3:3"))
  _ = story.ask(first, "ann", "bob", :unknown)
  expect story.move(first, second) == ["ann2 at 192.0.2.2:2: waiting fixed"]
  expect story.move(second, third, :random) == ["ann3 at 192.0.2.3:3: waiting random"]
  expect story.move(first, second) == ["gone"] and story.poll(second) == ["gone"]
  expect story.ask(labeled("bob", "203.0.113.2:30000"), "bob", "ann") == [
    "ann3 at 192.0.2.3:3: plan random fixed 192.0.2.3:3,203.0.113.2:30000",
    "bob at 203.0.113.2:30000: plan fixed random 203.0.113.2:30000,192.0.2.3:3",
  ]
}

test "a move is only refused for the quota of a network that it enters" {
  var story = Story(Limits { callers: 1002 })
  for n in 0..1000 {
    _ = story.ask(labeled("w{n}", "1.1.1.1:1"), "w{n}", "nobody")
  }

  (ann, bob) = (labeled("ann", "2.2.2.2:1"), labeled("bob", "[2001:db8::1]:1"))
  _ = story.ask(ann, "ann", "bob")
  _ = story.ask(bob, "bob", "ann")
  expect story.move(labeled("w0", "1.1.1.1:1"), labeled("x0", "1.1.1.1:2"))
    == ["x0 at 1.1.1.1:2: waiting fixed"]

  in_crowd = labeled("ann2", "1.1.1.1:3")
  expect story.move(ann, in_crowd) == ["full"]
  expect story.send(ann) == ["bob at [2001:db8::1]:1: data hi"]
  expect story.send(bob) == ["ann at 2.2.2.2:1: data hi"]

  expect story.move(labeled("w1", "1.1.1.1:1"), labeled("x1", "3.3.3.3:1"))
    == ["x1 at 3.3.3.3:1: waiting fixed"]
  expect story.move(ann, in_crowd) == ["ann2 at 1.1.1.1:3: relay"]
  expect story.send(bob) == ["ann2 at 1.1.1.1:3: data hi"]
  expect story.move(bob, labeled("bob2", "1.1.1.1:4")) == ["full"]
}

test "`taken` and `pinned` come before a network's `full`" {
  var story = Story()
  story.fill("1.1.1.1", 999)
  _ = story.ask(labeled("ann", "1.1.1.1:1"), "ann", "bob")
  expect not story.lets_in("1.1.1.1:2")
  expect story.ask(labeled("eve", "1.1.1.1:2"), "ann", "bob") == ["taken"]

  cy = labeled("cy", "2.2.2.2:1")
  _ = story.ask(cy, "cy", "di")
  expect are_plans(story.ask(labeled("di", "3.3.3.3:1"), "di", "cy"))
  expect story.move(cy, labeled("cy2", "1.1.1.1:2")) == ["pinned"]
}

test "an introduction pauses only for a stepping router that arrived over a second ago" {
  var story = Story()
  router = each(Router.stepping(1, 20_003), :fixed, :random, :unknown)
  age = each(500ms, 1s, 1001ms, 29s)
  _ = story.ask(labeled("ann", "198.51.100.1:20000"), "ann", "bob", router)
  _ = story.wait_until(age)
  lines = story.ask(
    labeled("bob", "203.0.113.2:30000"),
    "bob",
    "ann",
    each(Router.fixed, :stepping(1, 30_003)),
  )
  if router is :stepping(_, _) and age > 1s {
    expect lines == ["ann at 198.51.100.1:20000: refresh", "bob at 203.0.113.2:30000: found"]
  } else {
    expect are_plans(lines)
  }
}

test "IPv4 and IPv6 get the relay at once, at an introduction or after a refresh" {
  var story = Story()
  (ann, cy) = (labeled("ann", "198.51.100.1:20000"), labeled("cy", "198.51.100.2:20000"))
  _ = story.ask(ann, "ann", "bob", :stepping(1, 20_003))
  _ = story.ask(cy, "cy", "di", :stepping(1, 20_003))
  _ = story.wait_until(20s)
  expect story.ask(labeled("bob", "[2001:db8::1]:1"), "bob", "ann")
    == ["ann at 198.51.100.1:20000: relay", "bob at [2001:db8::1]:1: relay"]

  _ = story.ask(labeled("di", "203.0.113.2:30000"), "di", "cy")
  expect story.move(cy, labeled("cy2", "[2001:db8::2]:1"))
    == ["cy2 at [2001:db8::2]:1: relay", "di at 203.0.113.2:30000: relay"]
}

test "a server that stalls during a pause forgets the meeting's deadline along with it" {
  var story = Story()
  ann = labeled("ann", "198.51.100.1:20000")
  _ = story.ask(ann, "ann", "bob", :stepping(1, 20_003))
  _ = story.wait_until(2s)
  _ = story.ask(labeled("bob", "203.0.113.2:30000"), "bob", "ann")
  expect story.wait_until(40s).size == 2 and story.poll(ann) == ["gone"]
  expect story.wait_until(60s) == []
}

test "a leave frees one of its network's places, however often it's repeated" {
  var story = Story()
  for n in 0..1000 {
    _ = story.ask(labeled("w{n}", "1.1.1.1:1"), "w{n}", "nobody")
  }

  (leaver, ann) = (labeled("w7", "1.1.1.1:1"), labeled("ann", "1.1.1.1:2"))
  expect story.ask(ann, "ann", "bob") == ["full"]
  expect story.leave(leaver) == ["w7 at 1.1.1.1:1: gone"]
  for _ in 0..2 { expect story.leave(leaver) == ["gone"] }
  expect story.ask(ann, "ann", "bob") == ["ann at 1.1.1.1:2: waiting fixed"]
  expect story.ask(labeled("cy", "1.1.1.1:3"), "cy", "di") == ["full"]
}

fn ann_at_a(round: Int) -> Caller { labeled("a{round}", "1.1.1.1:1") }
fn bob_at_b(round: Int) -> Caller { labeled("b{round}", "2.2.2.2:1") }

// Bob asks for ann, who's waiting for him, and they get a direct path.
fn Story.meet_directly(edit self, ann: Caller, bob: Caller) {
  expect are_plans(@ask(bob, "bob", "ann"))
  for caller in [ann, bob] {
    _ = @report(caller, [Finding { number: 1, outcome: :heard(5) }])
  }
}

// Ann waits at address A, and bob asks from B. They get a direct path, and she leaves.
fn Story.leave_direct_path(edit self, round: Int) {
  ann = ann_at_a(round)
  expect @ask(ann, "ann", "bob") == ["a{round} at 1.1.1.1:1: waiting fixed"]
  @meet_directly(ann, bob_at_b(round))
  expect @leave(ann) == ["a{round} at 1.1.1.1:1: gone"] and @poll(ann) == ["gone"]
}

test "a caller whose peer has left keeps its direct path until its own silence" {
  var story = Story()
  story.leave_direct_path(0)
  bob = bob_at_b(0)
  for time in [0s, 29s, 58s] {
    expect story.wait_until(time) == []
    expect story.poll(bob) == ["b0 at 2.2.2.2:1: direct 1 2.2.2.2:5,1.1.1.1:5"]
  }

  expect story.wait_until(88s) == [] and story.poll(bob) == ["gone"]
  expect story.state.meetings.is_empty() and story.state.callers_by_network.is_empty()
}

test "the end of a meeting that a caller has left spares its new place under the same id" {
  var story = Story()
  story.leave_direct_path(0)
  (ann, bob) = (ann_at_a(0), bob_at_b(0))
  _ = story.wait_until(5s)
  expect story.ask(ann, "ann", "cy") == ["a0 at 1.1.1.1:1: waiting fixed"]
  if each(true, false) { expect story.leave(bob) == ["b0 at 2.2.2.2:1: gone"] }
  expect story.wait_until(30s) == [] and story.poll(bob) == ["gone"]
  expect story.poll(ann) == ["a0 at 1.1.1.1:1: waiting fixed"]
}

test "a leaver counts towards its network while a peer that got in past its own stays" {
  var story = Story()
  for round in 0..2000 { story.leave_direct_path(round) }
  expect story.ask(ann_at_a(2000), "ann", "bob") == ["full"]
  for round in 0..2000 {
    expect story.poll(bob_at_b(round)) == ["b{round} at 2.2.2.2:1: direct 1 2.2.2.2:5,1.1.1.1:5"]
  }

  expect story.lets_in("3.3.3.3:1")
  expect story.leave(bob_at_b(0)) == ["b0 at 2.2.2.2:1: gone"]
  expect story.ask(ann_at_a(2000), "ann", "bob") == ["full"]
  expect story.leave(bob_at_b(1999)) == ["b1999 at 2.2.2.2:1: gone"]
  expect story.leave(bob_at_b(1999)) == ["gone"]
  expect story.ask(ann_at_a(2000), "ann", "bob") == ["a2000 at 1.1.1.1:1: waiting fixed"]
  expect not story.lets_in("1.1.1.1:2")
}

test "a leaver whose peer got in within its own network's quota frees its place at once" {
  var story = Story()
  story.fill("1.1.1.1", 999)
  story.leave_direct_path(0)
  expect story.lets_in("1.1.1.1:2") and not story.lets_in("1.1.1.1:3")
}

test "leavers that still count don't keep out an awaited peer, and are forgotten with their peers" {
  var story = Story()
  for round in 0..2000 { story.leave_direct_path(round) }
  expect not story.lets_in("1.1.1.1:2")
  _ = story.ask(labeled("cy", "3.3.3.3:1"), "cy", "di")
  expect story.ask(labeled("di", "1.1.1.1:2"), "di", "cy")[1]
    == "di at 1.1.1.1:2: plan fixed fixed 1.1.1.1:2,3.3.3.3:1"

  _ = story.wait_until(31s)
  story.fill("1.1.1.1", 1000)
  expect not story.lets_in("1.1.1.1:2")
}

test "a leaver that still counts keeps a move out too" {
  var story = Story()
  for round in 0..2000 { story.leave_direct_path(round) }
  (cy, moved) = (labeled("cy", "3.3.3.3:1"), labeled("cy2", "1.1.1.1:2"))
  _ = story.ask(cy, "cy", "di")
  expect story.move(cy, moved) == ["full"] and story.poll(cy) == ["cy at 3.3.3.3:1: waiting fixed"]

  _ = story.leave(bob_at_b(1999))
  expect story.move(cy, moved) == ["cy2 at 1.1.1.1:2: waiting fixed"]
  expect story.poll(cy) == ["gone"] and not story.lets_in("1.1.1.1:3")
}

// Address A has one place left, and B has none.
fn crowded_story() -> Story {
  var story = Story()
  story.fill("1.1.1.1", 999)
  story.fill("2.2.2.2", 1000)
  story
}

test "a caller that got in past its quota frees nothing of its peer's by leaving first" {
  var story = crowded_story()
  (ann, bob) = (ann_at_a(0), bob_at_b(0))
  _ = story.ask(ann, "ann", "bob")
  story.meet_directly(ann, bob)
  expect story.leave(bob) == ["b0 at 2.2.2.2:1: gone"]
  expect not story.lets_in("1.1.1.1:2") and not story.lets_in("2.2.2.2:2")
  expect story.poll(ann) == ["a0 at 1.1.1.1:1: direct 1 1.1.1.1:5,2.2.2.2:5"]

  _ = story.leave(ann)
  expect story.lets_in("1.1.1.1:2") and not story.lets_in("1.1.1.1:3")
  expect not story.lets_in("2.2.2.2:2")
}

test "a leave that ends a relay frees its place at once, though the peer got in past its quota" {
  var story = crowded_story()
  ann = ann_at_a(0)
  _ = story.ask(ann, "ann", "bob")
  _ = story.ask(bob_at_b(0), "bob", "ann")
  expect story.report(ann, [Finding { number: 1, outcome: :failed }])
    == ["a0 at 1.1.1.1:1: relay", "b0 at 2.2.2.2:1: relay"]
  expect not story.lets_in("1.1.1.1:2")

  expect story.leave(ann) == ["a0 at 1.1.1.1:1: gone", "b0 at 2.2.2.2:1: gone"]
  expect story.lets_in("1.1.1.1:2") and not story.lets_in("1.1.1.1:3")
  expect not story.lets_in("2.2.2.2:2")
}

test "a leaver that had moved counts towards its new network, for as long as its peer stays" {
  var story = crowded_story()
  (at_c, ann, bob) = (labeled("ann", "3.3.3.3:1"), ann_at_a(0), bob_at_b(0))
  _ = story.ask(at_c, "ann", "bob")
  expect story.move(at_c, ann) == ["a0 at 1.1.1.1:1: waiting fixed"]
  story.meet_directly(ann, bob)
  _ = story.leave(ann)
  expect not story.lets_in("1.1.1.1:2")
  story.fill("3.3.3.3", 1000)

  for time in [15s, 31s] {
    _ = story.wait_until(time)
    _ = story.poll(bob)
  }

  story.fill("1.1.1.1", 999)
  expect not story.lets_in("1.1.1.1:2")
  expect story.poll(bob) == ["b0 at 2.2.2.2:1: direct 1 2.2.2.2:5,1.1.1.1:5"]
}

// What someone with two networks can do. `Recent` counts back through the ids that they've used.
type Trick =
  | wait_at(Network)
  | meet(first: Network, second: Network, has_worked: Bool?, leaver: Side?)
  | join(Recent, Network)
  | report(Recent, has_worked: Bool)
  | leave(Recent)
  | move(Recent, Network)
  | pause(Pause)

type Network = a | b
type Recent = Int where 0 <= it < 4
type Quota = Int where 1 <= it <= 3
type Tricks = List<Trick> where it.size <= 12

type Hoarder { story: Story, callers: List<Caller> = [] }

fn Hoarder.new_caller(edit self, network: Network) -> Caller {
  caller = labeled("{@callers.size}", if network is :a { "1.1.1.1:1" } else { "2.2.2.2:1" })
  @callers.push(caller)
  caller
}

fn Hoarder.recent(self, back: Recent) -> Caller? { @callers.get(@callers.size - 1 - back) }

fn Hoarder.play(edit self, trick: Trick) {
  match trick {
    :wait_at(network) => {
      caller = @new_caller(network)
      _ = @story.ask(caller, caller.id, "peer")
    }
    :meet(first, second, outcome, leaver) => {
      @play(:wait_at(first))
      @play(:join(0, second))
      if outcome is some(has_worked) {
        for back in 0..2 { @play(:report(back, has_worked)) }
      }

      if leaver is some(side) {
        @play(:leave(if side is :first { 1 } else { 0 }))
      }
    }
    :join(back, network) => {
      awaiting = @recent(back) else return
      caller = @new_caller(network)
      _ = @story.ask(caller, "peer", awaiting.id)
    }
    :report(back, has_worked) => {
      finding = Finding { number: 1, outcome: if has_worked { :heard(5) } else { :failed } }
      _ = @story.report(@recent(back) else return, [finding])
    }
    :leave(back) => _ = @story.leave(@recent(back) else return)
    :move(back, network) => {
      former = @recent(back) else return
      caller = @new_caller(network)
      _ = @story.move(former, caller)
    }
    :pause(seconds) => {
      for caller in @story.state.visits.keys() { _ = @story.poll(caller) }
      _ = @story.wait_until(@story.now - @story.start + 1s * seconds)
    }
  }
}

// The tricks are repeated, so that any gain from them adds up.
test "whatever they send, two networks never hold more than four times a network's quota" (
  tricks: Tricks,
  quota: Quota,
) {
  var hoarder = Hoarder { story: Story(Limits { callers_per_network: quota }) }
  for _ in 0..=4 * quota {
    for trick in tricks {
      hoarder.play(trick)
      expect hoarder.story.state.visits.size() <= 4 * quota
    }
  }
}
