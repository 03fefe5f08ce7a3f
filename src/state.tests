// Drives the state, and compares it with a plain model. The examples are in each part's tests.
import codec
import net { fake_sender }
import random
import ./state_model {
  Action, Model, Places, Step, Who, is_stepping, local_of, names_of, outside_of, shared_label,
}

// Follows callers at any addresses through time. Each of its requests returns a line for every
// message that's sent, or else the reason for a refusal.
type Story { state: State, start: MonotonicTime, now: MonotonicTime }

fn Story.new(limits: Limits = Limits {}) -> Story {
  Story { state: State { limits }, start: Clock.monotonic(), now: Clock.monotonic() }
}

// A caller is known by a label, which stands for its id.
fn labeled(label: Str, address: Str) -> Caller {
  outside = addr.parse_endpoint(address) else panic("bad address: {address}")
  Caller { outside, id: codec.hex(label.pad_end(16)) }
}

fn Caller.route(self) -> net.Peer { fake_sender(@outside.address.bytes(), @outside.port) }

fn lines_of(request: fn() -> List<Message> fails Refusal) -> List<Text> {
  messages = request() catch reason { return [reason.name] }
  messages.map(message => {
    label = (codec.from_hex(message.to.id) else panic("an id is hex")).utf8_lossy()
    text = wire.encode(message.to.id, message.reply).utf8_lossy().replace(" {message.to.id}", "")
    "{label.trim()} at {message.route.endpoint() else panic("no address")}: {text}"
  })
}

fn Story.ask(
  edit self,
  caller: Caller,
  own: Str,
  peer: Str,
  router: Router = :fixed,
  local: Endpoint? = none,
  is_verified: Bool = true,
) -> List<Text> {
  profile = if is_verified { Profile { outside: caller.outside, local, router } } else { none }
  names = Names { own, peer }
  lines_of(() => @state.ask(caller, caller.route(), names, profile, has_memory: true, @now))
}

fn Story.move(
  edit self,
  former: Caller?,
  caller: Caller,
  router: Router = :fixed,
  local: Endpoint? = none,
  is_verified: Bool = true,
) -> List<Text> {
  profile = if is_verified { Profile { outside: caller.outside, local, router } } else { none }
  lines_of(() => @state.move(former, caller, caller.route(), profile, @now))
}

fn Story.poll(edit self, caller: Caller, is_verified: Bool = true) -> List<Text> {
  lines_of(() => @state.poll(caller, is_verified, @now))
}

fn Story.leave(edit self, caller: Caller, is_verified: Bool = true) -> List<Text> {
  lines_of(() => @state.leave(caller, is_verified))
}

fn Story.report(edit self, caller: Caller, findings: [Finding]) -> List<Text> {
  lines_of(() => @state.report(caller, findings))
}

fn Story.send(self, caller: Caller, payload: Str = "hi") -> List<Text> {
  lines_of(() => @state.send(caller, payload))
}

// Runs the timers, at this time since the story's start.
fn Story.wait_until(edit self, time: Duration) -> List<Text> {
  @now = @start + time
  var messages = List<Message>()
  while @state.run_next_timer(@now) is some(more) { messages.extend(more) }
  lines_of(() => messages)
}

// Returns whether a new caller at this address gets a place to wait.
fn Story.lets_in(edit self, address: Str) -> Bool {
  lines = @ask(labeled("new", address), address, "nobody")
  expect lines == ["new at {address}: waiting fixed"] or lines == ["full"]
  lines != ["full"]
}

// Has this many new callers wait at the host, from its ports 1001 and up.
fn Story.fill(edit self, host: Str, count: Int) {
  for port in 1001..1001 + count { expect @lets_in("{host}:{port}") }
}

fn are_plans(lines: [Text]) -> Bool {
  lines.size == 2 and lines.all(line => line.contains(": plan "))
}

fn caller_of(who: Who) -> Caller { labeled(shared_label, outside_of(who)) }

// `peer` is only used to say which port a report heard from.
fn Story.act(edit self, who: Who, action: Action, peer: Who) -> List<Text> {
  (caller, (own, wanted)) = (caller_of(who), names_of[who])
  router: Router = if is_stepping(who) { :stepping(1, 65_535) } else { :fixed }
  local = addr.parse_endpoint(local_of(who))
  match action {
    :ask(is_verified) => @ask(caller, own, wanted, router, local, is_verified)
    :move(from, is_verified) => @move(from.map(caller_of), caller, router, local, is_verified)
    :poll(is_verified) => @poll(caller, is_verified)
    :leave(is_verified) => @leave(caller, is_verified)
    :send => @send(caller, "from {who}")
    :report(first, second) => {
      var findings = List<Finding>()
      for i, said in [first, second] {
        was_heard = said else continue
        outcome: session.Outcome = if was_heard { :heard(u16(peer + 1)) } else { :failed }
        findings.push(Finding { number: i + 1, outcome })
      }

      @report(caller, findings)
    }
  }
}

fn compare_with_model(steps: [Step], in_all: Places, in_network: Places) {
  var story = Story(Limits { callers: in_all, callers_per_network: in_network })
  var model = Model(in_all, in_network)
  for step in steps {
    match step {
      :call(who, action) => {
        lines = story.act(who, action, peer: model.peer_of(who) else who)
        expect lines.sorted() == model.call(who, action).sorted()
      }
      :wait(seconds) => {
        expected = model.wait(seconds)
        expect story.wait_until(1s * model.now).sorted() == expected.sorted()
      }
    }
  }

  // Nothing is left once everyone has gone quiet.
  _ = story.wait_until(1s * model.now + 30s)
  state = story.state
  expect state.visits.is_empty() and state.by_last_heard.is_empty() and state.waiting.is_empty()
  expect state.meetings.is_empty()
    and state.by_pause_end.is_empty()
    and state.by_deadline.is_empty()
  expect state.callers_by_network.is_empty()
}

test "the state agrees with the model" (steps: List<Step>) { compare_with_model(steps, 8, 8) }

test "the state agrees with the model when places are short" (
  steps: List<Step>,
  in_all: Places,
  in_network: Places,
) {
  compare_with_model(steps, in_all, in_network)
}

// Generated lists are seldom long enough to take several meetings from start to end.
test "the state agrees with the model through a long run" {
  var rng = random.new(1), steps = List<Step>()
  said: [Bool?; 3] = [none, true, false]

  // Leaves cut meetings short, so there's also a run without any.
  kinds = each(14, 15)
  for _ in 0..10_000 {
    who = rng.below(8)
    steps.push(match rng.below(kinds) {
      0 => :wait(1 + rng.below(20))
      1 | 2 | 3 => :call(who, :ask(rng.below(4) > 0))
      4 => :call(who, :poll(rng.below(4) > 0))
      5 => :call(who, :send)
      6 | 7 | 8 => :call(who, :move(Who.of(rng.below(9)), rng.below(8) > 0))
      9 => :wait(1 + rng.below(2))
      14 => :call(who, :leave(rng.below(4) > 0))
      else => :call(who, :report(said[rng.below(3)], said[rng.below(3)]))
    })
  }

  (in_all, in_network) = each((8, 8), (8, 1), (8, 3), (3, 2))
  compare_with_model(steps, in_all, in_network)
}
