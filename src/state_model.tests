// A plain model of the README's rules, which state.tests compares the state with. It shares no code
// with the state, and answers in the lines that a Story prints.
//
// Its callers are at eight sockets. Six are behind one router, so their plans have two attempts,
// between local and then outside addresses. The last two have a network each, and one has IPv6.

// The names that each socket asks with. A caller that moves there brings its own.
pub const names_of: [(Str, Str); 8] = [
  ("ann", "bob"),
  ("bob", "ann"),
  ("ann", "bob"),
  ("bob", "ann"),
  ("cy", "ann"),
  ("ann", "cy"),
  ("bob", "ann"),
  ("ann", "bob"),
]

pub type Who = Int where 0 <= it < 8

table host_of(who: Who) -> Str {
  6    => "2.2.2.2"
  7    => "[2001:db8::1]"
  else => "1.1.1.1"
}

pub fn outside_of(who: Who) -> Text { "{host_of(who)}:{who + 1}" }
pub fn local_of(who: Who) -> Text { "10.0.0.1:{who + 1}" }

// They all have one id, so only their addresses tell them apart.
pub const shared_label = "guest"

fn line(who: Who, message: Str) -> Text { "{shared_label} at {outside_of(who)}: {message}" }

// These routers have no ports left to predict, which keeps the plans short.
pub fn is_stepping(who: Who) -> Bool { who is 0 | 1 | 2 | 6 | 7 }

fn type_of(who: Who) -> Str {
  if is_stepping(who) { "stepping+1" } else { "fixed" }
}

fn attempts_between(who: Who, peer: Who) -> List<Text> {
  if who == 7 or peer == 7 { return [] }
  outside = "{outside_of(who)},{outside_of(peer)}"
  if host_of(who) == host_of(peer) {
    ["{local_of(who)},{local_of(peer)}", outside]
  } else {
    [outside]
  }
}

pub type Action =
  | ask(is_verified: Bool)
  | poll(is_verified: Bool)
  | leave(is_verified: Bool)
  | move(from: Who?, is_verified: Bool)
  | send
  | report(first: Bool?, second: Bool?)

pub type Step = call(Who, Action) | wait(seconds: Pause)
type Pause = Int where 1 <= it <= 30

type Guest {
  asked_as: Who,
  last_heard: Int,
  arrived_at: Int = 0,
  peer: Who? = none,
  has_peer_left: Bool = false,
  came_to_crowd: Bool = false,  // whether its network was full when it got in
  pause: (Text, Int)? = none,   // its status, and when the pause ends
  planned_at: Int = 0,
  attempts: List<Text> = [],
  was_heard: [Bool?; 2] = [none; 2],
  verdict: Int? = none,  // an attempt's number, or 0 for the relay
}

// The server, or each network, has this many places.
pub type Places = Int where 1 <= it <= 8

pub type Model {
  in_all: Places,
  in_network: Places,
  guests: Map<Who, Guest> = Map(),
  pub readonly now: Int = 0,
}

pub fn Model.new(in_all: Places, in_network: Places) -> Model { Model { in_all, in_network } }

pub fn Model.peer_of(self, who: Who) -> Who? { @guests.get(who)?.peer }

fn Model.names(self, who: Who) -> (Str, Str) { names_of[@guests[who].asked_as] }

fn Model.is_crowded(self, who: Who) -> Bool {
  leavers = @guests.count(
    (_, guest) => guest.came_to_crowd
      and guest.has_peer_left
      and guest.peer is some(leaver)
      and host_of(leaver) == host_of(who)
  )
  @guests.keys().count(other => host_of(other) == host_of(who)) + leavers >= @in_network
}

fn Model.status(self, who: Who) -> Text {
  peer = @guests[who].peer else return "waiting {type_of(who)}"
  if @guests[who].pause is some((status, _)) { return status }
  pairs = @guests[who].attempts
  match @guests[who].verdict {
    none => "plan {type_of(who)} {type_of(peer)} {pairs.join(" ")}"
    some(0) => "relay"
    some(number) => "direct {number} {pairs[number - 1]}"
  }
}

fn Model.tell(self, who: Who) -> Text { line(who, @status(who)) }

// Returns true if that confirmed a path.
fn Model.settle(edit self, who: Who) -> Bool {
  guest = copy @guests[who]
  peer = guest.peer else return false
  if guest.verdict is not none or guest.pause is not none { return false }
  reports =
    List.filled_by(guest.attempts.size, i => [guest.was_heard[i], @guests[peer].was_heard[i]])
  best = reports.find_where(both => both.all(said => said == true))
  is_decided = reports[..best else reports.size].all(both => both.has(false))
  if not is_decided and @now < guest.planned_at + 10 { return false }
  for each_one in [who, peer] { @guests[each_one].verdict = (best else -1) + 1 }
  true
}

fn Model.ask(edit self, who: Who) -> List<Text> {
  waiting = @guests.keys().filter(other => @guests[other].peer is none)
  if waiting.any(other => @names(other) == names_of[who]) { return ["taken"] }
  if @guests.size >= @in_all { return ["full"] }
  (own, wanted) = names_of[who]
  peer = waiting.first_where(other => @names(other) == (wanted, own)) else {
    if @is_crowded(who) { return ["full"] }
    @guests[who] = Guest { asked_as: who, last_heard: @now, arrived_at: @now }
    return [@tell(who)]
  }

  came_to_crowd = @is_crowded(who)
  @guests[who] = Guest { asked_as: who, last_heard: @now, peer, came_to_crowd }
  @guests[peer] = Guest { ..@guests[peer], last_heard: @now, peer: who }
  is_stale = is_stepping(peer) and @now - @guests[peer].arrived_at > 1
  if is_stale and not attempts_between(who, peer).is_empty() {
    @guests[peer].pause = ("refresh", @now + 3)
    @guests[who].pause = ("found", @now + 3)
    return [@tell(who), @tell(peer)]
  }

  @plan(who, peer)
}

fn Model.plan(edit self, who: Who, peer: Who) -> List<Text> {
  for (one, other) in [(who, peer), (peer, who)] {
    @guests[one] = Guest {
      ..@guests[one],
      attempts: attempts_between(one, other),
      planned_at: @now,
      pause: none,
    }
  }

  _ = @settle(who)
  [@tell(who), @tell(peer)]
}

fn Model.move(edit self, from: Who, who: Who) -> List<Text> {
  guest = copy (@guests.get(from) else return ["gone"])
  if @status(from).words().first() is some("found" | "plan" | "direct") { return ["pinned"] }
  if host_of(who) != host_of(from) and @is_crowded(who) { return ["full"] }
  _ = @guests.swap_remove(from)
  @guests[who] = Guest { ..guest, last_heard: @now, arrived_at: @now }
  if guest.peer is some(peer) {
    @guests[peer].peer = who
    if guest.pause is not none { return @plan(who, peer) }
  }

  [@tell(who)]
}

fn Model.leave(edit self, who: Who) -> List<Text> {
  var forgotten: List<Who> = [who]
  if @guests[who].peer is some(peer) and not @guests[who].has_peer_left {
    if @status(who).words().first() is some("refresh" | "found" | "plan" | "relay") {
      forgotten.push(peer)
    } else {
      @guests[peer].has_peer_left = true
    }
  }

  @guests.retain((other, _) => not forgotten.has(other))
  forgotten.map(other => line(other, "gone"))
}

pub fn Model.call(edit self, who: Who, action: Action) -> List<Text> {
  if action is :ask(_) and @guests.has(who) and @names(who) != names_of[who] {
    return ["id_in_use"]
  }

  if action is :ask(false) | :move(none, _) | :move(_, false) { return ["unverified"] }
  if not @guests.has(who) {
    return match action {
      :ask(_) => @ask(who)
      :move(some(from), _) => @move(from, who)
      else => ["gone"]
    }
  }

  if action is :poll(false) | :leave(false) { return ["unverified"] }
  if action is :leave(_) { return @leave(who) }
  if action is :ask(_) | :poll(_) | :move(_, _) { @guests[who].last_heard = @now }
  if action is :report(first, second) {
    peer = @guests[who].peer else return ["bad"]
    is_outside_plan = [first, second][@guests[who].attempts.size..].any(said => said is not none)
    if is_outside_plan or @guests[who].pause is not none { return ["bad"] }
    for i, said in [first, second] {
      if said is not none and @guests[who].was_heard[i] != true { @guests[who].was_heard[i] = said }
    }

    if @settle(who) { return [@tell(who), @tell(peer)] }
  }

  if action is :send and @guests[who].verdict == 0 and @guests[who].peer is some(peer) {
    return [line(peer, "data from {who}")]
  }

  [@tell(who)]
}

pub fn Model.wait(edit self, seconds: Int) -> List<Text> {
  @now += seconds
  var messages = List<Text>()
  for who in @guests.keys() {
    if @guests[who].pause is some((_, end)) and end <= @now and @guests[who].peer is some(peer) {
      messages += @plan(who, peer)
    }

    if @settle(who) and @guests[who].peer is some(peer) { messages += [@tell(who), @tell(peer)] }
  }

  quiet = @guests.keys().filter(who => @now - @guests[who].last_heard >= 30)
  @guests.retain(
    (who, guest) => not quiet.has(who)
      and (guest.has_peer_left or not quiet.any(other => guest.peer == other))
  )
  messages
}
