test "one network can't take every place, and a place is free again once its caller is forgotten" {
  var story = Story(Limits { callers: 3, callers_per_network: 2 })
  expect story.lets_in("1.1.1.1:1")
  _ = story.wait_until(1s)
  expect story.lets_in("1.1.1.1:2") and not story.lets_in("1.1.1.1:3")
  expect story.lets_in("1.1.1.2:1") and not story.lets_in("1.1.1.3:1")

  // A caller that has a place isn't turned away.
  expect story.lets_in("1.1.1.1:2")

  _ = story.wait_until(30s)
  expect story.lets_in("1.1.1.1:3") and not story.lets_in("1.1.1.1:4")
}

test "IPv6 addresses share a quota across their /48" {
  var story = Story(Limits { callers_per_network: 1 })
  expect story.lets_in("[2001:db8:1:1::1]:1")
  expect not story.lets_in("[2001:db8:1:2::2]:1")
  expect not story.lets_in("[2001:db8:1:ffff::2]:1")
  expect story.lets_in("[2001:db8:0:1::1]:1")
  expect story.lets_in("[2001:db8:2:1::1]:1")
}

test "a caller that's waited for gets in, though its network's places are all taken" {
  var story = Story()
  for n in 0..1000 {
    expect story.ask(labeled("w{n}", "1.1.1.1:1"), "w{n}", "p{n}")
      == ["w{n} at 1.1.1.1:1: waiting fixed"]
  }

  for n in 0..1000 {
    expect are_plans(story.ask(labeled("p{n}", "1.1.1.1:1"), "p{n}", "w{n}"))
  }

  (near, far) = (labeled("near", "1.1.1.1:1"), labeled("far", "2.2.2.2:1"))
  expect story.ask(near, "near", "far") == ["full"]
  expect story.ask(far, "far", "near") == ["far at 2.2.2.2:1: waiting fixed"]
  expect are_plans(story.ask(near, "near", "far"))
}

test "a move is only refused for the quota of a network that it enters" {
  var story = Story(Limits { callers: 1002 })
  for n in 0..1000 {
    _ = story.ask(labeled("w{n}", "1.1.1.1:1"), "w{n}", "nobody")
  }

  (ann, bob) = (labeled("ann", "2.2.2.2:1"), labeled("bob", "[2001:db8::1]:1"))
  _ = story.ask(ann, "ann", "bob")
  _ = story.ask(bob, "bob", "ann")
  expect story.move(labeled("w0", "1.1.1.1:1"), labeled("x0", "1.1.1.1:2"))
    == ["x0 at 1.1.1.1:2: waiting fixed"]

  in_crowd = labeled("ann2", "1.1.1.1:3")
  expect story.move(ann, in_crowd) == ["full"]
  expect story.send(ann) == ["bob at [2001:db8::1]:1: data hi"]
  expect story.send(bob) == ["ann at 2.2.2.2:1: data hi"]

  expect story.move(labeled("w1", "1.1.1.1:1"), labeled("x1", "3.3.3.3:1"))
    == ["x1 at 3.3.3.3:1: waiting fixed"]
  expect story.move(ann, in_crowd) == ["ann2 at 1.1.1.1:3: relay"]
  expect story.send(bob) == ["ann2 at 1.1.1.1:3: data hi"]
  expect story.move(bob, labeled("bob2", "1.1.1.1:4")) == ["full"]
}

test "`taken` and `pinned` come before a network's `full`" {
  var story = Story()
  story.fill("1.1.1.1", 999)
  _ = story.ask(labeled("ann", "1.1.1.1:1"), "ann", "bob")
  expect not story.lets_in("1.1.1.1:2")
  expect story.ask(labeled("eve", "1.1.1.1:2"), "ann", "bob") == ["taken"]

  cy = labeled("cy", "2.2.2.2:1")
  _ = story.ask(cy, "cy", "di")
  expect are_plans(story.ask(labeled("di", "3.3.3.3:1"), "di", "cy"))
  expect story.move(cy, labeled("cy2", "1.1.1.1:2")) == ["pinned"]
}

// What someone with two networks can do. `Recent` counts back through the ids that they've used.
type Trick =
  | wait_at(Network)
  | meet(first: Network, second: Network, has_worked: Bool?, leaver: Side?)
  | join(Recent, Network)
  | report(Recent, has_worked: Bool)
  | leave(Recent)
  | move(Recent, Network)
  | pause(Seconds)

type Network = a | b
type Recent = Int where 0 <= it < 4
type Quota = Int where 1 <= it <= 3
type Seconds = Int where 1 <= it <= 30
type Tricks = List<Trick> where it.size <= 12

type Hoarder { story: Story, callers: List<Caller> = [] }

fn Hoarder.new_caller(edit self, network: Network) -> Caller {
  caller = labeled("{@callers.size}", if network is :a { "1.1.1.1:1" } else { "2.2.2.2:1" })
  @callers.push(caller)
  caller
}

fn Hoarder.recent(self, back: Recent) -> Caller? { @callers.get(@callers.size - 1 - back) }

fn Hoarder.play(edit self, trick: Trick) {
  match trick {
    :wait_at(network) => {
      caller = @new_caller(network)
      _ = @story.ask(caller, caller.id, "peer")
    }
    :meet(first, second, outcome, leaver) => {
      @play(:wait_at(first))
      @play(:join(0, second))
      if outcome is some(has_worked) {
        for back in 0..2 { @play(:report(back, has_worked)) }
      }

      if leaver is some(side) {
        @play(:leave(if side is :first { 1 } else { 0 }))
      }
    }
    :join(back, network) => {
      awaiting = @recent(back) else return
      caller = @new_caller(network)
      _ = @story.ask(caller, "peer", awaiting.id)
    }
    :report(back, has_worked) => {
      finding = Finding { number: 1, outcome: if has_worked { :heard(5) } else { :failed } }
      _ = @story.report(@recent(back) else return, [finding])
    }
    :leave(back) => _ = @story.leave(@recent(back) else return)
    :move(back, network) => {
      former = @recent(back) else return
      caller = @new_caller(network)
      _ = @story.move(former, caller)
    }
    :pause(seconds) => {
      for caller in @story.state.visits.keys() { _ = @story.poll(caller) }
      _ = @story.wait_until(@story.now - @story.start + 1s * seconds)
    }
  }
}

// The tricks are repeated, so that any gain from them adds up.
test "whatever they send, two networks never hold more than four times a network's quota" (
  tricks: Tricks,
  quota: Quota,
) {
  var hoarder = Hoarder { story: Story(Limits { callers_per_network: quota }) }
  for _ in 0..=4 * quota {
    for trick in tricks {
      hoarder.play(trick)
      expect hoarder.story.state.visits.size() <= 4 * quota
    }
  }
}
