fn ann_at_a(round: Int) -> Caller { labeled("a{round}", "1.1.1.1:1") }
fn bob_at_b(round: Int) -> Caller { labeled("b{round}", "2.2.2.2:1") }

// Bob asks for ann, who's waiting for him, and they get a direct path.
fn Story.meet_directly(edit self, ann: Caller, bob: Caller) {
  expect are_plans(@ask(bob, "bob", "ann"))
  for caller in [ann, bob] {
    _ = @report(caller, [Finding { number: 1, outcome: :heard(5) }])
  }
}

// Ann waits at address A, and bob asks from B. They get a direct path, and she leaves.
fn Story.leave_direct_path(edit self, round: Int) {
  ann = ann_at_a(round)
  expect @ask(ann, "ann", "bob") == ["a{round} at 1.1.1.1:1: waiting fixed"]
  @meet_directly(ann, bob_at_b(round))
  expect @leave(ann) == ["a{round} at 1.1.1.1:1: gone"] and @poll(ann) == ["gone"]
}

// Address A has one place left, and B has none.
fn crowded_story() -> Story {
  var story = Story()
  story.fill("1.1.1.1", 999)
  story.fill("2.2.2.2", 1000)
  story
}

test "a leave frees one of its network's places, however often it's repeated" {
  var story = Story()
  for n in 0..1000 {
    _ = story.ask(labeled("w{n}", "1.1.1.1:1"), "w{n}", "nobody")
  }

  (leaver, ann) = (labeled("w7", "1.1.1.1:1"), labeled("ann", "1.1.1.1:2"))
  expect story.ask(ann, "ann", "bob") == ["full"]
  expect story.leave(leaver) == ["w7 at 1.1.1.1:1: gone"]
  for _ in 0..2 { expect story.leave(leaver) == ["gone"] }
  expect story.ask(ann, "ann", "bob") == ["ann at 1.1.1.1:2: waiting fixed"]
  expect story.ask(labeled("cy", "1.1.1.1:3"), "cy", "di") == ["full"]
}

test "a caller whose peer has left keeps its direct path until its own silence" {
  var story = Story()
  story.leave_direct_path(0)
  bob = bob_at_b(0)
  for time in [0s, 29s, 58s] {
    expect story.wait_until(time) == []
    expect story.poll(bob) == ["b0 at 2.2.2.2:1: direct 1 2.2.2.2:5,1.1.1.1:5"]
  }

  expect story.wait_until(88s) == [] and story.poll(bob) == ["gone"]
  expect story.state.meetings.is_empty() and story.state.callers_by_network.is_empty()
}

test "the end of a meeting that a caller has left spares its new place under the same id" {
  var story = Story()
  story.leave_direct_path(0)
  (ann, bob) = (ann_at_a(0), bob_at_b(0))
  _ = story.wait_until(5s)
  expect story.ask(ann, "ann", "cy") == ["a0 at 1.1.1.1:1: waiting fixed"]
  if each(true, false) { expect story.leave(bob) == ["b0 at 2.2.2.2:1: gone"] }
  expect story.wait_until(30s) == [] and story.poll(bob) == ["gone"]
  expect story.poll(ann) == ["a0 at 1.1.1.1:1: waiting fixed"]
}

test "a leaver counts towards its network while a peer that got in past its own stays" {
  var story = Story()
  for round in 0..2000 { story.leave_direct_path(round) }
  expect story.ask(ann_at_a(2000), "ann", "bob") == ["full"]
  for round in 0..2000 {
    expect story.poll(bob_at_b(round)) == ["b{round} at 2.2.2.2:1: direct 1 2.2.2.2:5,1.1.1.1:5"]
  }

  expect story.lets_in("3.3.3.3:1")
  expect story.leave(bob_at_b(0)) == ["b0 at 2.2.2.2:1: gone"]
  expect story.ask(ann_at_a(2000), "ann", "bob") == ["full"]
  expect story.leave(bob_at_b(1999)) == ["b1999 at 2.2.2.2:1: gone"]
  expect story.leave(bob_at_b(1999)) == ["gone"]
  expect story.ask(ann_at_a(2000), "ann", "bob") == ["a2000 at 1.1.1.1:1: waiting fixed"]
  expect not story.lets_in("1.1.1.1:2")
}

test "a leaver whose peer got in within its own network's quota frees its place at once" {
  var story = Story()
  story.fill("1.1.1.1", 999)
  story.leave_direct_path(0)
  expect story.lets_in("1.1.1.1:2") and not story.lets_in("1.1.1.1:3")
}

test "leavers that still count don't keep out an awaited peer, and are forgotten with their peers" {
  var story = Story()
  for round in 0..2000 { story.leave_direct_path(round) }
  expect not story.lets_in("1.1.1.1:2")
  _ = story.ask(labeled("cy", "3.3.3.3:1"), "cy", "di")
  expect story.ask(labeled("di", "1.1.1.1:2"), "di", "cy")[1]
    == "di at 1.1.1.1:2: plan fixed fixed 1.1.1.1:2,3.3.3.3:1"

  _ = story.wait_until(31s)
  story.fill("1.1.1.1", 1000)
  expect not story.lets_in("1.1.1.1:2")
}

test "a leaver that still counts keeps a move out too" {
  var story = Story()
  for round in 0..2000 { story.leave_direct_path(round) }
  (cy, moved) = (labeled("cy", "3.3.3.3:1"), labeled("cy2", "1.1.1.1:2"))
  _ = story.ask(cy, "cy", "di")
  expect story.move(cy, moved) == ["full"] and story.poll(cy) == ["cy at 3.3.3.3:1: waiting fixed"]

  _ = story.leave(bob_at_b(1999))
  expect story.move(cy, moved) == ["cy2 at 1.1.1.1:2: waiting fixed"]
  expect story.poll(cy) == ["gone"] and not story.lets_in("1.1.1.1:3")
}

test "a caller that got in past its quota frees nothing of its peer's by leaving first" {
  var story = crowded_story()
  (ann, bob) = (ann_at_a(0), bob_at_b(0))
  _ = story.ask(ann, "ann", "bob")
  story.meet_directly(ann, bob)
  expect story.leave(bob) == ["b0 at 2.2.2.2:1: gone"]
  expect not story.lets_in("1.1.1.1:2") and not story.lets_in("2.2.2.2:2")
  expect story.poll(ann) == ["a0 at 1.1.1.1:1: direct 1 1.1.1.1:5,2.2.2.2:5"]

  _ = story.leave(ann)
  expect story.lets_in("1.1.1.1:2") and not story.lets_in("1.1.1.1:3")
  expect not story.lets_in("2.2.2.2:2")
}

test "a leave that ends a relay frees its place at once, though the peer got in past its quota" {
  var story = crowded_story()
  ann = ann_at_a(0)
  _ = story.ask(ann, "ann", "bob")
  _ = story.ask(bob_at_b(0), "bob", "ann")
  expect story.report(ann, [Finding { number: 1, outcome: :failed }])
    == ["a0 at 1.1.1.1:1: relay", "b0 at 2.2.2.2:1: relay"]
  expect not story.lets_in("1.1.1.1:2")

  expect story.leave(ann) == ["a0 at 1.1.1.1:1: gone", "b0 at 2.2.2.2:1: gone"]
  expect story.lets_in("1.1.1.1:2") and not story.lets_in("1.1.1.1:3")
  expect not story.lets_in("2.2.2.2:2")
}

test "a leaver that had moved counts towards its new network, for as long as its peer stays" {
  var story = crowded_story()
  (at_c, ann, bob) = (labeled("ann", "3.3.3.3:1"), ann_at_a(0), bob_at_b(0))
  _ = story.ask(at_c, "ann", "bob")
  expect story.move(at_c, ann) == ["a0 at 1.1.1.1:1: waiting fixed"]
  story.meet_directly(ann, bob)
  _ = story.leave(ann)
  expect not story.lets_in("1.1.1.1:2")
  story.fill("3.3.3.3", 1000)

  for time in [15s, 31s] {
    _ = story.wait_until(time)
    _ = story.poll(bob)
  }

  story.fill("1.1.1.1", 999)
  expect not story.lets_in("1.1.1.1:2")
  expect story.poll(bob) == ["b0 at 2.2.2.2:1: direct 1 2.2.2.2:5,1.1.1.1:5"]
}
