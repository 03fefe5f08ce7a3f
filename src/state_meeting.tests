test "a caller that moves twice is planned for at its third address alone" {
  var story = Story()
  first = labeled("ann", "198.51.100.1:20000")
  (second, third) = (labeled("ann2", "192.0.2.2:2"), labeled("ann3", "192.0.2.3:3"))
  _ = story.ask(first, "ann", "bob", :unknown)
  expect story.move(first, second) == ["ann2 at 192.0.2.2:2: waiting fixed"]
  expect story.move(second, third, :random) == ["ann3 at 192.0.2.3:3: waiting random"]
  expect story.move(first, second) == ["gone"] and story.poll(second) == ["gone"]
  expect story.ask(labeled("bob", "203.0.113.2:30000"), "bob", "ann") == [
    "ann3 at 192.0.2.3:3: plan random fixed 192.0.2.3:3,203.0.113.2:30000",
    "bob at 203.0.113.2:30000: plan fixed random 203.0.113.2:30000,192.0.2.3:3",
  ]
}

test "an introduction pauses only for a stepping router that arrived over a second ago" {
  var story = Story()
  router = each(Router.stepping(1, 20_003), :fixed, :random, :unknown)
  age = each(500ms, 1s, 1001ms, 29s)
  _ = story.ask(labeled("ann", "198.51.100.1:20000"), "ann", "bob", router)
  _ = story.wait_until(age)
  lines = story.ask(
    labeled("bob", "203.0.113.2:30000"),
    "bob",
    "ann",
    each(Router.fixed, :stepping(1, 30_003)),
  )
  if router is :stepping(_, _) and age > 1s {
    expect lines == ["ann at 198.51.100.1:20000: refresh", "bob at 203.0.113.2:30000: found"]
  } else {
    expect are_plans(lines)
  }
}

test "IPv4 and IPv6 get the relay at once, at an introduction or after a refresh" {
  var story = Story()
  (ann, cy) = (labeled("ann", "198.51.100.1:20000"), labeled("cy", "198.51.100.2:20000"))
  _ = story.ask(ann, "ann", "bob", :stepping(1, 20_003))
  _ = story.ask(cy, "cy", "di", :stepping(1, 20_003))
  _ = story.wait_until(20s)
  expect story.ask(labeled("bob", "[2001:db8::1]:1"), "bob", "ann")
    == ["ann at 198.51.100.1:20000: relay", "bob at [2001:db8::1]:1: relay"]

  _ = story.ask(labeled("di", "203.0.113.2:30000"), "di", "cy")
  expect story.move(cy, labeled("cy2", "[2001:db8::2]:1"))
    == ["cy2 at [2001:db8::2]:1: relay", "di at 203.0.113.2:30000: relay"]
}
