import ./stamp

expect time_to_refresh + time_for_attempts < max_silence and stamp.lifetime < max_silence

test "a server that stalls during a pause forgets the meeting's deadline along with it" {
  var story = Story()
  ann = labeled("ann", "198.51.100.1:20000")
  _ = story.ask(ann, "ann", "bob", :stepping(1, 20_003))
  _ = story.wait_until(2s)
  _ = story.ask(labeled("bob", "203.0.113.2:30000"), "bob", "ann")
  expect story.wait_until(40s).size == 2 and story.poll(ann) == ["gone"]
  expect story.wait_until(60s) == []
}
