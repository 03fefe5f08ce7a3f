import addr { Endpoint }
import keys { FakeKeys }

with Keys, KeyChecks = FakeKeys.new()

const ann: Id = "0000000000000000000000000000000a"
const bob: Id = "0000000000000000000000000000000b"
const sample = Probe { position: 2, outside: Endpoint { address: :v4(0x0102_0304), port: 5000 } }

test "a stamp gives back its probe until it's stale" (probe: Probe) {
  now = Clock.monotonic()
  stamper = Stamper.new(now - 1h)
  stamp = stamper.issue(ann, probe, now)
  expect stamper.check(ann, stamp, now) == probe
  expect stamper.check(ann, stamp, now + 19_999ms) == probe
  expect stamper.check(ann, stamp, now + 20s) is none
}

test "a stamp is no good with another id, or after a restart" {
  now = Clock.monotonic()
  stamper = Stamper.new(now)
  stamp = stamper.issue(ann, sample, now)
  expect stamper.check(bob, stamp, now) is none
  expect Stamper.new(now).check(ann, stamp, now) is none
}

test "a stamp is no good if it's cut short, or any character is changed" {
  now = Clock.monotonic()
  stamper = Stamper.new(now)
  stamp = stamper.issue(ann, sample, now)
  for at in 0..stamp.size {
    other = if stamp[at] == '1' { "2" } else { "1" }
    expect stamper.check(ann, "{stamp[..at]}{other}{stamp[at + 1..]}", now) is none
    expect stamper.check(ann, stamp[..at], now) is none
  }
}

test "the longest reply to a probe fits in the shortest probe" {
  now = Clock.monotonic()
  outside = Endpoint { address: :v6(u64.max_value(), u64.max_value()), port: 65_535 }
  stamp = Stamper.new(now - 24h * 365 * 100).issue(ann, Probe { position: 3, outside }, now)
  expect wire.encode(ann, :seen(outside, stamp)).size <= wire.min_probe_size
}
