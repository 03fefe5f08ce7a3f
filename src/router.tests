import random

const lost = 0

fn probe(position: Position, port: u16, host: u32 = 1) -> Probe {
  Probe { position, outside: Endpoint { address: :v4(host), port } }
}

// Takes the outside port that each of the server's ports saw.
fn classify_ports(ports: [u16]) -> Router {
  var probes = List<Probe>()
  for position, port in ports {
    if port != lost { probes.push(probe(position, port)) }
  }

  classify(probes)
}

test "a port that never changes is fixed" {
  expect classify_ports([5000, 5000, 5000, 5000]) == :fixed
  expect classify_ports([5000, lost, 5000, 5000]) == :fixed
}

test "a port that climbs is stepping, even if other traffic takes some of the steps" {
  expect classify_ports([5000, 5001, 5002, 5003]) == :stepping(1, 5003)
  expect classify_ports([5000, 5002, 5006, 5008]) == :stepping(2, 5008)
  expect classify_ports([5000, 5002, 5005, 5007]) == :stepping(1, 5007)
  expect classify_ports([5000, 5001, 5010, 5011]) == :stepping(1, 5011)
  expect classify_ports([5000, 5256, 5512, 5768]) == :stepping(256, 5768)
}

test "a lost probe isn't mistaken for a larger step" {
  expect classify_ports([5000, lost, 5002, 5003]) == :stepping(1, 5003)
  expect classify_ports([5000, lost, 5002, 5004]) == :stepping(1, 5004)
  expect classify_ports([5000, lost, 5004, 5006]) == :stepping(2, 5006)
}

test "anything else looks random" {
  expect classify_ports([5000, 61000, 1200, 33333]) == :random
  expect classify_ports([5003, 5002, 5001, 5000]) == :random
  expect classify_ports([5000, 5000, 5000, 5001]) == :random
  expect classify_ports([5000, 5001, 5011, 5012]) == :random
  expect classify_ports([5000, 5257, 5514, 5771]) == :random
  expect classify_ports([65534, 65535, 1024, 1025]) == :random
}

test "a router that changes its address, or its port for one destination, looks random" {
  expect classify([probe(0, 5000), probe(1, 5000), probe(2, 5000, host: 2)]) == :random
  expect classify([probe(0, 5000), probe(1, 5001), probe(2, 5002, host: 2)]) == :random
  expect classify([probe(0, 5000), probe(1, 5001), probe(2, 5002), probe(2, 5003)]) == :random
}

test "fewer than three ports are too few, however often they're probed" {
  expect classify([]) == :unknown
  expect classify_ports([5000, lost, lost, lost]) == :unknown
  expect classify_ports([5000, 5000, lost, lost]) == :unknown
  expect classify_ports([5000, lost, lost, 5003]) == :unknown
  expect classify([probe(0, 5000), probe(1, 5001), probe(1, 5001), probe(0, 5000)]) == :unknown
}

test "every step is recognized, in any order and with any one probe lost" (step: Step, seed: u64) {
  var probes = List<Probe>(), rng = random.new(seed)
  for position in 0..port_count { probes.push(probe(position, u16(2000 + position * step))) }
  rng.shuffle(edit probes)
  expect classify(probes) == :stepping(step, u16(2000 + 3 * step))
  expect classify(probes[1..]) is :stepping(found, _) and found == step
}

test "random ports aren't mistaken for steps" {
  var rng = random.new(1)
  for _ in 0..1000 {
    ports = List.filled_by(port_count, _ => u16(1024 + rng.below(64_512)))
    expect classify_ports(ports) == :random
  }
}
