fn endpoint(text: Str) -> Endpoint { addr.parse_endpoint(text) else panic("bad address: {text}") }

fn caller(outside: Str, router: Router, local: Str? = none) -> Profile {
  Profile { outside: endpoint(outside), local: local.map(text => endpoint(text)), router }
}

fn planned(own: Profile, peer: Profile) -> List<Text> {
  attempts(own, peer).map(pair => "{pair.own} {pair.peer}")
}

fn planned_ports(own: Router, peer: Router) -> List<(u16, u16)> {
  attempts(caller("1.1.1.1:100", own), caller("2.2.2.2:200", peer))
    .map(pair => (pair.own.port, pair.peer.port))
}

test "routers that don't step are tried only where they were seen" {
  own = each(Router.fixed, :random, :unknown)
  peer = each(Router.fixed, :random, :unknown)
  expect planned_ports(own, peer) == [(100, 200)]
}

test "a stepping router's next ports are tried, nearest first" {
  ports: List<u16> = [208, 210, 212, 214, 216, 218, 220, 222, 224, 226, 200]
  expect planned_ports(:fixed, :stepping(2, 206)) == ports.map(port => (u16(100), port))
  expect planned_ports(:stepping(2, 206), :unknown)[..2] == [(208, 200), (210, 200)]
}

test "two stepping routers never get the same port twice" {
  ports = planned_ports(:stepping(1, 103), :stepping(10, 230))
  expect ports[..4] == [(104, 240), (105, 260), (106, 280), (108, 270)]
  expect ports.size == 10
  expect Set.of(ports.map(pair => pair.0)).size == 10
    and Set.of(ports.map(pair => pair.1)).size == 10
}

test "no port is predicted beyond the highest" {
  expect planned_ports(:fixed, :stepping(1, 65_533)) == [(100, 65_534), (100, 65_535), (100, 200)]
  expect planned_ports(:stepping(1, 103), :stepping(1, 65_531))
    == [(104, 65_532), (105, 65_534), (100, 200)]
}

test "callers behind one router try their local addresses first" {
  ann = caller("1.1.1.1:100", :fixed, "192.168.0.2:7")
  bob = caller("1.1.1.1:200", :fixed, "192.168.0.3:7")
  expect planned(ann, bob) == ["192.168.0.2:7 192.168.0.3:7", "1.1.1.1:100 1.1.1.1:200"]
}

test "a local address is left out if it's elsewhere, public, missing or no use" {
  ann = caller("1.1.1.1:100", :fixed, "192.168.0.2:7")
  expect planned(ann, caller("2.2.2.2:200", :fixed, "192.168.0.3:7")).size == 1
  for local in ["8.8.8.8:53", "127.0.0.1:53", "224.0.0.1:7", "192.168.0.2:7", "[fd00::1]:7"] {
    bob = caller("1.1.1.1:200", :fixed, local)
    expect planned(ann, bob).size == 1 and planned(bob, ann).size == 1
  }

  expect planned(ann, caller("1.1.1.1:200", :fixed)).size == 1
}

test "callers with no router between them and the server get their addresses once" {
  ann = caller("10.0.0.2:7", :fixed, "10.0.0.2:7")
  bob = caller("10.0.0.2:8", :fixed, "10.0.0.2:8")
  expect planned(ann, bob) == ["10.0.0.2:7 10.0.0.2:8"]
}

test "IPv4 and IPv6 have nothing to try" {
  expect planned(caller("1.1.1.1:100", :fixed), caller("[2001:db8::1]:200", :fixed)).is_empty()
}
