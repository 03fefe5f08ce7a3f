// These tests run the real main on a simulated network and clock.
import codec
import server/scenarios {
  checkpoint, run_command, send_sigterm, udp_connect_to, udp_listen_at, write_bytes,
}
import ./wire

with scenarios

const ports: [net.Port; 4] = [8090, 8091, 8092, 8093]

fn with_server(scenario: fn()) {
  scenarios.run(main, settings: ["--host", "127.0.0.1", "--port", "8090"], scenario)
}

// Sends a datagram from the named socket to one of the server's ports, unless it's empty. Returns
// the next one that arrives, or "" if none does.
fn send(socket: Str, text: Str, position: Int = 0) -> Text {
  udp_connect_to(socket, ports[position])
  write_bytes(socket, text, 100ms).bytes().utf8_lossy()
}

fn id_of(name: Str) -> Text { codec.hex(name).pad_start(32, '0') }

fn probe(socket: Str, id: Str, position: Int) -> Text {
  send(socket, "probe {id}".pad_end(wire.min_probe_size), position)
}

test "each port tells a caller the address that it sees" {
  with_server(() => {
    udp_listen_at("ann", 4000)
    id = id_of("ann")
    for position in 0..4 {
      expect probe("ann", id, position).starts_with("seen {id} 127.0.0.1:4000 {position},")
    }
  })
}

test "a probe that's too short to cover its reply is refused" {
  with_server(() => {
    id = id_of("ann")
    expect send("ann", "probe {id}".pad_end(255)) == "bad {id}"
  })
}

test "a datagram that isn't a request gets no reply" {
  with_server(() => {
    id = id_of("ann")
    for text in ["hello", "probe", "probe 12", "bad {id}", "seen {id} 127.0.0.1:4000"] {
      expect send("ann", text.pad_end(300)) == ""
    }
  })
}

test "the first port has to leave room for the others" {
  scenarios.run(main, autostart: false, () => {
    result = run_command("--host 127.0.0.1 --port 65533")
    expect result.exit_code == 2 and result.stderr.contains("--port has to be from 1 to 65532")
  })
}

test "a shutdown is prompt and clean" {
  with_server(() => {
    since = checkpoint()
    send_sigterm()
    expect since.exit_codes() == [0] and checkpoint().at - since.at < 1000
  })
}
