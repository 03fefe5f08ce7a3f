// A stamp is the server's signed note of one probe. The caller keeps it and shows it later, so a
// probe costs the server no memory. Showing one also proves that the caller receives what's sent to
// the address in it.

import addr
import codec
import keys
import ./router { Position, Probe }
import ./wire { Id }

// An old probe says little about the ports that a router will pick next.
pub const lifetime = 20s

// The key is never saved, so a restart voids every stamp.
pub type Stamper { key: keys.Key, started: MonotonicTime }

pub fn Stamper.new(now: MonotonicTime) -> Stamper { Stamper { key: Keys.random(), started: now } }

pub fn Stamper.issue(self, id: Id, probe: Probe, now: MonotonicTime) -> Text {
  note = "{probe.position},{probe.outside},{(now - @started).ms()}"
  match Keys.sign(@key, signed_message(id, note)) {
    :ok(signature) => "{note},{codec.base64_url(signature)}"
    :refused => panic("the key is only ever used for signing")
    :timed_out | :canceled | :malformed => fail NoAnswer {}
  }
}

// Returns none if the stamp is forged or stale, or was issued for another id.
pub fn Stamper.check(self, id: Id, stamp: Str, now: MonotonicTime) -> Probe? {
  (note, encoded) = stamp.cut_last(',')
  signature = try codec.from_base64_exact(try encoded, codec.base64_url_safe)
  _ = try keys.verify(@key, signed_message(id, note), signature)
  (probe, issued) = parse_note(note) else panic("a signed note is well formed")
  if now - @started - issued < lifetime { probe } else { none }
}

// Returns none unless every stamp is good.
pub fn Stamper.check_all(self, id: Id, stamps: [Text], now: MonotonicTime) -> List<Probe>? {
  // There's one probe for each stamp, and it's the one that was found in that stamp.
  claim before Stamper.check(_, checked_id, stamp, at) {
    checked_id == id and stamps.get(Stamper.check.calls.size) == stamp and at == now
  }

  claim if succeeds {
    match result {
      some(probes) => probes.size == stamps.size
        and Stamper.check.calls.size == stamps.size
        and every i in 0..probes.size {
          Stamper.check.calls[i].result is some(some(probe)) and probe == probes[i]
        }
      none => Stamper.check returned none
    }
  }

  var probes = List<Probe>()
  for stamp in stamps { probes.push(try @check(id, stamp, now)) }
  probes
}

fn signed_message(id: Id, note: Str) -> keys.Message { "probe {id} {note}" }

fn parse_note(note: Str) -> (Probe, Duration)? {
  [position, outside, issued_ms] = note.split(',').list()[..] else return none
  probe = Probe {
    position: try Position.of(try position.to_int()),
    outside: try addr.parse_endpoint(outside),
  }

  (probe, Duration.from_ms(try issued_ms.to_int()))
}
