// A stamp is the server's signed note of one probe. The caller keeps it and shows it later, so a
// probe costs the server no memory. Showing one also proves that the caller receives what's sent to
// the address in it.

import addr
import codec
import keys
import ./router { Position, Probe }
import ./wire { Id }

// An old probe says little about the ports that a router will pick next.
pub const lifetime = 20s

// The key is never saved, so a restart voids every stamp.
pub type Stamper { key: keys.Key, started: MonotonicTime }

pub fn Stamper.new(now: MonotonicTime) -> Stamper { Stamper { key: Keys.random(), started: now } }

pub fn Stamper.issue(self, id: Id, probe: Probe, now: MonotonicTime) -> Text {
  note = "{probe.position},{probe.outside},{(now - @started).ms()}"
  match Keys.sign(@key, signed_message(id, note)) {
    :ok(signature) => "{note},{codec.base64_url(signature)}"
    :refused => panic("the key is only ever used for signing")
    :timed_out | :canceled | :malformed => fail NoAnswer {}
  }
}

// Returns none if the stamp is forged or stale, or was issued for another id.
pub fn Stamper.check(self, id: Id, stamp: Str, now: MonotonicTime) -> Probe? {
  (note, encoded) = stamp.cut_last(',')
  signature = try codec.from_base64_exact(try encoded, codec.base64_url_safe)
  _ = try keys.verify(@key, signed_message(id, note), signature)
  (probe, issued) = parse_note(note) else panic("a signed note is well formed")
  if now - @started - issued < lifetime { probe } else { none }
}

fn signed_message(id: Id, note: Str) -> keys.Message { "probe {id} {note}" }

fn parse_note(note: Str) -> (Probe, Duration)? {
  [position, outside, issued_ms] = note.split(',').list()[..] else return none
  probe = Probe {
    position: try Position.of(try position.to_int()),
    outside: try addr.parse_endpoint(outside),
  }

  (probe, Duration.from_ms(try issued_ms.to_int()))
}
