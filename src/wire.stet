// The protocol's messages, and their text. README.md describes each one.

import addr { Endpoint }

pub const max_datagram_size = 1438

// A probe's sender may be forged, so it's padded to be at least as long as its reply.
pub const min_probe_size = 256

const id_size = 32

// A caller makes up a random id for each introduction, and every message in it carries that id.
pub type Id = Text where it.size == id_size and it.bytes.all(b => b is '0'..='9' | 'a'..='f')

pub type Command =
  | probe
  | malformed  // It has a known verb and an id, but the rest is wrong.

pub data Request { id: Id, command: Command }

pub type Reply = seen(outside: Endpoint, stamp: Text) | bad

// Returns none for a datagram that isn't meant for this server. No reply parses as a request, so
// two servers can't be made to answer each other forever.
pub fn parse(datagram: [u8]) -> Request? {
  (verb, after_verb) = datagram.cut(' ')
  id = try Id.of(try (try (try after_verb).words().first()).utf8())
  command: Command? = match try verb.utf8() {
    "probe" => if datagram.size >= min_probe_size { :probe } else { none }
    else => return none
  }

  Request { id, command: command else :malformed }
}

pub fn encode(id: Id, reply: Reply) -> List<u8> {
  match reply {
    :seen(outside, stamp) => concat(["seen {id} {outside} {stamp}"])
    :bad => concat(["bad {id}"])
  }
}
