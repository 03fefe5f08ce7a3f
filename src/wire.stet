// The protocol's messages, and their text. README.md describes each one.

import addr { Endpoint }
import ./plan { Pair }
import ./router { Router }
import ./session { Finding, Outcome, Path, SourcePort }

// A probe's sender may be forged, so it's padded to be at least as long as its reply.
pub const min_probe_size = 256

const id_size = 32
const max_name_size = 64

// With its header, this fits in one Ethernet frame, even over IPv6.
const max_payload_size = 1400
pub const max_datagram_size = "send ".size + id_size + 1 + max_payload_size

// A caller makes up a random id for each introduction, and every message in it carries that id.
pub type Id = Text where it.size == id_size and it.bytes.all(b => b is '0'..='9' | 'a'..='f')

pub type Name = Text where 1 <= it.size <= max_name_size and it.bytes.all(b => b is '!'..='~')

// A caller's own name, and that of the peer that it asks for.
pub data Names { own: Name, peer: Name }

pub data Ask { names: Names, local: Endpoint?, stamps: List<Text> }

pub data Move { old_id: Id, old_stamp: Text, local: Endpoint?, stamps: List<Text> }

pub type Command =
  | probe
  | ask(Ask)
  | poll(stamp: Text)
  | leave(stamp: Text)
  | move(Move)
  | report(List<Finding>)
  | send(payload: List<u8>)
  | malformed  // It has a known verb and an id, but the rest is wrong.

pub data Request { id: Id, command: Command }

pub type Refusal =
  | bad         // The request is malformed or out of place.
  | gone        // The server doesn't know this id at this address.
  | unverified  // The stamps don't prove the caller's address.
  | taken       // Another caller is waiting with the same two names.
  | full        // The server has too many callers: in all, from this network or for its memory.
  | id_in_use   // The id has already asked with other names.
  | pinned      // The caller can't move, since its peer counts on its address.

pub type Reply =
  | seen(outside: Endpoint, stamp: Text)
  | waiting(Router)
  | refresh  // The peer has come, and the plan waits for this caller to move with new probes.
  | found    // The plan waits for the peer to refresh.
  | plan(own: Router, peer: Router, attempts: List<Pair>)
  | confirmed(Path)
  | relayed(payload: List<u8>)
  | refused(Refusal)

// Returns none for a datagram that isn't meant for this server. No reply parses as a request, so
// two servers can't be made to answer each other forever.
pub fn parse(datagram: [u8]) -> Request? {
  (verb, after_verb) = datagram.cut(' ')
  header = try after_verb
  id = try Id.of(try (try header.slice(0, id_size)).utf8())
  rest = header[id_size..]
  if rest.first() is some(separator) and not separator.is_space() { return none }
  command: Command? = match try verb.utf8() {
    "probe" => if datagram.size >= min_probe_size { :probe } else { none }
    "ask" => parse_ask(rest)
    "poll" => parse_stamp(rest).map(stamp => :poll(stamp))
    "leave" => parse_stamp(rest).map(stamp => :leave(stamp))
    "move" => parse_move(id, rest)
    "report" => parse_report(rest)
    "send" => rest.strip_prefix(" ").map(payload => :send(payload))
    else => return none
  }

  Request { id, command: command else :malformed }
}

fn parse_ask(arguments: [u8]) -> Command? {
  words = (try arguments.utf8()).words().list()
  [own, peer, ..] = words[..] else return none
  if own == peer { return none }
  (local, stamps) = try parse_local_and_stamps(words[2..])
  :ask(Ask { names: Names { own: try Name.of(own), peer: try Name.of(peer) }, local, stamps })
}

fn parse_move(id: Id, arguments: [u8]) -> Command? {
  words = (try arguments.utf8()).words().list()
  [old_id, old_stamp, ..] = words[..] else return none
  if old_id == id { return none }
  (local, stamps) = try parse_local_and_stamps(words[2..])
  :move(Move { old_id: try Id.of(old_id), old_stamp, local, stamps })
}

// An ask and a move both end with a local address or `-`, and then one stamp or more.
fn parse_local_and_stamps(words: [Str]) -> (Endpoint?, List<Text>)? {
  [local, _, ..] = words else return none
  (if local == "-" { none } else { try parse_local(local) }, words[1..].map(word => copy word))
}

fn parse_local(text: Str) -> Endpoint? {
  Endpoint { address, port } = try addr.parse_endpoint(text)
  if port == 0 { none } else { Endpoint { address: address.unmapped(), port } }
}

// Any one word will do, since an unknown id is `gone` whatever its stamp.
fn parse_stamp(arguments: [u8]) -> Text? {
  [stamp] = arguments.words().list()[..] else return none
  stamp.utf8_lossy()
}

fn parse_report(arguments: [u8]) -> Command? {
  var findings = List<Finding>()
  for word in (try arguments.utf8()).words() {
    (number, said) = word.cut('=')
    findings.push(Finding {
      number: try number.parse_digits(10),
      outcome: try parse_outcome(try said),
    })
  }

  if findings.is_empty() { none } else { :report(findings) }
}

fn parse_outcome(text: Str) -> Outcome? {
  if text == "failed" { return :failed }
  :heard(try SourcePort.of(try text.parse_digits(10)))
}

pub fn encode(id: Id, reply: Reply) -> List<u8> {
  match reply {
    :seen(outside, stamp) => concat(["seen {id} {outside} {stamp}"])
    :waiting(router) => concat(["waiting {id} {router.word()}"])
    :refresh => concat(["refresh {id}"])
    :found => concat(["found {id}"])
    :plan(own, peer, attempts) =>
      concat(["plan {id} {own.word()} {peer.word()} {attempts.map(pair_text).join(" ")}"])
    :confirmed(:direct(number, pair)) => concat(["direct {id} {number} {pair_text(pair)}"])
    :confirmed(:relay) => concat(["relay {id}"])
    :relayed(payload) => concat(["data {id} ", payload])

    // These two are short enough to answer even the shortest request.
    :refused(:bad) => concat(["bad {id}"])
    :refused(:gone) => concat(["gone {id}"])
    :refused(reason) => concat(["refused {id} {reason.name}"])
  }
}

fn pair_text(pair: Pair) -> Text { "{pair.own},{pair.peer}" }
