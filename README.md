# Direct Path Introducer
Peer-to-peer apps would rather talk directly, but home routers disguise their addresses. This UDP
server helps two callers to get through. It works out how each one's router rewrites ports, and
sends both the same list of address pairs to try. If none of those works, it relays their packets.

## Trying it
You need Stet to build the server, and Python 3.10 or later for the demo caller. Start the server,
which prints `ready`:

    stet build
    tmp/main --host 127.0.0.1 --port 7000

Then run each of these in a terminal of its own. The first is ann asking for bob, and the second is
bob asking for ann.

    python3 demo/caller.py 127.0.0.1:7000 ann bob
    python3 demo/caller.py 127.0.0.1:7000 bob ann

Ann's terminal shows this, though the port differs from run to run:

    routers: mine is fixed, bob's is fixed
    path: direct to 127.0.0.1:44614
    hello from bob

Add `--blocked` to either caller, and it acts as if no attempt got through. The second line is then
`path: relay`.

The demo follows the protocol below step by step, so you can start your own app from it. If it's
stopped by Ctrl-C or SIGTERM, it leaves the server first, so it can be started again at once. It
says "the server didn't answer", and exits with 1, if its first probes go unanswered for ten
seconds, or its ask does. From getting a place until it has a path, it allows 30 seconds without a
status. It then greets its peer until it knows that the greeting has arrived, its relay is `gone` or
ten seconds are up. It exits with 0 if it has the peer's greeting by then.

## Running a server
The server runs until SIGTERM or SIGINT, and keeps nothing across a restart. It exits with 2 for a
bad option, and with 1 if it can't use its ports.

| Setting | Meaning |
|-|-|
| `--host` | This is the address to listen on. In public, give it the one that callers write to. |
| `--port` | This is the first of four UDP ports in a row, such as 7000 to 7003. Open all four in your firewall. |
| `STET_MEMORY` | This environment variable sets the memory limit, which is otherwise the container's. `256M` holds all 100,000 callers. |

**Addresses.** `0.0.0.0` listens on every IPv4 address, and `::` serves both IPv4 and IPv6. Use
either only on a machine with one address of each kind that it serves. With more, the server may
send plans and relayed packets from the wrong address, and routers drop those. That happens when
it's busy, and a stranger can bring it about.

**Room.** The server holds 100,000 callers, with a quota of 1,000 for each network, which is one
IPv4 address or one IPv6 /48. It also stops taking callers at 65% of its memory limit. That counts
the memory that's set aside for the plans and moves of those that are in, so a shortage only turns
away new ones. Measured by hand, 100,000 callers take about 90 MB with one attempt in each plan, or
115 MB with eleven.

**Trust.** Anyone who can reach the server can use it. Relayed packets aren't encrypted or rationed.

## The protocol
Each message is one datagram of words with spaces between them. For each introduction, a caller
opens a new socket and makes up an `ID` of 32 random lower-case hex digits, which it keeps secret.
Every message to or from it has that id, until it moves. Only probes go to the upper three ports.

A `STAMP` is the server's signed note of one probe, and shows that a caller really receives at its
address. Names aren't authenticated, so whoever knows both can ask as your peer, and learn your
address. Pick names that can't be guessed, and authenticate the peer over the path.

| A caller sends | The server answers |
|-|-|
| `probe ID`, padded with spaces to 256 bytes | `seen ID ADDRESS STAMP` |
| `ask ID NAME PEER LOCAL STAMP…` | its status, or `refused ID REASON` |
| `report ID N=PORT N=failed …` | its status, if that fits |
| `poll ID STAMP` | its status, or `refused ID unverified` |
| `move ID OLD_ID OLD_STAMP LOCAL STAMP…` | its status, or `refused ID REASON` |
| `leave ID STAMP` | `gone ID`, or `refused ID unverified` |
| `send ID PAYLOAD` | `data ID PAYLOAD` to its peer if their path is the relay, or else its status, if that fits |

| Status | Meaning |
|-|-|
| `waiting ID TYPE` | The peer hasn't asked yet. |
| `refresh ID` | The peer has asked, but your probes are old. Move to a new socket within three seconds. |
| `found ID` | The peer is refreshing, so the plan will come within three seconds. |
| `plan ID TYPE PEER_TYPE OWN,PEER …` | Try these pairs of addresses. They're best first, and numbered from 1. |
| `direct ID N OWN,PEER` | Attempt N is confirmed, between these addresses. |
| `relay ID` | The attempts failed, so use `send`. |

A new status goes to both callers at once. Any request is safe to repeat, though a repeated `send`
is delivered again. So repeat an ask until it's answered, and then poll about every second until
there's a path. Ignore a status that arrives after a later one, and take a send that fails for a
lost datagram.

A report or a send has no stamp, so the status that would only answer one isn't sent if it's longer
than that request. The request still takes effect. To learn of a path whose notice was lost, poll,
or pad the report with spaces.

### The steps
1. **Probe** the four ports in one burst, lowest first, and keep the stamps. They last 20 seconds.
2. **Ask** with all the stamps, which have to include the first port's. A name is 1 to 64 printable
   ASCII characters. `LOCAL` is the socket's own address, such as `192.168.0.2:5000`, or `-`. A
   repeated ask needs good stamps too.
3. **Try** the plan. Ping each attempt's `PEER` address in one burst and in order, before you act on
   the peer's pings, since a stepping router's ports are predicted for that order. Repeat that until
   there's a path. The server never sees these packets, so their form is the app's choice. But each
   has to show its attempt and who sent it. Ignore any that aren't the peer's, or come from another
   IP address than planned, since a planned address may be a stranger's, or your own. The caller
   whose name comes first in ASCII order *leads*, so that both report the same pair of ports:
   - The leader's pings say which port they went to. If the other's ping comes from another port
     than planned, the leader aims that attempt there.
   - The other never changes its aim. It answers each ping at the address that it came from, and
     repeats the port that's in it.
   - An attempt has worked for the leader once an answer comes from the very port that it repeats.
     From then on the leader sends `use` in place of that attempt's ping, and only to that port.
4. **Report** `N=PORT` once attempt N has worked. The leader gives the port that it sends `use` to,
   and the other waits for a `use`, and gives the port that it came from. Only the leader reports
   `N=failed`, after a few seconds of pinging one port in vain. The server confirms the best attempt
   that worked for both, once each better one has failed for either. Ten seconds after the plan it
   takes silence for failure.
5. **Keep in touch** while waiting, trying or relaying. At least every five seconds, probe the first
   port again from the same socket, and poll with the stamp that comes back. Only an accepted ask,
   poll or move counts, and a report or a send doesn't. The server forgets a caller and its peer 30
   seconds after either was last in touch, though an introduction starts the waiting caller's 30
   seconds again.
6. **Leave** as soon as you no longer need the server, as when you have a direct path.

### Router types and plans
| `TYPE` | The probes showed | The plan tries |
|-|-|-|
| `fixed` | one outside port | that port |
| `stepping+N` | ports that climb by N | up to ten ports ahead, and then the one that was seen |
| `random` | anything else | the port that was seen |
| `unknown` | fewer than three of the server's ports | the port that was seen |

Callers behind the same outside address try their local addresses first. An IPv4 caller and an IPv6
one have nothing to try, so they get the relay at once.

Other traffic uses up a stepping router's ports too. A plan allows for eight such steps after the
probes if one router steps, or two each if both do. Steady traffic during the probes can give too
large a step, since the server takes the largest that fits. A router that steps by 1, and gives one
port to other traffic between each two probes, looks like `stepping+2`. The plan then skips the port
that it really takes next, so its caller may get the relay.

### Refusals
The server answers `bad ID` to a request that's malformed or out of place, and `gone ID` if it
doesn't know the id at that address. It ignores a datagram with no known verb and id, or of over
1,438 bytes, which leaves 1,400 for a payload. A refusal isn't sent if it's longer than its request.

| An ask is refused as | If |
|-|-|
| `id_in_use` | The id has asked with other names. |
| `unverified` | A stamp is forged, stale or missing. |
| `taken` | Someone is waiting with the same names. |
| `full` | The server has 100,000 callers or is short of memory, or the caller's network has 1,000. |

A caller whose peer is already waiting for it isn't refused for its network's 1,000, though it
counts towards them once it's in.

A poll or a leave with no stamp, or several, is `bad`, and one with an unknown id is `gone` whatever
its stamp. Otherwise it's `unverified` unless the stamp is the first port's, for this id and this
sender's address and port, and under 20 seconds old.

### Moving
To take your place to a new socket or address, make up a new id, probe with it from there, and send
`move` from there until it's answered. `OLD_STAMP` is a first port's stamp for `OLD_ID`, under 20
seconds old, and it names the old address. `LOCAL` and the other stamps are as in a first ask.
Replies have the new id. The first of these that applies decides:

| If | The answer is |
|-|-|
| It's malformed, or the ids are equal | `bad` |
| Any stamp won't do | `unverified` |
| `ID` is already known at the sender's address | its status, since a repeat is only a poll |
| `OLD_ID` is unknown at the old address | `gone` |
| That caller's status is `found`, `plan` or `direct` | `pinned` |
| It would enter another network that has 1,000 callers or more | `full` |
| None of those | its status, and it has moved |

A caller that moves keeps its names and any peer, and counts only towards its new network. Its old
id is forgotten. If it has no path yet, its type, ports and local address come from the move alone.
A refused move changes nothing.

**To refresh.** While you wait, other traffic uses up a stepping router's predicted ports. So if
yours steps, and your peer comes over a second after your first ask or latest move, you get
`refresh` in place of a plan, and it gets `found`. An IPv4 caller and an IPv6 one get the relay at
once instead. During the pause your names are free, a report is `bad` and nothing is relayed.

1. Open one new socket, however often you're told `refresh`, since each takes more ports. Probe all
   four ports from it, and move. The answer is the plan, or `relay` if there's nothing to try.
2. Keep polling on the old socket until the move is answered. `gone` there may only mean that you've
   moved and the answer was lost, so go on repeating the move.
3. After three seconds you both get the plan from your old probes. So if the move is refused, or a
   plan reaches the old socket, go on with the old socket and id.
4. In that case, keep the new socket for 20 seconds. A late copy of the move can still take effect
   once you have the relay, and then `relay` comes to the new socket, and the old id is `gone`.

**To keep your relay when your address changes.** Always keep the latest stamp that you polled with.
When your network changes, or a probe is seen at a new address, move with the last stamp from the
old address. You have 20 seconds from its issue, and one new stamp from the first port is enough.
The answer is `relay`, and your peer is told nothing. Payloads that went to the old address
meanwhile are lost. If a repeat of the move is `unverified`, poll under the new id, since an earlier
copy may have worked.

### Leaving
A caller that just goes quiet keeps its place for 30 seconds, and its peer may be introduced to it
meanwhile. A leave has it forgotten at once, whatever its status, so it no longer counts towards any
limit, with one exception. If it leaves a direct path, and its peer got in when the peer's own
network already had 1,000 or more, it goes on counting towards its own network's 1,000 until that
peer is forgotten. So two networks on their own never hold more than 4,000 places. A refused leave
changes nothing.

| If your status is | Your leave also |
|-|-|
| `waiting` | frees your names |
| `refresh`, `found`, `plan` or `relay` | ends the meeting. Your peer is sent one `gone` with its own id, and is forgotten too |
| `direct` | does nothing more. Your peer isn't told, and can poll for the path until it leaves, or is itself silent for 30 seconds |

**When.** Leave once you're told `direct`, when you're done with the relay, and whenever you give up
or quit, even if your ask is still unanswered. Don't leave just because an attempt has worked, since
that ends the attempts for both of you. On the relay, first make sure that your peer has all that it
needs from you, since nothing can be sent again afterwards.

**How.** Send `leave` from your socket, with the latest stamp that you polled or asked with. Stop
asking and polling, and repeat the leave until you get `gone`. If it's `unverified`, probe the first
port for a new stamp. You can give up after a second or so, since your place runs out anyway. If a
move is unanswered, leave under the old id and then under the new one, each from its own socket.

**If your peer leaves,** you get `gone`, or if that's lost, your next poll does. You can ask again
at once. Use a new id, as after your own leave, since late copies of the old one's requests would
apply to the new place.

## What's proved and what's tested
`stet prove --thorough` checks the proofs, and `stet test --thorough --scripts` runs the tests. The
numbers below are those of the rules in NOTES.md.

The proofs cover what the server decides, from a request that has been read to who is sent what.
They show that:
- **Peers agree (1, part of 2).** Two peers get the same attempts in the same order, or the same
  path, mirrored. Neither changes while the server remembers them (3).
- **The path is right (5).** A direct path is the best attempt that both reported as working. The
  relay is chosen only if there's none, and each attempt was reported as failed or ten seconds have
  passed. A payload is passed on only over the relay, unchanged and to the peer alone.
- **Nothing is guessed (4).** With fewer than three ports probed, a router's type is unknown, and
  none of its ports is predicted. One that climbs evenly by 1 to 256 gets its own step.
- **Addresses stay private (6).** Callers meet only if each asked for the other. An answer depends
  on nobody but its caller, a mover's old id and their peers, except for `taken` and `full`.
- **A place needs a stamp (part of 7, 9 and 10).** Only a request with a good stamp can take, keep,
  move or leave one, though an introduction starts the waiting caller's time again. A refused move
  or leave changes nothing, and no request changes the status of anyone but its caller and the peer.
- **An awaited peer gets in (8).** With good stamps, it's introduced however full its network is, as
  long as the server as a whole has room.

They trust Stet's library, and take reports at their word. They don't show who a sender really is: a
report or a send has no stamp, so whoever knows your id and can forge your address can send one as
you. Nor do they cover what a reply's timing gives away.

The server checks on every call that a refusal, or its one reply to a request without a good stamp,
is no longer than the request.

Take the rest as only tested. That includes:
- **Messages and stamps.** Reading and writing the text, and signing and checking a stamp, are
  tested. So is that the server does nothing with a request but hand it to its own rule.
- **Time.** That deadlines and forgetting come on time is compared with a plain model. Rule 7's 80
  seconds are tried against generated forgeries. Until they're up, a peer can still relay to an
  address that its caller has given up without a move or a leave.
- **Room (11, 12).** The proofs would allow a server that was always `full`, or that stopped. The
  quotas are tried with drawn requests, and the built server is filled with 100,000 callers, and
  with drawn crowds at memory limits from `16M` up. That `256M` is enough was measured by hand.
- **Getting through (the rest of 2).** That rests on the callers' attempts, which the server doesn't
  see. It's tried with a model, and with the demo behind simulated routers of each type. It has
  never been tried on real ones.
- **The demo.** It's run with lost datagrams, injected failures and servers that stop.
