# Direct Path Introducer
A UDP rendezvous server. It works out how each caller's router rewrites ports, plans the direct
connection attempts of two callers that ask for each other, and relays only when those fail.

## Running it
    stet build
    tmp/main --host 127.0.0.1 --port 7000

It listens on four ports in a row, here 7000 to 7003, prints `ready`, and runs until SIGTERM or
SIGINT. It keeps nothing across a restart. In public, give it the address that callers write to.
`::` serves both IPv4 and IPv6, but use it only on a machine with one address of each kind. With
more, a busy server may send plans and relayed packets from the wrong one, which routers drop.

To try it, run each of these in a terminal of its own:

    python3 demo/caller.py 127.0.0.1:7000 ann bob
    python3 demo/caller.py 127.0.0.1:7000 bob ann

Each prints the routers' types, its path and the other's greeting. Add `--blocked` to either to see
them fall back on the relay. A caller that's stopped by Ctrl-C or SIGTERM leaves the server first,
so it can be started again at once.

A caller says "the server didn't answer", and exits with 1, if its first probes go unanswered for
ten seconds, or its ask does. From getting a place until it has a path, it allows 30 seconds
without a status. It then greets its peer until it knows that the greeting has arrived, its relay is
`gone` or ten seconds are up. It exits with 0 if it has the peer's greeting by then.

## The protocol
Each message is one datagram of words with spaces between them. For each introduction, a caller
opens a new socket and makes up an `ID` of 32 random lower-case hex digits, which it keeps secret.
Every message to or from it has that id, until it moves. Only probes go to the upper three ports.

| A caller sends | The server answers |
|-|-|
| `probe ID`, padded with spaces to 256 bytes | `seen ID ADDRESS STAMP` |
| `ask ID NAME PEER LOCAL STAMP…` | its status, or `refused ID REASON` |
| `report ID N=PORT N=failed …` | its status, if that fits |
| `poll ID STAMP` | its status, or `refused ID unverified` |
| `move ID OLD_ID OLD_STAMP LOCAL STAMP…` | its status, or `refused ID REASON` |
| `leave ID STAMP` | `gone ID`, or `refused ID unverified` |
| `send ID PAYLOAD` | `data ID PAYLOAD` to its peer if their path is the relay, or else its status, if that fits |

| Status | Meaning |
|-|-|
| `waiting ID TYPE` | The peer hasn't asked yet. |
| `refresh ID` | The peer has asked, but your probes are old. Move to a new socket within three seconds. |
| `found ID` | The peer is refreshing, so the plan will come within three seconds. |
| `plan ID TYPE PEER_TYPE OWN,PEER …` | Try these pairs of addresses. They're best first, and numbered from 1. |
| `direct ID N OWN,PEER` | Attempt N is confirmed, between these addresses. |
| `relay ID` | The attempts failed, so use `send`. |

A new status goes to both callers at once. Any request is safe to repeat, though a repeated `send`
is delivered again. So repeat an ask until it's answered, and then poll about every second until
there's a path. Ignore a status that arrives after a later one, and take a send that fails for a
lost datagram.

A report or a send has no stamp, so the status that would only answer one isn't sent if it's longer
than that request. The request still takes effect. To learn of a path whose notice was lost, poll,
or pad the report with spaces.

1. **Probe** the four ports in one burst, lowest first, and keep the stamps. They last 20 seconds.
2. **Ask** with all the stamps, which have to include the first port's. A name is 1 to 64 printable
   ASCII characters. `LOCAL` is the socket's own address, such as `192.168.0.2:5000`, or `-`. A
   repeated ask needs good stamps too.
3. **Try** the plan. Ping each attempt's `PEER` address in one burst and in order, before you act on
   the peer's pings, since a stepping router's ports are predicted for that order. Repeat that until
   there's a path. The server never sees these packets, so their form is the app's choice. But each
   has to show its attempt and who sent it. Ignore any that aren't the peer's, or come from another
   IP address than planned, since a planned address may be a stranger's, or your own. The caller
   whose name comes first in ASCII order *leads*, so that both report the same pair of ports:
   - The leader's pings say which port they went to. If the other's ping comes from another port
     than planned, the leader aims that attempt there.
   - The other never changes its aim. It answers each ping at the address that it came from, and
     repeats the port that's in it.
   - An attempt has worked for the leader once an answer comes from the very port that it repeats.
     From then on the leader sends `use` in place of that attempt's ping, and only to that port.
4. **Report** `N=PORT` once attempt N has worked. The leader gives the port that it sends `use` to,
   and the other waits for a `use`, and gives the port that it came from. Only the leader reports
   `N=failed`, after a few seconds of pinging one port in vain. The server confirms the best attempt
   that worked for both, once each better one has failed for either. Ten seconds after the plan it
   takes silence for failure.
5. **Keep in touch** while waiting, trying or relaying. At least every five seconds, probe the first
   port again from the same socket, and poll with the stamp that comes back. Only an accepted ask,
   poll or move counts, and a report or a send doesn't. The server forgets a caller and its peer 30
   seconds after either was last in touch, though an introduction starts the waiting caller's 30
   seconds again.
6. **Leave** as soon as you no longer need the server, as when you have a direct path.

| `TYPE` | The probes showed | The plan tries |
|-|-|-|
| `fixed` | one outside port | that port |
| `stepping+N` | ports that climb by N | up to ten ports ahead, and then the one that was seen |
| `random` | anything else | the port that was seen |
| `unknown` | fewer than three of the server's ports | the port that was seen |

Callers behind the same outside address try their local addresses first. An IPv4 caller and an IPv6
one have nothing to try, so they get the relay at once.

The server answers `bad ID` to a request that's malformed or out of place, and `gone ID` if it
doesn't know the id at that address. It ignores a datagram with no known verb and id, or of over
1,438 bytes, which leaves 1,400 for a payload. An ask is refused as `unverified` (a stamp is forged,
stale or missing), `taken` (someone is waiting with the same names), `id_in_use` (the id has asked
with other names) or `full` (100,000 callers, 1,000 from one IPv4 address or IPv6 /48, or 65% of the
memory limit). That counts the memory that's set aside for the callers that are in, for their plans
and moves, so a shortage only turns away new ones. The limit is the container's unless `STET_MEMORY`
sets it, and `256M` holds all 100,000. A caller whose peer is already waiting for it isn't refused
for its network's 1,000, though it counts towards them once it's in.

A poll or a leave with no stamp, or several, is `bad`, and one with an unknown id is `gone` whatever
its stamp. Otherwise it's `unverified` unless the stamp is the first port's, for this id and this
sender's address and port, and under 20 seconds old.

Names aren't authenticated, so pick ones that can't be guessed, and authenticate the peer over the
path. Relayed packets aren't encrypted or rationed.

### Moving
To take your place to a new socket or address, make up a new id, probe with it from there, and send
`move` from there until it's answered. `OLD_STAMP` is a first port's stamp for `OLD_ID`, under 20
seconds old, and it names the old address. `LOCAL` and the other stamps are as in a first ask.
Replies have the new id. The first of these that applies decides:

| If | The answer is |
|-|-|
| It's malformed, or the ids are equal | `bad` |
| Any stamp won't do | `unverified` |
| `ID` is already known at the sender's address | its status, since a repeat is only a poll |
| `OLD_ID` is unknown at the old address | `gone` |
| That caller's status is `found`, `plan` or `direct` | `pinned` |
| It would enter another network that has 1,000 callers or more | `full` |
| None of those | its status, and it has moved |

A caller that moves keeps its names and any peer, and counts only towards its new network. Its old
id is forgotten. If it has no path yet, its type, ports and local address come from the move alone.
A refused move changes nothing.

**To refresh.** While you wait, other traffic uses up a stepping router's predicted ports. So if
yours steps, and your peer comes over a second after your first ask or latest move, you get
`refresh` in place of a plan, and it gets `found`. An IPv4 caller and an IPv6 one get the relay at
once instead. During the pause your names are free, a report is `bad` and nothing is relayed.

1. Open one new socket, however often you're told `refresh`, since each takes more ports. Probe all
   four ports from it, and move. The answer is the plan, or `relay` if there's nothing to try.
2. Keep polling on the old socket until the move is answered. `gone` there may only mean that you've
   moved and the answer was lost, so go on repeating the move.
3. After three seconds you both get the plan from your old probes. So if the move is refused, or a
   plan reaches the old socket, go on with the old socket and id.
4. In that case, keep the new socket for 20 seconds. A late copy of the move can still take effect
   once you have the relay, and then `relay` comes to the new socket, and the old id is `gone`.

**To keep your relay when your address changes.** Always keep the latest stamp that you polled with.
When your network changes, or a probe is seen at a new address, move with the last stamp from the
old address. You have 20 seconds from its issue, and one new stamp from the first port is enough.
The answer is `relay`, and your peer is told nothing. Payloads that went to the old address
meanwhile are lost. If a repeat of the move is `unverified`, poll under the new id, since an earlier
copy may have worked.

### Leaving
A caller that just goes quiet keeps its place for 30 seconds, and its peer may be introduced to it
meanwhile. A leave has it forgotten at once, whatever its status, so it no longer counts towards any
limit, with one exception. If it leaves a direct path, and its peer got in when the peer's own
network already had 1,000 or more, it goes on counting towards its own network's 1,000 until that
peer is forgotten. So two networks on their own never hold more than 4,000 places. A refused leave
changes nothing.

| If your status is | Your leave also |
|-|-|
| `waiting` | frees your names |
| `refresh`, `found`, `plan` or `relay` | ends the meeting. Your peer is sent one `gone` with its own id, and is forgotten too |
| `direct` | does nothing more. Your peer isn't told, and can poll for the path until it leaves, or is itself silent for 30 seconds |

**When.** Leave once you're told `direct`, when you're done with the relay, and whenever you give up
or quit, even if your ask is still unanswered. Don't leave just because an attempt has worked, since
that ends the attempts for both of you. On the relay, first make sure that your peer has all that it
needs from you, since nothing can be sent again afterwards.

**How.** Send `leave` from your socket, with the latest stamp that you polled or asked with. Stop
asking and polling, and repeat the leave until you get `gone`. If it's `unverified`, probe the first
port for a new stamp. You can give up after a second or so, since your place runs out anyway. If a
move is unanswered, leave under the old id and then under the new one, each from its own socket.

**If your peer leaves,** you get `gone`, or if that's lost, your next poll does. You can ask again
at once. Use a new id, as after your own leave, since late copies of the old one's requests would
apply to the new place.

## What's proved and what's tested
The proofs cover what the server decides, from a request that has been read to who is sent what. The
numbers below are those of the rules in NOTES.md. Four limits apply to all of the proofs:
- They don't show that the server stays up, as it has to when memory is short.
- They show that each request is handed to its own rule, and what that rule does. That the server
  does nothing else with it, such as counting a `send` as a poll, is only tested.
- They don't show who a sender really is. Whoever knows both names can ask as your peer. A report or
  a send has no stamp, so whoever knows your id and can forge your address can send one as you.
- They trust Stet's library to keep each change that succeeds, and to drop each that fails.

Proved, within those limits:
- **Every request counts.** Each ask, poll, move, leave, report or send at the first port gets to
  its rule, and only that rule refuses it. But a request is lost if its stamps can't be checked, as
  in a shutdown.
- **The same plan and path (1, 2).** A caller and its peer have the same attempts in the same order,
  or the same path, mirrored, or else one has `refresh` and the other `found`. An accepted ask,
  poll, move or report is answered with the caller's own status, from its own side of its own
  meeting, unless that's too long for the report. A new pause, plan or path is addressed to both
  callers, whether a request or a deadline brought it about.
- **The right path (2, 5).** A direct path is the best attempt that both reported as working, with
  the ports that they reported. The relay is chosen only if no attempt worked for both, and each was
  reported as failed or ten seconds have passed. A report counts only for its sender's side,
  and is taken at its word.
- **Nothing is undone (3).** While the server remembers a caller that it has introduced, its meeting
  and side never change, and nor do its plan and its path once it has them. Only a move changes its
  peer's id or address, and only a leave takes its peer away. Unless it moves, or it or its peer
  leaves, an id is forgotten only 30 seconds or more after its caller, or the peer, was last in
  touch.
- **No guess (4).** A caller's type is worked out from just the probes in the stamps of its first
  ask, or of its latest move before the plan, and its plan from that type. The type is unknown
  exactly when they cover fewer than three ports, and the plan then has only the caller's seen
  address and its local one.
- **The router's type.** With three ports or more, it's fixed exactly when they all saw the same
  address and port. It's stepping exactly when a step of 1 to 256 fits, and has the largest that
  does. A router that climbs evenly gets its own step, even with one probe lost.
- **The plan.** It starts with the local addresses, if the callers share an outside IP address and
  gave two different private ones of the same IP version. Then come exactly the predicted ports in
  their order, and then the seen addresses if they're new. Unless ports run out, it covers up to
  eight steps of other traffic if one router climbs evenly, even with a probe lost. If both step, it
  covers two steps each since their last stamps. It's empty exactly when one caller has IPv4 and the
  other IPv6.
- **The relay (5).** A payload is passed on exactly when its sender's path is the relay, and then
  unchanged, to its peer alone.
- **Privacy (6).** A meeting's callers each asked for the other's name. A new, verified caller is
  introduced to whoever is waiting for it, unless its names are taken or there's no room. The answer
  to a request, even a refusal, depends on no caller but the sender, the one that a move's old stamp
  names, and their peers. But an ask shows whether its names are `taken`, and an ask or a move
  whether it's `full`. No request changes the status of anyone else. How long a reply takes isn't
  covered.
- **Forged addresses (part of 7).** Only an ask, a poll or a move with a first port's stamp for its
  sender's address can add a caller or keep it in touch. An introduction also starts its time again,
  once. Statuses and payloads only go to callers that were added in that way. A request without such
  a stamp brings one reply at most, or else a relayed payload for the peer, or the notice of a new
  path to both callers. That the sending ever stops is only tested (see the 80 seconds below).
- **An awaited peer gets in (8).** A new, verified caller whose peer is waiting for it is introduced
  exactly when the server as a whole has a place and the memory, however full its network is.
- **Moving (9).** A move is refused in the order above, and then changes nothing. It only takes
  the place of the id and address that its old stamp was issued to, at the first port. That id is
  then unknown there, so it's sent nothing unasked unless it takes a new place. The caller keeps its
  names, its peer and any relay, and its peer is only told anything if a pause ends.
- **Refreshing.** An introduction pauses exactly when the waiting caller's router steps, its first
  ask or latest move is over a second old, and both have IPv4 or both IPv6. Its move then brings the
  plan from the new probes at once. The plan from the old ones comes no sooner than three seconds
  in. Either way, the ten seconds start with the plan.
- **Leaving (9, 10).** A leave is accepted exactly when its id is known at its sender's
  address, and it has that address's stamp from the first port. Otherwise it changes nothing. The
  caller is answered `gone`, and then has no place and holds no names, so it's sent nothing unasked
  unless it takes a new place. An earlier ask that arrives late can give it one. A peer in a pause,
  attempts or a relay is sent one `gone` and forgotten. A peer with a direct path keeps it, and
  isn't told. Nobody else is written to, or has its status changed. Leaving a peer on a direct path
  takes one off the leaver's network's count, unless the count of the peer's was at its quota or
  over when the peer got in.

Checked on every call: that one reply to a request without a good stamp, such as a probe, a report
or a send, is no longer than the request. Nor is any refusal.

Only tested:
- Reading and writing the messages' text, and signing and checking a stamp, which is what verifies
  an address. That includes a stamp's 20 seconds, and that a move's two ids differ.
- That the server knows which port a request came to and what time it is, and sends the refusals and
  the deadlines' notices that its rules call for.
- That a pause's end, deadlines and forgetting come on time. These are compared with a plain model.
  So the 80 seconds of rule 7 are tested too, against generated forgeries. Until they're up, a peer
  can still relay to an address that its caller has given up without a move or a leave.
- The quotas' sizes, counting each network's callers, and telling when memory is short. That
  includes any other leave freeing its network's place, and a leaver that still counts doing so only
  until its peer is forgotten. The proofs would allow a server that was always `full`.
- That two networks hold 4,000 places at most (rule 12). That's tried with drawn requests and
  smaller quotas.
- That a shortage of memory only turns away new callers (rule 11). What's set aside for each plan
  and move is a measured size. The built server is filled with drawn mixes of callers at limits from
  `16M` up, and they then take all the memory that they can. That `256M` holds 100,000 callers with
  the longest names and plans, all paused at once, was measured by hand.
- That a late copy of an ask from before a meeting can't begin a second one once that's forgotten.
  One with newer stamps can, and so can one after a move or a leave (see NOTES.md).
- That the demo caller leaves when it's done or stopped, and waits under a second for the answer.
  That it outlasts failed sends, which are injected, and don't come from a real firewall. How long
  it keeps trying the server and greeting its peer.
- That the plans get through, and that what's sent on a direct path comes from the confirmed
  address (rule 2). That rests on the callers' attempts, which the server doesn't see. It's tried
  with a model and with the demo behind simulated routers of each type and filter, and with demo
  callers that share a router, or refresh behind a busy one. It has never been tried on real ones.
- Load. The built server takes 100,000 callers and then relays full-size packets. Measured by hand,
  that takes about three seconds and 90 MB with one attempt in each plan, or 115 MB with eleven.
  It's also filled with 50,000 pairs that all refresh, which takes about six seconds. Ending
  50,000 relays by a leave each takes about two.
