# Reviews

## 2027-01-07, at 8db362c
Tried on the built server, over IPv4 and IPv6 on loopback: the ticket's cases 1 to 5, and stamps
that are stale, borrowed or not text. Also the edges of names, local addresses, reports, payloads,
steps and ports, 20,000 callers' deadlines during a flood, and filling the server under memory
limits from 32M to 200M. The demo was stopped and restarted 48 times, and run in 50 relayed pairs
with a fifth of the datagrams lost and others repeated or reordered. Of those pairs 48 finished. In
one, a caller's probes went unanswered, and in the other a peer left before its greeting had come,
which NOTES.md allows. Leaving behaved as documented. Both bugs are about memory.

### Bugs, worst first
**1. A burst of paused introductions crashes a server whose memory is nearly full.**
- Input: start it with `STET_MEMORY=32M`. From each of 12 addresses, 1,000 callers probe the first
  three ports from their ports 2000, 2001 and 2002, ask as `u0`, `u2` and so on, and are
  `waiting stepping+1`. After 1.1 seconds their 12,000 peers ask from 12 other addresses, within
  half a second. About 10,950 get `found`, and the rest `full`. Nobody sends anything more.
- Right answer: each pair that got in has its plan three seconds later, and the server carries on.
  README.md says that a shortage of memory refuses an ask as `full`, and that the server runs until
  SIGTERM or SIGINT.
- What it did: as the pauses ended, it exited with status 101 and the panic "the shared state can't
  grow, because the process is near its memory limit". That ended everyone's place, including an
  unrelated pair's working relay. Every request was valid, so a stranger can do this at will.
- It also crashed at 64M with 26,000 pairs, 100M with 40,000 and 128M with 50,000, and at 160M with
  50,000 pairs of 64-character names. If the callers at 32M do refresh, 8,150 moves get a plan, the
  next go unanswered, and it exits in the same way. It didn't crash at 200M, or with no limit.

**2. `200M` doesn't hold all 100,000 callers.**
- Input: start it with `STET_MEMORY=200M`. From each of 50 addresses, 1,000 callers with
  64-character names probe the first port, ask with the local address `10.0.0.1:5`, and wait. Then
  each one's peer asks from the same IP address, as `stepping+1` with the local address
  `10.0.0.2:5`, so each plan has 12 attempts.
- Right answer: 50,000 plans. README.md says that "`200M` holds all 100,000".
- What it did: 7,858 peers were refused as `full`, though their callers were waiting for them. With
  the peers at 50 other addresses (11 attempts), 309 were. With short names, all got in.

### For the owner to decide
These gaps are already known, and each was seen on the built server. Worst first:
1. **Two addresses can shut everyone out.** A caller at one waits, its peer asks from the other,
   both report `1=5`, and the first leaves. Repeating that left 99,950 callers at one address after
   7.5 seconds, and with the last batch waiting, a newcomer from a third address was `full`. This is
   the second open question in NOTES.md. It also gets round rule 8.
2. **A stranger who knows both names gets a caller's address.** With ann waiting for bob, anyone's
   ask as `bob ann` gets a plan with her address, and takes bob's place in the meeting.
3. **An ask that arrives after its leave brings back the ticket's trouble.** The demo's ask was
   delayed by 150 ms, and it got SIGTERM meanwhile. Its leave was answered `gone`, and when it was
   started again it was refused as `taken`. After a late copy of an ask, a peer was likewise
   introduced to the caller that had left, and got a relay to nobody.
4. **The relay isn't rationed.** It carried 28 MB to an address that sent nothing meanwhile. Whoever
   has just given up an address can aim that at its next owner, for up to rule 7's 80 seconds.
5. **The demo can exit 1.6 seconds later than before it could leave.** The ticket says that leaving
   never delays it by over a second. With a relayed greeting that came in its sixth round, and no
   answer from the server after that, it exited 1.8 seconds after the greeting, where the demo at
   c4da23c took 0.2. Only 0.8 of that is the wait for `gone`. The rest is more greetings.
6. **A late copy of a `pinned` move takes over a relay,** and the old id is then `gone`. The owner
   has already settled this one.

## 2027-01-07, a second review, at 0cb0c28
This one looked where the first didn't, and the first one's bugs are still open. The demo ran in
about 840 pairs against the built server, behind simulated routers of each type and filter, with up
to 600 ms of delay each way. It was also given failing sends, odd names, and a server that stopped
or restarted. Both bugs showed up there.

These found no bug in the server: empty and oversized datagrams at each port, closed senders, odd
hosts and ports, overlapping servers, and a 12-second suspension. Nor did 162 runs that filled it
with callers that don't step, at limits from 16M to 126M, and then polled and moved them. A server
that was `full` for memory took callers again once the others had left or gone silent.

### Bugs, worst first
**1. Two callers can be confirmed on a direct path that isn't the one their packets take.**
- Input: two demo callers, each behind a `stepping+1` router that filters by host. Such a router
  lets in any port of a host that the mapping has written to. To make one, take
  `SocketBehindRouter` in test/support/routers.py, compare only the sender's host, and delay each
  send by 20 ms. Ann's ports start at 2000, and other traffic takes one after her probes. Bob's
  start at 3000, and he starts 0.3 seconds after her. Nothing is lost.
- Right answer: a direct path that works for both, or else the relay, and each prints the other's
  greeting. That's rule 2 in NOTES.md, and a plan allows each of these routers two steps of other
  traffic. With routers that filter by port, the same callers do connect.
- What it did: ann was told `direct 1` between her port 2015 and bob's 3005, and bob the mirror of
  that. But bob's packets to 2015 came from his port 3016, so ann ignored them. After ten seconds
  she gave up with "the peer didn't answer", while bob finished as if all were well. A confirmed
  path never changes, so they couldn't fall back on the relay.
- It failed in 15 of 15 runs with delays of 5 to 80 ms, and 3 of 5 with none. Between stepping
  routers that filter by host or not at all, it failed in all 120 runs where other traffic took one
  to three ports on either side. With one or both routers random, no other traffic and those
  filters, it failed in 58 of 72. It never failed if a router was fixed or filtered by port.
- src/traversal.tests has these routers, under "whatever the routers are, a direct path carries
  packets both ways", so it misses this.

**2. One send that fails crashes the demo, even when the relay would work.**
- Input: run `ann bob` and `bob ann`, with ann's `sendto` failing with `EPERM` for all but the
  server's ports, as it does under a local firewall. The errors here came from a preloaded library,
  and not from a real firewall.
- Right answer: her attempts fail, and both get the relay and the greeting, as with `--blocked`.
  SPEC.md has the server carry the packets when the attempts fail.
- What it did: ann exited at her first ping with a `PermissionError` traceback. Bob then exited with
  "the server said: gone".
- Likewise, half a second of `ENETUNREACH` ended a waiting caller with a traceback, though its place
  would have lasted 30 seconds.

### For the owner to decide
Each was seen on the built server, and isn't in the first review's list. Worst first:
1. **The demo never notices that the server has died.** With the server stopped, a waiting caller
   and a pair in their attempts were still running, with no message, when they were killed after 45
   seconds. So was a caller with a 1,500-character name, whose ask is too long to be answered.
2. **A stranger can make a server on a wildcard address send from the wrong one.** Ann wrote to
   127.0.0.5 and waited. After 40,000 unstamped polls from other ports, her plan came from
   127.0.0.1, which a router would drop. README.md warns of this for `::` on a busy server, but
   `0.0.0.0` does it too.
3. **Steady traffic during the probes gives the wrong step.** A router that steps by 1, and gives
   one port to other traffic between each two probes, is `stepping+2`. After ports 2000 to 2006, the
   plan tries 2008, 2010 and so on, but never 2007. With a peer that filters by port, they got the
   relay. README.md does say that the largest step wins.
4. **A late copy of a leave ends a later meeting under the same id,** and the new peer is `gone`
   too. README.md tells apps to use a new id.
5. **A peer's word decides where a caller sends.** A neighbor that gave `192.168.0.1:53` as its
   local address had that put first in the other's plan. Reports of ports 9 and 22, which nobody had
   planned, were confirmed as the path. Reports need no stamp.
