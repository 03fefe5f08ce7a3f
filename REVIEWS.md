# Reviews

## 2027-01-07, at 8db362c
Tried on the built server, over IPv4 and IPv6 on loopback: the ticket's cases 1 to 5, and stamps
that are stale, borrowed or not text. Also the edges of names, local addresses, reports, payloads,
steps and ports, 20,000 callers' deadlines during a flood, and filling the server under memory
limits from 32M to 200M. The demo was stopped and restarted 48 times, and run in 50 relayed pairs
with a fifth of the datagrams lost and others repeated or reordered. Of those pairs 48 finished. In
one, a caller's probes went unanswered, and in the other a peer left before its greeting had come,
which NOTES.md allows. Leaving behaved as documented. Both bugs are about memory.

### Bugs, worst first
**1. A burst of paused introductions crashes a server whose memory is nearly full.**
- Input: start it with `STET_MEMORY=32M`. From each of 12 addresses, 1,000 callers probe the first
  three ports from their ports 2000, 2001 and 2002, ask as `u0`, `u2` and so on, and are
  `waiting stepping+1`. After 1.1 seconds their 12,000 peers ask from 12 other addresses, within
  half a second. About 10,950 get `found`, and the rest `full`. Nobody sends anything more.
- Right answer: each pair that got in has its plan three seconds later, and the server carries on.
  README.md says that a shortage of memory refuses an ask as `full`, and that the server runs until
  SIGTERM or SIGINT.
- What it did: as the pauses ended, it exited with status 101 and the panic "the shared state can't
  grow, because the process is near its memory limit". That ended everyone's place, including an
  unrelated pair's working relay. Every request was valid, so a stranger can do this at will.
- It also crashed at 64M with 26,000 pairs, 100M with 40,000 and 128M with 50,000, and at 160M with
  50,000 pairs of 64-character names. If the callers at 32M do refresh, 8,150 moves get a plan, the
  next go unanswered, and it exits in the same way. It didn't crash at 200M, or with no limit.

**2. `200M` doesn't hold all 100,000 callers.**
- Input: start it with `STET_MEMORY=200M`. From each of 50 addresses, 1,000 callers with
  64-character names probe the first port, ask with the local address `10.0.0.1:5`, and wait. Then
  each one's peer asks from the same IP address, as `stepping+1` with the local address
  `10.0.0.2:5`, so each plan has 12 attempts.
- Right answer: 50,000 plans. README.md says that "`200M` holds all 100,000".
- What it did: 7,858 peers were refused as `full`, though their callers were waiting for them. With
  the peers at 50 other addresses (11 attempts), 309 were. With short names, all got in.

### For the owner to decide
These gaps are already known, and each was seen on the built server. Worst first:
1. **Two addresses can shut everyone out.** A caller at one waits, its peer asks from the other,
   both report `1=5`, and the first leaves. Repeating that left 99,950 callers at one address after
   7.5 seconds, and with the last batch waiting, a newcomer from a third address was `full`. This is
   the second open question in NOTES.md. It also gets round rule 8.
2. **A stranger who knows both names gets a caller's address.** With ann waiting for bob, anyone's
   ask as `bob ann` gets a plan with her address, and takes bob's place in the meeting.
3. **An ask that arrives after its leave brings back the ticket's trouble.** The demo's ask was
   delayed by 150 ms, and it got SIGTERM meanwhile. Its leave was answered `gone`, and when it was
   started again it was refused as `taken`. After a late copy of an ask, a peer was likewise
   introduced to the caller that had left, and got a relay to nobody.
4. **The relay isn't rationed.** It carried 28 MB to an address that sent nothing meanwhile. Whoever
   has just given up an address can aim that at its next owner, for up to rule 7's 80 seconds.
5. **The demo can exit 1.6 seconds later than before it could leave.** The ticket says that leaving
   never delays it by over a second. With a relayed greeting that came in its sixth round, and no
   answer from the server after that, it exited 1.8 seconds after the greeting, where the demo at
   c4da23c took 0.2. Only 0.8 of that is the wait for `gone`. The rest is more greetings.
6. **A late copy of a `pinned` move takes over a relay,** and the old id is then `gone`. The owner
   has already settled this one.
