# Notes

## Open questions about the spec
None.

## Rules that must always hold
1. My peer and I get the same attempts in the same order, mirrored.
2. My peer and I settle on the same path, and a direct one has worked for both of us. If we both
   follow README.md, what each of us sends on it arrives from the address that the other was told.
3. Once my path is confirmed, no repeated, late or contrary report changes it.
4. If I sent too few probes, my router's type is unknown, and none of my ports is guessed.
5. My packets are relayed only after the direct attempts have failed, and only to my peer.
6. Nobody learns my address from the server unless I asked for their name and they asked for mine.
7. Nobody can use the server to flood me by forging my address, even if it was once theirs. A
   request without a good stamp gets no reply longer than itself, but for the one notice of a new
   path. A caller is forgotten within 80 seconds of its latest stamp's issue, give or take the
   timer's tick.
8. If my peer is waiting for me, my neighbors' use of our network's places doesn't keep us apart.
9. Only someone with my id and a fresh stamp from my address can move my place. Afterwards nothing
   that's meant for me goes to the address that I left.
10. A move never changes who my peer is, a plan that was sent or a confirmed path. A refused move
    changes nothing.
11. Only someone with my id and a fresh stamp from my address can leave for me. A refused leave
    changes nothing.
12. A leave changes the status of nobody but its sender and that caller's peer.
13. Once I've left, the server only answers what I send, unless I take a new place.
14. A shortage of memory only turns away new callers. It never stops the server.
15. Whatever they send, two networks on their own never hold more than 4,000 places.

## Other rules that a user would notice
- Names aren't authenticated, so whoever knows both names of a pair can ask as either.
- `taken` shows a caller that knows two names that someone is waiting with them, and `full` lets it
  count the others on its own network. After it leaves a direct path, `full` can also show whether
  its peer's network was full. None of these counts as a leak under rule 6.
- A leaver that still counts towards its network's 1,000 does so for moves as well as asks, and in
  deciding whether an awaited peer got in past them.
- An attempt that's unreported ten seconds after the plan was sent has failed.
- Probes of fewer than three different server ports are too few.
- The relay isn't rationed.
- A step is 1 to 256 ports, and other traffic may take up to eight steps during the probes. A router
  that counts down, wraps past port 65535 or changes its outside address looks random.
- The server takes the order of the probes from its own ports, and not from when they arrive. A
  stepping router that's probed in another order, or with a port left out, may look random.
- A plan allows for eight steps of other traffic after the probes if one router steps, and two each
  if both do. Two stepping routers get no extra step for a lost last probe, so that takes one of the
  two. Only a move renews a waiting caller's type and ports.
- An introduction pauses for up to three seconds if the waiting caller's router steps, and its ask
  or latest move was accepted over a second ago. The pause ends at the timer's next tick after that,
  and a move that beats the tick is in time.
- The end of a pause doesn't count as keeping in touch, and a move counts only for its sender.
- No port above 65535 is predicted, so such a plan is shorter.
- A local address is used only if it's private, and differs from the peer's.
- Two callers behind one stepping router use up each other's predicted ports, so they usually get
  the relay unless their local addresses work.
- An IPv4 caller and an IPv6 caller have nothing to try, so they get the relay at once.
- Until there's a path, a caller's success on an attempt outweighs its own report of failure,
  whichever comes first. Of two successes, the first one's port stands.
- A report that names an attempt outside the plan is refused whole.
- The first caller to wait with a pair of names keeps them until it's introduced or forgotten. After
  an introduction they're free at once. Names are compared exactly, and a caller can't ask for
  itself.
- A caller whose outside address changes is `gone` there, unless it moves. It can move while it's
  waiting, told to refresh or relaying, and otherwise has to begin again with a new id.
- A late copy of a `pinned` move takes effect once its meeting has the relay, while its stamps last.
  The demo doesn't allow for that.
- An ask with good stamps under a forgotten id is a first ask, also after a move or a leave. So a
  late copy of an ask can take a new place or begin a second meeting under the same id, while its
  stamps last. A late copy of a leave likewise ends a new place that has the same id and address.
- An address is what a stamp shows, which is an IP address and a port. The same link-local address
  on two of the server's interfaces counts as one.
- A repeated ask keeps the first one's type and local address, even if it brings more stamps. With
  other names it's `id_in_use`, whatever its stamps.
- A refusal that would be longer than its request isn't sent.
- A refused request doesn't count as keeping in touch, and nor does a probe or receiving data.
- A caller that's forgotten after a silence isn't told, until its next request gets `gone`.
- Only a status renews a demo caller's 30 seconds, and an answer to a probe doesn't. Once the first
  port has answered its probes, it gives the other three a second.
- A demo caller whose peer leaves before they have a direct path, or before a relayed greeting has
  come, exits with status 1 and doesn't ask again. Ctrl-C gives status 130, and SIGTERM 143.
