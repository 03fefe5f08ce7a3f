# Notes

## Open questions about the spec
None.

## Rules that must always hold
1. My peer and I get the same attempts in the same order, mirrored.
2. My peer and I settle on the same path, and a direct one has worked for both of us. If we both
   follow README.md, what each of us sends on it arrives from the address that the other was told.
3. Once my path is confirmed, no repeated, late or contrary report changes it.
4. If I sent too few probes, my router's type is unknown, and none of my ports is guessed.
5. My packets are relayed only after the direct attempts have failed, and only to my peer.
6. Nobody learns my address from the server unless I asked for their name and they asked for mine.
7. Nobody can use the server to flood me by forging my address, even if it was once theirs. A
   request without a good stamp gets no reply longer than itself, but for the one notice of a new
   path. A caller is forgotten within 80 seconds of its latest stamp's issue, give or take the
   timer's tick.
8. If my peer is waiting for me, my neighbors' use of our network's places doesn't keep us apart.
9. Only someone with my id and a fresh stamp from my address can move my place or leave for me, and
   a refused move or leave changes nothing. A move never changes who my peer is, a plan that was
   sent or a confirmed path, and afterwards nothing that's meant for me goes to my old address.
10. My leave changes the status of nobody but me and my peer. Afterwards the server only answers
    what I send, unless I take a new place.
11. A shortage of memory only turns away new callers. It never stops the server.
12. Whatever they send, two networks on their own never hold more than 4,000 places.

## Other rules that a user would notice
Routers and plans:
- A step is 1 to 256 ports, and other traffic may take up to eight steps during the probes. A router
  that counts down, wraps past port 65535 or changes its outside address looks random.
- The server takes the order of the probes from its own ports, and not from when they arrive. A
  stepping router that's probed in another order, or with a port left out, may look random.
- If both routers step, a lost last probe takes one of the two steps that the plan allows its router
  for other traffic.
- No port above 65535 is predicted, so such a plan is shorter.
- Local addresses are tried only if both are private, they differ, and they have one IP version.
- Two callers behind one stepping router use up each other's predicted ports, so they usually get
  the relay unless their local addresses work.
- A pause ends at the timer's next tick after its three seconds, and a move that beats the tick is
  in time.

Requests:
- Names are compared exactly, and a caller can't ask for itself. After an introduction, they're free
  at once.
- An address is what a stamp shows, which is an IP address and a port. The same link-local address
  on two of the server's interfaces counts as one.
- A repeated ask keeps the first one's type and local address, even if it brings more stamps. With
  other names it's `id_in_use`, whatever its stamps.
- An ask with good stamps under a forgotten id is a first ask, also after a move or a leave. So a
  late copy of an ask can take a new place or begin a second meeting under the same id, while its
  stamps last. A late copy of a leave likewise ends a new place that has the same id and address.
- Until there's a path, a caller's success on an attempt outweighs its own report of failure,
  whichever comes first. Of two successes, the first one's port stands.
- A report that names an attempt outside the plan is refused whole.
- A caller that's forgotten after a silence isn't told, until its next request gets `gone`.

Quotas:
- A leaver that still counts towards its network's 1,000 does so for moves as well as asks, and in
  deciding whether an awaited peer got in past them.
- `full` lets a caller count the others on its own network. After it leaves a direct path, `full`
  can also show whether its peer's network was full. Neither counts as a leak under rule 6, and nor
  does `taken`.

The demo:
- Once the first port has answered its probes, it gives the other three a second.
- It doesn't allow for a late copy of a `pinned` move taking effect.
- If its peer leaves before they have a direct path, or before a relayed greeting has come, it exits
  with status 1 and doesn't ask again. Ctrl-C gives status 130, and SIGTERM 143.
