# Notes

## Open questions about the spec
- **Who may use a name?** The spec has no accounts, so names aren't authenticated. Whoever knows
  both names of a pair can ask as either. Apps should pick names that can't be guessed, and
  authenticate each other over the path that they get.
- **Has an attempt failed if nobody reports on it?** We say yes, ten seconds after the plan was
  sent. Otherwise one lost caller would leave the other with no answer.
- **How few probes are too few?** We say fewer than three different server ports, since any two
  outside ports that rise look like a step.
- **Is it a leak that an ask can be `taken` or `full`?** We say no. `taken` shows that someone is
  waiting with two names, to a caller that knows both. `full` lets a caller count the others on its
  own network, though not learn their names or ports.
- **Should the relay be rationed?** We say no. Any two callers can report failure and then use as
  much of the server's bandwidth as they like, on the port that every caller needs.
- **Should two stepping routers be allowed a step for a lost last probe, as one is?** We say no. It
  only matters if they've taken over four steps in all. Listing each case wouldn't fit in an IPv6
  packet. Ten predictions in another order could cover them, but callers would then mostly meet by
  aiming an attempt at another port than planned.

## Rules that must always hold
1. My peer and I get the same attempts in the same order, mirrored.
2. My peer and I settle on the same path, and a direct one has worked for both of us.
3. Once my path is confirmed, no repeated, late or contrary report changes it.
4. If I sent too few probes, my router's type is unknown, and none of my ports is guessed.
5. My packets are relayed only after the direct attempts have failed, and only to my peer.
6. Nobody learns my address from the server unless I asked for their name and they asked for mine.
7. Nobody can use the server to flood me by forging my address, even if it was once theirs. A request
   without a good stamp gets no reply longer than itself, but for the one notice of a new path. A
   caller is forgotten within 80 seconds of its latest stamp's issue, give or take the timer's tick.
8. If my peer is waiting for me, my neighbors' use of our network's places doesn't keep us apart.

## Other rules that a user would notice
- A step is 1 to 256 ports, and other traffic may take up to eight steps during the probes. A router
  that counts down, wraps past port 65535 or changes its outside address looks random.
- The server takes the order of the probes from its own ports, and not from when they arrive. A
  stepping router that's probed in another order, or with a port left out, may look random.
- A plan allows for eight steps of other traffic after the probes if one router steps, and two each
  if both do, of which a lost last probe takes one. A caller's probes aren't renewed while it waits,
  so a long wait makes a miss likelier.
- No port above 65535 is predicted, so such a plan is shorter.
- A local address is used only if it's private, and differs from the peer's.
- Two callers behind one stepping router use up each other's predicted ports, so they usually get
  the relay unless their local addresses work.
- An IPv4 caller and an IPv6 caller have nothing to try, so they get the relay at once.
- Until there's a path, a caller's success on an attempt outweighs its own report of failure,
  whichever comes first. Of two successes, the first one's port stands.
- A report that names an attempt outside the plan is refused whole.
- The first caller to wait with a pair of names keeps them until it's introduced or forgotten. After
  an introduction they're free at once. Names are compared exactly, and a caller can't ask for
  itself.
- A caller whose outside address changes is `gone`, and has to begin again with a new id.
- A repeated ask keeps the first one's type and local address, even if it brings more stamps. With
  other names it's `id_in_use`, whatever its stamps.
- A refusal that would be longer than its request isn't sent.
- A refused request doesn't count as keeping in touch, and nor does a probe or receiving data.
- A caller isn't told when it's forgotten, until its next request gets `gone`.
