# Notes

## Open questions about the spec
- **Who may use a name?** The spec has no accounts, so names aren't authenticated. Whoever knows
  both names of a pair can ask as either. Apps should pick names that can't be guessed, and
  authenticate each other over the path that they get.
- **Has an attempt failed if nobody reports on it?** We say yes, ten seconds after the plan was
  sent. Otherwise one lost caller would leave the other with no answer.
- **How few probes are too few?** We say fewer than three different server ports, since any two
  outside ports that rise look like a step.

## Rules that must always hold
1. My peer and I get the same attempts in the same order, mirrored.
2. My peer and I settle on the same path, and a direct one has worked for both of us.
3. Once my path is confirmed, no repeated, late or contrary report changes it.
4. If I sent too few probes, my router's type is unknown, and none of my ports is guessed.
5. My packets are relayed only after the direct attempts have failed, and only to my peer.
6. Nobody learns my address from the server unless I asked for their name and they asked for mine.
7. Nobody can use the server to flood me by forging my address.
