# Direct Path Introducer
A UDP rendezvous server. It works out how each caller's router rewrites ports, plans the direct
connection attempts of two callers that ask for each other, and relays only when those fail.

## Running it
    stet build
    tmp/main --host 127.0.0.1 --port 7000

It listens on four ports in a row, here 7000 to 7003, prints `ready`, and runs until SIGTERM or
SIGINT. It keeps nothing across a restart. In public, give it the address that callers write to, or
`::` for both IPv4 and IPv6. To try it, run each of these in a terminal of its own:

    python3 demo/caller.py 127.0.0.1:7000 ann bob
    python3 demo/caller.py 127.0.0.1:7000 bob ann

Each prints the routers' types, its path and the other's greeting. Add `--blocked` to either to see
them fall back on the relay.

## The protocol
Each message is one datagram of words with spaces between them. For each introduction, a caller
opens a new socket and makes up an `ID` of 32 random lower-case hex digits, which it keeps secret.
Every message to or from it has that id. Only probes go to the upper three ports.

| A caller sends | The server answers |
|-|-|
| `probe ID`, padded with spaces to 256 bytes | `seen ID ADDRESS STAMP` |
| `ask ID NAME PEER LOCAL STAMP…` | its status, or `refused ID REASON` |
| `report ID N=PORT N=failed …` | its status |
| `poll ID` | its status |
| `send ID PAYLOAD` | `data ID PAYLOAD` to its peer if their path is the relay, or else its status |

| Status | Meaning |
|-|-|
| `waiting ID TYPE` | The peer hasn't asked yet. |
| `plan ID TYPE PEER_TYPE OWN,PEER …` | Try these pairs of addresses. They're best first, and numbered from 1. |
| `direct ID N OWN,PEER` | Attempt N is confirmed, between these addresses. |
| `relay ID` | The attempts failed, so use `send`. |

A new status goes to both callers at once. Any request is safe to repeat, though a repeated `send`
is delivered again. So repeat a request, or poll, about every second until there's a path. Ignore a
`waiting` or a `plan` that arrives after a later status.

1. **Probe** the four ports in one burst, lowest first, and keep the stamps. They last 20 seconds.
2. **Ask** with all the stamps, which have to include the first port's. A name is 1 to 64 printable
   ASCII characters. `LOCAL` is the socket's own address, such as `192.168.0.2:5000`, or `-`.
3. **Try** the plan. Ping each attempt's `PEER` address in one burst and in order, since a stepping
   router's ports are predicted for that order, and repeat that for a few seconds. Answer the peer's
   pings. If one comes from another port than planned, aim that attempt there. The server never sees
   these packets, so their form is the app's choice.
4. **Report** `N=PORT` when attempt N's ping is answered from the port that it went to, and
   `N=failed` on giving up. The server confirms the best attempt that worked for both, once each
   better one has failed for either. After ten seconds it takes silence for failure.
5. **Keep in touch** while waiting or relaying. After 30 seconds of silence from a caller, the
   server forgets it and its peer. A direct path doesn't need the server any more.

| `TYPE` | The probes showed | The plan tries |
|-|-|-|
| `fixed` | one outside port | that port |
| `stepping+N` | ports that climb by N | up to nine ports ahead, and then the one that was seen |
| `random` | anything else | the port that was seen |
| `unknown` | fewer than three of the server's ports | the port that was seen |

Callers behind the same outside address try their local addresses first.

The server answers `bad ID` to a request that's malformed or out of place, and `gone ID` if it
doesn't know the id at that address. It ignores a datagram with no known verb and id, or of over
1,438 bytes, which leaves 1,400 for a payload. An ask is refused as `unverified` (a stamp is forged,
stale or missing), `taken` (someone is waiting with the same names), `id_in_use` (the id has asked
with other names) or `full` (100,000 callers, or 1,000 from one IPv4 address or IPv6 /48).

Names aren't authenticated, and relayed packets aren't encrypted or rationed.

## What's proved and what's tested
Proved, for all inputs:
- A meeting's two callers get the same attempts in the same order, or the same path, mirrored.
- A direct path is the best attempt that both reported as working, with the ports that they
  reported. The relay is chosen only if no attempt worked for both, and each was reported as failed
  or the deadline has passed. A caller's report never counts as its peer's.
- A confirmed path never changes while the server remembers the meeting.
- A router's type is unknown exactly when fewer than three ports were probed, and fixed exactly when
  three or more were and they all saw one address. It's stepping only if its ports climbed.
- A plan predicts ports only for a stepping router, and shows a local address only to a caller
  behind the same outside address.
- A new caller is introduced only to the one that's listed as waiting with its names reversed.
- A payload is passed on only if the sender's path is the relay, and then unchanged, to the other
  caller in its meeting.

Checked on every call: the reply to a probe or a refused request is no longer than the request, so
a forged sender gains nothing by it.

Only tested:
- Reading and writing the messages' text, and checking stamps, which is what verifies an address.
- Keeping the lists of who is waiting and who is in which meeting, handing each request to its
  caller's side of that meeting, the deadline's timing, and forgetting callers. These are compared
  with a plain model. The quotas have examples.
- Passing a caller's probes to the classifier, and its type on to the plan.
- Finding a router's step, and that the plans get through. That's tried on simulated routers of each
  type and filter, and has never been tried on real ones.
- Load. The built server takes 100,000 callers and then relays full-size packets. Measured by hand,
  that takes about two seconds and 85 MB, with one attempt in each plan.
