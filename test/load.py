#!/usr/bin/env python3
"""Fills the built server with callers, and relays the largest packets through it while it's full.

The callers come from many loopback addresses.
"""
import itertools
import os
import random
import sys
import time

sys.dont_write_bytecode = True
from support.crowd import (
    BATCH, MOVED, ask_of, exchange, id_of, move_of, open_socket_at, probe, receive_all, verbs,
)
from support.server import SERVER, running_server, server_with_memory, skip_unless_linux

NETWORKS, CALLERS_PER_NETWORK = 100, 1000


def open_socket(network, port=0):
    return open_socket_at(f"127.0.1.{network + 1}", port)


def ask(client, numbers, later_ports=()):
    """The callers have the longest names."""
    stamps = probe([client, *later_ports], numbers)
    return exchange(client, [ask_of(n, stamps[n], name_size=64) for n in numbers])


def move(old, new, numbers):
    before, after = probe([old], numbers), probe([new], [MOVED + n for n in numbers])
    return exchange(new, [move_of(n, before[n], after[MOVED + n]) for n in numbers])


def leave(client, numbers):
    stamps = probe([client], numbers)
    return exchange(client, [b"leave %s %s" % (id_of(n), stamps[n]) for n in numbers])


def fill(clients):
    for pair in range(NETWORKS // 2):
        left, right = clients[2 * pair], clients[2 * pair + 1]
        first = 2 * pair * CALLERS_PER_NETWORK
        for start in range(first, first + 2 * CALLERS_PER_NETWORK, 2 * BATCH):
            evens = range(start, start + 2 * BATCH, 2)
            assert all(reply.startswith(b"waiting ") for reply in ask(left, evens))
            assert all(reply.startswith(b"plan ") for reply in ask(right, [n + 1 for n in evens]))
            assert all(left.recv(2048).startswith(b"plan ") for _ in evens)
        if pair == 0:
            assert ask(left, [10**9])[0].endswith(b" full"), "one network has a quota"


def send_junk(client):
    rng = random.Random(1)
    for _ in range(200):
        for _ in range(BATCH):
            verb = rng.choice([b"probe", b"ask", b"poll", b"report", b"send", b"\xff"])
            junk = bytes(rng.choices(b"  1=,-:[a\xff", k=rng.choice([0, 5, 40, 1400, 2000])))
            client.sendto(b"%s %s %s" % (verb, id_of(7), junk), SERVER)

        # The server has read the batch by the time that it answers this.
        client.sendto(b"poll %s x" % id_of(8), SERVER)
        while client.recv(2048) != b"gone " + id_of(8):
            pass


def relay(left, right, number):
    expected = b"relay " + id_of(number)
    left.sendto(b"report %s 1=failed" % id_of(number), SERVER)
    while left.recv(2048) != expected:
        pass
    time.sleep(0.2)
    receive_all(left)
    receive_all(right)

    # Other callers on these sockets may reach their deadline meanwhile, so only data is compared.
    payloads = [os.urandom(1400) for _ in range(20)]
    for _ in range(1000):
        for payload in payloads:
            left.sendto(b"send %s %s" % (id_of(number), payload), SERVER)
        for payload in payloads:
            while (reply := right.recv(2048)).startswith(b"relay "):
                pass
            assert reply == b"data %s %s" % (id_of(number + 1), payload)


def timed(label, work, *arguments):
    start = time.monotonic()
    work(*arguments)
    print(f"{label}: {time.monotonic() - start:.1f}s")


def test_every_place_taken():
    # The runtime mentions the first oversized datagram.
    with running_server(log_pattern=".*over the 1438 bytes.*\n"):
        clients = [open_socket(network) for network in range(NETWORKS + 1)]
        timed("100,000 callers", fill, clients)
        assert ask(clients[-1], [10**9])[0].endswith(b" full"), "the server has a quota"
        timed("20,000 packets", relay, clients[-3], clients[-2], NETWORKS * CALLERS_PER_NETWORK - 2)
        send_junk(clients[-1])


def introduce(client, numbers):
    """Asks for callers that are waiting at the same socket, so both plans come to it."""
    replies = ask(client, numbers) + [client.recv(2048) for _ in numbers]
    told = {reply.split()[1] for reply in replies if reply.startswith(b"plan ")}
    assert told == {id_of(n ^ side) for n in numbers for side in (0, 1)}, replies


def test_awaited_peers():
    with running_server():
        crowded, elsewhere = open_socket(0), open_socket(1)
        batches = batches_in(0)
        for evens in batches:
            assert all(reply.startswith(b"waiting ") for reply in ask(crowded, evens))
        for evens in batches:
            introduce(crowded, [n + 1 for n in evens])

        near, far = 10**9, 10**9 + 1
        assert ask(crowded, [near])[0].endswith(b" full")
        assert ask(elsewhere, [far])[0].startswith(b"waiting ")
        assert ask(crowded, [near])[0].startswith(b"plan ")
        assert elsewhere.recv(2048).startswith(b"plan ")


def batches_in(network):
    """The even callers that fill a network."""
    first, end = (2 * n * CALLERS_PER_NETWORK for n in (network, network + 1))
    return [range(start, start + 2 * BATCH, 2) for start in range(first, end, 2 * BATCH)]


def test_move_into_full_network():
    with running_server():
        crowded, also_crowded, left, right = map(open_socket, [0, 0, 1, 2])
        for evens in batches_in(0):
            assert verbs(ask(crowded, evens)) == {b"waiting"}
        assert verbs(move(crowded, also_crowded, [0])) == {b"waiting"}

        mover = 10**9
        assert verbs(ask(left, [mover]) + ask(right, [mover + 1])) == {b"waiting", b"plan"}
        relay(left, right, mover)
        assert move(left, also_crowded, [mover])[0].endswith(b" full")
        assert verbs(exchange(left, [b"send %s hi" % id_of(mover)], right)) == {b"data"}
        assert verbs(move(crowded, right, [2])) == {b"waiting"}
        assert verbs(move(left, also_crowded, [mover])) == {b"relay"}


def test_every_caller_refreshes():
    with running_server():
        waiting = range(NETWORKS // 2)
        steps = [[open_socket(network, port) for port in (2000, 2001, 2002)] for network in waiting]
        for network in waiting:
            for evens in batches_in(network):
                assert verbs(ask(steps[network][0], evens, steps[network][1:])) == {b"waiting"}

        time.sleep(1.1)
        for network in waiting:
            old, new = steps[network][0], open_socket(network)
            peer = open_socket(NETWORKS - network)
            for evens in batches_in(network):
                assert verbs(ask(peer, [n + 1 for n in evens])) == {b"found"}
                assert verbs(old.recv(2048) for _ in evens) == {b"refresh"}
                assert verbs(move(old, new, evens) + [peer.recv(2048) for _ in evens]) == {b"plan"}


def gone(numbers):
    return [b"gone " + id_of(n) for n in numbers]


def test_leave_from_full_network():
    with running_server():
        crowded = open_socket(0)
        for evens in batches_in(0):
            assert verbs(ask(crowded, evens)) == {b"waiting"}

        newcomer = 10**9
        assert ask(crowded, [newcomer])[0].endswith(b" full")
        for _ in range(3):
            assert leave(crowded, [14]) == gone([14])
        assert verbs(ask(crowded, [newcomer])) == {b"waiting"}
        assert ask(crowded, [newcomer + 2])[0].endswith(b" full")


def test_leavers_still_count():
    """Callers wait at one address, and leave the direct paths that they get with the other."""
    with running_server():
        left, right = open_socket(0), open_socket(1)
        for evens in batches_in(0) + batches_in(1):
            odds = [n + 1 for n in evens]
            assert verbs(ask(left, evens)) == {b"waiting"}
            assert verbs(ask(right, odds) + [left.recv(2048) for _ in evens]) == {b"plan"}
            reports = [(b"report %s 1=5" % id_of(n)).ljust(128) for n in [*evens, *odds]]
            assert verbs(exchange(left, reports[:BATCH])) == {b"plan"}
            replies = exchange(right, reports[BATCH:]) + [left.recv(2048) for _ in evens]
            assert verbs(replies) == {b"direct"} and leave(left, evens) == gone(evens)

        newcomer = 10**9
        assert ask(left, [newcomer])[0].endswith(b" full")
        assert verbs(ask(open_socket(2), [newcomer + 2])) == {b"waiting"}
        assert leave(right, odds[-1:]) == gone(odds[-1:])
        assert verbs(ask(left, [newcomer])) == {b"waiting"}


def fill_with_relays(pairs):
    for network, (left, right) in enumerate(pairs):
        for evens in batches_in(network):
            assert verbs(ask(left, evens)) == {b"waiting"}
            replies = ask(right, [n + 1 for n in evens]) + [left.recv(2048) for _ in evens]
            assert verbs(replies) == {b"plan"}
            reports = [b"report %s 1=failed" % id_of(n) for n in evens]
            assert verbs(exchange(left, reports) + [right.recv(2048) for _ in evens]) == {b"relay"}


def end_relays(pairs):
    """The newest leave first, since they're at the far end of each of the server's queues."""
    for network, (left, right) in reversed(list(enumerate(pairs))):
        for evens in reversed(batches_in(network)):
            assert sorted(leave(left, evens)) == gone(evens)
            assert sorted(right.recv(2048) for _ in evens) == gone(n + 1 for n in evens)


def test_leaves_free_every_place():
    with running_server():
        pairs = [(open_socket(n), open_socket(n + 1)) for n in range(0, NETWORKS, 2)]
        fill_with_relays(pairs)
        assert ask(open_socket(NETWORKS), [10**9])[0].endswith(b" full")
        timed("50,000 leaves", end_relays, pairs)
        fill_with_relays(pairs)


def add_callers_until_full():
    """Adds callers whose peers never come, until one is refused. Returns how many got a place."""
    for count in itertools.count(0, BATCH):
        with open_socket(2 + count // CALLERS_PER_NETWORK) as client:
            replies = ask(client, [2 + 2 * n for n in range(count, count + BATCH)])
        refusals = [reply for reply in replies if not reply.startswith(b"waiting ")]
        if refusals:
            assert all(reply.endswith(b" full") for reply in refusals), refusals
            return count + BATCH - len(refusals)


def test_short_of_memory(megabytes):
    with server_with_memory(megabytes):
        left, right = open_socket(0), open_socket(1)
        assert ask(left, [0])[0].startswith(b"waiting ") and ask(right, [1])[0].startswith(b"plan ")
        assert 450 * megabytes <= add_callers_until_full() < NETWORKS * CALLERS_PER_NETWORK - 2
        relay(left, right, 0)
        assert verbs(move(left, open_socket(NETWORKS), [0])) == {b"relay"}


skip_unless_linux()
test_every_place_taken()
test_awaited_peers()
test_move_into_full_network()
timed("50,000 refreshes", test_every_caller_refreshes)
test_leave_from_full_network()
test_leavers_still_count()
test_leaves_free_every_place()
test_short_of_memory(32)
