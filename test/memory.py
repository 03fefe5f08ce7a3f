#!/usr/bin/env python3
"""Fills the built server until its memory is short, and checks that it serves those it let in.

The callers come from many loopback addresses.
"""
import contextlib
import copy
import random
import sys
import time

sys.dont_write_bytecode = True
from support.crowd import (
    BATCH, MOVED, ask_of, exchange, id_of, move_of, open_socket_at, probe, receive_all, verbs,
)
from support.server import server_with_memory, skip_unless_linux

RELAYED = 10**9
LOCALS = b"10.0.0.1:5", b"10.0.0.2:5"  # of an even caller, and of its peer


def batches(items):
    return [items[start:start + BATCH] for start in range(0, len(items), BATCH)]


class Group:
    """Callers behind one stepping router."""

    def __init__(self, sockets, numbers):
        self.sockets, self.numbers, self.stamps = sockets, list(numbers), {}
        for batch in batches(self.numbers):
            self.stamps |= probe(sockets, batch)

    def request(self, request_of):
        answers = {}
        for batch in batches(self.numbers):
            replies = exchange(self.sockets[0], [request_of(n) for n in batch])
            answers |= {int(reply.split()[1], 16): reply for reply in replies}
        assert answers.keys() == set(self.numbers)
        return [answers[n] for n in self.numbers]

    def ask(self, name_size):
        """Keeps only the callers that aren't refused as `full`, and returns their answers."""
        answers = self.request(lambda n: ask_of(n, self.stamps[n], name_size, LOCALS[n % 2]))
        let_in = {n: each for n, each in zip(self.numbers, answers) if not each.endswith(b" full")}
        self.numbers = list(let_in)
        return list(let_in.values())

    def only(self, numbers):
        part = copy.copy(self)
        part.numbers = numbers
        return part

    def first_stamp(self, number):
        return self.stamps[number].split()[0]

    def poll(self):
        receive_all(self.sockets[0])
        return self.request(lambda n: b"poll %s %s" % (id_of(n), self.first_stamp(n)))

    def move_from(self, old):
        return self.request(
            lambda n: move_of(n - MOVED, old.first_stamp(n - MOVED), self.stamps[n], LOCALS[0])
        )


@contextlib.contextmanager
def server_with_relay(megabytes):
    """Yields a function that makes a Group. A relay from before has to work afterwards."""
    with server_with_memory(megabytes), contextlib.ExitStack() as stack:
        def group_at(network, first_port, numbers):
            ports = range(first_port, first_port + 3)
            sockets = [open_socket_at(f"127.0.5.{network + 1}", port) for port in ports]
            return Group([stack.enter_context(each) for each in sockets], numbers)

        left, right = group_at(250, 2000, [RELAYED]), group_at(251, 2000, [RELAYED + 1])
        assert verbs(left.ask(1) + right.ask(1)) == {b"waiting", b"plan"}
        assert verbs([left.sockets[0].recv(2048)]) == {b"plan"}
        failures = b" ".join(b"%d=failed" % n for n in range(1, 11))
        assert verbs(left.request(lambda n: b"report %s %s" % (id_of(n), failures))) == {b"relay"}
        assert verbs([right.sockets[0].recv(2048)]) == {b"relay"}

        yield group_at

        relayed = exchange(left.sockets[0], [b"send %s hi" % id_of(RELAYED)], right.sockets[0])
        assert relayed == [b"data %s hi" % id_of(RELAYED + 1)]


def evens_in(network):
    return range(2000 * network, 2000 * (network + 1), 2)


def test_burst_of_pauses(megabytes, networks, name_size, do_refresh):
    with server_with_relay(megabytes) as group_at:
        firsts = [group_at(network, 2000, evens_in(network)) for network in range(networks)]
        assert verbs(answer for group in firsts for answer in group.ask(name_size)) == {b"waiting"}
        stale_at = time.monotonic() + 1.1
        peers = [
            group_at(100 + network, 2000, [n + 1 for n in group.numbers])
            for network, group in enumerate(firsts)
        ]

        # The new probes are made first, so that the moves are in time on a slow machine too.
        fresh = [
            group_at(network, 2100, [MOVED + n for n in group.numbers if do_refresh])
            for network, group in enumerate(firsts)
        ]
        time.sleep(max(stale_at - time.monotonic(), 0))
        assert verbs(answer for group in peers for answer in group.ask(name_size)) == {b"found"}
        assert sum(len(group.numbers) for group in peers) >= 50 * megabytes

        met = [[n - 1 for n in group.numbers] for group in peers]
        if do_refresh:
            told = [new.only([MOVED + n for n in numbers]) for new, numbers in zip(fresh, met)]
            for new, old in zip(told, firsts):
                assert verbs(new.move_from(old)) <= {b"plan"}
        else:
            told = [old.only(numbers) for old, numbers in zip(firsts, met)]
            time.sleep(4)

        for group in told + peers:
            assert verbs(group.poll()) <= {b"plan"}


def scatter(group):
    """Moves each caller to a network of its own. Returns their answers."""
    answers = []
    for n in group.numbers:
        with open_socket_at(f"127.6.{n // 500}.{n // 2 % 250 + 1}") as alone:
            answers += Group([alone], [MOVED + n]).move_from(group)
    return answers


def test_drawn_crowd(seed):
    """Fills the server with any mix of callers, which then all take what memory they can."""
    rng = random.Random(seed)
    megabytes, name_size = rng.randint(16, 24), rng.choice([1, 64])
    print(f"seed {seed}: {megabytes}M")
    with server_with_relay(megabytes) as group_at:
        firsts = [group_at(n, 2000, evens_in(n)) for n in range(rng.randint(0, megabytes // 2))]
        for group in firsts:
            assert verbs(group.ask(name_size)) <= {b"waiting"}

        # Neighbors get the longest plans.
        time.sleep(1.1)
        offset, paused, waiting = rng.choice([0, 100]), [], []
        for network, group in enumerate(firsts):
            peers = group_at(offset + network, 3000, [n + 1 for n in group.numbers])
            assert verbs(peers.ask(name_size)) <= {b"found"}
            met = [n - 1 for n in peers.numbers]
            waiting.append(group.only(sorted(set(group.numbers) - set(met))))
            paused += [group.only(met), peers]
        pauses_end = time.monotonic() + 4

        for network in range(len(firsts), 100):
            waiting.append(group := group_at(network, 2000, evens_in(network)))
            if len(group.ask(name_size)) < 1000:
                break

        for group in waiting:
            assert verbs(scatter(group)) <= {b"waiting"}
        time.sleep(max(pauses_end - time.monotonic(), 0))
        for group in paused:
            assert verbs(group.poll()) <= {b"plan"}


skip_unless_linux()
for megabytes, networks, name_size in [(32, 12, 1), (32, 12, 64), (64, 26, 1)]:
    for do_refresh in (False, True):
        test_burst_of_pauses(megabytes, networks, name_size, do_refresh)

# To try more crowds, give their seeds as arguments.
for seed in map(int, sys.argv[1:] or range(4)):
    test_drawn_crowd(seed)
