#!/usr/bin/env python3
"""Runs demo callers behind each pair of routers, and checks that a path works as it was confirmed.

The routers' ports are on loopback addresses of their own.
"""
import collections
import itertools
import os
import random
import sys
import time
from multiprocessing.pool import ThreadPool

sys.dont_write_bytecode = True
from support.demos import FORK, Caller
from support.routers import FILTERS, SocketBehindFixedRouter, SocketBehindRouter
from support.server import SERVER, running_server, skip_unless_linux
from support.sockets import SocketWrapper

# `traffic` is how many of the router's ports other traffic takes after the caller's probes.
Home = collections.namedtuple("Home", "type filtering traffic")
HOMES = [
    *(Home("fixed", filtering, 0) for filtering in FILTERS),
    *(Home("stepping", filtering, traffic) for filtering in FILTERS for traffic in range(3)),
    *(Home("random", filtering, 0) for filtering in FILTERS),
]
CASES = list(itertools.product(HOMES, HOMES))
PAIRS_AT_ONCE = 45


class SlowSocket(SocketWrapper):
    """Takes 20 ms over each send, and lets the other traffic through as its caller first asks."""

    def __init__(self, socket, traffic):
        super().__init__(socket)
        self.traffic = traffic

    def sendto(self, datagram, destination):
        while self.traffic and datagram.startswith(b"ask "):
            next(self.socket.ports)
            self.traffic -= 1
        time.sleep(0.02)
        self.socket.sendto(datagram, destination)


def caller_behind(home, host, first_port, name, peer):
    ports = itertools.count(first_port)
    if home.type == "random":
        ports = iter(random.Random(host).sample(range(1024, 30_000), 1000))
    router = SocketBehindFixedRouter if home.type == "fixed" else SocketBehindRouter
    return Caller(
        SERVER, name, peer, lambda: SlowSocket(router(host, ports, home.filtering), home.traffic)
    )


def must_be_direct(homes):
    if any(home.type == "random" for home in homes):
        return any(home.type == "fixed" and home.filtering != "by port" for home in homes)
    return True


def run(caller, delay):
    """Returns the path, where the caller's packets on it come from, and the peer's greeting."""
    time.sleep(delay)
    path = caller.settle(caller.ask(), False)
    source = path and caller.channel.socket.open(path).getsockname()
    try:
        return path, source, caller.greet(path)
    except SystemExit as end:
        return path, source, end.code
    finally:
        caller.leave()


def meet(number):
    """Returns what went wrong, if anything did."""
    homes, ann, bob = CASES[number], f"ann{number}", f"bob{number}"
    host = f"{number // 250}.{number % 250 + 1}"
    callers = [
        caller_behind(homes[0], f"127.1.{host}", 2000, ann, bob),
        caller_behind(homes[1], f"127.2.{host}", 3000, bob, ann),
    ]
    with ThreadPool(2) as pool:
        results = pool.starmap_async(run, zip(callers, [0, 0.3])).get(timeout=40)

    paths, sources, greetings = zip(*results)
    works = paths == sources[::-1] and greetings == (f"hello from {bob}", f"hello from {ann}")
    return None if works and (all(paths) or not must_be_direct(homes)) else f"{homes}: {results}"


skip_unless_linux()
with running_server():
    sys.stdout = open(os.devnull, "w")  # Each caller prints its routers' types.
    with FORK.Pool(PAIRS_AT_ONCE) as pool:
        failures = [failure for failure in pool.imap(meet, range(len(CASES))) if failure]
    assert not failures, "\n".join([f"{len(failures)} of {len(CASES)} pairs failed:", *failures])
