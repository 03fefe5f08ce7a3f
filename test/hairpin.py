#!/usr/bin/env python3
"""Runs two demo callers behind one stepping router, which loops their packets back to its network.

The router's ports are sockets on a loopback address of its own.
"""
import functools
import itertools
import sys
from concurrent.futures import ThreadPoolExecutor

sys.dont_write_bytecode = True
from support.demos import Caller
from support.routers import SocketBehindRouter
from support.server import SERVER, running_server, skip_unless_linux

# How two bursts may reach the router, as a sort key for the nth packet of a side. Ann is side 0.
ORDERS = {
    "ann first": lambda side, n: (side, n),
    "bob first": lambda side, n: (-side, n),
    "by turns from ann": lambda side, n: (n, side),
    "by turns from bob": lambda side, n: (n, -side),
}

# The order of the probes, and that of the pings.
CASES = list(itertools.product(ORDERS, ORDERS))


def side_by_side(work, *columns):
    with ThreadPoolExecutor(len(columns[0])) as pool:
        return list(pool.map(work, *columns))


def open_ports(callers, bursts, order):
    packets = [(side, n) for side, burst in enumerate(bursts) for n in range(len(burst))]
    for side, n in sorted(packets, key=lambda packet: ORDERS[order](*packet)):
        callers[side].channel.socket.open(bursts[side][n])


def meet(case):
    """Whichever path the callers get, each has to hear the other over it."""
    probe_order, ping_order = CASES[case]
    ann, bob, ports = f"ann{case}", f"bob{case}", itertools.count(2000)
    open_socket = functools.partial(SocketBehindRouter, f"127.0.2.{case + 1}", ports)
    callers = [Caller(SERVER, ann, bob, open_socket), Caller(SERVER, bob, ann, open_socket)]

    open_ports(callers, [[(SERVER[0], SERVER[1] + n) for n in range(4)]] * 2, probe_order)
    targets = side_by_side(Caller.ask, callers)
    open_ports(callers, [list(each.values()) for each in targets], ping_order)
    paths = side_by_side(Caller.settle, callers, targets, [False, False])
    greetings = side_by_side(Caller.greet, callers, paths)
    assert greetings == [f"hello from {bob}", f"hello from {ann}"], (CASES[case], greetings)


skip_unless_linux()
with running_server():
    side_by_side(meet, range(len(CASES)))
