#!/usr/bin/env python3
"""Runs two demo callers behind one stepping router, which loops their packets back to its network.

The router's ports are sockets on a loopback address of its own, which only Linux has without
setting it up.
"""
import functools
import itertools
import os
import pathlib
import subprocess
import sys
from concurrent.futures import ThreadPoolExecutor

sys.dont_write_bytecode = True
sys.path.insert(0, str(pathlib.Path(__file__).resolve().parent.parent / "demo"))
from caller import Caller
from support.routers import SocketBehindRouter

SERVER = ("127.0.0.1", int(os.environ["PORT"]))

# How two bursts may reach the router, as a sort key for the nth packet of a side. Ann is side 0.
ORDERS = {
    "ann first": lambda side, n: (side, n),
    "bob first": lambda side, n: (-side, n),
    "by turns from ann": lambda side, n: (n, side),
    "by turns from bob": lambda side, n: (n, -side),
}

# The order of the probes, and that of the pings.
CASES = list(itertools.product(ORDERS, ORDERS))


def side_by_side(work, *columns):
    with ThreadPoolExecutor(len(columns[0])) as pool:
        return list(pool.map(work, *columns))


def open_ports(callers, bursts, order):
    packets = [(side, n) for side, burst in enumerate(bursts) for n in range(len(burst))]
    for side, n in sorted(packets, key=lambda packet: ORDERS[order](*packet)):
        callers[side].socket.open(bursts[side][n])


def meet(case):
    """Whichever path the callers get, each has to hear the other over it."""
    probe_order, ping_order = CASES[case]
    ann, bob, ports = f"ann{case}", f"bob{case}", itertools.count(2000)
    open_socket = functools.partial(SocketBehindRouter, f"127.0.2.{case + 1}", ports)
    callers = [Caller(SERVER, ann, bob, open_socket), Caller(SERVER, bob, ann, open_socket)]

    open_ports(callers, [[(SERVER[0], SERVER[1] + n) for n in range(4)]] * 2, probe_order)
    targets = side_by_side(Caller.ask, callers)
    open_ports(callers, [list(each.values()) for each in targets], ping_order)
    paths = side_by_side(Caller.settle, callers, targets, [False, False])
    greetings = side_by_side(Caller.greet, callers, paths)
    assert greetings == [f"hello from {bob}", f"hello from {ann}"], (CASES[case], greetings)


if sys.platform != "linux":
    with open(os.environ["SKIP_FILE"], "w") as file:
        file.write("it needs Linux's loopback addresses")
    sys.exit(0)

command = [os.environ["PROGRAM"], "--host", SERVER[0], "--port", str(SERVER[1])]
server = subprocess.Popen(command, stdout=subprocess.PIPE, text=True)
try:
    assert server.stdout.readline() == "ready\n"
    side_by_side(meet, range(len(CASES)))
finally:
    server.kill()
