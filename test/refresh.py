#!/usr/bin/env python3
"""Runs demo callers that wait behind a busy stepping router, and so are told to refresh.

The routers' ports are on loopback addresses of their own.
"""
import collections
import itertools
import sys
import threading
import time
from multiprocessing.pool import ThreadPool

sys.dont_write_bytecode = True
from support.demos import Caller, open_socket
from support.routers import SocketBehindFixedRouter, SocketBehindRouter
from support.server import SERVER, running_server, skip_unless_linux
from support.sockets import ALL, LossySocket, SocketWrapper

# How many datagrams with each verb are lost at ann's old socket and at her new one, how many ports
# other traffic takes, and then whether she ends up on the new socket, and with a direct path.
Case = collections.namedtuple("Case", "old_losses new_losses traffic moves is_direct")
CASES = [
    Case({}, {}, 50, True, True),
    Case({"refresh": 1}, {"plan": 1}, 50, True, True),
    Case({"waiting": ALL}, {"seen": 2, "move": 1, "plan": 3}, 50, True, True),
    Case({}, {"move": ALL}, 0, False, True),
    Case({}, {"move": ALL}, 50, False, False),
    Case({}, {"seen": ALL}, 0, False, True),
]


class LateSocket(SocketWrapper):
    """Holds a move back until the pause is over, so that it's refused."""

    def sendto(self, datagram, destination):
        if datagram.startswith(b"move "):
            time.sleep(3.3)
        self.socket.sendto(datagram, destination)


class StoppedSocket(LossySocket):
    """Stops its caller as a signal would, just after it has sent a move."""

    def sendto(self, datagram, destination):
        super().sendto(datagram, destination)
        if datagram.startswith(b"move "):
            sys.exit("stopped")


class WatchedSocket(SocketWrapper):
    """Shows when its caller has been told `found`."""

    def __init__(self, socket):
        super().__init__(socket)
        self.found = threading.Event()

    def recvfrom(self, size):
        datagram, sender = self.socket.recvfrom(size)
        if datagram.startswith(b"found "):
            self.found.set()
        return datagram, sender


def run(caller):
    path = caller.settle(caller.ask(), False)
    return path is not None, caller.greet(path)


def meet(number, case, is_late=False):
    ann_name, bob_name = f"ann{number}", f"bob{number}"
    host, ports = f"127.0.3.{number + 1}", itertools.count(2000)
    old, new = SocketBehindRouter(host, ports), SocketBehindRouter(host, ports)
    old = LossySocket(old, **case.old_losses)
    new = LateSocket(new) if is_late else LossySocket(new, **case.new_losses)
    bobs = SocketBehindFixedRouter(f"127.0.4.{number + 1}", iter([3000]))
    ann = Caller(SERVER, ann_name, bob_name, [new, old].pop)
    bob = Caller(SERVER, bob_name, ann_name, [bobs].pop)

    with ThreadPool(2) as pool:
        runs = [pool.apply_async(run, [ann])]
        time.sleep(5)
        for _ in range(case.traffic):
            next(ports)
        runs.append(pool.apply_async(run, [bob]))
        results = [each.get(timeout=30) for each in runs]

    expected = [(case.is_direct, f"hello from {name}") for name in (bob_name, ann_name)]
    assert results == expected and (ann.channel.socket is new) == case.moves, (case, results)


def exit_of(caller):
    try:
        caller.run(False)
    except SystemExit as end:
        return end.code


def leave_during_pause(number, socket_type, new_losses):
    """Ann is stopped if her new socket does that, and otherwise bob leaves. Both have to end."""
    ann_name, bob_name = f"ann{number}", f"bob{number}"
    host, ports = f"127.0.3.{number + 1}", itertools.count(2000)
    old, new = SocketBehindRouter(host, ports), SocketBehindRouter(host, ports)
    sockets = [socket_type(new, **new_losses), old]
    ann = Caller(SERVER, ann_name, bob_name, sockets.pop)
    bob = Caller(SERVER, bob_name, ann_name, lambda: WatchedSocket(open_socket()))

    with ThreadPool(2) as pool:
        runs = [pool.apply_async(exit_of, [ann])]
        time.sleep(3)
        runs.append(pool.apply_async(exit_of, [bob]))
        if socket_type is not StoppedSocket:
            assert bob.channel.socket.found.wait(10)
            bob.channel.request("leave", bob.channel.stamp)
        results = [each.get(timeout=30) for each in runs]

    gone = "the server said: gone"
    assert results == ["stopped" if socket_type is StoppedSocket else gone, gone], (number, results)


skip_unless_linux()
with running_server():
    meetings = [*enumerate(CASES), (len(CASES), Case({}, {}, 0, False, True), True)]
    with ThreadPool(len(meetings)) as pool:
        pool.starmap(meet, meetings)
        pool.starmap(leave_during_pause, [
            (100, StoppedSocket, {}),
            (101, StoppedSocket, {"move": ALL}),
            (102, StoppedSocket, {"leave": 1}),
            (103, LossySocket, {"seen": ALL}),
        ])
