#!/usr/bin/env python3
"""Runs two demo callers that lose the first copy of each status, and of their first new stamp.

Their reports are too short to be answered with a direct path, so only a poll can bring that again.
"""
import pathlib
import sys
from concurrent.futures import ThreadPoolExecutor

sys.dont_write_bytecode = True
sys.path.insert(0, str(pathlib.Path(__file__).resolve().parent.parent / "demo"))
from caller import Caller
from support.server import SERVER, running_server


class LossySocket:
    def __init__(self, socket):
        self.socket, self.to_lose = socket, {b"waiting", b"plan", b"direct"}

    def __getattr__(self, name):
        return getattr(self.socket, name)

    def recvfrom(self, size):
        datagram, sender = self.socket.recvfrom(size)
        verb = datagram.split()[0]
        if verb not in self.to_lose:
            return datagram, sender
        self.to_lose.remove(verb)
        if verb == b"plan":
            self.to_lose.add(b"seen")
        return b"", sender


def meet(name, peer):
    caller = Caller(SERVER, name, peer)
    caller.socket = LossySocket(caller.socket)
    path = caller.settle(caller.ask(), False)
    return path is not None and b"direct" not in caller.socket.to_lose, caller.greet(path)


with running_server():
    with ThreadPoolExecutor(2) as pool:
        results = list(pool.map(meet, ["ann", "bob"], ["bob", "ann"]))
    assert results == [(True, "hello from bob"), (True, "hello from ann")], results
