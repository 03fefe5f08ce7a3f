#!/usr/bin/env python3
"""Runs two demo callers that lose the first copy of each status, and of their first new stamp.

Their reports are too short to be answered with a direct path, so only a poll can bring that again.
"""
import sys
from concurrent.futures import ThreadPoolExecutor

sys.dont_write_bytecode = True
from support.demos import Caller, open_socket
from support.server import SERVER, running_server
from support.sockets import LossySocket


class StampLosingSocket(LossySocket):
    """Also loses the next stamp after a lost plan."""

    def loses(self, datagram):
        is_lost = super().loses(datagram)
        if is_lost and datagram.startswith(b"plan "):
            self.losses["seen"] = 1
        return is_lost


def meet(name, peer):
    socket = StampLosingSocket(open_socket(), waiting=1, plan=1, direct=1)
    caller = Caller(SERVER, name, peer, lambda: socket)
    path = caller.settle(caller.ask(), False)
    return path is not None and socket.losses["direct"] <= 0, caller.greet(path)


with running_server():
    with ThreadPoolExecutor(2) as pool:
        results = list(pool.map(meet, ["ann", "bob"], ["bob", "ann"]))
    assert results == [(True, "hello from bob"), (True, "hello from ann")], results
