#!/usr/bin/env python3
"""Runs demo callers until they leave, and asks the server from their sockets whether they have."""
import collections
import multiprocessing
import pathlib
import secrets
import sys
import tempfile
import time

sys.dont_write_bytecode = True
sys.path.insert(0, str(pathlib.Path(__file__).resolve().parent.parent / "demo"))
from caller import Caller, open_socket
from support.server import SERVER, running_server

ALL = 10**9


class LossySocket:
    """Loses as many datagrams with each verb as it's told to, in either direction."""

    def __init__(self, socket, **losses):
        self.socket, self.losses = socket, collections.Counter(losses)

    def __getattr__(self, name):
        return getattr(self.socket, name)

    def loses(self, datagram):
        verb = datagram.decode().partition(" ")[0]
        self.losses[verb] -= 1
        return self.losses[verb] >= 0

    def sendto(self, datagram, destination):
        if not self.loses(datagram):
            self.socket.sendto(datagram, destination)

    def recvfrom(self, size):
        datagram, sender = self.socket.recvfrom(size)
        return b"" if self.loses(datagram) else datagram, sender


def new_pair(**anns_losses):
    ann, bob = secrets.token_hex(8), secrets.token_hex(8)
    return (
        Caller(SERVER, ann, bob, lambda: LossySocket(open_socket(), **anns_losses)),
        Caller(SERVER, bob, ann, lambda: LossySocket(open_socket())),
    )


def status_of(caller):
    """Polls with the caller's id and socket, and loses nothing."""
    twin = Caller(SERVER, caller.name, caller.peer, lambda: caller.socket.socket)
    twin.id = caller.id
    list(twin.receive_round(expects_refusal=True))  # The caller may have left some replies unread.
    twin.probe()
    twin.request("poll", twin.stamp)
    return next(twin.receive_round(5, expects_refusal=True))[1]


class Run:
    """Runs a caller in a process of its own, which shares its socket with this one."""

    def __init__(self, caller, is_blocked=False):
        def work():
            sys.stdout = sys.stderr = self.output
            caller.run(is_blocked)

        self.output = tempfile.TemporaryFile("w+")
        self.process = multiprocessing.get_context("fork").Process(target=work, daemon=True)
        self.process.start()

    def finish(self):
        """Returns the exit status, and the lines after the one on routers."""
        self.process.join(30)
        self.output.seek(0)
        return self.process.exitcode, self.output.read().splitlines()[1:]


def test_relay(is_ann_blocked, **anns_losses):
    ann, bob = new_pair(**anns_losses)
    runs = [Run(ann, is_ann_blocked), Run(bob, not is_ann_blocked)]
    results = [run.finish() for run in runs]
    expected = [(0, ["path: relay", f"hello from {each.peer}"]) for each in (ann, bob)]
    assert results == expected, (anns_losses, results)
    assert status_of(ann) == status_of(bob) == "gone"


def test_direct_path_outlasts_leave():
    """Ann only learns of the path once bob has left. Her own first leaves are lost."""
    ann, bob = new_pair(direct=5, leave=2)
    bobs_run = Run(bob)
    path = ann.settle(ann.ask(), False)
    assert path and ann.greet(path) == f"hello from {bob.name}"
    assert status_of(ann) == "gone", "she leaves while she greets"
    anns_port = ann.socket.getsockname()[1]
    expected = (0, [f"path: direct to 127.0.0.1:{anns_port}", f"hello from {ann.name}"])
    assert bobs_run.finish() == expected and status_of(bob) == "gone"


def start_waiting(caller):
    caller.request("ask", f"{caller.name} {caller.peer} - {caller.probe()}")
    assert status_of(caller) == "waiting"


def test_unanswered_leave():
    ann, _ = new_pair(leave=ALL)
    start_waiting(ann)
    start = time.monotonic()
    ann.leave()
    assert time.monotonic() - start <= 1


def test_stale_stamp():
    ann, _ = new_pair()
    start_waiting(ann)
    ann.stamp = "x" * len(ann.stamp)  # This is refused just as a stale one is.
    ann.leave()
    assert status_of(ann) == "gone"


with running_server():
    test_relay(is_ann_blocked=True)
    test_relay(is_ann_blocked=True, data=2)
    test_relay(is_ann_blocked=False, data=2)
    test_relay(is_ann_blocked=False, relay=14)
    test_direct_path_outlasts_leave()
    test_unanswered_leave()
    test_stale_stamp()
