#!/usr/bin/env python3
"""Runs demo callers until they leave, and asks the server from their sockets whether they have."""
import re
import secrets
import sys
import time

sys.dont_write_bytecode = True
from support.demos import Caller, Channel, Demo, open_socket
from support.server import SERVER, running_server
from support.sockets import ALL, LossySocket


def new_pair(**anns_losses):
    """The sockets are opened here, so they're shared with any process that runs the callers."""
    ann, bob = secrets.token_hex(8), secrets.token_hex(8)
    return (
        Caller(SERVER, ann, bob, lambda: LossySocket(open_socket(), **anns_losses)),
        Caller(SERVER, bob, ann, lambda: LossySocket(open_socket())),
    )


def status_of(caller):
    """Polls with the caller's id and socket, and loses nothing."""
    twin = Channel(SERVER, caller.channel.socket.socket)
    twin.id = caller.channel.id
    list(twin.receive())  # The caller may have left some replies unread.
    twin.probe(seconds=1)
    twin.request("poll", twin.stamp)
    return next(twin.receive(5)).verb


def test_relay(is_ann_blocked, **anns_losses):
    ann, bob = new_pair(**anns_losses)
    anns_run, bobs_run = Demo(lambda: ann, is_ann_blocked), Demo(lambda: bob, not is_ann_blocked)
    anns_run.expect_greeting(bob.name, "relay")
    bobs_run.expect_greeting(ann.name, "relay")
    assert status_of(ann) == status_of(bob) == "gone"


def test_direct_path_outlasts_leave():
    """Ann only learns of the path once bob has left. Her own first leaves are lost."""
    ann, bob = new_pair(direct=5, leave=2)
    bobs_run = Demo(lambda: bob)
    path = ann.settle(ann.ask(), False)
    assert path and ann.greet(path) == f"hello from {bob.name}"
    assert status_of(ann) == "gone", "she leaves while she greets"
    anns_port = ann.channel.socket.getsockname()[1]
    bobs_run.expect_greeting(ann.name, re.escape(f"direct to 127.0.0.1:{anns_port}"))
    assert status_of(bob) == "gone"


def start_waiting(caller):
    stamps = caller.channel.probe(seconds=1)
    caller.channel.request("ask", f"{caller.name} {caller.peer} - {stamps}")
    assert status_of(caller) == "waiting"


def test_unanswered_leave():
    ann, _ = new_pair(leave=ALL)
    start_waiting(ann)
    start = time.monotonic()
    ann.leave()
    assert time.monotonic() - start <= 1


def test_stale_stamp():
    ann, _ = new_pair()
    start_waiting(ann)
    ann.channel.stamp = "x" * len(ann.channel.stamp)  # This is refused just as a stale one is.
    ann.leave()
    assert status_of(ann) == "gone"


with running_server():
    test_relay(is_ann_blocked=True)
    test_relay(is_ann_blocked=True, data=2)
    test_relay(is_ann_blocked=False, data=2)
    test_relay(is_ann_blocked=False, relay=14)
    test_direct_path_outlasts_leave()
    test_unanswered_leave()
    test_stale_stamp()
