#!/usr/bin/env python3
"""Runs the demo with sends that fail or are lost, or a server that stops, and checks how it ends.

Some servers are on loopback addresses of their own.
"""
import collections
import errno
import itertools
import os
import secrets
import signal
import socket
import sys
import time

sys.dont_write_bytecode = True
from support.demos import FORK, Caller, Demo, open_socket
from support.routers import SocketBehindRouter
from support.server import HOST, PORT, killable_server, running_server, skip_unless_linux
from support.sockets import ALL

# `seconds` is the time since the caller started. Looking up a route is a send with no datagram.
Send = collections.namedtuple("Send", "datagram is_to_server seconds")


def no_fault(_send):
    return False


def fail(code):
    raise OSError(code, os.strerror(code))


def start_demo(name, peer, fault=no_fault, host=HOST, open_socket=open_socket):
    """`fault` is given each Send on any socket, and may raise an error, or say that it's lost."""
    start = time.monotonic()

    def is_lost(datagram, destination):
        is_to_server = 0 <= destination[1] - PORT < 4
        return fault(Send(datagram, is_to_server, time.monotonic() - start))

    class FaultySocket(socket.socket):
        def sendto(self, datagram, destination):
            if not is_lost(datagram, destination):
                super().sendto(datagram, destination)

        def connect(self, destination):
            is_lost(b"", destination)
            super().connect(destination)

    def new_caller():
        socket.socket = FaultySocket
        return Caller((host, PORT), name, peer, open_socket)

    return Demo(new_caller, timeout=45)


def meet(path, anns_fault, bobs_fault=no_fault, bobs_delay=0, is_ann_leader=True):
    ann, bob = sorted([secrets.token_hex(8), secrets.token_hex(8)], reverse=not is_ann_leader)
    anns_run = start_demo(ann, bob, anns_fault)
    time.sleep(bobs_delay)
    bobs_run = start_demo(bob, ann, bobs_fault)
    anns_run.expect_greeting(bob, f"{path}.*")
    bobs_run.expect_greeting(ann, f"{path}.*")


def test_firewall(is_ann_leader):
    def firewall(send):
        return not send.is_to_server and fail(errno.EPERM)

    meet("relay", firewall, is_ann_leader=is_ann_leader)


def test_unreachable_while_waiting():
    meet("direct", lambda send: 1 <= send.seconds < 1.5 and fail(errno.ENETUNREACH), bobs_delay=3.5)


def test_every_kind_of_send_fails(path, code):
    """The first two sends with each verb fail for both callers, whatever verbs there are."""
    counts = collections.Counter()

    def fault(send):
        counts[verb := send.datagram.partition(b" ")[0]] += 1
        return fail(code) if counts[verb] <= 2 else path == "relay" and not send.is_to_server

    meet(path, fault, fault)


def test_first_sends_lost():
    meet("direct", lambda send: send.seconds < 2)


def test_no_server():
    start_demo("ann", "bob", host="127.0.7.1").expect_to_give_up(10)


def test_server_stops_while_waiting():
    with killable_server("127.0.7.2"):
        ann = start_demo("ann", "bob", host="127.0.7.2")
        time.sleep(3)
    ann.expect_to_give_up(3 + 30)


def test_cut_off_while_waiting():
    meet("direct", lambda send: 1 <= send.seconds < 16, bobs_delay=18)


def test_outage(verb, seconds):
    """Ann's sends are lost from her first such request, for nearly as long as she may wait."""
    start = None

    def fault(send):
        nonlocal start
        if start is None and send.datagram.startswith(verb):
            start = send.seconds
        return start is not None and send.seconds < start + seconds

    meet("direct", fault, bobs_delay=seconds + 2)


def test_server_stops_before(verb, number, bobs_delay):
    """Ann's router steps, so she's told to refresh if bob is late. No attempt gets through."""
    host, ports = f"127.0.7.{10 + number}", itertools.count(2000)
    with killable_server(host) as server:
        def fault(send):
            if send.datagram.startswith(verb):
                os.kill(server.pid, signal.SIGKILL)
                return True
            return not send.is_to_server

        ann = start_demo("ann", "bob", fault, host, lambda: SocketBehindRouter(host, ports))
        if bobs_delay is None:
            return ann.expect_to_give_up(10 if verb == b"ask" else 30)
        time.sleep(bobs_delay)
        bob = start_demo("bob", "ann", host=host)
        ann.expect_to_give_up(bobs_delay + 30)
        bob.expect_to_give_up(30)


def test_only_probes_are_answered():
    ann = start_demo(secrets.token_hex(8), "nobody", lambda send: send.datagram.startswith(b"poll"))
    ann.expect_to_give_up(30)


def lose_first(count, word, path):
    """Loses that many datagrams with this word. The attempts are lost too, if that's the path."""
    counts = itertools.count()

    def fault(send):
        if word in send.datagram:
            return next(counts) < count
        return path == "relay" and not send.is_to_server

    return fault


def test_first_greetings_lost(path, anns, bobs):
    meet(path, lose_first(anns, b"hello", path), lose_first(bobs, b"hello", path))


def test_every_greeting_lost(path):
    """Ann has bob's greeting, so she succeeds once her ten seconds are up or her relay is gone."""
    names = secrets.token_hex(8), secrets.token_hex(8)
    ann, bob = start_demo(*names, lose_first(ALL, b"hello", path)), start_demo(*reversed(names))
    ann.expect_greeting(names[1], f"{path}.*")
    assert 10 <= time.monotonic() - ann.start < 16
    reason = "the peer didn't answer" + ("|the server said: gone" if path == "relay" else "")
    bob.expect(1, f"routers: .*\npath: {path}.*\n({reason})\n")


def test_only_greetings_arrive(path):
    """Bob never learns that his greeting has arrived, since only ann's greetings reach him."""
    has_greeted = False

    def fault(send):
        nonlocal has_greeted
        has_greeted |= (is_greeting := b"hello" in send.datagram)
        if has_greeted:
            return not is_greeting and (send.datagram.startswith(b"send") or not send.is_to_server)
        return path == "relay" and not send.is_to_server

    meet(path, fault)


def test_prompt_exit(path):
    first_greeting = FORK.Value("d", 0)

    def fault(send):
        if b"hello" in send.datagram and not first_greeting.value:
            first_greeting.value = time.monotonic()
        return path == "relay" and not send.is_to_server

    meet(path, fault, fault)
    assert time.monotonic() - first_greeting.value < 2


PATHS = ["direct", "relay"]
TESTS = [
    (test_firewall, True),
    (test_firewall, False),
    (test_unreachable_while_waiting,),
    *itertools.product([test_every_kind_of_send_fails], PATHS, [errno.EHOSTUNREACH, errno.ENOBUFS]),
    (test_first_sends_lost,),
    (test_no_server,),
    (test_server_stops_while_waiting,),
    (test_cut_off_while_waiting,),
    (test_outage, b"probe", 9),
    (test_outage, b"ask", 9),
    (test_outage, b"poll", 27),
    (test_server_stops_before, b"ask", 0, None),
    (test_server_stops_before, b"poll", 1, None),
    (test_server_stops_before, b"move", 2, 2),
    (test_server_stops_before, b"ping", 3, 0.3),
    (test_only_probes_are_answered,),
    *itertools.product([test_first_greetings_lost], PATHS, [0, 8, 35], [0, 20]),
    *itertools.product([test_every_greeting_lost, test_only_greetings_arrive], PATHS),
    *itertools.product([test_prompt_exit], PATHS),
]

skip_unless_linux()
with running_server():
    processes = [FORK.Process(target=test, args=arguments) for test, *arguments in TESTS]
    for process in processes:
        process.start()
    for process in processes:
        process.join()
    failed = [
        (test.__name__, *arguments)
        for (test, *arguments), process in zip(TESTS, processes) if process.exitcode != 0
    ]
    assert not failed, f"{len(failed)} of {len(TESTS)} failed: {failed}"
