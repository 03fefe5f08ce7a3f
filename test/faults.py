#!/usr/bin/env python3
"""Runs the demo with sends that fail or are lost, or a server that stops, and checks how it ends.

Some servers are on loopback addresses of their own, which only Linux has without setting them up.
"""
import collections
import contextlib
import errno
import itertools
import multiprocessing
import os
import pathlib
import re
import secrets
import socket
import subprocess
import sys
import tempfile
import time

sys.dont_write_bytecode = True
sys.path.insert(0, str(pathlib.Path(__file__).resolve().parent.parent / "demo"))
import caller

PORT = int(os.environ["PORT"])
FORK = multiprocessing.get_context("fork")

# `seconds` is the time since the caller started. Looking up a route is a send with no datagram.
Send = collections.namedtuple("Send", "datagram is_to_server seconds")


def no_fault(_send):
    return False


def fail(code):
    raise OSError(code, os.strerror(code))


class Demo:
    """Runs a demo caller in a process of its own.

    `fault` is given each Send on any of its sockets, and may raise an error, or say that it's lost.
    """

    def __init__(self, name, peer, fault=no_fault, host="127.0.0.1"):
        def is_lost(datagram, destination):
            is_to_server = 0 <= destination[1] - PORT < 4
            return fault(Send(datagram, is_to_server, time.monotonic() - self.start))

        class FaultySocket(socket.socket):
            def sendto(self, datagram, destination):
                if not is_lost(datagram, destination):
                    super().sendto(datagram, destination)

            def connect(self, destination):
                is_lost(b"", destination)
                super().connect(destination)

        def work():
            socket.socket, sys.stdout, sys.stderr = FaultySocket, self.output, self.output
            caller.Caller((host, PORT), name, peer).run(False)

        self.peer, self.start, self.output = peer, time.monotonic(), tempfile.TemporaryFile("w+")
        self.process = FORK.Process(target=work, daemon=True)
        self.process.start()

    def expect(self, status, pattern):
        self.process.join(45)
        self.output.seek(0)
        ending = (self.process.exitcode, self.output.read())
        assert ending[0] == status and re.fullmatch(pattern, ending[1]), ending

    def expect_to_give_up(self, seconds):
        self.expect(1, "(routers: .*\n)?the server didn't answer\n")
        taken = time.monotonic() - self.start
        assert seconds - 1 <= taken < seconds + 3, taken

    def expect_greeting(self, path):
        self.expect(0, f"routers: .*\npath: ({path}).*\nhello from {self.peer}\n")


@contextlib.contextmanager
def server_at(host):
    command = [os.environ["PROGRAM"], "--host", host, "--port", str(PORT)]
    server = subprocess.Popen(command, stdout=subprocess.PIPE, text=True)
    try:
        assert server.stdout.readline() == "ready\n"
        yield server
    finally:
        server.kill()


def meet(path, anns_fault, bobs_fault=no_fault, bobs_delay=0, is_ann_leader=True):
    ann, bob = sorted([secrets.token_hex(8), secrets.token_hex(8)], reverse=not is_ann_leader)
    demos = [Demo(ann, bob, anns_fault)]
    time.sleep(bobs_delay)
    demos.append(Demo(bob, ann, bobs_fault))
    for demo in demos:
        demo.expect_greeting(path)


def test_firewall(is_ann_leader):
    def firewall(send):
        return not send.is_to_server and fail(errno.EPERM)

    meet("relay", firewall, is_ann_leader=is_ann_leader)


def test_unreachable_while_waiting():
    meet("direct", lambda send: 1 <= send.seconds < 1.5 and fail(errno.ENETUNREACH), bobs_delay=3.5)


def test_every_kind_of_send_fails(path, code):
    """The first two sends with each verb fail for both callers, whatever verbs there are."""
    counts = collections.Counter()

    def fault(send):
        counts[verb := send.datagram.partition(b" ")[0]] += 1
        return fail(code) if counts[verb] <= 2 else path == "relay" and not send.is_to_server

    meet(path, fault, fault)


def test_first_sends_lost():
    meet("direct", lambda send: send.seconds < 2)


def test_no_server():
    Demo("ann", "bob", host="127.0.7.1").expect_to_give_up(10)


def test_server_stops_while_waiting():
    with server_at("127.0.7.2"):
        ann = Demo("ann", "bob", host="127.0.7.2")
        time.sleep(3)
    ann.expect_to_give_up(3 + 30)


def test_cut_off_while_waiting():
    meet("direct", lambda send: 1 <= send.seconds < 16, bobs_delay=18)


def lose_first(count, word, path):
    """Loses that many datagrams with this word. The attempts are lost too, if that's the path."""
    counts = itertools.count()

    def fault(send):
        if word in send.datagram:
            return next(counts) < count
        return path == "relay" and not send.is_to_server

    return fault


def test_first_greetings_lost(path):
    meet(path, lose_first(8, b"hello", path))


def test_prompt_exit(path):
    first_greeting = FORK.Value("d", 0)

    def fault(send):
        if b"hello" in send.datagram and not first_greeting.value:
            first_greeting.value = time.monotonic()
        return path == "relay" and not send.is_to_server

    meet(path, fault, fault)
    assert time.monotonic() - first_greeting.value < 2


PATHS = ["direct", "relay"]
TESTS = [
    (test_firewall, True),
    (test_firewall, False),
    (test_unreachable_while_waiting,),
    *itertools.product([test_every_kind_of_send_fails], PATHS, [errno.EHOSTUNREACH, errno.ENOBUFS]),
    (test_first_sends_lost,),
    (test_no_server,),
    (test_server_stops_while_waiting,),
    (test_cut_off_while_waiting,),
    *itertools.product([test_first_greetings_lost, test_prompt_exit], PATHS),
]

if sys.platform != "linux":
    with open(os.environ["SKIP_FILE"], "w") as file:
        file.write("it needs Linux's loopback addresses")
    sys.exit(0)

with server_at("127.0.0.1"):
    processes = [FORK.Process(target=test, args=arguments) for test, *arguments in TESTS]
    for process in processes:
        process.start()
    for process in processes:
        process.join()
    failed = [
        (test.__name__, *arguments)
        for (test, *arguments), process in zip(TESTS, processes) if process.exitcode != 0
    ]
    assert not failed, f"{len(failed)} of {len(TESTS)} failed: {failed}"
