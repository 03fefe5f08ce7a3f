#!/usr/bin/env python3
"""Runs the built server with pairs of demo callers.

One pair can't connect directly, and in another a caller waits 45 seconds for its peer. In two
more, a waiting caller is stopped by a signal and started again.
"""
import contextlib
import re
import signal
import subprocess
import sys
import time

sys.dont_write_bytecode = True
from support.demos import DEMO_FILE
from support.server import HOST, PORT, running_server, server_command

DIRECT = r"direct to 127\.0\.0\.1:\d+"


@contextlib.contextmanager
def started(*arguments):
    command = [sys.executable, DEMO_FILE, f"{HOST}:{PORT}", *arguments]
    caller = subprocess.Popen(command, stdout=subprocess.PIPE, text=True)
    try:
        yield caller
    finally:
        caller.kill()


def expect_output(caller, peer, path):
    output, _ = caller.communicate(timeout=30)
    expected = f"routers: mine is fixed, {peer}'s is fixed\npath: {path}\nhello from {peer}\n"
    assert caller.returncode == 0 and re.fullmatch(expected, output), output


def test_two_pairs():
    with started("ann", "bob") as ann, started("bob", "ann") as bob:
        with started("cy", "di") as cy, started("di", "cy", "--blocked") as di:
            expect_output(ann, "bob", DIRECT)
            expect_output(bob, "ann", DIRECT)
            expect_output(cy, "di", "relay")
            expect_output(di, "cy", "relay")


def test_ports_in_use():
    second_server = subprocess.run(server_command(), capture_output=True, text=True, timeout=10)
    assert second_server.returncode == 1 and str(PORT) in second_server.stderr, second_server


def test_restart_after(stop):
    with started("ed", "flo") as stopped:
        time.sleep(3)
        stopped.send_signal(stop)
        assert stopped.wait(timeout=10) == 128 + stop

    with started("ed", "flo") as ed:
        time.sleep(1)
        with started("flo", "ed") as flo:
            expect_output(ed, "flo", DIRECT)
            expect_output(flo, "ed", DIRECT)


# The other tests run while this caller waits.
with running_server(), started("early", "late") as early:
    late_start = time.monotonic() + 45
    test_two_pairs()
    test_ports_in_use()
    test_restart_after(signal.SIGTERM)
    test_restart_after(signal.SIGINT)

    time.sleep(max(late_start - time.monotonic(), 0))
    with started("late", "early") as late:
        expect_output(early, "late", DIRECT)
        expect_output(late, "early", DIRECT)
