#!/usr/bin/env python3
"""Runs the demo as a command, as README.md shows it, against the built server."""
import contextlib
import re
import signal
import subprocess
import sys
import time

sys.dont_write_bytecode = True
from support.demos import DEMO_FILE
from support.server import HOST, PORT, running_server, server_command

DIRECT = r"direct to 127\.0\.0\.1:\d+"


def demo_command(*arguments):
    return [sys.executable, DEMO_FILE, f"{HOST}:{PORT}", *arguments]


@contextlib.contextmanager
def started(*arguments):
    caller = subprocess.Popen(demo_command(*arguments), stdout=subprocess.PIPE, text=True)
    try:
        yield caller
    finally:
        caller.kill()


def expect_output(caller, peer, path):
    output, _ = caller.communicate(timeout=30)
    expected = f"routers: mine is fixed, {peer}'s is fixed\npath: {path}\nhello from {peer}\n"
    assert caller.returncode == 0 and re.fullmatch(expected, output), output


def expect_refusal(name, peer, reason):
    run = subprocess.run(demo_command(name, peer), capture_output=True, text=True, timeout=10)
    assert (run.returncode, run.stdout, run.stderr) == (1, "", f"the server said: {reason}\n"), run


def test_two_pairs():
    with started("ann", "bob") as ann, started("bob", "ann") as bob:
        with started("cy", "di") as cy, started("di", "cy", "--blocked") as di:
            expect_output(ann, "bob", DIRECT)
            expect_output(bob, "ann", DIRECT)
            expect_output(cy, "di", "relay")
            expect_output(di, "cy", "relay")


def test_refusals():
    expect_refusal("ann", "ann", "bad")
    with started("ann", "bob") as ann:
        time.sleep(2)
        expect_refusal("ann", "bob", "refused taken")
        with started("bob", "ann") as bob:
            expect_output(ann, "bob", DIRECT)
            expect_output(bob, "ann", DIRECT)


def test_prompt_relay(zeds_options, amys_options):
    """Zed leads, since capitals come first. His report spares them the server's ten seconds."""
    start = time.monotonic()
    with started("Zed", "amy", *zeds_options) as zed, started("amy", "Zed", *amys_options) as amy:
        expect_output(zed, "amy", "relay")
        expect_output(amy, "Zed", "relay")
    assert time.monotonic() - start < 8


def test_ports_in_use():
    second_server = subprocess.run(server_command(), capture_output=True, text=True, timeout=10)
    assert second_server.returncode == 1 and str(PORT) in second_server.stderr, second_server


def test_restart_after(stop):
    with started("ed", "flo") as stopped:
        time.sleep(3)
        stopped.send_signal(stop)
        assert stopped.wait(timeout=10) == 128 + stop

    with started("ed", "flo") as ed:
        time.sleep(1)
        with started("flo", "ed") as flo:
            expect_output(ed, "flo", DIRECT)
            expect_output(flo, "ed", DIRECT)


# The other tests run while this caller waits.
with running_server(), started("early", "late") as early:
    late_start = time.monotonic() + 45
    test_two_pairs()
    test_refusals()
    test_prompt_relay(["--blocked"], [])
    test_prompt_relay([], ["--blocked"])
    test_prompt_relay(["--blocked"], ["--blocked"])
    test_ports_in_use()
    test_restart_after(signal.SIGTERM)
    test_restart_after(signal.SIGINT)

    time.sleep(max(late_start - time.monotonic(), 0))
    with started("late", "early") as late:
        expect_output(early, "late", DIRECT)
        expect_output(late, "early", DIRECT)
