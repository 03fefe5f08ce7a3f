#!/usr/bin/env python3
"""Runs the built server with pairs of demo callers.

One pair can't connect directly, and in another a caller waits 45 seconds for its peer. In two
more, a waiting caller is stopped by a signal and started again.
"""
import os
import pathlib
import re
import signal
import subprocess
import sys
import time

PORT = os.environ["PORT"]
COMMAND = [os.environ["PROGRAM"], "--host", "127.0.0.1", "--port", PORT]
CALLER = pathlib.Path(__file__).resolve().parent.parent / "demo" / "caller.py"


def start_caller(*arguments):
    command = [sys.executable, CALLER, f"127.0.0.1:{PORT}", *arguments]
    return subprocess.Popen(command, stdout=subprocess.PIPE, text=True)


def expect_output(caller, peer, path):
    output, _ = caller.communicate(timeout=30)
    expected = f"routers: mine is fixed, {peer}'s is fixed\npath: {path}\nhello from {peer}\n"
    assert caller.returncode == 0 and re.fullmatch(expected, output), output


server = subprocess.Popen(COMMAND, stdout=subprocess.PIPE, text=True)
callers = []
try:
    assert server.stdout.readline() == "ready\n"
    callers += [start_caller("ann", "bob"), start_caller("bob", "ann")]
    callers += [start_caller("cy", "di"), start_caller("di", "cy", "--blocked")]
    callers += [start_caller("early", "late")]
    late_start = time.monotonic() + 45
    ann, bob, cy, di, early = callers
    expect_output(ann, "bob", r"direct to 127\.0\.0\.1:\d+")
    expect_output(bob, "ann", r"direct to 127\.0\.0\.1:\d+")
    expect_output(cy, "di", "relay")
    expect_output(di, "cy", "relay")

    second_server = subprocess.run(COMMAND, capture_output=True, text=True, timeout=10)
    assert second_server.returncode == 1 and PORT in second_server.stderr, second_server

    for stop in (signal.SIGTERM, signal.SIGINT):
        callers += [stopped := start_caller("ed", "flo")]
        time.sleep(3)
        stopped.send_signal(stop)
        assert stopped.wait(timeout=10) == 128 + stop
        callers += [ed := start_caller("ed", "flo")]
        time.sleep(1)
        callers += [flo := start_caller("flo", "ed")]
        expect_output(ed, "flo", r"direct to 127\.0\.0\.1:\d+")
        expect_output(flo, "ed", r"direct to 127\.0\.0\.1:\d+")

    time.sleep(max(late_start - time.monotonic(), 0))
    callers += [late := start_caller("late", "early")]
    expect_output(early, "late", r"direct to 127\.0\.0\.1:\d+")
    expect_output(late, "early", r"direct to 127\.0\.0\.1:\d+")

    server.terminate()
    assert server.wait(timeout=10) == 0
finally:
    for process in [server, *callers]:
        process.kill()
