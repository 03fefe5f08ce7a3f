"""Runs the built server, at the port that stet gives the script."""
import contextlib
import os
import re
import subprocess
import sys

HOST, PORT = "127.0.0.1", int(os.environ["PORT"])
SERVER = (HOST, PORT)


def skip_unless_linux():
    """Only Linux has more loopback addresses than 127.0.0.1 without setting them up."""
    if sys.platform != "linux":
        with open(os.environ["SKIP_FILE"], "w") as file:
            file.write("it needs Linux's loopback addresses")
        sys.exit(0)


def server_command(host=HOST):
    return [os.environ["PROGRAM"], "--host", host, "--port", str(PORT)]


@contextlib.contextmanager
def killable_server(host, **options):
    """Yields the process once it's ready, and kills it afterwards. The options are Popen's."""
    server = subprocess.Popen(server_command(host), stdout=subprocess.PIPE, text=True, **options)
    try:
        assert server.stdout.readline() == "ready\n"
        yield server
    finally:
        server.kill()


@contextlib.contextmanager
def running_server(log_pattern="", **variables):
    """The server has to stop cleanly afterwards. Any other line in its log would be a panic's."""
    with killable_server(HOST, stderr=subprocess.PIPE, env=os.environ | variables) as server:
        yield
        server.terminate()
        assert server.wait(timeout=10) == 0
        log = server.stderr.read()
        assert re.fullmatch(log_pattern, log), log


def server_with_memory(megabytes):
    """The runtime may warn that memory is short."""
    return running_server("(memory: .*\n)*", STET_MEMORY=f"{megabytes}M")
