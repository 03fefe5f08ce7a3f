"""Imports the demo caller, and runs it in a process of its own."""
import multiprocessing
import pathlib
import re
import sys
import tempfile
import time

DEMO_FILE = pathlib.Path(__file__).resolve().parents[2] / "demo" / "caller.py"
sys.path.insert(0, str(DEMO_FILE.parent))
from caller import Caller, Channel, open_socket

FORK = multiprocessing.get_context("fork")


class Demo:
    """Forks, and runs the caller that `get_caller` returns there. It has `timeout` to end in."""

    def __init__(self, get_caller, is_blocked=False, timeout=30):
        def work():
            sys.stdout = sys.stderr = self.output
            get_caller().run(is_blocked)

        self.start, self.timeout = time.monotonic(), timeout
        self.output = tempfile.TemporaryFile("w+")
        self.process = FORK.Process(target=work, daemon=True)
        self.process.start()

    def expect(self, status, pattern):
        self.process.join(self.timeout)
        self.output.seek(0)
        ending = (self.process.exitcode, self.output.read())
        assert ending[0] == status and re.fullmatch(pattern, ending[1]), ending

    def expect_greeting(self, peer, path_pattern):
        self.expect(0, f"routers: .*\npath: {path_pattern}\nhello from {peer}\n")

    def expect_to_give_up(self, seconds):
        self.expect(1, "(routers: .*\n)?the server didn't answer\n")
        taken = time.monotonic() - self.start
        assert seconds - 1 <= taken < seconds + 3, taken
