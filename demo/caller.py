#!/usr/bin/env python3
"""A small IPv4 caller. It's introduced to a peer, and greets it over the path that they get."""
import argparse
import contextlib
import hashlib
import math
import secrets
import signal
import socket
import sys
import time

ROUND = 0.2  # seconds between repeats of anything that may be lost
PROBE_SECONDS = 1  # how long the other ports get, once the first has answered
START_SECONDS = 10  # how long the first probes are repeated, and then the ask
SILENCE_SECONDS = 30  # how long a caller with a place goes without a status
PING_ROUNDS = 10
GREETING_SECONDS = 10
PARTING_ROUNDS = 3
LEAVE_ROUNDS = 4
LEAVE_SECONDS = 0.8  # the longest that leaving holds the caller up

NO_ANSWER = "the server didn't answer"
STATUSES = ("waiting", "refresh", "found", "plan", "direct", "relay")


def parse_address(text):
    host, port = text.rsplit(":", 1)
    return socket.gethostbyname(host), int(port)


def tag(sender, receiver):
    """Marks who an attempt's packet is from. One may reach a stranger, so the names are hashed."""
    return hashlib.sha256(f"{sender} {receiver}".encode()).hexdigest()


def open_socket():
    opened = socket.socket(socket.AF_INET, socket.SOCK_DGRAM)
    opened.bind(("", 0))
    return opened


class Caller:
    def __init__(self, server, name, peer, open_socket=open_socket):
        self.server, self.name, self.peer = server, name, peer
        self.own_tag, self.peer_tag = tag(name, peer), tag(peer, name)
        self.id = secrets.token_hex(16)
        self.open_socket, self.socket = open_socket, open_socket()
        self.stamp = None  # the latest from the first port
        self.has_place = False  # whether it has a place at the server to keep
        self.status_due = math.inf  # when it gives up on the server
        self.moving_to = None  # the caller at the new socket, while a move is unanswered
        self.is_leaving = False
        self.is_gone = False  # whether the server has confirmed that it has left

    def send(self, text, destination):
        """A send that fails, as under a firewall or with no route, is one more lost datagram."""
        with contextlib.suppress(OSError):
            self.socket.sendto(text.encode(), destination)

    def request(self, verb, arguments, position=0):
        self.send(f"{verb} {self.id} {arguments}", (self.server[0], self.server[1] + position))

    def send_leave(self):
        self.request("leave", self.stamp)

    def receive_round(self, seconds=ROUND, expects_refusal=False):
        """Yields the sender, verb and arguments of each datagram that arrives within a round.

        Once the caller has a place, this also keeps it in touch. It probes the first port, and
        polls as each stamp arrives, so a lost probe never leaves it polling with a stale one.
        Once it's leaving, this repeats the leave instead, until that's answered. Otherwise it
        exits if a status is overdue.
        """
        if self.has_place:
            self.request("probe", " " * 256)
        elif self.is_leaving and not self.is_gone:
            self.send_leave()
        end = time.monotonic() + seconds
        while (left := end - time.monotonic()) > 0:
            self.socket.settimeout(left)
            try:
                datagram, sender = self.socket.recvfrom(2048)
            except socket.timeout:
                break
            except ConnectionError:  # Some systems say here that an earlier send has failed.
                continue
            match datagram.decode(errors="replace").split():
                case ["gone", self.id] if self.is_leaving:
                    self.is_gone = True
                    yield sender, "gone", []
                case ["refused", self.id, _] if self.is_leaving:  # The stamp has gone stale.
                    self.request("probe", " " * 256)
                case ["seen", self.id, _, stamp] if self.is_leaving and sender == self.server:
                    self.stamp = stamp
                case ["refused" | "gone" | "bad" as verb, self.id, *reason] if not expects_refusal:
                    sys.exit(" ".join(["the server said:", verb, *reason]))
                case ["seen", self.id, _, stamp] if self.has_place and sender == self.server:
                    self.stamp = stamp
                    self.request("poll", stamp)
                case [verb, self.id, *arguments]:
                    if verb in STATUSES:
                        self.status_due = time.monotonic() + SILENCE_SECONDS
                    yield sender, verb, arguments
                case ["ping" | "pong" | "use" | "hello" | "thanks" as verb, *arguments]:
                    yield sender, verb, arguments
        if time.monotonic() > self.status_due and not self.is_leaving:
            sys.exit(NO_ANSWER)

    def probe(self, seconds=PROBE_SECONDS):
        """Returns the stamps, or none if the first port didn't answer in that time."""
        stamps, end = {}, time.monotonic() + seconds
        while len(stamps) < 4 and (round_start := time.monotonic()) < end:
            for position in range(4):
                self.request("probe", " " * 256, position)
            for sender, verb, arguments in self.receive_round():
                if verb == "seen":
                    stamps[sender] = arguments[1]
            if self.server in stamps:
                end = min(end, round_start + PROBE_SECONDS)
        if self.server not in stamps:
            return None
        self.stamp = stamps[self.server]
        return " ".join(stamps.values())

    def local_address(self):
        """Returns "-" while there's no route to the server."""
        with socket.socket(socket.AF_INET, socket.SOCK_DGRAM) as route:
            try:
                route.connect(self.server)
            except OSError:
                return "-"
            return f"{route.getsockname()[0]}:{self.socket.getsockname()[1]}"

    def ask(self):
        """Returns where each attempt is to go, by its number."""
        stamps = self.probe(START_SECONDS) or sys.exit(NO_ANSWER)
        self.status_due = time.monotonic() + START_SECONDS

        # Each new socket takes more of the ports that the old one's plan counts on.
        may_refresh = True
        while True:
            if not self.has_place:
                self.request("ask", f"{self.name} {self.peer} {self.local_address()} {stamps}")
            for _, verb, arguments in self.receive_round():
                if verb in STATUSES:
                    self.has_place = True
                if verb == "refresh" and may_refresh:
                    may_refresh = False
                    verb, arguments = self.refresh()
                    self.moving_to = None
                if verb == "relay":
                    return {}
                if verb == "plan":
                    print(f"routers: mine is {arguments[0]}, {self.peer}'s is {arguments[1]}")
                    pairs = enumerate(arguments[2:], 1)
                    return {str(n): parse_address(pair.split(",")[1]) for n, pair in pairs}

    def refresh(self):
        """Moves to a new socket and id, unless it's too late. Returns the reply that decided it."""
        fresh, stamps = Caller(self.server, self.name, self.peer, self.open_socket), None
        while True:
            if stamps := stamps or fresh.probe():
                self.moving_to = fresh
                fresh.request("move", f"{self.id} {self.stamp} {fresh.local_address()} {stamps}")
                for _, verb, arguments in fresh.receive_round(expects_refusal=True):
                    if verb in ("plan", "relay"):
                        self.id, self.socket, self.stamp = fresh.id, fresh.socket, fresh.stamp
                        self.status_due = fresh.status_due
                    if verb in ("plan", "relay", "refused", "gone", "bad"):
                        return verb, arguments

            # A plan for the old socket means that it's too late. Once a move has been sent, `gone`
            # may only mean that its answer was lost, which repeating the move will show.
            for _, verb, arguments in self.receive_round(ROUND / 10, expects_refusal=True):
                if verb in ("plan", "relay") or (verb == "gone" and not stamps):
                    return verb, arguments

    def settle(self, targets, is_blocked):
        """Tries the attempts. Returns the peer's confirmed address, or none for the relay.

        Only the leader aims an attempt or judges it, so both callers report the same two ports.
        """
        is_leader = self.name < self.peer
        heard, rounds_left = {}, dict.fromkeys(targets, PING_ROUNDS)

        def tell_peer(verb, n, port, destination):
            if not is_blocked:
                self.send(f"{verb} {n} {self.own_tag} {port}", destination)

        while True:
            for n, target in targets.items():
                tell_peer("use" if is_leader and n in heard else "ping", n, target[1], target)
                rounds_left[n] -= 1
            for sender, verb, arguments in self.receive_round():
                match verb, arguments:
                    case "relay", []:
                        return None
                    case "direct", [_, pair]:
                        return parse_address(pair.split(",")[1])
                    case _, [n, _, _] if n not in targets or sender[0] != targets[n][0]:
                        pass
                    case "ping", [n, self.peer_tag, port] if not is_leader:
                        tell_peer("pong", n, port, sender)
                    case "use", [n, self.peer_tag, _]:
                        heard[n] = sender[1]
                    case "ping", [n, self.peer_tag, _] if n not in heard and sender != targets[n]:
                        targets[n], rounds_left[n] = sender, PING_ROUNDS
                    case "pong", [n, self.peer_tag, port] if n not in heard:
                        if port == str(sender[1]):  # It comes from where its own ping went.
                            targets[n], heard[n] = sender, sender[1]
                            tell_peer("use", n, port, sender)
            failed = {n: "failed" for n in targets if is_leader and rounds_left[n] <= 0}
            if results := failed | heard:
                self.request("report", " ".join(f"{n}={result}" for n, result in results.items()))

    def greet(self, path):
        """Returns the peer's greeting. It repeats its own until the peer thanks it for that."""
        def tell_peer(text):
            if path:
                self.send(text, path)
            else:
                self.request("send", text)

        if path:  # A direct path doesn't need the server any more.
            self.start_leaving()
        greeting, is_thanked, parting_rounds = None, False, 0
        end = time.monotonic() + GREETING_SECONDS
        while parting_rounds < PARTING_ROUNDS and time.monotonic() < end:
            if not is_thanked:
                tell_peer(f"hello from {self.name}")
            for sender, verb, arguments in self.receive_round(expects_refusal=True):
                if verb == "gone" and not path:  # A peer that finishes first ends the relay.
                    return greeting or sys.exit("the server said: gone")
                if verb == "data" or (verb in ("hello", "thanks") and sender == path):
                    text = " ".join(arguments if verb == "data" else [verb, *arguments])
                    if text == "thanks":
                        is_thanked = True
                    else:
                        greeting = text
                        tell_peer("thanks")

            # If its own thanks were lost, the peer will greet it again.
            if greeting and is_thanked:
                parting_rounds += 1
        return greeting or sys.exit("the peer didn't answer")

    def start_leaving(self):
        self.has_place, self.is_leaving = False, True

    def leave(self):
        """Gives up any place at the server, even one that an unanswered ask or move has taken."""
        if not self.stamp:
            return

        # The old id goes first, since a move can't take effect after that.
        callers = [self, self.moving_to] if self.moving_to else [self]
        for caller in callers:
            caller.leave_within(LEAVE_SECONDS / len(callers))

    def leave_within(self, seconds):
        self.start_leaving()
        for _ in range(LEAVE_ROUNDS):
            replies = self.receive_round(seconds / LEAVE_ROUNDS, expects_refusal=True)
            if self.is_gone or any(verb == "gone" for _, verb, _ in replies):
                return

    def run(self, is_blocked):
        try:
            path = self.settle(self.ask(), is_blocked)
            print(f"path: direct to {path[0]}:{path[1]}" if path else "path: relay")
            print(self.greet(path))
        finally:
            self.leave()


def on_stop_signals(handler):
    for number in (signal.SIGINT, signal.SIGTERM):
        signal.signal(number, handler)


def stop(number, _frame):
    """Exits by way of the caller's leave, which a second signal mustn't cut short."""
    on_stop_signals(lambda *_: None)
    sys.exit(128 + number)


def main():
    parser = argparse.ArgumentParser(description=__doc__)
    parser.add_argument("server", type=parse_address, help="HOST:PORT")
    parser.add_argument("name")
    parser.add_argument("peer")
    parser.add_argument("--blocked", action="store_true", help="act as if no attempt got through")
    options = parser.parse_args()

    on_stop_signals(stop)
    Caller(options.server, options.name, options.peer).run(options.blocked)


if __name__ == "__main__":
    main()
