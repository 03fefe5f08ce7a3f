#!/usr/bin/env python3
"""A small IPv4 caller. It's introduced to a peer, and greets it over the path that they get."""

# Start reading at Caller.run. The numbered steps are those of the protocol in README.md.
import argparse
import collections
import contextlib
import hashlib
import math
import secrets
import signal
import socket
import sys
import time

ROUND = 0.2  # seconds between repeats of anything that may be lost
PROBE_SECONDS = 1  # how long the other ports get, once the first has answered
START_SECONDS = 10  # how long the first probes are repeated, and then the ask
SILENCE_SECONDS = 30  # how long a caller with a place goes without a status
PING_ROUNDS = 10
GREETING_SECONDS = 10
PARTING_ROUNDS = 3
LEAVE_ROUNDS = 4
LEAVE_SECONDS = 0.8  # the longest that leaving holds the caller up

NO_ANSWER = "the server didn't answer"
STATUSES = ("waiting", "refresh", "found", "plan", "direct", "relay")
REFUSALS = ("refused", "gone", "bad")
PEER_VERBS = ("ping", "pong", "use", "hello", "thanks")

# A datagram from the server, without its id, or one from the peer.
Packet = collections.namedtuple("Packet", "sender verb arguments")


def parse_address(text):
    host, port = text.rsplit(":", 1)
    return socket.gethostbyname(host), int(port)


def peer_address(pair):
    return parse_address(pair.split(",")[1])


def tag(sender, receiver):
    """Marks who an attempt's packet is from. One may reach a stranger, so the names are hashed."""
    return hashlib.sha256(f"{sender} {receiver}".encode()).hexdigest()


def open_socket():
    opened = socket.socket(socket.AF_INET, socket.SOCK_DGRAM)
    opened.bind(("", 0))
    return opened


def exit_if_refused(packets):
    for packet in packets:
        if packet.verb in REFUSALS:
            sys.exit(" ".join(["the server said:", packet.verb, *packet.arguments]))
        yield packet


def first_of(packets, *verbs):
    return next((packet for packet in packets if packet.verb in verbs), None)


class Channel:
    """A socket, and the id that the server knows it by."""

    def __init__(self, server, socket):
        self.server, self.socket, self.id = server, socket, secrets.token_hex(16)
        self.stamp = None  # the latest from the first port
        self.status_due = math.inf  # when to give up on the server
        self.has_left = False

    def local_address(self):
        """Returns "-" while there's no route to the server."""
        with socket.socket(socket.AF_INET, socket.SOCK_DGRAM) as route:
            try:
                route.connect(self.server)
            except OSError:
                return "-"
            return f"{route.getsockname()[0]}:{self.socket.getsockname()[1]}"

    def send(self, text, destination):
        """A send that fails, as under a firewall or with no route, is one more lost datagram."""
        with contextlib.suppress(OSError):
            self.socket.sendto(text.encode(), destination)

    def request(self, verb, arguments, position=0):
        self.send(f"{verb} {self.id} {arguments}", (self.server[0], self.server[1] + position))

    def send_probe(self, position=0):
        self.request("probe", " " * 256, position)

    def receive(self, seconds=ROUND):
        """Yields each packet that arrives within a round."""
        end = time.monotonic() + seconds
        while (left := end - time.monotonic()) > 0:
            self.socket.settimeout(left)
            try:
                datagram, sender = self.socket.recvfrom(2048)
            except socket.timeout:
                break
            except ConnectionError:  # Some systems say here that an earlier send has failed.
                continue
            match datagram.decode(errors="replace").split():
                case [verb, self.id, *arguments]:
                    yield Packet(sender, verb, arguments)
                case [verb, *arguments] if verb in PEER_VERBS:
                    yield Packet(sender, verb, arguments)

    def await_status(self, seconds=ROUND):
        """Yields a round's packets, and then exits if a status is overdue."""
        for packet in self.receive(seconds):
            if packet.verb in STATUSES:
                self.status_due = time.monotonic() + SILENCE_SECONDS
            yield packet
        if time.monotonic() > self.status_due:
            sys.exit(NO_ANSWER)

    def probe(self, seconds):
        """Step 1. Returns the stamps, or none if the first port didn't answer in that time."""
        stamps, end = {}, time.monotonic() + seconds
        while len(stamps) < 4 and (round_start := time.monotonic()) < end:
            for position in range(4):
                self.send_probe(position)
            for sender, verb, arguments in exit_if_refused(self.receive()):
                if verb == "seen":
                    stamps[sender] = arguments[1]
            if self.server in stamps:
                end = min(end, round_start + PROBE_SECONDS)
        if self.server not in stamps:
            return None
        self.stamp = stamps[self.server]
        return " ".join(stamps.values())

    def keep_in_touch(self, seconds=ROUND):
        """One round of step 5, which yields the other packets that arrive meanwhile.

        It polls as each stamp arrives, so a lost probe never leaves it polling with a stale one.
        """
        self.send_probe()
        for packet in self.await_status(seconds):
            match packet:
                case self.server, "seen", [_, stamp]:
                    self.stamp = stamp
                    self.request("poll", stamp)
                case _:
                    yield packet

    def keep_leaving(self, seconds=ROUND):
        """One round of step 6, which yields the packets that arrive meanwhile."""
        if not self.has_left:
            self.request("leave", self.stamp)
        for packet in self.receive(seconds):
            match packet:
                case _, "gone", []:
                    self.has_left = True
                case _, "refused", [_]:  # The stamp has gone stale.
                    self.send_probe()
                case self.server, "seen", [_, stamp]:
                    self.stamp = stamp
            yield packet

    def leave(self, seconds):
        for _ in range(LEAVE_ROUNDS):
            if self.has_left or first_of(self.keep_leaving(seconds / LEAVE_ROUNDS), "gone"):
                return


class Leader:
    """Aims and judges each attempt, so that both callers report the same two ports."""

    def __init__(self, targets, tell_peer):
        self.targets, self.tell_peer = dict(targets), tell_peer
        self.heard = {}  # the peer's port, for each attempt that has worked
        self.rounds_left = dict.fromkeys(targets, PING_ROUNDS)

    def send_burst(self):
        for n, target in self.targets.items():
            self.tell_peer("use" if n in self.heard else "ping", n, target[1], target)
            self.rounds_left[n] -= 1

    def hear(self, verb, n, port, sender):
        if n in self.heard:
            return
        if verb == "ping" and sender != self.targets[n]:
            self.targets[n], self.rounds_left[n] = sender, PING_ROUNDS
        if verb == "pong" and port == str(sender[1]):  # It comes from where the ping went.
            self.targets[n], self.heard[n] = sender, sender[1]
            self.tell_peer("use", n, port, sender)

    def findings(self):
        return {n: "failed" for n, left in self.rounds_left.items() if left <= 0} | self.heard


class Follower:
    """Never changes its aim, answers each ping, and reports where a `use` came from."""

    def __init__(self, targets, tell_peer):
        self.targets, self.tell_peer = targets, tell_peer
        self.heard = {}

    def send_burst(self):
        for n, target in self.targets.items():
            self.tell_peer("ping", n, target[1], target)

    def hear(self, verb, n, port, sender):
        if verb == "ping":
            self.tell_peer("pong", n, port, sender)
        if verb == "use":
            self.heard[n] = sender[1]

    def findings(self):
        return self.heard


class Caller:
    def __init__(self, server, name, peer, open_socket=open_socket):
        self.server, self.name, self.peer, self.open_socket = server, name, peer, open_socket
        self.own_tag, self.peer_tag = tag(name, peer), tag(peer, name)
        self.channel = Channel(server, open_socket())
        self.moving_to = None  # the new channel, while a move is unanswered

    def run(self, is_blocked):
        try:
            targets = self.ask()
            path = self.settle(targets, is_blocked)
            print(f"path: direct to {path[0]}:{path[1]}" if path else "path: relay")
            print(self.greet(path))
        finally:
            self.leave()

    def ask(self):
        """Steps 1 and 2. Returns where each attempt is to go, by its number."""
        stamps = self.channel.probe(START_SECONDS) or sys.exit(NO_ANSWER)
        replies = exit_if_refused(self.keep_asking(stamps))
        status = first_of(replies, "refresh", "plan", "relay")

        # It refreshes only once, since each new socket takes more of the old plan's ports.
        if status.verb == "refresh":
            answer, self.moving_to = self.refresh(), None
            status = answer or first_of(replies, "plan", "relay")
        if status.verb == "relay":
            return {}

        own_router, peers_router, *pairs = status.arguments
        print(f"routers: mine is {own_router}, {self.peer}'s is {peers_router}")
        return {str(n): peer_address(pair) for n, pair in enumerate(pairs, 1)}

    def keep_asking(self, stamps):
        """Repeats the ask until it has a place, and then keeps in touch. Yields the replies."""
        channel, has_place = self.channel, False
        channel.status_due = time.monotonic() + START_SECONDS
        while not has_place:
            channel.request("ask", f"{self.name} {self.peer} {channel.local_address()} {stamps}")
            for packet in channel.await_status():
                has_place |= packet.verb in STATUSES
                yield packet
        while True:
            yield from channel.keep_in_touch()

    def refresh(self):
        """Moves to a new channel, unless it's too late. Returns the plan or relay, if one came."""
        old, new, stamps = self.channel, Channel(self.server, self.open_socket()), None
        while True:
            if stamps := stamps or new.probe(PROBE_SECONDS):
                self.moving_to = new
                new.request("move", f"{old.id} {old.stamp} {new.local_address()} {stamps}")
                for packet in new.await_status():
                    if packet.verb in ("plan", "relay"):
                        self.channel = new
                        return packet
                    if packet.verb in REFUSALS:
                        return None

            # A plan for the old channel means that it's too late. Once a move has been sent, `gone`
            # may only mean that its answer was lost, which repeating the move will show.
            for packet in old.keep_in_touch(ROUND / 10):
                if packet.verb in ("plan", "relay"):
                    return packet
                if packet.verb == "gone" and not stamps:
                    return None

    def settle(self, targets, is_blocked):
        """Steps 3 and 4. Returns the peer's confirmed address, or none for the relay."""
        def tell_peer(verb, n, port, destination):
            if not is_blocked:
                self.channel.send(f"{verb} {n} {self.own_tag} {port}", destination)

        role = (Leader if self.name < self.peer else Follower)(targets, tell_peer)
        while True:
            role.send_burst()
            for sender, verb, arguments in exit_if_refused(self.channel.keep_in_touch()):
                match verb, arguments:
                    case "relay", []:
                        return None
                    case "direct", [_, pair]:
                        return peer_address(pair)
                    case _, [n, self.peer_tag, port] if n in targets and sender[0] == targets[n][0]:
                        role.hear(verb, n, port, sender)
            if findings := [f"{n}={result}" for n, result in role.findings().items()]:
                self.channel.request("report", " ".join(findings))

    def greet(self, path):
        """Returns the peer's greeting. It repeats its own until the peer thanks it for that."""
        def tell_peer(text):
            if path:
                self.channel.send(text, path)
            else:
                self.channel.request("send", text)

        # A direct path doesn't need the server any more.
        next_round = self.channel.keep_leaving if path else self.channel.keep_in_touch
        greeting, is_thanked, parting_rounds = None, False, 0
        end = time.monotonic() + GREETING_SECONDS
        while parting_rounds < PARTING_ROUNDS and time.monotonic() < end:
            if not is_thanked:
                tell_peer(f"hello from {self.name}")
            for sender, verb, arguments in next_round():
                if verb == "gone" and not path:  # A peer that finishes first ends the relay.
                    return greeting or sys.exit("the server said: gone")
                if verb == "data" or (verb in ("hello", "thanks") and sender == path):
                    text = " ".join(arguments if verb == "data" else [verb, *arguments])
                    if text == "thanks":
                        is_thanked = True
                    else:
                        greeting = text
                        tell_peer("thanks")

            # If its own thanks were lost, the peer will greet it again.
            if greeting and is_thanked:
                parting_rounds += 1
        return greeting or sys.exit("the peer didn't answer")

    def leave(self):
        """Step 6. Gives up any place, even one that an unanswered ask or move has taken."""
        if not self.channel.stamp:
            return

        # The old id goes first, since a move can't take effect after that.
        channels = [self.channel, self.moving_to] if self.moving_to else [self.channel]
        for channel in channels:
            channel.leave(LEAVE_SECONDS / len(channels))


def on_stop_signals(handler):
    for number in (signal.SIGINT, signal.SIGTERM):
        signal.signal(number, handler)


def stop(number, _frame):
    """Exits by way of the caller's leave, which a second signal mustn't cut short."""
    on_stop_signals(lambda *_: None)
    sys.exit(128 + number)


def main():
    parser = argparse.ArgumentParser(description=__doc__)
    parser.add_argument("server", type=parse_address, help="HOST:PORT")
    parser.add_argument("name")
    parser.add_argument("peer")
    parser.add_argument("--blocked", action="store_true", help="act as if no attempt got through")
    options = parser.parse_args()

    on_stop_signals(stop)
    Caller(options.server, options.name, options.peer).run(options.blocked)


if __name__ == "__main__":
    main()
